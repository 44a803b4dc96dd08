# Notes

## Open questions
- **Is an underline one of a glyph's pieces?** The spec asks for underlines, and also that every
  glyph keeps its number of pieces. Here the line isn't counted. The letter keeps its own pieces and
  holes, and the line never touches it.
- **What if a macron already touches its vowel in the regular font?** No style could give it a blank
  row without redrawing the letter, so it's left unchanged in every style, and listed.
- **Is text ever spelled with a combining macron (U+0304)?** It's less safe than ā as one character.
  When slanted, it can touch a tall letter before an i, as in Hī. Preventing that would add room
  before every plain i. And over a vowel that it already touches or misses, as with the example's
  capitals, it's styled and not listed, since listing it would leave it unstyled over every vowel.
- **May a glyph that's left unchanged be given room?** Here it isn't, so a slanted letter can lean
  into it, as the k of kā does where that ā is listed, and a neighbor's underline can touch its tail.
  Moving it over would keep it clear, but it would no longer come out as it went in.
- **Which mark is the macron, when a letter has two?** Here it's the widest bar. An accent that's
  drawn as a bar, as the acute of a small ṓ may be, can't be told from a macron.
- **Which formats?** The spec names none. The regular font is read as BDF, and its codes as Unicode.
  In another encoding a clear macron is still found by its shape, but one that touches isn't listed.

## Rules that must always hold
1. Every letter has as many separate pieces and enclosed holes as it had.
2. A small opening, such as the mouth of an e or the gaps in an m, never closes.
3. A macron stays above its own vowel, with a blank row between them.
4. An underline never touches a styled letter, whether its own or the one beside it.
5. A glyph that can't be styled safely comes out as it went in, and I'm told which it is.
6. No glyph is lost, and my regular font is never written over.

## Other rules
- Ink that touches at a corner is one piece. So a hole is closed by a diagonal stroke, too.
- An opening that faces sideways is a stretch of blank pixels in one column, with ink at both ends
  and no blank row in it. In a slanted glyph, the columns lean too. An opening may get narrower.
- A macron is a mark above the tallest part of a glyph that's wider than it's tall. It's found by
  shape in the regular glyph, so one that's drawn in an umlaut's place is protected too.
- Of several marks, the macron is the widest one that has a bar: a row that's one stroke, at least
  two pixels long and half as wide as the mark. A letter that needs a macron but has no bar is
  listed.
- A macron is above its vowel if their columns overlap, and its middle is no more than a pixel past
  the vowel's sides. A slanted vowel steps forward if its macron would lean further than that.
- A slanted glyph whose ink hangs back past the pen moves in by a pixel, to clear the glyph before.
  Glyphs that reach around each other, as a mark and its letter do, may still come to touch.
- Bold thickens upright strokes only, since a thicker bar could fill the row under a macron.
- Glyphs widen by different amounts, so a monospaced font comes out proportional, and box-drawing
  characters may no longer meet.
- An underline starts one blank row below the baseline, whatever the font's properties say. It
  breaks once in each glyph, from a pixel before the descender to a pixel after it. A descender at
  the edge of its glyph moves in, and the glyph widens.
- A glyph is listed if its underline would run through the blank row under its macron.
- The underlined font's descent grows if it must, to leave a blank row under the line. That's above
  the next line's macrons too, where they stand above the ascent. Other tall marks may touch it.
- A glyph that's left unchanged has no underline and no added room, so a styled neighbor may touch it.
- A mark with no advance keeps none, and has no underline. If it lies on the line, it's listed.
- A combining macron (U+0304) moves by up to two pixels, to stay above each of a, e, i, o, u and
  their capitals that it was clear above before. If there's no such place, it's listed. One that has
  an advance isn't moved. The vowel is measured from the baseline up, without any dot.
- A glyph that moves the pen to the left, or would outgrow BDF's 16-bit numbers, is listed.
- A font is refused if it has grays, moves the pen up or down, miscounts its glyphs, or has ink more
  than 16,383 pixels from the pen.
- Comments and properties are kept, and the name, weight, slant and spacing are set for the style.
  Properties that would still describe the regular face, such as FACE_NAME, are dropped.
- `ENCODING -1 257` is read as the code 257, as FreeType does, and is written as `ENCODING 257`.
- A packed font has only the first glyph of each code, and none that lacks a code. The BDF has all.
- On the proof sheet, a character that the font lacks is an empty box.
- Each file is saved whole, but a run that's cut off may leave some old files beside the new ones.
