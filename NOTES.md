# Notes

## Rules that must always hold
1. Every letter has as many separate pieces and enclosed holes as it had.
2. A small opening, such as the mouth of an e or the gaps in an m, never closes.
3. A macron stays above its own vowel, with a blank row between them.
4. An underline never touches a styled letter, whether its own or the one beside it.
5. In the underlined font, a blank row lies between the underline and the next line of text, and the
   descent grows if it must to leave one. That row is above the macrons that stand over the ascent,
   and above all the ink of a letter that's listed for having no clear macron. Other tall marks may
   touch the line. The descent stops at BDF's 32,767, which only a negative ascent can call for.
6. A glyph that can't be styled safely comes out as it went in, and I'm told which it is.
7. No glyph is lost, except that a face that I gave words to packs only what they need.
8. My regular font and my word list are never written over.
9. No word list that I name is silently ignored.
10. Every word that I gave draws pixel for pixel the same from its cut-down font as from the whole
    one, with the same ascent and descent.
11. A word that's called fine has all its glyphs and no blank character, and fits the width. Each of
    its macrons has a bar, and is clear.
12. A character that my font has is always drawn from its own glyph.
13. I'm told of every glyph that's borrowed. Without `--borrow`, none is, and nothing is said of it.

## Other rules
Shapes and macrons:
- Ink that touches at a corner is one piece. So a hole is closed by a diagonal stroke, too.
- An opening that faces sideways is a stretch of blank pixels in one column, with ink at both ends
  and no blank row in it. In a slanted glyph, the columns lean too. An opening may get narrower.
- A macron is found by its shape in the regular glyph, so one that's drawn in an umlaut's place is
  protected too. It's a mark above the tallest part of the glyph, and is wider than it's tall. Of
  several marks, it's the widest one that has a bar: a row that's one stroke, at least two pixels
  long and half as wide as the mark. So an accent that's drawn as a bar, as the acute of a small ṓ
  may be, can pass for the macron.
- A macron is above its vowel if their columns overlap, and its middle is no more than a pixel past
  the vowel's sides.
- A letter that needs a macron is listed in every style if its regular glyph has none that's clear.
  Codes are read as Unicode, so in another encoding such a letter isn't listed.
- A combining macron (U+0304) is all of its glyph but any underline, and its vowel is measured from
  the baseline up, without any dot. A style moves it by up to two pixels, unless it has an advance,
  to keep it above each vowel that it was clear above. It's listed if there's no such place. Its
  other faults are only reported in my words: it has no bar in the regular font, it already touches
  or misses a vowel, or it touches the dot of an i, or a tall letter as in a slanted Hī.

Styles:
- Bold thickens upright strokes only, since a thicker bar could fill the row under a macron.
- A slanted vowel steps forward if its macron would otherwise lean off it.
- A slanted glyph whose ink hangs back past the pen moves in by a pixel, to clear the glyph before.
  Glyphs that reach around each other may still come to touch.
- Glyphs widen by different amounts, so a monospaced font comes out proportional, and box-drawing
  characters may no longer meet.
- An underline starts one blank row below the baseline, whatever the font's properties say. It
  breaks once in each glyph, from a pixel before the descender to a pixel after it. A descender at
  the edge of its glyph moves in, and the glyph widens.
- A mark with no advance keeps none, and has no underline.
- A glyph is listed if it moves the pen to the left, if it would outgrow BDF's 16-bit numbers, if
  its underline would run through the blank row under its macron, or if it has no advance and lies
  on the underline.
- A glyph that's left unchanged has no underline and no added room. So a slanted letter may lean
  into it, and a neighbor's underline may touch its tail.

Files and reports:
- A font is refused if it has grays, moves the pen up or down, miscounts its glyphs, or has ink more
  than 16,383 pixels from the pen.
- Comments and properties are kept, and the name, weight, slant and spacing are set for the style.
  Properties that would still describe the regular face, such as FACE_NAME, are dropped.
  `ENCODING -1 257` is written as `ENCODING 257`.
- A packed font has only the first glyph of each code, and none that lacks a code. Words are set
  from those glyphs, so it's the first that counts as unchanged.
- In the word list, a line of only spaces and tabs is blank. A word that has only a tab before it is
  refused, as having an unknown face.
- In the report, a word's control characters are shown as U+FFFD.
- On the proof sheet, a character that the font lacks is an empty box. Each face's reported words
  are a block, with one word to a line. A word that passes 4,000 pixels carries on in the next line.
- Each file is saved whole, but a run that's cut off may leave some old files beside the new ones.
  Nothing is listed until everything is saved, so a run that can't save lists nothing.
