# Notes

## Open questions
None.

## Rules that must always hold
1. Every letter has as many separate pieces and enclosed holes as it had.
2. A small opening, such as the mouth of an e or the gaps in an m, never closes.
3. A macron stays above its own vowel, with a blank row between them.
4. An underline never touches a styled letter, whether its own or the one beside it.
5. A glyph that can't be styled safely comes out as it went in, and I'm told which it is.
6. No glyph is lost, except that a face that I gave words to packs only what they need.
7. My regular font and my word list are never written over.
8. Every word that I gave draws pixel for pixel the same from its cut-down font as from the whole
   one, with the same ascent and descent.
9. A word that's called fine has all its glyphs and no blank character, and fits the width. Each of
   its macrons has a bar, and is clear.
10. A character that my font has is always drawn from its own glyph.
11. I'm told of every glyph that's borrowed.
12. Without `--borrow`, nothing is borrowed, and nothing is said about borrowing.
13. No word list that I name is silently ignored.
14. In the underlined font, a blank row lies between the underline and the next line's macrons, even
    those of listed letters.

## Other rules
- The regular font is read as BDF, and its codes as Unicode. In another encoding a clear macron is
  still found by its shape, but one that touches isn't listed.
- An underline isn't counted among a glyph's pieces. The letter keeps its own pieces and holes.
- Ink that touches at a corner is one piece. So a hole is closed by a diagonal stroke, too.
- An opening that faces sideways is a stretch of blank pixels in one column, with ink at both ends
  and no blank row in it. In a slanted glyph, the columns lean too. An opening may get narrower.
- A macron is a mark above the tallest part of a glyph that's wider than it's tall. It's found by
  shape in the regular glyph, so one that's drawn in an umlaut's place is protected too.
- Of several marks, the macron is the widest one that has a bar: a row that's one stroke, at least
  two pixels long and half as wide as the mark. A letter that needs a macron but has no bar is
  listed. An accent that's drawn as a bar, as the acute of a small ṓ may be, can pass for the macron.
- A letter whose macron already touches it in the regular font is unchanged in every style, and listed.
- A macron is above its vowel if their columns overlap, and its middle is no more than a pixel past
  the vowel's sides. A slanted vowel steps forward if its macron would lean further than that.
- A slanted glyph whose ink hangs back past the pen moves in by a pixel, to clear the glyph before.
  Glyphs that reach around each other, as a mark and its letter do, may still come to touch.
- Bold thickens upright strokes only, since a thicker bar could fill the row under a macron.
- Glyphs widen by different amounts, so a monospaced font comes out proportional, and box-drawing
  characters may no longer meet.
- An underline starts one blank row below the baseline, whatever the font's properties say. It
  breaks once in each glyph, from a pixel before the descender to a pixel after it. A descender at
  the edge of its glyph moves in, and the glyph widens.
- A glyph is listed if its underline would run through the blank row under its macron.
- The underlined font's descent grows if it must, to leave a blank row under the line. That's above
  the next line's macrons too, where they stand above the ascent, and above all the ink of a letter
  that's listed for having no clear macron. Other tall marks may touch it.
- The descent stops at 32,767, the most that BDF holds. Only a negative ascent can call for more.
- A glyph that's left unchanged has no underline and no added room. So a slanted letter may lean into
  it, and a neighbor's underline may touch its tail.
- A mark with no advance keeps none, and has no underline. If it lies on the line, it's listed.
- A combining macron (U+0304) moves by up to two pixels, to stay above each of a, e, i, o, u and
  their capitals that it was clear above before. If there's no such place, it's listed. One that has
  an advance isn't moved. The vowel is measured from the baseline up, without any dot.
- A combining macron isn't listed for a vowel that it already touches or misses. When it's slanted,
  it may touch a tall letter before an i, as in Hī. The check of my words reports those.
- A glyph that moves the pen to the left, or would outgrow BDF's 16-bit numbers, is listed.
- A font is refused if it has grays, moves the pen up or down, miscounts its glyphs, or has ink more
  than 16,383 pixels from the pen.
- Comments and properties are kept, and the name, weight, slant and spacing are set for the style.
  Properties that would still describe the regular face, such as FACE_NAME, are dropped.
- `ENCODING -1 257` is read as the code 257, as FreeType does, and is written as `ENCODING 257`.
- A packed font has only the first glyph of each code, and none that lacks a code. The BDF has all.
- On the proof sheet, a character that the font lacks is an empty box.
- Each file is saved whole, but a run that's cut off may leave some old files beside the new ones.

## Other rules for my words
- Only spaces and tabs separate words. Any other character, such as a no-break space, is part of one.
- A line of only spaces and tabs is blank. A word that has only a tab before it is refused, as having
  an unknown face.
- A word counts once in each face, at the first line that gives it to that face. Spellings aren't
  normalized, so ā and an a with U+0304 make different words.
- A word is set alone, from the first glyph of each code. It's that glyph that counts as unchanged.
- A letter needs a macron if Unicode spells it with U+0304. One that an older font draws in the place
  of ä isn't checked in words.
- A letter's macron is the mark that was found in the regular glyph. A combining macron is all of its
  glyph but any underline, and its vowel is the character just before: a, e, i, o, u or a capital one.
- A combining macron is only clear if its regular glyph has a bar. One that has none is still styled,
  and isn't listed for that.
- A clear macron is above its vowel with a blank row between, and touches no ink of any other
  character in the word, even at a corner. That includes the dot of an i under a combining macron.
- A word's width spans the starting pen, the final pen and all of the ink, with any underline.
- In the report, a word's control characters are shown as U+FFFD.
- The proof sheet ends with a block for each face that has reported words, with one word to a line.
  A word that passes 4,000 pixels carries on in the next line.

## Other rules for borrowing
- No letter that needs a macron borrows, not even ǖ or ḡ.
- The angstrom sign borrows A, but the kelvin sign, ø and ǽ borrow nothing. A line under a letter, as
  in ḇ, isn't a macron, so that letter borrows.
- A letter that borrows a glyph with no ink is blank, and is reported under its own code.
- A face that has no words packs all of the copies, along with the rest of its glyphs.
- The proof sheet's `--text` borrows nothing itself, but is drawn with what my words borrowed.
- The borrowed glyphs are listed once everything is saved, so a run that can't save lists none.
