# Notes

## Open questions
- **Is an underline one of a glyph's pieces?** The spec asks for underlines, and also that every
  glyph keeps its number of pieces. Here the line isn't counted. The letter keeps its own pieces and
  holes, and the line never touches it.
- **What if a macron already touches its vowel in the regular font?** No style could give it a blank
  row without redrawing the letter, so it's left unchanged in every style, and listed.
- **Which formats?** The spec names none. The regular font is read as BDF, and its codes as Unicode.

## Rules that must always hold
1. Every letter has as many separate pieces and enclosed holes as it had.
2. A small opening, such as the mouth of an e or the gaps in an m, never closes.
3. A macron stays above its own vowel, with a blank row between them.
4. An underline never touches a letter, whether its own or the one beside it.
5. A glyph that can't be styled safely comes out as it went in, and I'm told which it is.
6. No glyph is lost, and my regular font is never written over.

## Other rules
- Ink that touches at a corner is one piece. So a hole is closed by a diagonal stroke, too.
