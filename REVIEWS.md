# Reviews

## 2027-01-08, at 36d03ce
One small bug was found. Nothing was found wrong with `--borrow`.

### Bug: an underline swallows a listed letter's macron in the next line of text
**Input.** `macrons font.bdf out`, on this font. Its Ā has a macron that touches the letter, and
stands one row above the ascent.

    STARTFONT 2.1
    FONT t
    SIZE 8 72 72
    FONTBOUNDINGBOX 5 9 0 -2
    STARTPROPERTIES 2
    FONT_ASCENT 6
    FONT_DESCENT 2
    ENDPROPERTIES
    CHARS 1
    STARTCHAR Amacron
    ENCODING 256
    DWIDTH 6 0
    BBX 5 7 0 0
    BITMAP
    70
    20
    50
    50
    F8
    88
    88
    ENDCHAR
    ENDFONT

**Right answer.** `underlined.bdf` has `FONT_DESCENT 4`. NOTES.md says that the descent leaves a
blank row under the line, "above the next line's macrons too, where they stand above the ascent".
The program does give 4 if the row `20` is changed to `00`, which leaves the macron where it is.

**What it did.** It wrote `FONT_DESCENT 3`. The macron then lies right against the underline of the
line above, so Ā reads as A. DejaVu Serif at 9 pixels with an ascent of 7 does the same for Ā, Ē, Ī,
Ō and Ū. The harm is small: it needs a tight ascent, and the glyph is listed, though only for
touching its own letter.

### For the owner to decide
Each of these was tried. The first three are known gaps, but can show a reader the wrong word.
1. **With `--borrow`, an older spelling loses its long vowels.** In the example font, `käkä` and
   `kâkâ` are drawn as kaka, count as fine, and exit with 0. The only sign is `U+00E4 from U+0061` or
   `U+00E2 from U+0061` in the borrowed list. That's as the ticket asks. Does your list have any?
2. **A macron is only demanded of letters that Unicode spells with one.** If an older font draws ā in
   the place of ä, with the bar touching the a, the glyph isn't listed and `käkä` is fine in bold. If
   it draws ā at 0xE2, as ISO 8859-13 does, `pâte` is fine and is drawn as pāte.
3. **An accent can pass for a macron.** A ṓ whose macron touches the o, under an acute of two level
   pixels, is styled, and its word is fine. So is an ā that has only such an accent, and no macron.
4. **A letter with a macron doesn't borrow,** though by the ticket's words it would. With no ā in the
   font, `kākā` gets `no glyph for U+0101` and exit code 3. This is the open question in NOTES.md,
   and it looks like the safer choice.
5. **Only the last `--words` counts.** `--words headwords.txt --words examples.txt` ignores the first
   list without a word, so it's neither checked nor packed for. Should that be refused?

### What was tried
- Four DejaVu faces at ten sizes from 8 to 24 pixels, at two weights and slants, and 20,000 random
  glyphs, against a separate checker that goes a pixel at a time. Bold and slant kept every piece and
  hole, and no two DejaVu letters that were paired came to touch. The packed DejaVu fonts matched
  the BDF ones, and FreeType read the same pixels from those.
- Up to 2,500 random words in each DejaVu font, with `--borrow` and `--width`. Each file matched a run
  on a font that ends with the copies. The reports matched the checker's, except that the program
  also reports a macron of one pixel, as NOTES.md says it should.
- 1,042 fonts cut short, all refused, and 2,500 with odd numbers in them, with no panic.
- An input that's also an output, by name, by a hard link and through /dev/stdin. Pipes, a link or a
  folder in an output's place, a full standard output, and lists that are empty, UTF-16 or CR only.
- 65,000 glyphs with repeated codes, and 100,000 lines of words, took 2 s. Only absurd options are
  costly: on the example, `--weight 4000` takes 44 s, and `--zoom 100` writes 158 MB.
