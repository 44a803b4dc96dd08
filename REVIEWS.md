# Reviews

## 2027-01-08, at 36d03ce
One small bug was found. Nothing was found wrong with `--borrow`.

### Bug: an underline swallows a listed letter's macron in the next line of text
**Input.** `macrons font.bdf out`, on this font. Its Ā has a macron that touches the letter, and
stands one row above the ascent.

    STARTFONT 2.1
    FONT t
    SIZE 8 72 72
    FONTBOUNDINGBOX 5 9 0 -2
    STARTPROPERTIES 2
    FONT_ASCENT 6
    FONT_DESCENT 2
    ENDPROPERTIES
    CHARS 1
    STARTCHAR Amacron
    ENCODING 256
    DWIDTH 6 0
    BBX 5 7 0 0
    BITMAP
    70
    20
    50
    50
    F8
    88
    88
    ENDCHAR
    ENDFONT

**Right answer.** `underlined.bdf` has `FONT_DESCENT 4`. NOTES.md says that the descent leaves a
blank row under the line, "above the next line's macrons too, where they stand above the ascent".
The program does give 4 if the row `20` is changed to `00`, which leaves the macron where it is.

**What it did.** It wrote `FONT_DESCENT 3`. The macron then lies right against the underline of the
line above, so Ā reads as A. DejaVu Serif at 9 pixels with an ascent of 7 does the same for Ā, Ē, Ī,
Ō and Ū. The harm is small: it needs a tight ascent, and the glyph is listed, though only for
touching its own letter.

### For the owner to decide
Each of these was tried. The first three are known gaps, but can show a reader the wrong word.
1. **With `--borrow`, an older spelling loses its long vowels.** In the example font, `käkä` and
   `kâkâ` are drawn as kaka, count as fine, and exit with 0. The only sign is `U+00E4 from U+0061` or
   `U+00E2 from U+0061` in the borrowed list. That's as the ticket asks. Does your list have any?
2. **A macron is only demanded of letters that Unicode spells with one.** If an older font draws ā in
   the place of ä, with the bar touching the a, the glyph isn't listed and `käkä` is fine in bold. If
   it draws ā at 0xE2, as ISO 8859-13 does, `pâte` is fine and is drawn as pāte.
3. **An accent can pass for a macron.** A ṓ whose macron touches the o, under an acute of two level
   pixels, is styled, and its word is fine. So is an ā that has only such an accent, and no macron.
4. **A letter with a macron doesn't borrow,** though by the ticket's words it would. With no ā in the
   font, `kākā` gets `no glyph for U+0101` and exit code 3. This is the open question in NOTES.md,
   and it looks like the safer choice.
5. **Only the last `--words` counts.** `--words headwords.txt --words examples.txt` ignores the first
   list without a word, so it's neither checked nor packed for. Should that be refused?

### What was tried
- Four DejaVu faces at ten sizes from 8 to 24 pixels, at two weights and slants, and 20,000 random
  glyphs, against a separate checker that goes a pixel at a time. Bold and slant kept every piece and
  hole, and no two DejaVu letters that were paired came to touch. The packed DejaVu fonts matched
  the BDF ones, and FreeType read the same pixels from those.
- Up to 2,500 random words in each DejaVu font, with `--borrow` and `--width`. Each file matched a run
  on a font that ends with the copies. The reports matched the checker's, except that the program
  also reports a macron of one pixel, as NOTES.md says it should.
- 1,042 fonts cut short, all refused, and 2,500 with odd numbers in them, with no panic.
- An input that's also an output, by name, by a hard link and through /dev/stdin. Pipes, a link or a
  folder in an output's place, a full standard output, and lists that are empty, UTF-16 or CR only.
- 65,000 glyphs with repeated codes, and 100,000 lines of words, took 2 s. Only absurd options are
  costly: on the example, `--weight 4000` takes 44 s, and `--zoom 100` writes 158 MB.

## 2027-01-08, at 9ff67c0
A second look, at what the review above left out. No new bug was found. The code hasn't changed, so
the bug above is still open.

### For the owner to decide
Each of these was seen, and none clearly breaks a rule. The first two use this font, whose glyphs are
from DejaVu Sans Oblique at 8 pixels and DejaVu Sans Condensed at 14. Each `|` is a line break.

    STARTFONT 2.1|FONT t|SIZE 8 72 72|FONTBOUNDINGBOX 11 15 -4 -3|CHARS 4
    STARTCHAR i|ENCODING 105|DWIDTH 2 0|BBX 3 7 0 0|BITMAP|20|00|00|40|40|80|80|ENDCHAR
    STARTCHAR u|ENCODING 117|DWIDTH 8 0|BBX 6 8 1 0|BITMAP|84|84|84|84|84|84|CC|74|ENDCHAR
    STARTCHAR acute|ENCODING 769|DWIDTH 0 0|BBX 2 3 -4 8|BITMAP|40|40|80|ENDCHAR
    STARTCHAR macron|ENCODING 772|DWIDTH 0 0|BBX 2 1 -3 6|BITMAP|C0|ENDCHAR
    ENDFONT

1. **Bold can join a combining macron to the dot of its i, and list nothing.** An i and U+0304 are
   apart in the regular face, but in bold and slanted the macron and dot make one stroke. Each face
   says `0 unchanged`. `--words` does report the word. NOTES.md warns that a mark may come to touch
   its letter, but only in a rule about slanting. Should the macron be listed, or bold be named too?
2. **Any other combining accent can join its letter, and the word is still fine.** A u and U+0301 are
   two pieces in the regular face, and one in bold and slanted. Even with `--words`, nothing is said
   and the exit code is 0. DejaVu Sans at 14 pixels does the same to U and U+0308. If rule 1 in
   NOTES.md ("Every letter has as many separate pieces") covers such a letter, this is a bug.
3. **A combining macron of one pixel counts as clear.** DejaVu Serif at 10 pixels has one, so an a and
   U+0304 are drawn as ȧ, and are fine in every face. A macron that's part of its letter's glyph has
   to be a bar of at least two pixels. Should a combining one too?
4. **A blank glyph counts as a letter that the font has.** Add an é with an advance and no ink to the
   example, and `café` is fine and is drawn as caf. `--borrow` borrows nothing for it.
5. **A glyph with `ENCODING -1 97` displaces a later one with `ENCODING 97`.** It's packed as the a,
   the real a is left out, and the word `a` is fine. That's two rules of NOTES.md meeting. Should a
   standard code win?
6. **A long reported word can make the proof sheet huge.** On the example, 100,000 words with CR
   alone between them give a `proof.png` of 349 MB. In a font of 40,000 glyphs, one line of 100 words
   joined by no-break spaces takes it from 110 MB to over 1 GB, and uses 2.3 GB of memory. Each takes
   under 3 s. Should such a word be cut short?
7. **Whatever follows ENDFONT is ignored.** Two fonts in one file give only the first, with no warning.

### What was tried
- Seven DejaVu faces, among them light, condensed and italic ones, at 11 sizes from 8 to 32 pixels.
  Fifteen combining marks were set on each vowel and on n and N, and tested for touching a pixel at a
  time. Glyphs were also compared with each other: a few come out alike when slanted, such as Ũ and Ű
  in DejaVu Sans at 13 pixels, but none of the ten long vowels did.
- 1,480 pairs of a long vowel, in either spelling, and a Māori letter, in 13 fonts, at four settings
  from weight 1 to 4 and slant 3 to 9. Unchanged glyphs aside, `--words` reported no pair in a styled
  face that was fine in the regular one.
- Each styled font fed back in, eight runs into one folder at once, and properties that look like
  keywords. One whose name begins with COMMENT is moved among the comments, which seems harmless.
- Folder names with line breaks, quotes, invisible characters and bytes that aren't UTF-8, odd
  spellings of options, and a word with 300,000 characters of no width. The proof sheet was looked at
  with `--weight 2` and reported words.
