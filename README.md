# Bold That Keeps the Macrons

A Māori dictionary on a small screen needs bold headwords and slanted examples, but may have only
one bitmap font. Thickening or leaning that font in the usual way can close up its letters, or run a
macron into its vowel, and then kākā reads as kaka, which is another word.

`macrons` is a command that makes bold, slanted and underlined fonts from one regular BDF font, and
keeps the macrons separate and the small openings clear. It can also check the dictionary's words in
each of the four faces, and pack only the glyphs that they need.

## Making the fonts
From the top of this project, build the command and run it on the example font:

    $ stet build -o tmp/macrons
    $ tmp/macrons example/kupu.bdf tmp/fonts
    bold: 69 styled, 0 unchanged
    slanted: 69 styled, 0 unchanged
    underlined: 69 styled, 0 unchanged

To ship it, use `stet release -o out/macrons`, which also runs the proofs and the tests.

The command saves these files in the folder, in place of any earlier ones:
- `bold.bdf`, `slanted.bdf` and `underlined.bdf` are the new fonts, each glyph trimmed to its ink.
- `regular.pkf`, `bold.pkf`, `slanted.pkf` and `underlined.pkf` are the four faces, packed for a
  small device. Each takes about 1 KB for the example.
- `proof.png` is the proof sheet, so look at it first. It shows some text in each face, and then
  every glyph above its three styled forms.

A glyph that can't be styled safely is left unchanged, framed on the proof sheet, and listed. The
example has none, but a font whose ī touched its own macron would get these lines:

    bold: 68 styled, 1 unchanged
      U+012B imacron: the regular glyph has no macron above it with a blank row between

## Options and exit codes
| Option | What it sets | Default |
|-|-|-|
| `-w`, `--weight N` | the pixels that bold adds to a stroke, and the thickness of the underline | 1 |
| `-s`, `--slant N` | the rows for each pixel of lean, at least 3 | 4 |
| `-t`, `--text TEXT` | the text at the top of the proof sheet | some Māori words |
| `-z`, `--zoom N` | how much the proof sheet is enlarged | 3 |
| `--words FILE` | the words to check, and to pack glyphs for | |
| `--width N` | how many pixels wide one of those words may be, at least 1 | any width |
| `--borrow` | whether those words may borrow a plain letter or a straight quote | they may not |

An option that's given twice is refused, so put all of your words in one list.

The command exits with 0 even if glyphs were listed, with 1 for a damaged font or word list, with 2
for a wrong option or a file that can't be read or saved, and with 3 if a word was reported.

## Checking words
Give the command your words with `--words`. It sets each one alone in each of its faces, as the
device would, and reports those that have problems. The example's list has one that's too wide, so
this run exits with 3:

    $ tmp/macrons example/kupu.bdf tmp/fonts --words example/words.txt --width 120 --borrow
    borrowed: 1
      U+00E9 from U+0065
    bold: 70 styled, 0 unchanged
    slanted: 70 styled, 0 unchanged
    underlined: 70 styled, 0 unchanged
    regular words: 3 fine, 0 reported, 8 glyphs packed
    bold words: 5 fine, 1 reported, 16 glyphs packed
      line 5, whakawhanaungatanga: 148 pixels wide
    slanted words: 8 fine, 0 reported, 20 glyphs packed
    underlined words: 3 fine, 0 reported, 8 glyphs packed

The word list is UTF-8, and may have a byte-order mark, CRLF and blank lines. A line with a tab
names one face before its first tab: `regular`, `bold`, `slanted` or `underlined`. Any other line is
for all four. Only spaces and later tabs separate words, which are taken exactly as spelled. A word
counts once in each face, and is reported at the first line that gives it to that face, with each of
these problems that it has:

| Problem | What it means |
|-|-|
| `no glyph for U+014D` | That's the first character that the font lacks. Nothing more is checked. |
| `U+00E9 is blank` | That's the first letter, mark, number, punctuation mark or symbol whose regular glyph has no ink. The font still has that glyph, so it's styled and packed, and doesn't borrow. |
| `U+0101 is unchanged` | That's the first character whose glyph is listed for this face. |
| `a macron isn't clear` | It has no bar, isn't above its own vowel with a blank row between, or touches another character's ink, even at a corner. A U+0304 has to follow a, e, i, o, u or one of their capitals. |
| `26 pixels wide` | The ink, with any underline, and the first and last pen span more than `--width`. |

Everything is saved even if words are reported, and the proof sheet then ends with each face's first
20 of them. A face's `.pkf` file holds only the space and the characters of its words, reported or
not. A face that's given no words keeps its whole `.pkf` file, and the BDF fonts are always whole.

## Borrowing plain forms
With `--borrow`, a character of the words that the regular font lacks borrows its plain form's
glyph:
- An accented letter borrows its plain letter, so é and ệ borrow e, and Ñ borrows N. That's any one
  character that Unicode spells in full as one of A to Z or a to z, and then one or more marks.
- ‘ and ’ borrow the straight apostrophe, and “ and ” borrow the straight quote.
- **A letter with a macron never borrows,** since kākā would be drawn as kaka.

A character that can't borrow, or whose plain form is missing too, is reported under its own code.
Everything comes out as though the regular font had ended with a copy of each borrowed glyph, in
rising order of code, with a name such as `uni00E9`. A cut-down font holds the plain form only if
its words need that too. The copies are listed before all else, as the é of café is above, and they
don't change the exit code.

## Limits
- A font of 65,536 glyphs takes a few seconds, and so does a list of 100,000 lines.
- The proof sheet isn't compressed, so for a large font use `--zoom 1`, which makes it a ninth of
  the size. It may have up to 4,000,000,000 pixels once it's zoomed, which is a file of about 500
  MB. If it would have more, whether from the zoom, the font, the text or the reported words, the
  run saves nothing and exits with 2.
- A letter needs a macron only if Unicode spells it with U+0304. So an ä that stands for ā isn't
  checked in words, and may borrow a plain a.
- Pieces are counted in each glyph alone. A combining mark may come to touch its letter. Only the
  check of your words tells you, and only for U+0304.
- `ENCODING -1 97` and `ENCODING 97` are the same code, so the first such glyph is used.
- Whatever follows ENDFONT is ignored.

## How far to trust it
Every styled glyph is checked as the program runs, and it's proved that one that fails is left
unchanged and listed. It's also proved that a word that's called fine has all its glyphs, fits the
width and has a blank row under each macron, and that your font and words are never written over.

The proofs rely on code that's only tested: reading and writing the files, counting a glyph's pieces
and holes, and finding its openings, macron, vowel and descender. So they hold for what was read and
found. Whether the fonts look good is for you to judge from the proof sheet.

**Styles.** Each styled glyph is checked to have the same pieces and holes, apart from its
underline, and as many strokes in each row. Each opening that faces sideways has to be there still,
though of two that face each other across one gap, either will do. It's proved that each font has
every glyph, with its name and code. It's only tested that bold thickens and slant leans as you
asked, that they pass the checks on ordinary glyphs, and that styled neighbors that stood apart
still do. That last test leaves out the combining macron.

**Macrons.** Each macron is checked to be above its vowel still, with any underline drawn. A
combining one is checked against each of the new font's vowels that it was clear above. It's proved
that a macron that passes has a wholly blank row between it and its vowel, and lies neither all to
the left of it nor all to the right. Which letters need a macron, whether one has a bar, which
vowels it was clear above, and that its middle is within a pixel of its vowel are only tested.

**Underlines.** It's proved that no underline touches a styled letter in the same line of text, even
at a corner, unless the text moves the pen left. It's proved that the line is planned for a glyph's
whole advance, except the descender and a pixel on each side. That all of it is then drawn, and that
it clears the macrons in the next line of text, are only tested.

**Words.** It's proved that each word is either reported or fine, and that a fine one fits the width
and has a glyph for each character, with none blank or unchanged. Each macron that it needs has a
bar, stands over its vowel as above, and touches no other character. It's proved that a cut-down
font keeps the whole one's ascent and descent, and has the same glyphs for the space and its words'
characters, and no others. Which characters need ink, that a word is reported only for problems that
it has, and whether a face is packed whole or cut down are only tested.

**Borrowing.** It's proved that a character that your font has is drawn from its own glyph, and that
nothing is added without `--borrow`. With it, a character of the words that the font lacks is proved
to get its plain form's pixels and advance, if the font has that. Nothing else borrows, and no
letter that needs a macron ever does. Which plain form a character has, and the order and names of
the copies, are only tested.

**Files and reports.** It's proved that a run that exits with 0 or 3, unless it only printed help,
has saved all seven fonts, and has printed a line for each borrowed glyph, unchanged glyph and
reported word. If it exits with 0, no word was reported. It's proved that the program only saves
files and makes the folder, that no save goes to an input, even through a link, and that no proof
sheet passes its limit. Links are judged once, just before saving. The wording of the reports, what
the sheet shows, that no output replaces another, and the refusal of wrong options are only tested.

The tests use examples and random fonts, and compare the shapes and the word checks with slow
versions that go a pixel at a time. Scripts run the built program on large inputs and on all of
Unicode. `stet prove` runs the proofs, and `stet test --scripts` runs the tests.

## The packed format
A `.pkf` file is for a small device, which can search and draw it in place. Its fixed-size numbers
are little-endian.

| Bytes | What they hold |
|-|-|
| 4 | `PKF1` |
| 2 and 2 | the ascent and the descent, signed |
| 4 | the number of glyphs |
| 1 and 1 | C and F, the sizes in bytes of a code and of an offset |
| C + F for each glyph | its code, and its offset from the first record, in rising order of code |
| the rest | a record for each glyph |

A record has five signed LEB128 numbers, which on a small screen are a byte each: the advance, the
left and bottom of the ink (rightward and upward from the pen), its width and its height. Then come
the pixels from the top left, highest bit first, with no padding until the end of the glyph.
