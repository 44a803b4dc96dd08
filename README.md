# Bold That Keeps the Macrons

`macrons` derives bold, slanted and underlined bitmap fonts from one regular BDF font. It keeps
macrons separate, and the small openings in letters clear. It can also check a dictionary's words in
each face, and pack only the glyphs that they need.

    stet release -o out/macrons
    out/macrons example/kupu.bdf tmp/fonts
    out/macrons example/kupu.bdf tmp/fonts --weight 2 --slant 3 --text 'Kia ora, e te whānau'
    out/macrons example/kupu.bdf tmp/fonts --words words.txt --width 120 --borrow

It saves these in the folder, in place of any earlier ones:
- `bold.bdf`, `slanted.bdf` and `underlined.bdf`, with each glyph trimmed to its ink.
- The same three and the regular face as `.pkf` files, which take about 1 KB each for the example.
- `proof.png`, with some text in each face, and then every glyph above its three styled forms.

A glyph that can't be styled safely is left unchanged, framed on the proof sheet, and listed:

    bold: 68 styled, 1 unchanged
      U+012B imacron: the regular glyph has no macron above it with a blank row between

| Option | What it sets | Default |
|-|-|-|
| `-w`, `--weight N` | the pixels that bold adds to a stroke, and the thickness of the underline | 1 |
| `-s`, `--slant N` | the rows for each pixel of lean, at least 3 | 4 |
| `-t`, `--text TEXT` | the text at the top of the proof sheet | some Māori words |
| `-z`, `--zoom N` | how much the proof sheet is enlarged | 3 |
| `--words FILE` | the words to check, and to pack glyphs for | |
| `--width N` | how many pixels wide one of those words may be, at least 1 | any width |
| `--borrow` | whether those words may borrow a plain letter or a straight quote | they may not |

An option that's given twice is refused, so put all of your words in one list.

It exits with 0 even if glyphs were listed, with 1 for a damaged font or word list, with 2 for a
wrong option or a file that can't be read or saved, and with 3 if a word was reported. A font of
65,536 glyphs takes a few seconds. The proof sheet isn't compressed, so for a font that large use
`--zoom 1`, which makes it a ninth of the size.

A proof sheet may have up to 4,000,000,000 pixels once it's zoomed, which is a file of about 500 MB.
If it would have more, whether from the zoom, the font, the text or the reported words, the run
saves nothing and exits with 2.

## Checking words
The word list is UTF-8, and may have a byte-order mark, CRLF and blank lines. A line with a tab names
one face before its first tab: `regular`, `bold`, `slanted` or `underlined`. Any other line is for
all four. Only spaces and later tabs separate words, which are taken exactly as spelled and count
once in each face. A list of 100,000 lines takes a few seconds at most.

Each word is set alone in each of its faces, as the device would set it. Those that have problems
are reported after the unchanged glyphs, each at the first line that gives it to that face:

    bold words: 1 fine, 1 reported, 4 glyphs packed
      line 2, kākā: U+0101 is unchanged; a macron isn't clear; 26 pixels wide

| Problem | What it means |
|-|-|
| `no glyph for U+014D` | That's the first character that the font lacks. Nothing more is checked. |
| `U+00E9 is blank` | That's the first letter, mark, number, punctuation mark or symbol whose regular glyph has no ink. The font still has that glyph, so it's styled and packed, and doesn't borrow. |
| `U+0101 is unchanged` | That's the first character whose glyph is listed for this face. |
| `a macron isn't clear` | It has no bar, isn't above its own vowel with a blank row between, or touches another character's ink, even at a corner. A U+0304 has to follow a, e, i, o, u or one of their capitals. |
| `26 pixels wide` | The ink, with any underline, and the first and last pen span more than `--width`. |

Everything is saved even if words are reported, and the proof sheet then ends with each face's first
20 of them. A face's `.pkf` file holds only the space and the characters of its words, reported or
not. A face that's given no words keeps its whole `.pkf` file, and the BDF fonts are always whole.

## Borrowing plain forms
With `--borrow`, a character of the words that the regular font lacks borrows its plain form's glyph:
- An accented letter borrows its plain letter, so é and ệ borrow e, and Ñ borrows N. That's any one
  character that Unicode spells in full as one of A to Z or a to z, and then one or more marks.
- ‘ and ’ borrow the straight apostrophe, and “ and ” borrow the straight quote.
- **A letter with a macron never borrows,** since kākā would be drawn as kaka.

A character that can't borrow, or whose plain form is missing too, is reported under its own code.
Everything comes out as though the regular font had ended with a copy of each borrowed glyph, in
rising order of code, with a name such as `uni00E9`. A cut-down font holds the plain form only if its
words need that too. The copies are listed before all else, and don't change the exit code:

    borrowed: 2
      U+00E9 from U+0065
      U+2019 from U+0027

## Limits
- Pieces are counted in each glyph alone. A combining mark may come to touch its letter. Only the
  check of your words tells you, and only for U+0304.
- `ENCODING -1 97` and `ENCODING 97` are the same code, so the first such glyph is used.
- Whatever follows ENDFONT is ignored.

## How far to trust it
**Checked on every glyph, as the program runs.** A glyph that fails a check is left unchanged.
- It has as many pieces and holes as the regular one. An underline adds its own pieces.
- It has as many strokes in each row, and each opening that faces sideways is still there. Two that
  face each other across one gap aren't told apart, so the check passes if either is left.
- Its macron is still above its vowel, with a blank row between, and with any underline drawn.
- A combining macron is still above each of a, e, i, o, u and their capitals that it was clear above.
  That's checked against the new font's vowels.

**Proved.** These rules are about the fonts and words once they've been read. Reading and writing
the files is only tested. So is finding a glyph's macron, vowel and descender: the rules hold for the
ones that were found. A letter needs a macron only if Unicode spells it with one, so an ä that stands
for ā isn't checked in words, and may borrow a plain a.

Styling:
- Each styled font has every glyph, with its name and code. Each glyph has passed the checks above,
  or else is unchanged and listed.
- A macron that passes its check has a wholly blank row between it and its vowel, and lies neither
  all to the left of the vowel nor all to the right.
- No underline touches a styled letter in the same line of text, even at a corner. This leaves out a
  glyph that's unchanged, and text that moves the pen left.
- An underline is planned for the glyph's whole advance, except the descender and a pixel on each
  side. That all of it is then drawn is only tested.

Words:
- Each word of a face is either reported or fine. A fine word has a glyph for each character, none of
  them unchanged, and fits the width.
- Each letter, mark, number, punctuation mark and symbol of a fine word has ink in the regular font.
  Which characters those are is only tested, on all of Unicode.
- In a fine word, a macron was found on each letter that needs one, and each U+0304 follows a vowel.
  Each stands over its vowel as above, and touches no other character, even at a corner. A bar was
  found in each one's regular glyph.
- A cut-down font has the whole one's ascent and descent, and the same pixels and advance for the
  space and each character of its words. It has no other character.

Borrowing:
- A character that the regular font has is always drawn from its own glyph.
- With `--borrow`, a character of the words that the font lacks gets its plain form's pixels and
  advance, if the font has that. Nothing else borrows, and no letter that needs a macron ever does.
  Which plain form a character has is only tested.
- Without `--borrow`, nothing is added to the font.

Saving and reporting:
- A run that exits with 0 or 3, unless it only printed help, has saved the three BDF fonts and the
  four packed ones. It has printed a line for each borrowed glyph, each unchanged glyph and each
  reported word. If it exits with 0, no word was reported.
- Nothing is saved over the regular font or the word list, even through a link. That's judged once,
  just before saving. The program changes files in no other way, except to make the folder.
- No proof sheet is made that has more than 4,000,000,000 pixels once it's zoomed.

**Only tested.**
- Counting pieces, holes and strokes, and finding openings, which the checks rely on. They're tried
  on examples, and all but the strokes are compared with versions that go a pixel at a time.
- Which mark is the macron, whether it has a bar, which letters need one, and which vowels a
  combining one was clear above.
- That bold glyphs get thicker and slanted ones lean, by the amounts that you asked for.
- That the styles pass the checks, and don't just leave glyphs unchanged. Bold and slant keep the
  shape of every 4 by 3 picture and of random ones up to 135 pixels wide, and every style keeps the
  macrons of random vowels.
- That bold or slanted neighbors stay apart, if they stood side by side without touching and both
  were styled. That includes glyphs with no blank column between them, and ink that overhangs.
  It leaves out a combining macron, which can touch the letter before its vowel when it's slanted.
- That the underline is drawn everywhere but in its break, and stays clear of the macrons in the next
  line of text. It stays clear of all of a letter there that's listed for having no clear macron.
- That a word is only reported for the problems that it has, and that a macron's middle is within a
  pixel of its vowel. Random words in random fonts are compared with a check that goes a pixel at a
  time, and a script reads the saved packed fonts to compare their glyphs and measure words.
- Each character's plain form, which is tried on all of Unicode, and that the copies come once each,
  in order and with their names. Random fonts that borrow are compared, file for file, with fonts that
  end with the copies.
- Reading and writing each format, whether a face is packed whole or cut down, that no output
  replaces another, reading the word list, the wording of the reports, and the proof sheet.
- That a repeated option is refused, and that a sheet that's too large is refused before it's drawn.

## The packed format
A `.pkf` file is for a small device, which can search and draw it in place. Its fixed-size numbers
are little-endian.

| Bytes | What they hold |
|-|-|
| 4 | `PKF1` |
| 2 and 2 | the ascent and the descent, signed |
| 4 | the number of glyphs |
| 1 and 1 | C and F, the sizes in bytes of a code and of an offset |
| C + F for each glyph | its code, and its offset from the first record, in rising order of code |
| the rest | a record for each glyph |

A record has five signed LEB128 numbers, which on a small screen are a byte each: the advance, the
left and bottom of the ink (rightward and upward from the pen), its width and its height. Then come
the pixels from the top left, highest bit first, with no padding until the end of the glyph.
