# Bold That Keeps the Macrons

`macrons` derives bold, slanted and underlined bitmap fonts from one regular BDF font. It keeps
macrons separate, and the small openings in letters clear.

## The packed format
A `.pkf` file is for a small device, which can search and draw it in place. Its fixed-size numbers
are little-endian.

| Bytes | What they hold |
|-|-|
| 4 | `PKF1` |
| 2 and 2 | the ascent and the descent, signed |
| 4 | the number of glyphs |
| 1 and 1 | C and F, the sizes in bytes of a code and of an offset |
| C + F for each glyph | its code, and its offset from the first record, in rising order of code |
| the rest | a record for each glyph |

A record has five signed LEB128 numbers, which on a small screen are a byte each: the advance, the
left and bottom of the ink (rightward and upward from the pen), its width and its height. Then come
the pixels from the top left, highest bit first, with no padding until the end of the glyph.
