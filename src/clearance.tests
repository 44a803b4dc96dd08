import ./derive { derive_family }
import ./drawing { Drawing }
import ./face { Face }
import ./font { Font }
import ./pictures { font_of, letter, numbered, picture, picture_text }
import ./style { Settings }
import ./typeset { alphabet_of, set_word }

const vowel = letter("### #.# ###")
const long_vowel = letter("### ... ### #.# ###")

fn is_clear_in(regular: Font, spelling: Str, face: Face = :regular) -> Bool {
  alphabet = alphabet_of(derive_family(regular, Settings {}), face)
  are_macrons_clear(set_word(alphabet, spelling.char_list()))
}

fn is_clear(spelling: Str) -> Bool {
  font = font_of([
    ('a', vowel),
    ('n', vowel),
    ('i', Drawing(4, 1, 0, picture("# . # # #"))),
    ('o', letter("### #.# #.# ###")),
    ('u', Drawing(9, 0, 0, picture("#.# #.# ###"))),
    ('ā', long_vowel),
    ('ō', letter("### #.# #.# ###")),
    ('ȳ', letter("### #.# .#. .#.")),
    ('\u{304}', Drawing(0, -4, 4, picture("###"))),
  ])

  is_clear_in(font, spelling)
}

test is_clear {
  "nā"                => true
  "āā"                => true
  "āō"                => false  // touching its own vowel
  "ȳ"                 => false
  "a\u{304}na\u{304}" => true
  "\u{304}a"          => false  // with no vowel
  "an\u{304}"         => false
  "ā\u{304}"          => false
  "a\u{304}\u{304}"   => false
  "o\u{304}"          => false  // with no blank row
  "u\u{304}"          => false  // beside its vowel
  "i\u{304}"          => false  // on the dot
}

test "a macron may be near another glyph's ink, but not on it or next to it" {
  (x, level, distance) = (each(-3..6), each(2..7), each(0, 3))
  spelling = each("ā", "a\u{304}")
  font = font_of([
    ('a', vowel),
    ('ā', long_vowel),
    ('\u{304}', Drawing(0, -4, 4, picture("###"))),
    ('_', Drawing.blank(2)),
    ('>', Drawing(1, 1 + 2 * distance + x, level, picture("#"))),
    ('<', Drawing(1, x - 4 - 2 * distance, level, picture("#"))),
  ])

  is_apart = not (-1 <= x <= 3 and 3 <= level <= 5)
  gap = "_".repeat(distance)
  expect is_clear_in(font, ">{gap}{spelling}") == is_apart
  expect is_clear_in(font, "{spelling}{gap}<") == is_apart
}

test "a combining macron may stand above the dot of an i, with a blank row between" {
  level = each(4..8)
  dotted = Drawing(4, 1, 0, picture("# . # # #"))
  font = font_of([('i', dotted), ('\u{304}', Drawing(0, -4, level, picture("###")))])
  expect is_clear_in(font, "i\u{304}") == (level >= 6)
}

test "a combining macron with no ink isn't clear" {
  expect not is_clear_in(font_of([('a', vowel), ('\u{304}', Drawing.blank(0))]), "a\u{304}")
}

// The vowel is so wide that each of these marks is above it, in every face.
test "a combining mark is a clear macron just if it has a bar" {
  mark = Drawing(0, -9, 3, numbered(each(0..1 << 10), 5, 2))
  has_bar = picture_text(mark.pixels).words().any(row => {
    stroke = row.trim_chars(".")
    not stroke.has('.') and stroke.size >= 2 and 2 * stroke.size >= row.size
  })

  font = font_of([('a', letter("############ ############")), ('\u{304}', mark)])
  for face in Face.all { expect is_clear_in(font, "a\u{304}", face) == has_bar }
}

test "the underline of a combining macron that has an advance isn't part of the macron" {
  font = font_of([('a', vowel), ('\u{304}', Drawing(4, -4, 4, picture("###")))])
  expect is_clear_in(font, "a\u{304}a", :underlined)
}

test "a letter that leans into an unchanged glyph can spoil a macron that was clear" {
  backward = Drawing(-3, 0, 0, picture("## .. #. #. #. #. #. #."))
  font = font_of([('l', letter("# # # # # # # #")), ('ī', backward)])
  expect is_clear_in(font, "lī") and not is_clear_in(font, "lī", :slanted)
}
