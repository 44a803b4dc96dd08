import ./pictures { font_of, letter, picture }
import ./word_list { read_list }

test plain_form {
  'é'        => 'e'
  'Ñ'        => 'N'
  'ệ'        => 'e'
  'İ'        => 'I'
  'ḇ'        => 'b'  // Its line is under it, and is another mark than the macron.
  '\u{212b}' => 'A'  // the angstrom sign
  '‘'        => '\''
  '’'        => '\''
  '“'        => '"'
  '”'        => '"'
  'e'        => none
  '\u{212a}' => none  // the kelvin sign, which is a K with no mark
  'ø'        => none
  'ǽ'        => none
  'й'        => none
  '≠'        => none
  'ﬁ'        => none
  'ŀ'        => none
  '\u{301}'  => none
  '‚'        => none
  '„'        => none
  'ʻ'        => none
}

test "a letter with a macron has no plain form" {
  expect plain_form(each("āēīōūĀĒĪŌŪȳǖǟṓȫǭḡḹ".char_list())) is none
}

fn is_accented(base: Char, marks: [Char]) -> Bool {
  base.lower_ascii() is 'a'..='z'
    and not marks.is_empty()
    and marks.all(mark => unicode.category(mark).label.starts_with("M"))
}

test "in all of Unicode, only quotes and accented letters without macrons have plain forms" {
  for code in 0..=0x10ffff {
    character = Char.of(u32(code)) else continue
    if "‘’“”".char_list().has(character) { continue }
    parts = unicode.nfd("{character}").char_list()
    may_borrow = is_accented(parts[0], parts[1..]) and not parts.has('\u{304}')
    expect plain_form(character) == if may_borrow { parts[0] } else { none }
  }
}

fn loans_in(font_has: Str, list: Str) -> Text {
  font = font_of(font_has.char_list().map(character => (character, letter("#"))))
  find_loans(font, read_list(list)).map(loan => "{loan.character}{loan.plain}").join(" ")
}

test loans_in {
  "en", ""              => ""
  "en'", "’ñé éñ"       => "ée ñn ’'"
  "aeio", "underlined\tà\nslanted\tö\nbold\tï\nregular\té à" => "àa ée ïi öo"
  "eé", "é è"           => "èe"
  "e", "É ñ ‘ e\u{301}" => ""
  "ê", "ệ"              => ""
  "ak", "kākā"          => ""
}

test "a copy has the pixels and advance of the first glyph of its plain form" {
  (first, second) = (Drawing(7, 1, -2, picture("## #.")), letter("#"))
  font = font_of([('e', first), ('e', second)])
  expect with_loans(font, find_loans(font, read_list("ệé"))) == Font {
    ..font,
    glyphs: font.glyphs + [
      Glyph { name: "uni00E9", code: 0xe9, drawing: first },
      Glyph { name: "uni1EC7", code: 0x1ec7, drawing: first },
    ],
  }
}
