test plain_form {
  'é'        => 'e'
  'Ñ'        => 'N'
  'ệ'        => 'e'
  'İ'        => 'I'
  'ḇ'        => 'b'  // Its line is under it, and is another mark than the macron.
  '\u{212b}' => 'A'  // the angstrom sign
  '‘'        => '\''
  '’'        => '\''
  '“'        => '"'
  '”'        => '"'
  'e'        => none
  '\u{212a}' => none  // the kelvin sign, which is a K with no mark
  'ø'        => none
  'ǽ'        => none
  'й'        => none
  '≠'        => none
  'ﬁ'        => none
  'ŀ'        => none
  '\u{301}'  => none
  '‚'        => none
  '„'        => none
  'ʻ'        => none
}

test "a letter with a macron has no plain form" {
  expect plain_form(each("āēīōūĀĒĪŌŪȳǖǟṓȫǭḡḹ".char_list())) is none
}

fn is_accented(letter: Char, marks: [Char]) -> Bool {
  letter.lower_ascii() is 'a'..='z'
    and not marks.is_empty()
    and marks.all(mark => unicode.category(mark).label.starts_with("M"))
}

test "in all of Unicode, only quotes and accented letters without macrons have plain forms" {
  for code in 0..=0x10ffff {
    character = Char.of(u32(code)) else continue
    if "‘’“”".char_list().has(character) { continue }
    parts = unicode.nfd("{character}").char_list()
    may_borrow = is_accented(parts[0], parts[1..]) and not parts.has('\u{304}')
    expect plain_form(character) == if may_borrow { parts[0] } else { none }
  }
}
