import ./bdf_reader { read_font }
import ./drawing { Drawing }
import ./font { Glyph, Metric }
import ./pictures { example_file }

fn codes_kept(spellings: Str) -> Text {
  words = spellings.words().map(spelling => Word { line_number: 1, spelling })
  cut_down(read_font(example_file), words).glyphs.map(glyph => (glyph.code else 0).hex(2)).join(" ")
}

test codes_kept {
  "kākā"      => "20 6b 101"
  "ka Ka"     => "20 4b 61 6b"
  "a\u{304}"  => "20 61 304"
  "k7\u{301}" => "20 6b"
}

// With so few characters, the font repeats some and lacks others.
table Letter | character: Char {
  space      | ' '
  short_a    | 'a'
  long_a     | 'ā'
  emoji      | '\u{1f600}'
}

fn glyph_for(font: Font, character: Char) -> Glyph? { font.glyphs[try font.find(character)] }

test "a cut-down font has the same glyph for each character that's needed, and no others" (
  coded: List<Letter?>,
  spellings: List<List<Letter>>,
  ascent: Metric,
  descent: Metric,
) {
  glyphs = List.filled_by(coded.size, index => {
    code = coded[index].map(letter => code_of(letter.character))
    Glyph { name: "any", code, drawing: Drawing.blank(index) }
  })

  whole = Font { ..read_font(example_file), ascent, descent, glyphs }
  cut = cut_down(whole, spellings.map(letters => {
    Word { line_number: 1, spelling: letters.map(letter => "{letter.character}").join("") }
  }))

  expect cut.ascent == ascent and cut.descent == descent
  for letter in Letter.all {
    is_needed = letter is :space or spellings.any(letters => letters.has(letter))
    expect glyph_for(cut, letter.character)
      == if is_needed { glyph_for(whole, letter.character) } else { none }
  }
}
