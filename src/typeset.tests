import ./derive { derive_family }
import ./pictures { font_of, letter, picture }
import ./style { Settings }

fn width(spelling: Str) -> Int {
  font = font_of([
    ('a', letter("##")),
    ('j', Drawing(2, -2, 0, picture("###"))),
    ('f', Drawing(2, 0, 0, picture("#######"))),
    ('>', Drawing.blank(9)),
    ('<', Drawing.blank(-9)),
  ])

  alphabet = alphabet_of(derive_family(font, Settings {}), :regular)
  extent_of(set_word(alphabet, spelling.char_list())).size()
}

test width {
  "aa"  => 6  // to the final pen
  "ja"  => 7  // from ink that hangs back
  "aj"  => 5
  "fa"  => 7  // to ink that reaches past the last glyph
  "<a"  => 9  // to the starting pen
  "a<"  => 8
  "a><" => 3  // A pen that only passes by doesn't count.
}
