import ./drawing { Drawing }
import ./pictures { example_holding, font_of }
import ./word_list { Word }

test "each unchanged glyph is listed by its own code and name" {
  labels: List<(u32?, Text)> = [(0x61, "a"), (none, "logo"), (0x62, "b"), (0x1f600, "two\rlines")]
  glyphs = labels.map(((code, name)) => Glyph { name: name.bytes, code, drawing: Drawing.blank(1) })
  styled = FaceFont {
    face: :bold,
    font: example_holding(glyphs),
    refusals: [:closes_opening, :runs_backward, none, :too_large],
  }

  expect describe(styled).lines() == [
    "bold: 1 styled, 3 unchanged",
    "  U+0061 a: an opening in it would close",
    "  logo: it moves the pen to the left",
    "  U+1F600 two\u{fffd}lines: it would be too large for BDF",
  ]
}

test "each reported word is listed with its line and its problems" {
  reported: List<Reported> = [
    Reported { word: Word { line_number: 2, spelling: "kākā" }, problems: [:unchanged('ā')] },
    Reported {
      word: Word { line_number: 9, spelling: "a\u{1b}" },
      problems: [:no_glyph('\u{1b}')],
    },
  ]

  font = font_of("kāk".char_list().map(character => (character, Drawing.blank(1))))
  expect describe_words(Checked { face: :bold, font, fine_count: 1, reported }).lines() == [
    "bold words: 1 fine, 2 reported, 2 glyphs packed",
    "  line 2, kākā: U+0101 is unchanged",
    "  line 9, a\u{fffd}: no glyph for U+001B",
  ]
}
