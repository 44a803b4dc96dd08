import ./bdf_reader { read_font }
import ./drawing { Drawing }
import ./font { Font }
import ./pictures { example_file }

test "each unchanged glyph is listed by its own code and name" {
  labels: List<(u32?, Text)> = [(0x61, "a"), (none, "logo"), (0x62, "b"), (0x1f600, "two\rlines")]
  glyphs = labels.map(((code, name)) => Glyph { name: name.bytes, code, drawing: Drawing.blank(1) })
  derived = Derived {
    style: :bold,
    font: Font { ..read_font(example_file), glyphs },
    refusals: [:closes_opening, :runs_backward, none, :too_large],
  }

  expect describe(derived).lines() == [
    "bold: 1 styled, 3 unchanged",
    "  U+0061 a: an opening in it would close",
    "  logo: it moves the pen to the left",
    "  U+1F600 two\u{fffd}lines: it would be too large for BDF",
  ]
}
