import ./bdf_reader { read_font }
import ./drawing { Drawing }
import ./font { Metric }
import ./pictures { example_file, noise, picture }

test "the example font is written back byte for byte" {
  expect write_font(read_font(example_file)) == example_file
}

test "any glyph reads back as it was written" (seed: u32, code: u32?, advance: Metric, left: i8) {
  var font = read_font(example_file)
  font.glyphs = [Glyph { name: "any", code, drawing: Drawing(advance, left, -3, noise(seed)) }]
  expect read_font(write_font(font)) == font
}

test "a copyright notice in Latin-1 is kept as it is" {
  notice = concat(["COMMENT ", [0xa9], " 1998\n"])
  font = read_font(example_file.replace("COMMENT", concat([notice, "COMMENT"])))
  expect write_font(font).contains(notice)
}

test "a font whose ink reaches as far as it may can be read back" {
  var font = read_font(example_file)
  font.glyphs = [-16383, 16382].map(at => {
    Glyph { name: "far", code: none, drawing: Drawing(1, at, at, picture("#")) }
  })

  expect read_font(write_font(font)) == font
}
