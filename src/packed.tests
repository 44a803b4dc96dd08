import ./bdf_reader { read_font }
import ./font { Glyph, Metric }
import ./pictures { example_file, example_holding, letter, noise, plotted }

fn number_at(file: [u8], at: Int, size: Int) -> Int {
  var number = 0
  for index in reverse 0..size { number = number * 256 + file[at + index] }
  number
}

// Looks a glyph up as README.md says to, one bit at a time.
fn look_up(file: [u8], code: u32) -> Drawing? {
  count = number_at(file, 8, 4)
  (code_size, offset_size) = (Int(file[12]), Int(file[13]))
  entries = List.filled_by(count, index => 14 + index * (code_size + offset_size))
  entry = try entries.first_where(start => number_at(file, start, code_size) == code)
  var at = 14 + count * (code_size + offset_size) + number_at(file, entry + code_size, offset_size)
  var fields = [0; 5]
  for edit field in fields {
    field = leb128.read_signed(file, edit at) else panic("it's cut off")
  }

  [advance, left, bottom, width, height] = fields
  Drawing(advance, left, bottom, plotted(width, height, (x, y) => {
    bit = y * width + x
    ((file[at + bit / 8] >> (7 - bit % 8)) & 1) == 1
  }))
}

test "the format, worked by hand" {
  font = example_holding([
    Glyph { name: "imacron", code: 0x12b, drawing: letter("### ... .#.", bottom: -1) },
    Glyph { name: "no code", code: none, drawing: letter("#") },
    Glyph { name: "space", code: 0x20, drawing: Drawing.blank(3) },
    Glyph { name: "space again", code: 0x20, drawing: Drawing.blank(9) },
  ])

  header = concat(["PKF1", [10, 0, 3, 0, 2, 0, 0, 0, 2, 1]])
  index: List<u8> = [0x20, 0, 0, 0x2b, 1, 5]
  records: List<u8> = [3, 0, 0, 0, 0, 4, 0, 0x7f, 3, 3, 0b111_000_01, 0]
  expect write_font(font) == header + index + records
}

test "the example font is whole, at a sixth of its size in BDF" {
  font = read_font(example_file)
  file = write_font(font)
  expect file.size * 6 < example_file.size
  for glyph in font.glyphs { expect look_up(file, glyph.code else 0) == glyph.drawing }
}

test "any glyphs can be looked up" (seeds: List<u32>, advance: Metric, left: i8) {
  glyphs = seeds.first_items(8).map(seed => {
    Glyph { name: "any", code: seed, drawing: Drawing(advance, left, -3, noise(seed)) }
  })

  file = write_font(example_holding(glyphs))
  expect file.starts_with("PKF1")
  for glyph in glyphs { expect look_up(file, glyph.code else 0) == glyph.drawing }
}
