import ./bdf_reader { read_font }
import ./derive { derive_family }
import ./font { Glyph }
import ./pictures { example_file, example_holding, letter, picture_text }
import ./plain_shape { pieces_and_holes }
import ./style
import ./word_check { check_list }
import ./word_list { read_list }

const no_text = Settings { text: "", zoom: 1 }

test "text is set by each glyph's advance, with a box for one that's missing" {
  block = Block(text_lines(read_font(example_file), "ī.7")).pixels()
  expect picture_text(Drawing(0, 0, 0, block).pixels)
    == "###........ .......#### .#.....#..# .#.....#..# .#.....#..# .#.....#..# .#.....#..# .#..#..####"
}

test "long text wraps at spaces" {
  lines = text_lines(read_font(example_file), "mana ".repeat(20))
  expect lines.map(line => line.size) == [13 * 5 - 1, 7 * 5 - 1]
}

test "a glyph that was left unchanged is framed" {
  cramped = Glyph { name: "imacron", code: 0x12b, drawing: letter("### .#. .#.") }
  regular = example_holding([cramped])
  var next = 0
  lines = chart_lines(chart_columns(derive_family(regular, style.Settings {})), edit next)
  expect lines.map(line => pieces_and_holes(line[0].drawing.pixels))
    == [(1, 0), (2, 1), (2, 1), (2, 1)]
}

test "the sheet shows each glyph in each face once, and none touches another" {
  family = derive_family(read_font(example_file), style.Settings {})
  var pieces = 0
  for face_font in family.fonts {
    pieces += face_font.font.glyphs.sum(glyph => pieces_and_holes(glyph.drawing.pixels).0)
  }

  rules = 3
  expect pieces_and_holes(draw(family, [], no_text)).0 == pieces + rules
}

test "the sheet ends with each face's first 20 reported words, set in that face" {
  family = derive_family(read_font(example_file), style.Settings {})
  long_words = List.filled_by(21, count => "kākā{"i".repeat(count)}")
  list = "underlined\tp7\nbold\tā {long_words.join(" ")}\nslanted\tā"
  page = draw(family, check_list(family, read_list(list), 12), no_text)

  usual = draw(family, [], no_text)
  ending = stack(
    [
      Block(long_words[..20].flat_map(word => text_lines(family.in_face(:bold).font, word))),
      Block(text_lines(family.in_face(:underlined).font, "p7")),
    ],
    1,
  )

  // The last row of the usual sheet gains a rule.
  expect page.height == usual.height + ending.height
  expect page.cropped(0, 0, page.width, usual.height - 1)
    == usual.cropped(0, 0, usual.width, usual.height - 1)
  expect page.cropped(0, usual.height, page.width, ending.height) == ending
}

test "a reported word is only broken if it's vast, and never before a combining macron" {
  font = read_font(example_file)
  expect word_lines(font, "mana".repeat(100)).size == 1
  expect word_lines(font, "a\u{304}".repeat(1000)).map(line => line.size) == [2 * 667, 2 * 333]
}

test "a sheet may have just 4,000,000,000 pixels once it's zoomed" {
  expect blank_page(400, 1000, 100).height == 1000
  expect blank_page(400, 1001, 100) fails TooLarge {}
  expect blank_page(401, 1000, 100) fails TooLarge {}
  expect blank_page(1 << 40, 1 << 40, 32767) fails TooLarge {}
}
