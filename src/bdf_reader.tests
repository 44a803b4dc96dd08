import ./pictures { example_file, picture, plotted }

const small = """
  STARTFONT 2.1
  COMMENT Drawn for a test
  FONT tiny
  SIZE 8 75 75
  FONTBOUNDINGBOX 4 6 0 -1
  STARTPROPERTIES 2
  FAMILY_NAME "Very Tiny"
  FONT_ASCENT 7
  ENDPROPERTIES
  CHARS 1
  STARTCHAR imacron
  ENCODING 299
  SWIDTH 480 0
  DWIDTH 4 0
  BBX 4 5 0 -1
  BITMAP
  E0
  00
  40
  40
  00
  ENDCHAR
  ENDFONT
  """

fn problem_with(old_text: Str, new_text: Str) -> (Int, Problem)? {
  _ = read_font(small.replace(old_text, new_text)) catch e { return (e.line_number, e.problem) }
  none
}

test "a small font" {
  font = read_font(small)
  expect font.name == "tiny" and font.comments.size == 1
  expect font.properties.size == 1 and font.properties.get("FAMILY_NAME") == `"Very Tiny"`.bytes
  expect (font.ascent, font.descent) == (7, 1)
  expect font.glyphs
    == [Glyph { name: "imacron", code: 299, drawing: Drawing(4, 0, 0, picture("### ... .#. .#.")) }]
}

test "other ways to write the same font" {
  variant = each(
    small.replace("\n", "\r\n\r\n"),
    small.replace("BBX ", "BBX\t"),
    small.replace("\nE0", "\ne7ffffffffffffffff"),
    small.replace("DWIDTH 4 0\n", "").replace("CHARS", "DWIDTH 4 0\nCHARS"),
    "\u{feff}{small}",
  )
  expect read_font(variant) == read_font(small)
}

test "a glyph may have no code" {
  expect read_font(small.replace("299", each("-1", "-1 -1"))).glyphs[0].code is none
}

test "a glyph has the code that its file gives, however that's written" (code: u32) {
  encoding = each("{code}", "-1 {code}", "-1\t {code} ", "{code} 7")
  expect read_font(small.replace("299", encoding)).glyphs[0].code == code
}

test "a row may be wider than a word" {
  text =
    small.replace("4 5 0 -1\nBITMAP\nE0\n00\n40\n40\n00", "70 1 0 0\nBITMAP\n8000000000000001c4")
  expect read_font(text).glyphs[0].drawing.pixels == plotted(70, 1, (x, _) => x is 0 | 63..=65 | 69)
}

test problem_with {
  "STARTFONT", "%PDF"          => (1, :not_bdf)
  "8 75 75", "0 75 75"         => (4, :bad_number)
  "8 75 75", "8 75 75 4"       => (4, :has_grays)
  "ENDPROPERTIES\n", ""        => (9, :misplaced)
  "FONT tiny\n", ""            => (9, :header_lacks)
  "299", "-1 x"                => (12, :bad_number)
  "299", "-2"                  => (16, :bad_number)
  "DWIDTH 4 0", "DWIDTH 0 4"   => (14, :is_vertical)
  "DWIDTH 4 0", "DWIDTH 4"     => (14, :bad_number)
  "DWIDTH 4 0\n", ""           => (15, :glyph_lacks)
  "BBX 4", "BBX 32768"         => (15, :bad_number)
  "BBX 4 5", "BBX 32767 32767" => (17, :bad_row)
  "\nE0", "\nG0"               => (17, :bad_row)
  "BBX 4 5", "BBX 4 6"         => (22, :bad_row)
  "BBX 4 5", "BBX 4 4"         => (21, :extra_row)
  "BBX 4 5 0", "BBX 4 5 16381" => (22, :too_large)
  "CHARS 1", "CHARS 2"         => (23, :wrong_count)
  "ENDFONT", ""                => (22, :cut_short)
}

test "a file that's cut anywhere is refused" {
  for size in 0..small.size { expect read_font(small[..size]) fails Damaged { .. } }
}

test "a damaged file is read or refused, and never crashes" (position: u16, byte: u8) {
  var file = copy small.bytes
  file[Int(position) % file.size] = byte
  _ = read_font(file) catch e { expect e.line_number >= 1 }
}

test "the example font" {
  font = read_font(example_file)
  expect font.glyphs.size == 69
  expect font.glyphs.first_where(glyph => glyph.name == "emacron")?.drawing
    == Drawing(6, 0, 0, picture(".###. ..... .###. #...# ##### #.... #...# .###."))
}
