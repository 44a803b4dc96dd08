// Writes a font as BDF 2.1. Each glyph's box fits its ink exactly.
import ./bitmap { Bitmap }
import ./font { Font, FontSize, Glyph }

pub fn write_font(font: Font) -> List<u8> {
  var out = List<u8>()
  out.extend("STARTFONT 2.1\n")
  for comment in font.comments { out.extend(concat([comment, "\n"])) }
  put_line(edit out, "FONT", font.name)
  put_numbers(edit out, "SIZE", [font.size.points, font.size.x_resolution, font.size.y_resolution])
  put_numbers(edit out, "FONTBOUNDINGBOX", bounding_box(font.glyphs))
  put_numbers(edit out, "STARTPROPERTIES", [font.properties.size + 2])
  for name, value in font.properties { put_line(edit out, name, value) }
  put_numbers(edit out, "FONT_ASCENT", [font.ascent])
  put_numbers(edit out, "FONT_DESCENT", [font.descent])
  out.extend("ENDPROPERTIES\n")
  put_numbers(edit out, "CHARS", [font.glyphs.size])
  for glyph in font.glyphs { put_glyph(edit out, glyph, font.size) }
  out.extend("ENDFONT\n")
  out
}

// Returns the width, height, left and bottom of a box that holds all the ink, and the pen.
fn bounding_box(glyphs: [Glyph]) -> [Int; 4] {
  var left = 0, right = 0, bottom = 0, top = 0
  for glyph in glyphs {
    left = min(left, glyph.drawing.left)
    right = max(right, glyph.drawing.right())
    bottom = min(bottom, glyph.drawing.bottom)
    top = max(top, glyph.drawing.top())
  }

  [right - left, top - bottom, left, bottom]
}

fn put_glyph(edit out: List<u8>, glyph: Glyph, size: FontSize) {
  drawing = glyph.drawing
  pixels = drawing.pixels
  put_line(edit out, "STARTCHAR", glyph.name)
  put_numbers(edit out, "ENCODING", [if glyph.code is some(code) { Int(code) } else { -1 }])
  put_numbers(edit out, "SWIDTH", [scalable_width(drawing.advance, size), 0])
  put_numbers(edit out, "DWIDTH", [drawing.advance, 0])
  put_numbers(edit out, "BBX", [pixels.width, pixels.height, drawing.left, drawing.bottom])
  out.extend("BITMAP\n")
  for y in 0..pixels.height { put_row(edit out, pixels, y) }
  out.extend("ENDCHAR\n")
}

// Converts pixels to thousandths of the point size, to the nearest. An inch has 72 points.
fn scalable_width(advance: Int, size: FontSize) -> Int {
  divisor = size.points * size.x_resolution
  (advance * 72_000 + divisor / 2).floor_div(divisor)
}

fn put_row(edit out: List<u8>, pixels: Bitmap, y: Int) {
  for x in 0..pixels.width.round_up(8) by 4 {
    out.push("0123456789ABCDEF"[pixels.window(x, y) >> 60])
  }

  out.push('\n')
}

fn put_line(edit out: List<u8>, keyword: [u8], value: [u8]) {
  out.extend(keyword)
  out.push(' ')
  out.extend(value)
  out.push('\n')
}

fn put_numbers(edit out: List<u8>, keyword: Str, numbers: [Int]) {
  out.extend(keyword)
  for number in numbers {
    out.push(' ')
    out.extend_number(number, 10)
  }

  out.push('\n')
}
