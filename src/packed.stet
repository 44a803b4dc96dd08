// Writes a font in a compact form, which a small device can draw from without unpacking it.
// README.md describes the format.
import leb128
import ./bitmap { Bitmap, Span }
import ./drawing { Drawing }
import ./font { Font }

const signature = "PKF1"

pub fn write_font(font: Font) -> List<u8> {
  var entries = List<Entry>(), records = List<u8>()
  for (code, index) in font.coded_glyphs() {
    entries.push(Entry { code, offset: records.size })
    put_record(edit records, font.glyphs[index].drawing)
  }

  last = entries.last() else Entry { code: 0, offset: 0 }
  code_size = bytes_needed(last.code)
  offset_size = bytes_needed(last.offset)

  var out = copy signature.bytes
  put_number(edit out, font.ascent, 2)
  put_number(edit out, font.descent, 2)
  put_number(edit out, entries.size, 4)
  out.extend([u8(code_size), u8(offset_size)])
  for entry in entries {
    put_number(edit out, entry.code, code_size)
    put_number(edit out, entry.offset, offset_size)
  }

  out.append(records)
  out
}

type Entry { code: u32, offset: Size }

fn bytes_needed(number: Size) -> Int { max(1, u64(number).bit_width().ceil_div(8)) }

// Appends a number's lowest bytes, the lowest first. A negative one is in two's complement.
fn put_number(edit out: List<u8>, number: Int, size: Int) {
  out.extend(u64.wrap(number).le_bytes()[..size])
}

fn put_record(edit out: List<u8>, drawing: Drawing) {
  pixels = drawing.pixels
  for number in [drawing.advance, drawing.left, drawing.bottom, pixels.width, pixels.height] {
    leb128.put_signed(edit out, number)
  }

  var joined = Bitmap.blank(pixels.width * pixels.height, 1)
  for y in 0..pixels.height {
    columns = Span { start: y * pixels.width, end: (y + 1) * pixels.width }
    joined.paint(columns, 0, x => pixels.window(x, y))
  }

  joined.put_row(0, edit out)
}
