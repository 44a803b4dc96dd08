// Reads a font in the Glyph Bitmap Distribution Format (BDF), versions 2.1 and 2.2.
import ./bitmap { Bitmap, word_size }
import ./drawing { Drawing }
import ./font { Extent, Font, FontSize, Glyph, Metric, Scale, fits_in_font }

pub table Problem | message: Str {
  not_bdf         | "this isn't a BDF font, which would begin with STARTFONT"
  cut_short       | "the file ends before ENDFONT"
  misplaced       | "this line can't come here"
  bad_number      | "a number is missing, isn't whole, or is out of range"
  header_lacks    | "FONT, SIZE and FONTBOUNDINGBOX have to come before CHARS"
  glyph_lacks     | "ENCODING, DWIDTH and BBX have to come before BITMAP"
  has_grays       | "the font has more than one bit for each pixel"
  is_vertical     | "the glyph moves the pen up or down"
  bad_row         | "expected a row of hex digits as wide as BBX says"
  extra_row       | "expected ENDCHAR, after as many rows as BBX says"
  too_large       | "the glyph reaches too far from the pen for BDF's 16-bit numbers"
  wrong_count     | "CHARS doesn't give the number of glyphs in the file"
}

pub data Damaged { line_number: Int, problem: Problem }

pub fn read_font(file: [u8]) -> Font fails Damaged {
  var lines = Lines { rest: file.strip_prefix("\u{feff}") else file }
  read_lines(edit lines) catch problem { fail Damaged { line_number: lines.number, problem } }
}

type Lines { rest: [u8], number: Int = 0, comments: List<List<u8>> = [] }

// Returns the next line that isn't blank or a comment.
fn Lines.next(edit self) -> [u8] {
  loop {
    if @rest.is_empty() { fail Problem.cut_short }
    (untrimmed, rest) = @rest.cut('\n')
    @rest = rest else []
    @number += 1
    line = untrimmed.trim()
    if line.starts_with("COMMENT") {
      @comments.push(line)
    } else if not line.is_empty() {
      return line
    }
  }
}

// Splits a line into its keyword and all that follows.
fn split_keyword(line: [u8]) -> ([u8], [u8]) {
  end = line.find_where(byte => byte.is_space()) else line.size
  (line[..end], line[end..].trim())
}

// What the lines before the glyphs say.
type Header {
  name: List<u8>? = none,
  size: FontSize? = none,
  bounds: Bounds? = none,
  advance: Metric? = none,  // for the glyphs that don't give their own
  ascent: Metric? = none,
  descent: Metric? = none,
  properties: Map<List<u8>, List<u8>> = Map(),
  glyph_count: Int = 0,
}

type Bounds { width: Extent, height: Extent, left: Metric, bottom: Metric }

fn read_lines(edit lines: Lines) -> Font {
  if split_keyword(lines.next()).0 != "STARTFONT" { fail Problem.not_bdf }
  header = read_header(edit lines)
  name = header.name else fail Problem.header_lacks
  size = header.size else fail Problem.header_lacks
  bounds = header.bounds else fail Problem.header_lacks
  ascent = header.ascent else metric(bounds.bottom + bounds.height)
  descent = header.descent else metric(-bounds.bottom)

  var glyphs = List<Glyph>()
  loop {
    (keyword, value) = split_keyword(lines.next())
    if keyword == "ENDFONT" { break }
    if keyword != "STARTCHAR" { fail Problem.misplaced }
    glyphs.push(read_glyph(edit lines, value, header.advance))
  }

  if glyphs.size != header.glyph_count { fail Problem.wrong_count }
  Font {
    name,
    comments: lines.comments,
    size,
    ascent,
    descent,
    properties: header.properties,
    glyphs,
  }
}

fn read_header(edit lines: Lines) -> Header {
  var header = Header {}
  loop {
    (keyword, value) = split_keyword(lines.next())
    match keyword {
      "FONT" => header.name = value
      "SIZE" => header.size = parse_size(value)
      "FONTBOUNDINGBOX" => header.bounds = parse_bounds(value)
      "DWIDTH" => header.advance = parse_advance(value)
      "STARTPROPERTIES" => read_properties(edit lines, edit header)
      "STARTCHAR" | "ENDFONT" => fail Problem.misplaced
      "CHARS" => {
        header.glyph_count = numbers<1>(value)[0]
        return header
      }
      else => {}
    }
  }
}

fn read_properties(edit lines: Lines, edit header: Header) {
  loop {
    (keyword, value) = split_keyword(lines.next())
    match keyword {
      "ENDPROPERTIES" => return
      "CHARS" | "STARTCHAR" | "ENDFONT" => fail Problem.misplaced
      "FONT_ASCENT" => header.ascent = metric(numbers<1>(value)[0])
      "FONT_DESCENT" => header.descent = metric(numbers<1>(value)[0])
      else => header.properties[keyword] = value
    }
  }
}

fn read_glyph(edit lines: Lines, name: [u8], usual_advance: Metric?) -> Glyph {
  var encoding: Int? = none, given_advance = usual_advance, given_bounds: Bounds? = none
  loop {
    (keyword, value) = split_keyword(lines.next())
    match keyword {
      "ENCODING" => encoding = parse_encoding(value)
      "DWIDTH" => given_advance = parse_advance(value)
      "BBX" => given_bounds = parse_bounds(value)
      "BITMAP" => break
      "STARTCHAR" | "ENDCHAR" | "ENDFONT" => fail Problem.misplaced
      else => {}
    }
  }

  number = encoding else fail Problem.glyph_lacks
  advance = given_advance else fail Problem.glyph_lacks
  bounds = given_bounds else fail Problem.glyph_lacks
  code: u32? = if number == -1 { none } else { u32.of(number) else fail Problem.bad_number }
  drawing = Drawing(advance, bounds.left, bounds.bottom, read_pixels(edit lines, bounds))
  if not fits_in_font(drawing) { fail Problem.too_large }
  Glyph { name, code, drawing }
}

// Reads up to ENDCHAR. The rows are gathered first, so that a false BBX can't ask for more memory
// than the file has pixels.
fn read_pixels(edit lines: Lines, bounds: Bounds) -> Bitmap {
  words_per_row = bounds.width.ceil_div(word_size)
  var words = List<u64>(), row_count = 0
  loop {
    row = lines.next()
    if row == "ENDCHAR" { break }
    if row_count == bounds.height { fail Problem.extra_row }
    if row.size * 4 < bounds.width { fail Problem.bad_row }
    for at in 0..row.size by 16 {
      word = parse_word(row[at..min(at + 16, row.size)])
      if at / 16 < words_per_row { words.push(word) }
    }

    row_count += 1
  }

  // Rows of no width may be blank lines, which aren't counted.
  if row_count < bounds.height and bounds.width > 0 { fail Problem.bad_row }
  Bitmap.from_words(bounds.width, row_count, (x, y) => words[y * words_per_row + x / word_size])
}

// Turns up to 16 hex digits into the leftmost pixels of a word.
fn parse_word(digits: [u8]) -> u64 {
  var word = u64(0)
  for at, digit in digits {
    word |= u64(digit.to_digit(16) else fail Problem.bad_row) << (60 - 4 * at)
  }

  word
}

fn parse_size(value: [u8]) -> FontSize {
  [points, x_resolution, y_resolution] = numbers<3>(value)
  if value.words().get(3) is some(depth) and depth != "1" { fail Problem.has_grays }
  FontSize {
    points: Scale.of(points) else fail Problem.bad_number,
    x_resolution: Scale.of(x_resolution) else fail Problem.bad_number,
    y_resolution: Scale.of(y_resolution) else fail Problem.bad_number,
  }
}

fn parse_bounds(value: [u8]) -> Bounds {
  [width, height, left, bottom] = numbers<4>(value)
  Bounds {
    width: Extent.of(width) else fail Problem.bad_number,
    height: Extent.of(height) else fail Problem.bad_number,
    left: metric(left),
    bottom: metric(bottom),
  }
}

// A code that's outside Adobe's standard encoding may follow a -1. By itself, -1 means no code.
fn parse_encoding(value: [u8]) -> Int {
  [standard] = numbers<1>(value)
  if standard == -1 and value.words().count() > 1 { numbers<2>(value)[1] } else { standard }
}

fn parse_advance(value: [u8]) -> Metric {
  [across, up] = numbers<2>(value)
  if up != 0 { fail Problem.is_vertical }
  metric(across)
}

fn metric(number: Int) -> Metric { Metric.of(number) else fail Problem.bad_number }

// Parses the first few words of a line's value.
fn numbers<count>(value: [u8]) -> [Int; count] {
  var found = [0; count], words = value.words()
  for edit number in found { number = words.next()?.to_int() else fail Problem.bad_number }
  found
}
