// Lays out the proof sheet: some text in each face, and then every glyph above its styled forms.
// It ends with any words that were reported.
import ./bitmap { Bitmap, Span }
import ./drawing { Drawing }
import ./face { Family }
import ./font { Font, Scale }
import ./png
import ./sheet_limit { TooLarge, max_pixels }
import ./word_check { Checked }

pub const usual_text = "keke kēkē, mana māna, tara tāra. Ngā tūī, ngā pōpoko. ĀĒĪŌŪ"

// In pixels. The sheet grows wider if a word or a glyph needs it.
const usual_width = 400
const widest_word = 10 * usual_width
const margin = 8
const line_gap = 3
const glyph_gap = 7
const frame_gap = 2

const reported_words_shown = 20  // in each face

// A character that the font lacks is shown as an empty box.
const missing_glyph = Drawing(6, 1, 0, box(4, 7))

// The drawing is borrowed, so that laying out a sheet takes little memory, however large it is.
type Placed { drawing: read Drawing, pen: Int }
type Line = List<Placed>

pub data Settings { text: Str, zoom: Scale }

pub fn as_png(family: Family, checks: [Checked], settings: Settings) -> List<u8> fails TooLarge {
  claim before png.encode(picture, zoom) {
    (picture.width * zoom) * (picture.height * zoom) <= 4_000_000_000
  }

  png.encode(draw(family, checks, settings), settings.zoom)
}

// Draws the sheet at its own size, unless it would be too large at the zoom.
pub fn draw(family: Family, checks: [Checked], settings: Settings) -> Bitmap fails TooLarge {
  claim if succeeds {
    (result.width * settings.zoom) * (result.height * settings.zoom) <= max_pixels
  }

  // That limit also keeps each side within what a PNG can hold.
  claim if succeeds {
    max(result.width, result.height) * settings.zoom <= png.max_side
  }

  sample = family.fonts.flat_map(face_font => text_lines(face_font.font, settings.text))
  var blocks: List<Block> = [Block(sample)]
  columns = chart_columns(family)
  var next = 0
  while next < columns.size { blocks.push(Block(chart_lines(columns, edit next))) }

  for checked in checks {
    shown = checked.reported.first_items(reported_words_shown)
    if shown.is_empty() { continue }
    blocks.push(Block(shown.flat_map(reported => word_lines(checked.font, reported.word.spelling))))
  }

  stack(blocks, settings.zoom)
}

// Each word has a line of its own, so that it's seen alone, as it was checked.
//
// A list with the wrong separators is one vast word. That carries on over more lines, since a sheet
// as wide as it would take gigabytes.
fn word_lines(font: Font, spelling: Str) -> List<Line> {
  var lines = List<Line>(), line = Line(), pen = 0
  for character in spelling.chars {
    drawing = drawing_for(font, character)
    if pen.abs() >= widest_word and drawing.advance != 0 {
      lines.push(replace(edit line, []))
      pen = 0
    }

    set_glyph(edit line, edit pen, drawing)
  }

  lines.push(line)
  lines
}

// Sets the text as a screen would, moving the pen by each advance, and wraps it at spaces.
fn text_lines(font: Font, text: Str) -> List<Line> {
  var lines = List<Line>(), line = Line(), pen = 0
  for word in text.words() {
    drawings = word.char_list().map(character => drawing_for(font, character))
    if not line.is_empty() {
      space = drawing_for(font, ' ')
      if pen + space.advance + drawings.sum(drawing => drawing.advance) > usual_width {
        lines.push(replace(edit line, []))
        pen = 0
      } else {
        set_glyph(edit line, edit pen, space)
      }
    }

    for drawing in drawings { set_glyph(edit line, edit pen, drawing) }
  }

  lines.push(line)
  lines
}

fn set_glyph(edit line: Line, edit pen: Int, drawing: Drawing) {
  from drawing

  line.push(Placed { drawing, pen })
  pen += drawing.advance
}

fn drawing_for(font: Font, character: Char) -> read Drawing {
  index = font.find(character) else return missing_glyph
  font.glyphs[index].drawing
}

// Each glyph, in every face.
fn chart_columns(family: Family) -> List<List<Drawing>> {
  List.filled_by(family.in_face(:regular).font.glyphs.size, index => {
    family.fonts.map(face_font => {
      drawing = face_font.font.glyphs[index].drawing
      if face_font.refusals[index] is none { drawing } else { framed(drawing) }
    })
  })
}

// Takes as many glyphs as fit across the sheet, starting at `next`, and gives a line for each face.
fn chart_lines(columns: [List<Drawing>], edit next: Int) -> List<Line> {
  var lines = List.filled(columns[next].size, Line()), x = 0
  while next < columns.size {
    column = columns[next]
    var left = column[0].left, right = left
    for drawing in column {
      (left, right) = (min(left, drawing.left), max(right, drawing.right()))
    }

    if x > 0 and x + right - left > usual_width { break }
    for face, drawing in column { lines[face].push(Placed { drawing, pen: x - left }) }
    x += right - left + glyph_gap
    next += 1
  }

  lines
}

// Marks a glyph that was left unchanged.
fn framed(drawing: Drawing) -> Drawing {
  reach = frame_gap + 1
  frame = box(drawing.pixels.width + 2 * reach, drawing.pixels.height + 2 * reach)
  Drawing(drawing.advance, drawing.left - reach, drawing.bottom - reach, frame).overlaid(drawing)
}

fn box(width: Size, height: Size) -> Bitmap {
  var pixels = Bitmap.blank(width, height)
  for y in [0, height - 1] { pixels.fill(Span { start: 0, end: width }, y) }
  for y in 0..height {
    for x in [0, width - 1] { pixels.fill(Span { start: x, end: x + 1 }, y) }
  }

  pixels
}

// Evenly spaced lines, with room for the tallest and the deepest glyph among them.
type Block { lines: List<Line>, left: Int, top: Int, width: Size, line_height: Size }

fn Block.new(take lines: List<Line>) -> Block {
  var left = 0, right = 0, bottom = 0, top = 0
  for line in lines {
    for placed in line {
      left = min(left, placed.pen + placed.drawing.left)
      right = max(right, placed.pen + placed.drawing.right())
      bottom = min(bottom, placed.drawing.bottom)
      top = max(top, placed.drawing.top())
    }
  }

  Block { lines, left, top, width: right - left, line_height: top - bottom + line_gap }
}

fn Block.height(self) -> Size { @lines.size * @line_height }

fn Block.pixels(self) -> Bitmap {
  var pixels = Bitmap.blank(@width, @height())
  for index, line in @lines {
    for placed in line {
      drawing = placed.drawing
      y = index * @line_height + @top - drawing.top()
      pixels.draw(drawing.pixels, placed.pen + drawing.left - @left, y)
    }
  }

  pixels
}

// Puts the blocks one below another, with a rule between them.
fn stack(blocks: [Block], zoom: Scale) -> Bitmap fails TooLarge {
  claim if succeeds { (result.width * zoom) * (result.height * zoom) <= max_pixels }
  claim if succeeds and not blocks.is_empty() {
    max(result.width, result.height) * zoom <= png.max_side
  }

  var width = usual_width
  for block in blocks { width = max(width, block.width) }
  height = blocks.sum(block => block.height() + 2 * margin)
  var page = blank_page(width + 2 * margin, height, zoom), y = 0
  for block in blocks {
    if y > 0 {
      page.fill(Span { start: margin, end: margin + width }, y - 1)
    }

    page.draw(block.pixels(), margin, y + margin)
    y += block.height() + 2 * margin
  }

  page
}

fn blank_page(width: Size, height: Size, zoom: Scale) -> Bitmap fails TooLarge {
  require width > 0
  claim succeeds == ((width * zoom) * (height * zoom) <= max_pixels)
  claim if succeeds and min(width, height) >= 2 { max(width, height) * zoom <= png.max_side }

  // This divides, since the product could overflow.
  if height > max_pixels / (zoom * zoom) / width { fail TooLarge {} }
  Bitmap.blank(width, height)
}
