// Fonts and pictures for tests. A picture is written as rows of # and . with spaces between them.
import random
import ./bdf_reader { read_font }
import ./bitmap { Bitmap, Span }
import ./drawing { Drawing }
import ./face { Face }
import ./font { Font, Glyph }

pub const example_file: [u8] = embed "../example/kupu.bdf"

pub const styled_faces: List<Face> = [:bold, :slanted, :underlined]

// The example font, with other glyphs in place of its own.
pub fn example_holding(take glyphs: List<Glyph>) -> Font {
  Font { ..read_font(example_file), glyphs }
}

pub fn font_of(glyphs: [(Char, Drawing)]) -> Font {
  example_holding(glyphs.map(((character, drawing)) => {
    Glyph { name: "{character}".bytes, code: u32(Int(character)), drawing }
  }))
}

// A font with only the glyphs of some characters.
pub fn only(characters: Str, font: Font) -> Font {
  Font {
    ..font,
    glyphs: font.glyphs.filter(glyph => characters.char_list().any(c => glyph.is_for(c))),
  }
}

pub fn example_with(characters: Str) -> Font { only(characters, read_font(example_file)) }

pub fn with_glyph(take font: Font, character: Char, drawing: Drawing) -> Font {
  font.glyphs.append(font_of([(character, drawing)]).glyphs)
  font
}

// A font with a glyph of noise for each code. A few of them move the pen to the left.
pub fn noisy_font(codes: [u32?], seed: u32) -> Font {
  example_holding(List.filled_by(codes.size, index => {
    own_seed = seed +% u32(index)
    drawing = Drawing(Int(own_seed % 7) - 1, -1, -3, noise(own_seed))
    Glyph { name: "glyph{index}".bytes, code: codes[index], drawing }
  }))
}

pub fn picture(text: Str) -> Bitmap {
  rows = text.words().list()
  plotted(rows.first()?.size else 0, rows.size, (x, y) => rows[y][x] == '#')
}

pub fn picture_text(bitmap: Bitmap) -> Text {
  var text = ""
  for y in 0..bitmap.height {
    if y > 0 { text.push(' ') }
    for x in 0..bitmap.width {
      text.push(if bitmap.has_ink(x, y) { '#' } else { '.' })
    }
  }

  text
}

pub fn plotted(width: Size, height: Size, has_ink: fn(Int, Int) -> Bool) -> Bitmap {
  var bitmap = Bitmap.blank(width, height)
  for y in 0..height {
    for x in 0..width {
      if has_ink(x, y) { bitmap.fill(Span { start: x, end: x + 1 }, y) }
    }
  }

  bitmap
}

// Random ink of any density. A third of the pictures are wide enough to need several words.
pub fn noise(seed: u32) -> Bitmap {
  var rng = random.new(seed)
  width = if rng.below(3) == 0 { 56 + rng.below(80) } else { 1 + rng.below(12) }
  density = 1 + rng.below(9)
  plotted(width, 1 + rng.below(12), (_, _) => rng.below(10) < density)
}

// A random vowel with a macron, and the levels that each was drawn at. It may have a narrower
// accent between the two, which leans wider when it's slanted. It may also have a pair of dots of
// any width, under the macron or over it.
pub data LongVowel { drawing: Drawing, vowel_levels: List<Int>, macron_level: Int }

pub fn long_vowel(seed: u32) -> LongVowel {
  var rng = random.new(seed)
  (width, height, bottom) = (1 + rng.below(6), 4 + rng.below(6), -rng.below(4))
  (stem, bar_width) = (rng.below(width), 2 + rng.below(4))
  body = plotted(width, height, (x, _) => x == stem or rng.below(3) == 0)
  var drawing = Drawing(width + rng.below(3), 0, bottom, body), level = bottom + height + 1
  if rng.below(2) == 0 {
    accent = plotted(2, 2, (x, y) => x != y)
    drawing = drawing.overlaid(Drawing(0, stem - rng.below(4), level, accent))
    level += 3
  }

  (dot_width, dot_height, dots_place) = (1 + rng.below(2), 1 + rng.below(2), rng.below(3))
  span = 2 * dot_width + 1 + rng.below(3)
  dots = plotted(span, dot_height, (x, _) => x < dot_width or x >= span - dot_width)
  if dots_place == 0 {
    drawing = drawing.overlaid(Drawing(0, stem - span / 2, level, dots))
    level += dot_height + 1
  }

  level += rng.below(3)
  if dots_place == 1 {
    drawing = drawing.overlaid(Drawing(0, stem - span / 2, level + 2, dots))
  }

  bar_left = stem - (bar_width - 2 + rng.below(3)) / 2
  bar = Drawing(0, bar_left, level, plotted(bar_width, 1, (_, _) => true))
  LongVowel {
    drawing: drawing.overlaid(bar),
    vowel_levels: List.filled_by(height, y => bottom + y),
    macron_level: level,
  }
}

// The columns that have ink at any of the levels.
pub fn inked_columns(drawing: Drawing, levels: [Int]) -> List<Int> {
  List
    .filled_by(drawing.pixels.width, x => drawing.left + x)
    .filter(x => levels.any(level => has_ink(drawing, x, level)))
}

// The picture whose pixels are the bits of a number.
pub fn numbered(number: Int, width: Size, height: Size) -> Bitmap {
  plotted(width, height, (x, y) => ((number >> (y * width + x)) & 1) == 1)
}

// A letter that starts at the pen, with one blank column after it.
pub fn letter(text: Str, bottom: Int = 0) -> Drawing { spaced(picture(text), bottom) }

pub fn spaced(pixels: Bitmap, bottom: Int = 0) -> Drawing {
  Drawing(pixels.width + 1, 0, bottom, pixels)
}

// Whether a drawing has ink at a position that's measured from the pen.
pub fn has_ink(drawing: Drawing, x: Int, level: Int) -> Bool {
  drawing.pixels.has_ink(x - drawing.left, drawing.top() - 1 - level)
}

// Whether one glyph, set after another, starts at least a blank pixel to the right of it in each
// row, and at each corner. Glyphs that reach around each other don't count as apart.
pub fn stand_apart(first: Drawing, second: Drawing) -> Bool {
  for level in first.bottom..first.top() {
    before = first.ink_columns(level, level + 1) else continue
    after = second.ink_columns(level - 1, level + 2) else continue
    if before.end >= first.advance + after.start { return false }
  }

  true
}

// Sets a dot as close as it can stand on each side of a glyph, at each level, and styles them both.
pub fn expect_clear_of_dots(regular: Drawing, style: fn(Drawing) -> Drawing) {
  styled = style(regular)
  for level in regular.bottom - 1..=regular.top() {
    ink = regular.ink_columns(level - 1, level + 2) else continue
    before = Drawing(20, 20 + ink.start - 2, level, picture("#"))
    after = Drawing(20, ink.end + 1 - regular.advance, level, picture("#"))
    expect stand_apart(before, regular) and stand_apart(style(before), styled)
    expect stand_apart(regular, after) and stand_apart(styled, style(after))
  }
}
