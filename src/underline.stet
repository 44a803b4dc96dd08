// Draws the part of an underline that belongs to one glyph, and leaves room for it under a font.
//
// The line keeps a blank pixel between itself and all ink. It breaks once, from the left of a
// descender to its right, so that no speck is left inside the tail of a g.
import ./bitmap { Bitmap, Span }
import ./drawing { Drawing }
import ./font { Font, Glyph, Metric, Weight }
import ./macron { find_flat_mark, macron_of }

// The line starts under one blank row.
const line_top = -1

// The underlined font's descent. It leaves a blank row under the line, which would otherwise
// swallow the macrons in the next line of text. Those may stand above the ascent.
pub fn descent_for(regular: Font, thickness: Weight) -> Metric {
  line_depth = thickness - line_top
  top = max(regular.ascent, regular.glyphs.filter_map(macron_top).max() else regular.ascent)
  needed = line_depth + 1 + top - regular.ascent

  // Only a font with a negative ascent can need more than BDF holds.
  max(regular.descent, min(needed, i16.max_value()))
}

// The first level above all of a glyph that could be a macron.
fn macron_top(glyph: Glyph) -> Int? {
  code = try glyph.code
  drawing = glyph.drawing
  match macron_of(code, drawing) {
    :clear(levels) => levels.top
    :combining(_) => drawing.top()

    // It could be anywhere in the letter's ink.
    :unclear => if drawing.is_blank() { none } else { drawing.top() }

    // A font of 8-bit codes may have a macron at any of them.
    :not_needed => if code <= 0xff { find_flat_mark(drawing)?.band.top } else { none }
  }
}

// The columns of the ink that's on the line, or a pixel above or below it.
pub fn descender(letter: Drawing, thickness: Weight) -> Span? {
  letter.ink_columns(line_top - thickness - 1, line_top + 1)
}

// Neighbors draw their lines right up to this glyph's edges, so a descender is moved in from them.
pub fn make_room(regular: Drawing, thickness: Weight) -> Drawing {
  claim leaves_room_for_lines(result, thickness)

  ink = descender(regular, thickness) else return regular
  before = max(0, 1 - ink.start)
  after = max(0, ink.end + 1 - regular.advance)
  regular.moved(before, advance: regular.advance + before + after)
}

// Returns the line alone.
pub fn line_under(letter: Drawing, thickness: Weight) -> Drawing {
  claim is_line_within(result, letter.advance, thickness) and never_touch(result, 0, letter)

  parts = line_parts(letter.advance, descender(letter, thickness))
  var line = Bitmap.blank(letter.advance, thickness)
  for y in 0..thickness {
    invariant every x: Int {
      every row: Int {
        if line.is_ink(x, row) { parts.any(part => part.start <= x < part.end) }
      }
    }

    for columns in parts { line.fill(columns, y) }
  }

  Drawing(letter.advance, 0, line_top - thickness, line)
}

fn line_parts(advance: Size, descender: Span?) -> List<Span> {
  // The line covers each column of the glyph, except the descender's and one on each side of it.
  claim every x: Int {
    result.any(part => part.start <= x < part.end)
      == (0 <= x < advance and not (descender is some(ink) and ink.start - 1 <= x <= ink.end))
  }

  ink = descender else return [Span { start: 0, end: advance }]
  [
    Span { start: 0, end: min(ink.start - 1, advance) },
    Span { start: max(ink.end + 1, 0), end: advance },
  ]
}

// No pixel of the line is on or next to one of the letter, even at a corner. The line's pen is
// `offset` pixels past the letter's.
pub spec fn never_touch(line: Drawing, offset: Int, letter: Drawing) -> Bool {
  every x: Int {
    every level: Int {
      every near_x: Int {
        every near_level: Int {
          if line.is_ink(x, level) and letter.is_ink(near_x, near_level) {
            (offset + x - near_x).abs() > 1 or (level - near_level).abs() > 1
          }
        }
      }
    }
  }
}

// A line has ink only at its own levels, and under its own glyph's advance.
pub spec fn is_line_within(line: Drawing, advance: Int, thickness: Int) -> Bool {
  every x: Int {
    every level: Int {
      if line.is_ink(x, level) {
        0 <= x < advance and line_top - thickness <= level < line_top
      }
    }
  }
}

// Any ink that's within a pixel of the line's levels is at least a pixel in from both of the edges.
pub spec fn leaves_room_for_lines(letter: Drawing, thickness: Int) -> Bool {
  every x: Int {
    every level in line_top - thickness - 1..line_top + 1 {
      if letter.is_ink(x, level) { 1 <= x < letter.advance - 1 }
    }
  }
}

// Such a glyph leaves room for lines wherever it's moved to.
pub spec fn has_no_ink_near_line(letter: Drawing, thickness: Int) -> Bool {
  every level in line_top - thickness - 1..line_top + 1 { not letter.row_has_ink(level) }
}

// The line of a glyph that's anywhere before a letter, or anywhere after it, doesn't touch it.
pub proof fn other_lines_stay_clear(
  letter: Drawing,
  line: Drawing,
  offset: Int,
  thickness: Weight,
) {
  require leaves_room_for_lines(letter, thickness), is_line_within(line, line.advance, thickness)
  require offset <= -line.advance or offset >= letter.advance
  claim never_touch(line, offset, letter)
}
