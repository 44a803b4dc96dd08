// Draws the part of an underline that belongs to one glyph.
//
// The line keeps a blank pixel between itself and all ink. It breaks once, from the left of a
// descender to its right, so that no speck is left inside the tail of a g.
import ./bitmap { Bitmap, Span }
import ./drawing { Drawing }
import ./font { Weight }

// The line starts under one blank row.
const line_top = -1

// How far below the baseline a font has to reach. It includes a blank row under the line, which
// would otherwise swallow the macrons of capitals in the next line of text.
pub fn depth_needed(thickness: Weight) -> Int { thickness - line_top + 1 }

// The columns of the ink that's on the line, or a pixel above or below it.
pub fn descender(letter: Drawing, thickness: Weight) -> Span? {
  letter.ink_columns(line_top - thickness - 1, line_top + 1)
}

// Neighbors draw their lines right up to this glyph's edges, so a descender is moved in from them.
pub fn make_room(regular: Drawing, thickness: Weight) -> Drawing {
  ink = descender(regular, thickness) else return regular
  before = max(0, 1 - ink.start)
  after = max(0, ink.end + 1 - regular.advance)
  regular.moved(before, advance: regular.advance + before + after)
}

// Returns the line alone.
pub fn line_under(letter: Drawing, thickness: Weight) -> Drawing {
  var line = Bitmap.blank(letter.advance, thickness)
  for columns in line_parts(letter.advance, descender(letter, thickness)) {
    for y in 0..thickness { line.fill(columns, y) }
  }

  Drawing(letter.advance, 0, line_top - thickness, line)
}

fn line_parts(advance: Size, descender: Span?) -> List<Span> {
  // The line covers each column of the glyph, except the descender's and one on each side of it.
  claim every x: Int {
    result.any(part => part.start <= x < part.end)
      == (0 <= x < advance and not (descender is some(ink) and ink.start - 1 <= x <= ink.end))
  }

  ink = descender else return [Span { start: 0, end: advance }]
  [
    Span { start: 0, end: min(ink.start - 1, advance) },
    Span { start: max(ink.end + 1, 0), end: advance },
  ]
}
