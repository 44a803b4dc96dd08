// A glyph's ink, and where it stands in a line of text.
import ./bitmap { Bitmap, Span }

// Positions are measured from the pen, which rests on the baseline. Level 0 is the row of pixels
// just above the baseline, and levels count upward, unlike a bitmap's rows.
//
// The bitmap never has a blank margin, so two drawings that look the same are equal.
pub type Drawing {
  pub advance: Int,  // how far the pen moves afterward
  pub readonly left: Int,
  pub readonly bottom: Int,
  pub readonly pixels: Bitmap,
}

pub fn Drawing.new(advance: Int, left: Int, bottom: Int, take pixels: Bitmap) -> Drawing {
  // Trimming leaves every pixel where it was.
  claim result.advance == advance
  claim every x: Int {
    every level: Int {
      result.is_ink(x, level) == pixels.is_ink(x - left, bottom + pixels.height - 1 - level)
    }
  }

  columns = pixels.ink_columns(0, pixels.height) else return Drawing.blank(advance)
  var first_row = 0, end_row = pixels.height
  while pixels.is_blank_row(first_row) {
    invariant every x: Int {
      every y in 0..first_row { not pixels.is_ink(x, y) }
    }

    first_row += 1
  }

  while pixels.is_blank_row(end_row - 1) {
    invariant every x: Int {
      every y in end_row..pixels.height { not pixels.is_ink(x, y) }
    }

    end_row -= 1
  }

  if columns.size() == pixels.width and end_row - first_row == pixels.height {
    return Drawing { advance, left, bottom, pixels }
  }

  Drawing {
    advance,
    left: left + columns.start,
    bottom: bottom + pixels.height - end_row,
    pixels: pixels.cropped(columns.start, first_row, columns.size(), end_row - first_row),
  }
}

pub fn Drawing.blank(advance: Int) -> Drawing {
  Drawing { advance, left: 0, bottom: 0, pixels: Bitmap.blank(0, 0) }
}

pub fn Drawing.is_blank(self) -> Bool { @pixels.width == 0 }

// The first column past the ink, and the first level above it.
pub fn Drawing.right(self) -> Int { @left + @pixels.width }
pub fn Drawing.top(self) -> Int { @bottom + @pixels.height }

pub spec fn Drawing.is_ink(self, x: Int, level: Int) -> Bool {
  @pixels.is_ink(x - @left, @bottom + @pixels.height - 1 - level)
}

pub spec fn Drawing.has_any_ink(self) -> Bool {
  any x in 0..@pixels.width { @pixels.column_has_ink(x, 0, @pixels.height) }
}

pub spec fn Drawing.row_has_ink(self, level: Int) -> Bool {
  any x in 0..@pixels.width { @pixels.is_ink(x, @bottom + @pixels.height - 1 - level) }
}

pub spec fn Drawing.column_has_ink(self, x: Int, bottom: Int, top: Int) -> Bool {
  any level in bottom..top { @is_ink(x, level) }
}

// Returns the columns from the first ink to the last, at the levels from `bottom` up to `top`.
pub fn Drawing.ink_columns(self, bottom: Int, top: Int) -> Span? {
  claim every x: Int {
    if @column_has_ink(x, bottom, top) { result is some(span) and span.start <= x < span.end }
  }

  claim if result is some(span) {
    @column_has_ink(span.start, bottom, top) and @column_has_ink(span.end - 1, bottom, top)
  }

  claim if result is none {
    every level in bottom..top { not @row_has_ink(level) }
  }

  columns = try @pixels.ink_columns(@top() - top, @top() - bottom)
  Span { start: @left + columns.start, end: @left + columns.end }
}

pub fn Drawing.is_blank_level(self, level: Int) -> Bool {
  claim if result {
    every x: Int { not @is_ink(x, level) }
  }

  @pixels.is_blank_row(@top() - 1 - level)
}

pub fn Drawing.moved(self, distance: Int, advance: Int) -> Drawing {
  claim result.advance == advance
  claim every x: Int {
    every level: Int { result.is_ink(x, level) == @is_ink(x - distance, level) }
  }

  Drawing(advance, @left + distance, @bottom, @pixels)
}

// Adds another drawing's ink, as if its pen were `offset` pixels to the right of this one's.
pub fn Drawing.overlaid(self, other: Drawing, offset: Int = 0) -> Drawing {
  claim result.advance == @advance
  claim every x: Int {
    every level: Int {
      result.is_ink(x, level) == (@is_ink(x, level) or other.is_ink(x - offset, level))
    }
  }

  if other.is_blank() { return self }
  left = min(@left, other.left + offset)
  bottom = min(@bottom, other.bottom)
  top = max(@top(), other.top())
  var pixels = Bitmap.blank(max(@right(), other.right() + offset) - left, top - bottom)
  pixels.draw(@pixels, @left - left, top - @top())
  pixels.draw(other.pixels, other.left + offset - left, top - other.top())
  Drawing(@advance, left, bottom, pixels)
}
