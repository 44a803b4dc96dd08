// Finds macrons, and says whether they're where they belong.
import unicode
import ./bitmap { Span }
import ./drawing { Drawing }

pub const combining_macron = '\u{304}'

// A mark over a letter, with at least one blank row between them.
pub data Mark { columns: Span, letter: Span, levels: Levels }

// How high a mark and its letter stand. No style changes this.
pub data Levels { bottom: Int, top: Int, letter_bottom: Int, letter_top: Int }

// Whether the mark is over the letter: they share a column, and the mark's middle is no more than a
// pixel past the letter's first or last column. That pixel lets a macron lean with a slanted i.
pub fn Mark.is_over_letter(self) -> Bool {
  // A mark that stands beside its letter would be read as the next letter's.
  claim if @columns.start >= @letter.end or @columns.end <= @letter.start { not result }
  claim if @letter.start <= @columns.start < @columns.end <= @letter.end { result }

  twice_middle = @columns.start + @columns.end
  @columns.start < @letter.end
    and @letter.start < @columns.end
    and 2 * @letter.start - 1 <= twice_middle <= 2 * @letter.end + 1
}

// How far the letter has to move to the right, before the mark is no longer too far to its right.
pub fn Mark.overshoot(self) -> Int {
  // A letter that has to move ends up under its mark, and one that's there already stays put.
  claim if result > 0 and @columns.start < @columns.end and @letter.start < @letter.end {
    letter = Span { start: @letter.start + result, end: @letter.end + result }
    Mark { ..self, letter }.is_over_letter()
  }

  claim if @is_over_letter() { result == 0 }

  to_share_a_column = @columns.start + 1 - @letter.end
  to_reach_the_middle = (@columns.start + @columns.end).floor_div(2) - @letter.end
  max(0, max(to_share_a_column, to_reach_the_middle))
}

// Finds the same mark and letter in a styled glyph, by their levels. A new search could settle on
// another mark, such as an accent that has leaned until it's the widest.
pub fn Mark.measured_in(self, styled: Drawing) -> Mark? {
  Mark {
    columns: try styled.ink_columns(@levels.bottom, @levels.top),
    letter: try styled.ink_columns(@levels.letter_bottom, @levels.letter_top),
    levels: @levels,
  }
}

// Blank rows cut a drawing into bands. The tallest is the letter, or the lowest if they tie.
pub fn find_letter(drawing: Drawing) -> Band? {
  bands = bands_of(drawing)
  bands[try find_tallest(bands)]
}

// Of the bands above the letter, its mark is one that has a bar, if any does, and then the widest
// and the highest. So in ǖ it's the macron, even if the dots are wider.
pub fn find_mark(drawing: Drawing) -> Mark? {
  claim if result is some(mark) { mark.levels.letter_top < mark.levels.bottom }

  bands = bands_of(drawing)
  tallest = try find_tallest(bands)
  letter = bands[tallest]
  mark = try bands[tallest + 1..].max_by(band => {
    (has_bar(drawing, band), band.columns.size(), band.top)
  })

  levels = Levels {
    bottom: mark.bottom,
    top: mark.top,
    letter_bottom: letter.bottom,
    letter_top: letter.top,
  }

  Mark { columns: mark.columns, letter: letter.columns, levels }
}

// Finds a flat mark that stands clear above the letter. This goes by shape and not by code, so it
// also protects the macrons of older Māori fonts, which drew them in the places of ä, ë, ï, ö and
// ü.
pub fn find_macron(drawing: Drawing) -> Mark? {
  mark = try find_mark(drawing)
  is_flat = mark.columns.size() > mark.levels.top - mark.levels.bottom
  if is_flat and mark.is_over_letter() { mark } else { none }
}

// A flat pair of dots is kept over its letter as a macron would be, but it doesn't count as one.
pub fn has_clear_macron(drawing: Drawing) -> Bool {
  Mark { columns, levels, .. } = find_macron(drawing) else return false
  has_bar(drawing, Band { columns, bottom: levels.bottom, top: levels.top })
}

// A combining macron is all of its glyph, so the bar has to be half as wide as that.
pub fn mark_has_bar(drawing: Drawing) -> Bool {
  columns = Span { start: drawing.left, end: drawing.right() }
  has_bar(drawing, Band { columns, bottom: drawing.bottom, top: drawing.top() })
}

// Whether the regular glyph's macron, if it has one, is still over its vowel with a blank row under
// it. A style may tilt a macron until it's no longer flat, so this doesn't ask for its shape.
pub fn keeps_macron(regular: Drawing, styled: Drawing) -> Bool {
  claim if result and find_macron(regular) is some(macron) {
    stands_over(styled, 0, styled, macron.levels)
  }

  macron = find_macron(regular) else return true
  styled.is_blank_level(macron.levels.bottom - 1)
    and macron.measured_in(styled) is some(mark)
    and mark.is_over_letter()
}

// The rule for a macron, in pixels: a whole row between it and its vowel is blank, and it lies
// neither all to the right of the vowel nor all to the left. Its pen is `offset` past the vowel's.
pub spec fn stands_over(macron: Drawing, offset: Int, vowel: Drawing, levels: Levels) -> Bool {
  has_blank_row = any level in levels.letter_top..levels.bottom {
    every x: Int { not macron.is_ink(x, level) and not vowel.is_ink(x, level) }
  }

  reaches_left = any above: Int {
    any below: Int {
      offset + above <= below and are_inked(macron, above, vowel, below, levels)
    }
  }

  reaches_right = any above: Int {
    any below: Int {
      offset + above >= below and are_inked(macron, above, vowel, below, levels)
    }
  }

  has_blank_row and reaches_left and reaches_right
}

spec fn are_inked(macron: Drawing, above: Int, vowel: Drawing, below: Int, levels: Levels) -> Bool {
  macron.column_has_ink(above, levels.bottom, levels.top)
    and vowel.column_has_ink(below, levels.letter_bottom, levels.letter_top)
}

// Whether Unicode says that a character is a letter with a macron above it.
pub fn needs_macron(code: u32) -> Bool {
  character = Char.of(code) else return false
  var parts = List<Int>()
  unicode.push_nfd_codes(edit parts, character)
  parts[1..].has(Int(combining_macron))
}

pub data Band { columns: Span, bottom: Int, top: Int }

// Whether some row of a band is one stroke, of two pixels or more, across at least half of the
// band. That's so even where a macron has run into another mark.
fn has_bar(drawing: Drawing, band: Band) -> Bool {
  for level in band.bottom..band.top {
    var strokes = 0, length = 0
    drawing.pixels.each_run(drawing.top() - 1 - level, run => {
      strokes += 1
      length = run.size()
    })

    if strokes == 1 and length >= 2 and 2 * length >= band.columns.size() { return true }
  }

  false
}

fn find_tallest(bands: [Band]) -> Int? { bands.find_max_by(band => band.top - band.bottom) }

// Lists the bands from the bottom up.
fn bands_of(drawing: Drawing) -> List<Band> {
  claim every upper in 0..result.size {
    every lower in 0..upper { result[lower].top < result[upper].bottom }
  }

  var bands = List<Band>(), bottom = drawing.bottom
  for level in drawing.bottom..drawing.top() + 1 {
    invariant bottom <= level and every band in bands { band.top < bottom }

    if not drawing.is_blank_level(level) { continue }
    if drawing.ink_columns(bottom, level) is some(columns) {
      bands.push(Band { columns, bottom, top: level })
    }

    bottom = level + 1
  }

  bands
}
