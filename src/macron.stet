// Finds macrons, and says whether they're where they belong.
//
// `macron_of` says whether a regular glyph has a good macron, and `keeps_macron` whether a style
// has left it in its place. Both start from the mark that `find_flat_mark` finds by its shape.
import unicode
import ./bitmap { Span }
import ./drawing { Drawing }
import ./font { code_of }

pub const combining_macron = '\u{304}'

// What a character's glyph has for a macron.
pub type Macron =
  | not_needed                // Unicode doesn't spell the character with one.
  | clear(Levels)             // It needs one, and has a bar above it with a blank row between.
  | unclear                   // It needs one, and has no such bar.
  | combining(has_bar: Bool)  // It's U+0304, which is only clear or not once it follows a vowel.

pub fn macron_of(code: u32, drawing: Drawing) -> Macron {
  claim is_macron_of(result, code, drawing)

  if code == code_of(combining_macron) { return :combining(has_bar(drawing, all_of(drawing))) }
  if not needs_macron(code) { return :not_needed }
  mark = find_flat_mark(drawing) else return :unclear
  if has_bar(drawing, mark.band) { :clear(mark.levels()) } else { :unclear }
}

// No character that needs a macron is let off, and no macron passes without a bar.
pub spec fn is_macron_of(macron: Macron, code: u32, regular: Drawing) -> Bool {
  (macron is :combining(_)) == (code == code_of(combining_macron)) and match macron {
    :not_needed => not needs_macron(code)
    :clear(levels) => needs_macron(code)
      and has_barred_mark(regular)
      and find_flat_mark(regular)?.levels() == levels
    :unclear => needs_macron(code)
    :combining(is_bar) => not is_bar or has_bar(regular, all_of(regular))
  }
}

pub spec fn has_barred_mark(drawing: Drawing) -> Bool {
  find_flat_mark(drawing) is some(mark) and has_bar(drawing, mark.band)
}

// The ink at the levels from `bottom` up to `top`.
pub data Band { columns: Span, bottom: Int, top: Int }

// A band over a letter, with at least one blank row between them.
pub data Mark { band: Band, letter: Band }

// How high a mark and its letter stand. No style changes this.
pub data Levels { bottom: Int, top: Int, letter_bottom: Int, letter_top: Int }

pub fn Mark.levels(self) -> Levels {
  Levels {
    bottom: @band.bottom,
    top: @band.top,
    letter_bottom: @letter.bottom,
    letter_top: @letter.top,
  }
}

// Whether a mark's columns are over a letter's: they share one, and the mark's middle is no more
// than a pixel past the letter's first or last. That pixel lets a macron lean with a slanted i.
pub fn is_over(mark: Span, letter: Span) -> Bool {
  // A mark that stands beside its letter would be read as the next letter's.
  claim if mark.start >= letter.end or mark.end <= letter.start { not result }
  claim if letter.start <= mark.start < mark.end <= letter.end { result }

  twice_middle = mark.start + mark.end
  mark.start < letter.end
    and letter.start < mark.end
    and 2 * letter.start - 1 <= twice_middle <= 2 * letter.end + 1
}

// How far the letter has to move to the right, before the mark is no longer too far to its right.
pub fn overshoot(mark: Span, letter: Span) -> Int {
  // A letter that has to move ends up under its mark, and one that's there already stays put.
  claim if result > 0 and mark.start < mark.end and letter.start < letter.end {
    is_over(mark, Span { start: letter.start + result, end: letter.end + result })
  }

  claim if is_over(mark, letter) { result == 0 }

  to_share_a_column = mark.start + 1 - letter.end
  to_reach_the_middle = (mark.start + mark.end).floor_div(2) - letter.end
  max(0, max(to_share_a_column, to_reach_the_middle))
}

// Finds the same mark and letter in a styled glyph, by their levels. A new search could settle on
// another mark, such as an accent that has leaned until it's the widest.
pub fn Mark.measured_in(self, styled: Drawing) -> Mark? {
  Mark {
    band: Band { ..@band, columns: try styled.ink_columns(@band.bottom, @band.top) },
    letter: Band { ..@letter, columns: try styled.ink_columns(@letter.bottom, @letter.top) },
  }
}

// Blank rows cut a drawing into bands. The tallest is the letter, or the lowest if they tie.
pub fn find_letter(drawing: Drawing) -> Band? {
  bands = bands_of(drawing)
  bands[try find_tallest(bands)]
}

// Finds the mark that a style has to keep over its letter, which is wider than it's tall. This goes
// by shape and not by code, so it also protects the macrons of older Māori fonts, which drew them
// in the places of ä, ë, ï, ö and ü. It may be a pair of dots, which has no bar and so is no
// macron.
pub fn find_flat_mark(drawing: Drawing) -> Mark? {
  claim if result is some(mark) { mark.letter.top < mark.band.bottom }

  bands = bands_of(drawing)
  tallest = try find_tallest(bands)
  letter = bands[tallest]

  // A bar comes first, and then the widest and the highest. So in ǖ it's the macron, even if the
  // dots are wider.
  band = try bands[tallest + 1..].max_by(above => {
    (has_bar(drawing, above), above.columns.size(), above.top)
  })

  is_flat = band.columns.size() > band.top - band.bottom
  if is_flat and is_over(band.columns, letter.columns) { Mark { band, letter } } else { none }
}

// Whether the regular glyph's flat mark, if it has one, is still over its vowel with a blank row
// under it. A style may tilt a macron until it's no longer flat, so this doesn't ask for its shape.
pub fn keeps_macron(regular: Drawing, styled: Drawing) -> Bool {
  claim if result and find_flat_mark(regular) is some(mark) {
    stands_over(styled, 0, styled, mark.levels())
  }

  mark = find_flat_mark(regular) else return true
  styled.is_blank_level(mark.band.bottom - 1)
    and mark.measured_in(styled) is some(moved)
    and is_over(moved.band.columns, moved.letter.columns)
}

// The rule for a macron, in pixels: a whole row between it and its vowel is blank, and it lies
// neither all to the right of the vowel nor all to the left. Its pen is `offset` past the vowel's.
pub spec fn stands_over(macron: Drawing, offset: Int, vowel: Drawing, levels: Levels) -> Bool {
  has_blank_row = any level in levels.letter_top..levels.bottom {
    every x: Int { not macron.is_ink(x, level) and not vowel.is_ink(x, level) }
  }

  reaches_left = any above: Int {
    any below: Int {
      offset + above <= below and are_inked(macron, above, vowel, below, levels)
    }
  }

  reaches_right = any above: Int {
    any below: Int {
      offset + above >= below and are_inked(macron, above, vowel, below, levels)
    }
  }

  has_blank_row and reaches_left and reaches_right
}

spec fn are_inked(macron: Drawing, above: Int, vowel: Drawing, below: Int, levels: Levels) -> Bool {
  macron.column_has_ink(above, levels.bottom, levels.top)
    and vowel.column_has_ink(below, levels.letter_bottom, levels.letter_top)
}

// Whether Unicode says that a character is a letter with a macron above it.
pub fn needs_macron(code: u32) -> Bool {
  character = Char.of(code) else return false
  var parts = List<Int>()
  unicode.push_nfd_codes(edit parts, character)
  parts[1..].has(Int(combining_macron))
}

// A combining macron is all of its glyph, so its bar has to be half as wide as that.
fn all_of(drawing: Drawing) -> Band {
  columns = Span { start: drawing.left, end: drawing.right() }
  Band { columns, bottom: drawing.bottom, top: drawing.top() }
}

// Whether some row of a band is one stroke, of two pixels or more, across at least half of the
// band. That's so even where a macron has run into another mark.
fn has_bar(drawing: Drawing, band: Band) -> Bool {
  for level in band.bottom..band.top {
    var strokes = 0, length = 0
    drawing.pixels.each_run(drawing.top() - 1 - level, run => {
      strokes += 1
      length = run.size()
    })

    if strokes == 1 and length >= 2 and 2 * length >= band.columns.size() { return true }
  }

  false
}

fn find_tallest(bands: [Band]) -> Int? { bands.find_max_by(band => band.top - band.bottom) }

// Lists the bands from the bottom up.
fn bands_of(drawing: Drawing) -> List<Band> {
  claim every upper in 0..result.size {
    every lower in 0..upper { result[lower].top < result[upper].bottom }
  }

  var bands = List<Band>(), bottom = drawing.bottom
  for level in drawing.bottom..drawing.top() + 1 {
    invariant bottom <= level and every band in bands { band.top < bottom }

    if not drawing.is_blank_level(level) { continue }
    if drawing.ink_columns(bottom, level) is some(columns) {
      bands.push(Band { columns, bottom, top: level })
    }

    bottom = level + 1
  }

  bands
}
