// Decides whether a styled glyph may be used. It measures the pixels, and trusts no style.
import ./drawing { Drawing }
import ./macron { keeps_macron }
import ./openings { keeps_openings }
import ./shape { shape_of }

// Why a glyph is left unchanged.
pub table Reason  | message: Str {
  unclear_macron  | "the regular glyph has no macron above it with a blank row between"
  runs_backward   | "it moves the pen to the left"
  too_large       | "it would be too large for BDF"
  changes_pieces  | "its pieces would join or break"
  changes_holes   | "it would gain or lose a hole"
  closes_opening  | "an opening in it would close"
  moves_macron    | "its macron wouldn't stay above its vowel"
  meets_underline | "the underline would touch it"
}

// Returns the first way in which `styled` is a worse letter than `regular`, if there's any.
// `upright` is the styled letter with any lean taken out, since an opening leans with its strokes.
pub fn harm(regular: Drawing, styled: Drawing, upright: Drawing) -> Reason? {
  claim (result is none) == is_same_letter(regular, styled, upright)

  // An underline leaves the letter's pixels alone, so there's no need to count them again.
  if styled.pixels != regular.pixels {
    before = shape_of(regular.pixels)
    after = shape_of(styled.pixels)
    if after.pieces != before.pieces { return :changes_pieces }
    if after.holes != before.holes { return :changes_holes }
    if after.runs_by_row != before.runs_by_row { return :closes_opening }
  }

  if not keeps_openings(regular.pixels, upright.pixels) { return :closes_opening }
  if not keeps_macron(regular, styled) { return :moves_macron }
  none
}

pub spec fn is_same_letter(regular: Drawing, styled: Drawing, upright: Drawing) -> Bool {
  shape_of(styled.pixels) == shape_of(regular.pixels)
    and keeps_openings(regular.pixels, upright.pixels)
    and keeps_macron(regular, styled)
}

// Whether an underline stays out of its letter. Ink that touched would make one piece of two.
pub fn stands_apart(letter: Drawing, line: Drawing) -> Bool {
  if line.is_blank() { return true }
  alone = shape_of(letter.pixels)
  together = shape_of(letter.overlaid(line).pixels)
  together.pieces == alone.pieces + shape_of(line.pixels).pieces and together.holes == alone.holes
}

pub spec fn gains_only_line(regular: Drawing, underlined: Drawing, line: Drawing) -> Bool {
  before = shape_of(regular.pixels)
  after = shape_of(underlined.pixels)
  after.pieces == before.pieces + shape_of(line.pixels).pieces and after.holes == before.holes
}
