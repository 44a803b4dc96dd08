// Derives a styled font from a regular one, a glyph at a time.
import ./bold { embolden }
import ./drawing { Drawing }
import ./font { Font, Glyph, Weight, fits_in_font }
import ./macron { has_clear_macron, needs_macron }
import ./safety { Reason, harm, stands_apart }
import ./slant { RowsPerStep, slant }
import ./underline

pub type Style = bold | slanted | underlined

pub data Settings { weight: Weight = 1, rows_per_step: RowsPerStep = 4 }

pub data Derived {
  style: Style,
  font: Font,
  refusals: List<Reason?>,  // for each glyph, why it was left unchanged, if it was
}

pub fn derive(regular: Font, style: Style, settings: Settings) -> Derived {
  var glyphs = List<Glyph>(), refusals = List<Reason?>()
  for glyph in regular.glyphs {
    (drawing, refusal) = style_glyph(glyph, style, settings)
    glyphs.push(Glyph { name: glyph.name, code: glyph.code, drawing })
    refusals.push(refusal)
  }

  var descent = regular.descent
  if style is :underlined {
    descent = max(descent, underline.depth_needed(settings.weight))
  }

  Derived { style, font: Font { ..regular, descent, glyphs }, refusals }
}

// Returns the styled drawing, or else the regular one and the reason.
fn style_glyph(glyph: Glyph, style: Style, settings: Settings) -> (Drawing, Reason?) {
  regular = glyph.drawing
  if glyph.code is some(code) and needs_macron(code) and not has_clear_macron(regular) {
    return (regular, :unclear_macron)
  }

  if regular.advance < 0 { return (regular, :runs_backward) }
  (letter, line) = propose(regular, style, settings)
  if harm(regular, letter) is some(reason) { return (regular, reason) }
  if not stands_apart(letter, line) { return (regular, :meets_underline) }
  styled = letter.overlaid(line)
  if not fits_in_font(styled) { return (regular, :too_large) }
  (styled, none)
}

// Returns the styled letter and its underline, which may be blank. Neither has been checked yet.
fn propose(regular: Drawing, style: Style, settings: Settings) -> (Drawing, Drawing) {
  match style {
    :bold => (embolden(regular, settings.weight), Drawing.blank(0))
    :slanted => (slant(regular, settings.rows_per_step), Drawing.blank(0))
    :underlined => {
      letter = underline.make_room(regular, settings.weight)
      (letter, underline.line_under(letter, settings.weight))
    }
  }
}
