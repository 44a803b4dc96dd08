// Derives a styled font from a regular one, a glyph at a time.
import ./bold { embolden }
import ./drawing { Drawing }
import ./font { Font, Glyph, Scale, fits_in_font }
import ./macron { has_clear_macron, needs_macron }
import ./safety { Reason, harm }
import ./slant { RowsPerStep, slant }

pub type Style = bold | slanted

pub data Settings { weight: Scale = 1, rows_per_step: RowsPerStep = 4 }

pub data Derived {
  style: Style,
  font: Font,
  refusals: List<Reason?>,  // for each glyph, why it was left unchanged, if it was
}

pub fn derive(regular: Font, style: Style, settings: Settings) -> Derived {
  var glyphs = List<Glyph>(), refusals = List<Reason?>()
  for glyph in regular.glyphs {
    (drawing, refusal) = style_glyph(glyph, style, settings)
    glyphs.push(Glyph { name: glyph.name, code: glyph.code, drawing })
    refusals.push(refusal)
  }

  Derived { style, font: Font { ..regular, glyphs }, refusals }
}

// Returns the styled drawing, or else the regular one and the reason.
fn style_glyph(glyph: Glyph, style: Style, settings: Settings) -> (Drawing, Reason?) {
  regular = glyph.drawing
  if glyph.code is some(code) and needs_macron(code) and not has_clear_macron(regular) {
    return (regular, :unclear_macron)
  }

  if regular.advance < 0 { return (regular, :runs_backward) }
  styled = match style {
    :bold => embolden(regular, settings.weight)
    :slanted => slant(regular, settings.rows_per_step)
  }

  if harm(regular, styled) is some(reason) { return (regular, reason) }
  if not fits_in_font(styled) { return (regular, :too_large) }
  (styled, none)
}
