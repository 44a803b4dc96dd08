// Styles one glyph, or says why that can't be done safely.
import ./bold { embolden }
import ./combining { Vowel, stays_above, vowel_letters }
import ./drawing { Drawing }
import ./face { Face }
import ./font { Font, Glyph, Weight, fits_in_font }
import ./macron { combining_macron, has_barred_mark, keeps_macron, macron_of, needs_macron }
import ./safety { Reason, gains_only_line, harm, is_same_letter, stands_apart }
import ./slant { RowsPerStep, slant, straighten }
import ./underline { is_line_within, leaves_room_for_lines, never_touch }

pub data Settings { weight: Weight = 1, rows_per_step: RowsPerStep = 4 }

// Returns the styled drawing, or else the regular one and the reason.
pub fn style_glyph(
  glyph: Glyph,
  face: Face,
  settings: Settings,
  vowels: [Vowel],
) -> (Drawing, Reason?) {
  claim is_safe_or_unchanged(glyph, face, settings, result.0, result.1)
  claim if glyph.is_for(combining_macron) {
    result.1 is not none or vowels.all(vowel => stays_above(vowel, glyph.drawing, result.0))
  } else {
    result == style_alone(glyph, face, settings)
  }

  if glyph.is_for(combining_macron) {
    style_over_vowels(glyph, face, settings, vowels)
  } else {
    style_alone(glyph, face, settings)
  }
}

// The vowels that a combining macron has to stay above.
pub fn styled_vowels(font: Font, face: Face, settings: Settings) -> List<Vowel> {
  claim every character in vowel_letters {
    if font.find(character) is some(at) {
      glyph = font.glyphs[at]
      result.has(Vowel { regular: glyph.drawing, styled: style_alone(glyph, face, settings).0 })
    }
  }

  vowel_letters.filter_map(character => {
    glyph = font.glyphs[try font.find(character)]
    Vowel { regular: glyph.drawing, styled: style_alone(glyph, face, settings).0 }
  })
}

// Styles any glyph but the combining macron.
pub fn style_alone(glyph: Glyph, face: Face, settings: Settings) -> (Drawing, Reason?) {
  claim is_safe_or_unchanged(glyph, face, settings, result.0, result.1)

  {
    styled = finish(glyph, propose(glyph, face, settings), face, settings)
    if not fits_in_font(styled) { fail Reason.too_large }
    (styled, none)
  } catch reason {
    (glyph.drawing, reason)
  }
}

// Styles the combining macron, which also has to stay above each vowel.
fn style_over_vowels(
  macron: Glyph,
  face: Face,
  settings: Settings,
  vowels: [Vowel],
) -> (Drawing, Reason?) {
  claim is_safe_or_unchanged(macron, face, settings, result.0, result.1)
  claim result.1 is not none or vowels.all(vowel => stays_above(vowel, macron.drawing, result.0))

  regular = macron.drawing
  {
    proposed = propose(macron, face, settings)
    placed = if regular.advance > 0 {
      proposed
    } else {
      combining.place_macron(regular, proposed, vowels) else fail Reason.moves_macron
    }

    styled = finish(macron, placed, face, settings)
    if not vowels.all(vowel => stays_above(vowel, regular, styled)) { fail Reason.moves_macron }
    if not fits_in_font(styled) { fail Reason.too_large }
    (styled, none)
  } catch reason {
    (regular, reason)
  }
}

// Returns the styled letter, without any underline. It hasn't been checked yet.
fn propose(glyph: Glyph, face: Face, settings: Settings) -> Drawing fails Reason {
  claim if succeeds { has_needed_macron(glyph) }
  claim if succeeds and face is :underlined {
    leaves_room_for_lines(result, settings.weight)
      and if glyph.drawing.advance > 0 {
        result == underline.make_room(glyph.drawing, settings.weight)
      } else {
        underline.has_no_ink_near_line(result, settings.weight)
      }
  }

  regular = glyph.drawing
  if glyph.code is some(code) and macron_of(code, regular) is :unclear {
    fail Reason.unclear_macron
  }

  if regular.advance < 0 { fail Reason.runs_backward }
  letter = match face {
    :regular => copy regular
    :bold => embolden(regular, settings.weight)
    :slanted => slant(regular, settings.rows_per_step)
    :underlined => underline.make_room(regular, settings.weight)
  }

  if regular.advance > 0 { return letter }

  // The line belongs to the letter before, so it can't break around a glyph that has no advance.
  if face is :underlined and letter != regular { fail Reason.meets_underline }
  combining.without_advance(letter)
}

// Checks a proposed letter, and adds any underline.
fn finish(glyph: Glyph, take letter: Drawing, face: Face, settings: Settings) -> Drawing
    fails Reason {
  proved require has_needed_macron(glyph)
  proved require if face is :underlined {
    leaves_room_for_lines(letter, settings.weight)
      and if glyph.drawing.advance > 0 {
        letter == underline.make_room(glyph.drawing, settings.weight)
      }
  }

  claim if succeeds { is_safely_styled(glyph, face, settings, result) }

  regular = glyph.drawing
  if harm(regular, letter, upright(letter, face, settings)) is some(reason) { fail reason }
  if face is not :underlined or regular.advance <= 0 { return letter }
  line = underline.line_under(letter, settings.weight)
  if not stands_apart(letter, line) { fail Reason.meets_underline }
  underlined = letter.overlaid(line)
  if not keeps_macron(regular, underlined) { fail Reason.moves_macron }
  underlined
}

fn upright(letter: Drawing, face: Face, settings: Settings) -> Drawing {
  if face is :slanted { straighten(letter, settings.rows_per_step) } else { letter }
}

// A glyph is either safely styled, or else unchanged and refused.
pub spec fn is_safe_or_unchanged(
  glyph: Glyph,
  face: Face,
  settings: Settings,
  outcome: Drawing,
  refusal: Reason?,
) -> Bool {
  if refusal is none {
    is_safely_styled(glyph, face, settings, outcome)
  } else {
    outcome == glyph.drawing
  }
}

spec fn is_safely_styled(glyph: Glyph, face: Face, settings: Settings, styled: Drawing) -> Bool {
  opaque

  regular = glyph.drawing
  if not has_needed_macron(glyph) { return false }
  if face is :underlined {
    if regular.advance > 0 {
      return is_safely_underlined(regular, settings.weight, styled)
    }

    if not leaves_room_for_lines(styled, settings.weight) { return false }
  }

  is_same_letter(regular, styled, upright(styled, face, settings))
}

spec fn has_needed_macron(glyph: Glyph) -> Bool {
  if glyph.code is some(code) and needs_macron(code) { has_barred_mark(glyph.drawing) }
}

// The macron is measured twice: without the line, which could pass for part of the vowel, and with
// it, since it could lie in the blank row.
spec fn is_safely_underlined(regular: Drawing, weight: Weight, styled: Drawing) -> Bool {
  letter = underline.make_room(regular, weight)
  line = underline.line_under(letter, weight)
  styled == letter.overlaid(line)
    and never_touch(line, 0, letter)
    and is_line_within(line, styled.advance, weight)
    and leaves_room_for_lines(letter, weight)
    and is_same_letter(regular, letter, letter)
    and keeps_macron(regular, styled)
    and (line.is_blank() or gains_only_line(regular, styled, line))
}
