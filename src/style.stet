// Derives a styled font from a regular one, a glyph at a time.
import ./bold { embolden }
import ./combining { Vowel, stays_above, vowel_letters }
import ./drawing { Drawing }
import ./face { Face, FaceFont, Family }
import ./font { Font, Glyph, Weight, fits_in_font }
import ./macron { combining_macron, has_barred_mark, keeps_macron, macron_of, needs_macron }
import ./naming
import ./safety { Reason, gains_only_line, harm, is_same_letter, stands_apart }
import ./sheet
import ./slant { RowsPerStep, slant, straighten }
import ./underline { is_line_within, leaves_room_for_lines, never_touch }

pub data Settings { weight: Weight = 1, rows_per_step: RowsPerStep = 4 }

pub fn derive_family(regular: Font, settings: Settings) -> Family fails sheet.TooLarge {
  claim if succeeds {
    every derived in result.fonts { is_fairly_derived(regular, settings, derived) }
  }

  Family { fonts: Face.all.map(face => derive(regular, face, settings)) }
}

pub fn derive(regular: Font, face: Face, settings: Settings) -> FaceFont fails sheet.TooLarge {
  claim if succeeds {
    result.face == face and is_fairly_derived(regular, settings, result)
  }

  if not face.is_styled {
    return FaceFont { face, font: regular, refusals: regular.glyphs.map(_ => none) }
  }

  vowels = styled_vowels(regular, face, settings)
  var glyphs = List<Glyph>(), refusals = List<Reason?>(), pixel_count = 0
  for done, glyph in regular.glyphs {
    invariant glyphs.size == done and refusals.size == done
    invariant every index in 0..done {
      is_fair_outcome(regular.glyphs[index], face, settings, glyphs[index], refusals[index])
    }

    invariant every index in 0..done {
      if not regular.glyphs[index].is_for(combining_macron) {
        glyphs[index].drawing == style_glyph(regular.glyphs[index], face, settings, []).0
      } else {
        refusals[index] is not none
          or vowels.all(
            vowel => stays_above(vowel, regular.glyphs[index].drawing, glyphs[index].drawing)
          )
      }
    }

    (drawing, refusal) = if glyph.is_for(combining_macron) {
      style_glyph(glyph, face, settings, vowels)
    } else {
      style_glyph(glyph, face, settings, [])
    }

    // The proof sheet shows them all, and they could fill the memory before it's laid out.
    pixel_count += drawing.pixels.width * drawing.pixels.height
    if pixel_count > sheet.max_pixels { fail sheet.TooLarge {} }
    glyphs.push(Glyph { name: glyph.name, code: glyph.code, drawing })
    refusals.push(refusal)
  }

  var font = Font { ..regular, glyphs }
  if face is :underlined {
    font.descent = underline.descent_for(regular, settings.weight)
  }

  naming.rename(edit font, face)
  FaceFont { face, font, refusals }
}

// All that's promised of a face's glyphs.
pub spec fn is_fairly_derived(regular: Font, settings: Settings, derived: FaceFont) -> Bool {
  if not derived.face.is_styled {
    return identical(derived.font, regular) and derived.refusals.all(refusal => refusal is none)
  }

  styled = derived.font.glyphs
  styled.size == regular.glyphs.size
    and every index, glyph in regular.glyphs {
      is_fair_outcome(glyph, derived.face, settings, styled[index], derived.refusals[index])
    }
    and every index, glyph in regular.glyphs {
      if glyph.is_for(combining_macron) and derived.refusals[index] is none {
        stays_above_vowels(regular, styled, index)
      }
    }
}

// A glyph keeps its name and code. It's either safely styled, or else unchanged and refused.
spec fn is_fair_outcome(
  glyph: Glyph,
  face: Face,
  settings: Settings,
  outcome: Glyph,
  refusal: Reason?,
) -> Bool {
  if outcome.name != glyph.name or outcome.code != glyph.code { return false }
  if refusal is not none { return outcome.drawing == glyph.drawing }
  is_safely_styled(glyph, face, settings, outcome.drawing)
}

spec fn is_safely_styled(glyph: Glyph, face: Face, settings: Settings, styled: Drawing) -> Bool {
  opaque

  regular = glyph.drawing
  if glyph.code is some(code) and needs_macron(code) and not has_barred_mark(regular) {
    return false
  }

  if face is :underlined {
    if regular.advance > 0 {
      return is_safely_underlined(regular, settings.weight, styled)
    }

    if not leaves_room_for_lines(styled, settings.weight) { return false }
  }

  is_same_letter(regular, styled, upright(styled, face, settings))
}

// The macron is measured twice: without the line, which could pass for part of the vowel, and with
// it, since it could lie in the blank row.
spec fn is_safely_underlined(regular: Drawing, weight: Weight, styled: Drawing) -> Bool {
  letter = underline.make_room(regular, weight)
  line = underline.line_under(letter, weight)
  styled == letter.overlaid(line)
    and never_touch(line, 0, letter)
    and is_line_within(line, styled.advance, weight)
    and leaves_room_for_lines(letter, weight)
    and is_same_letter(regular, letter, letter)
    and keeps_macron(regular, styled)
    and (line.is_blank() or gains_only_line(regular, styled, line))
}

// A combining macron stays above each vowel, as that is in the new font.
spec fn stays_above_vowels(regular: Font, styled: [Glyph], macron: Int) -> Bool {
  every character in vowel_letters {
    if regular.find(character) is some(at) {
      vowel = Vowel { regular: regular.glyphs[at].drawing, styled: styled[at].drawing }
      stays_above(vowel, regular.glyphs[macron].drawing, styled[macron].drawing)
    }
  }
}

fn styled_vowels(font: Font, face: Face, settings: Settings) -> List<Vowel> {
  claim every character in vowel_letters {
    if font.find(character) is some(at) {
      glyph = font.glyphs[at]
      result.has(Vowel { regular: glyph.drawing, styled: style_glyph(glyph, face, settings, []).0 })
    }
  }

  vowel_letters.filter_map(character => {
    glyph = font.glyphs[try font.find(character)]
    Vowel { regular: glyph.drawing, styled: style_glyph(glyph, face, settings, []).0 }
  })
}

// Returns the styled drawing, or else the regular one and the reason. A combining macron is given
// the vowels that it has to stay above.
fn style_glyph(
  glyph: Glyph,
  face: Face,
  settings: Settings,
  vowels: [Vowel],
) -> (Drawing, Reason?) {
  claim if result.1 is none {
    is_safely_styled(glyph, face, settings, result.0)
      and vowels.all(vowel => stays_above(vowel, glyph.drawing, result.0))
  } else {
    result.0 == glyph.drawing
  }

  styled = style_safely(glyph, face, settings, vowels) catch reason {
    return (glyph.drawing, reason)
  }

  (styled, none)
}

fn style_safely(glyph: Glyph, face: Face, settings: Settings, vowels: [Vowel]) -> Drawing {
  claim if succeeds { is_safely_styled(glyph, face, settings, result) }
  claim if succeeds {
    vowels.all(vowel => stays_above(vowel, glyph.drawing, result))
  }

  regular = glyph.drawing
  if glyph.code is some(code) and macron_of(code, regular) is :unclear {
    fail Reason.unclear_macron
  }

  if regular.advance < 0 { fail Reason.runs_backward }
  proposed = propose(regular, face, settings)
  letter = if regular.advance > 0 { proposed } else { place_mark(regular, proposed, face, vowels) }
  if harm(regular, letter, upright(letter, face, settings)) is some(reason) { fail reason }
  has_line = face is :underlined and regular.advance > 0
  styled = if has_line { with_line(letter, settings.weight) } else { letter }
  if has_line and not keeps_macron(regular, styled) { fail Reason.moves_macron }
  if not vowels.all(vowel => stays_above(vowel, regular, styled)) { fail Reason.moves_macron }
  if not fits_in_font(styled) { fail Reason.too_large }
  styled
}

// Returns the styled letter, without any underline. It hasn't been checked yet.
fn propose(regular: Drawing, face: Face, settings: Settings) -> Drawing {
  match face {
    :regular => regular
    :bold => embolden(regular, settings.weight)
    :slanted => slant(regular, settings.rows_per_step)
    :underlined => underline.make_room(regular, settings.weight)
  }
}

fn with_line(letter: Drawing, weight: Weight) -> Drawing {
  line = underline.line_under(letter, weight)
  if not stands_apart(letter, line) { fail Reason.meets_underline }
  letter.overlaid(line)
}

fn upright(letter: Drawing, face: Face, settings: Settings) -> Drawing {
  if face is :slanted { straighten(letter, settings.rows_per_step) } else { letter }
}

// Finishes a glyph that has no advance.
fn place_mark(regular: Drawing, proposed: Drawing, face: Face, vowels: [Vowel]) -> Drawing {
  require regular.advance == 0
  claim every thickness: Weight {
    if succeeds and face is :underlined and leaves_room_for_lines(proposed, thickness) {
      leaves_room_for_lines(result, thickness)
    }
  }

  // The line belongs to the letter before, so it can't break around a mark that needs room.
  if face is :underlined and proposed != regular { fail Reason.meets_underline }
  mark = combining.without_advance(proposed)
  combining.place_macron(regular, mark, vowels) else fail Reason.moves_macron
}
