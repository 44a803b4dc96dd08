// Derives the font of each face from the regular one, a glyph at a time.
import ./combining { Vowel, stays_above, vowel_letters }
import ./face { Face, FaceFont, Family }
import ./font { Font, Glyph }
import ./macron { combining_macron }
import ./naming
import ./safety { Reason }
import ./sheet_limit { Tally, TooLarge }
import ./style { Settings, is_safe_or_unchanged, style_alone, style_glyph, styled_vowels }
import ./underline

pub fn derive_family(take regular: Font, settings: Settings) -> Family fails TooLarge {
  claim if succeeds {
    every derived in result.fonts { is_fairly_derived(old regular, settings, derived) }
  }

  var fonts = List<FaceFont>()
  for face in Face.all {
    if face.is_styled { fonts.push(derive(regular, face, settings)) }
  }

  // The regular face is added once the others are done with its font, which then needn't be copied.
  refusals: List<Reason?> = regular.glyphs.map(_ => none)
  fonts.insert(0, FaceFont { face: :regular, font: regular, refusals })
  Family { fonts }
}

pub fn derive(regular: Font, face: Face, settings: Settings) -> FaceFont fails TooLarge {
  require face.is_styled
  claim if succeeds {
    result.face == face and is_fairly_derived(regular, settings, result)
  }

  (glyphs, refusals) = style_glyphs(regular, face, settings)
  var font = Font { ..regular, glyphs }
  if face is :underlined {
    font.descent = underline.descent_for(regular, settings.weight)
  }

  naming.rename(edit font, face)
  FaceFont { face, font, refusals }
}

fn style_glyphs(regular: Font, face: Face, settings: Settings) -> (List<Glyph>, List<Reason?>)
    fails TooLarge {
  claim if succeeds {
    are_fairly_styled(regular, face, settings, result.0, result.1)
  }

  vowels = styled_vowels(regular, face, settings)
  var glyphs = List<Glyph>(), refusals = List<Reason?>(), tally = Tally.new()
  for done, glyph in regular.glyphs {
    invariant glyphs.size == done and refusals.size == done
    invariant every index in 0..done {
      is_fair_outcome(regular.glyphs[index], face, settings, glyphs[index], refusals[index])
    }

    invariant every index in 0..done {
      if not regular.glyphs[index].is_for(combining_macron) {
        glyphs[index].drawing == style_alone(regular.glyphs[index], face, settings).0
      } else {
        refusals[index] is not none
          or vowels.all(
            vowel => stays_above(vowel, regular.glyphs[index].drawing, glyphs[index].drawing)
          )
      }
    }

    (drawing, refusal) = style_glyph(glyph, face, settings, vowels)
    tally.add(drawing)
    glyphs.push(Glyph { name: glyph.name, code: glyph.code, drawing })
    refusals.push(refusal)
  }

  (glyphs, refusals)
}

// All that's promised of a face's glyphs.
spec fn is_fairly_derived(regular: Font, settings: Settings, derived: FaceFont) -> Bool {
  opaque

  if derived.face.is_styled {
    are_fairly_styled(regular, derived.face, settings, derived.font.glyphs, derived.refusals)
  } else {
    identical(derived.font, regular) and derived.refusals.all(refusal => refusal is none)
  }
}

spec fn are_fairly_styled(
  regular: Font,
  face: Face,
  settings: Settings,
  styled: [Glyph],
  refusals: [Reason?],
) -> Bool {
  styled.size == regular.glyphs.size
    and refusals.size == regular.glyphs.size
    and every index, glyph in regular.glyphs {
      is_fair_outcome(glyph, face, settings, styled[index], refusals[index])
    }
    and every index, glyph in regular.glyphs {
      if glyph.is_for(combining_macron) and refusals[index] is none {
        stays_above_vowels(regular, styled, index)
      }
    }
}

// A glyph keeps its name and code, whether or not it's styled.
spec fn is_fair_outcome(
  glyph: Glyph,
  face: Face,
  settings: Settings,
  outcome: Glyph,
  refusal: Reason?,
) -> Bool {
  outcome.name == glyph.name
    and outcome.code == glyph.code
    and is_safe_or_unchanged(glyph, face, settings, outcome.drawing, refusal)
}

// A combining macron stays above each vowel, as that is in the new font.
spec fn stays_above_vowels(regular: Font, styled: [Glyph], macron: Int) -> Bool {
  every character in vowel_letters {
    if regular.find(character) is some(at) {
      vowel = Vowel { regular: regular.glyphs[at].drawing, styled: styled[at].drawing }
      stays_above(vowel, regular.glyphs[macron].drawing, styled[macron].drawing)
    }
  }
}
