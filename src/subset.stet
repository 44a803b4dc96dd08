// Cuts a font down to the glyphs that some words need.
import ./font { Font, code_of }
import ./word_list { Word }

// Keeps the space, and each character of the words that the font has.
pub fn cut_down(whole: Font, words: [Word]) -> Font {
  // A word is drawn from the same glyphs as before, on lines of the same height.
  claim result.ascent == whole.ascent, result.descent == whole.descent
  claim every character: Char {
    if is_needed(words, code_of(character)) {
      result.drawing_for(character) == whole.drawing_for(character)
    }
  }

  claim every glyph in result.glyphs { glyph.code is some(code) and is_needed(words, code) }

  needed = needed_codes(words)
  Font {
    ..whole,
    glyphs: whole.glyphs.filter(glyph => glyph.code is some(code) and needed.has(code)),
  }
}

pub spec fn is_needed(words: [Word], code: u32) -> Bool {
  code == 0x20
    or words.any(word => word.spelling.char_list().any(character => Int(character) == code))
}

pub fn needed_codes(words: [Word]) -> Set<u32> {
  claim every code: u32 { result.has(code) == is_needed(words, code) }

  var codes = Set.of([code_of(' ')])
  for done, word in words {
    invariant every code: u32 { codes.has(code) == is_needed(words[..done], code) }

    codes.extend(word.spelling.char_list().map(code_of))
  }

  codes
}
