// Cuts a font down to the glyphs that some words need.
import ./font { Font, code_of }
import ./word_list { Word }

// Keeps the space, and each character of the words that the font has.
pub fn cut_down(whole: Font, words: [Word]) -> Font {
  needed = needed_codes(words)
  Font {
    ..whole,
    glyphs: whole.glyphs.filter(glyph => glyph.code is some(code) and needed.has(code)),
  }
}

fn needed_codes(words: [Word]) -> Set<u32> {
  var codes = Set.of([code_of(' ')])
  for word in words {
    for character in word.spelling.chars { codes.add(code_of(character)) }
  }

  codes
}
