// Sets a word as the device would: each glyph at the pen, which then moves by its advance.
import ./bitmap { Span }
import ./drawing { Drawing }
import ./font { Font, code_of }
import ./macron { Levels, find_macron, has_clear_macron, keeps_macron, needs_macron }
import ./safety { Reason }

// A face's glyph, with what the check of a word has to know about it.
pub data Letter {
  drawing: Drawing,
  regular: Drawing,
  is_unchanged: Bool,
  needs_macron: Bool,
  macron_levels: Levels?,  // if it needs a macron, and has one above it with a blank row between
}

// A face's letters by their codes.
pub type Alphabet = Map<u32, Letter>

// As in a packed font, only the first glyph of each code is used.
pub fn alphabet_of(regular: Font, font: Font, refusals: [Reason?]) -> Alphabet {
  var alphabet = Alphabet()
  for index, glyph in font.glyphs {
    if glyph.code is some(code) and not alphabet.has(code) {
      alphabet[code] =
        letter_for(code, regular.glyphs[index].drawing, glyph.drawing, refusals[index])
    }
  }

  alphabet
}

fn letter_for(code: u32, regular: Drawing, drawing: Drawing, refusal: Reason?) -> Letter {
  is_long = needs_macron(code)
  is_clear = is_long and has_clear_macron(regular) and keeps_macron(regular, drawing)
  Letter {
    drawing,
    regular,
    is_unchanged: refusal is not none,
    needs_macron: is_long,
    macron_levels: if is_clear { find_macron(regular)?.levels } else { none },
  }
}

pub data Placed { character: Char, letter: read Letter, pen: Int }

pub data NoGlyph { character: Char }

pub fn set_word(alphabet: Alphabet, characters: [Char]) -> List<Placed> fails NoGlyph {
  var word = List<Placed>(), pen = 0
  for character in characters {
    letter = alphabet.get(code_of(character)) else fail NoGlyph { character }
    word.push(Placed { character, letter, pen })
    pen += letter.drawing.advance
  }

  word
}

// The columns from a glyph's first ink to its last, measured from the start of its word.
pub fn Placed.columns(self) -> Span {
  Span { start: @pen + @letter.drawing.left, end: @pen + @letter.drawing.right() }
}

pub fn Placed.has_ink(self, x: Int, level: Int) -> Bool {
  drawing = @letter.drawing
  drawing.pixels.has_ink(x - @pen - drawing.left, drawing.top() - 1 - level)
}

// Spans the starting pen, the final pen and all of the ink.
pub fn width_of(word: [Placed]) -> Int {
  last = word.last() else return 0
  final_pen = last.pen + last.letter.drawing.advance
  var left = min(0, final_pen), right = max(0, final_pen)
  for placed in word {
    if placed.letter.drawing.is_blank() { continue }
    left = min(left, placed.columns().start)
    right = max(right, placed.columns().end)
  }

  right - left
}
