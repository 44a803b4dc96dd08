// Sets a word as the device would: each glyph at the pen, which then moves by its advance.
import ./bitmap { Span }
import ./drawing { Drawing }
import ./face { Face, FaceFont, Family }
import ./font { code_of }
import ./macron { Macron, is_macron_of, keeps_macron, macron_of, stands_over }
import ./safety { Reason }

// A face's glyph, with what the check of a word has to know about it.
//
// These are worked out once, and not at each character. The proof of `check_list` needs that too,
// and is easily lost if `is_fine` gains a call that measures a glyph. So add any such fact here,
// and claim it in `is_letter_for`.
pub data Letter {
  drawing: Drawing,
  regular: Drawing,
  has_ink: Bool,  // in the regular glyph, since an underline isn't part of the letter
  is_unchanged: Bool,
  macron: Macron,  // the regular glyph's, but unclear if this face has moved it off its vowel
}

// A face's letters by their codes.
pub type Alphabet = Map<u32, Letter>

// As in a packed font, only the first glyph of each code is used.
pub fn alphabet_of(family: Family, face: Face) -> Alphabet {
  claim every character: Char {
    if family.in_face(face).font.find(character) is some(at) {
      result.get(code_of(character)) is some(letter)
        and is_letter_at(letter, code_of(character), family, face, at)
    } else {
      not result.has(code_of(character))
    }
  }

  regular = family.in_face(:regular).font
  FaceFont { font, refusals, .. } = family.in_face(face)
  var alphabet = Alphabet()
  for index, glyph in font.glyphs {
    invariant every character: Char {
      if font.find(character) is some(at) and at < index {
        alphabet.get(code_of(character)) is some(letter)
          and is_letter_at(letter, code_of(character), family, face, at)
      } else {
        not alphabet.has(code_of(character))
      }
    }

    if glyph.code is some(code) and not alphabet.has(code) {
      alphabet[code] =
        letter_for(code, regular.glyphs[index].drawing, glyph.drawing, refusals[index])
    }
  }

  alphabet
}

spec fn is_letter_at(letter: Letter, code: u32, family: Family, face: Face, at: Int) -> Bool {
  regular = family.in_face(:regular).font.glyphs[at].drawing
  FaceFont { font, refusals, .. } = family.in_face(face)
  is_letter_for(letter, code, regular, font.glyphs[at].drawing, refusals[at])
}

fn letter_for(code: u32, regular: Drawing, drawing: Drawing, refusal: Reason?) -> Letter {
  claim is_letter_for(result, code, regular, drawing, refusal)

  var macron = macron_of(code, regular)
  if macron is :clear(_) and not keeps_macron(regular, drawing) { macron = :unclear }

  // `is_blank` would give the same answer, but only because a drawing has no blank margin, which
  // isn't proved. `ink_columns` is proved to find ink just if there's some.
  has_ink = regular.pixels.ink_columns(0, regular.pixels.height) is not none
  Letter { drawing, regular, has_ink, is_unchanged: refusal is not none, macron }
}

spec fn is_letter_for(
  letter: Letter,
  code: u32,
  regular: Drawing,
  drawing: Drawing,
  refusal: Reason?,
) -> Bool {
  letter.drawing == drawing
    and letter.regular == regular
    and letter.has_ink == regular.has_any_ink()
    and letter.is_unchanged == (refusal is not none)
    and is_macron_of(letter.macron, code, regular)
    and if letter.macron is :clear(levels) { stands_over(drawing, 0, drawing, levels) }
}

pub data Placed { character: Char, letter: read Letter, pen: Int }

pub data NoGlyph { character: Char }

pub fn set_word(alphabet: Alphabet, characters: [Char]) -> List<Placed> fails NoGlyph {
  claim succeeds == characters.all(character => alphabet.has(code_of(character)))
  claim if succeeds { is_set_from(result, alphabet, characters) }

  var word = List<Placed>(), pen = 0
  for character in characters {
    letter = alphabet.get(code_of(character)) else fail NoGlyph { character }
    word.push(Placed { character, letter, pen })
    pen += letter.drawing.advance
  }

  word
}

pub spec fn is_set_from(word: [Placed], alphabet: Alphabet, characters: [Char]) -> Bool {
  word.size == characters.size and every at, placed in word {
    placed.character == characters[at]
      and alphabet.get(code_of(characters[at])) == placed.letter
      and placed.pen == pen_after(word, at)
  }
}

// Where the pen rests after the first few glyphs.
spec fn pen_after(word: [Placed], count: Int) -> Int {
  before = word.get(count - 1) else return 0
  before.pen + before.letter.drawing.advance
}

// The columns from a glyph's first ink to its last, measured from the start of its word.
pub fn Placed.columns(self) -> Span {
  Span { start: @pen + @letter.drawing.left, end: @pen + @letter.drawing.right() }
}

pub fn Placed.has_ink(self, x: Int, level: Int) -> Bool {
  claim result == @is_ink(x, level)

  drawing = @letter.drawing
  drawing.pixels.has_ink(x - @pen - drawing.left, drawing.top() - 1 - level)
}

pub spec fn Placed.is_ink(self, x: Int, level: Int) -> Bool {
  @letter.drawing.is_ink(x - @pen, level)
}

// Whether a word's ink and its first and last pens are all within some columns.
pub spec fn lies_within(word: [Placed], left: Int, right: Int) -> Bool {
  left <= 0 <= right
    and left <= pen_after(word, word.size) <= right
    and every placed in word { placed.has_ink_within(left, right) }
}

spec fn Placed.has_ink_within(self, left: Int, right: Int) -> Bool {
  every x: Int {
    every level: Int {
      if @is_ink(x, level) { left <= x < right }
    }
  }
}

// Spans the starting pen, the final pen and all of the ink.
pub fn extent_of(word: [Placed]) -> Span {
  claim lies_within(word, result.start, result.end)

  last = word.last() else return Span { start: 0, end: 0 }
  final_pen = last.pen + last.letter.drawing.advance
  var left = min(0, final_pen), right = max(0, final_pen)
  for placed in word {
    if placed.letter.drawing.is_blank() { continue }
    left = min(left, placed.columns().start)
    right = max(right, placed.columns().end)
  }

  Span { start: left, end: right }
}
