// Lets a character that the font lacks borrow the glyph of its plain form, as é does from e.
import unicode
import ./drawing { Drawing }
import ./face { Face }
import ./font { Font, Glyph, code_of }
import ./macron { needs_macron }
import ./subset { is_needed, needed_codes }
import ./word_list { WordList }

pub data Loan { character: Char, plain: Char, drawing: Drawing }

// What the words of all the faces borrow, in rising order of code.
pub fn find_loans(font: Font, list: WordList) -> List<Loan> {
  claim every loan in result {
    is_in_words(list, code_of(loan.character)) and is_fair_loan(font, loan)
  }

  claim every character: Char {
    if is_in_words(list, code_of(character)) and may_borrow(font, character) {
      result.any(loan => loan.character == character)
    }
  }

  // A long vowel is never drawn from a glyph that was made without its macron.
  claim every loan in result { not needs_macron(code_of(loan.character)) }

  codes_in(list).keys().sorted().filter_map(code => loan_for(font, try Char.of(code)))
}

fn codes_in(list: WordList) -> Set<u32> {
  claim every code: u32 { result.has(code) == is_in_words(list, code) }

  var codes = Set<u32>()
  for done, face in Face.all {
    invariant every code: u32 {
      codes.has(code) == any index in 0..done { is_needed(list.words(Face.all[index]), code) }
    }

    codes.add_all(needed_codes(list.words(face)))
  }

  codes
}

spec fn is_in_words(list: WordList, code: u32) -> Bool {
  any face in Face.all { is_needed(list.words(face), code) }
}

spec fn may_borrow(font: Font, character: Char) -> Bool {
  font.find(character) is none
    and plain_form(character) is some(plain)
    and font.find(plain) is not none
}

spec fn is_fair_loan(font: Font, loan: Loan) -> Bool {
  font.find(loan.character) is none
    and plain_form(loan.character) == loan.plain
    and font.drawing_for(loan.plain) == loan.drawing
}

fn loan_for(font: Font, character: Char) -> Loan? {
  claim if result is some(loan) { not needs_macron(code_of(loan.character)) }

  plain = try plain_form(character)
  if font.find(character) is not none { return none }
  Loan { character, plain, drawing: font.glyphs[try font.find(plain)].drawing }
}

// Ends the font with a glyph for each loan.
pub fn with_loans(take font: Font, loans: [Loan]) -> Font {
  claim identical(result, Font { ..old font, glyphs: result.glyphs })
  claim result.glyphs.size == (old font).glyphs.size + loans.size
  claim result.glyphs[..(old font).glyphs.size] == (old font).glyphs

  // A character is drawn from its own glyph if it has one, and otherwise only as a loan says.
  claim every character: Char {
    result.drawing_for(character)
      == ((old font).drawing_for(character)
        else loans.first_where(loan => loan.character == character)?.drawing)
  }

  font.glyphs.append(loans.map(glyph_for))
  font
}

fn glyph_for(loan: Loan) -> Glyph {
  code = code_of(loan.character)
  Glyph { name: "uni{code.hex(4).upper_ascii()}".bytes, code, drawing: loan.drawing }
}

table plain_form(character: Char) -> Char? {
  '‘' or '’' => '\''
  '“' or '”' => '"'
  else       => plain_letter(character)
}

fn plain_letter(accented: Char) -> Char? {
  // Without its macron, kākā would be drawn as kaka, which is another word.
  if needs_macron(code_of(accented)) { return none }

  // Only marks ever follow one of these letters in a character's full spelling.
  [letter, _, ..] = unicode.nfd("{accented}").char_list() else return none
  if letter is 'A'..='Z' | 'a'..='z' { letter } else { none }
}
