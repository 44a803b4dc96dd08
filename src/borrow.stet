// Lets a character that the font lacks borrow the glyph of its plain form, as é does from e.
import unicode
import ./drawing { Drawing }
import ./font { Font, Glyph, code_of }
import ./macron { needs_macron }
import ./subset { needed_codes }
import ./word_list { Face, WordList }

pub data Loan { character: Char, plain: Char, drawing: Drawing }

// What the words of all the faces borrow, in rising order of code.
pub fn find_loans(font: Font, list: WordList) -> List<Loan> {
  var codes = Set<u32>()
  for face in Face.all { codes.add_all(needed_codes(list.words(face))) }
  codes.keys().sorted().filter_map(code => loan_for(font, try Char.of(code)))
}

fn loan_for(font: Font, character: Char) -> Loan? {
  plain = try plain_form(character)
  if font.find(character) is not none { return none }
  Loan { character, plain, drawing: font.glyphs[try font.find(plain)].drawing }
}

// Ends the font with a glyph for each loan.
pub fn with_loans(take font: Font, loans: [Loan]) -> Font {
  font.glyphs.append(loans.map(glyph_for))
  font
}

fn glyph_for(loan: Loan) -> Glyph {
  code = code_of(loan.character)
  Glyph { name: "uni{code.hex(4).upper_ascii()}".bytes, code, drawing: loan.drawing }
}

table plain_form(character: Char) -> Char? {
  '‘' or '’' => '\''
  '“' or '”' => '"'
  else       => plain_letter(character)
}

fn plain_letter(accented: Char) -> Char? {
  // Without its macron, kākā would be drawn as kaka, which is another word.
  if needs_macron(code_of(accented)) { return none }

  // Only marks ever follow one of these letters in a character's full spelling.
  [letter, _, ..] = unicode.nfd("{accented}").char_list() else return none
  if letter is 'A'..='Z' | 'a'..='z' { letter } else { none }
}
