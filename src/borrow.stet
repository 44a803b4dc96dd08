// Lets a character that the font lacks borrow the glyph of its plain form, as é does from e.
import unicode
import ./font { code_of }
import ./macron { needs_macron }

table plain_form(character: Char) -> Char? {
  '‘' or '’' => '\''
  '“' or '”' => '"'
  else       => plain_letter(character)
}

fn plain_letter(accented: Char) -> Char? {
  // Without its macron, kākā would be drawn as kaka, which is another word.
  if needs_macron(code_of(accented)) { return none }

  // Only marks ever follow one of these letters in a character's full spelling.
  [letter, _, ..] = unicode.nfd("{accented}").char_list() else return none
  if letter is 'A'..='Z' | 'a'..='z' { letter } else { none }
}
