// Finds what's wrong with each of a face's words.
import unicode
import ./clearance { are_macrons_clear, has_every_macron_clear }
import ./face { Face, Family }
import ./font { Font }
import ./subset { cut_down }
import ./typeset { Alphabet, Placed, alphabet_of, extent_of, is_set_from, lies_within, set_word }
import ./word_list { Word, WordList }

pub type Width = Int where it >= 1

pub type Problem = no_glyph(Char) | blank(Char) | unchanged(Char) | unclear_macron | too_wide(Int)

pub data Reported { word: Word, problems: List<Problem> }

pub data Checked {
  face: Face,
  font: Font,  // cut down, as it's packed
  fine_count: Int,
  reported: List<Reported>,
}

// Checks each face that has words, in order.
pub fn check_list(family: Family, list: WordList, limit: Width?) -> List<Checked> {
  claim every face in Face.all {
    if not list.words(face).is_empty() {
      alphabet = alphabet_of(family, face)
      any checked in result {
        is_check_of(checked, face, alphabet, list.words(face), limit)
      }
    }
  }

  var checks = List<Checked>()
  for face in Face.all {
    words = list.words(face)
    if not words.is_empty() { checks.push(check_face(family, face, words, limit)) }
  }

  checks
}

// Each word is either reported or fine, and the rest are counted.
spec fn is_check_of(
  checked: Checked,
  face: Face,
  alphabet: Alphabet,
  words: [Word],
  limit: Width?,
) -> Bool {
  checked.face == face
    and checked.fine_count + checked.reported.size == words.size
    and every word in words {
      checked.reported.any(reported => reported.word == word)
        or is_fine(alphabet, word.spelling.char_list(), limit)
    }
}

// A word has all its glyphs and none that's blank or unchanged, has every macron clear, and fits
// the width.
spec fn is_fine(alphabet: Alphabet, characters: [Char], limit: Width?) -> Bool {
  opaque

  word = set_word(alphabet, characters) catch _ { return false }
  extent = extent_of(word)
  is_set_from(word, alphabet, characters)
    and word.all(placed => not needs_ink(placed.character) or placed.letter.has_ink)
    and word.all(placed => not placed.letter.is_unchanged)
    and has_every_macron_clear(word)
    and lies_within(word, extent.start, extent.end)
    and if limit is some(most) { extent.end - extent.start <= most }
}

fn check_face(family: Family, face: Face, words: [Word], limit: Width?) -> Checked {
  claim is_check_of(result, face, alphabet_of(family, face), words, limit)

  alphabet = alphabet_of(family, face)
  var reported = List<Reported>()
  for word in words {
    problems = problems_of(alphabet, word.spelling.char_list(), limit)
    if not problems.is_empty() { reported.push(Reported { word, problems }) }
  }

  font = cut_down(family.in_face(face).font, words)
  Checked { face, font, fine_count: words.size - reported.size, reported }
}

fn problems_of(alphabet: Alphabet, characters: [Char], limit: Width?) -> List<Problem> {
  claim if result.is_empty() { is_fine(alphabet, characters, limit) }

  word = set_word(alphabet, characters) catch missing { return [:no_glyph(missing.character)] }
  var problems = List<Problem>()
  if word.first_where(is_blank) is some(placed) { problems.push(:blank(placed.character)) }
  if word.first_where(placed => placed.letter.is_unchanged) is some(placed) {
    problems.push(:unchanged(placed.character))
  }

  if not are_macrons_clear(word) { problems.push(:unclear_macron) }
  width = extent_of(word).size()
  if limit is some(most) and width > most { problems.push(:too_wide(width)) }
  problems
}

fn is_blank(placed: Placed) -> Bool { not placed.letter.has_ink and needs_ink(placed.character) }

// Whether Unicode classes a character as a letter, mark, number, punctuation or symbol.
fn needs_ink(character: Char) -> Bool { character != ' ' and unicode.is_printable(character) }
