// Finds what's wrong with each of a face's words.
import ./clearance { are_macrons_clear }
import ./font { Font }
import ./safety { Reason }
import ./style { Derived }
import ./subset { cut_down }
import ./typeset { Alphabet, alphabet_of, extent_of, set_word }
import ./word_list { Face, Word, WordList, face_of }

pub type Width = Int where it >= 1

pub type Problem = no_glyph(Char) | unchanged(Char) | unclear_macron | too_wide(Int)

pub data Reported { word: Word, problems: List<Problem> }

pub data Checked {
  face: Face,
  font: Font,  // cut down, as it's packed
  fine_count: Int,
  reported: List<Reported>,
}

// Checks each face that has words, in order.
pub fn check_list(
  regular: Font,
  styled: [Derived],
  list: WordList,
  limit: Width?,
) -> List<Checked> {
  var checks = List<Checked>()
  if not list.words(:regular).is_empty() {
    refusals = List<Reason?>.filled(regular.glyphs.size, none)
    checks.push(check_face(:regular, regular, regular, refusals, list.words(:regular), limit))
  }

  for derived in styled {
    face = face_of(derived.style)
    if not list.words(face).is_empty() {
      checks.push(
        check_face(face, regular, derived.font, derived.refusals, list.words(face), limit)
      )
    }
  }

  checks
}

fn check_face(
  face: Face,
  regular: Font,
  font: Font,
  refusals: [Reason?],
  words: [Word],
  limit: Width?,
) -> Checked {
  alphabet = alphabet_of(regular, font, refusals)
  var reported = List<Reported>()
  for word in words {
    problems = problems_of(alphabet, word.spelling.char_list(), limit)
    if not problems.is_empty() { reported.push(Reported { word, problems }) }
  }

  Checked { face, font: cut_down(font, words), fine_count: words.size - reported.size, reported }
}

fn problems_of(alphabet: Alphabet, characters: [Char], limit: Width?) -> List<Problem> {
  word = set_word(alphabet, characters) catch missing { return [:no_glyph(missing.character)] }
  var problems = List<Problem>()
  if word.first_where(placed => placed.letter.is_unchanged) is some(placed) {
    problems.push(:unchanged(placed.character))
  }

  if not are_macrons_clear(word) { problems.push(:unclear_macron) }
  width = extent_of(word).size()
  if limit is some(most) and width > most { problems.push(:too_wide(width)) }
  problems
}
