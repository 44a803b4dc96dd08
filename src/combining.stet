// Places marks that have no advance, and so are drawn back over the letter before them. Some text
// spells ā that way, as an a and then a combining macron.
import ./bitmap { Span }
import ./drawing { Drawing }
import ./macron { Levels, find_letter, is_over, stands_over }

pub const vowel_letters: List<Char> = ['a', 'e', 'i', 'o', 'u', 'A', 'E', 'I', 'O', 'U']

pub data Vowel { regular: Drawing, styled: Drawing }

// A style widens a glyph toward the right. A mark grows to the left instead, over its letter.
pub fn without_advance(styled: Drawing) -> Drawing { styled.moved(-styled.advance, advance: 0) }

// Vowels gain different widths, so this looks for a place that's over each of them.
pub fn place_macron(regular: Drawing, styled: Drawing, vowels: [Vowel]) -> Drawing? {
  claim if result is some(placed) {
    any nudge in -2..=2 { placed == styled.moved(nudge, advance: 0) }
  }

  // It only moves sideways, and so never onto an underline.
  claim if result is some(placed) {
    every x: Int {
      every level: Int {
        if placed.is_ink(x, level) { styled.row_has_ink(level) }
      }
    }
  }

  for nudge in [0, -1, 1, -2, 2] {
    placed = styled.moved(nudge, advance: 0)
    if vowels.all(vowel => stays_above(vowel, regular, placed)) { return placed }
  }

  none
}

// Whether a styled macron is clear above a styled vowel, if it was in the regular font.
pub fn stays_above(vowel: Vowel, regular: Drawing, styled: Drawing) -> Bool {
  levels = levels_over(vowel.regular, regular) else return true
  not is_clear_above(vowel.regular, regular, levels) or is_clear_above(vowel.styled, styled, levels)
}

// Measures a regular vowel and macron apart, so that the dot of an i isn't taken for part of the
// macron. The vowel is measured from the baseline up, so that its underline isn't taken for part of
// it.
pub fn levels_over(vowel: Drawing, macron: Drawing) -> Levels? {
  letter = try find_letter(vowel)
  Levels {
    bottom: macron.bottom,
    top: macron.top(),
    letter_bottom: max(letter.bottom, 0),
    letter_top: letter.top,
  }
}

pub fn is_clear_above(vowel: Drawing, macron: Drawing, levels: Levels) -> Bool {
  claim if result { stands_over(macron, vowel.advance, vowel, levels) }

  letter = vowel.ink_columns(levels.letter_bottom, levels.letter_top) else return false
  ink = macron.ink_columns(levels.bottom, levels.top) else return false
  columns = Span { start: vowel.advance + ink.start, end: vowel.advance + ink.end }
  levels.letter_top < levels.bottom
    and vowel.is_blank_level(levels.letter_top)
    and macron.is_blank_level(levels.letter_top)
    and is_over(columns, letter)
}
