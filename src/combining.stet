// Places marks that have no advance, and so are drawn back over the letter before them. Some text
// spells ā that way, as an a and then a combining macron.
import ./drawing { Drawing }
import ./macron { has_clear_macron }
import ./safety { has_mark_over_letter }

pub const vowel_letters = "aeiouAEIOU"

pub data Vowel { regular: Drawing, styled: Drawing }

// A style widens a glyph toward the right. A mark grows to the left instead, over its letter.
pub fn without_advance(styled: Drawing) -> Drawing { styled.moved(-styled.advance, advance: 0) }

// Vowels gain different widths, so this looks for a place that's over each of them. It leaves out
// any vowel that the regular macron wasn't clear above.
pub fn place_macron(regular: Drawing, styled: Drawing, vowels: [Vowel]) -> Drawing? {
  covered = vowels.filter(vowel => has_clear_macron(followed_by(vowel.regular, regular)))
  for nudge in [0, -1, 1, -2, 2] {
    placed = styled.moved(nudge, advance: 0)
    if covered.all(vowel => has_mark_over_letter(followed_by(vowel.styled, placed))) {
      return placed
    }
  }

  none
}

fn followed_by(letter: Drawing, mark: Drawing) -> Drawing { letter.overlaid(mark, letter.advance) }
