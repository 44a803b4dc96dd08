// Says whether the macrons in a word are clear: each above its own vowel, and touching nothing.
import ./bitmap { Span }
import ./combining { is_clear_above, levels_over, vowel_letters }
import ./macron { Levels, combining_macron }
import ./typeset { Placed }

pub fn are_macrons_clear(word: [Placed]) -> Bool {
  reaches = reaches_of(word)
  for at, placed in word {
    if not placed.letter.needs_macron and placed.character != combining_macron { continue }
    levels = levels_above_vowel(word, at) else return false
    if touches_others(word, reaches, at, levels) { return false }
  }

  true
}

// Where a character's macron is, if that's above its vowel with a blank row between.
fn levels_above_vowel(word: [Placed], at: Int) -> Levels? {
  mark = word[at].letter
  if word[at].character != combining_macron { return mark.macron_levels }
  vowel = try word.get(at - 1)
  if not vowel_letters.has(vowel.character) { return none }
  levels = try levels_over(vowel.letter.regular, mark.regular)
  if is_clear_above(vowel.letter.drawing, mark.drawing, levels) { levels } else { none }
}

// For each glyph, where the ink starts of it and all that follow, and where the ink ends of it and
// all that came before. Ink can reach past several glyphs, and these say when to stop looking.
fn reaches_of(word: [Placed]) -> List<Span> {
  var reaches = word.map(placed => placed.columns())
  for at in 1..word.size { reaches[at].end = max(reaches[at].end, reaches[at - 1].end) }
  for at in reverse 1..word.size {
    reaches[at - 1].start = min(reaches[at - 1].start, reaches[at].start)
  }

  reaches
}

fn touches_others(word: [Placed], reaches: [Span], at: Int, levels: Levels) -> Bool {
  columns = word[at].columns()
  for before in reverse 0..at {
    if reaches[before].end < columns.start { break }
    if touches(word[at], levels, word[before]) { return true }
  }

  for after in at + 1..word.size {
    if reaches[after].start > columns.end { break }
    if touches(word[at], levels, word[after]) { return true }
  }

  false
}

// Whether another glyph has ink on a glyph's macron or next to it, even at a corner.
fn touches(owner: Placed, levels: Levels, other: Placed) -> Bool {
  columns = owner.columns()
  for level in levels.bottom..levels.top {
    for x in columns.start..columns.end {
      if owner.has_ink(x, level) and has_ink_around(other, x, level) { return true }
    }
  }

  false
}

fn has_ink_around(placed: Placed, x: Int, level: Int) -> Bool {
  for near_level in level - 1..level + 2 {
    for near_x in x - 1..x + 2 {
      if placed.has_ink(near_x, near_level) { return true }
    }
  }

  false
}
