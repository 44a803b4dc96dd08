// Says whether the macrons in a word are clear: each above its own vowel, and touching nothing.
import ./bitmap { Span }
import ./combining { is_clear_above, levels_over, vowel_letters }
import ./macron { Levels, stands_over }
import ./typeset { Placed }

pub fn are_macrons_clear(word: [Placed]) -> Bool {
  claim if result { has_every_macron_clear(word) }

  reaches = reaches_of(word)
  for at, placed in word {
    levels = match placed.letter.macron {
      :not_needed => continue
      :clear(own) => own
      :unclear | :combining(false) => return false
      :combining(true) => levels_above_vowel(word, at) else return false
    }

    if touches_others(word, reaches, at, levels) { return false }
  }

  true
}

pub spec fn has_every_macron_clear(word: [Placed]) -> Bool {
  every at, placed in word {
    match placed.letter.macron {
      :not_needed => true
      :clear(levels) => touches_no_other(word, at, levels)
      :unclear => false
      :combining(has_bar) => has_bar and is_clear_after_vowel(word, at)
    }
  }
}

spec fn is_clear_after_vowel(word: [Placed], at: Int) -> Bool {
  vowel = word.get(at - 1) else return false
  macron = word[at].letter
  vowel_letters.has(vowel.character)
    and levels_over(vowel.letter.regular, macron.regular) is some(levels)
    and stands_over(macron.drawing, vowel.letter.drawing.advance, vowel.letter.drawing, levels)
    and touches_no_other(word, at, levels)
}

spec fn touches_no_other(word: [Placed], at: Int, levels: Levels) -> Bool {
  every other in 0..word.size {
    if other != at { is_apart(word[at], levels, word[other]) }
  }
}

// No pixel of a glyph's macron is on or next to one of the other glyph, even at a corner.
spec fn is_apart(owner: Placed, levels: Levels, other: Placed) -> Bool {
  every x: Int {
    every level in levels.bottom..levels.top {
      if owner.is_ink(x, level) { is_blank_around(other, x, level) }
    }
  }
}

spec fn is_blank_around(placed: Placed, x: Int, level: Int) -> Bool {
  every near_x in x - 1..=x + 1 {
    every near_level in level - 1..=level + 1 { not placed.is_ink(near_x, near_level) }
  }
}

// Where a combining macron is, if it follows a vowel and is above it with a blank row between.
fn levels_above_vowel(word: [Placed], at: Int) -> Levels? {
  macron = word[at].letter
  vowel = try word.get(at - 1)
  if not vowel_letters.has(vowel.character) { return none }
  levels = try levels_over(vowel.letter.regular, macron.regular)
  if is_clear_above(vowel.letter.drawing, macron.drawing, levels) { levels } else { none }
}

// For each glyph, where the ink starts of it and all that follow, and where the ink ends of it and
// all that came before. Ink can reach past several glyphs, and these say when to stop looking.
fn reaches_of(word: [Placed]) -> List<Span> {
  claim are_reaches_of(result, word)

  var reaches = word.map(placed => placed.columns())
  for at in 1..word.size {
    invariant every index in 0..word.size {
      reaches[index].start == word[index].columns().start
        and reaches[index].end >= word[index].columns().end
    }

    invariant every later in 0..min(at, word.size) {
      every earlier in 0..later { word[earlier].columns().end <= reaches[later].end }
    }

    reaches[at].end = max(reaches[at].end, reaches[at - 1].end)
  }

  for at in reverse 1..word.size {
    invariant every earlier in max(at - 1, 0)..word.size {
      every later in earlier..word.size { reaches[earlier].start <= word[later].columns().start }
    }

    reaches[at - 1].start = min(reaches[at - 1].start, reaches[at].start)
  }

  reaches
}

spec fn are_reaches_of(reaches: [Span], word: [Placed]) -> Bool {
  reaches.size == word.size and every later in 0..word.size {
    every earlier in 0..=later {
      word[earlier].columns().end <= reaches[later].end
        and reaches[earlier].start <= word[later].columns().start
    }
  }
}

fn touches_others(word: [Placed], reaches: [Span], at: Int, levels: Levels) -> Bool {
  proved require are_reaches_of(reaches, word)
  claim result == not touches_no_other(word, at, levels)

  columns = word[at].columns()
  for before in reverse 0..at {
    if reaches[before].end < columns.start { break }
    if touches(word[at], levels, word[before]) { return true }
  }

  for after in at + 1..word.size {
    if reaches[after].start > columns.end { break }
    if touches(word[at], levels, word[after]) { return true }
  }

  false
}

// Whether another glyph has ink on a glyph's macron or next to it, even at a corner.
fn touches(owner: Placed, levels: Levels, other: Placed) -> Bool {
  claim result == not is_apart(owner, levels, other)

  columns = owner.columns()
  for level in levels.bottom..levels.top {
    for x in columns.start..columns.end {
      if owner.has_ink(x, level) and has_ink_around(other, x, level) { return true }
    }
  }

  false
}

fn has_ink_around(placed: Placed, x: Int, level: Int) -> Bool {
  claim result == not is_blank_around(placed, x, level)

  for near_level in level - 1..level + 2 {
    for near_x in x - 1..x + 2 {
      if placed.has_ink(near_x, near_level) { return true }
    }
  }

  false
}
