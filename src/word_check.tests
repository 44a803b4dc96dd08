import random
import ./derive { derive_family }
import ./drawing { Drawing }
import ./pictures { font_of, letter, picture }
import ./plain_words { plain_problems, random_font, random_word }
import ./style { Settings }
import ./word_list { read_list }

fn problems_in(regular: Font, face: Face, spelling: Str, limit: Width? = none) -> List<Problem> {
  family = derive_family(regular, Settings {})
  [checked] = check_list(family, read_list("{face.name}\t{spelling}"), limit) else {
    panic("just one face has words")
  }

  expect checked.face == face and checked.fine_count + checked.reported.size == 1
  checked.reported.flat_map(reported => reported.problems)
}

// No style takes a glyph that moves the pen to the left.
const backward = Drawing(-2, 0, 0, picture("#"))

test "the first character that's lacking is named, and nothing more is said" {
  font = font_of([('a', letter("#")), ('b', backward)])
  expect problems_in(font, each(Face.all), "abcd", 1) == [:no_glyph('c')]
}

test "the first character that's listed for the face is named" {
  dot_below = Drawing(0, -2, -2, picture("#"))
  font = font_of([('a', letter("#")), ('b', backward), ('\u{323}', dot_below)])
  expect problems_in(font, :regular, "a\u{323}b") == []
  expect problems_in(font, :bold, "a\u{323}b") == [:unchanged('b')]
  expect problems_in(font, :underlined, "a\u{323}b") == [:unchanged('\u{323}')]
}

test "just the letters, marks, numbers, punctuation and symbols need ink" {
  for code in 0..0x110000 {
    character = Char.of(u32(code)) else continue
    expect needs_ink(character) == "LMNPS".has(unicode.category(character).label[0])
  }
}

test "only the first glyph of a code counts" {
  font = font_of([('a', letter("#")), ('b', backward), ('a', backward), ('b', letter("#"))])
  expect problems_in(font, :bold, "ab") == [:unchanged('b')]
}

test "a word may be just as wide as the limit" {
  font = font_of([('a', letter("##"))])
  expect problems_in(font, :regular, "aa", 6) == []
  expect problems_in(font, :regular, "aa", 5) == [:too_wide(6)]
}

test "random words have the problems that a plain check finds" (seed: u32) {
  var rng = random.new(~seed)
  drawn = random_font(seed)
  settings = Settings { weight: 1 + rng.below(2), rows_per_step: 3 + rng.below(3) }
  family = derive_family(drawn.font, settings)
  list = read_list(List.filled_by(20, _ => random_word(edit rng)).join("\n"))
  limit = 1 + rng.below(40)

  checks = check_list(family, list, limit)
  expect checks.map(checked => checked.face) == Face.all
  for checked in checks {
    verdicts = list.words(checked.face).map(word => {
      problems = plain_problems(drawn, family.in_face(checked.face), word.spelling, limit)
      Reported { word, problems }
    })

    expect checked.reported == verdicts.filter(verdict => not verdict.problems.is_empty())
    expect checked.fine_count == verdicts.count(verdict => verdict.problems.is_empty())
  }
}
