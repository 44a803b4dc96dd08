import ./pictures { has_ink, letter, noise, picture }

fn underlined(regular: Drawing, thickness: Weight = 1) -> Drawing {
  roomy = make_room(regular, thickness)
  roomy.overlaid(line_under(roomy, thickness))
}

test "the line runs the whole advance, even under a space" {
  expect underlined(letter("## ##")) == Drawing(3, 0, -2, picture("##. ##. ... ###"))
  expect underlined(Drawing.blank(3), 2) == Drawing(3, 0, -3, picture("### ###"))
}

test "the line breaks around a descender, which moves in from the edge" {
  expect underlined(letter("### #.. #.. #..", bottom: -3))
    == Drawing(5, 0, -3, picture(".###. .#... .#.## .#..."))
}

test "no speck is left inside a loop" {
  expect underlined(letter("..#####.. ..#...#.. ..#####..", bottom: -3))
    == Drawing(10, 0, -3, picture("..#####... #.#...#.## ..#####..."))
}

test "no line comes next to any ink, its own or a neighbor's" (seed: u32, advance: u8, left: i8) {
  thickness = 1 + Int(seed) % 3
  regular = Drawing(advance, left, -(Int(seed) % 8), noise(seed))
  roomy = make_room(regular, thickness)
  line = line_under(roomy, thickness)
  expect roomy.pixels == regular.pixels and roomy.bottom == regular.bottom
  for level in -2 - thickness..=-1 {
    for x in roomy.left..roomy.right() {
      if not has_ink(roomy, x, level) { continue }
      expect 1 <= x < roomy.advance - 1
      expect [x - 1, x, x + 1].all(near => not has_ink(line, near, -2))
    }
  }
}
