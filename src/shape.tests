import ./pictures { noise, numbered, picture }
import ./plain_shape { pieces_and_holes }

fn counts(pixels: Bitmap) -> (Int, Int) {
  shape = shape_of(pixels)
  (shape.pieces, shape.holes)
}

fn counts_in(text: Str) -> (Int, Int) { counts(picture(text)) }

test counts_in {
  ""                              => (0, 0)
  "# . # #"                       => (2, 0)
  "#. .#"                         => (1, 0)
  ".#. #.# .#."                   => (1, 1)
  "### #.. ###"                   => (1, 0)
  "### #.# ### #.# ###"           => (1, 2)
  "#### #.## ##.# ####"           => (1, 2)
  "##### #...# #.#.# #...# #####" => (2, 1)
}

expect shape_of(picture("##### #.#.# .....")).runs_by_row == [1, 3, 0]

test "every picture of 4 by 3 agrees with a flood fill" {
  for number in 0..1 << 12 {
    pixels = numbered(number, 4, 3)
    expect counts(pixels) == pieces_and_holes(pixels)
  }
}

test "random pictures agree with a flood fill" (seed: u32) {
  expect counts(noise(seed)) == pieces_and_holes(noise(seed))
}
