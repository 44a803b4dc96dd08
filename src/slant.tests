import ./pictures {
  expect_clear_of_dots, has_ink, stand_apart, letter, noise, numbered, picture, picture_text,
  plotted, spaced,
}
import ./plain_shape { expect_same_shape, has_closed_opening, pieces_and_holes }

// The step comes between the third row from the bottom and the fourth.
fn slanted(text: Str) -> Text { picture_text(slant(letter(text), 4).pixels) }

fn expect_same_letter(regular: Drawing, rows_per_step: RowsPerStep) {
  styled = slant(regular, rows_per_step)
  expect_same_shape(regular.pixels, styled.pixels)
  expect not has_closed_opening(regular.pixels, straighten(styled, rows_per_step).pixels)
}

test slanted {
  "# # # # # #"         => ".# .# .# #. #. #."
  "...# ..#. .#.. #..." => "...## ..#.. .#... #...."  // bridged above the step
  "#.# .#. .#. .#."     => "#.# ##. #.. #.."          // bridged below it
  "#.# #.# #.# ###"     => ".#..# #..#. #..#. ####."  // widened
  "#..# #..# #..# ####" => ".#..# #..#. #..#. ####."
}

test "a notch is widened before a bridge goes into it" {
  expect picture_text(slant(letter("## .# #.", bottom: 2), 4).pixels) == ".### ..## ##.."
  expect picture_text(slant(letter("#.# .#. .##", bottom: 1), 4).pixels) == "#.## ##.. ###."
}

test "the baseline stays put, and a descender leans back" {
  expect slant(letter("# # # # # # #", bottom: -3), 4)
    == Drawing(3, -1, -3, picture("..# .#. .#. .#. .#. #.. #.."))
}

test "a glyph with room to lean gets no wider" {
  expect slant(Drawing(3, 0, 0, picture("# # # # #")), 4).advance == 3
}

test "a narrow vowel steps forward to stay under its macron" {
  expect slant(letter("## .. #. #. #."), 4) == Drawing(4, 1, 0, picture("## .. #. #. #."))
}

test "a vowel follows its macron, and not an accent that has leaned until it's wider" {
  regular = letter("..## .... .#.. #... .... ..#. ..#. ..#. ..#. ..#. ..#.")
  expect picture_text(slant(regular, 3).pixels)
    == "..## .... ..#. ##.. .... ..#. .#.. .#.. .#.. #... #..."
}

test "every picture of 4 by 3 keeps its shape, wherever the step falls" {
  bottom = each(1, 2)
  for number in 0..1 << 12 {
    expect_same_letter(spaced(numbered(number, 4, 3), bottom), 4)
  }
}

test "random pictures keep their shape at any slant" (seed: u32, bottom: i8) {
  expect_same_letter(spaced(noise(seed), bottom), 3 + seed % 3)
}

fn expect_neighbors_apart(first_seed: u32, second_seed: u32) {
  first = slant(spaced(noise(first_seed), -2), 3)
  second = slant(spaced(noise(second_seed), -2), 3)
  right = max(first.right(), first.advance + second.right())
  both = plotted(right + 2, 12, (x, y) => {
    has_ink(first, x - 2, y - 2) or has_ink(second, x - 2 - first.advance, y - 2)
  })

  expect pieces_and_holes(both).0
    == pieces_and_holes(first.pixels).0 + pieces_and_holes(second.pixels).0
}

test "glyphs that stood apart still do" (first_seed: u32, second_seed: u32) {
  expect_neighbors_apart(first_seed, second_seed)
}

test "a tall glyph can lean right over a short one" { expect_neighbors_apart(4, 16) }

test "a comma stays clear of a foot in the last column of the letter before" {
  serif_a = Drawing(5, 0, 0, picture("..#.. .#.#. .###. ##.##"))
  comma = letter(".# .# #.", bottom: -2)
  expect stand_apart(serif_a, comma)
  rows_per_step = each(3, 4, 5)
  expect stand_apart(slant(serif_a, rows_per_step), slant(comma, rows_per_step))
}

// A step only acts on two rows on each side of it, and neighbors only meet at their edges.
test "every two pictures of 2 by 4 that stood apart still do, wherever the pen is between them" {
  pen = each(0..=4)
  pictures = List.filled_by(1 << 8, number => numbered(number, 2, 4))
  firsts = pictures.map(pixels => Drawing(4 + pen, 4, 1, pixels))
  seconds = pictures.map(pixels => Drawing(8, 2 - pen, 1, pixels))
  slanted_seconds = seconds.map(second => slant(second, 4))
  for first in firsts {
    slanted_first = slant(first, 4)
    for index, second in seconds {
      if stand_apart(first, second) { expect stand_apart(slanted_first, slanted_seconds[index]) }
    }
  }
}

test "a random glyph stays clear of the nearest ink on each side" (seed: u32, bottom: i8) {
  pixels = noise(seed)
  regular = Drawing(pixels.width + each(-1, 0, 1), each(-1, 0, 1), bottom, pixels)
  expect_clear_of_dots(regular, drawing => slant(drawing, 3 + seed % 3))
}
