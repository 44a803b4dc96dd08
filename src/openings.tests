import random
import ./pictures { noise, numbered, picture, picture_text, plotted }
import ./plain_shape { has_closed_opening, opening_at, strokes_by_row }

fn openings_of(text: Str) -> Text { picture_text(find_openings(picture(text))) }

test openings_of {
  "### #.. ### #.. ##." => "... .## ... .#. ..."
  "#.# #.# ###"         => "... ... ..."
  "### ... #.# ###"     => "... ... ... ..."  // The macron is no roof.
}

test "openings agree with a search from each pixel" (seed: u32) {
  pixels = noise(seed)
  expect find_openings(pixels)
    == plotted(pixels.width, pixels.height, (x, y) => opening_at(pixels, x, y) is not none)
}

test "the check agrees with a plain one on every way to add ink to a picture of 2 by 4" {
  for first in 0..1 << 8 {
    regular = numbered(first, 2, 4)
    for second in 0..1 << 8 {
      if (first & ~second) != 0 { continue }
      styled = numbered(second, 2, 4)
      if strokes_by_row(styled) != strokes_by_row(regular) { continue }
      expect keeps_openings(regular, styled) == not has_closed_opening(regular, styled)
    }
  }
}

test "the check agrees with a plain one as strokes grow, a pixel at a time" (seed: u32) {
  regular = noise(seed)
  var styled = copy regular, rng = random.new(seed)
  for _ in 0..8 {
    (x, y) = (rng.below(regular.width), rng.below(regular.height))
    if styled.has_ink(x - 1, y) == styled.has_ink(x + 1, y) { continue }
    styled.fill(Span { start: x, end: x + 1 }, y)
    expect keeps_openings(regular, styled) == not has_closed_opening(regular, styled)
  }
}
