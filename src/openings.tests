import ./pictures { noise, picture, picture_text, plotted }
import ./plain_shape { opening_at }

fn openings_of(text: Str) -> Text { picture_text(find_openings(picture(text))) }

test openings_of {
  "### #.. ### #.. ##." => "... .## ... .#. ..."
  "#.# #.# ###"         => "... ... ..."
  "### ... #.# ###"     => "... ... ... ..."  // The macron is no roof.
}

test "openings agree with a search from each pixel" (seed: u32) {
  pixels = noise(seed)
  expect find_openings(pixels)
    == plotted(pixels.width, pixels.height, (x, y) => opening_at(pixels, x, y) is not none)
}
