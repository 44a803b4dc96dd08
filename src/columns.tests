import ./pictures { noise, picture, picture_text }

test "new columns are blank, or repeat the one before" {
  pixels = picture("#.# .##")
  expect picture_text(insert_after(pixels, [0, 2], :blank)) == "#..#. ..##."
  expect picture_text(insert_after(pixels, [0, 1], :repeated)) == "##..# ..###"
  expect insert_after(pixels, [], :repeated) == pixels
}

test "columns are found in every word of a row" (seed: u32) {
  pixels = noise(seed)
  expected = List.filled_by(pixels.width, x => x).filter(x => pixels.has_ink(x, 0))
  expect columns_where(pixels, (x, y) => if y == 0 { pixels.window(x, y) } else { 0 }) == expected
}
