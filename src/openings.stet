// Finds the openings that face sideways, such as those of an E, which no count of strokes shows.
//
// An opening is a stretch of blank pixels in one column, with ink at both ends. It can't take in a
// blank row, since the space under a mark isn't part of the letter.
import ./bitmap { Bitmap, word_size }

// Returns a picture of the pixels that are in an opening.
pub fn find_openings(pixels: Bitmap) -> Bitmap {
  // For each word, the columns that have ink there or below, as far as the next blank row.
  stride = pixels.width.ceil_div(word_size)
  var ink_below = List.filled(stride * (pixels.height + 1), u64(0))
  for y in reverse 0..pixels.height {
    if pixels.is_blank_row(y) { continue }
    for index in 0..stride {
      at = y * stride + index
      ink_below[at] = ink_below[at + stride] | pixels.window(index * word_size, y)
    }
  }

  // The words are made from the top down. Ink above is forgotten where there's none left below.
  var ink_above = List.filled(stride, u64(0))
  Bitmap.from_words(pixels.width, pixels.height, (x, y) => {
    index = x / word_size
    ink = pixels.window(x, y)
    ink_above[index] = (ink_above[index] | ink) & ink_below[y * stride + index]
    ink_above[index] & ~ink
  })
}
