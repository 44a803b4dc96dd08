// Finds the openings that face sideways, such as those of an E, which no count of strokes shows.
//
// An opening is a stretch of blank pixels in one column, with ink at both ends. It can't take in a
// blank row, since the space under a mark isn't part of the letter.
import ./bitmap { Bitmap, Span, word_size }

// Returns a picture of the pixels that are in an opening.
pub fn find_openings(pixels: Bitmap) -> Bitmap {
  // For each word, the columns that have ink there or below, as far as the next blank row.
  stride = pixels.width.ceil_div(word_size)
  var ink_below = List.filled(stride * (pixels.height + 1), u64(0))
  for y in reverse 0..pixels.height {
    if pixels.is_blank_row(y) { continue }
    for index in 0..stride {
      at = y * stride + index
      ink_below[at] = ink_below[at + stride] | pixels.window(index * word_size, y)
    }
  }

  // The words are made from the top down. Ink above is forgotten where there's none left below.
  var ink_above = List.filled(stride, u64(0))
  Bitmap.from_words(pixels.width, pixels.height, (x, y) => {
    index = x / word_size
    ink = pixels.window(x, y)
    ink_above[index] = (ink_above[index] | ink) & ink_below[y * stride + index]
    ink_above[index] & ~ink
  })
}

// Whether each opening is still there. The pictures have the same number of strokes in each row, so
// their gaps pair up. An opening is kept if, in one of its rows, its gap still has an opening in
// it.
pub fn keeps_openings(regular: Bitmap, styled: Bitmap) -> Bool {
  if styled == regular { return true }
  kept = kept_gaps(regular, styled)
  for x in 0..regular.width by word_size {
    var unkept = u64(0)  // the columns with ink above, and no kept gap or blank row since
    for y in 0..regular.height {
      ink = regular.window(x, y)
      if (ink & unkept & ~regular.window(x, y - 1)) != 0 { return false }
      unkept = if regular.is_blank_row(y) { 0 } else { ink | (unkept & ~kept.window(x, y)) }
    }
  }

  true
}

// Paints each gap of the regular picture whose counterpart in the styled one has an opening in it.
fn kept_gaps(regular: Bitmap, styled: Bitmap) -> Bitmap {
  openings = find_openings(styled)
  var kept = Bitmap.blank(regular.width, regular.height), are_open = List<Bool>()
  for y in 0..regular.height {
    are_open.clear()
    each_gap(styled, y, gap => are_open.push(openings.has_ink_in(gap, y)))
    var index = 0
    each_gap(regular, y, gap => {
      if are_open[index] { kept.fill(gap, y) }
      index += 1
    })
  }

  kept
}

// Visits the blank columns before each stroke of a row, and after the last, even if there are none.
inline fn each_gap(pixels: Bitmap, y: Int, visit: fn(Span)) {
  var start = 0
  pixels.each_run(y, run => {
    visit(Span { start, end: run.start })
    start = run.end
  })

  visit(Span { start, end: pixels.width })
}
