// A slow, obvious count of pieces and holes, which floods one pixel at a time.
import ./bitmap { Bitmap }

const sides = [(1, 0), (-1, 0), (0, 1), (0, -1)]
const corners = [(1, 1), (-1, 1), (1, -1), (-1, -1)]

// The border makes all the blank space outside the picture one region, which isn't a hole.
pub fn pieces_and_holes(pixels: Bitmap) -> (Int, Int) {
  (count_regions(pixels, true), count_regions(pixels, false) - 1)
}

fn count_regions(pixels: Bitmap, is_ink: Bool) -> Int {
  width = pixels.width + 2
  height = pixels.height + 2
  steps = if is_ink { sides.list() + corners.list() } else { sides.list() }
  var unvisited = List.filled_by(width * height, at => {
    pixels.has_ink(at % width - 1, at / width - 1) == is_ink
  })

  var count = 0
  for start in 0..unvisited.size {
    if not unvisited[start] { continue }
    count += 1
    var waiting: List<(Int, Int)> = [(start % width, start / width)]
    while waiting.pop() is some((x, y)) {
      if not (0 <= x < width and 0 <= y < height and unvisited[y * width + x]) { continue }
      unvisited[y * width + x] = false
      for (across, down) in steps { waiting.push((x + across, y + down)) }
    }
  }

  count
}

// How many separate strokes each row crosses.
pub fn strokes_by_row(pixels: Bitmap) -> List<Int> {
  columns = List.filled_by(pixels.width, x => x)
  List.filled_by(pixels.height, y => {
    columns.count(x => pixels.has_ink(x, y) and not pixels.has_ink(x - 1, y))
  })
}

pub fn expect_same_shape(regular: Bitmap, styled: Bitmap) {
  expect pieces_and_holes(styled) == pieces_and_holes(regular)
  expect strokes_by_row(styled) == strokes_by_row(regular)
}

// Whether an opening that faces sideways has closed, found one pixel at a time. `styled` has the
// same rows and strokes, and stands upright.
pub fn has_closed_opening(regular: Bitmap, styled: Bitmap) -> Bool {
  var open_gaps = Set<(Int, Int)>()
  for y in 0..styled.height {
    for x in 0..styled.width {
      if opening_at(styled, x, y) is not none { open_gaps.add(gap_at(styled, x, y)) }
    }
  }

  for y in 0..regular.height {
    for x in 0..regular.width {
      rows = opening_at(regular, x, y) else continue
      if not rows.any(row => open_gaps.has(gap_at(regular, x, row))) { return true }
    }
  }

  false
}

// If a blank pixel has ink above and below it, with no blank row between, lists the rows between.
pub fn opening_at(pixels: Bitmap, x: Int, y: Int) -> List<Int>? {
  if pixels.has_ink(x, y) { return none }
  var top = y, bottom = y
  while not pixels.has_ink(x, top) {
    if pixels.is_blank_row(top) { return none }
    top -= 1
  }

  while not pixels.has_ink(x, bottom) {
    if pixels.is_blank_row(bottom) { return none }
    bottom += 1
  }

  List.filled_by(bottom - top - 1, index => top + 1 + index)
}

// Names the gap that a blank pixel is in, by its row and the number of strokes to its left.
fn gap_at(pixels: Bitmap, x: Int, y: Int) -> (Int, Int) {
  var strokes = 0
  for left in 0..x {
    if pixels.has_ink(left, y) and not pixels.has_ink(left + 1, y) { strokes += 1 }
  }

  (y, strokes)
}
