// A slow, obvious count of pieces and holes, which floods one pixel at a time.
import ./bitmap { Bitmap }

const sides = [(1, 0), (-1, 0), (0, 1), (0, -1)]
const corners = [(1, 1), (-1, 1), (1, -1), (-1, -1)]

// The border makes all the blank space outside the picture one region, which isn't a hole.
pub fn pieces_and_holes(pixels: Bitmap) -> (Int, Int) {
  (count_regions(pixels, true), count_regions(pixels, false) - 1)
}

fn count_regions(pixels: Bitmap, is_ink: Bool) -> Int {
  width = pixels.width + 2
  height = pixels.height + 2
  steps = if is_ink { sides.list() + corners.list() } else { sides.list() }
  var unvisited = List.filled_by(width * height, at => {
    pixels.has_ink(at % width - 1, at / width - 1) == is_ink
  })

  var count = 0
  for start in 0..unvisited.size {
    if not unvisited[start] { continue }
    count += 1
    var waiting: List<(Int, Int)> = [(start % width, start / width)]
    while waiting.pop() is some((x, y)) {
      if not (0 <= x < width and 0 <= y < height and unvisited[y * width + x]) { continue }
      unvisited[y * width + x] = false
      for (across, down) in steps { waiting.push((x + across, y + down)) }
    }
  }

  count
}

// How many separate strokes each row crosses.
pub fn strokes_by_row(pixels: Bitmap) -> List<Int> {
  columns = List.filled_by(pixels.width, x => x)
  List.filled_by(pixels.height, y => {
    columns.count(x => pixels.has_ink(x, y) and not pixels.has_ink(x - 1, y))
  })
}

pub fn expect_same_shape(regular: Bitmap, styled: Bitmap) {
  expect pieces_and_holes(styled) == pieces_and_holes(regular)
  expect strokes_by_row(styled) == strokes_by_row(regular)
}
