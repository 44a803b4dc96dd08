// Finds the columns where a picture needs more room, and adds it.
import ./bitmap { Bitmap, Span, word_size }

// Lists, from left to right, the columns where `word_at(x, y)` has ink in any row.
pub inline fn columns_where(pixels: Bitmap, word_at: fn(Int, Int) -> u64) -> List<Int> {
  var columns = List<Int>()
  for x in 0..pixels.width by word_size {
    var found = u64(0)
    for y in 0..pixels.height { found |= word_at(x, y) }
    while found != 0 {
      offset = found.leading_zeros()
      found ^= u64(1) << (63 - offset)
      columns.push(x + offset)
    }
  }

  columns
}

pub type Filling = blank | repeated

// Adds a new column after each of the given ones, which are in order from left to right.
pub fn insert_after(pixels: Bitmap, columns: [Int], filling: Filling) -> Bitmap {
  var wider = Bitmap.blank(pixels.width + columns.size, pixels.height), start = 0
  for added in 0..=columns.size {
    end = if added < columns.size { columns[added] + 1 } else { pixels.width }
    for y in 0..pixels.height {
      wider.paint(Span { start: start + added, end: end + added }, y, x => {
        pixels.window(start + x, y)
      })
    }

    // To repeat a column, the next strip begins with the last column of this one.
    start = if filling is :repeated { end - 1 } else { end }
  }

  wider
}
