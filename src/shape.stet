// Finds a picture's separate pieces and enclosed holes.
//
// Ink that meets at a corner is joined, so blank pixels that only meet at a corner aren't.
import ./bitmap { Bitmap, Span }

pub data Shape {
  pieces: Int,
  holes: Int,
  runs_by_row: List<Int>,  // A row loses a run when an opening in it closes.
}

// Works on runs of ink, and not on pixels. Each run starts as a piece of its own. When it touches a
// run in the row above, that either joins two pieces, or closes a loop around a new hole.
pub fn shape_of(pixels: Bitmap) -> Shape {
  var shape = Shape { pieces: 0, holes: 0, runs_by_row: List.filled(pixels.height, 0) }
  var runs = List<Run>(), above = 0
  runs.reserve(3 * pixels.height)
  for y in 0..pixels.height {
    row_start = runs.size
    pixels.each_run(y, columns => {
      newest = runs.size
      runs.push(Run { columns, parent: newest })
      shape.pieces += 1
      while above < row_start and runs[above].columns.end < columns.start { above += 1 }
      for other in above..row_start {
        if runs[other].columns.start > columns.end { break }
        if join(edit runs, other, newest) { shape.pieces -= 1 } else { shape.holes += 1 }
      }
    })

    shape.runs_by_row[y] = runs.size - row_start
    above = row_start
  }

  shape
}

// The runs of a piece form a tree, whose root is its own parent.
type Run { columns: Span, parent: Int }

// Puts a run's piece under the newest run, which is always a root. Returns false if it already was.
fn join(edit runs: List<Run>, other: Int, newest: Int) -> Bool {
  var at = other
  loop {
    parent = replace(edit runs[at].parent, newest)
    if parent == newest { return false }
    if parent == at { return true }
    at = parent
  }
}
