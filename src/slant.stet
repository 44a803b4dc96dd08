// Shears a glyph to the right, in steps of one pixel every few rows.
//
// A step moves a row past the one below it, which can go wrong in two ways. A stroke like / can be
// pulled apart, so one pixel is added to bridge it. Or two strokes can meet at a corner, so the
// column between them is doubled first. So is a notch that a bridge would fill.
//
//   ..#     ..##          #.#     .#..#
//   .#.     .#..          #.#     #..#.
import ./bitmap { Bitmap, first_pixels }
import ./columns { columns_where, insert_after }
import ./drawing { Drawing }
import ./macron { Mark, find_flat_mark, overshoot }
import ./openings { find_openings }

// With fewer than three, the bridges of one step could touch those of the next.
pub type RowsPerStep = Int where 3 <= it <= 32767

pub fn slant(regular: Drawing, rows_per_step: RowsPerStep) -> Drawing {
  if regular.is_blank() { return regular }
  shear = Shear { rows_per_step, top_level: regular.top() - 1, starts_at_pen: regular.left == 0 }
  roomy = insert_after(regular.pixels, cramped_columns(regular.pixels, shear), :repeated)
  mended = bridge(roomy, shear)

  var advance = regular.advance + roomy.width - regular.pixels.width
  if crowds_next_glyph(mended, shear, advance - regular.left) { advance += 1 }

  // The glyph before makes room for ink that starts at the pen, but not for ink that hangs back.
  inset = if regular.left < 0 { 1 } else { 0 }
  upright = Drawing(advance + inset, regular.left + inset, regular.bottom, mended)
  slanted = move_rows(upright, level => lean(level, rows_per_step))

  if find_flat_mark(regular) is some(mark) { step_under_macron(slanted, mark) } else { slanted }
}

// Moves each row back by its lean, so that what stood in one column does again.
pub fn straighten(slanted: Drawing, rows_per_step: RowsPerStep) -> Drawing {
  move_rows(slanted, level => -lean(level, rows_per_step))
}

// How far a level moves to the right. It's the same for every glyph, so that they lean together.
// The baseline stays where it is, along with the row below it.
fn lean(level: Int, rows_per_step: RowsPerStep) -> Int { (level + 1).floor_div(rows_per_step) }

type Shear { rows_per_step: RowsPerStep, top_level: Int, starts_at_pen: Bool }

// Whether row y moves a pixel further than the row below it.
fn Shear.steps_at(self, y: Int) -> Bool {
  level = @top_level - y
  lean(level, @rows_per_step) > lean(level - 1, @rows_per_step)
}

// What a step does to 64 columns. Each mask marks pixels at their places before the step.
type Step {
  upper_bridges: u64,  // to add to the row above the step
  lower_bridges: u64,  // to add to the row below it, where the upper row has no room
  cramped: u64,        // the columns that have to be doubled first
}

// `at(dx, dy)` gives the pixels that far right of and below those of the step's upper row.
inline fn plan_step(at: fn(Int, Int) -> u64) -> Step {
  Step {
    upper_bridges: breaks(at, 0) & has_room(at, 0, 0, -1),
    lower_bridges: breaks(at, -1) & ~has_room(at, -1, 0, -1) & has_room(at, 0, 1, 1),
    cramped: (at(-1, 0) & ~at(0, 0) & ~at(0, 1) & at(1, 1))
      | (breaks(at, 0) & ~has_room(at, 0, 0, -1) & ~has_room(at, 1, 1, 1)),
  }
}

// Marks where a stroke ends in the lower row, and goes on only from the corner above to its right.
inline fn breaks(at: fn(Int, Int) -> u64, dx: Int) -> u64 {
  at(dx, 1) & ~at(dx + 1, 1) & ~at(dx, 0) & at(dx + 1, 0)
}

// Marks where a stroke can grow by a pixel without touching anything new. With a direction of -1
// it grows to the left and must clear the row above, and with 1 to the right and the row below.
inline fn has_room(at: fn(Int, Int) -> u64, dx: Int, dy: Int, direction: Int) -> u64 {
  ahead = at(dx + direction, dy)
  new_corner = at(dx + direction, dy + direction) & ~at(dx, dy + direction)
  ~(ahead | new_corner)
}

// A bridge also has to clear the glyph before, which may have ink right up to the pen.
inline fn step_in(pixels: Bitmap, shear: Shear, x: Int, y: Int) -> Step {
  plan_step((dx, dy) => {
    is_neighbor = shear.starts_at_pen and dy < 0 and x + dx < 0
    pixels.window(x + dx, y + dy) | (if is_neighbor { first_pixels(-x - dx) } else { 0 })
  })
}

fn cramped_columns(pixels: Bitmap, shear: Shear) -> List<Int> {
  openings = find_openings(pixels)
  columns_where(pixels, (x, y) => {
    if not shear.steps_at(y) { return 0 }
    step = step_in(pixels, shear, x, y)

    // A bridge that has ink across from it fills its opening, unless that goes on beside it.
    step.cramped
      | (step.upper_bridges & pixels.window(x, y - 1) & ~openings.window(x - 1, y))
      | (step.lower_bridges & pixels.window(x, y + 2) & ~openings.window(x + 1, y + 1))
  })
}

fn bridge(pixels: Bitmap, shear: Shear) -> Bitmap {
  Bitmap.from_words(pixels.width, pixels.height, (x, y) => {
    var word = pixels.window(x, y)
    if shear.steps_at(y) { word |= step_in(pixels, shear, x, y).upper_bridges }
    if shear.steps_at(y - 1) { word |= step_in(pixels, shear, x, y - 1).lower_bridges }
    word
  })
}

// A step also narrows the gap before the next glyph, which starts at the column `next`. Ink that
// hangs over that glyph, just above a step, could meet one of its bridges.
fn crowds_next_glyph(pixels: Bitmap, shear: Shear, next: Int) -> Bool {
  for y in 0..pixels.height {
    ink = pixels.ink_columns(y, y + 1) else continue
    if shear.steps_at(y) and ink.end >= next - 1 { return true }
    if shear.steps_at(y + 1) and ink.end > next { return true }
  }

  false
}

// A macron can lean right off a narrow vowel. The vowel then steps forward to stand under it.
// Moving the macron back instead could run it into a tall letter that leans in from the left.
fn step_under_macron(take slanted: Drawing, macron: Mark) -> Drawing {
  mark = macron.measured_in(slanted) else panic("slanting moved a row up or down")
  distance = overshoot(mark.band.columns, mark.letter.columns)
  if distance == 0 { return slanted }
  var moved = move_rows(slanted, level => if level < mark.band.bottom { distance } else { 0 })
  moved.advance += distance
  moved
}

// Moves each level to the right by its own distance.
inline fn move_rows(drawing: Drawing, distance_at: fn(Int) -> Int) -> Drawing {
  pixels = drawing.pixels
  var least = distance_at(drawing.bottom), most = least
  for level in drawing.bottom..drawing.top() {
    least = min(least, distance_at(level))
    most = max(most, distance_at(level))
  }

  moved = Bitmap.from_words(pixels.width + most - least, pixels.height, (x, y) => {
    pixels.window(x + least - distance_at(drawing.top() - 1 - y), y)
  })

  Drawing(drawing.advance, drawing.left + least, drawing.bottom, moved)
}
