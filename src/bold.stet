// Thickens a glyph, by drawing each pixel again one column to its right.
//
// That alone would fill every gap of one pixel, so a blank column goes in beside each such gap
// first. The thickening paints over the new column wherever it cut a stroke.
//
//   #.#.#     #..#..#     ##.##.##
//   #####     ##.##.#     ########
//
// Afterward, each run of ink touches just the runs that it touched before. Nothing moves up or
// down, so the row under a macron stays blank.
import ./bitmap { Bitmap }
import ./columns { columns_where, insert_after }
import ./drawing { Drawing }

// Makes each upright stroke `weight` pixels thicker. The space after the glyph stays as it was.
pub fn embolden(regular: Drawing, weight: Size) -> Drawing {
  var pixels = regular.pixels
  for _ in 0..weight { pixels = thicken(pixels) }
  added_width = pixels.width - regular.pixels.width
  Drawing(regular.advance + added_width, regular.left, regular.bottom, pixels)
}

fn thicken(pixels: Bitmap) -> Bitmap {
  spread = insert_after(pixels, places_for_room(pixels), :blank)
  Bitmap.from_words(spread.width + 1, spread.height, (x, y) => {
    spread.window(x, y) | spread.window(x - 1, y)
  })
}

// Returns the columns to add one after. Gaps in neighboring columns share the one between them.
fn places_for_room(pixels: Bitmap) -> List<Int> {
  // Ink in two rows can meet at a corner, so each row is also looked at together with the next.
  gaps = columns_where(pixels, (x, y) => {
    narrow_gaps(dx => pixels.window(x + dx, y))
      | narrow_gaps(dx => pixels.window(x + dx, y) | pixels.window(x + dx, y + 1))
  })

  var places = List<Int>()
  for gap in gaps {
    if places.last() != gap - 1 { places.push(gap) }
  }

  places
}

// Marks each blank pixel that has ink on both sides. `row(dx)` gives the pixels dx to the right.
inline fn narrow_gaps(row: fn(Int) -> u64) -> u64 { row(-1) & ~row(0) & row(1) }
