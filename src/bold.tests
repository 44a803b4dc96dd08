import ./pictures { expect_clear_of_dots, letter, noise, numbered, picture_text, plotted, spaced }
import ./plain_shape { expect_same_shape, has_closed_opening }

fn bold(text: Str) -> Text { picture_text(embolden(letter(text), 1).pixels) }

fn expect_same_letter(regular: Drawing, weight: Size) {
  styled = embolden(regular, weight)
  expect_same_shape(regular.pixels, styled.pixels)
  expect not has_closed_opening(regular.pixels, styled.pixels)
}

test bold {
  "### ... .#. .#."   => "#### .... .##. .##."
  ".##. #..# .##."    => ".###. ##.## .###."  // There's room already.
  ".#. #.# .#."       => ".##.. ##.## .##.."
  "##### #.#.# #.#.#" => "######## ##.##.## ##.##.##"
  "#.. ..#"           => "##... ...##"    // They'd meet at a corner.
  "#.#. .#.#"         => "##.##. .##.##"  // One column serves two gaps.
}

test "the advance grows with the ink, and a space grows by the weight" {
  expect embolden(letter("#.#"), 2) == letter("###.###")
  expect embolden(Drawing(3, 0, 0, Bitmap.blank(0, 0)), 2).advance == 5
}

test "every picture of 4 by 3 keeps its shape" {
  for number in 0..1 << 12 { expect_same_letter(spaced(numbered(number, 4, 3)), 1) }
}

test "random pictures keep their shape at any weight" (seed: u32) {
  expect_same_letter(spaced(noise(seed)), 1 + seed % 3)
}

test "a random glyph stays clear of the nearest ink on each side" (seed: u32) {
  expect_clear_of_dots(spaced(noise(seed)), drawing => embolden(drawing, 1 + seed % 3))
}

// Moves each pixel right by the columns that were added before it, and draws it twice.
fn plain_thicken(pixels: Bitmap) -> Bitmap {
  var positions = List<Int>(), added = 0, has_room_before = false
  for x in 0..pixels.width {
    positions.push(x + added)
    has_room_before = is_narrow_gap(pixels, x) and not has_room_before
    if has_room_before { added += 1 }
  }

  plotted(pixels.width + added + 1, pixels.height, (x, y) => {
    [x, x - 1].any(at => positions.find(at) is some(source) and pixels.has_ink(source, y))
  })
}

fn is_narrow_gap(pixels: Bitmap, x: Int) -> Bool {
  for y in 0..pixels.height {
    for other in y - 1..=y + 1 {
      is_between = pixels.has_ink(x - 1, y) and pixels.has_ink(x + 1, other)
      if is_between and not pixels.has_ink(x, y) and not pixels.has_ink(x, other) { return true }
    }
  }

  false
}

test "thickening whole words agrees with a version that moves each pixel" (seed: u32) {
  expect thicken(noise(seed)) == plain_thicken(noise(seed))
}
