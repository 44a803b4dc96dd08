import ./pictures { noise, picture, picture_text, plotted }

fn runs(bitmap: Bitmap, y: Int) -> List<Span> {
  var found = List<Span>()
  bitmap.each_run(y, run => found.push(run))
  found
}

test "the leftmost pixel is the highest bit, and all around the picture is blank" {
  bitmap = picture("#.# .#.")
  expect bitmap.window(0, 0) == u64(0b101) << 61
  expect bitmap.window(-2, 1) == u64(1) << 60
  expect [bitmap.window(3, 0), bitmap.window(-64, 0), bitmap.window(0, 2)] == [0, 0, 0]
}

test "a bitmap that's built from words has no ink past its edge" {
  expect Bitmap.from_words(3, 2, (_, _) => u64.max_value()) == picture("### ###")
}

test "drawing adds ink, and erases none" {
  var page = picture("#... #...")
  page.draw(picture(".##"), 0, 1)
  expect picture_text(page) == "#... ###."
}

test "drawing at any offset puts each pixel in its place" (seed: u32, left: u8) {
  source = noise(seed)
  var page = Bitmap.blank(source.width + left, source.height + 1)
  page.draw(source, left, 1)
  expect page == plotted(page.width, page.height, (x, y) => source.has_ink(x - left, y - 1))
}

test "a run can cross words, and end with the last of them" {
  width = each(63, 64, 65, 128, 129)
  var bitmap = Bitmap.blank(width, 1)
  bitmap.fill(Span { start: 2, end: width }, 0)
  expect runs(bitmap, 0) == [Span { start: 2, end: width }]
}

test "runs and ink columns agree with a scan of each pixel" (seed: u32) {
  bitmap = noise(seed)
  for y in 0..bitmap.height {
    var expected = List<Span>()
    for x in 0..bitmap.width {
      if not bitmap.has_ink(x, y) { continue }
      if not bitmap.has_ink(x - 1, y) { expected.push(Span { start: x, end: x }) }
      expected[expected.size - 1].end = x + 1
    }

    expect runs(bitmap, y) == expected
    expect bitmap.ink_columns(y, y + 1)?.start == expected.first()?.start
    expect bitmap.ink_columns(y, y + 1)?.end == expected.last()?.end
  }
}
