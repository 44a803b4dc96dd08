// A picture of one bit for each pixel, whose rows are packed into 64-bit words.
//
// The highest bit of a word is its leftmost pixel, as in BDF and PNG, so `>>` moves ink to the
// right. Row 0 is the top. The bits past the end of a row are always zero.

pub const word_size = 64

pub type Bitmap {
  pub readonly width: Size,
  pub readonly height: Size,
  words_per_row: Size,
  words: List<u64>,
}

// The columns from `start` up to, but not including, `end`.
pub data Span { start: Int, end: Int }

pub fn Span.size(self) -> Int { @end - @start }

pub fn Bitmap.blank(width: Size, height: Size) -> Bitmap {
  words_per_row = width.ceil_div(word_size)
  Bitmap { width, height, words_per_row, words: List.filled(words_per_row * height, u64(0)) }
}

// Builds a bitmap from `word_at(x, y)`, which gives the 64 pixels that start at column x.
pub inline fn Bitmap.from_words(width: Size, height: Size, word_at: fn(Int, Int) -> u64) -> Bitmap {
  var bitmap = Bitmap.blank(width, height)
  for y in 0..height {
    for index in 0..bitmap.words_per_row {
      x = index * word_size
      bitmap.words[y * bitmap.words_per_row + index] = word_at(x, y) & first_pixels(width - x)
    }
  }

  bitmap
}

// Returns the 64 pixels of row y that start at column x. All that's outside the bitmap is blank.
pub inline fn Bitmap.window(self, x: Int, y: Int) -> u64 {
  if y < 0 or y >= @height { return 0 }
  index = x >> 6
  join_words(@word(index, y), @word(index + 1, y), x & 63)
}

inline fn Bitmap.word(self, index: Int, y: Int) -> u64 {
  if 0 <= index < @words_per_row { @words[y * @words_per_row + index] } else { 0 }
}

pub fn Bitmap.has_ink(self, x: Int, y: Int) -> Bool { (@window(x, y) >> 63) == 1 }

pub inline fn Bitmap.has_ink_in(self, columns: Span, y: Int) -> Bool {
  for x in columns.start..columns.end by word_size {
    if (@window(x, y) & first_pixels(columns.end - x)) != 0 { return true }
  }

  false
}

// Adds ink to some columns of row y. `word_at(offset)` gives the 64 pixels that start that far into
// the columns.
pub inline fn Bitmap.paint(edit self, columns: Span, y: Int, word_at: fn(Int) -> u64) {
  require 0 <= columns.start, columns.end <= @width, 0 <= y < @height

  for x in columns.start..columns.end by word_size {
    pixels = word_at(x - columns.start) & first_pixels(columns.end - x)
    at = y * @words_per_row + (x >> 6)
    @words[at] |= join_words(0, pixels, word_size - (x & 63))
    overflow = join_words(pixels, 0, word_size - (x & 63))
    if overflow != 0 { @words[at + 1] |= overflow }
  }
}

pub fn Bitmap.fill(edit self, columns: Span, y: Int) { @paint(columns, y, _ => u64.max_value()) }

// Adds another bitmap's ink, with its top left corner at (x, y).
pub fn Bitmap.draw(edit self, source: Bitmap, x: Int, y: Int) {
  columns = Span { start: x, end: x + source.width }
  for row in 0..source.height {
    @paint(columns, y + row, offset => source.window(offset, row))
  }
}

// Calls `visit` with each unbroken run of ink in row y, from left to right.
pub inline fn Bitmap.each_run(self, y: Int, visit: fn(Span)) {
  var start: Int? = none
  for x in 0..=@width by word_size {
    var edges = @window(x, y) ^ @window(x - 1, y)
    while edges != 0 {
      offset = edges.leading_zeros()
      edges &= ~first_pixels(offset + 1)
      if start.take() is some(first) {
        visit(Span { start: first, end: x + offset })
      } else {
        start = x + offset
      }
    }
  }
}

// Returns the columns from the first ink to the last, in the rows from `top` up to `bottom`.
pub fn Bitmap.ink_columns(self, top: Int, bottom: Int) -> Span? {
  var found: Span? = none
  for index in 0..@words_per_row {
    var ink = u64(0)
    for y in max(top, 0)..min(bottom, @height) { ink |= @word(index, y) }
    if ink == 0 { continue }
    x = index * word_size
    start = found?.start else (x + ink.leading_zeros())
    found = Span { start, end: x + word_size - ink.trailing_zeros() }
  }

  found
}

pub fn Bitmap.is_blank_row(self, y: Int) -> Bool { @ink_columns(y, y + 1) is none }

// Appends row y as bytes of eight pixels, the leftmost in the highest bit.
pub fn Bitmap.put_row(self, y: Int, edit out: List<u8>) {
  size = @width.ceil_div(8)
  for index in 0..@words_per_row {
    out.extend(@word(index, y).be_bytes()[..min(8, size - 8 * index)])
  }
}

// Returns a word whose first `count` pixels are ink, or all 64 of them if that's more.
pub inline fn first_pixels(count: Size) -> u64 {
  claim every x in 0..64 { pixel(result, x) == (x < count) } by bits

  if count >= word_size { u64.max_value() } else { ~(u64.max_value() >> count) }
}

// Returns the 64 pixels that start `offset` pixels into two words that lie side by side.
inline fn join_words(left: u64, right: u64, offset: Int) -> u64 {
  require 0 <= offset <= word_size
  claim every x in 0..64 {
    pixel(result, x)
      == if x + offset < 64 { pixel(left, x + offset) } else { pixel(right, x + offset - 64) }
  } by bits

  match offset {
    0 => left
    64 => right
    else => (left <<% offset) | (right >> (word_size - offset))
  }
}

// Whether a word has ink at its pixel x, counting from the left.
pub spec fn pixel(word: u64, x: Int) -> Bool { 0 <= x < 64 and ((word >> (63 - x)) & 1) == 1 }
