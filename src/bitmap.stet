// A picture of one bit for each pixel, whose rows are packed into 64-bit words.
//
// The highest bit of a word is its leftmost pixel, as in BDF and PNG, so `>>` moves ink to the
// right. Row 0 is the top. The bits past the end of a row are always zero.

pub const word_size = 64

pub type Bitmap {
  pub readonly width: Size,
  pub readonly height: Size,
  words_per_row: Size,
  words: List<u64>,
}
  claim @words_per_row == @width.ceil_div(word_size), @words.size == @words_per_row * @height
  claim every y in 0..@height {
    every x in @width..word_size * @words_per_row { not stored_pixel(@words, @words_per_row, x, y) }
  }

// Whether there's ink at a place. The claims say what each word-level operation does in these
// terms.
pub spec fn Bitmap.is_ink(self, x: Int, y: Int) -> Bool {
  0 <= x < @width and 0 <= y < @height and stored_pixel(@words, @words_per_row, x, y)
}

spec fn stored_pixel(words: [u64], words_per_row: Int, x: Int, y: Int) -> Bool {
  at = y * words_per_row + x / 64
  0 <= at < words.size and pixel(words[at], x % 64)
}

// The columns from `start` up to, but not including, `end`.
pub data Span { start: Int, end: Int }

pub fn Span.size(self) -> Int { @end - @start }

pub fn Bitmap.blank(width: Size, height: Size) -> Bitmap {
  claim result.width == width, result.height == height
  claim every x: Int {
    every y: Int { not result.is_ink(x, y) }
  }

  words_per_row = width.ceil_div(word_size)
  Bitmap { width, height, words_per_row, words: List.filled(words_per_row * height, u64(0)) }
}

// Builds a bitmap from `word_at(x, y)`, which gives the 64 pixels that start at column x.
pub inline fn Bitmap.from_words(width: Size, height: Size, word_at: fn(Int, Int) -> u64) -> Bitmap {
  var bitmap = Bitmap.blank(width, height)
  for y in 0..height {
    for index in 0..bitmap.words_per_row {
      bitmap.add_word(index, y, word_at(index * word_size, y))
    }
  }

  bitmap
}

// Returns the 64 pixels of row y that start at column x. All that's outside the bitmap is blank.
pub inline fn Bitmap.window(self, x: Int, y: Int) -> u64 {
  claim every offset in 0..64 { pixel(result, offset) == @is_ink(x + offset, y) }

  if y < 0 or y >= @height { return 0 }
  index = x >> 6
  if (x & 63) == 0 { return @word(index, y) }
  join_words(@word(index, y), @word(index + 1, y), x & 63)
}

inline fn Bitmap.word(self, index: Int, y: Int) -> u64 {
  require 0 <= y < @height
  claim every offset in 0..64 { pixel(result, offset) == @is_ink(64 * index + offset, y) }

  if 0 <= index < @words_per_row { @words[y * @words_per_row + index] } else { 0 }
}

pub fn Bitmap.has_ink(self, x: Int, y: Int) -> Bool {
  claim result == @is_ink(x, y)

  (@window(x, y) >> 63) == 1
}

pub inline fn Bitmap.has_ink_in(self, columns: Span, y: Int) -> Bool {
  for x in columns.start..columns.end by word_size {
    if (@window(x, y) & first_pixels(columns.end - x)) != 0 { return true }
  }

  false
}

// Adds ink to some columns of row y. `word_at(offset)` gives the 64 pixels that start that far into
// the columns.
pub inline fn Bitmap.paint(edit self, columns: Span, y: Int, word_at: fn(Int) -> u64) {
  require 0 <= columns.start, columns.end <= @width, 0 <= y < @height
  claim @width == old @width, @height == old @height
  claim every x: Int {
    every row: Int {
      @is_ink(x, row)
        == ((old self).is_ink(x, row)
          or (row == y
            and columns.start <= x < columns.end
            and row_pixel(word_at, x - columns.start)))
    }
  }

  var done = columns.start
  while done < columns.end {
    invariant @width == old @width, @height == old @height
    invariant columns.start <= done, (done - columns.start) % 64 == 0
    invariant every x: Int {
      every row: Int {
        @is_ink(x, row)
          == ((old self).is_ink(x, row)
            or (row == y
              and columns.start <= x < min(done, columns.end)
              and row_pixel(word_at, x - columns.start)))
      }
    }

    proof pixels_of_both(word_at(done - columns.start), first_pixels(columns.end - done))
    @add_window(done, y, word_at(done - columns.start) & first_pixels(columns.end - done))
    done += word_size
  }
}

spec fn row_pixel(word_at: fn(Int) -> u64, x: Int) -> Bool { pixel(word_at(x - x % 64), x % 64) }

// Adds 64 pixels that start at any column.
inline fn Bitmap.add_window(edit self, start: Int, y: Int, pixels: u64) {
  require 0 <= start < @width, 0 <= y < @height
  claim @width == old @width, @height == old @height
  claim every x: Int {
    every row: Int {
      @is_ink(x, row)
        == ((old self).is_ink(x, row) or (row == y and x < @width and pixel(pixels, x - start)))
    }
  }

  @add_word(start >> 6, y, join_words(0, pixels, word_size - (start & 63)))
  overflow = join_words(pixels, 0, word_size - (start & 63))
  if overflow != 0 { @add_word((start >> 6) + 1, y, overflow) }
}

// All ink is added here, which keeps it from going past the end of its row.
inline fn Bitmap.add_word(edit self, index: Int, y: Int, pixels: u64) {
  require 0 <= index < @words_per_row, 0 <= y < @height
  claim @width == old @width, @height == old @height
  claim every x: Int {
    every row: Int {
      @is_ink(x, row)
        == ((old self).is_ink(x, row)
          or (row == y and x < @width and pixel(pixels, x - 64 * index)))
    }
  }

  at = y * @words_per_row + index
  mask = first_pixels(@width - index * word_size)
  proof pixels_of_both(pixels, mask)
  proof pixels_of_both(@words[at], pixels & mask)
  @words[at] |= pixels & mask
}

pub inline fn Bitmap.fill(edit self, columns: Span, y: Int) {
  require 0 <= columns.start, columns.end <= @width, 0 <= y < @height
  claim @width == old @width, @height == old @height
  claim every x: Int {
    every row: Int {
      @is_ink(x, row)
        == ((old self).is_ink(x, row) or (row == y and columns.start <= x < columns.end))
    }
  }

  if columns.end <= columns.start { return }
  for index in columns.start >> 6..((columns.end - 1) >> 6) + 1 {
    invariant every x: Int {
      every row: Int {
        @is_ink(x, row)
          == ((old self).is_ink(x, row)
            or (row == y and columns.start <= x < min(columns.end, 64 * index)))
      }
    }

    start = index * word_size
    @add_word(index, y, pixels_between(max(columns.start - start, 0), columns.end - start))
  }
}

// Adds another bitmap's ink, with its top left corner at (left, top).
pub fn Bitmap.draw(edit self, source: Bitmap, left: Int, top: Int) {
  claim @width == old @width, @height == old @height
  claim every x: Int {
    every y: Int {
      @is_ink(x, y) == ((old self).is_ink(x, y) or source.is_ink(x - left, y - top))
    }
  }

  columns = Span { start: left, end: left + source.width }
  for row in 0..source.height {
    invariant every x: Int {
      every y: Int {
        @is_ink(x, y)
          == ((old self).is_ink(x, y) or (y < top + row and source.is_ink(x - left, y - top)))
      }
    }

    @paint(columns, top + row, offset => source.window(offset, row))
  }
}

// Returns the part that's `width` by `height`, and has its top left corner at (left, top).
pub fn Bitmap.cropped(self, left: Int, top: Int, width: Size, height: Size) -> Bitmap {
  claim result.width == width, result.height == height
  claim every x in 0..width {
    every y in 0..height { result.is_ink(x, y) == @is_ink(left + x, top + y) }
  }

  var piece = Bitmap.blank(width, height)
  for row in 0..height {
    invariant piece.width == width, piece.height == height
    invariant every x in 0..width {
      every y in 0..height {
        piece.is_ink(x, y) == (y < row and @is_ink(left + x, top + y))
      }
    }

    piece.paint(Span { start: 0, end: width }, row, x => @window(left + x, top + row))
  }

  piece
}

// Calls `visit` with each unbroken run of ink in row y, from left to right.
pub inline fn Bitmap.each_run(self, y: Int, visit: fn(Span)) {
  var start: Int? = none
  for x in 0..=@width by word_size {
    var edges = @window(x, y) ^ @window(x - 1, y)
    while edges != 0 {
      offset = edges.leading_zeros()
      edges &= ~first_pixels(offset + 1)
      if start.take() is some(first) {
        visit(Span { start: first, end: x + offset })
      } else {
        start = x + offset
      }
    }
  }
}

// Returns the columns from the first ink to the last, in the rows from `top` up to `bottom`.
pub fn Bitmap.ink_columns(self, top: Int, bottom: Int) -> Span? {
  claim every x: Int {
    if @column_has_ink(x, top, bottom) { result is some(span) and span.start <= x < span.end }
  }

  claim if result is some(span) {
    @column_has_ink(span.start, top, bottom) and @column_has_ink(span.end - 1, top, bottom)
  }

  var found: Span? = none
  for index in 0..@words_per_row {
    invariant every x in 0..64 * index {
      if @column_has_ink(x, top, bottom) { found is some(span) and span.start <= x < span.end }
    }

    invariant if found is some(span) {
      span.start < 64 * index
        and @column_has_ink(span.start, top, bottom)
        and @column_has_ink(span.end - 1, top, bottom)
    }

    ink = @merged_word(index, top, bottom)
    if ink == 0 { continue }
    x = index * word_size
    columns = word_columns(ink)
    found = Span { start: found?.start else (x + columns.start), end: x + columns.end }
  }

  found
}

pub spec fn Bitmap.column_has_ink(self, x: Int, top: Int, bottom: Int) -> Bool {
  any y in top..bottom { @is_ink(x, y) }
}

// Lays one word of each row, from `top` up to `bottom`, over the others.
inline fn Bitmap.merged_word(self, index: Int, top: Int, bottom: Int) -> u64 {
  claim every offset in 0..64 {
    pixel(result, offset) == @column_has_ink(64 * index + offset, top, bottom)
  }

  var ink = u64(0)
  for y in max(top, 0)..min(bottom, @height) {
    invariant every offset in 0..64 {
      pixel(ink, offset) == @column_has_ink(64 * index + offset, top, y)
    }

    word = @word(index, y)
    proof pixels_of_both(ink, word)
    ink |= word
  }

  ink
}

inline fn word_columns(word: u64) -> Span {
  require word != 0
  claim pixel(word, result.start) and pixel(word, result.end - 1) by bits
  claim every x in 0..64 {
    if pixel(word, x) { result.start <= x < result.end }
  } by bits

  Span { start: word.leading_zeros(), end: word_size - word.trailing_zeros() }
}

proof fn pixels_of_both(first: u64, second: u64) {
  claim every x in 0..64 {
    pixel(first | second, x) == (pixel(first, x) or pixel(second, x))
  } by bits

  claim every x in 0..64 {
    pixel(first & second, x) == (pixel(first, x) and pixel(second, x))
  } by bits
}

pub inline fn Bitmap.is_blank_row(self, y: Int) -> Bool {
  claim result == every x: Int { not @is_ink(x, y) }

  if y < 0 or y >= @height { return true }
  for index in 0..@words_per_row {
    word = @word(index, y)
    if word != 0 {
      prove @is_ink(64 * index + word_columns(word).start, y)
      return false
    }
  }

  true
}

// Appends row y as bytes of eight pixels, the leftmost in the highest bit.
pub fn Bitmap.put_row(self, y: Int, edit out: List<u8>) {
  size = @width.ceil_div(8)
  for index in 0..@words_per_row {
    out.extend(@word(index, y).be_bytes()[..min(8, size - 8 * index)])
  }
}

// Returns a word whose first `count` pixels are ink, or all 64 of them if that's more.
pub inline fn first_pixels(count: Size) -> u64 {
  claim every x in 0..64 { pixel(result, x) == (x < count) } by bits

  if count >= word_size { u64.max_value() } else { ~(u64.max_value() >> count) }
}

inline fn pixels_between(start: Size, end: Size) -> u64 {
  claim every x in 0..64 { pixel(result, x) == (start <= x < end) } by bits

  first_pixels(end) & ~first_pixels(start)
}

// Returns the 64 pixels that start `offset` pixels into two words that lie side by side.
inline fn join_words(left: u64, right: u64, offset: Int) -> u64 {
  require 0 <= offset <= word_size
  claim every x in 0..64 {
    pixel(result, x)
      == if x + offset < 64 { pixel(left, x + offset) } else { pixel(right, x + offset - 64) }
  } by bits

  match offset {
    0 => left
    64 => right
    else => (left <<% offset) | (right >> (word_size - offset))
  }
}

// Whether a word has ink at its pixel x, counting from the left.
pub spec fn pixel(word: u64, x: Int) -> Bool { 0 <= x < 64 and ((word >> (63 - x)) & 1) == 1 }
