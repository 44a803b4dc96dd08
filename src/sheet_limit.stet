// How large the proof sheet may be.
import ./drawing { Drawing }

pub const max_pixels = 4_000_000_000  // once it's zoomed

pub data TooLarge {}

// Counts the pixels of a face's glyphs as they're styled. The sheet shows them all, so this can
// refuse it early, where the glyphs would otherwise fill the memory before it was laid out.
pub type Tally { pixel_count: Int }

pub fn Tally.new() -> Tally { Tally { pixel_count: 0 } }

pub fn Tally.add(edit self, drawing: Drawing) fails TooLarge {
  @pixel_count += drawing.pixels.width * drawing.pixels.height
  if @pixel_count > max_pixels { fail TooLarge {} }
}
