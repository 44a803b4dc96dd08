// A bitmap font, with what its BDF file says about it.
import ./drawing { Drawing }

// Programs that read BDF hold each size and position in 16 bits.
pub type Metric = Int where -32768 <= it <= 32767
pub type Extent = Metric where it >= 0
pub type Scale = Int where 1 <= it <= 32767

// Names, comments and properties are bytes, since older fonts write them in Latin-1.
pub data Font {
  name: List<u8>,
  comments: List<List<u8>>,
  size: FontSize,
  ascent: Metric,
  descent: Metric,
  properties: Map<List<u8>, List<u8>>,  // all but the ascent and descent, with any quotes left on
  glyphs: List<Glyph>,
}

pub data FontSize { points: Scale, x_resolution: Scale, y_resolution: Scale }

pub data Glyph { name: List<u8>, code: u32?, drawing: Drawing }

// How many pixels a style adds to a stroke. A thicker underline couldn't fit in a font.
pub type Weight = Int where 1 <= it < max_reach

// Ink that's within this many pixels of the pen leaves the whole font's box small enough for a
// Metric.
const max_reach = 16383

pub fn fits_in_font(drawing: Drawing) -> Bool {
  Metric.of(drawing.advance) is not none
    and -max_reach <= min(drawing.left, drawing.bottom)
    and max(drawing.right(), drawing.top()) <= max_reach
}

// If several glyphs have the same code, the first is used.
pub fn Font.find(self, character: Char) -> Size? {
  @glyphs.find_where(glyph => glyph.is_for(character))
}

pub spec fn Font.drawing_for(self, character: Char) -> Drawing? {
  @glyphs[try @find(character)].drawing
}

pub fn Glyph.is_for(self, character: Char) -> Bool { @code == code_of(character) }

pub fn code_of(character: Char) -> u32 { u32(Int(character)) }

// Each code in rising order, with the position of its first glyph.
pub fn Font.coded_glyphs(self) -> List<(u32, Size)> {
  var coded = List<(u32, Size)>()
  for index, glyph in @glyphs {
    if glyph.code is some(code) { coded.push((code, index)) }
  }

  coded.sort_by_int(entry => entry.0)
  coded.dedup_by(entry => entry.0)
  coded
}
