// Gives a styled font a name and properties of its own, so that programs can tell it from the
// regular one. They follow the X Logical Font Description (XLFD).
import ./face { Face }
import ./font { Font }

// The properties that are also fields of a name such as
// -Example-Kupu-Medium-R-Normal--13-130-72-72-P-54-ISO10646-1, and where they are in it.
table Field     | property: Str    | position: Int {
  weight        | "WEIGHT_NAME"    | 3
  slant         | "SLANT"          | 4
  added_style   | "ADD_STYLE_NAME" | 6
  spacing       | "SPACING"        | 11
  average_width | "AVERAGE_WIDTH"  | 12
}

const field_count = 14

// These would still describe the regular font, and none of them is required.
const stale_properties = [
  "FONT", "FONT_NAME", "FACE_NAME", "FULL_NAME", "WEIGHT", "RELATIVE_WEIGHT", "ITALIC_ANGLE",
  "QUAD_WIDTH", "FIGURE_WIDTH", "NORM_SPACE", "MIN_SPACE", "MAX_SPACE", "END_SPACE",
]

pub fn rename(edit font: Font, face: Face) {
  claim font.glyphs == old font.glyphs

  font.properties.retain((name, _) => not stale_properties.any(stale => stale == name))
  if not is_xlfd(font.name) { font.name.extend("-{face.name}") }
  match face {
    :regular => {}
    :bold => set(edit font, :weight, "Bold")
    :slanted => set(edit font, :slant, "O")  // for oblique
    :underlined => set(edit font, :added_style, "Underlined")
  }

  // A style adds width only where it's needed, so even a monospaced font becomes proportional.
  set(edit font, :spacing, "P")
  total_width = font.glyphs.sum(glyph => glyph.drawing.advance.abs())
  count = max(font.glyphs.size, 1)

  // in tenths of a pixel
  set(edit font, :average_width, "{(10 * total_width + count / 2) / count}")
}

fn is_xlfd(name: [u8]) -> Bool {
  name.starts_with("-") and name.count(byte => byte == '-') == field_count
}

fn set(edit font: Font, field: Field, value: Str) {
  quote = if field is :average_width { "" } else { "\"" }
  font.properties[field.property.bytes] = concat([quote, value, quote])
  if not is_xlfd(font.name) { return }
  var fields = font.name.split('-').map(part => copy part)
  fields[field.position] = value.bytes
  font.name = fields.join("-")
}
