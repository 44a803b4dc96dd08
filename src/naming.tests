import ./bdf_reader { read_font }
import ./pictures { example_file }

fn renamed(name: Str, face: Face) -> Text {
  var font = Font { ..read_font(example_file), name: name.bytes, glyphs: [] }
  rename(edit font, face)
  font.name.utf8_lossy()
}

const fixed = "-Misc-Fixed-Medium-R-Normal--13-120-75-75-C-70-ISO10646-1"

test renamed {
  fixed, :bold       => "-Misc-Fixed-Bold-R-Normal--13-120-75-75-P-0-ISO10646-1"
  fixed, :slanted    => "-Misc-Fixed-Medium-O-Normal--13-120-75-75-P-0-ISO10646-1"
  fixed, :underlined => "-Misc-Fixed-Medium-R-Normal-Underlined-13-120-75-75-P-0-ISO10646-1"
  "tiny", :bold      => "tiny-bold"
}

test "the properties describe the new font" {
  var font = read_font(example_file.replace("FOUNDRY", "FACE_NAME"))
  font.glyphs = font.glyphs.filter(glyph => glyph.name == "a" or glyph.name == "space")
  rename(edit font, :bold)
  expect font.properties.get("WEIGHT_NAME") == `"Bold"`.bytes
  expect font.properties.get("AVERAGE_WIDTH") == "45".bytes
  expect font.properties.has("FAMILY_NAME") and not font.properties.has("FACE_NAME")
}
