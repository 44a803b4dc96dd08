// The four faces of a typeface, and the font that each is set in.
import ./font { Font }
import ./safety { Reason }

pub table Face | is_styled: Bool {
  regular      | false
  bold         | true
  slanted      | true
  underlined   | true
}

pub data FaceFont {
  face: Face,
  font: Font,               // with the regular font's glyphs, in the same order
  refusals: List<Reason?>,  // for each glyph, why it couldn't be styled safely, if it couldn't
} where refusals.size == font.glyphs.size

// The font of each face.
pub data Family { fonts: List<FaceFont> }
  where fonts.size == Face.all.size and every index, member in fonts {
    member.face == Face.all[index] and member.font.glyphs.size == fonts[0].font.glyphs.size
  }

pub fn Family.in_face(self, face: Face) -> read FaceFont { @fonts[Int(face)] }
