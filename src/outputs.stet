// Says which files a run saves, and what each holds.
import ./bdf_writer
import ./face { FaceFont, Family }
import ./font { Font }
import ./packed
import ./subset { cut_down }
import ./word_list { Word, WordList }

pub data Output { name: Text, contents: List<u8> }

// Each face is packed. Only a styled one is written as BDF, since the user has the regular font.
pub fn outputs_for(family: Family, list: WordList, take proof_sheet: List<u8>) -> List<Output> {
  claim every face_font in family.fonts {
    FaceFont { face, font, .. } = face_font
    result.has(Output { name: "{face.name}.pkf", contents: pack(font, list.words(face)) })
      and if face.is_styled {
        result.has(Output { name: "{face.name}.bdf", contents: bdf_writer.write_font(font) })
      }
  }

  var outputs = List<Output>()
  for face_font in family.fonts {
    FaceFont { face, font, .. } = face_font
    if face.is_styled {
      outputs.push(Output { name: "{face.name}.bdf", contents: bdf_writer.write_font(font) })
    }

    outputs.push(Output { name: "{face.name}.pkf", contents: pack(font, list.words(face)) })
  }

  outputs.push(Output { name: "proof.png", contents: proof_sheet })
  outputs
}

// A face that's given no words keeps all of its glyphs.
pub fn pack(font: Font, words: [Word]) -> List<u8> {
  if words.is_empty() { packed.write_font(font) } else { packed.write_font(cut_down(font, words)) }
}
