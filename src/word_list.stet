// Reads the dictionary's words, and which faces each is set in.
import ./face { Face }

pub data Word { line_number: Int, spelling: Text }

pub type WordList { by_face: [List<Word>; 4] }

pub fn WordList.empty() -> WordList { WordList { by_face: [[], [], [], []] } }

// Each of a face's words once, in the order that they first came.
pub fn WordList.words(self, face: Face) -> [Word] { @by_face[Int(face)] }

pub table Mistake | message: Str {
  not_utf8        | "the line isn't UTF-8"
  unknown_face    | "expected regular, bold, slanted or underlined before the first tab"
}

pub data BadLine { line_number: Int, mistake: Mistake }

const separators = ascii_set(" \t")

pub fn read_list(file: [u8]) -> WordList fails BadLine {
  var list = WordList.empty(), seen = Set<(Face, Text)>(), line_number = 0
  var rest = file.strip_prefix("\u{feff}") else file
  while not rest.is_empty() {
    (line, after) = rest.cut('\n')
    rest = after else []
    line_number += 1
    (only_face, text) = split_line(line) catch mistake { fail BadLine { line_number, mistake } }
    for spelling in text.split_in(separators) {
      if spelling.is_empty() { continue }
      for face in Face.all {
        if (only_face else face) == face and seen.add((face, spelling)) {
          list.by_face[Int(face)].push(Word { line_number, spelling })
        }
      }
    }
  }

  list
}

// Returns the face that a line names, if any, and the part that has its words.
fn split_line(line: [u8]) -> (Face?, Str) {
  text = line.utf8()?.trim_suffix("\r") else fail Mistake.not_utf8
  (name, some(words)) = text.cut('\t') else return (none, text)
  if text.trim_chars(separators).is_empty() { return (none, "") }
  (Face.from_name(name) else fail Mistake.unknown_face, words)
}
