fn words_in(file: Str, face: Face) -> Text {
  read_list(file).words(face).map(word => "{word.line_number}:{word.spelling}").join(" ")
}

test words_in {
  "", :bold                                         => ""
  "kia ora\nkoe", :regular                          => "1:kia 1:ora 2:koe"
  "\u{feff}bold\tkia\r\n\r\n \t \r\nora\r\n", :bold => "1:kia 4:ora"
  "bold\t kia\t\tora \n", :bold                     => "1:kia 1:ora"
  "bold\tkia\n", :slanted                           => ""
  "underlined\t\n", :underlined                     => ""
  "bold kia\n", :slanted                            => "1:bold 1:kia"
  "bold\tslanted\tkia\n", :bold                     => "1:slanted 1:kia"
  "Ae ae ae, ae", :bold                             => "1:Ae 1:ae 1:ae,"
  "ā a\u{304}", :bold                               => "1:ā 1:a\u{304}"
  "a\u{a0}b\u{c}c\rd\n\u{feff}e", :bold             => "1:a\u{a0}b\u{c}c\rd 2:\u{feff}e"
}

test "a word counts at the first line that gives it to each face" {
  file = "bold\tkia\nora kia\nslanted\tkia ora koe"
  expect words_in(file, :bold) == "1:kia 2:ora"
  expect words_in(file, :slanted) == "2:ora 2:kia 3:koe"
}

test "a line that names no known face is refused" {
  line = each("italic\tkia", "Bold\tkia", "bold \tkia", "\tkia", "kia ora\tkoe", "italic\t")
  expect read_list("kia\n\n{line}\n") fails BadLine { line_number: 3, mistake: :unknown_face }
}

test "the first bad line is named" {
  expect read_list(concat(["kia\r\nbold\tk", [0xe2], "\nitalic\tkia"])) fails BadLine {
    line_number: 2,
    mistake: :not_utf8,
  }

  expect read_list(concat(["italic\tkia\n", [0xff]])) fails BadLine {
    line_number: 1,
    mistake: :unknown_face,
  }
}

// With so few words, they repeat.
type FewWords = kia | ora | koe
data Entry { face: Face?, words: List<FewWords>, ends_in_crlf: Bool }

test "any list reads back as it was written" (entries: List<Entry>) {
  face = each(Face.all)
  var file = "", expected = List<Word>()
  for index, entry in entries {
    if entry.face is some(named) { file.add("{named.name}\t") }
    for word in entry.words {
      file.add("{word.name} ")
      is_given = entry.face is none or entry.face == face
      if is_given and expected.all(earlier => earlier.spelling != word.name) {
        expected.push(Word { line_number: index + 1, spelling: word.name })
      }
    }

    file.add(if entry.ends_in_crlf { "\r\n" } else { "\n" })
  }

  expect read_list(file).words(face) == expected
}
