// What the command does with and without --borrow.
import server/scenarios { CommandResult, run_command, write_file }
import ./bdf_writer
import ./drawing { Drawing }
import ./face { Face }
import ./font { Glyph }
import ./main { expect_printed, output_names, saved, with_tool }
import ./pictures { example_with, letter, noisy_font, picture, with_glyph }

test "accented letters borrow their plain letters" with scenarios {
  expect_printed(example_with(" acefinpt"), "piñata café\n", "--borrow", 0, """
    borrowed: 2
      U+00E9 from U+0065
      U+00F1 from U+006E
    bold: 11 styled, 0 unchanged
    slanted: 11 styled, 0 unchanged
    underlined: 11 styled, 0 unchanged
    regular words: 2 fine, 0 reported, 9 glyphs packed
    bold words: 2 fine, 0 reported, 9 glyphs packed
    slanted words: 2 fine, 0 reported, 9 glyphs packed
    underlined words: 2 fine, 0 reported, 9 glyphs packed
    """)
}

test "curly quotes borrow straight ones" with scenarios {
  var font = with_glyph(example_with(" aiks"), '"', letter("#.# #.# #.#", 5))
  font = with_glyph(font, '\'', letter("# # #", 5))
  expect_printed(font, "regular\t“kai”\n \t \nslanted\t‘kai’ kai’s\n", "--borrow", 0, """
    borrowed: 4
      U+2018 from U+0027
      U+2019 from U+0027
      U+201C from U+0022
      U+201D from U+0022
    bold: 11 styled, 0 unchanged
    slanted: 11 styled, 0 unchanged
    underlined: 11 styled, 0 unchanged
    regular words: 1 fine, 0 reported, 6 glyphs packed
    slanted words: 2 fine, 0 reported, 7 glyphs packed
    """)
}

test "a character that the font has is drawn from its own glyph" with scenarios {
  wide = Drawing(8, 1, 0, picture("...#. ..#.. ..... .###. #...# ##### #.... #...# .###."))
  font = with_glyph(example_with(" acef"), 'é', wide)
  expect_printed(font, "regular\tcafé cafe\n", "--borrow --width 22", 3, """
    borrowed: 0
    bold: 6 styled, 0 unchanged
    slanted: 6 styled, 0 unchanged
    underlined: 6 styled, 0 unchanged
    regular words: 1 fine, 1 reported, 6 glyphs packed
      line 1, café: 24 pixels wide
    """)
}

test "a character that can't borrow is reported under its own code" with scenarios {
  font = with_glyph(example_with(" aeikot"), '=', letter("#### .... ####", 2))
  expect_printed(font, "regular\tñ tø a≠e te\u{301} ‘kai’ Éte\nregular\tïñ\n", "--borrow", 3, """
    borrowed: 1
      U+00EF from U+0069
    bold: 9 styled, 0 unchanged
    slanted: 9 styled, 0 unchanged
    underlined: 9 styled, 0 unchanged
    regular words: 0 fine, 7 reported, 7 glyphs packed
      line 1, ñ: no glyph for U+00F1
      line 1, tø: no glyph for U+00F8
      line 1, a≠e: no glyph for U+2260
      line 1, te\u{301}: no glyph for U+0301
      line 1, ‘kai’: no glyph for U+2018
      line 1, Éte: no glyph for U+00C9
      line 2, ïñ: no glyph for U+00F1
    """)
}

test "nothing is borrowed without --borrow" with scenarios {
  expect_printed(example_with(" acefinpt"), "regular\tpiñata café\n", "", 3, """
    bold: 9 styled, 0 unchanged
    slanted: 9 styled, 0 unchanged
    underlined: 9 styled, 0 unchanged
    regular words: 0 fine, 2 reported, 7 glyphs packed
      line 1, piñata: no glyph for U+00F1
      line 1, café: no glyph for U+00E9
    """)
}

test "a long vowel is never drawn as a short one" with scenarios {
  expect_printed(example_with(" ak"), "bold\tkākā kàkà\n", "--borrow", 3, """
    borrowed: 1
      U+00E0 from U+0061
    bold: 4 styled, 0 unchanged
    slanted: 4 styled, 0 unchanged
    underlined: 4 styled, 0 unchanged
    bold words: 1 fine, 1 reported, 3 glyphs packed
      line 1, kākā: no glyph for U+0101
    """)
}

test "a letter with a macron and another mark doesn't borrow either" with scenarios {
  expect_printed(example_with(" aku"), "bold\tkākā kàkà\nregular\tkǖ\n", "--borrow", 3, """
    borrowed: 1
      U+00E0 from U+0061
    bold: 5 styled, 0 unchanged
    slanted: 5 styled, 0 unchanged
    underlined: 5 styled, 0 unchanged
    regular words: 0 fine, 1 reported, 2 glyphs packed
      line 2, kǖ: no glyph for U+01D6
    bold words: 1 fine, 1 reported, 3 glyphs packed
      line 1, kākā: no glyph for U+0101
    """)
}

test "a borrowed glyph is measured like any other" with scenarios {
  expect_printed(example_with(" EVeilmt"), "bold\tViệt Émile\n", "--borrow --width 27", 3, """
    borrowed: 2
      U+00C9 from U+0045
      U+1EC7 from U+0065
    bold: 10 styled, 0 unchanged
    slanted: 10 styled, 0 unchanged
    underlined: 10 styled, 0 unchanged
    bold words: 1 fine, 1 reported, 9 glyphs packed
      line 1, Émile: 30 pixels wide
    """)
}

test "a borrowed glyph that can't be styled is listed like any other" with scenarios {
  var font = example_with(" as")
  backward = Drawing(-1, 0, 5, picture("# # #"))
  font.glyphs.push(Glyph { name: "quotesingle", code: 0x27, drawing: backward })
  expect_printed(font, "bold\ta’s\n", "--borrow", 3, """
    borrowed: 1
      U+2019 from U+0027
    bold: 3 styled, 2 unchanged
      U+0027 quotesingle: it moves the pen to the left
      U+2019 uni2019: it moves the pen to the left
    slanted: 3 styled, 2 unchanged
      U+0027 quotesingle: it moves the pen to the left
      U+2019 uni2019: it moves the pen to the left
    underlined: 3 styled, 2 unchanged
      U+0027 quotesingle: it moves the pen to the left
      U+2019 uni2019: it moves the pen to the left
    bold words: 0 fine, 1 reported, 4 glyphs packed
      line 1, a’s: U+2019 is unchanged
    """)
}

test "a word is reported if a letter draws nothing, and that letter doesn't borrow" with scenarios {
  font = with_glyph(example_with(" acef"), 'é', Drawing.blank(6))
  expect_printed(font, "café cafe\n", "--borrow", 3, """
    borrowed: 0
    bold: 6 styled, 0 unchanged
    slanted: 6 styled, 0 unchanged
    underlined: 6 styled, 0 unchanged
    regular words: 1 fine, 1 reported, 6 glyphs packed
      line 1, café: U+00E9 is blank
    bold words: 1 fine, 1 reported, 6 glyphs packed
      line 1, café: U+00E9 is blank
    slanted words: 1 fine, 1 reported, 6 glyphs packed
      line 1, café: U+00E9 is blank
    underlined words: 1 fine, 1 reported, 6 glyphs packed
      line 1, café: U+00E9 is blank
    """)
}

test "a letter that borrows a blank glyph is blank too" with scenarios {
  font = with_glyph(example_with(" acf"), 'e', Drawing.blank(6))
  expect_printed(font, "underlined\tcafé\n", "--borrow", 3, """
    borrowed: 1
      U+00E9 from U+0065
    bold: 6 styled, 0 unchanged
    slanted: 6 styled, 0 unchanged
    underlined: 6 styled, 0 unchanged
    underlined words: 0 fine, 1 reported, 5 glyphs packed
      line 1, café: U+00E9 is blank
    """)
}

// In rising order of code. With so few, a font repeats some and lacks others.
table Sample       | character: Char | lender: Char? {
  apostrophe       | '\''            | none
  short_a          | 'a'             | none
  short_e          | 'e'             | none
  a_umlaut         | 'ä'             | 'a'
  e_acute          | 'é'             | 'e'
  long_a           | 'ā'             | none
  macron           | '\u{304}'       | none
  e_with_two_marks | 'ệ'             | 'e'
  closing_quote    | '’'             | '\''
}

test "all comes out as though the font had ended with the copies" (
  coded: List<Sample?>,
  lines: List<(Face, List<Sample>)>,
  seed: u32,
) with scenarios {
  own = noisy_font(coded.map(slot => slot.map(sample => u32(Int(sample.character)))), seed)
  var longer = copy own, listing = ""
  for sample in Sample.all {
    lender = sample.lender else continue
    first = own.glyphs.first_where(glyph => glyph.is_for(lender)) else continue
    if coded.has(sample) or not lines.any(line => line.1.has(sample)) { continue }
    code = u32(Int(sample.character))
    digits = code.hex(4).upper_ascii()
    longer.glyphs.push(Glyph { name: "uni{digits}".bytes, code, drawing: first.drawing })
    listing.add("  U+{digits} from U+{Int(lender).hex(4).upper_ascii()}\n")
  }

  list = lines.map(((face, word)) => {
    "{face.name}\t{word.map(sample => "{sample.character}").join("")}\n"
  })

  with_tool(() => {
    write_file("own.bdf", bdf_writer.write_font(own))
    write_file("longer.bdf", bdf_writer.write_font(longer))
    write_file("words.txt", list.join(""))
    options = "--words words.txt --width 30 --zoom 1 --text 'äé ệ’'"
    expected = run_command("longer.bdf expected {options}")
    stdout = "borrowed: {longer.glyphs.size - own.glyphs.size}\n{listing}{expected.stdout}"
    expect run_command("own.bdf out {options} --borrow") == CommandResult { ..expected, stdout }
    for name in output_names.words() { expect saved("out/{name}") == saved("expected/{name}") }
  })
}
