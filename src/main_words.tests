// What the command packs for a word list, and which words it reports.
import server/scenarios { CommandResult, run_command, write_file }
import ./bdf_reader { read_font }
import ./bdf_writer
import ./drawing { Drawing }
import ./main { expect_printed, saved, with_tool }
import ./packed
import ./pictures { example_file, example_with, letter, only, picture, with_glyph }

test "a face that's given words packs only what they need, and all else stays whole"
    with scenarios {
  with_tool(() => {
    write_file("words.txt", "regular\tkea\nslanted\tkākā\nunderlined\t\n")
    expect run_command("kupu.bdf whole").exit_code == 0
    expect run_command("kupu.bdf cut --words words.txt").exit_code == 0
    expect saved("cut/regular.pkf") == packed.write_font(only(" kea", read_font(example_file)))
    expect saved("cut/slanted.pkf")
      == packed.write_font(only(" kā", read_font(saved("whole/slanted.bdf"))))
    for name in "bold.pkf underlined.pkf bold.bdf slanted.bdf underlined.bdf proof.png".words() {
      expect saved("cut/{name}") == saved("whole/{name}")
    }
  })
}

test "a line with no tab gives its words to every face" with scenarios {
  expect_printed(example_with(" aekpuāī"), "kaka\nkākā\nkaka kī\n", "", 0, """
    bold: 8 styled, 0 unchanged
    slanted: 8 styled, 0 unchanged
    underlined: 8 styled, 0 unchanged
    regular words: 3 fine, 0 reported, 5 glyphs packed
    bold words: 3 fine, 0 reported, 5 glyphs packed
    slanted words: 3 fine, 0 reported, 5 glyphs packed
    underlined words: 3 fine, 0 reported, 5 glyphs packed
    """)
}

test "words that lack glyphs are reported, and the rest of their glyphs are packed" with scenarios {
  list = "\u{feff}bold\tkākā\r\n\r\nslanted\tĀe,  he\tkākā \r\nbold\tkākā kupu\r\n"
    + "slanted\the kōtī\r\nunderlined\t\r\nbold\tkeke"
  expect_printed(example_with(" aekptuĀāī"), list, "", 3, """
    bold: 10 styled, 0 unchanged
    slanted: 10 styled, 0 unchanged
    underlined: 10 styled, 0 unchanged
    bold words: 3 fine, 0 reported, 6 glyphs packed
    slanted words: 1 fine, 3 reported, 7 glyphs packed
      line 3, Āe,: no glyph for U+002C
      line 3, he: no glyph for U+0068
      line 5, kōtī: no glyph for U+014D
    """)
}

test "a word's width is measured in each face" with scenarios {
  expect_printed(example_with("aekpuā"), "kea\nkupu\nkākā\n", "--width 22", 3, """
    bold: 6 styled, 0 unchanged
    slanted: 6 styled, 0 unchanged
    underlined: 6 styled, 0 unchanged
    regular words: 2 fine, 1 reported, 6 glyphs packed
      line 2, kupu: 23 pixels wide
    bold words: 1 fine, 2 reported, 6 glyphs packed
      line 2, kupu: 30 pixels wide
      line 3, kākā: 28 pixels wide
    slanted words: 1 fine, 2 reported, 6 glyphs packed
      line 2, kupu: 26 pixels wide
      line 3, kākā: 24 pixels wide
    underlined words: 2 fine, 1 reported, 6 glyphs packed
      line 2, kupu: 24 pixels wide
    """)
}

test "words are measured at the weight and slant that were asked for" with scenarios {
  options = "--weight 2 --slant 3 --text kākā --zoom 1 --width 22"
  stdout = """
    bold: 6 styled, 0 unchanged
    slanted: 6 styled, 0 unchanged
    underlined: 6 styled, 0 unchanged
    regular words: 1 fine, 0 reported, 3 glyphs packed
    bold words: 1 fine, 1 reported, 4 glyphs packed
      line 1, kākā: 34 pixels wide
    slanted words: 0 fine, 1 reported, 3 glyphs packed
      line 1, kākā: 28 pixels wide
    underlined words: 1 fine, 1 reported, 5 glyphs packed
      line 3, papa: 26 pixels wide

    """

  with_tool(() => {
    write_file("font.bdf", bdf_writer.write_font(example_with(" akpuā")))
    write_file("words.txt", "kākā\nbold\tka\nunderlined\tpapa\n")
    expect run_command("font.bdf out --words words.txt {options}")
      == CommandResult { exit_code: 3, stdout }
  })
}

test "a code that follows -1 counts if it's first, and what follows ENDFONT is ignored"
    with scenarios {
  var font = example_with(" ak")
  font.glyphs.insert(1, font.glyphs[1])
  font.glyphs[1].name = "wide_a"
  font.glyphs[1].drawing.advance = 9
  file = bdf_writer.write_font(font).replace("wide_a\nENCODING 97", "wide_a\nENCODING -1 97")
  stdout = """
    bold: 4 styled, 0 unchanged
    slanted: 4 styled, 0 unchanged
    underlined: 4 styled, 0 unchanged
    regular words: 0 fine, 1 reported, 3 glyphs packed
      line 1, ka: 14 pixels wide

    """

  with_tool(() => {
    write_file("font.bdf", concat([file, "STARTCHAR stray\nthis is not BDF\n"]))
    write_file("words.txt", "regular\tka\n")
    expect run_command("font.bdf out --words words.txt --width 11")
      == CommandResult { exit_code: 3, stdout }
  })
}

test "a word's problems come in order" with scenarios {
  cramped = letter(".###. .###. ....# .#### #...# #...# .####")
  font = with_glyph(example_with(" ak"), 'ā', cramped)
  expect_printed(font, "ka\nkākā\n", "--width 22", 3, """
    bold: 3 styled, 1 unchanged
      U+0101 ā: the regular glyph has no macron above it with a blank row between
    slanted: 3 styled, 1 unchanged
      U+0101 ā: the regular glyph has no macron above it with a blank row between
    underlined: 3 styled, 1 unchanged
      U+0101 ā: the regular glyph has no macron above it with a blank row between
    regular words: 1 fine, 1 reported, 4 glyphs packed
      line 2, kākā: a macron isn't clear
    bold words: 1 fine, 1 reported, 4 glyphs packed
      line 2, kākā: U+0101 is unchanged; a macron isn't clear; 26 pixels wide
    slanted words: 1 fine, 1 reported, 4 glyphs packed
      line 2, kākā: U+0101 is unchanged; a macron isn't clear
    underlined words: 1 fine, 1 reported, 4 glyphs packed
      line 2, kākā: U+0101 is unchanged; a macron isn't clear
    """)
}

test "a blank character is a word's first problem, unless it lacks a glyph" with scenarios {
  var font = example_with(" aek")
  for (character, advance) in [(',', 3), ('\u{a0}', 3), ('ā', 6), ('\u{200d}', 0)] {
    font = with_glyph(font, character, Drawing.blank(advance))
  }

  expect_printed(font, "bold\tka\u{a0}ke ka\u{200d}ke\nbold\tka, kā,\nbold\tkā,t\n", "", 3, """
    bold: 7 styled, 1 unchanged
      U+0101 ā: the regular glyph has no macron above it with a blank row between
    slanted: 7 styled, 1 unchanged
      U+0101 ā: the regular glyph has no macron above it with a blank row between
    underlined: 7 styled, 1 unchanged
      U+0101 ā: the regular glyph has no macron above it with a blank row between
    bold words: 2 fine, 3 reported, 8 glyphs packed
      line 2, ka,: U+002C is blank
      line 2, kā,: U+0101 is blank; U+0101 is unchanged; a macron isn't clear
      line 3, kā,t: no glyph for U+0074
    """)
}

test "a macron that hangs back can touch the letter before, and widens its word" with scenarios {
  hanging = Drawing(2, -1, 0, picture("### ... .#. .#. .#. .#. .#. .#."))
  font = with_glyph(example_with(" Tak"), 'ī', hanging)
  expect_printed(font, "regular\tTīka kīa\nregular\tīa\n", "--width 8", 3, """
    bold: 5 styled, 0 unchanged
    slanted: 5 styled, 0 unchanged
    underlined: 5 styled, 0 unchanged
    regular words: 0 fine, 3 reported, 5 glyphs packed
      line 1, Tīka: a macron isn't clear; 19 pixels wide
      line 1, kīa: 13 pixels wide
      line 2, īa: 9 pixels wide
    """)
}

test "a combining macron has to be clear above a vowel" with scenarios {
  list = "bold\tka\u{304}ka\u{304} ki\u{304}\nbold\tA\u{304}e k\u{304}a\n"
    + "underlined\tke\u{304} \u{304}a\n"
  expect_printed(example_with(" Aaeik\u{304}"), list, "", 3, """
    bold: 7 styled, 0 unchanged
    slanted: 7 styled, 0 unchanged
    underlined: 7 styled, 0 unchanged
    bold words: 1 fine, 3 reported, 7 glyphs packed
      line 1, ki\u{304}: a macron isn't clear
      line 2, A\u{304}e: a macron isn't clear
      line 2, k\u{304}a: a macron isn't clear
    underlined words: 1 fine, 1 reported, 5 glyphs packed
      line 3, \u{304}a: a macron isn't clear
    """)
}

test "a combining macron of one pixel isn't clear in any face" with scenarios {
  font = with_glyph(example_with(" akā"), '\u{304}', Drawing(0, -4, 7, picture("#")))
  expect_printed(font, "ka\u{304}ka\u{304} kākā\n", "", 3, """
    bold: 5 styled, 0 unchanged
    slanted: 5 styled, 0 unchanged
    underlined: 5 styled, 0 unchanged
    regular words: 1 fine, 1 reported, 5 glyphs packed
      line 1, ka\u{304}ka\u{304}: a macron isn't clear
    bold words: 1 fine, 1 reported, 5 glyphs packed
      line 1, ka\u{304}ka\u{304}: a macron isn't clear
    slanted words: 1 fine, 1 reported, 5 glyphs packed
      line 1, ka\u{304}ka\u{304}: a macron isn't clear
    underlined words: 1 fine, 1 reported, 5 glyphs packed
      line 1, ka\u{304}ka\u{304}: a macron isn't clear
    """)
}

test "a combining macron of two pixels is clear in every face" with scenarios {
  font = with_glyph(example_with(" ak"), '\u{304}', Drawing(0, -4, 7, picture("##")))
  expect_printed(font, "ka\u{304}ka\u{304}\n", "", 0, """
    bold: 4 styled, 0 unchanged
    slanted: 4 styled, 0 unchanged
    underlined: 4 styled, 0 unchanged
    regular words: 1 fine, 0 reported, 4 glyphs packed
    bold words: 1 fine, 0 reported, 4 glyphs packed
    slanted words: 1 fine, 0 reported, 4 glyphs packed
    underlined words: 1 fine, 0 reported, 4 glyphs packed
    """)
}
