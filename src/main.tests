// These tests run the real main on a simulated machine.
import server/scenarios {
  CommandResult, check_concurrent, read_file_bytes, run_command, write_file,
}
import ./drawing { Drawing }
import ./face { Face }
import ./font { Glyph }
import ./packed
import ./pictures { example_file, font_of, letter, noisy_font, picture, styled_faces }
import ./png
import ./style { Settings }

fn with_tool(scene: fn()) {
  scenarios.run(main, autostart: false, files: [("kupu.bdf", example_file)], scene)
}

fn saved(path: Str) -> List<u8> { read_file_bytes(path) else panic("{path} wasn't saved") }

test "the example font gets every style" with scenarios {
  with_tool(() => {
    expect run_command("kupu.bdf out/fonts") == CommandResult {
      stdout: "bold: 69 styled, 0 unchanged\nslanted: 69 styled, 0 unchanged\nunderlined: 69 styled, 0 unchanged\n",
    }

    family = derive_family(read_font(example_file), Settings {})
    for face in styled_faces {
      expected = family.in_face(face).font
      expect read_font(saved("out/fonts/{face.name}.bdf")) == expected
      expect saved("out/fonts/{face.name}.pkf") == packed.write_font(expected)
    }

    expect saved("out/fonts/regular.pkf") == packed.write_font(read_font(example_file))
  })
}

test "the options reach the fonts and the proof sheet" with scenarios {
  with_tool(() => {
    expect run_command("kupu.bdf out -w 2 -s 3 -z 1 -t 'kia ora'").exit_code == 0
    family = derive_family(read_font(example_file), Settings { weight: 2, rows_per_step: 3 })
    page = sheet.draw(family, [], sheet.Settings { text: "kia ora", zoom: 1 })
    expect saved("out/proof.png") == png.encode(page, 1)
  })
}

test "a vowel whose macron touches it is listed" with scenarios {
  with_tool(() => {
    write_file("cramped.bdf", example_file.replace("E0\n00\n", "E0\n40\n"))
    result = run_command("cramped.bdf out")
    expect result.exit_code == 0
    for face in styled_faces {
      expect result.stdout.contains("""
        {face.name}: 67 styled, 2 unchanged
          U+012A Imacron: the regular glyph has no macron above it with a blank row between
          U+012B imacron: the regular glyph has no macron above it with a blank row between
        """)
    }
  })
}

test "both underlined files leave a blank row above a listed letter's macron" with scenarios {
  touching = letter(".###. ..#.. .#.#. .#.#. ##### #...# #...#")
  with_tool(() => {
    regular = Font { ..font_of([('Ā', touching)]), ascent: 6, descent: 2 }
    write_file("font.bdf", bdf_writer.write_font(regular))
    listings = styled_faces.map(face => """
      {face.name}: 0 styled, 1 unchanged
        U+0100 Ā: the regular glyph has no macron above it with a blank row between

      """)

    expect run_command("font.bdf out") == CommandResult { stdout: listings.join("") }
    expect read_font(saved("out/underlined.bdf")).descent == 4
    expect saved("out/underlined.pkf").le16(6) == 4
  })
}

// With so few codes, they repeat. A glyph of noise seldom has the macron that ā needs.
const few_codes: List<u32?> = [none, 0x61, 0x101, 0x304]

test "a saved font has every glyph, and the ones that are listed are unchanged" (seed: u32)
    with scenarios {
  regular = noisy_font(List.filled_by(12, index => few_codes[index % 4]), seed)
  glyphs = regular.glyphs
  with_tool(() => {
    write_file("noise.bdf", bdf_writer.write_font(regular))
    result = run_command("noise.bdf out -z 1")
    expect result.exit_code == 0
    for face in styled_faces {
      listing = result.stdout.cut_text("{face.name}: ").1 else panic("{face.name} isn't reported")
      listed = listing.cut_text(" unchanged\n").1?.cut_text(" styled, ").0 else panic("no totals")
      styled = read_font(saved("out/{face.name}.bdf")).glyphs
      expect styled.map(glyph => (glyph.name, glyph.code))
        == glyphs.map(glyph => (glyph.name, glyph.code))
      for index, glyph in glyphs {
        is_listed = listed.contains("glyph{index}:")
        if is_listed { expect styled[index] == glyph }
        if glyph.drawing.advance < 0 { expect is_listed }
        if face is :bold and not glyph.drawing.is_blank() {
          expect is_listed == (styled[index] == glyph)
        }
      }
    }
  })
}

test "the regular font is never written over" with scenarios {
  name = each(output_names.words().list())
  (path, folder) = each(("{name}", "."), ("out/{name}", "out"))
  with_tool(() => {
    write_file(path, example_file)
    expect_refused("{path} {folder}", 2, "{name} would replace the regular font", folder)
  })
}

test "a font that's cut short or missing is refused" with scenarios {
  with_tool(() => {
    write_file("short.bdf", "STARTFONT 2.1\nFONT short\n")
    expect_refused("short.bdf out", 1, "short.bdf:2: the file ends before ENDFONT")
    expect_refused("lost.bdf out", 2, "lost.bdf: no such file or folder")
  })
}

// Expects a run to end with a message, and to leave each file that it would save as it was.
fn expect_refused(command: Str, exit_code: Int, message: Str, folder: Str = "out") {
  paths = output_names.words().map(name => "{folder}/{name}")
  before = paths.map(path => read_file_bytes(path))
  expect run_command(command) == CommandResult { exit_code, stderr: "macrons: {message}\n" }
  expect paths.map(path => read_file_bytes(path)) == before
}

test "a wrong option is refused" with scenarios {
  (options, message) = each(
    ("--weight 0", "--weight must be 1 to 16382"),
    ("--slant 2", "--slant must be 3 to 32767"),
    ("--words words.txt --width 0", "--width must be at least 1"),
    ("--words words.txt --width -1", "--width must be at least 1"),
    ("--width 22", "--width needs --words"),
    ("--borrow", "--borrow needs --words"),
  )

  with_tool(() => {
    write_file("words.txt", "kaka\n")
    expect_refused("kupu.bdf out {options}", 2, "{message} (see --help)")
  })
}

test "an option that's given twice is refused" with scenarios {
  (options, name) = each(
    ("--words heads.txt --words more.txt", "--words"),
    ("--words=heads.txt --zoom 1 --words heads.txt", "--words"),
    ("--words heads.txt --width 30 --width 40", "--width"),
    ("--words heads.txt --borrow --borrow", "--borrow"),
    ("-w 1 --weight 2", "--weight"),
    ("-s3 --slant 3", "--slant"),
    ("--text kia --text ora", "--text"),
    ("--zoom 1 --zoom 2", "--zoom"),
  )

  with_tool(() => {
    write_file("heads.txt", "bold\tkākā\n")
    write_file("more.txt", "bold\tpuku\n")
    expect_refused("kupu.bdf out {options}", 2, "{name} was given twice (see --help)")
  })
}

const too_large = "the proof sheet is too large at this zoom"

test "a zoom that makes the proof sheet too large is refused" with scenarios {
  (font, zoom) = (each("kupu.bdf", "small.bdf"), each(1000, 32767))
  with_tool(() => {
    write_file("small.bdf", bdf_writer.write_font(example_with(" akā")))
    expect_refused("{font} out --zoom {zoom}", 2, too_large)
  })
}

// Each of these sheets would take over 50 GB, so it has to be refused before it's drawn.
test "a proof sheet that's too large even at its own size is refused" with scenarios {
  (glyph_count, advance, options) = each(
    (2000, 0, "--text a"),
    (1, 400, "--text {"a".repeat(20_000)}"),
    (1, 400, "--text '{"a ".repeat(20_000)}'"),
    (1, 400, "--text a --words words.txt --width 1"),
  )

  high = Drawing(advance, 0, 16000, picture("#"))
  with_tool(() => {
    write_file("font.bdf", bdf_writer.write_font(font_of(List.filled(glyph_count, ('a', high)))))
    write_file("words.txt", "a".repeat(100_000))
    expect_refused("font.bdf out --zoom 1 {options}", 2, too_large)
  })
}

test "two runs at once leave whole files" with scenarios {
  with_tool(() => check_concurrent("kupu.bdf out", "kupu.bdf out"))
}

test "a vowel whose code follows -1 is still in each saved font" with scenarios {
  with_tool(() => {
    write_file("other.bdf", example_file.replace("ENCODING 257", "ENCODING -1 257"))
    expect run_command("other.bdf out").exit_code == 0
    for face in styled_faces {
      expect read_font(saved("out/{face.name}.bdf")).find('ā') is not none
    }
  })
}

// A font with only the glyphs of some characters.
fn only(characters: Str, font: Font) -> Font {
  Font {
    ..font,
    glyphs: font.glyphs.filter(glyph => characters.char_list().any(c => glyph.is_for(c))),
  }
}

test "a face that's given words packs only what they need, and all else stays whole"
    with scenarios {
  with_tool(() => {
    write_file("words.txt", "regular\tkea\nslanted\tkākā\nunderlined\t\n")
    expect run_command("kupu.bdf whole").exit_code == 0
    expect run_command("kupu.bdf cut --words words.txt").exit_code == 0
    expect saved("cut/regular.pkf") == packed.write_font(only(" kea", read_font(example_file)))
    expect saved("cut/slanted.pkf")
      == packed.write_font(only(" kā", read_font(saved("whole/slanted.bdf"))))
    for name in "bold.pkf underlined.pkf bold.bdf slanted.bdf underlined.bdf proof.png".words() {
      expect saved("cut/{name}") == saved("whole/{name}")
    }
  })
}

const output_names =
  "regular.pkf bold.bdf bold.pkf slanted.bdf slanted.pkf underlined.bdf underlined.pkf proof.png"

test "the word list is never written over" with scenarios {
  name = each(output_names.words().list())
  with_tool(() => {
    write_file("out/{name}", "kaka\n")
    expect_refused("kupu.bdf out --words out/{name}", 2, "{name} would replace the word list")
  })
}

test "a word list that's damaged or missing is refused" with scenarios {
  command = "kupu.bdf out --words words.txt"
  unknown_face = "expected regular, bold, slanted or underlined before the first tab"
  with_tool(() => {
    expect_refused(command, 2, "words.txt: no such file or folder")
    write_file("words.txt", "bold\tkaka\nitalic\tkaka\n")
    expect_refused(command, 1, "words.txt:2: {unknown_face}")
    write_file("words.txt", concat(["kaka\n\nk", [0xe4], "ka\n"]))
    expect_refused(command, 1, "words.txt:3: the line isn't UTF-8")
  })
}

fn example_with(characters: Str) -> Font { only(characters, read_font(example_file)) }

test "a line with no tab gives its words to every face" with scenarios {
  expect_printed(example_with(" aekpuāī"), "kaka\nkākā\nkaka kī\n", "", 0, """
    bold: 8 styled, 0 unchanged
    slanted: 8 styled, 0 unchanged
    underlined: 8 styled, 0 unchanged
    regular words: 3 fine, 0 reported, 5 glyphs packed
    bold words: 3 fine, 0 reported, 5 glyphs packed
    slanted words: 3 fine, 0 reported, 5 glyphs packed
    underlined words: 3 fine, 0 reported, 5 glyphs packed
    """)
}

test "words that lack glyphs are reported, and the rest of their glyphs are packed" with scenarios {
  list = "\u{feff}bold\tkākā\r\n\r\nslanted\tĀe,  he\tkākā \r\nbold\tkākā kupu\r\n"
    + "slanted\the kōtī\r\nunderlined\t\r\nbold\tkeke"
  expect_printed(example_with(" aekptuĀāī"), list, "", 3, """
    bold: 10 styled, 0 unchanged
    slanted: 10 styled, 0 unchanged
    underlined: 10 styled, 0 unchanged
    bold words: 3 fine, 0 reported, 6 glyphs packed
    slanted words: 1 fine, 3 reported, 7 glyphs packed
      line 3, Āe,: no glyph for U+002C
      line 3, he: no glyph for U+0068
      line 5, kōtī: no glyph for U+014D
    """)
}

test "a word's width is measured in each face" with scenarios {
  expect_printed(example_with("aekpuā"), "kea\nkupu\nkākā\n", "--width 22", 3, """
    bold: 6 styled, 0 unchanged
    slanted: 6 styled, 0 unchanged
    underlined: 6 styled, 0 unchanged
    regular words: 2 fine, 1 reported, 6 glyphs packed
      line 2, kupu: 23 pixels wide
    bold words: 1 fine, 2 reported, 6 glyphs packed
      line 2, kupu: 30 pixels wide
      line 3, kākā: 28 pixels wide
    slanted words: 1 fine, 2 reported, 6 glyphs packed
      line 2, kupu: 26 pixels wide
      line 3, kākā: 24 pixels wide
    underlined words: 2 fine, 1 reported, 6 glyphs packed
      line 2, kupu: 24 pixels wide
    """)
}

test "a combining macron has to be clear above a vowel" with scenarios {
  list = "bold\tka\u{304}ka\u{304} ki\u{304}\nbold\tA\u{304}e k\u{304}a\n"
    + "underlined\tke\u{304} \u{304}a\n"
  expect_printed(example_with(" Aaeik\u{304}"), list, "", 3, """
    bold: 7 styled, 0 unchanged
    slanted: 7 styled, 0 unchanged
    underlined: 7 styled, 0 unchanged
    bold words: 1 fine, 3 reported, 7 glyphs packed
      line 1, ki\u{304}: a macron isn't clear
      line 2, A\u{304}e: a macron isn't clear
      line 2, k\u{304}a: a macron isn't clear
    underlined words: 1 fine, 1 reported, 5 glyphs packed
      line 3, \u{304}a: a macron isn't clear
    """)
}

fn with_glyph(take font: Font, character: Char, drawing: Drawing) -> Font {
  font.glyphs.append(font_of([(character, drawing)]).glyphs)
  font
}

test "a word's problems come in order" with scenarios {
  cramped = letter(".###. .###. ....# .#### #...# #...# .####")
  font = with_glyph(example_with(" ak"), 'ā', cramped)
  expect_printed(font, "ka\nkākā\n", "--width 22", 3, """
    bold: 3 styled, 1 unchanged
      U+0101 ā: the regular glyph has no macron above it with a blank row between
    slanted: 3 styled, 1 unchanged
      U+0101 ā: the regular glyph has no macron above it with a blank row between
    underlined: 3 styled, 1 unchanged
      U+0101 ā: the regular glyph has no macron above it with a blank row between
    regular words: 1 fine, 1 reported, 4 glyphs packed
      line 2, kākā: a macron isn't clear
    bold words: 1 fine, 1 reported, 4 glyphs packed
      line 2, kākā: U+0101 is unchanged; a macron isn't clear; 26 pixels wide
    slanted words: 1 fine, 1 reported, 4 glyphs packed
      line 2, kākā: U+0101 is unchanged; a macron isn't clear
    underlined words: 1 fine, 1 reported, 4 glyphs packed
      line 2, kākā: U+0101 is unchanged; a macron isn't clear
    """)
}

test "a macron that hangs back can touch the letter before, and widens its word" with scenarios {
  hanging = Drawing(2, -1, 0, picture("### ... .#. .#. .#. .#. .#. .#."))
  font = with_glyph(example_with(" Tak"), 'ī', hanging)
  expect_printed(font, "regular\tTīka kīa\nregular\tīa\n", "--width 8", 3, """
    bold: 5 styled, 0 unchanged
    slanted: 5 styled, 0 unchanged
    underlined: 5 styled, 0 unchanged
    regular words: 0 fine, 3 reported, 5 glyphs packed
      line 1, Tīka: a macron isn't clear; 19 pixels wide
      line 1, kīa: 13 pixels wide
      line 2, īa: 9 pixels wide
    """)
}

// Runs the command on a font and a word list, and compares all that it prints.
fn expect_printed(font: Font, list: Str, options: Str, exit_code: Int, printed: Str) {
  with_tool(() => {
    write_file("font.bdf", bdf_writer.write_font(font))
    write_file("words.txt", list)
    expect run_command("font.bdf out --words words.txt {options}")
      == CommandResult { exit_code, stdout: "{printed}\n" }
    if options.contains("--borrow") { return }

    // Words that borrow nothing leave the styles alone, and only reported ones change the sheet.
    whole = run_command("font.bdf whole")
    expect whole.exit_code == 0 and printed.starts_with(whole.stdout)
    for face in styled_faces {
      expect saved("out/{face.name}.bdf") == saved("whole/{face.name}.bdf")
    }

    expect (saved("out/proof.png") == saved("whole/proof.png")) == (exit_code == 0)
  })
}

test "accented letters borrow their plain letters" with scenarios {
  expect_printed(example_with(" acefinpt"), "piñata café\n", "--borrow", 0, """
    borrowed: 2
      U+00E9 from U+0065
      U+00F1 from U+006E
    bold: 11 styled, 0 unchanged
    slanted: 11 styled, 0 unchanged
    underlined: 11 styled, 0 unchanged
    regular words: 2 fine, 0 reported, 9 glyphs packed
    bold words: 2 fine, 0 reported, 9 glyphs packed
    slanted words: 2 fine, 0 reported, 9 glyphs packed
    underlined words: 2 fine, 0 reported, 9 glyphs packed
    """)
}

test "curly quotes borrow straight ones" with scenarios {
  var font = with_glyph(example_with(" aiks"), '"', letter("#.# #.# #.#", 5))
  font = with_glyph(font, '\'', letter("# # #", 5))
  expect_printed(font, "regular\t“kai”\n \t \nslanted\t‘kai’ kai’s\n", "--borrow", 0, """
    borrowed: 4
      U+2018 from U+0027
      U+2019 from U+0027
      U+201C from U+0022
      U+201D from U+0022
    bold: 11 styled, 0 unchanged
    slanted: 11 styled, 0 unchanged
    underlined: 11 styled, 0 unchanged
    regular words: 1 fine, 0 reported, 6 glyphs packed
    slanted words: 2 fine, 0 reported, 7 glyphs packed
    """)
}

test "a character that the font has is drawn from its own glyph" with scenarios {
  wide = Drawing(8, 1, 0, picture("...#. ..#.. ..... .###. #...# ##### #.... #...# .###."))
  font = with_glyph(example_with(" acef"), 'é', wide)
  expect_printed(font, "regular\tcafé cafe\n", "--borrow --width 22", 3, """
    borrowed: 0
    bold: 6 styled, 0 unchanged
    slanted: 6 styled, 0 unchanged
    underlined: 6 styled, 0 unchanged
    regular words: 1 fine, 1 reported, 6 glyphs packed
      line 1, café: 24 pixels wide
    """)
}

test "a character that can't borrow is reported under its own code" with scenarios {
  font = with_glyph(example_with(" aeikot"), '=', letter("#### .... ####", 2))
  expect_printed(font, "regular\tñ tø a≠e te\u{301} ‘kai’ Éte\nregular\tïñ\n", "--borrow", 3, """
    borrowed: 1
      U+00EF from U+0069
    bold: 9 styled, 0 unchanged
    slanted: 9 styled, 0 unchanged
    underlined: 9 styled, 0 unchanged
    regular words: 0 fine, 7 reported, 7 glyphs packed
      line 1, ñ: no glyph for U+00F1
      line 1, tø: no glyph for U+00F8
      line 1, a≠e: no glyph for U+2260
      line 1, te\u{301}: no glyph for U+0301
      line 1, ‘kai’: no glyph for U+2018
      line 1, Éte: no glyph for U+00C9
      line 2, ïñ: no glyph for U+00F1
    """)
}

test "a borrowed glyph is measured like any other" with scenarios {
  expect_printed(example_with(" EVeilmt"), "bold\tViệt Émile\n", "--borrow --width 27", 3, """
    borrowed: 2
      U+00C9 from U+0045
      U+1EC7 from U+0065
    bold: 10 styled, 0 unchanged
    slanted: 10 styled, 0 unchanged
    underlined: 10 styled, 0 unchanged
    bold words: 1 fine, 1 reported, 9 glyphs packed
      line 1, Émile: 30 pixels wide
    """)
}

test "a borrowed glyph that can't be styled is listed like any other" with scenarios {
  var font = example_with(" as")
  backward = Drawing(-1, 0, 5, picture("# # #"))
  font.glyphs.push(Glyph { name: "quotesingle", code: 0x27, drawing: backward })
  expect_printed(font, "bold\ta’s\n", "--borrow", 3, """
    borrowed: 1
      U+2019 from U+0027
    bold: 3 styled, 2 unchanged
      U+0027 quotesingle: it moves the pen to the left
      U+2019 uni2019: it moves the pen to the left
    slanted: 3 styled, 2 unchanged
      U+0027 quotesingle: it moves the pen to the left
      U+2019 uni2019: it moves the pen to the left
    underlined: 3 styled, 2 unchanged
      U+0027 quotesingle: it moves the pen to the left
      U+2019 uni2019: it moves the pen to the left
    bold words: 0 fine, 1 reported, 4 glyphs packed
      line 1, a’s: U+2019 is unchanged
    """)
}

test "a long vowel is never drawn as a short one" with scenarios {
  expect_printed(example_with(" ak"), "bold\tkākā kàkà\n", "--borrow", 3, """
    borrowed: 1
      U+00E0 from U+0061
    bold: 4 styled, 0 unchanged
    slanted: 4 styled, 0 unchanged
    underlined: 4 styled, 0 unchanged
    bold words: 1 fine, 1 reported, 3 glyphs packed
      line 1, kākā: no glyph for U+0101
    """)
}

test "nothing is borrowed without --borrow" with scenarios {
  expect_printed(example_with(" acefinpt"), "regular\tpiñata café\n", "", 3, """
    bold: 9 styled, 0 unchanged
    slanted: 9 styled, 0 unchanged
    underlined: 9 styled, 0 unchanged
    regular words: 0 fine, 2 reported, 7 glyphs packed
      line 1, piñata: no glyph for U+00F1
      line 1, café: no glyph for U+00E9
    """)
}

test "a word is reported if a letter draws nothing, and that letter doesn't borrow" with scenarios {
  font = with_glyph(example_with(" acef"), 'é', Drawing.blank(6))
  expect_printed(font, "café cafe\n", "--borrow", 3, """
    borrowed: 0
    bold: 6 styled, 0 unchanged
    slanted: 6 styled, 0 unchanged
    underlined: 6 styled, 0 unchanged
    regular words: 1 fine, 1 reported, 6 glyphs packed
      line 1, café: U+00E9 is blank
    bold words: 1 fine, 1 reported, 6 glyphs packed
      line 1, café: U+00E9 is blank
    slanted words: 1 fine, 1 reported, 6 glyphs packed
      line 1, café: U+00E9 is blank
    underlined words: 1 fine, 1 reported, 6 glyphs packed
      line 1, café: U+00E9 is blank
    """)
}

test "a blank character is a word's first problem, unless it lacks a glyph" with scenarios {
  var font = example_with(" aek")
  for (character, advance) in [(',', 3), ('\u{a0}', 3), ('ā', 6), ('\u{200d}', 0)] {
    font = with_glyph(font, character, Drawing.blank(advance))
  }

  expect_printed(font, "bold\tka\u{a0}ke ka\u{200d}ke\nbold\tka, kā,\nbold\tkā,t\n", "", 3, """
    bold: 7 styled, 1 unchanged
      U+0101 ā: the regular glyph has no macron above it with a blank row between
    slanted: 7 styled, 1 unchanged
      U+0101 ā: the regular glyph has no macron above it with a blank row between
    underlined: 7 styled, 1 unchanged
      U+0101 ā: the regular glyph has no macron above it with a blank row between
    bold words: 2 fine, 3 reported, 8 glyphs packed
      line 2, ka,: U+002C is blank
      line 2, kā,: U+0101 is blank; U+0101 is unchanged; a macron isn't clear
      line 3, kā,t: no glyph for U+0074
    """)
}

test "a letter that borrows a blank glyph is blank too" with scenarios {
  font = with_glyph(example_with(" acf"), 'e', Drawing.blank(6))
  expect_printed(font, "underlined\tcafé\n", "--borrow", 3, """
    borrowed: 1
      U+00E9 from U+0065
    bold: 6 styled, 0 unchanged
    slanted: 6 styled, 0 unchanged
    underlined: 6 styled, 0 unchanged
    underlined words: 0 fine, 1 reported, 5 glyphs packed
      line 1, café: U+00E9 is blank
    """)
}

test "a combining macron of one pixel isn't clear in any face" with scenarios {
  font = with_glyph(example_with(" akā"), '\u{304}', Drawing(0, -4, 7, picture("#")))
  expect_printed(font, "ka\u{304}ka\u{304} kākā\n", "", 3, """
    bold: 5 styled, 0 unchanged
    slanted: 5 styled, 0 unchanged
    underlined: 5 styled, 0 unchanged
    regular words: 1 fine, 1 reported, 5 glyphs packed
      line 1, ka\u{304}ka\u{304}: a macron isn't clear
    bold words: 1 fine, 1 reported, 5 glyphs packed
      line 1, ka\u{304}ka\u{304}: a macron isn't clear
    slanted words: 1 fine, 1 reported, 5 glyphs packed
      line 1, ka\u{304}ka\u{304}: a macron isn't clear
    underlined words: 1 fine, 1 reported, 5 glyphs packed
      line 1, ka\u{304}ka\u{304}: a macron isn't clear
    """)
}

test "a combining macron of two pixels is clear in every face" with scenarios {
  font = with_glyph(example_with(" ak"), '\u{304}', Drawing(0, -4, 7, picture("##")))
  expect_printed(font, "ka\u{304}ka\u{304}\n", "", 0, """
    bold: 4 styled, 0 unchanged
    slanted: 4 styled, 0 unchanged
    underlined: 4 styled, 0 unchanged
    regular words: 1 fine, 0 reported, 4 glyphs packed
    bold words: 1 fine, 0 reported, 4 glyphs packed
    slanted words: 1 fine, 0 reported, 4 glyphs packed
    underlined words: 1 fine, 0 reported, 4 glyphs packed
    """)
}

// In rising order of code. With so few, a font repeats some and lacks others.
table Sample       | character: Char | lender: Char? {
  apostrophe       | '\''            | none
  short_a          | 'a'             | none
  short_e          | 'e'             | none
  a_umlaut         | 'ä'             | 'a'
  e_acute          | 'é'             | 'e'
  long_a           | 'ā'             | none
  macron           | '\u{304}'       | none
  e_with_two_marks | 'ệ'             | 'e'
  closing_quote    | '’'             | '\''
}

test "all comes out as though the font had ended with the copies" (
  coded: List<Sample?>,
  lines: List<(Face, List<Sample>)>,
  seed: u32,
) with scenarios {
  own = noisy_font(coded.map(slot => slot.map(sample => u32(Int(sample.character)))), seed)
  var longer = copy own, listing = ""
  for sample in Sample.all {
    lender = sample.lender else continue
    first = own.glyphs.first_where(glyph => glyph.is_for(lender)) else continue
    if coded.has(sample) or not lines.any(line => line.1.has(sample)) { continue }
    code = u32(Int(sample.character))
    digits = code.hex(4).upper_ascii()
    longer.glyphs.push(Glyph { name: "uni{digits}".bytes, code, drawing: first.drawing })
    listing.add("  U+{digits} from U+{Int(lender).hex(4).upper_ascii()}\n")
  }

  list = lines.map(((face, word)) => {
    "{face.name}\t{word.map(sample => "{sample.character}").join("")}\n"
  })

  with_tool(() => {
    write_file("own.bdf", bdf_writer.write_font(own))
    write_file("longer.bdf", bdf_writer.write_font(longer))
    write_file("words.txt", list.join(""))
    options = "--words words.txt --width 30 --zoom 1 --text 'äé ệ’'"
    expected = run_command("longer.bdf expected {options}")
    stdout = "borrowed: {longer.glyphs.size - own.glyphs.size}\n{listing}{expected.stdout}"
    expect run_command("own.bdf out {options} --borrow") == CommandResult { ..expected, stdout }
    for name in output_names.words() { expect saved("out/{name}") == saved("expected/{name}") }
  })
}

test "words are measured at the weight and slant that were asked for" with scenarios {
  options = "--weight 2 --slant 3 --text kākā --zoom 1 --width 22"
  stdout = """
    bold: 6 styled, 0 unchanged
    slanted: 6 styled, 0 unchanged
    underlined: 6 styled, 0 unchanged
    regular words: 1 fine, 0 reported, 3 glyphs packed
    bold words: 1 fine, 1 reported, 4 glyphs packed
      line 1, kākā: 34 pixels wide
    slanted words: 0 fine, 1 reported, 3 glyphs packed
      line 1, kākā: 28 pixels wide
    underlined words: 1 fine, 1 reported, 5 glyphs packed
      line 3, papa: 26 pixels wide

    """

  with_tool(() => {
    write_file("font.bdf", bdf_writer.write_font(example_with(" akpuā")))
    write_file("words.txt", "kākā\nbold\tka\nunderlined\tpapa\n")
    expect run_command("font.bdf out --words words.txt {options}")
      == CommandResult { exit_code: 3, stdout }
  })
}

test "each style lists its own unchanged glyphs, with their reasons" with scenarios {
  var font = example_with("a")
  font.glyphs.append([
    Glyph { name: "logo", code: none, drawing: Drawing(-4, 0, 0, picture("## ##")) },
    Glyph { name: "wide", code: 0x62, drawing: Drawing(32767, 16382, 0, picture("# # # #")) },
    Glyph { name: "imacron", code: 0x12b, drawing: Drawing(9, 3, -4, picture("### ... .#. .#.")) },
    Glyph { name: "dotbelowcomb", code: 0x323, drawing: Drawing(0, -3, -2, picture("#")) },
  ])

  stdout = """
    bold: 3 styled, 2 unchanged
      logo: it moves the pen to the left
      U+0062 wide: it would be too large for BDF
    slanted: 3 styled, 2 unchanged
      logo: it moves the pen to the left
      U+0062 wide: it would be too large for BDF
    underlined: 1 styled, 4 unchanged
      logo: it moves the pen to the left
      U+0062 wide: it would be too large for BDF
      U+012B imacron: its macron wouldn't stay above its vowel
      U+0323 dotbelowcomb: the underline would touch it

    """

  with_tool(() => {
    write_file("font.bdf", bdf_writer.write_font(font))
    expect run_command("font.bdf out --zoom 1") == CommandResult { stdout }
  })
}

test "a code that follows -1 counts if it's first, and what follows ENDFONT is ignored"
    with scenarios {
  var font = example_with(" ak")
  font.glyphs.insert(1, font.glyphs[1])
  font.glyphs[1].name = "wide_a"
  font.glyphs[1].drawing.advance = 9
  file = bdf_writer.write_font(font).replace("wide_a\nENCODING 97", "wide_a\nENCODING -1 97")
  stdout = """
    bold: 4 styled, 0 unchanged
    slanted: 4 styled, 0 unchanged
    underlined: 4 styled, 0 unchanged
    regular words: 0 fine, 1 reported, 3 glyphs packed
      line 1, ka: 14 pixels wide

    """

  with_tool(() => {
    write_file("font.bdf", concat([file, "STARTCHAR stray\nthis is not BDF\n"]))
    write_file("words.txt", "regular\tka\n")
    expect run_command("font.bdf out --words words.txt --width 11")
      == CommandResult { exit_code: 3, stdout }
  })
}

test "a letter with a macron and another mark doesn't borrow either" with scenarios {
  expect_printed(example_with(" aku"), "bold\tkākā kàkà\nregular\tkǖ\n", "--borrow", 3, """
    borrowed: 1
      U+00E0 from U+0061
    bold: 5 styled, 0 unchanged
    slanted: 5 styled, 0 unchanged
    underlined: 5 styled, 0 unchanged
    regular words: 0 fine, 1 reported, 2 glyphs packed
      line 2, kǖ: no glyph for U+01D6
    bold words: 1 fine, 1 reported, 3 glyphs packed
      line 1, kākā: no glyph for U+0101
    """)
}

test "a damaged row is reported at its line" with scenarios {
  with_tool(() => {
    write_file(
      "font.bdf",
      """
        STARTFONT 2.1
        FONT t
        SIZE 13 72 72
        FONTBOUNDINGBOX 16 13 0 -3
        CHARS 1
        STARTCHAR a
        ENCODING 97
        DWIDTH 6 0
        BBX 5 2 0 0
        BITMAP
        70
        0G
        ENDCHAR
        ENDFONT
        """,
    )

    message = "font.bdf:12: expected a row of hex digits as wide as BBX says"
    expect_refused("font.bdf out", 1, message)
  })
}
