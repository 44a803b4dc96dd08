// The runs that end with a message, and save nothing.
import server/scenarios { write_file }
import ./bdf_writer
import ./drawing { Drawing }
import ./main { expect_refused, output_names, with_tool }
import ./pictures { example_file, example_with, font_of, picture }

test "a wrong option is refused" with scenarios {
  (options, message) = each(
    ("--weight 0", "--weight must be 1 to 16382"),
    ("--slant 2", "--slant must be 3 to 32767"),
    ("--words words.txt --width 0", "--width must be at least 1"),
    ("--words words.txt --width -1", "--width must be at least 1"),
    ("--width 22", "--width needs --words"),
    ("--borrow", "--borrow needs --words"),
  )

  with_tool(() => {
    write_file("words.txt", "kaka\n")
    expect_refused("kupu.bdf out {options}", 2, "{message} (see --help)")
  })
}

test "an option that's given twice is refused" with scenarios {
  (options, name) = each(
    ("--words heads.txt --words more.txt", "--words"),
    ("--words=heads.txt --zoom 1 --words heads.txt", "--words"),
    ("--words heads.txt --width 30 --width 40", "--width"),
    ("--words heads.txt --borrow --borrow", "--borrow"),
    ("-w 1 --weight 2", "--weight"),
    ("-s3 --slant 3", "--slant"),
    ("--text kia --text ora", "--text"),
    ("--zoom 1 --zoom 2", "--zoom"),
  )

  with_tool(() => {
    write_file("heads.txt", "bold\tkākā\n")
    write_file("more.txt", "bold\tpuku\n")
    expect_refused("kupu.bdf out {options}", 2, "{name} was given twice (see --help)")
  })
}

test "a font that's cut short or missing is refused" with scenarios {
  with_tool(() => {
    write_file("short.bdf", "STARTFONT 2.1\nFONT short\n")
    expect_refused("short.bdf out", 1, "short.bdf:2: the file ends before ENDFONT")
    expect_refused("lost.bdf out", 2, "lost.bdf: no such file or folder")
  })
}

test "a damaged row is reported at its line" with scenarios {
  with_tool(() => {
    write_file(
      "font.bdf",
      """
        STARTFONT 2.1
        FONT t
        SIZE 13 72 72
        FONTBOUNDINGBOX 16 13 0 -3
        CHARS 1
        STARTCHAR a
        ENCODING 97
        DWIDTH 6 0
        BBX 5 2 0 0
        BITMAP
        70
        0G
        ENDCHAR
        ENDFONT
        """,
    )

    message = "font.bdf:12: expected a row of hex digits as wide as BBX says"
    expect_refused("font.bdf out", 1, message)
  })
}

test "a word list that's damaged or missing is refused" with scenarios {
  command = "kupu.bdf out --words words.txt"
  unknown_face = "expected regular, bold, slanted or underlined before the first tab"
  with_tool(() => {
    expect_refused(command, 2, "words.txt: no such file or folder")
    write_file("words.txt", "bold\tkaka\nitalic\tkaka\n")
    expect_refused(command, 1, "words.txt:2: {unknown_face}")
    write_file("words.txt", concat(["kaka\n\nk", [0xe4], "ka\n"]))
    expect_refused(command, 1, "words.txt:3: the line isn't UTF-8")
  })
}

test "the regular font is never written over" with scenarios {
  name = each(output_names.words().list())
  (path, folder) = each(("{name}", "."), ("out/{name}", "out"))
  with_tool(() => {
    write_file(path, example_file)
    expect_refused("{path} {folder}", 2, "{name} would replace the regular font", folder)
  })
}

test "the word list is never written over" with scenarios {
  name = each(output_names.words().list())
  with_tool(() => {
    write_file("out/{name}", "kaka\n")
    expect_refused("kupu.bdf out --words out/{name}", 2, "{name} would replace the word list")
  })
}

const too_large = "the proof sheet is too large at this zoom"

test "a zoom that makes the proof sheet too large is refused" with scenarios {
  (font, zoom) = (each("kupu.bdf", "small.bdf"), each(1000, 32767))
  with_tool(() => {
    write_file("small.bdf", bdf_writer.write_font(example_with(" akā")))
    expect_refused("{font} out --zoom {zoom}", 2, too_large)
  })
}

// Each of these sheets would take over 50 GB, so it has to be refused before it's drawn.
test "a proof sheet that's too large even at its own size is refused" with scenarios {
  (glyph_count, advance, options) = each(
    (2000, 0, "--text a"),
    (1, 400, "--text {"a".repeat(20_000)}"),
    (1, 400, "--text '{"a ".repeat(20_000)}'"),
    (1, 400, "--text a --words words.txt --width 1"),
  )

  high = Drawing(advance, 0, 16000, picture("#"))
  with_tool(() => {
    write_file("font.bdf", bdf_writer.write_font(font_of(List.filled(glyph_count, ('a', high)))))
    write_file("words.txt", "a".repeat(100_000))
    expect_refused("font.bdf out --zoom 1 {options}", 2, too_large)
  })
}
