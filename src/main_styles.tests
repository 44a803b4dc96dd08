// What the command saves and lists of each style.
import server/scenarios { CommandResult, check_concurrent, run_command, write_file }
import ./bdf_reader { read_font }
import ./bdf_writer
import ./derive { derive_family }
import ./drawing { Drawing }
import ./font { Font, Glyph }
import ./main { saved, with_tool }
import ./packed
import ./pictures { example_file, example_with, font_of, letter, noisy_font, picture, styled_faces }
import ./png
import ./sheet
import ./style { Settings }

test "the example font gets every style" with scenarios {
  with_tool(() => {
    expect run_command("kupu.bdf out/fonts") == CommandResult {
      stdout: "bold: 69 styled, 0 unchanged\nslanted: 69 styled, 0 unchanged\nunderlined: 69 styled, 0 unchanged\n",
    }

    family = derive_family(read_font(example_file), Settings {})
    for face in styled_faces {
      expected = family.in_face(face).font
      expect read_font(saved("out/fonts/{face.name}.bdf")) == expected
      expect saved("out/fonts/{face.name}.pkf") == packed.write_font(expected)
    }

    expect saved("out/fonts/regular.pkf") == packed.write_font(read_font(example_file))
  })
}

test "the options reach the fonts and the proof sheet" with scenarios {
  with_tool(() => {
    expect run_command("kupu.bdf out -w 2 -s 3 -z 1 -t 'kia ora'").exit_code == 0
    family = derive_family(read_font(example_file), Settings { weight: 2, rows_per_step: 3 })
    page = sheet.draw(family, [], sheet.Settings { text: "kia ora", zoom: 1 })
    expect saved("out/proof.png") == png.encode(page, 1)
  })
}

test "a vowel whose macron touches it is listed" with scenarios {
  with_tool(() => {
    write_file("cramped.bdf", example_file.replace("E0\n00\n", "E0\n40\n"))
    result = run_command("cramped.bdf out")
    expect result.exit_code == 0
    for face in styled_faces {
      expect result.stdout.contains("""
        {face.name}: 67 styled, 2 unchanged
          U+012A Imacron: the regular glyph has no macron above it with a blank row between
          U+012B imacron: the regular glyph has no macron above it with a blank row between
        """)
    }
  })
}

test "each style lists its own unchanged glyphs, with their reasons" with scenarios {
  var font = example_with("a")
  font.glyphs.append([
    Glyph { name: "logo", code: none, drawing: Drawing(-4, 0, 0, picture("## ##")) },
    Glyph { name: "wide", code: 0x62, drawing: Drawing(32767, 16382, 0, picture("# # # #")) },
    Glyph { name: "imacron", code: 0x12b, drawing: Drawing(9, 3, -4, picture("### ... .#. .#.")) },
    Glyph { name: "dotbelowcomb", code: 0x323, drawing: Drawing(0, -3, -2, picture("#")) },
  ])

  stdout = """
    bold: 3 styled, 2 unchanged
      logo: it moves the pen to the left
      U+0062 wide: it would be too large for BDF
    slanted: 3 styled, 2 unchanged
      logo: it moves the pen to the left
      U+0062 wide: it would be too large for BDF
    underlined: 1 styled, 4 unchanged
      logo: it moves the pen to the left
      U+0062 wide: it would be too large for BDF
      U+012B imacron: its macron wouldn't stay above its vowel
      U+0323 dotbelowcomb: the underline would touch it

    """

  with_tool(() => {
    write_file("font.bdf", bdf_writer.write_font(font))
    expect run_command("font.bdf out --zoom 1") == CommandResult { stdout }
  })
}

test "both underlined files leave a blank row above a listed letter's macron" with scenarios {
  touching = letter(".###. ..#.. .#.#. .#.#. ##### #...# #...#")
  with_tool(() => {
    regular = Font { ..font_of([('Ā', touching)]), ascent: 6, descent: 2 }
    write_file("font.bdf", bdf_writer.write_font(regular))
    listings = styled_faces.map(face => """
      {face.name}: 0 styled, 1 unchanged
        U+0100 Ā: the regular glyph has no macron above it with a blank row between

      """)

    expect run_command("font.bdf out") == CommandResult { stdout: listings.join("") }
    expect read_font(saved("out/underlined.bdf")).descent == 4
    expect saved("out/underlined.pkf").le16(6) == 4
  })
}

// With so few codes, they repeat. A glyph of noise seldom has the macron that ā needs.
const few_codes: List<u32?> = [none, 0x61, 0x101, 0x304]

test "a saved font has every glyph, and the ones that are listed are unchanged" (seed: u32)
    with scenarios {
  regular = noisy_font(List.filled_by(12, index => few_codes[index % 4]), seed)
  glyphs = regular.glyphs
  with_tool(() => {
    write_file("noise.bdf", bdf_writer.write_font(regular))
    result = run_command("noise.bdf out -z 1")
    expect result.exit_code == 0
    for face in styled_faces {
      listing = result.stdout.cut_text("{face.name}: ").1 else panic("{face.name} isn't reported")
      listed = listing.cut_text(" unchanged\n").1?.cut_text(" styled, ").0 else panic("no totals")
      styled = read_font(saved("out/{face.name}.bdf")).glyphs
      expect styled.map(glyph => (glyph.name, glyph.code))
        == glyphs.map(glyph => (glyph.name, glyph.code))
      for index, glyph in glyphs {
        is_listed = listed.contains("glyph{index}:")
        if is_listed { expect styled[index] == glyph }
        if glyph.drawing.advance < 0 { expect is_listed }
        if face is :bold and not glyph.drawing.is_blank() {
          expect is_listed == (styled[index] == glyph)
        }
      }
    }
  })
}

test "a vowel whose code follows -1 is still in each saved font" with scenarios {
  with_tool(() => {
    write_file("other.bdf", example_file.replace("ENCODING 257", "ENCODING -1 257"))
    expect run_command("other.bdf out").exit_code == 0
    for face in styled_faces {
      expect read_font(saved("out/{face.name}.bdf")).find('ā') is not none
    }
  })
}

test "two runs at once leave whole files" with scenarios {
  with_tool(() => check_concurrent("kupu.bdf out", "kupu.bdf out"))
}
