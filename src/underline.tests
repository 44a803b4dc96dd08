import ./bdf_reader { read_font }
import ./derive { derive }
import ./macron { combining_macron }
import ./pictures {
  example_file, font_of, has_ink, letter, long_vowel, noise, picture, plotted, spaced,
}
import ./style { Settings }

fn underlined(regular: Drawing, thickness: Weight = 1) -> Drawing {
  roomy = make_room(regular, thickness)
  roomy.overlaid(line_under(roomy, thickness))
}

test "the line runs the whole advance, even under a space" {
  expect underlined(letter("## ##")) == Drawing(3, 0, -2, picture("##. ##. ... ###"))
  expect underlined(Drawing.blank(3), 2) == Drawing(3, 0, -3, picture("### ###"))
}

test "the line breaks around a descender, which moves in from the edge" {
  expect underlined(letter("### #.. #.. #..", bottom: -3))
    == Drawing(5, 0, -3, picture(".###. .#... .#.## .#..."))
}

test "no speck is left inside a loop" {
  expect underlined(letter("..#####.. ..#...#.. ..#####..", bottom: -3))
    == Drawing(10, 0, -3, picture("..#####... #.#...#.## ..#####..."))
}

test "no line comes next to any ink, its own or a neighbor's" (seed: u32, advance: u8, left: i8) {
  thickness = 1 + Int(seed) % 3
  regular = Drawing(advance, left, -(Int(seed) % 8), noise(seed))
  roomy = make_room(regular, thickness)
  line = line_under(roomy, thickness)
  expect roomy.pixels == regular.pixels and roomy.bottom == regular.bottom
  for level in -2 - thickness..=-1 {
    for x in roomy.left..roomy.right() {
      if not has_ink(roomy, x, level) { continue }
      expect 1 <= x < roomy.advance - 1
      expect [x - 1, x, x + 1].all(near => not has_ink(line, near, -2))
    }
  }
}

test "an underlined font leaves a blank row above the next line of text" {
  regular = Font { ..read_font(example_file), descent: 2 }
  expect derive(regular, :underlined, Settings {}).font.descent == 3
  expect derive(regular, :bold, Settings {}).font.descent == 2
}

test "an underline stays clear of a macron in the next line that stands above the ascent" {
  regular = Font { ..read_font(example_file), ascent: 9 }  // The macron of Ā is in the tenth row.
  expect derive(regular, :underlined, Settings {}).font.descent == 4
}

// Expects a blank row between an underline and what's at some level in the next line of text.
fn expect_room_above(level: Int, glyph: (Char, Drawing), ascent: i8, descent: i8) {
  regular = Font { ..font_of([(' ', Drawing.blank(3)), glyph]), ascent, descent }
  font = derive(regular, :underlined, Settings { weight: each(1, 2, 3) }).font
  line_bottom = font.glyphs[0].drawing.bottom
  blank_rows = line_bottom - (level - font.ascent - font.descent) - 1
  expect font.ascent == ascent and font.descent >= descent and blank_rows >= 1

  // The lines are no further apart than they have to be.
  expect font.descent == descent or blank_rows == 1 or -font.descent == line_bottom - 1
}

// Older fonts have their long vowels at codes such as that of ä. No style takes the second ā.
test "the next line's macrons never touch an underline" (seed: u32, ascent: i8, descent: i8) {
  drawn = long_vowel(seed)
  bar = Drawing(0, -3, drawn.macron_level, picture("###"))
  glyph = each(
    ('ā', drawn.drawing),
    ('ā', drawn.drawing.moved(0, advance: -1)),
    ('ä', drawn.drawing),
    (combining_macron, bar),
  )

  expect_room_above(drawn.macron_level, glyph, ascent, descent)
}

// Its macron may touch it, stand beside it or have no bar, so any of its ink could be the macron.
test "a letter with no clear macron never touches the underline above" (
  seed: u32,
  bottom: i8,
  ascent: i8,
  descent: i8,
) {
  drawn = long_vowel(seed)
  link = Drawing(0, 0, 0, plotted(1, drawn.macron_level, (_, _) => true))
  dots_and_speck = picture("#.. ... #.# ... ### ###")
  pixels = each(drawn.drawing.overlaid(link).pixels, dots_and_speck, noise(seed))
  glyph = (each('Ā', 'ǖ'), spaced(pixels, bottom))
  is_listed = derive(font_of([glyph]), :underlined, Settings {}).refusals == [:unclear_macron]
  if is_listed and not glyph.1.is_blank() {
    expect_room_above(glyph.1.top() - 1, glyph, ascent, descent)
  }
}

test "a long vowel with no ink needs no room above it" {
  regular = Font { ..font_of([('ā', Drawing.blank(6))]), ascent: -5, descent: 0 }
  expect derive(regular, :underlined, Settings {}).font.descent == 3
}
