import ./bdf_reader { read_font }
import ./drawing { Drawing }
import ./pictures {
  example_file, font_of, has_ink, inked_columns, letter, long_vowel, picture, plotted, styled_faces,
}
import ./plain_shape { expect_same_shape }

test "every glyph of the example font is made bold and slanted" {
  regular = read_font(example_file)
  amount = each(1, 2, 3)
  settings = Settings { weight: amount, rows_per_step: 2 + amount }
  derived = derive(regular, each(Face.bold, :slanted), settings)
  expect derived.refusals.all(refusal => refusal is none)
  for index, glyph in regular.glyphs {
    styled = derived.font.glyphs[index]
    expect styled.name == glyph.name and styled.code == glyph.code
    if glyph.drawing.pixels.height > 5 { expect styled != glyph }
    expect_same_shape(glyph.drawing.pixels, styled.drawing.pixels)
  }
}

test "the regular face is the font as it came, even with glyphs that no style takes" {
  regular = font_of([('ū', letter("### #.# #.# ###")), ('a', Drawing(-4, 0, 0, picture("#")))])
  family = derive_family(regular, Settings {})
  expect family.fonts.map(derived => derived.face) == Face.all
  expect family.in_face(:regular)
    == FaceFont { face: :regular, font: regular, refusals: [none, none] }
}

test "a styled face is named for its style" {
  face = each(styled_faces)
  regular = read_font(example_file)
  styled = derive(regular, face, Settings {}).font
  var expected = Font { ..regular, descent: styled.descent, glyphs: styled.glyphs }
  naming.rename(edit expected, face)
  expect styled == expected
}

test "a glyph that can't be styled safely is left unchanged, with the reason" {
  regular = font_of([
    ('ū', letter("### #.# #.# ###")),
    ('ī', letter("..## .... #... #...")),
    ('a', Drawing(-4, 0, 0, picture("#"))),
    ('b', Drawing(32767, 16382, 0, picture("# # # #"))),
  ])

  derived = derive(regular, each(styled_faces), Settings {})
  expect derived.font.glyphs == regular.glyphs
  expect derived.refusals == [:unclear_macron, :unclear_macron, :runs_backward, :too_large]
}

test "a combining macron has no advance, and stays above each round vowel" {
  amount = each(1, 2, 3)
  settings = Settings { weight: amount, rows_per_step: 2 + amount }
  font = derive(read_font(example_file), each(styled_faces), settings).font
  mark = font.glyphs[font.find(combining_macron) else panic("it's lost")].drawing
  expect mark.advance == 0 and mark.bottom == 7
  for character in "aeou".chars {
    vowel = font.glyphs[font.find(character) else panic("it's lost")].drawing
    columns = List.filled_by(vowel.right(), x => x)
    expect vowel.top() == 6
    inked = columns.filter(x => [0, 1, 2, 3, 4, 5].any(level => has_ink(vowel, x, level)))
    expect inked.count(x => has_ink(mark, x - vowel.advance, 7)) >= 2
  }
}

test "a combining mark that lies on the underline is listed" {
  regular = font_of([('\u{323}', Drawing(0, -3, -2, picture("#")))])
  derived = derive(regular, :underlined, Settings {})
  expect derived.font.glyphs == regular.glyphs and derived.refusals == [:meets_underline]
}

test "a combining macron with an advance is listed if it would leave its vowel" {
  stem = Drawing(3, 1, 0, picture("# #"))
  vowel = each('a', 'e', 'i', 'o', 'u', 'A', 'E', 'I', 'O', 'U')
  low = font_of([(vowel, stem), (combining_macron, Drawing(1, -4, 3, picture("###")))])
  high = font_of([(vowel, stem), (combining_macron, Drawing(1, -3, 7, picture("###")))])
  expect derive(low, :slanted, Settings {}).refusals == [none, none]
  expect derive(high, :slanted, Settings {}).refusals == [none, :moves_macron]
}

test "a glyph is listed if the underline would run through the row under its macron" {
  sunken = Drawing(9, 3, -4, picture("### ... .#. .#."))
  regular = font_of([('ī', sunken)])
  derived = derive(regular, :underlined, Settings {})
  expect derived.font.glyphs == regular.glyphs and derived.refusals == [:moves_macron]
}

fn expect_macron_kept(seed: u32, face: Face, settings: Settings) {
  drawn = long_vowel(seed)
  derived = derive(font_of([('ā', drawn.drawing)]), face, settings)
  expect derived.refusals == [none]

  styled = derived.font.glyphs[0].drawing
  letter_alone = if face is :underlined {
    underline.make_room(drawn.drawing, settings.weight)
  } else {
    styled
  }

  vowel = inked_columns(letter_alone, drawn.vowel_levels)
  macron = inked_columns(styled, [drawn.macron_level])
  expect macron.any(x => vowel[0] <= x <= vowel[vowel.size - 1])
  expect inked_columns(styled, [drawn.macron_level - 1]).is_empty()
}

// The test knows where it drew the macron, so it doesn't depend on finding one.
test "random long vowels are styled, with the macron still above them" (seed: u32) {
  amount = each(1, 2, 3)
  expect_macron_kept(seed, each(styled_faces), Settings {
    weight: amount,
    rows_per_step: 2 + amount,
  })
}

test "a random long vowel is listed if no blank row is left under its macron" (seed: u32) {
  drawn = long_vowel(seed)
  link = Drawing(0, 0, 0, plotted(1, drawn.macron_level, (_, _) => true))
  regular = font_of([('ā', drawn.drawing.overlaid(link))])
  expect derive(regular, each(styled_faces), Settings {}).refusals == [:unclear_macron]
}

test "a bar stays above its vowel when the dots under it are wider" {
  regular = font_of([('ǖ', letter("...## ..... #...# ..... .#.#. .#.#. .#.#. .###."))])
  derived = derive(regular, :slanted, Settings {})
  styled = derived.font.glyphs[0].drawing
  expect derived.refusals == [none]
  expect inked_columns(styled, [7]).any(x => inked_columns(styled, [0, 1, 2, 3]).has(x))
}

// This is how DejaVu Sans comes out at 10 pixels.
test "a vowel whose macron touches it is listed, though its dots stand clear" {
  regular = font_of([('ṻ', letter(".#.#. ..... .###. #...# #...# #...# #...# .####"))])
  expect derive(regular, each(styled_faces), Settings {}).refusals == [:unclear_macron]
}
