// A slow check of words, which goes a pixel at a time, and fonts to try it on. It's told where each
// vowel and macron was drawn, so it doesn't depend on finding them.
import random
import ./drawing { Drawing }
import ./face { FaceFont }
import ./font { Font }
import ./pictures { font_of, has_ink, long_vowel, picture_text, plotted }
import ./word_check { Problem }

// A vowel stands on the baseline. A macron is one row, as is a combining one, which may be a dot.
pub data Drawn {
  font: Font,
  vowel_height: Int,
  macron_level: Int,
  combining_level: Int,
  is_combining_a_dot: Bool,
}

// The font lacks z. Its ō has no macron, and its x and y can reach anywhere, or have no ink. Its
// no-break space has none.
const spellings = ["a", "i", "x", "y", "ā", "a\u{304}", "i\u{304}"]
const rare_spellings = ["z", "ō", "\u{304}", "x\u{304}", "\u{a0}"]

pub fn random_font(seed: u32) -> Drawn {
  var rng = random.new(seed)
  (width, height) = (1 + rng.below(4), 3 + rng.below(3))
  body = plotted(width, height, (x, _) => x == 0 or rng.below(2) == 0)
  vowel = Drawing(width + rng.below(3), 0, 0, body)
  dot = Drawing(0, rng.below(5) - 2, height + 1, plotted(1, 1, (_, _) => true))
  bar = plotted(1 + rng.below(3), 1, (_, _) => true)
  combining =
    Drawing(rng.below(5) / 4, rng.below(4) - 2 - vowel.advance, height + rng.below(5), bar)
  long = long_vowel(seed)
  font = font_of([
    ('a', vowel),
    ('i', vowel.overlaid(dot)),
    ('ō', vowel),
    ('ā', long.drawing),
    ('\u{304}', combining),
    ('x', scattered(edit rng)),
    ('y', scattered(edit rng)),
    ('\u{a0}', Drawing.blank(2)),
  ])

  Drawn {
    font,
    vowel_height: height,
    macron_level: long.macron_level,
    combining_level: combining.bottom,
    is_combining_a_dot: bar.width == 1,
  }
}

fn scattered(edit rng: random.Rng) -> Drawing {
  pixels = plotted(rng.below(5), 1 + rng.below(16), (_, _) => rng.below(3) == 0)
  Drawing(rng.below(12) - 3, rng.below(21) - 10, rng.below(8) - 3, pixels)
}

pub fn random_word(edit rng: random.Rng) -> Text {
  var word = ""
  for _ in 0..=rng.below(6) {
    word.add(
      if rng.below(12) == 0 { rare_spellings[rng.below(5)] } else { spellings[rng.below(7)] }
    )
  }

  word
}

data Pixel { x: Int, level: Int, owner: Int }

pub fn plain_problems(
  drawn: Drawn,
  face_font: FaceFont,
  spelling: Str,
  limit: Int,
) -> List<Problem> {
  FaceFont { font, refusals, .. } = face_font
  characters = spelling.char_list()
  var problems = List<Problem>(), ink = List<Pixel>(), pen = 0
  for owner, character in characters {
    at = font.find(character) else return [:no_glyph(character)]
    if refusals[at] is not none and problems.is_empty() { problems.push(:unchanged(character)) }
    drawing = font.glyphs[at].drawing
    for level in drawing.bottom..drawing.top() {
      for x in drawing.left..drawing.right() {
        if has_ink(drawing, x, level) { ink.push(Pixel { x: pen + x, level, owner }) }
      }
    }

    pen += drawing.advance
  }

  if characters.first_where(character => is_blank(drawn.font, character)) is some(character) {
    problems.insert(0, :blank(character))
  }

  if List.filled_by(characters.size, at => at).any(at => is_unclear(drawn, characters, ink, at)) {
    problems.push(:unclear_macron)
  }

  edges = (ink.flat_map(pixel => [pixel.x, pixel.x + 1].list()) + [0, pen]).sorted()
  width = edges[edges.size - 1] - edges[0]
  if width > limit { problems.push(:too_wide(width)) }
  problems
}

fn is_blank(regular: Font, character: Char) -> Bool {
  glyph = regular.glyphs[regular.find(character) else panic("it has a glyph")]
  character != '\u{a0}' and not picture_text(glyph.drawing.pixels).has('#')
}

fn is_unclear(drawn: Drawn, characters: [Char], ink: [Pixel], at: Int) -> Bool {
  level = match characters[at] {
    'ō' => return true
    'ā' => drawn.macron_level
    '\u{304}' if drawn.is_combining_a_dot => return true
    '\u{304}' => drawn.combining_level
    else => return false
  }

  macron = ink.filter(pixel => pixel.owner == at and pixel.level == level)
  is_touched = macron.any(own => ink.any(other => {
    other.owner != at and (other.x - own.x).abs() <= 1 and (other.level - level).abs() <= 1
  }))

  // The ā was drawn clear above its vowel, and the styles' own tests see that it stays so.
  if is_touched or characters[at] == 'ā' { return is_touched }
  if at == 0 or characters[at - 1] is not 'a' | 'i' or level <= drawn.vowel_height { return true }
  vowel = ink.filter(pixel => pixel.owner == at - 1 and 0 <= pixel.level < drawn.vowel_height)
  not is_above(macron.map(pixel => pixel.x).sorted(), vowel.map(pixel => pixel.x).sorted())
}

// Their columns overlap, and the macron's middle is no more than a pixel past the vowel's sides.
fn is_above(macron: [Int], vowel: [Int]) -> Bool {
  (first, last) = (vowel[0], vowel[vowel.size - 1])
  middle = F64(macron[0] + macron[macron.size - 1]) / 2.0
  macron.any(x => first <= x <= last) and F64(first - 1) <= middle <= F64(last + 1)
}
