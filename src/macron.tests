import ./pictures { letter }

fn is_clear(text: Str) -> Bool { macron_of(code_of('ā'), letter(text)) is :clear(_) }

test is_clear {
  "### ... #.# #.# ###"           => true
  "### ... ... .#. .#."           => true
  ".### .... .#.. .#.."           => true   // leaning by a pixel
  ".#### ..... .#... .#..."       => false  // leaning by more
  "..## .... ##.. ##.."           => false  // beside the letter
  "### #.# #.# ###"               => false  // touching
  "##. ..# ..# ..#"               => false  // touching at a corner
  "# . # #"                       => false  // a dot
  "..# ... ### ... #.# #.# ###"   => true   // under an acute
  "### ... .#. ... #.# #.# ###"   => true   // over a dot
  "#.# ... #.# #.# ###"           => false  // two dots
  ".##. #..# .... #..# #..# ####" => true   // resting on two dots
  "#.# ... ### #.# #.# ###"       => false  // touching, under two dots
  "### ... #.# #.# ### ... .#."   => true   // with a dot below
  "### #.# #.# ### ... .#."       => false  // touching, with a dot below
  "###"                           => false
  ""                              => false
}

test "a mark's position is measured from the pen" {
  drawing = letter("### ... ... .#. .#.", bottom: -1)
  expect find_flat_mark(drawing) == Mark {
    band: Band { columns: Span { start: 0, end: 3 }, bottom: 3, top: 4 },
    letter: Band { columns: Span { start: 1, end: 2 }, bottom: -1, top: 1 },
  }

  expect macron_of(code_of('ī'), drawing)
    == :clear(Levels { bottom: 3, top: 4, letter_bottom: -1, letter_top: 1 })
}

fn macron_in(character: Char, text: Str) -> Macron { macron_of(code_of(character), letter(text)) }

test macron_in {
  'ä', "### ... #.# ###"   => :not_needed
  'ā', "#.# ... #.# ###"   => :unclear
  'ā', ""                  => :unclear
  '\u{304}', "##"          => :combining(true)
  '\u{304}', "#"           => :combining(false)
  '\u{304}', "##... ....#" => :combining(false)
}

test "which characters need a macron" {
  for character in "āēīōūĀĒĪŌŪȳǖṓ".chars { expect needs_macron(u32(Int(character))) }
  for character in "aä¯ḇ\u{304}".chars { expect not needs_macron(u32(Int(character))) }
  expect not needs_macron(0xd800) and not needs_macron(u32.max_value())
}
