import ./pictures { letter }

fn is_clear(text: Str) -> Bool { has_clear_macron(letter(text)) }

test is_clear {
  "### ... #.# #.# ###"           => true
  "### ... ... .#. .#."           => true
  ".### .... .#.. .#.."           => true   // leaning by a pixel
  ".#### ..... .#... .#..."       => false  // leaning by more
  "..## .... ##.. ##.."           => false  // beside the letter
  "### #.# #.# ###"               => false  // touching
  "##. ..# ..# ..#"               => false  // touching at a corner
  "# . # #"                       => false  // a dot
  "..# ... ### ... #.# #.# ###"   => true   // under an acute
  "### ... .#. ... #.# #.# ###"   => true   // over a dot
  "#.# ... #.# #.# ###"           => false  // two dots
  ".##. #..# .... #..# #..# ####" => true   // resting on two dots
  "#.# ... ### #.# #.# ###"       => false  // touching, under two dots
  "### ... #.# #.# ### ... .#."   => true   // with a dot below
  "### #.# #.# ### ... .#."       => false  // touching, with a dot below
  "###"                           => false
  ""                              => false
}

test "a mark's position is measured from the pen" {
  expect find_mark(letter("### ... ... .#. .#.", bottom: -1)) == Mark {
    columns: Span { start: 0, end: 3 },
    letter: Span { start: 1, end: 2 },
    levels: Levels { bottom: 3, top: 4, letter_bottom: -1, letter_top: 1 },
  }
}

test "which characters need a macron" {
  for character in "āēīōūĀĒĪŌŪȳǖṓ".chars { expect needs_macron(u32(Int(character))) }
  for character in "aä¯ḇ\u{304}".chars { expect not needs_macron(u32(Int(character))) }
  expect not needs_macron(0xd800) and not needs_macron(u32.max_value())
}
