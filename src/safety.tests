import ./pictures { letter }

fn harm_of(regular: Str, styled: Str) -> Reason? {
  harm(letter(regular), letter(styled), letter(styled))
}

test harm_of {
  "#.# #.# ###", "##.## ##.## #####"       => none
  "#.#", "####"                            => :changes_pieces
  ".# #.", "..# #.."                       => :changes_pieces
  "### #.# ###", "#### #### ####"          => :changes_holes
  "### #.# #.. ###", "#### #..# #..# ####" => :changes_holes
  "#.# #.# ###", "#### #### ####"          => :closes_opening
  "## .. #. #.", "## #. #. #."             => :changes_pieces
  "## .. #. #.", "..## .... #... #..."     => :moves_macron
  "# . # #", "..# ... #.. #.."             => none  // The dot of an i may lean further.
}

test "an opening that faces sideways may narrow, but not close" {
  e = "### #.. ### #.. ###"
  expect harm_of(e, "#### ##.. #### ##.. ####") is none
  expect harm_of(e, "### ### ### ### ###") == :closes_opening
  expect harm_of(e, "### #.. ### ### ###") == :closes_opening
  expect harm_of("### .#. ###", "#### ###. ####") == :closes_opening
  expect harm_of("###.# #...# ###.#", "###.# ###.# ###.#") == :closes_opening
  expect harm_of("## #. #. ##", "## ## #. ##") is none
  expect harm_of("## #. #. ##", "## ## ## ##") == :closes_opening
}

test "a macron that loses its blank row is refused, even if it doesn't touch" {
  expect harm_of("###.. ..... #...# #####", "###.. ....# #...# #####") is not none
}

test "no other mark can stand in for the macron" {
  regular = "##... ..... #.... ..... #.... #...."
  expect harm_of(regular, "...## ..... ###.. ..... #.... #....") == :moves_macron
  expect harm_of(regular, "##... ..... ..### ..... #.... #....") is none
}

test "an underline may not touch its letter, even at a corner" {
  stem = letter("# # #", bottom: -2)
  expect stands_apart(stem, letter("..##", bottom: -2))
  expect not stands_apart(stem, letter(".###", bottom: -2))
  expect not stands_apart(stem, letter(".###", bottom: -3))
}
