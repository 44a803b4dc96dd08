import ./pictures { picture }

test "blank margins are trimmed, and the ink stays where it was" {
  drawing = Drawing(6, -1, -2, picture("..... ..##. ..#.. ..... ....."))
  expect drawing == Drawing { advance: 6, left: 1, bottom: 0, pixels: picture("## #.") }
  expect drawing.ink_columns(0, 1) == Span { start: 1, end: 2 }
  expect drawing.ink_columns(-3, 0) is none
}

test "a space keeps only its advance" {
  expect Drawing(3, 1, 5, picture(".. ..")) == Drawing(3, 0, 0, picture(""))
}

test "one drawing is laid over another" {
  stem = Drawing(2, 0, 0, picture("# #"))
  expect stem.overlaid(Drawing(0, -3, 3, picture("###")), 2)
    == Drawing(2, -1, 0, picture("### ... .#. .#."))
}
