import ./pictures { picture }

const bar = Drawing(0, -4, 3, picture("###"))

fn stem(left: Int) -> Drawing { Drawing(6, left, 0, picture("# #")) }

test "a macron stays put if it can, and otherwise follows its vowels" {
  expect place_macron(bar, bar, [Vowel { regular: stem(3), styled: stem(4) }]) == bar
  expect place_macron(bar, bar, [Vowel { regular: stem(3), styled: stem(5) }])?.left == -3
}

test "there's no place for a macron whose vowels have moved apart" {
  vowels = [stem(0), stem(5)].map(styled => Vowel { regular: stem(3), styled })
  expect place_macron(bar, bar, vowels) is none
}

test "a vowel that the macron always missed doesn't count" {
  expect place_macron(bar, bar, [Vowel { regular: stem(0), styled: stem(0) }]) == bar
}

test "the dot of an i can't stand in for the macron" {
  short = Drawing(0, -2, 3, picture("##"))
  dotted = picture("# . # #")
  vowel = Vowel { regular: Drawing(2, 0, 0, dotted), styled: Drawing(3, 0, 0, dotted) }
  expect place_macron(short, short, [vowel])?.left == -3
}

test "a thick underline can't stand in for the vowel" {
  styled = stem(5).overlaid(Drawing(6, 0, -4, picture("###### ###### ######")))
  expect place_macron(bar, bar, [Vowel { regular: stem(3), styled }])?.left == -3
}

test "there's no place for a macron whose vowel has grown up to it" {
  vowel = Vowel { regular: stem(3), styled: Drawing(6, 3, 0, picture("# # #")) }
  expect place_macron(bar, bar, [vowel]) is none
}
