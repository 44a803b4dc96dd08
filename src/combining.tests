import ./pictures { picture }

const bar = Drawing(0, -4, 3, picture("###"))

fn stem(left: Int) -> Drawing { Drawing(6, left, 0, picture("# #")) }

test "a macron stays put if it can, and otherwise follows its vowels" {
  expect place_macron(bar, bar, [Vowel { regular: stem(3), styled: stem(4) }]) == bar
  expect place_macron(bar, bar, [Vowel { regular: stem(3), styled: stem(5) }])?.left == -3
}

test "there's no place for a macron whose vowels have moved apart" {
  vowels = [stem(0), stem(5)].map(styled => Vowel { regular: stem(3), styled })
  expect place_macron(bar, bar, vowels) is none
}

test "a vowel that the macron always missed doesn't count" {
  expect place_macron(bar, bar, [Vowel { regular: stem(0), styled: stem(0) }]) == bar
}
