import codec
import ./pictures { picture }

// The expected bytes in this file were made with the zlib library.
test "a small picture at twice its size" {
  expect codec.hex(encode(picture("#.# .#."), 2))
    == "89504e470d0a1a0a0000000d494844520000000600000004010300000097cadc00"
      + "00000006504c5445ffffff00000055c2d37e"
      + "00000013494441547801010800f7ff00cc00cc003000300a5801f9fd7a9971"
      + "0000000049454e44ae426082"
}

test "a long stream is cut into blocks, and only the last says that it's the last" {
  stream = zlib_stored(List.filled(70_000, u8(0xff)))
  expect codec.hex(stream[..7]) == "780100ffff0000"
  expect codec.hex(stream[7 + 65_535..12 + 65_535]) == "0171118eee"
  expect codec.hex(stream[12 + 70_000..]) == "2a286e81"
}
