import codec
import ./picture { Color, grid_of }

// The expected chunks and checksums were made with Python's zlib.
test "a picture of two rows" {
  expected = [
    "89504e470d0a1a0a",
    "0000000d494844520000000100000002080200000016e32170",
    "00000013494441547801010800f7ff00010203000102040035000ef6c11be0",
    "0000000049454e44ae426082",
  ]

  shown = grid_of(1, 2, (_, y) => Color { red: 1, green: 2, blue: u8(3 + y) })
  file = encode(:picture(shown))
  expect codec.hex(file) == expected.join("")
}

test "only the last block says that it's the last" {
  expect zlib_stream(List.filled(max_block_size, u8(7)))[2..7] == [1, 255, 255, 0, 0]

  stream = zlib_stream(List.filled(max_block_size + 1, u8(255)))
  expect stream[2..7] == [0, 255, 255, 0, 0]
  expect stream[7 + max_block_size..][..6] == [1, 1, 0, 254, 255, 255]
  expect stream.be32(stream.size - 4) == 0x77970ef2
}
