import ./picture { Color, gray, grid_of }
import ./samples { decode, encode }

test "the format, worked by hand" {
  two = grid_of(2, 1, (x, _) => Color { red: u8(97 + x), green: ' ', blue: '#' })
  expect encode(two) == "P6\n2 1\n255\na #b #".bytes
  expect decode("P6\n2 1\n255\na #b #") == two
}

test "a gray file, with comments, whose first pixel looks like a blank" {
  expect decode("P5 # made by 3 hands\r\n1\t2#\n 255\n\na").cells == [gray('\n'), gray('a')]
}

type Short = Int where 1 <= it <= 5

test "decoding undoes encoding" (width: Short, height: Short, colors: [Color; 25]) {
  original = grid_of(width, height, (x, y) => colors[5 * y + x])
  expect decode(encode(original)) == original
}

test "each kind of damage is named" {
  expect decode("") fails :wrong_format
  expect decode("P3 1 1 255 0 0 0") fails :wrong_format
  expect decode("P51 1 255 a") fails :bad_header
  expect decode("P5 1 -1 255 a") fails :bad_header
  expect decode("P5 1 1 255a") fails :bad_header
  expect decode("P5 99999999999999999999 1 255 a") fails :bad_header
  expect decode("P5 0 1 255 ") fails :bad_size
  expect decode("P5 1 2147483648 255 a") fails :bad_size
  expect decode("P5 1 1 65535 ab") fails :not_8_bit
  expect decode("P6 2147483647 2147483647 255 abc") fails :cut_short
  expect decode("P6 1 1 255 abcd") fails :trailing_bytes
}

test "a file that's cut short anywhere is refused, and past its magic word it's for that" {
  file = "P6\n# hello\n2 1\n255\nabcdef".bytes
  size = each(0..file.size)
  if size < 2 {
    expect decode(file[..size]) fails :wrong_format
  } else if size < file.size - 6 {
    expect decode(file[..size]) fails :header_cut_short
  } else {
    expect decode(file[..size]) fails :cut_short
  }
}
