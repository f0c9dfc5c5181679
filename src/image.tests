import ./picture { Color, Picture, grid_of }
import ./samples { Wide, bits_of, canvas_of, decode, encode, mask_from, static_noise }

fn input_of(file: [u8]) -> Input {
  Input { layout: netpbm.read_layout(file, file.size), contents: :whole(file) }
}

fn mask_in(file: [u8], piece_size: Size) -> Bitmap { load_mask(input_of(file), piece_size) }

fn file_of(shown: Picture, is_gray: Bool) -> List<u8> {
  if not is_gray { return encode(shown) }
  concat(["P5 {shown.width} {shown.height} 255\n", shown.cells.map(color => color.red)])
}

test "either input may be in color or in gray, and be read in pieces of any size" (
  width: Wide,
  is_gray: [Bool; 2],
  pieces: u8,
  seed: u8,
) {
  photo = file_of(static_noise(width, 10, seed), is_gray[0])
  mask = file_of(static_noise(width, 10, Int(seed) + 1), is_gray[1])
  (paint, piece_size) = (mask_from(decode(mask)), 1 + 4 * Int(pieces))
  expect mask_in(mask, piece_size) == bits_of(paint)

  expect load_picture(input_of(photo), bits_of(paint), piece_size)
    == canvas_of(decode(photo), paint)
}

test "paint is whatever is at least half as bright as white" {
  mask = grid_of(2, 1, (x, _) => Color { red: 255, green: 0, blue: u8(128 + x) })
  expect mask_in(encode(mask), 1).words == [0b10]
}

test "a mask or a keep mask of another size is refused, even if it has as many pixels" {
  (width, height) = each((10, 9), (9, 9), (10, 10))
  photo = input_of(encode(static_noise(9, 10, 1)))
  mask = input_of(encode(static_noise(width, height, 2)))
  expect load(photo, mask) fails :mask
  expect load_keep(mask, "keep.ppm", Bitmap.blank(9, 10)) fails :keep_mask("keep.ppm")
}
