import arrays
import ./picture { Color, gray, grid_of }
import ./samples { Wide, bits_of, canvas_of, static_noise }

// The red channel of a picture, as a gray image and as the picture that that stands for.
fn in_gray(shown: Picture) -> (Image, Picture) {
  layout = Layout { width: shown.width, height: shown.height, channels: 1, start: 2 }
  (
    Image { layout, contents: concat(["P5", shown.cells.map(color => color.red)]) },
    grid_of(shown.width, shown.height, (x, y) => gray(shown.at(x, y).red)),
  )
}

test "either input may be in color or in gray" (width: Wide, is_gray: [Bool; 2], seed: u8) {
  [(photo, photo_picture), (mask, mask_picture)] = arrays.map([0, 1], k => {
    noise = static_noise(width, 3, 2 * Int(seed) + k)
    if is_gray[k] { in_gray(noise) } else { (Image.of(noise), noise) }
  })

  gap = picture.mask_from(mask_picture)
  expect load(photo, mask) == (canvas_of(photo_picture, gap), bits_of(gap))
}

test "paint is whatever is at least half as bright as white" {
  mask = grid_of(2, 1, (x, _) => Color { red: 255, green: 0, blue: u8(128 + x) })
  expect load(Image.of(mask), Image.of(mask)).1.words == [0b10]
}
