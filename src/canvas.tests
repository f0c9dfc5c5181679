import ./plain/level as plain
import ./samples { Wide, bits_of, canvas_of, colors_of, either, grainy, static_noise, streaks }

fn expect_same(canvas: Canvas, model: plain.Level) {
  expect canvas.width == model.hole.width and canvas.height == model.hole.height
  for y in 0..canvas.height {
    for x in 0..canvas.width { expect canvas.sample(x, y) == model.sample(x, y) }
  }
}

test "a canvas and its half have the plain version's samples" (
  width: Wide,
  is_even: Bool,
  is_static: Bool,
  seed: u8,
) {
  height = 17 + Int(is_even)
  picture = if is_static { static_noise(width, height, seed) } else { grainy(width, height, seed) }
  mask = streaks(width, height, seed)
  (canvas, model) = (canvas_of(picture, mask), plain.Level(picture, mask))
  expect_same(canvas, model)
  if model.halved() is some(half) { expect_same(canvas.halved(bits_of(mask).halved()), half) }
}

test "drawing in two parts gives the same canvas" {
  (width, cut) = (each(1, 2, 70), each(1..5))
  (picture, mask) = (grainy(width, 5, 1), streaks(width, 5, 1))
  colors = colors_of(picture)
  var canvas = Canvas.blank(width, 5)
  canvas.draw(bits_of(mask), 0, cut, colors[..3 * width * (cut + 1)])
  canvas.draw(bits_of(mask), cut, 5, colors[3 * width * (cut - 1)..])
  expect canvas == canvas_of(picture, mask)
}

test "a canvas without a hole is the one that's drawn with it hidden" (width: Wide, seed: u8) {
  (picture, mask) = (grainy(width, 34, seed), streaks(width, 34, seed))
  hole = either(mask, streaks(width, 34, Int(seed) + 1))
  expect canvas_of(picture, mask).without(bits_of(hole)) == canvas_of(picture, hole)
}

test "erasing a wider gap gives the canvas that's drawn with it hidden" (width: Wide, seed: u8) {
  (picture, mask) = (grainy(width, 12, seed), streaks(width, 12, seed))
  gap = either(mask, streaks(width, 12, Int(seed) + 1))
  var canvas = canvas_of(picture, mask)
  canvas.erase(bits_of(gap))
  expect canvas == canvas_of(picture, gap)
}
