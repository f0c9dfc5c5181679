import sim
import tasks
import ./picture { Mask, Picture, gray, grid_of }
import ./plain/fill as plain
import ./samples { Blot, bits_of, canvas_of, is_clear_patch, mask_of, static_noise }
import ./twins { fast_fill, plain_form }

type SmallSide = Int where 1 <= it <= 20

fn filled(picture: Picture, mask: Mask, seed: Int) -> plain.Fill {
  plain_form(fast_fill(picture, mask, seed))
}

// Checks the spec's rules, a pixel at a time.
fn expect_faithful(picture: Picture, mask: Mask, done: plain.Fill) {
  expect done.picture.width == picture.width and done.picture.height == picture.height
  for y in 0..picture.height {
    for x in 0..picture.width {
      expect (done.origins.at(x, y) is not none) == mask.at(x, y)
      if done.origins.at(x, y) is some(origin) {
        (u, v) = (x + origin.dx, y + origin.dy)
        expect done.picture.at(x, y) == picture.at(u, v)
        expect is_clear_patch(mask, u - origin.across, v - origin.down)
      } else {
        expect done.picture.at(x, y) == picture.at(x, y)
      }
    }
  }
}

test "a gap is filled by the rules, unless no patch is clear of it" (
  width: SmallSide,
  height: SmallSide,
  blots: [Blot; 2],
  seed: Int,
) {
  (picture, mask) = (static_noise(width, height, seed), mask_of(width, height, blots))
  has_source = grid_of(width, height, (x, y) => is_clear_patch(mask, x, y)).cells.has(true)
  if has_source or not mask.cells.has(true) {
    expect_faithful(picture, mask, filled(picture, mask, seed))
  } else {
    expect filled(picture, mask, seed) fails :no_scenery
  }
}

test "one clear patch is enough, in any corner" {
  (left, top) = (each(0, 9), each(0, 7))
  mask = grid_of(17, 15, (x, y) => not (0 <= x - left < 8 and 0 <= y - top < 8))
  picture = static_noise(17, 15, 1)
  expect_faithful(picture, mask, filled(picture, mask, 1))
}

test "a mask of another size is refused, even if it has as many pixels" {
  expect fill(Canvas.blank(9, 10), Bitmap.blank(10, 9), 1) fails :sizes_differ
}

test "the seed decides the result, and what's under the paint doesn't" {
  mask = mask_of(45, 21, [Blot { left: 0, top: 3, width: 18, height: 24 }])
  (picture, other) = (static_noise(45, 21, 1), static_noise(45, 21, 2))
  repainted =
    grid_of(45, 21, (x, y) => if mask.at(x, y) { other.at(x, y) } else { picture.at(x, y) })
  done = filled(picture, mask, 7)
  expect_faithful(picture, mask, done)
  expect filled(repainted, mask, 7) == done
  expect filled(picture, mask, 8) != done
}

test "wallpaper is restored exactly" {
  tile = static_noise(6, 5, 3)
  wallpaper = grid_of(36, 30, (x, y) => tile.at(x % 6, y % 5))
  mask = mask_of(36, 30, [Blot { left: 13, top: 11, width: 9, height: 7 }])
  expect filled(wallpaper, mask, each(0..3)).picture == wallpaper
}

test "a horizon carries straight on behind a gap that's wider than a patch" {
  view = grid_of(56, 32, (_, y) => gray(if y < 15 { 210 } else { 60 }))
  mask = mask_of(56, 32, [Blot { left: 18, top: 6, width: 18, height: 18 }])
  expect filled(view, mask, 1).picture == view
}
