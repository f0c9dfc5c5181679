import sim
import tasks
import ./picture { Mask, Picture, gray, grid_of }
import ./plain/fill as plain
import ./samples {
  Blot, bits_of, canvas_of, either, grainy, is_clear_patch, mask_of, overlaid, static_noise,
}
import ./twins { fast_fill, plain_form }

type SmallSide = Int where 1 <= it <= 20

fn filled(picture: Picture, mask: Mask, seed: Int, keep: Mask? = none) -> plain.Fill {
  plain_form(fast_fill(picture, mask, seed, keep))
}

// Checks the spec's rules, a pixel at a time.
fn expect_faithful(picture: Picture, mask: Mask, done: plain.Fill) {
  expect done.picture.width == picture.width and done.picture.height == picture.height
  for y in 0..picture.height {
    for x in 0..picture.width {
      expect (done.origins.at(x, y) is not none) == mask.at(x, y)
      if done.origins.at(x, y) is some(origin) {
        (u, v) = (x + origin.dx, y + origin.dy)
        expect done.picture.at(x, y) == picture.at(u, v)
        expect is_clear_patch(mask, u - origin.across, v - origin.down)
        if done.keep is some(keep) {
          expect is_clear_patch(keep, u - origin.across, v - origin.down)
        }
      } else {
        expect done.picture.at(x, y) == picture.at(x, y)
      }
    }
  }
}

test "a gap is filled by the rules, unless no patch is clear of it" (
  width: SmallSide,
  height: SmallSide,
  blots: [Blot; 2],
  seed: Int,
) {
  (picture, mask) = (static_noise(width, height, seed), mask_of(width, height, blots))
  has_source = grid_of(width, height, (x, y) => is_clear_patch(mask, x, y)).cells.has(true)
  if has_source or not mask.cells.has(true) {
    expect_faithful(picture, mask, filled(picture, mask, seed))
  } else {
    expect filled(picture, mask, seed) fails :no_scenery
  }
}

test "one clear patch is enough, in any corner" {
  (left, top) = (each(0, 9), each(0, 7))
  mask = grid_of(17, 15, (x, y) => not (0 <= x - left < 8 and 0 <= y - top < 8))
  picture = static_noise(17, 15, 1)
  expect_faithful(picture, mask, filled(picture, mask, 1))
}

test "the seed decides the result, and what's under the paint doesn't" {
  mask = mask_of(45, 21, [Blot { left: 0, top: 3, width: 18, height: 24 }])
  (picture, other) = (static_noise(45, 21, 1), static_noise(45, 21, 2))
  repainted =
    grid_of(45, 21, (x, y) => if mask.at(x, y) { other.at(x, y) } else { picture.at(x, y) })
  done = filled(picture, mask, 7)
  expect_faithful(picture, mask, done)
  expect filled(repainted, mask, 7) == done
  expect filled(picture, mask, 8) != done
}

test "wallpaper is restored exactly" {
  tile = static_noise(6, 5, 3)
  wallpaper = grid_of(36, 30, (x, y) => tile.at(x % 6, y % 5))
  mask = mask_of(36, 30, [Blot { left: 13, top: 11, width: 9, height: 7 }])
  expect filled(wallpaper, mask, each(0..3)).picture == wallpaper
}

test "a horizon carries straight on behind a gap that's wider than a patch" {
  view = grid_of(56, 32, (_, y) => gray(if y < 15 { 210 } else { 60 }))
  mask = mask_of(56, 32, [Blot { left: 18, top: 6, width: 18, height: 18 }])
  expect filled(view, mask, 1).picture == view
}

test "a gap is filled by the rules, unless no patch is clear of it and of whoever is kept" (
  width: SmallSide,
  height: SmallSide,
  painted: Blot,
  marked: Blot,
  seed: Int,
) {
  picture = static_noise(width, height, seed)
  (mask, keep) = (mask_of(width, height, [painted]), mask_of(width, height, [marked]))
  hole = either(mask, keep)
  has_source = grid_of(width, height, (x, y) => is_clear_patch(hole, x, y)).cells.has(true)
  if has_source or not mask.cells.has(true) {
    done = filled(picture, mask, seed, keep)
    expect done.keep == keep
    expect_faithful(picture, mask, done)
  } else {
    expect filled(picture, mask, seed, keep) fails :no_scenery_with_keep
  }
}

test "keeping a friend is like painting her out and pasting her back, whatever her colors" {
  set_time_limit(120s)
  mask = mask_of(60, 22, [Blot { left: 8, top: 3, width: 10, height: 16 }])
  keep = mask_of(60, 22, [
    each(
      Blot { left: 18, top: 1, width: 9, height: 20 },  // She touches the gap.
      Blot { left: 13, top: 5, width: 12, height: 7 },  // Her mark goes over the paint.
      Blot { left: 2, top: 0, width: 22, height: 22 },  // She's all around it.
      Blot { left: 24, top: 9, width: 1, height: 1 },   // She's a speck, and further off.
      Blot { left: 9, top: 4, width: 4, height: 4 },    // She's all painted over.
    ),
  ])

  picture = grainy(60, 22, 1)
  (done, by_hand) = (filled(picture, mask, 3, keep), filled(picture, either(mask, keep), 3))
  expect_faithful(picture, mask, done)
  expect done.picture == overlaid(picture, by_hand.picture, mask)

  recolored = overlaid(picture, static_noise(60, 22, 2), keep)
  again = filled(recolored, mask, 3, keep)
  expect again.origins == done.origins
  expect again.picture == overlaid(recolored, done.picture, mask)
}
