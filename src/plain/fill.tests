import sim
import tasks
import ../picture { gray, grid_of }
import ../samples { Blot, is_clear_patch, mask_of, static_noise }

type SmallSide = Int where 1 <= it <= 20

// Checks the spec's rules, a pixel at a time.
fn expect_faithful(picture: Picture, mask: Mask, done: Fill) {
  expect done.picture.width == picture.width and done.picture.height == picture.height
  for y in 0..picture.height {
    for x in 0..picture.width {
      expect (done.origins.at(x, y) is not none) == mask.at(x, y)
      if done.origins.at(x, y) is some(origin) {
        (u, v) = (x + origin.dx, y + origin.dy)
        expect done.picture.at(x, y) == picture.at(u, v)
        expect is_clear_patch(mask, u - origin.across, v - origin.down)
        if done.keep is some(keep) {
          expect is_clear_patch(keep, u - origin.across, v - origin.down)
        }
      } else {
        expect done.picture.at(x, y) == picture.at(x, y)
      }
    }
  }
}

test "a gap is filled by the rules, unless no patch is clear of it" (
  width: SmallSide,
  height: SmallSide,
  blots: [Blot; 2],
  seed: Int,
) {
  (picture, mask) = (static_noise(width, height, seed), mask_of(width, height, blots))
  has_source = grid_of(width, height, (x, y) => is_clear_patch(mask, x, y)).cells.has(true)
  if has_source or not mask.cells.has(true) {
    expect_faithful(picture, mask, fill(picture, mask, seed))
  } else {
    expect fill(picture, mask, seed) fails :no_scenery
  }
}

test "whoever is kept stays and isn't borrowed from, and their colors don't matter" {
  mask = mask_of(30, 14, [Blot { left: 8, top: 3, width: 6, height: 8 }])
  keep = mask_of(30, 14, [
    each(
      Blot { left: 14, top: 0, width: 5, height: 14 },  // She touches the gap.
      Blot { left: 11, top: 5, width: 8, height: 3 },   // Her mark goes over the paint.
      Blot { left: 0, top: 0, width: 22, height: 14 },  // She's all around it.
    ),
  ])

  (picture, other) = (static_noise(30, 14, 1), static_noise(30, 14, 2))
  recolored =
    grid_of(30, 14, (x, y) => if keep.at(x, y) { other.at(x, y) } else { picture.at(x, y) })
  (done, again) = (fill(picture, mask, 1, keep), fill(recolored, mask, 1, keep))
  expect_faithful(picture, mask, done)
  expect_faithful(recolored, mask, again)
  expect again.origins == done.origins and done.keep == keep
}

test "one clear patch is enough, in any corner" {
  (left, top) = (each(0, 9), each(0, 7))
  mask = grid_of(17, 15, (x, y) => not (0 <= x - left < 8 and 0 <= y - top < 8))
  picture = static_noise(17, 15, 1)
  expect_faithful(picture, mask, fill(picture, mask, 1))
}

test "a mask of another size is refused, even if it has as many pixels" {
  expect fill(static_noise(9, 10, 1), mask_of(10, 9, []), 1) fails :sizes_differ
}

test "the seed decides the result, and what's under the paint doesn't" {
  mask = mask_of(45, 21, [Blot { left: 0, top: 3, width: 18, height: 24 }])
  (picture, other) = (static_noise(45, 21, 1), static_noise(45, 21, 2))
  repainted =
    grid_of(45, 21, (x, y) => if mask.at(x, y) { other.at(x, y) } else { picture.at(x, y) })
  done = fill(picture, mask, 7)
  expect_faithful(picture, mask, done)
  expect fill(repainted, mask, 7) == done
  expect fill(picture, mask, 8) != done
}

test "wallpaper is restored exactly" {
  tile = static_noise(6, 5, 3)
  wallpaper = grid_of(36, 30, (x, y) => tile.at(x % 6, y % 5))
  mask = mask_of(36, 30, [Blot { left: 13, top: 11, width: 9, height: 7 }])
  expect fill(wallpaper, mask, each(0..3)).picture == wallpaper
}

test "a horizon carries straight on behind a gap that's wider than a patch" {
  view = grid_of(56, 32, (_, y) => gray(if y < 15 { 210 } else { 60 }))
  mask = mask_of(56, 32, [Blot { left: 18, top: 6, width: 18, height: 18 }])
  expect fill(view, mask, 1).picture == view
}

test "the list of origins, worked by hand" {
  origin = Origin { dx: 20, dy: 10, across: 3, down: 7 }
  origins: Grid<Origin?> = grid_of(3, 2, (x, y) => if x == 2 and y == 1 { origin } else { none })
  expect Fill { picture: static_noise(3, 2, 1), origins }.origins_csv()
    == "x,y,from_x,from_y,patch_x,patch_y\n2,1,22,11,19,4\n"
}

test "an origin that breaks a rule is never pasted" {
  sim.allow_panics(1)
  (picture, mask) = (static_noise(10, 8, 1), grid_of(10, 8, (x, y) => x == 0 and y == 0))
  good = Origin { dx: 2, dy: 0, across: 0, down: 0 }
  var origins: Grid<Origin?> = grid_of(10, 8, (_, _) => none)
  origins.cells[0] = good
  expect paste(picture, mask, origins).at(0, 0) == picture.at(2, 0)

  match each(0..5) {
    0 => origins.cells[0] = none
    1 => origins.cells[1] = Origin { ..good, dx: 1 }       // This pixel isn't in the gap.
    2 => origins.cells[0] = Origin { ..good, across: 2 }   // The patch touches the gap.
    3 => origins.cells[0] = Origin { ..good, dx: 3 }       // It sticks out on the right.
    else => origins.cells[0] = Origin { ..good, down: 1 }  // It sticks out at the top.
  }

  expect tasks.isolated(() => paste(picture, mask, origins)) fails tasks.StopReport { .. }
}
