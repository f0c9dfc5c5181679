import ../picture { gray }
import ../samples { Blot, is_clear_patch, mask_of, static_noise }

type Corner = Int where 0 <= it <= 4
type SmallSide = Int where 8 <= it <= 20

fn plain_distance(level: Level, x: Int, y: Int, u: Int, v: Int) -> Int {
  var total = 0
  for down in 0..8 {
    for across in 0..8 {
      (a, b) = (level.sample(x + across, y + down), level.sample(u + across, v + down))
      for c in 0..4 { total += (Int(a[c]) - b[c]).pow(2) }
    }
  }

  total
}

test "a distance is exact unless it reaches the limit" (seed: u8, corners: [Corner; 4], limit: u8) {
  [x, y, u, v] = corners
  level = Level(static_noise(12, 12, seed), mask_of(12, 12, []))
  exact = plain_distance(level, x, y, u, v)
  expect level.distance(x, y, u, v, i32(exact + 1)) == exact

  low_limit = i32(exact * limit / 255)
  expect low_limit <= level.distance(x, y, u, v, low_limit) <= exact
}

test "the greatest distance doesn't wrap" {
  level = level_of(mask_of(16, 8, []), (x, _) => [u8(if x < 8 { 0 } else { 255 }); 4])
  expect level.distance(0, 0, 8, 0, i32.max_value()) == 64 * 4 * 255 * 255
}

test "the sources are the patches that are inside the picture and clear of the hole" (
  width: SmallSide,
  height: SmallSide,
  blots: [Blot; 2],
) {
  mask = mask_of(width, height, blots)
  level = Level(static_noise(width, height, 0), mask)
  for y in -1..=height {
    for x in -1..=width { expect level.is_source(x, y) == is_clear_patch(mask, x, y) }
  }
}

test "roughness looks at a pixel's neighbors, but not under the paint" {
  stripes = grid_of(8, 8, (x, _) => gray(if x % 2 == 0 { 10 } else { 20 }))
  level = Level(stripes, mask_of(8, 8, [Blot { left: 5, top: 0, width: 1, height: 8 }]))
  expect level.sample(2, 3) == [10, 10, 10, 20]
  expect level.sample(4, 3) == [10, 10, 10, 13]
  expect level.sample(5, 3) == [0, 0, 0, 0]
}

test "halving averages the colors, keeps all of the hole, and stops before a patch won't fit" {
  ramp = grid_of(17, 15, (x, _) => gray(u8(10 * x)))
  half = Level(ramp, mask_of(17, 15, [Blot { left: 3, top: 3, width: 2, height: 1 }])).halved()
    else panic("there's room")
  expect half.hole == mask_of(9, 8, [Blot { left: 1, top: 1, width: 2, height: 1 }])
  expect half.sample(0, 0)[0] == 5 and half.sample(8, 7)[0] == 160
  expect half.halved() is none
}
