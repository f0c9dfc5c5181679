import ../picture { Mask, gray, grid_of }
import ../samples { Blot, is_clear_patch, mask_of, static_noise }

type SmallSide = Int where 15 <= it <= 26

fn expect_sound(field: Field, mask: Mask) {
  var targets = List<(Int, Int)>()
  for y in 0..=mask.height - 8 {
    for x in 0..=mask.width - 8 {
      if not is_clear_patch(mask, x, y) { targets.push((x, y)) }
    }
  }

  expect field.matches.map(each => (Int(each.x), Int(each.y))) == targets
  for each in field.matches {
    expect is_clear_patch(mask, each.x + each.dx, each.y + each.dy)
  }
}

test "every target always has a clear source, and no sweep makes a match worse" (
  width: SmallSide,
  height: SmallSide,
  blot: Blot,
  seed: u8,
) {
  mask = mask_of(width, height, [blot])
  level = Level(static_noise(width, height, seed), mask)
  if level.source_count() == 0 { return }

  var rng = random.new(seed), field = Field.scattered(level, edit rng)
  expect_sound(field, mask)
  field.sweep(level, :forward, edit rng)
  earlier = copy field.matches
  field.sweep(level, :backward, edit rng)
  expect_sound(field, mask)
  for i, now in field.matches {
    expect now.cost <= earlier[i].cost
    expect now.cost == level.distance(now.x, now.y, now.x + now.dx, now.y + now.dy, i32.max_value())
  }
}

// Noise that repeats after 24 columns, so the only good offset for the hole on the left is (24, 0).
fn twins() -> Level {
  half = static_noise(24, 20, 5)
  mask = mask_of(48, 20, [Blot { left: 10, top: 9, width: 1, height: 2 }])
  Level(grid_of(48, 20, (x, y) => half.at(x % 24, y)), mask)
}

test "one sweep carries a good offset from a corner to every target" {
  direction = each(Direction.all)
  level = twins()
  var rng = random.new(1), field = Field.scattered(level, edit rng)
  edit corner = field.matches[if direction is :forward { 0 } else { field.matches.size - 1 }]
  corner = Match { ..corner, dx: 24, dy: 0 }
  field.sweep(level, direction, edit rng)
  expect field.matches.all(each => each.dx == 24 and each.dy == 0)
}

test "random jumps find an offset that no neighbor has" {
  level = twins()
  var rng = random.new(each(0..4)), field = field_of(level, (_, _) => (18, 2))
  for _ in 0..8 { field.sweep(level, :forward, edit rng) }
  field.sweep(level, :backward, edit rng)
  expect field.matches.all(each => each.dx == 24 and each.dy == 0)
}

test "a jump reaches both ends of its window, and stays in the picture" {
  expect jump(10, 3, 100, 0) == 7 and jump(10, 3, 100, u32.max_value()) == 13
  expect jump(1, 50, 20, 0) == 0 and jump(1, 50, 20, u32.max_value()) == 19
}

test "enlarging doubles the offsets" {
  mask = mask_of(48, 20, [Blot { left: 6, top: 8, width: 2, height: 2 }])
  fine = Level(grid_of(48, 20, (_, _) => gray(9)), mask)
  coarse = field_of(fine.halved() else panic("there's room"), (x, _) => (10 + x, 0))
  for each in coarse.enlarged(fine).matches {
    expect each.dx == 2 * (10 + max(each.x / 2 - 2, 0)) and each.dy == 0
  }
}

test "an enlarged field has clear sources, at odd sizes and at every edge" {
  (width, height) = each((24, 24), (23, 24), (24, 23), (23, 15))
  (left, top) = (each(0, 3, width - 4, width - 1), each(0, 3, height - 4, height - 1))
  mask = mask_of(width, height, [Blot { left, top, width: 1, height: 1 }])
  fine = Level(grid_of(width, height, (_, _) => gray(9)), mask)
  var rng = random.new(left + top)
  coarse = Field.scattered(fine.halved() else panic("there's room"), edit rng)
  expect_sound(coarse.enlarged(fine), mask)
}
