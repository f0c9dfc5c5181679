import ./picture { gray, grid_of }
import ./samples { Wide, is_clear_patch }
import ./twins { any_snap, expect_same_samples, levels_of }

test "the sources are the patches that are inside the picture and clear of the hole" (
  width: Wide,
  seed: u8,
) {
  (picture, mask) = any_snap(width, 10, seed)
  (level, model) = levels_of((picture, mask))
  expect level.source_count() == model.source_count()
  for y in -1..=10 {
    for x in -1..=width { expect level.is_source(x, y) == is_clear_patch(mask, x, y) }
  }
}

type Corner = Int where 0 <= it <= 4

test "a distance is the plain version's" (seed: u8, corners: [Corner; 4]) {
  [x, y, u, v] = corners
  (level, model) = levels_of(any_snap(12, 12, seed))
  expect level.distance(x, y, u, v) == model.distance(x, y, u, v, i32.max_value())
}

test "the greatest distance doesn't wrap" {
  var canvas = Canvas.blank(16, 8)
  for y in 0..8 {
    for x in 8..16 { canvas.set(x, y, [255; 4]) }
  }

  level = Level(canvas, Bitmap.blank(16, 8))
  expect level.distance(0, 0, 8, 0) == 64 * 4 * 255 * 255
  expect level.distances(0, 0, 8, 0)[0] == 64 * 4 * 255 * 255
}

fn levels_with(is_painted: fn(Int, Int) -> Bool) -> Level {
  levels_of((grid_of(64, 40, (_, _) => gray(0)), grid_of(64, 40, is_painted))).0
}

test "a wide hole starts from a coarser level, and a scratch doesn't" {
  (level, model) = levels_of((any_snap(64, 40, 1).0, grid_of(64, 40, (x, _) => x < 20)))
  expect_same_samples(level.coarser() else panic("it's wide"), model.halved() else panic("it fits"))
  expect levels_with((x, _) => x == 20).coarser() is none
}

test "specks of paint that would leave a coarser level without sources keep it from being used" {
  expect levels_with((x, y) => x < 20 or (x % 12 == 0 and y % 12 == 0)).coarser() is none
}

test "wires that would leave a coarser level without sky keep it from being used" {
  has_wires = each(true, false)
  view = grid_of(48, 80, (_, y) => gray(if y < 40 { 100 } else { 200 }))
  mask = grid_of(48, 80, (x, y) => (x < 18 and y < 18) or (has_wires and y is 10 | 21 | 32))
  expect (levels_of((view, mask)).0.coarser() is none) == has_wires
}
