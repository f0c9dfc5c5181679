import ../picture { gray, grid_of }
import ../samples { Blot, mask_of }

test "an edge carries straight on across the hole, whether it's level or upright" {
  is_level = each(true, false)
  halves =
    grid_of(24, 24, (x, y) => gray(if (if is_level { y } else { x }) < 14 { 200 } else { 40 }))
  var level = Level(halves, mask_of(24, 24, [Blot { left: 9, top: 9, width: 10, height: 10 }]))
  paint(edit level)
  for y in 0..24 {
    for x in 0..24 { expect level.sample(x, y)[0] == halves.at(x, y).red }
  }
}

test "a slope is continued" {
  slope = grid_of(20, 8, (x, _) => gray(u8(10 * x)))
  var level = Level(slope, mask_of(20, 8, [Blot { left: 10, top: 0, width: 3, height: 8 }]))
  paint(edit level)
  expect [10, 11, 12].map(x => level.sample(x, 4)[0]) == [100, 110, 120]
}

test "a pixel with no scenery in its row or its column is guessed too" {
  cross = [
    Blot { left: 8, top: 0, width: 2, height: 10 },
    Blot { left: 0, top: 8, width: 10, height: 2 },
  ]
  var level = Level(grid_of(10, 10, (_, _) => gray(77)), mask_of(10, 10, cross))
  paint(edit level)
  expect level.sample(9, 9) == [77, 77, 77, 0] and level.sample(9, 0) == [77, 77, 77, 0]
}

test "a hole in a corner is guessed along the direction in which other lines' ends agree" {
  is_level = each(true, false)
  halves =
    grid_of(24, 24, (x, y) => gray(if (if is_level { y } else { x }) < 18 { 200 } else { 40 }))
  corner = Blot { left: 14, top: 14, width: 10, height: 10 }
  far = if is_level {
    Blot { left: 9, top: 14, width: 2, height: 8 }
  } else {
    Blot { left: 14, top: 9, width: 8, height: 2 }
  }

  var level = Level(halves, mask_of(24, 24, [corner, far]))
  paint(edit level)
  for y in 0..24 {
    for x in 0..24 {
      expect (Int(level.sample(x, y)[0]) - halves.at(x, y).red).abs() < 8
    }
  }
}
