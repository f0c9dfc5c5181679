import ../samples { Blot, mask_of }

fn square(left: Int, top: Int, side: Int) -> Mask {
  mask_of(17, 9, [Blot { left, top, width: side, height: side }])
}

test "a margin has square corners, and stops at the picture's edges" {
  expect widened(square(3, 4, 1), 0) == square(3, 4, 1)
  expect widened(square(3, 4, 1), 2) == square(1, 2, 5)
  expect widened(square(0, 0, 1), 2) == square(0, 0, 3)
  expect widened(square(16, 8, 1), 2) == square(14, 6, 3)
  expect widened(square(16, 8, 1), 100) == square(0, 0, 17)
  expect widened(square(0, 0, 0), 100) == square(0, 0, 0)
}

fn row_of(cells: Str) -> Mask { grid_of(cells.size, 1, (x, _) => cells[x] == '#') }

test "a margin leaves out whoever is kept, and carries on beyond them" {
  paint = row_of("....#....")
  expect widened(paint, 3, row_of("...#..###")) == row_of(".##.##...")

  // A mark on the paint keeps nothing.
  expect widened(paint, 3, paint) == row_of(".#######.")
}
