import ./samples { mask_from }

test "a grid's cells are in reading order" {
  grid = grid_of(3, 2, (x, y) => 10 * y + x)
  expect grid.cells == [0, 1, 2, 10, 11, 12]
  expect grid.at(2, 1) == 12 and grid.row(1) == [10, 11, 12]
  expect grid.contains(2, 1) and not grid.contains(3, 0) and not grid.contains(0, -1)
}

test "paint is whatever is at least half as bright as white" {
  levels: List<u8> = [0, 127, 128, 255]
  expect mask_from(grid_of(4, 1, (x, _) => gray(levels[x]))).cells == [false, false, true, true]
}

test "a mask's drawing reads back as the same mask" (pattern: u8) {
  mask = grid_of(4, 2, (x, y) => (pattern >> (4 * y + x)) & 1 == 1)
  expect mask_from(drawing_of(mask)) == mask
}
