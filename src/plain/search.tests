import ../picture { gray, grid_of }

fn level_with(is_in_hole: fn(Int, Int) -> Bool) -> Level {
  Level(grid_of(64, 40, (_, _) => gray(0)), grid_of(64, 40, is_in_hole))
}

test "a wide hole starts from a coarser level, and a scratch doesn't" {
  expect coarser(level_with((x, _) => x < 20)) is some(half) and half.hole.width == 32
  expect coarser(level_with((x, _) => x == 20)) is none
}

test "specks of paint that would leave a coarser level without sources keep it from being used" {
  expect coarser(level_with((x, y) => x < 20 or (x % 12 == 0 and y % 12 == 0))) is none
}
