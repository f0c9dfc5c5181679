import ./fill { Origin }
import ../picture { Mask, grid_of }

// A white picture, whose gap is two squares that touch. One was copied from the right, and the
// other, which is smaller, from the top right corner.
fn two_scraps(side: Int, keep: Mask? = none) -> Picture {
  origins: Grid<Origin?> = grid_of(side, side, (x, y) => {
    if 0 <= x < 20 and 30 <= y < 50 { return Origin { dx: 40, dy: 0, across: 0, down: 0 } }
    if 0 <= x < 10 and 50 <= y < 60 {
      return Origin { dx: i32(side - 10), dy: -50, across: 0, down: 0 }
    }

    none
  })

  draw(
    Fill { picture: grid_of(side, side, (_, _) => gray(255)), origins, keep },
    scraps.find(origins),
  )
}

test "a scrap and its source have the same hue, and the rest is gray" {
  map = two_scraps(64)
  (first, second) = (scrap_color(0), scrap_color(1))
  expect map.at(0, 30) == first and map.at(40, 30) == dimmed(first, 195)
  expect map.at(9, 59) == second and map.at(63, 9) == dimmed(second, 195)
  expect map.cells.count(color => color.red != color.green or color.red != color.blue)
    == 2 * (400 + 100)
  expect map.at(20, 30) == gray(255) and map.at(21, 30) == gray(127)
}

test "whoever is kept is in stripes of two grays that nothing else has, and the rest is as it was" {
  keep = grid_of(64, 64, (x, y) => 15 <= x < 30 and 35 <= y < 45)
  (map, bare) = (two_scraps(64, keep), two_scraps(64))
  stripes = [gray(205), gray(150)]
  expect map.row(36)[24..28] == [stripes[0], stripes[0], stripes[1], stripes[1]]
  for i, color in map.cells {
    // The gap's outline is in column 20.
    expect if keep.cells[i] and i % 64 > 20 { stripes.has(color) } else { color == bare.cells[i] }
    expect not stripes.has(bare.cells[i])
  }
}

test "a thread runs from a dot in the scrap to a ring at its source" {
  map = two_scraps(200)
  expect map.at(9, 39) == gray(255)
  expect map.at(30, 39) == scrap_color(0)
  expect map.at(49, 39) == scrap_color(0) and map.at(49, 41) == gray(255)
}

test "the scraps that have threads all have different colors" {
  expect Set.of(List.filled_by(threaded_scraps, rank => scrap_color(rank))).size == threaded_scraps
}
