import ./fill { Origin }
import ../picture { grid_of }

// A white picture, whose gap is two squares that touch. One was copied from the right, and the
// other, which is smaller, from the top right corner.
fn two_scraps(side: Int) -> Picture {
  origins: Grid<Origin?> = grid_of(side, side, (x, y) => {
    if 0 <= x < 20 and 30 <= y < 50 { return Origin { dx: 40, dy: 0, across: 0, down: 0 } }
    if 0 <= x < 10 and 50 <= y < 60 {
      return Origin { dx: i32(side - 10), dy: -50, across: 0, down: 0 }
    }

    none
  })

  draw(Fill { picture: grid_of(side, side, (_, _) => gray(255)), origins }, scraps.find(origins))
}

test "a scrap and its source have the same hue, and the rest is gray" {
  map = two_scraps(64)
  (first, second) = (scrap_color(0), scrap_color(1))
  expect map.at(0, 30) == first and map.at(40, 30) == dimmed(first, 195)
  expect map.at(9, 59) == second and map.at(63, 9) == dimmed(second, 195)
  expect map.cells.count(color => color.red != color.green or color.red != color.blue)
    == 2 * (400 + 100)
  expect map.at(20, 30) == gray(255) and map.at(21, 30) == gray(127)
}

test "a thread runs from a dot in the scrap to a ring at its source" {
  map = two_scraps(200)
  expect map.at(9, 39) == gray(255)
  expect map.at(30, 39) == scrap_color(0)
  expect map.at(49, 39) == scrap_color(0) and map.at(49, 41) == gray(255)
}

test "the scraps that have threads all have different colors" {
  expect Set.of(List.filled_by(threaded_scraps, rank => scrap_color(rank))).size == threaded_scraps
}
