import ../picture { grid_of }

// A digit is a pixel that comes from that many rows below, and a dot is outside the gap.
fn origins_from(rows: [Str]) -> Grid<Origin?> {
  grid_of(rows[0].size, rows.size, (x, y) => {
    rows[y][x].to_digit(10).map(dy => Origin { dx: 0, dy: i32(dy), across: 0, down: 0 })
  })
}

test "pixels are in one scrap if they share an offset and are joined by their sides" {
  found = find(origins_from(["2.1.1", "2.111", ".2..3"]))
  expect found.map(scrap => (scrap.dy, scrap.pixels.size)) == [(1, 5), (2, 2), (2, 1), (3, 1)]
}

type Offset = Int where 0 <= it <= 1

test "every filled pixel is in exactly one scrap, which has its offset" (
  cells: [(Offset, Offset)?; 12],
) {
  origins = grid_of(4, 3, (x, y) => {
    cells[4 * y + x].map(((dx, dy)) => Origin { dx: i32(dx), dy: i32(dy), across: 0, down: 0 })
  })

  var rebuilt: [(Offset, Offset)?; 12] = [none; 12]
  for scrap in find(origins) {
    for pixel in scrap.pixels {
      expect rebuilt[4 * pixel.y + pixel.x] is none
      rebuilt[4 * pixel.y + pixel.x] = (scrap.dx, scrap.dy)
    }
  }

  expect rebuilt == cells
}

test "the middle of a ring is on the ring" {
  expect find(origins_from(["111", "111", "111"]))[0].middle() == Point { x: 1, y: 1 }
  expect Point { x: 1, y: 1 }.neighbors().has(find(origins_from(["111", "1.1", "111"]))[0].middle())
}
