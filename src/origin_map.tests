import ./elect { Origin, Run }
import ./picture { grid_of }
import ./plain/origin_map as plain
import ./plain/scraps as plain_scraps
import ./samples { bits_of, canvas_of, grainy }
import ./twins { any_snap, drawn, fast_fill, plain_form }

fn expect_plain_map(done: Fill) {
  (map, model) = (OriginMap(done, scraps.find(done.rows)), plain_form(done))
  expect drawn(done.gap.width, done.gap.height, (y, edit row) => map.draw_row(done, y, edit row))
    == plain.draw(model, plain_scraps.find(model.origins))
}

type Width = Int where 8 <= it <= 70

test "the map is the plain version's" (width: Width, seed: u8) {
  (picture, mask) = any_snap(width, 10, seed)
  expect_plain_map(fast_fill(picture, mask, seed) catch fill.Problem(_) { return })
}

test "the map is the plain version's with a keep mask" (width: Width, seed: u8) {
  ((picture, mask), (_, keep)) = (any_snap(width, 10, seed), any_snap(width, 10, Int(seed) + 1))
  expect_plain_map(fast_fill(picture, mask, seed, keep) catch fill.Problem(_) { return })
}

// There are more scraps than threads. They're in two corners, and their sources lie all around, so
// the threads cross, and some dots hang over the edges.
test "the map is the plain version's with threads" {
  set_time_limit(120s)
  mask = grid_of(210, 200, (x, y) => (x < 20 and y < 6) or (x >= 207 and y >= 197))
  var rows = List.filled(200, List<Run>())
  for y in 0..6 {
    for k in 0..10 {
      origin = Origin {
        dx: i32(k * k * 2),
        dy: i32(7 + (k * 67 + y / 3 * 90) % 170),
        across: 0,
        down: 0,
      }

      rows[y].push(Run { start: i32(2 * k), end: i32(2 * k + 2), origin })
    }
  }

  for y in 197..200 {
    rows[y].push(Run {
      start: 207,
      end: 210,
      origin: Origin { dx: -207, dy: 0, across: 0, down: u8(y - 192) },
    })
  }

  keep = each(none, some(bits_of(grid_of(210, 200, (x, y) => 30 < x < 140 and y < 5))))
  expect_plain_map(Fill(canvas_of(grainy(210, 200, 1), mask), bits_of(mask), rows, keep))
}
