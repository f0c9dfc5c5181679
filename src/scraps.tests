import random
import ./elect { Origin }
import ./picture { Grid, grid_of }
import ./plain/fill as plain_fill
import ./plain/scraps as plain

// Few offsets, at random, make scraps with holes and branches.
test "the scraps, their order and their middles are the plain version's" (seed: u16) {
  var rng = random.new(seed)
  (kinds, holes) = (1 + rng.below(3), 2 + rng.below(6))
  origins: Grid<plain_fill.Origin?> = grid_of(9, 7, (_, _) => {
    if rng.below(holes) == 0 { return none }
    plain_fill.Origin { dx: 1, dy: i32(rng.below(kinds)), across: u8(rng.below(2)), down: 0 }
  })

  var rows = List.filled(7, List<Run>())
  for i, cell in origins.cells {
    plain_fill.Origin { dx, dy, across, down } = cell else continue
    rows[i / 9].push(Run {
      start: i32(i % 9),
      end: i32(i % 9 + 1),
      origin: Origin { dx, dy, across, down },
    })
  }

  (found, expected) = (find(rows), plain.find(origins))
  expect found.scraps.size == expected.size
  for rank, scrap in found.scraps {
    (spans, model) = (found.spans_of(scrap), expected[rank])
    pixels = spans.flat_map(
      span => List.filled_by(span.end - span.start, k => (Int(span.y), span.start + k))
    )
    expect pixels == model.pixels.map(pixel => (pixel.y, pixel.x)).sorted()
    expect scrap.size == pixels.size and scrap.offset.dy == model.dy
    expect middle(spans) == Point { x: model.middle().x, y: model.middle().y }
  }
}
