import ./picture { grid_of }
import ./plain/guess as plain
import ./samples { Wide, grainy }
import ./twins { any_snap, expect_same_samples, levels_of }

test "the guess is the plain version's" (width: Wide, seed: u8) {
  var (level, model) = levels_of(any_snap(width, 14, seed))
  if level.source_count() == 0 { return }

  paint(edit level)
  plain.paint(edit model)
  expect_same_samples(level, model)
}

test "the guess is the plain version's for a pixel with no scenery in its row or its column" {
  var (level, model) = levels_of((grainy(10, 10, 1), grid_of(10, 10, (x, y) => x > 7 or y > 7)))
  paint(edit level)
  plain.paint(edit model)
  expect_same_samples(level, model)
}
