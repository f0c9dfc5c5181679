import random
import ./picture { Mask, Picture, grid_of }
import ./plain/field as plain
import ./samples { Wide, grainy }
import ./twins { any_snap, expect_same_matches, levels_of }

// Sweeps both ways, from random sources. Only the first sweep has any stale costs.
fn expect_plain_sweeps(snap: (Picture, Mask), seed: Int) {
  (level, model) = levels_of(snap)
  if level.source_count() == 0 { return }

  var rng = random.new(seed), matches = field.scattered(level, edit rng)
  var model_rng = random.new(seed), model_field = plain.Field.scattered(model, edit model_rng)
  nothing = Bitmap.blank(level.hole.width, level.hole.height)
  var sweeper = Sweeper(level)
  for round in 0..3 {
    before = copy model_field.matches
    model_field.sweep(model, if round == 1 { :forward } else { :backward }, edit model_rng)
    changes = sweeper.sweep(
      edit matches,
      level,
      if round == 0 { level.hole } else { nothing },
      if round == 1 { :forward } else { :backward },
      rng.next(),
    )

    expect_same_matches(matches, model_field)
    costs = sweeper.shares.flat_map(share => copy share.costs[share.band.start..share.band.end])
    expect costs == model_field.matches.map(each => each.cost)
    var expected = List<Change>()
    for i, now in model_field.matches {
      (from, to) =
        (Offset { dx: before[i].dx, dy: before[i].dy }, Offset { dx: now.dx, dy: now.dy })
      if from != to { expected.push(Change { x: now.x, y: now.y, from, to }) }
    }

    expect changes.flatten() == expected
  }
}

test "sweeps find the plain version's matches, and list the changes" (width: Wide, seed: u8) {
  expect_plain_sweeps(any_snap(width, 13, seed), seed)
}

test "sweeps find the plain version's matches in bands that begin in the middle of a word" {
  set_time_limit(120s)
  expect_plain_sweeps((grainy(150, 24, 3), grid_of(150, 24, (x, y) => x < 130 + y % 3)), 1)
}
