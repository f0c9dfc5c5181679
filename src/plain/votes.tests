import random
import ../samples { Blot, mask_of, static_noise }

// A level of noise with a hole, and matches that have had one sweep. Its right side is kept clear.
fn swept(blots: [Blot], seed: Int) -> (Level, Field) {
  narrow = blots.map(blot => Blot {
    ..blot,
    left: blot.left % 8,
    top: blot.top % 12,
    width: blot.width % 6,
  })

  level = Level(static_noise(22, 12, seed), mask_of(22, 12, narrow))
  var rng = random.new(seed), field = Field.scattered(level, edit rng)
  field.sweep(level, :forward, edit rng)
  (level, field)
}

// The plain way to find a pixel's voters, and their weights.
fn voters(field: Field, weights: [F32], x: Int, y: Int) -> List<(Match, F64)> {
  var found = List<(Match, F64)>()
  for i, each in field.matches {
    if 0 <= x - each.x < 8 and 0 <= y - each.y < 8 { found.push((each, F64(weights[i]))) }
  }

  found
}

test "blending gives the hole the mean of its votes, and leaves the rest" (
  blots: [Blot; 2],
  seed: u8,
) {
  (level, field) = swept(blots, seed)
  weights = weigh(level, field)
  var blended = copy level
  blend(edit blended, field)
  for i, is_in_hole in level.hole.cells {
    (x, y) = (i % 22, i / 22)
    if not is_in_hole {
      expect blended.sample(x, y) == level.sample(x, y)
      continue
    }

    votes = voters(field, weights, x, y)
    total = votes.sum(((_, weight)) => weight)
    for c in 0..4 {
      sum = votes.sum(((each, weight)) => weight * F64(level.sample(x + each.dx, y + each.dy)[c]))
      expect (sum / total - F64(blended.sample(x, y)[c])).abs() < 0.501
    }
  }
}

test "each hole pixel elects the offset with the most support" (blots: [Blot; 2], seed: u8) {
  (level, field) = swept(blots, seed)
  weights = weigh(level, field)
  for y, winners in elect(level, field) {
    columns = level.map_hole(y, x => x)
    expect winners.size == columns.size
    for i, x in columns {
      votes = voters(field, weights, x, y)
      var support = Map<(i32, i32), F64>()
      for (each, weight) in votes {
        support.get_or_insert((each.dx, each.dy), 0.0) += weight
          * F64(focus[x - each.x] * focus[y - each.y])
      }

      expect votes.any(((each, _)) => each == winners[i])
      won = support.get((winners[i].dx, winners[i].dy)) else panic("the winner voted")
      expect support.all((_, other) => other <= won * 1.0001)
    }
  }
}

test "a target's weight grows with the scenery in it" {
  level =
    Level(static_noise(18, 8, 1), mask_of(18, 8, [Blot { left: 0, top: 0, width: 8, height: 8 }]))
  var rng = random.new(1)
  expect weigh(level, Field.scattered(level, edit rng)) == [1, 3, 9, 19, 33, 51, 73, 99]
}
