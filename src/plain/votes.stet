// Turns matches into pixels. Each target votes for what its source shows, on each of its pixels.
import parallel
import ./field { Field, Match }
import ./level { Level, Sample, channels, patch_area, patch_row_size, patch_side }

// Sets each pixel of the hole to the weighted mean of its votes.
pub fn blend(edit level: Level, field: Field) {
  weights = weigh(level, field)
  rows = parallel.filled_by(level.hole.height, y => blend_row(level, field, weights, y))
  level.repaint(rows)
}

// Returns, for each row, the match that each of its hole pixels should be copied through.
pub fn elect(level: Level, field: Field) -> List<List<Match>> {
  weights = weigh(level, field)
  parallel.filled_by(level.hole.height, y => elect_row(level, field, weights, y))
}

// A vote counts for more the more real scenery its target has, so that the scenery around the hole
// works its way inward. A close likeness earns nothing extra: patches deep in the hole match what
// they painted there themselves, and would outvote the edge and leave the hole's outline showing.
fn weigh(level: Level, field: Field) -> List<F32> {
  field.matches.map(each => {
    scenery = F32(patch_area - level.hole_in_patch.at(each.x, each.y))
    1 + scenery * scenery / 32
  })
}

simd fn blend_row(level: Level, field: Field, weights: [F32], y: Int) -> List<Sample> {
  (first, end) = field.over_row(y)
  if first == end { return [] }

  var sums = List.filled(level.hole.width * channels, F32(0))
  var totals = List.filled(level.hole.width, F32(0))

  // Taking every eighth target keeps one vote from waiting for the last one's overlapping stores.
  for phase in 0..patch_side {
    for i in first + phase..end by patch_side {
      (voter, weight) = (field.matches[i], weights[i])
      source = level.patch_row(Int(voter.x) + voter.dx, y + voter.dy)
      edit sum = sums[Int(voter.x) * channels..][..patch_row_size]
      for k in 0..patch_row_size { sum[k] += weight * F32(source[k]) }
      edit total = totals[voter.x..][..patch_side]
      for k in 0..patch_side { total[k] += weight }
    }
  }

  level.map_hole(y, x => {
    var mean = [u8(0); channels]
    for c in 0..channels {
      mean[c] = u8((sums[x * channels + c] / totals[x] + 0.5).to_int_clamped(0, 255))
    }

    mean
  })
}

// How much of a vote's weight each of a patch's rows or columns gets. Favoring the middle rounds
// off the borders between scraps.
const focus: [F32; patch_side] = [1, 2, 3, 4, 4, 3, 2, 1]

data Tally { voter: Match, weight: F32 }

// Votes with the same offset are for the same pixel of scenery, so they're added up, and the offset
// with the most weight wins. That keeps scraps larger than picking the best single match would.
fn elect_row(level: Level, field: Field, weights: [F32], y: Int) -> List<Match> {
  // In each row of targets, this is the first that may cover the current pixel, and the row's end.
  var spans = List.filled_by(patch_side, up => field.in_row(y - up))
  var tallies = List<Tally>()
  level.map_hole(y, x => {
    tallies.clear()
    for up in 0..patch_side {
      var (i, end) = spans[up]
      while i < end and field.matches[i].x <= x - patch_side { i += 1 }
      spans[up] = (i, end)
      while i < end and field.matches[i].x <= x {
        voter = field.matches[i]
        weight = weights[i] * focus[up] * focus[x - voter.x]
        if edit tallies.first_where(t => t.voter.dx == voter.dx and t.voter.dy == voter.dy)
            is some(tally) {
          tally.weight += weight
        } else {
          tallies.push(Tally { voter, weight })
        }

        i += 1
      }
    }

    winner = tallies.max_by(tally => tally.weight) else panic("a target covers every hole pixel")
    winner.voter
  })
}
