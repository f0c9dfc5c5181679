// The last vote, which picks a single origin for each pixel of the gap.
//
// Votes with the same offset are for the same pixel of scenery, so they're added up, and the offset
// with the most weight wins. That keeps scraps larger than picking the best single match would. A
// pixel's voters are in order from its own row up, and from left to right. The winner's first voter
// gives the source patch, and a tie goes to the offset whose first voter is earlier.
import masks
import cpu/simd512
import ./bitmap { each_bit, word_size }
import ./field { Field, Offset }
import ./level { Level, patch_area, patch_side }

// A filled pixel is a copy of the one that's `dx` to its right and `dy` below it. That one is
// `across` and `down` from the top left of the source patch that it was borrowed with.
pub data Origin { dx: i32, dy: i32, across: InPatch, down: InPatch }
pub type InPatch = u8 where it < patch_side

// The pixels of a row from `start` up to `end`, which share an origin.
pub data Run { start: i32, end: i32, origin: Origin }

// How much of a vote's weight each of a patch's rows or columns gets. Favoring the middle rounds
// off the borders between scraps.
const focus: [i32; patch_side] = [1, 2, 3, 4, 4, 3, 2, 1]

// This many pixels of a row vote side by side, and `reach` targets in a row cover some of them.
const lanes = 16
const reach = lanes + patch_side - 1
type Lanes = [i32; lanes]

// An offset's weight for each pixel, and the place in the order of its first voter.
data Tally { offset: Offset, weights: Lanes, firsts: Lanes }

const no_voter = patch_area - 1

// What each of the targets in reach gives to each pixel, for each unit of its weight.
const ballots: List<Tally> = List.filled_by(reach, position => {
  var weights = [i32(0); lanes], firsts = [i32(patch_area); lanes]
  for k in max(position - patch_side + 1, 0)..min(position + 1, lanes) {
    (weights[k], firsts[k]) = (focus[position - k], i32(position - k))
  }

  Tally { offset: Offset { dx: 0, dy: 0 }, weights, firsts }
})

const strip_height = 32

// Returns each row's runs, from left to right.
pub fn elect(level: Level, field: Field) -> List<List<Run>> {
  var rows = List.filled(level.gap.height, List<Run>())
  rows.parallel_chunks(
    strip_height,
    (top, edit strip) => elect_strip(level, field, top, edit strip),
  )
  rows
}

// Goes down each column of `lanes` pixels in turn, so that a row of targets is only tallied once.
simd fn elect_strip(level: Level, field: Field, top: Int, edit rows: [List<Run>]) {
  simd512.enable()
  var recent = List.filled(patch_side, List<Tally>()), tallies = List<Tally>()
  for x in 0..level.gap.width by lanes {
    var tallied = 0  // The rows of targets from here on aren't in `recent` yet.
    for y in top..top + rows.size {
      painted = u16.wrap(level.gap.word(x / word_size, y) >> (x % word_size))
      if painted == 0 { continue }

      for row in max(tallied, y - patch_side + 1)..=y {
        tally_row(level, field, x, row, edit recent[row % patch_side])
      }

      tallied = y + 1
      tallies.clear()
      for up in 0..min(patch_side, y + 1) {
        for part in recent[(y - up) % patch_side] { add(edit tallies, part, up) }
      }

      declare(tallies, x, painted, edit rows[y - top])
    }
  }
}

// Tallies the targets in row `y` that cover any of the columns from `x` on.
inline fn tally_row(level: Level, field: Field, x: Int, y: Int, edit parts: List<Tally>) {
  parts.clear()
  (targets, left) = (level.targets, x - patch_side + 1)
  (column, shift) = (left.floor_div(word_size), left.floor_mod(word_size))
  in_reach = ((targets.bits.word(column, y) >> shift)
      | (targets.bits.word(column + 1, y) <<% 1 <<% (63 - shift)))
    & bitmap.low_bits(reach)
  if in_reach == 0 { return }

  var target = targets.number(max(left, 0), y), offset = field[target]
  var weights = [i32(0); lanes], firsts = [i32(patch_area); lanes], rest = in_reach
  while rest != 0 {
    if field[target] != offset {
      parts.push(Tally { offset, weights, firsts })
      (offset, weights, firsts) = (field[target], [0; lanes], [patch_area; lanes])
    }

    (ballot, weight) = (ballots[rest.trailing_zeros()], i32(level.weight(target)))
    for k in 0..lanes { weights[k] +%= weight *% ballot.weights[k] }
    for k in 0..lanes { firsts[k] = min(firsts[k], ballot.firsts[k]) }
    (target, rest) = (target + 1, rest & (rest - 1))
  }

  parts.push(Tally { offset, weights, firsts })
}

// Adds part of the row of targets that's `up` above the pixels. A pixel's votes add up to less than
// 2^21, so nothing wraps, here or when they're compared.
inline fn add(edit tallies: List<Tally>, part: Tally, up: Int) {
  var weights = [i32(0); lanes], firsts = [i32(0); lanes]
  for k in 0..lanes { weights[k] = part.weights[k] *% focus[up] }
  for k in 0..lanes {
    firsts[k] = min(part.firsts[k] +% i32(up * patch_side), no_voter)
  }

  if edit tallies.first_where(tally => tally.offset == part.offset) is some(tally) {
    for k in 0..lanes { tally.weights[k] +%= weights[k] }
    for k in 0..lanes { tally.firsts[k] = min(tally.firsts[k], firsts[k]) }
  } else {
    tallies.push(Tally { offset: part.offset, weights, firsts })
  }
}

// Adds the winners to a row's runs, for the pixels from `x` on that have a bit in `painted`.
inline fn declare(tallies: [Tally], x: Int, painted: u16, edit runs: List<Run>) {
  var best = [i32(-1); lanes], winners = [i32(0); lanes]
  for i, tally in tallies {
    var scores = [i32(0); lanes]
    index = i32(i)
    for k in 0..lanes {
      scores[k] = tally.weights[k] *% patch_area +% (no_voter -% tally.firsts[k])
    }

    for k in 0..lanes {
      winners[k] = if scores[k] > best[k] {
        index *% patch_area +% tally.firsts[k]
      } else {
        winners[k]
      }
    }

    for k in 0..lanes { best[k] = max(best[k], scores[k]) }
  }

  // A pixel carries on from the last if both are painted, and they have the same winner.
  carries_on =
    u64(painted & (painted <<% 1) & masks.bitmask_x16(k => winners[k] == winners[max(k - 1, 0)]))
  each_bit(u64(painted) & ~carries_on, k => {
    (offset, first) = (tallies[winners[k] / patch_area].offset, winners[k] % patch_area)
    origin = Origin {
      dx: offset.dx,
      dy: offset.dy,
      across: u8(patch_side - 1 - first % patch_side),
      down: u8(first / patch_side),
    }

    (start, end) = (i32(x + k), i32(x + k + 1 + (~carries_on >> (k + 1)).trailing_zeros()))
    if edit runs.last() is some(last) and last.end == start and last.origin == origin {
      last.end = end
    } else {
      runs.push(Run { start, end, origin })
    }
  })
}
