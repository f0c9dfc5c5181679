// The last vote, which picks a single origin for each pixel of the gap.
//
// Votes with the same offset are for the same pixel of scenery, so they're added up, and the offset
// with the most weight wins. That keeps scraps larger than picking the best single match would. A
// pixel's voters are in order from its own row up, and from left to right. The winner's first voter
// gives the source patch, and a tie goes to the offset whose first voter is earlier.
import masks
import cpu/simd512
import ./bitmap { Bitmap, Numbered, low_bits, straddling, word_size }
import ./field { Field, Offset, fits_at, is_sound, leads_to_source }
import ./level { Level, Weight, patch_area, patch_side, source_is_clear }
import ./ranks

// A filled pixel is a copy of the one that's `dx` to its right and `dy` below it. That one is
// `across` and `down` from the top left of the source patch that it was borrowed with.
pub data Origin { dx: i32, dy: i32, across: InPatch, down: InPatch }
pub type InPatch = u8 where it < patch_side

// The pixels of a row from `start` up to `end`, which share an origin.
pub data Run { start: i32, end: i32, origin: Origin }

// Whether these are fair origins for row `y`, as far as column `end`. Each pixel of the gap has
// one, and no other has any. They're in order, and come from patches that are clear of `hole`.
pub spec fn are_origins(runs: [Run], gap: Bitmap, hole: Bitmap, y: Int, end: Int) -> Bool {
  opaque
  (every x in 0..gap.width { origin_count(runs, x) == Int(x < end and gap.has(x, y)) })
    and (every k in 1..runs.size { runs[k - 1].end <= runs[k].start })
    and every run in runs { run.end <= end and run.has_clear_sources(hole, y) }
}

// A patch that's clear of the hole is clear of any part of it.
pub proof fn origins_clear_of_part(runs: [Run], gap: Bitmap, hole: Bitmap, part: Bitmap, y: Int) {
  require are_origins(runs, gap, hole, y, gap.width), hole.includes(part)
  claim are_origins(runs, gap, part, y, gap.width)
}

pub spec fn origin_count(runs: [Run], x: Int) -> Int { runs.count(run => run.start <= x < run.end) }

pub spec fn Run.has_clear_sources(self, hole: Bitmap, y: Int) -> Bool {
  0 <= @start < @end <= hole.width and every x in @start..@end {
    hole.is_clear_patch(x + @origin.dx - @origin.across, y + @origin.dy - @origin.down)
  }
}

// How much of a vote's weight each of a patch's rows or columns gets. Favoring the middle rounds
// off the borders between scraps.
const focus: [i32; patch_side] = [1, 2, 3, 4, 4, 3, 2, 1]

// This many pixels of a row vote side by side, and `reach` targets in a row cover some of them.
const lanes = 16
const reach = lanes + patch_side - 1
type Lanes = [i32; lanes]

// An offset's weight for each pixel, and the place in the order of its first voter.
data Tally { offset: Offset, weights: Lanes, firsts: Lanes }

const no_voter = patch_area - 1

// The most that one target gives to a pixel in its row, and that a row of them does. With the
// focus of 8 rows, a pixel's votes add up to less than 2^24, so nothing here wraps.
const max_vote = 4 * (32 + 63 * 63)
const max_row_votes = reach * max_vote

spec fn total(tallies: [Tally], k: Int) -> Int {
  tallies.sum(tally => Int(tally.weights.get(k) else 0))
}

// Either the pixel at (x, y) has no vote for this offset, and `first` is `nobody`, or the offset
// leads to a source from the voter that `first` names.
spec fn is_vote(
  targets: Numbered,
  x: Int,
  y: Int,
  offset: Offset,
  weight: Int,
  first: Int,
  nobody: Int,
) -> Bool {
  if weight == 0 { return first == nobody }
  weight > 0
    and 0 <= first < 64
    and leads_to_source(targets, x - 7 + first % 8, y - first / 8, offset)
}

// Whether this tallies some targets of row `y`, for the pixels from `x` on.
spec fn is_part(
  targets: Numbered,
  x: Int,
  y: Int,
  offset: Offset,
  weights: Lanes,
  firsts: Lanes,
) -> Bool {
  every k in 0..lanes {
    is_vote(targets, x + k, y, offset, weights[k], firsts[k], patch_area)
      and (weights[k] == 0 or firsts[k] < 8)
  }
}

// Whether these tally all of them.
spec fn are_parts(parts: [Tally], targets: Numbered, x: Int, y: Int) -> Bool {
  opaque
  (every part in parts {
    is_part(targets, x, y, part.offset, part.weights, part.firsts)
  })
    and every k in 0..lanes {
      total(parts, k) <= max_row_votes and every u in x + k - 7..x + k + 1 {
        if targets.bits.has(u, y) { total(parts, k) > 0 }
      }
    }
}

// Whether these have only fair votes, from any rows, for the pixels of row `y` from `x` on.
spec fn are_tallies(tallies: [Tally], targets: Numbered, x: Int, y: Int) -> Bool {
  every tally in tallies {
    every k in 0..lanes {
      is_vote(targets, x + k, y, tally.offset, tally.weights[k], tally.firsts[k], no_voter)
    }
  }
}

// What each of the targets in reach gives to each pixel, for each unit of its weight.
type Ballots { by_position: List<Tally> }
  claim every position, ballot in @by_position { is_ballot(ballot, position) }

spec fn is_ballot(ballot: Tally, position: Int) -> Bool {
  every k in 0..lanes {
    if 0 <= position - k < 8 {
      1 <= ballot.weights[k] <= 4 and ballot.firsts[k] == position - k
    } else {
      ballot.weights[k] == 0 and ballot.firsts[k] == patch_area
    }
  }
}

const ballots = Ballots()

fn Ballots.new() -> Ballots {
  Ballots { by_position: List.filled_by(reach, position => ballot_at(position)) }
}

fn ballot_at(position: Int) -> Tally {
  require 0 <= position < reach
  claim is_ballot(result, position)

  var weights = [i32(0); lanes], firsts = [i32(patch_area); lanes]
  for k in 0..lanes {
    if 0 <= position - k < patch_side {
      (weights[k], firsts[k]) = (focus[position - k], i32(position - k))
    }
  }

  Tally { offset: Offset { dx: 0, dy: 0 }, weights, firsts }
}

const strip_height = 32

// Returns each row's runs, from left to right. Only the gap gets origins, and not the kept pixels
// that make up the rest of the level's hole.
pub fn elect(level: Level, gap: Bitmap, field: Field) -> List<List<Run>> {
  proved require is_sound(field, level.targets), gap.is_trimmed(), level.hole.includes(gap)
  claim result.size == level.hole.height
  claim every y, runs in result { are_origins(runs, gap, level.hole, y, level.hole.width) }

  var rows = List.filled(level.hole.height, List<Run>())
  rows.parallel_chunks(strip_height, (top, edit strip) => {
    elect_strip(level, gap, field, top, edit strip)
  })

  rows
}

// Goes down each column of `lanes` pixels in turn, so that a row of targets is only tallied once.
simd fn elect_strip(level: Level, gap: Bitmap, field: Field, top: Size, edit rows: [List<Run>]) {
  proved require is_sound(field, level.targets), gap.is_trimmed(), level.hole.includes(gap)
  claim every i, runs in rows {
    are_origins(runs, gap, level.hole, top + i, level.hole.width)
  }

  simd512.enable()
  rows.fill([])

  var recent = List.filled(patch_side, List<Tally>()), tallies = List<Tally>()
  for group in 0..level.hole.width.ceil_div(lanes) {
    // Every row has its origins as far as this group.
    invariant every i, runs in rows {
      are_origins(runs, gap, level.hole, top + i, min(lanes * group, level.hole.width))
    }

    x = lanes * group
    spec end = min(x + lanes, level.hole.width)
    var tallied = 0  // The rows of targets from here on aren't in `recent` yet.
    for y in top..top + rows.size {
      invariant every i, runs in rows {
        are_origins(runs, gap, level.hole, top + i, if top + i < y { end } else { x })
      }

      in_gap = gap_lanes(gap, group, y)
      if in_gap == 0 { continue }

      tally_rows(level, field, x, y, tallied, edit recent)
      tallied = y + 1
      add_rows(level, x, y, recent, edit tallies)
      declare(level, gap, tallies, x, y, in_gap, edit rows[y - top])
    }
  }
}

// A bit for each of a group's pixels that's in the gap.
inline fn gap_lanes(gap: Bitmap, group: Size, y: Int) -> u64 {
  proved require gap.is_trimmed()
  claim every k in 0..64 {
    has_bit(result, k) == (k < lanes and gap.has(lanes * group + k, y))
  }

  claim every x in lanes * group..lanes * group + lanes { result != 0 or not gap.has(x, y) }

  x = lanes * group
  (gap.word(x / word_size, y) >> (x % word_size)) & low_bits(lanes)
}

proof fn pass_scenery(runs: [Run], gap: Bitmap, hole: Bitmap, y: Int, start: Int, end: Int) {
  require are_origins(runs, gap, hole, y, start),
    start <= end,
    every x in start..end { not gap.has(x, y) }
  claim are_origins(runs, gap, hole, y, end)
}

// Whether `recent` has the 8 rows of targets that are above row `end`.
spec fn has_rows(recent: [List<Tally>], targets: Numbered, x: Int, end: Int) -> Bool {
  recent.size == 8
    and every row in max(end - 8, 0)..end { are_parts(recent[row % 8], targets, x, row) }
}

// Brings `recent` down to row `y`, from the one above `tallied`.
inline fn tally_rows(
  level: Level,
  field: Field,
  x: Size,
  y: Size,
  tallied: Size,
  edit recent: [List<Tally>],
) {
  proved require is_sound(field, level.targets),
    tallied <= y,
    has_rows(recent, level.targets, x, tallied)
  claim has_rows(recent, level.targets, x, y + 1)

  for row in max(tallied, y - patch_side + 1)..y + 1 {
    tally_row(level, field, x, row, edit recent[row % patch_side])
  }
}

// Tallies the targets in row `y` that cover any of the columns from `x` on.
inline fn tally_row(level: Level, field: Field, x: Size, y: Int, edit parts: List<Tally>) {
  proved require is_sound(field, level.targets)
  claim are_parts(parts, level.targets, x, y)

  parts.clear()
  (targets, left) = (level.targets, x - patch_side + 1)
  in_reach = targets_in_reach(targets, left, y)
  if in_reach == 0 { return }

  var target = targets.number(max(left, 0), y), offset = field[target]
  var weights = [i32(0); lanes], firsts = [i32(patch_area); lanes], rest = in_reach
  spec first_target = target
  proof ranks.first_tail(in_reach)
  while rest != 0 {
    spec next = masks.first_set_bit(rest)

    invariant every part in parts {
      is_part(targets, x, y, part.offset, part.weights, part.firsts)
    }

    invariant is_part(targets, x, y, offset, weights, firsts)
    invariant every k in 0..lanes {
      0 <= total(parts, k) <= min(next, reach) * max_vote - weights[k]
    }

    invariant every k in 0..lanes {
      every position in k..min(k + 8, next) {
        if has_bit(in_reach, position) { total(parts, k) + weights[k] > 0 }
      }
    }

    position = masks.first_set_bit(rest)
    proof {
      ranks.next_tail(in_reach, rest, target - first_target)
      ranks.ranks_in_window(targets, left, y, in_reach, position)
      fits_at(targets, left + position, y, field.get(target) else offset)
    }

    if field[target] != offset {
      push(edit parts, Tally { offset, weights, firsts })
      (offset, weights, firsts) = (field[target], [0; lanes], [patch_area; lanes])
    }

    cast(position, level.weight(target), edit weights, edit firsts)
    (target, rest) = (target + 1, masks.clear_first_set_bit(rest))
  }

  push(edit parts, Tally { offset, weights, firsts })
  prove every k in 0..lanes {
    every u in x + k - 7..x + k + 1 {
      if targets.bits.has(u, y) { total(parts, k) > 0 }
    }
  }
}

inline fn push(edit tallies: List<Tally>, tally: Tally) {
  claim tallies == old tallies + [tally]
  claim every k in 0..lanes {
    total(tallies, k) == total(old tallies, k) + tally.weights[k]
  }

  tallies.push(tally)
}

// A bit for each place in row `y`, from `left` on, that has a target.
inline fn targets_in_reach(targets: Numbered, left: Int, y: Int) -> u64 {
  claim every k in 0..64 {
    has_bit(result, k) == (k < reach and targets.bits.has(left + k, y))
  }

  (column, shift) = (left.floor_div(word_size), left.floor_mod(word_size))
  (low, high) = (targets.bits.word(column, y), targets.bits.word(column + 1, y))
  straddling(low, high, shift) & low_bits(reach)
}

// Adds the votes of the target at this position.
inline fn cast(position: Int, weight: Weight, edit weights: Lanes, edit firsts: Lanes) {
  proved require weight > 0, every k in 0..lanes { 0 <= weights[k] <= max_row_votes }
  claim every k in 0..lanes {
    if 0 <= position - k < 8 {
      0 < weights[k] - (old weights)[k] <= max_vote
        and firsts[k] == min((old firsts)[k], position - k)
    } else {
      weights[k] == (old weights)[k] and firsts[k] == min((old firsts)[k], patch_area)
    }
  }

  ballot = ballots.by_position[position]

  for k in 0..lanes { weights[k] +%= i32(weight) *% ballot.weights[k] }
  for k in 0..lanes { firsts[k] = min(firsts[k], ballot.firsts[k]) }
}

// Adds up the rows of targets that cover the pixels of row `y`. Each in the hole gets a vote.
inline fn add_rows(
  level: Level,
  x: Size,
  y: Size,
  recent: [List<Tally>],
  edit tallies: List<Tally>,
) {
  proved require has_rows(recent, level.targets, x, y + 1)
  claim are_tallies(tallies, level.targets, x, y)
  claim every k in 0..lanes { total(tallies, k) <= 32 * max_row_votes }
  claim every k in 0..lanes { total(tallies, k) > 0 or not level.hole.has(x + k, y) } by {
    source_is_clear(level, min(x + k, level.hole.width - 8), min(y, level.hole.height - 8))
  }

  tallies.clear()
  for up in 0..min(patch_side, y + 1) {
    invariant every k in 0..lanes { 0 <= total(tallies, k) <= 4 * up * max_row_votes }
    invariant every k in 0..lanes {
      if min(y, level.hole.height - 8) > y - up
          and level.targets.bits.has(
            min(x + k, level.hole.width - 8),
            min(y, level.hole.height - 8),
          )
          and x + k < level.hole.width {
        total(tallies, k) > 0
      }
    }

    parts = recent[(y - up) % patch_side]
    proof unfold are_parts(parts, level.targets, x, y - up)
    spec before = tallies
    for i, part in parts {
      invariant every k in 0..lanes {
        0
          <= total(parts[..i], k)
          <= total(tallies, k) - total(before, k)
          <= 4 * total(parts[..i], k)
      }

      add(level.targets, x, y, part, up, edit tallies)
    }
  }
}

// Adds part of the row of targets that's `up` above the pixels.
inline fn add(
  targets: Numbered,
  x: Size,
  y: Size,
  part: Tally,
  up: Int,
  edit tallies: List<Tally>,
) {
  require 0 <= up < patch_side
  proved require are_tallies(tallies, targets, x, y)
  proved require is_part(targets, x, y - up, part.offset, part.weights, part.firsts)
  proved require every k in 0..lanes {
    total(tallies, k) + 4 * Int(part.weights[k]) <= 32 * max_row_votes
  }

  claim are_tallies(tallies, targets, x, y)
  claim every k in 0..lanes {
    part.weights[k] <= total(tallies, k) - total(old tallies, k) <= 4 * Int(part.weights[k])
  }

  prove every k in 0..lanes { 0 <= total(tallies, k) }
  scaled = part.seen_from(up)

  at = tallies.find_where(tally => tally.offset == part.offset) else {
    push(edit tallies, scaled)
    return
  }

  tallies[at].merge(scaled)
}

// A part of a row's tally, as it counts for the pixels that are `up` below that row.
inline fn Tally.seen_from(self, up: Int) -> Tally {
  require 0 <= up < patch_side
  proved require every k in 0..lanes {
    0 <= @weights[k] <= 8 * max_row_votes and 0 <= @firsts[k] <= patch_area
  }

  claim result.offset == @offset and every k in 0..lanes {
    @weights[k] <= result.weights[k] <= 4 * Int(@weights[k])
      and result.firsts[k] == min(@firsts[k] + 8 * up, no_voter)
  }

  var weights = [i32(0); lanes], firsts = [i32(0); lanes]
  for k in 0..lanes { weights[k] = @weights[k] *% focus[up] }
  for k in 0..lanes {
    firsts[k] = min(@firsts[k] +% i32(up * patch_side), no_voter)
  }

  Tally { offset: @offset, weights, firsts }
}

inline fn Tally.merge(edit self, other: Tally) {
  proved require every k in 0..lanes {
    0 <= Int(@weights[k]) + other.weights[k] <= 32 * max_row_votes
  }

  claim @offset == old @offset and every k in 0..lanes {
    @weights[k] == Int((old @weights)[k]) + other.weights[k]
      and @firsts[k] == min((old @firsts)[k], other.firsts[k])
  }

  for k in 0..lanes { @weights[k] +%= other.weights[k] }
  for k in 0..lanes { @firsts[k] = min(@firsts[k], other.firsts[k]) }
}

// Adds the winners to a row's runs, for the pixels from `x` on that have a bit in `in_gap`.
inline fn declare(
  level: Level,
  gap: Bitmap,
  tallies: [Tally],
  x: Size,
  y: Size,
  in_gap: u64,
  edit runs: List<Run>,
) {
  proved require are_tallies(tallies, level.targets, x, y),
    are_origins(runs, gap, level.hole, y, x),
    x < level.hole.width,
    gap.width == level.hole.width
  proved require every k in 0..64 { has_bit(in_gap, k) == (k < lanes and gap.has(x + k, y)) }

  proved require every k in 0..lanes {
    total(tallies, k) <= 32 * max_row_votes and (total(tallies, k) > 0 or not gap.has(x + k, y))
  }

  claim are_origins(runs, gap, level.hole, y, min(x + lanes, level.hole.width))

  winners = winners_among(tallies)

  // A pixel carries on from the last if it's in the gap, and has the same winner.
  carries_on = in_gap & repeats_in(winners)
  var rest = in_gap
  spec var done = 0
  while rest != 0 {
    invariant 0 <= done <= lanes
      and x + done <= level.hole.width
      and are_origins(runs, gap, level.hole, y, x + done)
    invariant every k in 0..64 { has_bit(rest, k) == (k >= done and has_bit(in_gap, k)) }

    start = masks.first_set_bit(rest)
    end = end_of_run(carries_on, start + 1)
    prove every k in start..end { winners[k] == winners[start] }
    prove every u in x + start..x + end { gap.has(u, y) } by { prove has_bit(in_gap, u - x) }

    (offset, first) = (tallies[winners[start] / patch_area].offset, winners[start] % patch_area)
    origin = Origin {
      dx: offset.dx,
      dy: offset.dy,
      across: u8(patch_side - 1 - first % patch_side),
      down: u8(first / patch_side),
    }

    run = Run { start: i32(x + start), end: i32(x + end), origin }
    prove every u in x + start..x + end {
      level.hole.is_clear_patch(u + origin.dx - origin.across, y + origin.dy - origin.down)
    } by {
      prove is_winner(tallies, u - x, winners[start])
      prove leads_to_source(level.targets, x + (u - x) - 7 + first % 8, y - first / 8, offset)
    }

    proof pass_scenery(runs, gap, level.hole, y, x + done, x + start)
    append(gap, level.hole, y, run, edit runs)
    rest &= ~low_bits(end)
    spec done = end
  }
}

// A winner is the index of a tally, and then the place in the order of its first voter.
spec fn is_winner(tallies: [Tally], k: Int, winner: Int) -> Bool {
  0 <= winner < 64 * tallies.size
    and 0 <= k < lanes
    and tallies[winner / 64].weights[k] > 0
    and tallies[winner / 64].firsts[k] == winner % 64
}

inline fn winners_among(tallies: [Tally]) -> Lanes {
  proved require every k in 0..lanes { total(tallies, k) <= 32 * max_row_votes }
  proved require every tally in tallies {
    every k in 0..lanes {
      0 <= tally.weights[k]
        and 0 <= tally.firsts[k] <= no_voter
        and (tally.weights[k] > 0 or tally.firsts[k] == no_voter)
    }
  }

  claim every k in 0..lanes { total(tallies, k) == 0 or is_winner(tallies, k, result[k]) }

  var best = [i32(-1); lanes], winners = [i32(0); lanes]
  for i, tally in tallies {
    invariant every k in 0..lanes {
      if best[k] > 0 { is_winner(tallies, k, winners[k]) } else { total(tallies[..i], k) == 0 }
    }

    challenge(tally, i32(i * patch_area), edit best, edit winners)
  }

  winners
}

inline fn challenge(tally: Tally, base: i32, edit best: Lanes, edit winners: Lanes) {
  proved require base >= 0, base % 64 == 0
  proved require every k in 0..lanes {
    0 <= tally.weights[k] <= 32 * max_row_votes and 0 <= tally.firsts[k] <= no_voter
  }

  claim every k in 0..lanes {
    score = 64 * Int(tally.weights[k]) + no_voter - tally.firsts[k]
    if score > (old best)[k] {
      best[k] == score and winners[k] == Int(base) + tally.firsts[k]
    } else {
      best[k] == (old best)[k] and winners[k] == (old winners)[k]
    }
  }

  var scores = [i32(0); lanes]
  for k in 0..lanes {
    scores[k] = tally.weights[k] *% patch_area +% (no_voter -% tally.firsts[k])
  }

  for k in 0..lanes {
    winners[k] = if scores[k] > best[k] { base +% tally.firsts[k] } else { winners[k] }
  }

  for k in 0..lanes { best[k] = max(best[k], scores[k]) }
}

inline fn repeats_in(winners: Lanes) -> u64 {
  claim every k in 1..lanes { has_bit(result, k) == (winners[k] == winners[k - 1]) }

  u64(masks.bitmask_x16(k => winners[k] == winners[max(k - 1, 0)]))
}

// The first clear bit from `start` on.
inline fn end_of_run(word: u64, start: Int) -> Int {
  require 0 <= start <= lanes
  proved require not has_bit(word, lanes)
  claim start <= result <= lanes
    and every k in 0..lanes { has_bit(word, k) or not start <= k < result } by bits

  start + (~word >> start).trailing_zeros()
}

inline fn append(gap: Bitmap, hole: Bitmap, y: Int, run: Run, edit runs: List<Run>) {
  proved require are_origins(runs, gap, hole, y, run.start), run.has_clear_sources(hole, y)
  proved require every x in run.start..run.end { gap.has(x, y) }
  claim are_origins(runs, gap, hole, y, run.end)

  if edit runs.last() is some(last) and last.end == run.start and last.origin == run.origin {
    last.end = run.end
  } else {
    runs.push(run)
  }
}
