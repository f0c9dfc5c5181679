// PatchMatch: a sweep has each target try its neighbors' offsets, and then random jumps at
// shrinking distances.
//
// The result is exactly that of taking the targets one at a time, as plain/field.stet does. But a
// match whose cost is 0 can't be beaten, so it's passed over, and jumps hardly ever win, so a batch
// of targets goes ahead as if none will. Then all of the batch's jumps are screened together, and
// only a target with a jump that gets through is done again.
import masks
import parallel
import splitmix
import cpu/simd
import cpu/simd512
import ./bitmap { Bitmap, count_below, each_bit, has_bit, word_size }
import ./canvas { channels, difference }
import ./field { Field, Match, Offset }
import ./level { Level, Patch, patch_row_size, patch_side }
import ./shades { Lanes, Means, Shades, lanes, rough_squares, sums_of }

// A forward sweep goes in reading order, and so carries good offsets down and to the right.
pub type Direction = forward | backward

// The target at (x, y) has a new offset.
pub data Change { x: i32, y: i32, from: Offset, to: Offset }

// A sweep is split into bands that run side by side. Their number mustn't depend on the number of
// cores, or the result would.
const max_bands = 16
const min_band_size = 1024

// Returns each band's changes, in reading order. A match's cost has to be right unless its target
// has a pixel in `repainted`.
pub fn sweep(
  edit field: Field,
  level: Level,
  shades: Shades,
  repainted: Bitmap,
  direction: Direction,
  seed: u64,
) -> List<List<Change>> {
  band_size = max(field.size.ceil_div(max_bands), min_band_size)
  bands = List.filled_by(field.size.ceil_div(band_size), k => {
    Band(level, field, k * band_size, min((k + 1) * band_size, field.size), direction, seed)
  })

  var changes = List.filled(bands.size, List<Change>())
  parallel.each_index(bands.size, k => {
    changes[k] =
      sweep_band(level, shades, repainted, bands[k], edit field.chunk_up_to(k, band_size))
  })

  changes
}

// The targets whose numbers are from `start` up to `end`. A neighbor in another band is read from
// `border`, which has the matches from `border_start` on as they were when the sweep began.
data Band {
  start: Size,
  end: Size,
  is_forward: Bool,
  seed: u64,
  border_start: Size,
  border: List<Match>,
}

fn Band.new(
  level: Level,
  field: Field,
  start: Size,
  end: Size,
  direction: Direction,
  seed: u64,
) -> Band {
  is_forward = direction is :forward
  row = level.targets.word_with(if is_forward { start } else { end - 1 })
    / level.targets.bits.stride()
  (first, last) = if is_forward {
    (level.targets.before_row(row - 1), start)
  } else {
    (end, level.targets.before_row(row + 2))
  }

  Band {
    start,
    end,
    is_forward,
    seed: splitmix.mix(seed +% u64(start)),
    border_start: first,
    border: copy field[first..last],
  }
}

// The offset of the target that's swept just before the band's `i`th, or its own if it's the first.
inline fn Band.previous(self, matches: [Match], i: Int) -> Offset {
  matches[if @is_forward { max(i - 1, 0) } else { min(i + 1, matches.size - 1) }].offset
}

// The radius starts at the longer side of the grid of patches, and halves down to 1.
inline fn first_radius(level: Level) -> Int {
  max(level.targets.bits.width, level.targets.bits.height)
}

const max_jumps = 31

// The state of the random numbers just before the first jump of the band's `i`th target. Every
// target takes one number for each jump, so the ones that are passed over don't have to draw them.
inline fn Band.dice(self, i: Int, jumps: Int) -> u64 {
  step = if @is_forward { i } else { @end - @start - 1 - i }
  @seed +% u64.wrap(step) *% (u64(jumps) *% splitmix.increment)
}

const batch_size = 2 * lanes

// Two rows of a patch, which fill the widest vector.
type RowPair = [u8; 2 * patch_row_size]

// A target in a batch, which is the band's `i`th, with what's needed to do it again.
data Member {
  i: Int = 0,
  x: Int = 0,
  original: Match = no_match,
  neighbor: Offset = no_match.offset,
}

const no_match = Match { offset: Offset { dx: 0, dy: 0 } }

// Targets of row `y` that have tried their neighbors' offsets, and have yet to jump. The best
// source for each is at (u, v) so far.
data Batch {
  size: Int where 0 <= it <= batch_size = 0,
  y: Int = 0,
  members: [Member; batch_size] = [Member {}; batch_size],
  u: [u32; batch_size] = [0; batch_size],
  v: [u32; batch_size] = [0; batch_size],
  costs: [i32; batch_size] = [0; batch_size],
  dice: [u64; batch_size] = [0; batch_size],
  sums: [u16; batch_size * channels] = [0; batch_size * channels],
  pixels: [[RowPair; patch_side / 2]; batch_size] = [[[0; 64]; patch_side / 2]; batch_size],
}

// Room to screen a batch's jumps in. Jump `j` of member `k` has the ticket `j * batch_size + k`.
// `u` and `v` say where each ticket leads, and `tickets` lists those that are still in the running.
data Screen {
  u: [u32; max_tickets] = [0; max_tickets],
  v: [u32; max_tickets] = [0; max_tickets],
  tickets: [Ticket; max_tickets] = [0; max_tickets],
}

const max_tickets = (max_jumps + 1) * batch_size
type Ticket = u16 where it < max_tickets

simd fn sweep_band(
  level: Level,
  shades: Shades,
  repainted: Bitmap,
  band: Band,
  edit matches: [Match],
) -> List<Change> {
  simd512.enable()
  (targets, jumps) = (level.targets, first_radius(level).bit_width())
  (first, last) = (targets.word_with(band.start), targets.word_with(band.end - 1))
  var batch = Batch {}, screen = Screen {}, changes = List<Change>()
  for step in 0..=last - first {
    at = if band.is_forward { first + step } else { last - step }
    word = targets.bits.words[at]
    if word == 0 { continue }

    (column, y) = (at % targets.bits.stride(), at / targets.bits.stride())
    if y != batch.y {
      finish(level, shades, band, edit batch, edit screen, edit matches, edit changes)
      batch.y = y
    }

    // The neighbors are in the row that was swept before this one.
    behind = if band.is_forward { y - 1 } else { y + 1 }
    neighbors = targets.bits.word(column, behind)
    first_neighbor = if neighbors == 0 {
      0
    } else {
      targets.firsts[behind * targets.bits.stride() + column]
    }

    stale = repainted.any_in_square(column, y)
    first_here = targets.firsts[at] - band.start
    var waiting = word & (stale | imperfect(word, first_here, matches))
    while waiting != 0 {
      bit = if band.is_forward { waiting.trailing_zeros() } else { waiting.bit_width() - 1 }
      waiting ^= u64(1) << bit
      (i, x) = (first_here + count_below(word, bit), column * word_size + bit)
      if not 0 <= i < matches.size { continue }

      patch = level.patch(x, y)
      var original = matches[i]
      if has_bit(stale, bit) {
        original.cost = patch.distance(level.patch(x + original.offset.dx, y + original.offset.dy))
        matches[i].cost = original.cost
        if original.cost == 0 { continue }
      }

      other = first_neighbor + count_below(neighbors, bit)
      neighbor = if not has_bit(neighbors, bit) {
        original.offset
      } else if band.start <= other < band.end {
        matches[other - band.start].offset
      } else {
        band.border[other - band.border_start].offset
      }

      best = propagated(level, patch, x, y, original, band.previous(matches, i), neighbor)
      matches[i] = best
      batch.add(level, patch, Member { i, x, original, neighbor }, best, band.dice(i, jumps))
      if batch.size == batch_size {
        finish(level, shades, band, edit batch, edit screen, edit matches, edit changes)
      }
    }
  }

  finish(level, shades, band, edit batch, edit screen, edit matches, edit changes)
  if not band.is_forward { changes.reverse() }
  changes
}

// The targets in a word whose cost isn't 0. The first of them has `matches[first]`, if it's in the
// band.
inline fn imperfect(word: u64, first: Int, matches: [Match]) -> u64 {
  if word == u64.max_value() and 0 <= first <= matches.size - word_size {
    these = matches[first..][..word_size]
    return masks.bitmask_x64(k => these[k].cost != 0)
  }

  var found: u64 = 0, i = first
  each_bit(word, bit => {
    if 0 <= i < matches.size { found |= u64(Int(matches[i].cost != 0)) << bit }
    i += 1
  })

  found
}

inline fn propagated(
  level: Level,
  patch: Patch,
  x: Int,
  y: Int,
  original: Match,
  previous: Offset,
  neighbor: Offset,
) -> Match {
  var best = original
  if previous != original.offset { best = better(level, patch, x, y, best, previous) }
  if (neighbor != original.offset) & (neighbor != previous) {
    best = better(level, patch, x, y, best, neighbor)
  }

  best
}

// Takes this offset if it leads to a source that's a better likeness of `patch`, which is at (x,
// y).
inline fn better(level: Level, patch: Patch, x: Int, y: Int, best: Match, offset: Offset) -> Match {
  (u, v) = (x + offset.dx, y + offset.dy)
  if not level.is_source(u, v) { return best }
  cost = patch.distance(level.patch(u, v))
  if cost < best.cost { Match { offset, cost } } else { best }
}

inline fn Batch.add(edit self, level: Level, patch: Patch, member: Member, best: Match, dice: u64) {
  k = @size
  @members[k] = member
  (@u[k], @v[k]) = (u32(member.x + best.offset.dx), u32(@y + best.offset.dy))
  (@costs[k], @dice[k]) = (best.cost, dice)
  @sums[k * channels..][..channels].copy_from(sums_of(patch))

  stride = level.canvas.stride()
  square = square_at(level.canvas.bytes, level.canvas.start_of(member.x, @y), stride)
  for pair in 0..patch_side / 2 { @pixels[k][pair] = row_pair(square, stride, pair) }
  @size = k + 1
}

inline fn square_at(bytes: [u8], start: Int, stride: Size) -> [u8] {
  bytes[start..][..(patch_side - 1) * stride + patch_row_size]
}

inline fn row_pair(square: [u8], stride: Size, pair: Int) -> RowPair {
  upper = square[2 * pair * stride..][..patch_row_size]
  lower = square[(2 * pair + 1) * stride..][..patch_row_size]
  var rows = [u8(0); 2 * patch_row_size]
  for k in 0..patch_row_size { rows[k] = upper[k] }
  for k in 0..patch_row_size { rows[patch_row_size + k] = lower[k] }
  rows
}

// Makes the batch's jumps, notes its changes and empties it.
simd fn finish(
  level: Level,
  shades: Shades,
  band: Band,
  edit batch: Batch,
  edit screen: Screen,
  edit matches: [Match],
  edit changes: List<Change>,
) {
  simd512.enable()
  if batch.size == 0 { return }

  var count = screen.throw(level, shades, batch)
  count = screen.keep_near<1>(level, batch, count)
  count = screen.keep_near<patch_side / 2>(level, batch, count)

  // For each member, the first jump that may win.
  var lucky = [u8(max_jumps); batch_size]
  for ticket in reverse screen.tickets[..count] {
    if level.is_source(screen.u[ticket], screen.v[ticket]) {
      lucky[ticket % batch_size] = u8(ticket / batch_size)
    }
  }

  var has_surprised = false
  for k in 0..batch.size {
    member = batch.members[k]
    if has_surprised or lucky[k] < max_jumps {
      expected = matches[member.i]
      redo(level, band, member, batch.y, lucky[k], edit matches)
      has_surprised = matches[member.i] != expected
    }

    (from, to) = (member.original.offset, matches[member.i].offset)
    if from != to {
      changes.push(Change { x: i32(member.x), y: i32(batch.y), from, to })
    }
  }

  batch.size = 0
}

// Works out where every jump lands, and gives a ticket to those that the shades don't rule out.
// Returns how many there are.
simd fn Screen.throw(edit self, level: Level, shades: Shades, batch: Batch) -> Size {
  simd512.enable()
  simd.enable_gathers()
  (width, height) = (u32(level.targets.bits.width), u32(level.targets.bits.height))
  jumps = max(width, height).bit_width()
  var open = [u16(0); 2 * (max_jumps + 1)]
  for group in 0..batch.size.ceil_div(lanes) {
    first = group * lanes
    means = Means.of(batch.sums[first * channels..][..lanes * channels])
    var dice = [u64(0); lanes], u = [u32(0); lanes], v = [u32(0); lanes], costs = [i32(0); lanes]
    for k in 0..lanes { dice[k] = batch.dice[first + k] }
    for k in 0..lanes { u[k] = batch.u[first + k] }
    for k in 0..lanes { v[k] = batch.v[first + k] }
    for k in 0..lanes { costs[k] = batch.costs[first + k] }
    members = u16.wrap(bitmap.low_bits(batch.size - first))
    for jump in 0..jumps {
      radius = max(width, height) >> jump
      var bits = [u64(0); lanes], to_u = [u32(0); lanes], to_v = [u32(0); lanes]
      for k in 0..lanes { dice[k] +%= splitmix.increment }
      for k in 0..lanes { bits[k] = splitmix.mix(dice[k]) }
      for k in 0..lanes { to_u[k] = landing(u[k], radius, width, u32.wrap(bits[k])) }
      for k in 0..lanes { to_v[k] = landing(v[k], radius, height, u32(bits[k] >> 32)) }
      for k in 0..lanes { @u[jump * batch_size + first + k] = to_u[k] }
      for k in 0..lanes { @v[jump * batch_size + first + k] = to_v[k] }

      least = shades.least_distances(means, to_u, to_v)
      open[2 * jump + group] = members & masks.bitmask_x16(k => {
        (least[k] < costs[k]) & ((to_u[k] != u[k]) | (to_v[k] != v[k]))
      })
    }
  }

  var count: Size = 0
  for k in 0..jumps.ceil_div(2) {
    var word: u64 = 0
    for part in 0..4 { word |= u64(open[4 * k + part]) << (16 * part) }
    each_bit(word, bit => {
      @tickets[count] = Ticket(k * word_size + bit)
      count += 1
    })
  }

  count
}

// Picks a place in 0..size that's within `radius` of `center`. All three are under 2^31, so nothing
// wraps.
inline fn landing(center: u32, radius: u32, size: u32, bits: u32) -> u32 {
  low = center.saturating_sub(radius)
  count = min(center +% radius +% 1, size) -% low
  low +% u32((u64(count) * u64(bits)) >> 32)
}

// Keeps the tickets whose first `pairs` pairs of rows don't already cost too much, and returns how
// many there are. It has no branch that depends on a pixel, so many reads can be under way at once.
simd fn Screen.keep_near<pairs>(edit self, level: Level, batch: Batch, count: Size) -> Size {
  simd512.enable()
  (bytes, stride) = (level.canvas.bytes[..], level.canvas.stride())
  var kept: Size = 0
  for i in 0..count {
    ticket = @tickets[i]
    k = ticket % batch_size
    square = square_at(bytes, Int(@v[ticket]) * stride + Int(@u[ticket]) * channels, stride)
    var sums = [i32(0); lanes]
    for pair in 0..pairs {
      source = row_pair(square, stride, pair)
      var apart = [u8(0); 4 * lanes]
      for c in 0..4 * lanes { apart[c] = difference(source[c], batch.pixels[k][pair][c]) }
      squares = rough_squares(apart)
      for c in 0..lanes { sums[c] +%= squares[c] }
    }

    var total = i32(0)
    for c in 0..lanes { total +%= sums[c] }
    @tickets[kept] = ticket
    kept += Int(total < batch.costs[k])
  }

  kept
}

// Does a member's turn again, by the rules, now that those before it are settled. If its neighbors
// leave it where the batch expected, then no jump before `first_lucky` can win.
simd fn redo(
  level: Level,
  band: Band,
  member: Member,
  y: Int,
  first_lucky: Int,
  edit matches: [Match],
) {
  simd512.enable()
  Member { i, x, original, neighbor } = member
  patch = level.patch(x, y)
  var best = propagated(level, patch, x, y, original, band.previous(matches, i), neighbor)
  first_jump = if best == matches[i] { first_lucky } else { 0 }

  (width, height) = (u32(level.targets.bits.width), u32(level.targets.bits.height))
  jumps = first_radius(level).bit_width()
  var dice = band.dice(i, jumps) +% u64(first_jump) *% splitmix.increment
  for jump in first_jump..jumps {
    (radius, bits) = (max(width, height) >> jump, splitmix.next(edit dice))
    u = landing(u32(x + best.offset.dx), radius, width, u32.wrap(bits))
    v = landing(u32(y + best.offset.dy), radius, height, u32(bits >> 32))
    best = better(level, patch, x, y, best, Offset { dx: i32(Int(u) - x), dy: i32(Int(v) - y) })
  }

  matches[i] = best
}
