// PatchMatch: a sweep has each target try its neighbors' offsets, and then random jumps at
// shrinking distances.
//
// The result is exactly that of taking the targets one at a time, as plain/field.stet does. But a
// match whose cost is 0 can't be beaten, so it's passed over, and jumps hardly ever win, so a batch
// of targets goes ahead as if none will. Then all of the batch's jumps are screened together, and
// only a target with a jump that gets through is done again.
import masks
import masks
import parallel
import parallel
import splitmix
import splitmix
import cpu/simd512
import ./bitmap {
  Bitmap, count_below, each_bit, has_bit, highest_run, low_bits, lowest_run, word_size,
}
import ./canvas { channels }
import ./field { Field, Offset, no_offset }
import ./jumps { Batch, Screen, batch_size, first_radius, jump_count, landing, max_jumps }
import ./level { Level, Patch, patch_row_size, patch_side, patches_in_block }
import ./shades { Shades }

// A forward sweep goes in reading order, and so carries good offsets down and to the right.
pub type Direction = forward | backward

// The target at (x, y) has a new offset.
pub data Change { x: i32, y: i32, from: Offset, to: Offset }

// A sweep is split into bands that run side by side. Their number mustn't depend on the number of
// cores, or the result would.
const max_bands = 16
const min_band_size = 1024

// Returns each band's changes, in reading order. `costs` has each target's distance to its source,
// which has to be right unless the target has a pixel in `repainted`.
pub fn sweep(
  edit field: Field,
  edit costs: [i32],
  level: Level,
  shades: Shades,
  repainted: Bitmap,
  direction: Direction,
  seed: u64,
) -> List<List<Change>> {
  band_size = max(field.size.ceil_div(max_bands), min_band_size)
  bands = List.filled_by(field.size.ceil_div(band_size), k => {
    Band(level, field, k * band_size, min((k + 1) * band_size, field.size), direction, seed)
  })

  var changes = List.filled(bands.size, List<Change>())
  parallel.each_index(bands.size, k => {
    changes[k] = sweep_band(
      level,
      shades,
      repainted,
      bands[k],
      edit field.chunk_up_to(k, band_size),
      edit costs.chunk_up_to(k, band_size),
    )
  })

  changes
}

// The targets whose numbers are from `start` up to `end`. A neighbor in another band is read from
// `border`, which has the offsets from `border_start` on as they were when the sweep began.
data Band {
  start: Size,
  end: Size,
  is_forward: Bool,
  seed: u64,
  border_start: Size,
  border: List<Offset>,
}

fn Band.new(
  level: Level,
  field: Field,
  start: Size,
  end: Size,
  direction: Direction,
  seed: u64,
) -> Band {
  is_forward = direction is :forward
  row = level.targets.word_with(if is_forward { start } else { end - 1 })
    / level.targets.bits.stride()
  (first, last) = if is_forward {
    (level.targets.before_row(row - 1), start)
  } else {
    (end, level.targets.before_row(row + 2))
  }

  Band {
    start,
    end,
    is_forward,
    seed: splitmix.mix(seed +% u64(start)),
    border_start: first,
    border: copy field[first..last],
  }
}

// The offset of the target that's swept just before the band's `i`th, or its own if it's the first.
inline fn Band.previous(self, offsets: [Offset], i: Int) -> Offset {
  offsets[if @is_forward { max(i - 1, 0) } else { min(i + 1, offsets.size - 1) }]
}

// The row that's swept before row `y`.
inline fn Band.behind(self, y: Int) -> Int {
  if @is_forward { y - 1 } else { y + 1 }
}

// The offset of the target with this number, which is in that row.
inline fn Band.neighbor(self, offsets: [Offset], number: Int) -> Offset {
  if @start <= number < @end { offsets[number - @start] } else { @border[number - @border_start] }
}

// The state of the random numbers just before the first jump of the band's `i`th target. Every
// target takes one number for each jump, so the ones that are passed over don't have to draw them.
inline fn Band.dice(self, i: Int, jumps: Int) -> u64 {
  step = if @is_forward { i } else { @end - @start - 1 - i }
  @seed +% u64.wrap(step) *% (u64(jumps) *% splitmix.increment)
}

// Up to a word of targets that are side by side, from (x, y) on. The first is the band's `first`th.
// In a mask for a stretch, the lowest bit stands for that one.
data Stretch { x: Int, y: Int, first: Size, length: Int where 1 <= it <= word_size }

data Match { offset: Offset, cost: i32 }

// A batch's members are in the order of the sweep. For each, this has its place in the band, and if
// it has moved, the match that it started with.
data Work {
  batch: Batch = Batch {},
  screen: Screen = Screen(),
  places: [Int; batch_size] = [0; batch_size],
  has_moved: [Bool; batch_size] = [false; batch_size],
  originals: [Match; batch_size] = [Match { offset: no_offset, cost: 0 }; batch_size],
  changes: List<Change> = [],
}

simd fn sweep_band(
  level: Level,
  shades: Shades,
  repainted: Bitmap,
  band: Band,
  edit offsets: [Offset],
  edit costs: [i32],
) -> List<Change> {
  simd512.enable()
  targets = level.targets
  (first, last) = (targets.word_with(band.start), targets.word_with(band.end - 1))
  var work = Work {}
  for step in 0..=last - first {
    at = if band.is_forward { first + step } else { last - step }
    var rest = targets.bits.words[at]
    if rest == 0 { continue }

    (column, y) = (at % targets.bits.stride(), at / targets.bits.stride())
    stale = repainted.any_in_square(column, y)
    while rest != 0 {
      (bit, length) = if band.is_forward { lowest_run(rest) } else { highest_run(rest) }
      rest ^= low_bits(length) << bit

      // Only some of the run may be in the band.
      number = targets.firsts[at] + count_below(targets.bits.words[at], bit)
      (start, end) = (max(number, band.start), min(number + length, band.end))
      if start >= end { continue }

      shift = bit + start - number
      stretch = Stretch {
        x: column * word_size + shift,
        y,
        first: start - band.start,
        length: end - start,
      }

      seams =
        differences(offsets[stretch.first..], offsets[stretch.first + 1..], stretch.length - 1)
      measure(
        level,
        stretch,
        (stale >> shift) & low_bits(stretch.length),
        seams,
        offsets,
        edit costs,
      )
      members = nonzero(costs[stretch.first..], stretch.length)
      if members == 0 { continue }

      if y != work.batch.y or work.batch.size + members.count_ones() > batch_size {
        work.finish(level, shades, band, edit offsets, edit costs)
        work.batch.y = y
      }

      work.enlist(level, band, stretch, members, offsets, costs)
      work.propagate(level, band, stretch, members, seams, edit offsets, edit costs)
    }
  }

  work.finish(level, shades, band, edit offsets, edit costs)
  if not band.is_forward { work.changes.reverse() }
  take work.changes
}

// A bit for each of the first `count` places where two lists differ.
inline fn differences(a: [Offset], b: [Offset], count: Int) -> u64 {
  if a.size < word_size or b.size < word_size { return slow_mask(count, k => a[k] != b[k]) }
  wide_mask(k => (a[k].dx != b[k].dx) | (a[k].dy != b[k].dy)) & low_bits(count)
}

inline fn nonzero(costs: [i32], count: Int) -> u64 {
  if costs.size < word_size { return slow_mask(count, k => costs[k] != 0) }
  wide_mask(k => costs[k] != 0) & low_bits(count)
}

inline fn wide_mask(is_set: fn(Int) -> Bool) -> u64 {
  var mask: u64 = 0
  for part in 0..4 {
    mask |= u64(masks.bitmask_x16(k => is_set(16 * part + k))) << (16 * part)
  }

  mask
}

inline fn slow_mask(count: Int, is_set: fn(Int) -> Bool) -> u64 {
  var mask: u64 = 0
  for k in 0..count { mask |= u64(Int(is_set(k))) << k }
  mask
}

// Works out the costs of the `stale` targets. `seams` has those whose offset isn't the next one's.
inline fn measure(
  level: Level,
  stretch: Stretch,
  stale: u64,
  seams: u64,
  offsets: [Offset],
  edit costs: [i32],
) {
  if stale == 0 { return }

  var rest = stale, fresh = [i32(0); word_size + 16]
  while rest != 0 {
    k = rest.trailing_zeros()
    count = min(min((seams >> k).trailing_zeros() + 1, patches_in_block), stretch.length - k)
    rest &= ~(low_bits(count) <<% k)

    (x, offset) = (stretch.x + k, offsets[stretch.first + k])
    distances = level.distances(x, stretch.y, x + offset.dx, stretch.y + offset.dy)
    fresh[k..][..16].copy_from(distances)
  }

  edit these = costs[stretch.first..]
  if these.size < word_size {
    return each_bit(stale, k => { these[k] = fresh[k] })
  }

  for part in 0..4 {
    bits = u32(u16.wrap(stale >> (16 * part)))
    for k in 0..16 {
      these[16 * part + k] = if bits & (u32(1) << k) != 0 {
        fresh[16 * part + k]
      } else {
        these[16 * part + k]
      }
    }
  }
}

// Adds a stretch's `members` to the batch.
simd fn Work.enlist(
  edit self,
  level: Level,
  band: Band,
  stretch: Stretch,
  members: u64,
  offsets: [Offset],
  costs: [i32],
) {
  simd512.enable()
  var sums = [u16(0); word_size * channels]
  for group, byte in members.le_bytes() {
    if byte != 0 {
      sums[group * patch_row_size..][..patch_row_size].copy_from(
        level.patch_sums(stretch.x + group * patch_side, stretch.y)
      )
    }
  }

  (first_dice, jumps) = (band.dice(stretch.first, jump_count(level)), u64(jump_count(level)))
  dice_step = if band.is_forward {
    jumps *% splitmix.increment
  } else {
    0 -% jumps *% splitmix.increment
  }

  end = @batch.size + members.count_ones()
  var (member, step) = if band.is_forward { (Int(@batch.size), 1) } else { (end - 1, -1) }
  each_bit(members, k => {
    @places[member] = stretch.first + k
    @batch.x[member] = i32(stretch.x + k)
    @batch.set(member, stretch.x + k, offsets[stretch.first + k], costs[stretch.first + k])
    @batch.dice[member] = first_dice +% u64(k) *% dice_step
    @batch.sums[member * channels..][..channels].copy_from(sums[k * channels..][..channels])
    member += step
  })

  @batch.size = end
}

// Has the members that were just enlisted try their neighbors' offsets. Most are like both of their
// neighbors, and have nothing to try.
simd fn Work.propagate(
  edit self,
  level: Level,
  band: Band,
  stretch: Stretch,
  members: u64,
  seams: u64,
  edit offsets: [Offset],
  edit costs: [i32],
) {
  simd512.enable()
  (targets, behind) = (level.targets, band.behind(stretch.y))
  neighbors = (targets.bits.word(stretch.x / word_size, behind) >> (stretch.x % word_size))
    & low_bits(stretch.length)
  first_neighbor = if neighbors == 0 { 0 } else { targets.number(stretch.x, behind) }

  var waiting = if band.is_forward {
    (seams << 1) | 1
  } else {
    seams | (u64(1) << (stretch.length - 1))
  }

  var rest = neighbors
  while rest != 0 {
    (k, length) = lowest_run(rest)
    rest ^= low_bits(length) << k
    other = first_neighbor + count_below(neighbors, k) - band.start
    waiting |= if 0 <= other <= offsets.size - length {
      differences(offsets[stretch.first + k..], offsets[other..], length) << k
    } else {
      low_bits(length) << k
    }
  }

  waiting &= members
  while waiting != 0 {
    k = if band.is_forward { waiting.trailing_zeros() } else { waiting.bit_width() - 1 }
    waiting ^= u64(1) << k
    i = stretch.first + k
    original = Match { offset: offsets[i], cost: costs[i] }
    neighbor = if has_bit(neighbors, k) {
      band.neighbor(offsets, first_neighbor + count_below(neighbors, k))
    } else {
      original.offset
    }

    best =
      propagated(level, stretch.x + k, stretch.y, original, band.previous(offsets, i), neighbor)
    if best.cost == original.cost { continue }

    // The next target is no longer like this one, or has another offset to try.
    (later, next) = if band.is_forward {
      ((members >> k).count_ones() - 1, u64(2) <<% k)
    } else {
      (count_below(members, k), (u64(1) << k) >> 1)
    }

    waiting |= next & members
    member = @batch.size - 1 - later
    (@has_moved[member], @originals[member]) = (true, original)
    (offsets[i], costs[i]) = (best.offset, best.cost)
    @batch.set(member, stretch.x + k, best.offset, best.cost)
  }
}

inline fn propagated(
  level: Level,
  x: Int,
  y: Int,
  original: Match,
  previous: Offset,
  neighbor: Offset,
) -> Match {
  var best = original
  if previous != original.offset { best = better(level, x, y, best, previous) }
  if neighbor != original.offset and neighbor != previous {
    best = better(level, x, y, best, neighbor)
  }

  best
}

// Takes this offset if it leads to a source that's a better likeness of the target at (x, y).
inline fn better(level: Level, x: Int, y: Int, best: Match, offset: Offset) -> Match {
  (u, v) = (x + offset.dx, y + offset.dy)
  if not level.targets.bits.contains(u, v) { return best }
  cost = level.patch(x, y).distance(level.patch(u, v))
  if cost < best.cost and level.is_source(u, v) { Match { offset, cost } } else { best }
}

// Makes the batch's jumps, notes its changes and empties it.
simd fn Work.finish(
  edit self,
  level: Level,
  shades: Shades,
  band: Band,
  edit offsets: [Offset],
  edit costs: [i32],
) {
  simd512.enable()
  if @batch.size == 0 { return }

  // For each member, the first jump that may win.
  var lucky = [u8(max_jumps); batch_size]
  @screen.each_hopeful(level, shades, @batch, (member, jump) => {
    lucky[member] = min(lucky[member], u8(jump))
  })

  var has_surprised = false
  for word in 0..batch_size / word_size {
    first = word * word_size
    var waiting = masks.bitmask_x64(k => @has_moved[first + k] | (lucky[first + k] < max_jumps))
    waiting |= u64(Int(has_surprised))
    while waiting != 0 {
      k = waiting.trailing_zeros()
      waiting ^= u64(1) << k
      member = first + k
      if member >= @batch.size { break }

      (i, x) = (@places[member], @batch.x[member])
      expected = Match { offset: offsets[i], cost: costs[i] }
      original = if replace(edit @has_moved[member], false) { @originals[member] } else { expected }
      if has_surprised or lucky[member] < max_jumps {
        best = redo(level, band, offsets, i, x, @batch.y, original, lucky[member])
        (offsets[i], costs[i]) = (best.offset, best.cost)
        has_surprised = best != expected
        if has_surprised { waiting |= u64(2) <<% k }
      }

      if offsets[i] != original.offset {
        @changes.push(Change { x, y: i32(@batch.y), from: original.offset, to: offsets[i] })
      }
    }
  }

  @batch.size = 0
}

// Does the turn of the band's `i`th target again, by the rules, now that those before it are
// settled. If its neighbors leave it where the batch expected, no jump before `first_lucky` can
// win.
simd fn redo(
  level: Level,
  band: Band,
  offsets: [Offset],
  i: Int,
  x: Int,
  y: Int,
  original: Match,
  first_lucky: Int,
) -> Match {
  simd512.enable()
  (targets, behind) = (level.targets, band.behind(y))
  has_neighbor = targets.bits.contains(x, behind) and targets.bits.at(x, behind)
  neighbor = if has_neighbor {
    band.neighbor(offsets, targets.number(x, behind))
  } else {
    original.offset
  }

  var best = propagated(level, x, y, original, band.previous(offsets, i), neighbor)

  first_jump = if best.offset == offsets[i] { first_lucky } else { 0 }
  var dice = band.dice(i, jump_count(level)) +% u64(first_jump) *% splitmix.increment
  for jump in first_jump..jump_count(level) {
    (radius, bits) = (first_radius(level) >> jump, splitmix.next(edit dice))
    u = landing(u32(x + best.offset.dx), radius, u32(targets.bits.width), u32.wrap(bits))
    v = landing(u32(y + best.offset.dy), radius, u32(targets.bits.height), u32(bits >> 32))
    best = better(level, x, y, best, Offset { dx: i32(Int(u) - x), dy: i32(Int(v) - y) })
  }

  best
}
