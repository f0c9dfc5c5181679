// PatchMatch: a sweep has each target try its neighbors' offsets, and then random jumps at
// shrinking distances.
//
// The result is exactly that of taking the targets one at a time, as plain/field.stet does. But a
// match whose cost is 0 can't be beaten, so it's passed over, and jumps hardly ever win, so a batch
// of targets goes ahead as if none will. Then all of the batch's jumps are screened together, and
// only a target with a jump that gets through is done again.
import masks
import parallel
import splitmix
import cpu/simd512
import ./bitmap {
  Bitmap, Numbered, count_below, is_bit_set, low_bits, lowest_run, ones_below, take_bit, take_run,
  with_bit, word_size,
}
import ./canvas { channels }
import ./field { Field, Offset, fits, fits_at, is_at, is_sound, leads_to_source, no_offset }
import ./jumps { Batch, Screen, batch_size, first_radius, jump_count, landing, max_jumps }
import ./level { Level, patch_row_size, patch_side, patches_in_block }
import ./ranks
import ./shades { Shades }

// A forward sweep goes in reading order, and so carries good offsets down and to the right.
pub type Direction = forward | backward

// The target at (x, y) has a new offset.
pub data Change { x: i32, y: i32, from: Offset, to: Offset }

spec fn lead_to_sources(changes: [Change], targets: Numbered) -> Bool {
  every change in changes {
    targets.bits.has(change.x, change.y) and leads_to_source(targets, change.x, change.y, change.to)
  }
}

// A sweep is split into bands that run side by side. Their number mustn't depend on the number of
// cores, or the result would.
const max_bands = 16
const min_band_size = 1024

// What's kept from one sweep of a level to the next.
pub type Sweeper { shades: Shades, shares: List<Share> }

// A band's lists have the targets whose numbers are from `first` up to `last`, which takes in a row
// on either side, and then a word's worth of padding. Its own are from `start` up to `end` in them.
data Band { first: Size, last: Size, start: Size, end: Size } where first + end <= last

// Whether the offset of each of the band's own targets leads to a source.
spec fn Band.is_sound(self, offsets: [Offset], targets: Numbered) -> Bool {
  @end <= offsets.size and every i in @start..@end { fits(targets, @first + i, offsets[i]) }
}

// Whether the `i`th in the band's lists is one of its own targets, and is at (x, y).
spec fn Band.has_at(self, targets: Numbered, i: Int, x: Int, y: Int) -> Bool {
  @start <= i < @end and is_at(targets, @first + i, x, y)
}

// `costs` has each target's distance to its source, and `effort` is how many jumped in the last
// sweep.
data Share { band: Band, costs: List<i32>, effort: Int = 0, changes: List<Change> = [] }

pub fn Sweeper.new(level: Level) -> Sweeper {
  targets = level.targets
  band_size = max(targets.count().ceil_div(max_bands), min_band_size)
  shares = List.filled_by(targets.count().ceil_div(band_size), k => {
    (start, end) = (k * band_size, min((k + 1) * band_size, targets.count()))
    first = targets.before_row(targets.word_with(start) / targets.bits.stride() - 1)
    last = targets.before_row(targets.word_with(end - 1) / targets.bits.stride() + 2)
    Share {
      band: Band { first, last, start: start - first, end: end - first },
      costs: List.filled(last - first + word_size, i32(0)),
    }
  })

  Sweeper { shades: Shades(level), shares }
}

// Returns lists of the changes, each in reading order. It works out the cost again for each target
// with a pixel in `repainted`, so the first time that has to be the whole hole.
pub fn Sweeper.sweep(
  edit self,
  edit field: Field,
  level: Level,
  repainted: Bitmap,
  direction: Direction,
  seed: u64,
) -> List<List<Change>> {
  proved require is_sound(field, level.targets)
  claim is_sound(field, level.targets)

  // The slowest bands go first, so that the cores finish together. Each works on a copy, and so
  // sees its neighbors in other bands as they were when the sweep began.
  @shares.sort_by(share => -share.effort)
  shades = @shades
  @shares.threaded_each((at, edit share) => {
    invariant every j in 0..at { lead_to_sources(@shares[j].changes, level.targets) }

    share.sweep(field, level, shades, repainted, direction, seed)
  })

  @shares.sort_by(share => share.band.first + share.band.start)
  apply(@shares, level.targets, edit field)

  var changes = List<List<Change>>()
  for edit share in @shares { changes.push(replace(edit share.changes, [])) }
  changes
}

fn Share.sweep(
  edit self,
  field: Field,
  level: Level,
  shades: Shades,
  repainted: Bitmap,
  direction: Direction,
  seed: u64,
) {
  proved require is_sound(field, level.targets)
  claim lead_to_sources(@changes, level.targets)

  Band { first, last, start, .. } = @band
  var offsets = List<Offset>()
  offsets.reserve(@costs.size)
  offsets.extend(field[first..last])
  offsets.grow_to(@costs.size, no_offset)
  pass = Pass {
    band: @band,
    is_forward: direction is :forward,
    seed: splitmix.mix(seed +% u64(first + start)),
  }

  (@changes, @effort) = sweep_band(level, shades, repainted, pass, edit offsets, edit @costs)
}

// Makes the changes of some shares, which are in reading order.
fn apply(shares: [Share], targets: Numbered, edit field: Field) {
  proved require is_sound(field, targets)
  proved require every share in shares { lead_to_sources(share.changes, targets) }
  claim is_sound(field, targets)

  bounds = shares.map(share => share.band.first + share.band.start) + [field.size]
  parallel.parts(edit field, bounds, (k, edit part) => {
    invariant is_sound(field, targets)

    for change in shares[k].changes {
      invariant every i, offset in part { fits(targets, bounds[k] + i, offset) }

      proof fits_at(targets, change.x, change.y, change.to)
      part[targets.number(change.x, change.y) - bounds[k]] = change.to
    }
  })
}

// One sweep of one band.
data Pass { band: Band, is_forward: Bool, seed: u64 }

// The offset of the target that's swept just before the `i`th, or its own if it's the first.
inline fn Pass.previous(self, offsets: [Offset], i: Int) -> Offset {
  offsets[if @is_forward { max(i - 1, @band.start) } else { min(i + 1, @band.end - 1) }]
}

// The row that's swept before row `y`.
inline fn Pass.behind(self, y: Int) -> Int {
  if @is_forward { y - 1 } else { y + 1 }
}

// The state of the random numbers just before the first jump of the `i`th target. Every target
// takes one number for each jump, so the ones that are passed over don't have to draw them.
inline fn Pass.dice(self, i: Int, jumps: Int) -> u64 {
  step = if @is_forward { i - @band.start } else { @band.end - 1 - i }
  @seed +% u64.wrap(step) *% (u64(jumps) *% splitmix.increment)
}

// Up to a word of targets that are side by side, from (x, y) on. The first is the `first`th in
// the band's lists.
// In a mask for a stretch, the lowest bit stands for that one.
data Stretch { x: Int, y: Int, first: Size, length: Int where 1 <= it <= word_size }

spec fn Stretch.is_in(self, band: Band, targets: Numbered) -> Bool {
  every k in 0..@length { band.has_at(targets, @first + k, @x + k, @y) }
}

data Match { offset: Offset, cost: i32 }

// A batch's members are in the order of the sweep. For each, this has its place in the band's
// lists, and if it has moved, the match that it started with.
data Work {
  batch: Batch = Batch {},
  screen: Screen = Screen(),
  places: [Int; batch_size] = [0; batch_size],
  has_moved: [Bool; batch_size] = [false; batch_size],
  originals: [Match; batch_size] = [Match { offset: no_offset, cost: 0 }; batch_size],
  changes: List<Change> = [],
}

// Whether each member is the target that its place says, and all that's noted leads to sources.
spec fn Work.is_sound(self, band: Band, targets: Numbered) -> Bool {
  (every m in 0..@batch.size { band.has_at(targets, @places[m], @batch.x[m], @batch.y) })
    and (every m in 0..batch_size {
      if @has_moved[m] {
        m < @batch.size and fits(targets, band.first + @places[m], @originals[m].offset)
      }
    })
    and lead_to_sources(@changes, targets)
}

// Whether a stretch's `members` are the batch's last ones.
spec fn Work.ends_with(self, stretch: Stretch, members: u64, is_forward: Bool) -> Bool {
  every k in 0..64 {
    if has_bit(members, k) {
      @places.get(member_for(@batch.size, members, ones_below(members, k), is_forward))
          == stretch.first + k
        and ones_below(members, k) < members.count_ones() <= @batch.size
    }
  }
}

// Where the one of `members` with `count` others to its left is, in a batch that ends with them.
spec fn member_for(size: Int, members: u64, count: Int, is_forward: Bool) -> Int {
  if is_forward { size - members.count_ones() + count } else { size - 1 - count }
}

// Returns the changes, and how many targets jumped.
simd fn sweep_band(
  level: Level,
  shades: Shades,
  repainted: Bitmap,
  pass: Pass,
  edit offsets: [Offset],
  edit costs: [i32],
) -> (List<Change>, Int) {
  proved require pass.band.is_sound(offsets, level.targets)
  claim lead_to_sources(result.0, level.targets)

  simd512.enable()
  (targets, band) = (level.targets, pass.band)
  (first, last) =
    (targets.word_with(band.first + band.start), targets.word_with(band.first + band.end - 1))
  var work = Work {}, effort = 0
  for step in 0..last - first + 1 {
    invariant band.is_sound(offsets, targets) and work.is_sound(band, targets)

    at = if pass.is_forward { first + step } else { last - step }
    var rest = targets.bits.words[at]
    if rest == 0 { continue }

    (column, y) = (at % targets.bits.stride(), at / targets.bits.stride())
    stale = repainted.any_in_square(column, y)
    while rest != 0 {
      invariant band.is_sound(offsets, targets) and work.is_sound(band, targets)
      invariant every k in 0..64 { has_bit(targets.bits.words[at], k) or not has_bit(rest, k) }

      (bit, length) = take_run(edit rest, pass.is_forward)
      stretch = band.stretch_in(targets, at, column, y, bit, length) else continue
      shift = stretch.x - column * word_size
      for part in 0..4 {
        costs.prefetch(stretch.first + 16 * part + if pass.is_forward { 128 } else { -128 })
      }

      seams =
        differences(offsets[stretch.first..], offsets[stretch.first + 1..], stretch.length - 1)
      measure(
        level,
        pass.is_forward,
        stretch,
        (stale >> shift) & low_bits(stretch.length),
        seams,
        offsets,
        edit costs,
      )
      members = nonzero(costs[stretch.first..], stretch.length)
      if members == 0 { continue }

      if y != work.batch.y or work.batch.size + members.count_ones() > batch_size {
        work.finish(level, shades, pass, edit offsets, edit costs)
        work.batch.y = y
      }

      effort += members.count_ones()
      work.enlist(level, pass, stretch, members, offsets, costs)
      work.propagate(level, pass, stretch, members, seams, edit offsets, edit costs)
    }
  }

  work.finish(level, shades, pass, edit offsets, edit costs)
  if not pass.is_forward { work.changes.reverse() }
  (take work.changes, effort)
}

// The band's own part of a run of targets, which is in word `at`.
inline fn Band.stretch_in(
  self,
  targets: Numbered,
  at: Size,
  column: Int,
  y: Int,
  bit: Int,
  length: Int,
) -> Stretch? {
  proved require at < targets.bits.words.size, bitmap.is_run(targets.bits.words[at], bit, length)
  proved require column == at % targets.bits.stride(), y == at / targets.bits.stride()
  claim if result is some(stretch) { stretch.y == y and stretch.is_in(self, targets) }

  proof {
    prove at == y * targets.bits.stride() + column and 0 <= y < targets.bits.height
    unfold targets.bits.word_at(column, y)
    ranks.rank_in_word(targets, column, y)
    ranks.ranks_in_run(targets, column, y, bit, length)
  }

  place = targets.firsts[at] + count_below(targets.bits.words[at], bit) - @first
  (start, end) = (max(place, @start), min(place + length, @end))
  if start >= end { return none }
  Stretch { x: column * word_size + bit + start - place, y, first: start, length: end - start }
}

// A bit for each of the first `count` places where two lists differ.
inline fn differences(a: [Offset], b: [Offset], count: Int) -> u64 {
  (these, those) = (a[..word_size], b[..word_size])
  wide_mask(k => (these[k].dx != those[k].dx) | (these[k].dy != those[k].dy)) & low_bits(count)
}

inline fn nonzero(costs: [i32], count: Int) -> u64 {
  claim every k in 0..64 { k < count or not has_bit(result, k) }

  these = costs[..word_size]
  wide_mask(k => these[k] != 0) & low_bits(count)
}

// For wide items, this is quicker than `bitmask_x64`.
inline fn wide_mask(is_set: fn(Int) -> Bool) -> u64 {
  var mask: u64 = 0
  for part in 0..4 {
    mask |= u64(masks.bitmask_x16(k => is_set(16 * part + k))) << (16 * part)
  }

  mask
}

// Works out the costs of the `stale` targets. `seams` has those whose offset isn't the next one's.
inline fn measure(
  level: Level,
  is_forward: Bool,
  stretch: Stretch,
  stale: u64,
  seams: u64,
  offsets: [Offset],
  edit costs: [i32],
) {
  if stale == 0 { return }

  var rest = stale, fresh = [i32(0); word_size + 16]
  while rest != 0 {
    k = rest.trailing_zeros()
    count = min(min((seams >> k).trailing_zeros() + 1, patches_in_block), stretch.length - k)
    rest &= ~(low_bits(count) <<% k)

    (x, offset) = (stretch.x + k, offsets[stretch.first + k])
    distances = level.distances(x, stretch.y, x + offset.dx, stretch.y + offset.dy)
    fresh[k..][..16].copy_from(distances)

    // The next row of targets will probably need one more row of each.
    ahead = stretch.y + if is_forward { patch_side } else { -1 }
    level.canvas.bytes.prefetch(level.canvas.start_of(x + patch_side, ahead))
    level.canvas.bytes.prefetch(
      level.canvas.start_of(x + patch_side + offset.dx, ahead + offset.dy)
    )
  }

  edit these = costs[stretch.first..][..word_size]
  for part in 0..4 {
    bits = u32(u16.wrap(stale >> (16 * part)))
    for k in 0..16 {
      these[16 * part + k] = if bits & (u32(1) << k) != 0 {
        fresh[16 * part + k]
      } else {
        these[16 * part + k]
      }
    }
  }
}

// Adds a stretch's `members` to the batch.
simd fn Work.enlist(
  edit self,
  level: Level,
  pass: Pass,
  stretch: Stretch,
  members: u64,
  offsets: [Offset],
  costs: [i32],
) {
  proved require @is_sound(pass.band, level.targets), stretch.is_in(pass.band, level.targets)
  proved require stretch.y == @batch.y,
    every k in 0..64 { k < stretch.length or not has_bit(members, k) }
  claim @is_sound(pass.band, level.targets) and @ends_with(stretch, members, pass.is_forward)

  simd512.enable()
  var sums = [u16(0); word_size * channels]
  for group, byte in members.le_bytes() {
    if byte != 0 {
      sums[group * patch_row_size..][..patch_row_size].copy_from(
        level.patch_sums(stretch.x + group * patch_side, stretch.y)
      )
    }
  }

  (first_dice, jumps) = (pass.dice(stretch.first, jump_count(level)), u64(jump_count(level)))
  dice_step = if pass.is_forward {
    jumps *% splitmix.increment
  } else {
    0 -% jumps *% splitmix.increment
  }

  end = @batch.size + members.count_ones()
  var (member, step) = if pass.is_forward { (Int(@batch.size), 1) } else { (end - 1, -1) }
  var rest = members
  spec var count = 0
  while rest != 0 {
    // `count` members have been enlisted, and `rest` has the others.
    invariant ranks.is_tail(members, rest, count) and 0 <= count
    invariant member == member_for(end, members, count, pass.is_forward)
    invariant every m in 0..@batch.size {
      @places[m] == (old @places)[m] and @batch.x[m] == (old @batch.x)[m]
    }

    invariant every m in @batch.size..min(end, batch_size) {
      if (m - member) * step < 0 {
        pass.band.has_at(level.targets, @places[m], @batch.x[m], stretch.y)
      }
    }

    invariant every k in 0..masks.first_set_bit(rest) {
      if has_bit(members, k) {
        ones_below(members, k) < count
          and @places.get(member_for(end, members, ones_below(members, k), pass.is_forward))
            == stretch.first + k
      }
    }

    k = masks.first_set_bit(rest)
    proof {
      ranks.next_tail(members, rest, count)
      ranks.one_more_bit(members, k)
      ranks.ones_grow(members, k + 1, 64)
    }

    @places[member] = stretch.first + k
    @batch.x[member] = i32(stretch.x + k)
    @batch.set(member, stretch.x + k, offsets[stretch.first + k], costs[stretch.first + k])
    @batch.dice[member] = first_dice +% u64(k) *% dice_step
    @batch.sums[member * channels..][..channels].copy_from(sums[k * channels..][..channels])
    (rest, member) = (masks.clear_first_set_bit(rest), member + step)
    spec count += 1
  }

  proof ranks.next_tail(members, rest, count)
  @batch.size = end
}

// Has the members that were just enlisted try their neighbors' offsets. Most are like both of their
// neighbors, and have nothing to try.
simd fn Work.propagate(
  edit self,
  level: Level,
  pass: Pass,
  stretch: Stretch,
  members: u64,
  seams: u64,
  edit offsets: [Offset],
  edit costs: [i32],
) {
  proved require pass.band.is_sound(offsets, level.targets), @is_sound(pass.band, level.targets)
  proved require stretch.is_in(pass.band, level.targets),
    @ends_with(stretch, members, pass.is_forward)
  proved require every k in 0..64 { k < stretch.length or not has_bit(members, k) }
  claim pass.band.is_sound(offsets, level.targets) and @is_sound(pass.band, level.targets)

  simd512.enable()
  (targets, behind) = (level.targets, pass.behind(stretch.y))
  neighbors = (targets.bits.word(stretch.x / word_size, behind) >> (stretch.x % word_size))
    & low_bits(stretch.length)
  first_neighbor = if neighbors == 0 {
    0
  } else {
    targets.number(stretch.x, behind) - pass.band.first
  }

  var waiting = if pass.is_forward {
    (seams << 1) | 1
  } else {
    seams | (u64(1) << (stretch.length - 1))
  }

  var rest = neighbors
  while rest != 0 {
    (k, length) = lowest_run(rest)
    rest ^= low_bits(length) << k
    other = first_neighbor + count_below(neighbors, k)
    waiting |= differences(offsets[stretch.first + k..], offsets[other..], length) << k
  }

  waiting &= members
  while waiting != 0 {
    invariant pass.band.is_sound(offsets, targets) and @is_sound(pass.band, targets)
    invariant every k in 0..64 { has_bit(members, k) or not has_bit(waiting, k) }

    k = take_bit(edit waiting, pass.is_forward)
    i = stretch.first + k
    original = Match { offset: offsets[i], cost: costs[i] }
    neighbor = if is_bit_set(neighbors, k) {
      offsets[first_neighbor + count_below(neighbors, k)]
    } else {
      original.offset
    }

    best =
      propagated(level, stretch.x + k, stretch.y, original, pass.previous(offsets, i), neighbor)
    if best.cost == original.cost { continue }

    // The next target is no longer like this one, or has another offset to try.
    (later, next) = if pass.is_forward {
      (members.count_ones() - 1 - count_below(members, k), u64(2) <<% k)
    } else {
      (count_below(members, k), (u64(1) << k) >> 1)
    }

    waiting |= next & members
    member = @batch.size - 1 - later
    prove @places[member] == i
    proof fits_at(targets, stretch.x + k, stretch.y, best.offset)
    (@has_moved[member], @originals[member]) = (true, original)
    (offsets[i], costs[i]) = (best.offset, best.cost)
    @batch.set(member, stretch.x + k, best.offset, best.cost)
  }
}

inline fn propagated(
  level: Level,
  x: Int,
  y: Int,
  original: Match,
  previous: Offset,
  neighbor: Offset,
) -> Match {
  claim result.offset == original.offset or leads_to_source(level.targets, x, y, result.offset)

  var best = original
  if previous != original.offset { best = better(level, x, y, best, previous) }
  if neighbor != original.offset and neighbor != previous {
    best = better(level, x, y, best, neighbor)
  }

  best
}

// Takes this offset if it leads to a source that's a better likeness of the target at (x, y).
inline fn better(level: Level, x: Int, y: Int, best: Match, offset: Offset) -> Match {
  claim result.offset == best.offset or leads_to_source(level.targets, x, y, result.offset)

  (u, v) = (x + offset.dx, y + offset.dy)
  if not level.is_source(u, v) { return best }
  cost = level.distance(x, y, u, v)
  if cost < best.cost { Match { offset, cost } } else { best }
}

// Makes the batch's jumps, notes its changes and empties it.
simd fn Work.finish(
  edit self,
  level: Level,
  shades: Shades,
  pass: Pass,
  edit offsets: [Offset],
  edit costs: [i32],
) {
  proved require pass.band.is_sound(offsets, level.targets), @is_sound(pass.band, level.targets)
  claim pass.band.is_sound(offsets, level.targets) and @is_sound(pass.band, level.targets)
  claim @batch.size == 0

  simd512.enable()
  if @batch.size == 0 { return }

  // For each member, the first jump that may win.
  var lucky = [u8(max_jumps); batch_size]
  @screen.each_hopeful(level, shades, @batch, (member, jump) => {
    lucky[member] = min(lucky[member], u8(jump))
  })

  // A member that ends up with another match than was expected may affect the next.
  var has_surprised = false
  var waiting =
    masks.bitmask_x64(k => @has_moved[k] | (lucky[k] < max_jumps)) & low_bits(@batch.size)
  while waiting != 0 {
    invariant pass.band.is_sound(offsets, level.targets) and @is_sound(pass.band, level.targets)
    invariant every m in 0..64 {
      if has_bit(waiting, m) { m < @batch.size } else { not @has_moved[m] }
    }

    member = take_bit(edit waiting, true)
    (i, x) = (@places[member], @batch.x[member])
    expected = Match { offset: offsets[i], cost: costs[i] }
    original = if replace(edit @has_moved[member], false) { @originals[member] } else { expected }
    if has_surprised or lucky[member] < max_jumps {
      best = redo(level, pass, offsets, i, x, @batch.y, original, lucky[member])
      proof fits_at(level.targets, x, @batch.y, best.offset)
      (offsets[i], costs[i]) = (best.offset, best.cost)
      has_surprised = best != expected
      if has_surprised and member + 1 < @batch.size { waiting = with_bit(waiting, member + 1) }
    }

    if offsets[i] != original.offset {
      proof fits_at(level.targets, x, @batch.y, offsets[i])
      @changes.push(Change { x, y: i32(@batch.y), from: original.offset, to: offsets[i] })
    }
  }

  @batch.size = 0
}

// Does the turn of the `i`th target again, by the rules, now that those before it are settled. If
// its neighbors leave it where the batch expected, no jump before `first_lucky` can win.
simd fn redo(
  level: Level,
  pass: Pass,
  offsets: [Offset],
  i: Int,
  x: Int,
  y: Int,
  original: Match,
  first_lucky: Int,
) -> Match {
  claim result.offset == original.offset or leads_to_source(level.targets, x, y, result.offset)

  simd512.enable()
  (targets, behind) = (level.targets, pass.behind(y))
  has_neighbor = targets.bits.contains(x, behind) and targets.bits.at(x, behind)
  neighbor = if has_neighbor {
    offsets[targets.number(x, behind) - pass.band.first]
  } else {
    original.offset
  }

  var best = propagated(level, x, y, original, pass.previous(offsets, i), neighbor)

  first_jump = if best.offset == offsets[i] { first_lucky } else { 0 }
  var dice = pass.dice(i, jump_count(level)) +% u64(first_jump) *% splitmix.increment
  for jump in first_jump..jump_count(level) {
    (radius, bits) = (first_radius(level) >> jump, splitmix.next(edit dice))
    u = landing(u32(x + best.offset.dx), radius, u32(targets.bits.width), u32.wrap(bits))
    v = landing(u32(y + best.offset.dy), radius, u32(targets.bits.height), u32(bits >> 32))
    best = better(level, x, y, best, Offset { dx: i32(Int(u) - x), dy: i32(Int(v) - y) })
  }

  best
}
