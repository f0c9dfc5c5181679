// Screens the random jumps of a batch of targets, to find the few that may beat their matches.
//
// Each test understates a jump's cost, so a winner always gets through. The tests have no branch
// that depends on a pixel, so many reads can be under way at once.
import masks
import splitmix
import cpu/simd
import cpu/simd512
import ./bitmap { each_bit, low_bits }
import ./canvas { channels }
import ./field { Offset }
import ./level { Level, patch_row_size, patch_side }
import ./shades { Lanes, Means, Shades, lanes, square }

// The radius starts at the longer side of the grid of patches, and halves down to 1.
pub inline fn first_radius(level: Level) -> u32 {
  u32(max(level.targets.bits.width, level.targets.bits.height))
}

pub inline fn jump_count(level: Level) -> Int { first_radius(level).bit_width() }

pub const max_jumps = 31

// Picks a place in 0..size that's within `radius` of `center`. All three are under 2^31, so nothing
// wraps.
pub inline fn landing(center: u32, radius: u32, size: u32, bits: u32) -> u32 {
  low = center.saturating_sub(radius)
  count = min(center +% radius +% 1, size) -% low
  low +% u32((u64(count) * u64(bits)) >> 32)
}

// A word has a bit for each member of a batch.
pub const batch_size = 64

// Two rows of a patch, which fill the widest vector. Pair 0 is the first row and the last, and pair
// 3 is the two in the middle.
type RowPair = [u8; 2 * patch_row_size]

// Some targets of row `y`, which are its members, with the best source that each has found so far,
// at (u, v). The items beyond `size` are left over from earlier members, and are safe to jump from.
pub data Batch {
  size: Int where 0 <= it <= batch_size = 0,
  y: Int = 0,
  x: [i32; batch_size] = [0; batch_size],
  u: [u32; batch_size] = [0; batch_size],
  v: [u32; batch_size] = [0; batch_size],
  costs: [i32; batch_size] = [0; batch_size],
  dice: [u64; batch_size] = [0; batch_size],  // The state of the random numbers for each.
  sums: [u16; batch_size * channels] = [0; batch_size * channels],  // Of each channel of each.
}

pub inline fn Batch.set(edit self, member: Int, x: Int, offset: Offset, cost: i32) {
  (@u[member], @v[member], @costs[member]) = (u32(x + offset.dx), u32(@y + offset.dy), cost)
}

// Jump `j` of member `k` has the ticket `j * batch_size + k`.
const max_tickets = (max_jumps + 1) * batch_size
type Ticket = u16 where it < max_tickets
type Count = Int where 0 <= it <= max_tickets

// Room to work in, which is reused for each batch.
pub type Screen {
  // For each ticket: its random bits, and then the place that it lands on, as (u, v) and in the
  // canvas's bytes.
  u: [u32; max_tickets] = [0; max_tickets],
  v: [u32; max_tickets] = [0; max_tickets],
  landings: [Int; max_tickets] = [0; max_tickets],

  // The tickets that are still in the running, and how much each may yet cost. They're worked on in
  // whole vectors, so old ones beyond `count` are tested too, and ignored.
  count: Count = 0,
  tickets: [Ticket; max_tickets + 64] = [0; max_tickets + 64],
  budgets: [i32; max_tickets + 64] = [0; max_tickets + 64],

  // The pair of each member's rows that's being compared.
  pairs: [RowPair; batch_size] = [[0; 2 * patch_row_size]; batch_size],
}

pub fn Screen.new() -> Screen { Screen {} }

// The last few jumps are so short that the shades hardly ever rule them out.
const short_jumps = 4

// Calls `f` with each member and jump that may win.
pub inline fn Screen.each_hopeful(
  edit self,
  level: Level,
  shades: Shades,
  batch: Batch,
  f: fn(Int, Int),
) {
  jumps = jump_count(level)

  // Usually nearly every jump lands on a source, so that's checked last. With a hole of specks
  // hardly any does, however short it is.
  has_few_sources = level.source_count() < level.targets.count()
  long_jumps = if has_few_sources { jumps } else { max(jumps - short_jumps, 0) }
  @throw(level, batch)
  @open_by_shade(shades, batch, long_jumps)
  if has_few_sources { @keep_sources(level) }
  @test_outer_rows(level, batch, long_jumps)
  @test_inner_rows(level, batch)
  @keep_sources(level)
  for ticket in @tickets[..@count] { f(ticket % batch_size, ticket / batch_size) }
}

fn Screen.keep_sources(edit self, level: Level) {
  var kept: Size = 0
  for i in 0..@count {
    ticket = @tickets[i]
    (@tickets[kept], @budgets[kept]) = (ticket, @budgets[i])
    kept += Int(level.is_source(@u[ticket], @v[ticket]))
  }

  @count = kept
}

// Works out where every jump lands. The work is in several short loops because the processor can
// overlap more of their passes.
simd fn Screen.throw(edit self, level: Level, batch: Batch) {
  simd512.enable()
  (width, height) = (u32(level.targets.bits.width), u32(level.targets.bits.height))
  (row_length, jumps) = (u32(level.hole.width), jump_count(level))
  for first in 0..batch.size by lanes {
    var dice = [u64(0); lanes]
    for k in 0..lanes { dice[k] = batch.dice[first + k] }
    for jump in 0..jumps {
      var bits = [u64(0); lanes]
      for k in 0..lanes { dice[k] +%= splitmix.increment }
      for k in 0..lanes { bits[k] = splitmix.mix(dice[k]) }
      for k in 0..lanes { @u[jump * batch_size + first + k] = u32.wrap(bits[k]) }
      for k in 0..lanes { @v[jump * batch_size + first + k] = u32(bits[k] >> 32) }
    }
  }

  for first in 0..batch.size by lanes {
    for jump in 0..jumps {
      (radius, ticket) = (max(width, height) >> jump, jump * batch_size + first)
      var to_u = [u32(0); lanes], to_v = [u32(0); lanes]
      for k in 0..lanes {
        to_u[k] = landing(batch.u[first + k], radius, width, @u[ticket + k])
      }

      for k in 0..lanes {
        to_v[k] = landing(batch.v[first + k], radius, height, @v[ticket + k])
      }

      for k in 0..lanes { @u[ticket + k] = to_u[k] }
      for k in 0..lanes { @v[ticket + k] = to_v[k] }

      // This is inside the canvas, so it fits.
      for k in 0..lanes {
        @landings[ticket + k] =
          Int.wrap((u64(to_v[k]) * u64(row_length) + u64(to_u[k])) *% channels)
      }
    }
  }
}

// Lists the tickets for the long jumps that the shades don't rule out.
simd fn Screen.open_by_shade(edit self, shades: Shades, batch: Batch, long_jumps: Int) {
  require long_jumps <= max_jumps

  simd512.enable()
  simd.enable_gathers()
  var open = [u64(0); max_jumps]
  for first in 0..batch.size by lanes {
    means = Means.of(batch.sums[first * channels..][..lanes * channels])
    for jump in 0..long_jumps {
      var u = [u32(0); lanes], v = [u32(0); lanes]
      for k in 0..lanes { u[k] = @u[jump * batch_size + first + k] }
      for k in 0..lanes { v[k] = @v[jump * batch_size + first + k] }
      least = shades.least_distances(means, u, v)
      open[jump] |= u64(masks.bitmask_x16(k => least[k] < batch.costs[first + k])) <<% first
    }
  }

  var count: Size = 0
  for jump in 0..long_jumps {
    each_bit(open[jump] & low_bits(batch.size), member => {
      @tickets[count] = Ticket(jump * batch_size + member)
      @budgets[count] = batch.costs[member]
      count += 1
    })
  }

  @count = count
}

// Tests the listed tickets by pair 0, and adds those for the short jumps that pass too. Nearly all
// of those would be listed, so it's quicker to test them where they are.
simd fn Screen.test_outer_rows(edit self, level: Level, batch: Batch, long_jumps: Size) {
  simd512.enable()
  (upper, lower) = rows_in_pair(level, 0)
  @test_pair(level, batch, upper, lower)

  var count = Size(@count)
  for jump in long_jumps..jump_count(level) {
    var budgets = [i32(0); batch_size], cheap: u64 = 0
    for first in 0..batch.size by lanes {
      ticket = jump * batch_size + first
      spent = totals(k => {
        var sums = [i32(0); lanes]
        add_squares(edit sums, row_pair(upper, lower, @landings[ticket + k]), @pairs[first + k])
        sums
      })

      // A jump may land where it started.
      for k in 0..lanes { budgets[first + k] = batch.costs[first + k] -% spent[k] }
      cheap |= u64(masks.bitmask_x16(k => {
        (spent[k] < batch.costs[first + k])
          & ((@u[ticket + k] != batch.u[first + k]) | (@v[ticket + k] != batch.v[first + k]))
      })) <<% first
    }

    each_bit(cheap & low_bits(batch.size), member => {
      @tickets[count] = Ticket(jump * batch_size + member)
      @budgets[count] = budgets[member]
      count += 1
    })
  }

  @count = count
}

// Tests the listed tickets by pair 3, and then by the other two.
simd fn Screen.test_inner_rows(edit self, level: Level, batch: Batch) {
  simd512.enable()
  (upper, lower) = rows_in_pair(level, 3)
  @test_pair(level, batch, upper, lower)

  (first, second) = (rows_in_pair(level, 1), rows_in_pair(level, 2))
  row_start = level.canvas.start_of(0, batch.y)
  @charge((screen, ticket) => {
    (source, target) =
      (screen.landings[ticket], row_start + channels * Int(batch.x[ticket % batch_size]))
    var sums = [i32(0); lanes]
    add_squares(edit sums, row_pair(first.0, first.1, source), row_pair(first.0, first.1, target))
    add_squares(
      edit sums,
      row_pair(second.0, second.1, source),
      row_pair(second.0, second.1, target),
    )
    sums
  })
}

inline fn Screen.test_pair(edit self, level: Level, batch: Batch, upper: [u8], lower: [u8]) {
  row_start = level.canvas.start_of(0, batch.y)
  for k, x in batch.x[..batch.size] {
    @pairs[k] = row_pair(upper, lower, row_start + channels * Int(x))
  }

  @charge((screen, ticket) => {
    var sums = [i32(0); lanes]
    add_squares(
      edit sums,
      row_pair(upper, lower, screen.landings[ticket]),
      screen.pairs[ticket % batch_size],
    )
    sums
  })
}

// Takes the total of `sums_for` from each listed ticket's budget, and keeps those with some left.
inline fn Screen.charge(edit self, sums_for: fn(Screen, Ticket) -> Lanes<i32>) {
  count = @count
  for first in 0..count by lanes {
    spent = totals(k => sums_for(self, @tickets[first + k]))
    for k in 0..lanes { @budgets[first + k] -%= spent[k] }
  }

  var kept: Size = 0
  for first in 0..count by 64 {
    var solvent: u64 = 0
    for part in 0..4 {
      solvent |= u64(masks.bitmask_x16(k => @budgets[first + 16 * part + k] > 0)) << (16 * part)
    }

    each_bit(solvent & low_bits(count - first), k => {
      @tickets[kept] = @tickets[first + k]
      @budgets[kept] = @budgets[first + k]
      kept += 1
    })
  }

  @count = kept
}

// Two views of the canvas, in which the place where a patch starts has the two rows of this pair.
inline fn rows_in_pair(level: Level, pair: Int) -> ([u8], [u8]) {
  (bytes, stride) = (level.canvas.bytes[..], level.canvas.stride())
  size = bytes.size - (patch_side - 1) * stride
  (bytes[pair * stride..][..size], bytes[(patch_side - 1 - pair) * stride..][..size])
}

inline fn row_pair(upper: [u8], lower: [u8], start: Int) -> RowPair {
  (a, b) = (upper[start..start + patch_row_size], lower[start..start + patch_row_size])
  var rows = [u8(0); 2 * patch_row_size]
  for k in 0..patch_row_size { rows[k] = a[k] }
  for k in 0..patch_row_size { rows[patch_row_size + k] = b[k] }
  rows
}

// Adds the squared differences, four to a lane. A difference is measured the shorter way around a
// circle of 256, which takes fewer instructions, and can only understate it.
inline fn add_squares(edit sums: Lanes<i32>, a: RowPair, b: RowPair) {
  var d = [u8(0); 4 * lanes]
  for k in 0..4 * lanes {
    apart = i8.wrap(a[k] -% b[k])
    d[k] = u8.wrap(if apart < 0 { 0 -% apart } else { apart })
  }

  for k in 0..lanes {
    sums[k] +%= square(d[4 * k])
      + square(d[4 * k + 1])
      + square(d[4 * k + 2])
      + square(d[4 * k + 3])
  }
}

// Lane k of the result is the total of the lanes of `sums_for(k)`.
inline fn totals(sums_for: fn(Int) -> Lanes<i32>) -> Lanes<i32> {
  var quarters = [[i32(0); lanes]; 4]
  for q in 0..4 {
    quarters[q] = fold(
      fold(sums_for(4 * q), sums_for(4 * q + 1)),
      fold(sums_for(4 * q + 2), sums_for(4 * q + 3)),
    )
  }

  fold(fold(quarters[0], quarters[1]), fold(quarters[2], quarters[3]))
}

// Adds up the lanes in pairs, first those of `a` and then those of `b`.
inline fn fold(a: Lanes<i32>, b: Lanes<i32>) -> Lanes<i32> {
  var both = [i32(0); 2 * lanes], sums = [i32(0); lanes]
  for k in 0..lanes { both[k] = a[k] }
  for k in 0..lanes { both[lanes + k] = b[k] }
  for k in 0..lanes { sums[k] = both[2 * k] +% both[2 * k + 1] }
  sums
}
