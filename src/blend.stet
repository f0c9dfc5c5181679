// Sets each pixel of the hole to the weighted mean of its votes. Each target votes for what its
// source shows, on each of its pixels.
//
// A sweep changes few matches, so the votes are counted once for a level and then only amended.
// They're kept as integers, which makes that exact.
import masks
import parallel
import cpu/simd512
import ./bitmap { Bitmap, each_bit, is_bit_set, word_size }
import ./canvas { Canvas, Sample, channels, keeps_scenery }
import ./field { Field, Offset }
import ./level { Level, patch_row_size, patch_side }
import ./sweep { Change }

// The picture is cut into strips of rows, which are counted side by side.
pub type Votes { strips: List<Strip> }
  claim every k, strip in @strips { strip.top == k * strip_height }

const strip_height = 16

// A row is cut into groups of pixels, each of which fills a vector.
const group_size = patch_side

// Only the columns of groups that a target reaches have room for votes. Each of those has a slot,
// and slots are in the same order as their groups.
type Strip {
  top: Int,
  bottom: Int,
  groups: List<u32>,  // The group in each slot.
  slots: List<u32>,   // The slot of each group that has one.
  // For each slot, a bit for each row whose votes are new since the last blend.
  touched: List<u16>,

  // For each row, slot, pixel and channel, the sum of the votes' weighted samples. That's under
  // 2^26, so `+%` never wraps. The sum of the pixel's weights is under 2^18 and never changes, so
  // it's kept in the bits above, five of them in each channel.
  sums: List<i32>,
}

const sum_bits = 26

pub fn Votes.count(level: Level, field: Field) -> Votes {
  strips = parallel.filled_by(level.hole.height.ceil_div(strip_height), k => {
    var strip = Strip(level, k * strip_height)
    strip.count(level, field)
    strip
  })

  Votes { strips }
}

fn Strip.new(level: Level, top: Int) -> Strip {
  (bottom, targets) = (min(top + strip_height, level.hole.height), level.targets.bits)
  var groups = List<u32>(), slots = List.filled(level.hole.width / group_size + 1, u32(0))
  var follows_target = false
  for column in 0..=targets.stride() {
    var word: u64 = 0
    for y in top - patch_side + 1..bottom { word |= targets.word(column, y) }
    for k, byte in word.le_bytes() {
      group = column * (word_size / group_size) + k
      if byte != 0 or follows_target {
        slots[group] = u32(groups.size)
        groups.push(u32(group))
      }

      follows_target = byte != 0
    }
  }

  // There's a spare group at the end, so that a vector can be added at any pixel.
  pixels = ((bottom - top) * groups.size + 1) * group_size
  Strip {
    top,
    bottom,
    touched: List.filled(groups.size, u16.max_value()),
    groups,
    slots,
    sums: List.filled(pixels * channels, i32(0)),
  }
}

// Where a pixel's votes are kept.
inline fn Strip.place(self, x: Int, y: Int) -> Int {
  ((y - @top) * @groups.size + @slots[x / group_size]) * group_size + x % group_size
}

// The rows of the strip that a target in row `y` covers.
inline fn Strip.rows_under(self, y: Int) -> (Int, Int) {
  (max(y, @top), min(y + patch_side, @bottom))
}

// Targets that are side by side and share an offset vote for the same pixels of scenery, so they
// vote together.
simd fn Strip.count(edit self, level: Level, field: Field) {
  simd512.enable()
  var spread = List<i16>(), totals = List.filled(@sums.size / channels, i32(0))
  for y in max(@top - patch_side + 1, 0)..min(@bottom, level.targets.bits.height) {
    var first = Int(level.targets.before_row(y))
    level.targets.bits.each_run(y, (start, end) => {
      var x = start
      while x < end {
        offset = field[first]
        var length = 1
        while x + length < end and field[first + length] == offset { length += 1 }

        spread_weights(level, first, length, edit spread)
        for group in 0..spread.size / group_size {
          @vote(
            level.canvas,
            x + group * group_size,
            y,
            offset,
            spread.chunk(group, group_size),
            edit totals,
          )
        }

        (x, first) = (x + length, first + length)
      }
    })
  }

  for group in 0..totals.size / group_size {
    (these, sums) = (totals.chunk(group, group_size), @sums.chunk(group, patch_row_size))
    var narrow = [i32(0); group_size], packed = [i32(0); patch_row_size]
    for k in 0..group_size { narrow[k] = these[k] }
    for k in 0..patch_row_size {
      packed[k] = sums[k] | (((narrow[k / channels] >> (5 * (k % channels))) & 31) << sum_bits)
    }

    @sums.chunk(group, patch_row_size).copy_from(packed)
  }
}

// For each column that `length` targets in a row cover, adds up the weights of those that cover it.
// Zeros make it up to whole groups.
inline fn spread_weights(level: Level, first: Int, length: Int, edit spread: List<i16>) {
  spread.clear()
  spread.grow_to((length + patch_side - 1).round_up(group_size), 0)
  var sum: i16 = 0
  for k in 0..length + patch_side - 1 {
    if k >= patch_side { sum -= level.weight(first + k - patch_side) }
    if k < length { sum += level.weight(first + k) }
    spread[k] = sum
  }
}

// Votes on the square at (x, y) for what `offset` leads to, with a weight for each column, and adds
// those to `totals`.
inline fn Strip.vote(
  edit self,
  canvas: Canvas,
  x: Int,
  y: Int,
  offset: Offset,
  weights: [i16],
  edit totals: [i32],
) {
  require weights.size == group_size

  var narrow = [i32(0); group_size], wide = [i32(0); patch_row_size]
  for k in 0..group_size { narrow[k] = i32(weights[k]) }
  for k in 0..patch_row_size { wide[k] = narrow[k / channels] }

  (top, bottom) = @rows_under(y)
  var place = @place(x, top), from = canvas.start_of(x + offset.dx, top + offset.dy)
  for _ in top..bottom {
    source = canvas.bytes[from..][..patch_row_size]
    edit sums = @sums[place * channels..][..patch_row_size]
    for k in 0..patch_row_size { sums[k] +%= wide[k] *% i32(source[k]) }
    edit total = totals[place..][..group_size]
    for k in 0..group_size { total[k] +%= narrow[k] }
    (place, from) = (place + @groups.size * group_size, from + canvas.stride())
  }
}

// Moves the votes of the targets that have changed. Each list is in reading order.
pub fn Votes.amend(edit self, level: Level, changes: [List<Change>]) {
  @strips.parallel_each((_, edit strip) => {
    for list in changes {
      first = list.partition_point(change => change.y <= strip.top - patch_side)
      end = list.partition_point(change => change.y < strip.bottom)
      strip.amend(level, list[first..end])
    }
  })
}

simd fn Strip.amend(edit self, level: Level, changes: [Change]) {
  simd512.enable()
  canvas = level.canvas
  for change in changes {
    (x, y) = (Int(change.x), Int(change.y))
    weight = level.weight(level.targets.number(x, y))
    (top, bottom) = @rows_under(y)
    rows = u16((1 << (bottom - @top)) - (1 << (top - @top)))
    @touched[@slots[x / group_size]] |= rows
    @touched[@slots[(x + patch_side - 1) / group_size]] |= rows

    var place = @place(x, top) * channels
    var from = canvas.start_of(x + change.from.dx, top + change.from.dy)
    var to = canvas.start_of(x + change.to.dx, top + change.to.dy)
    for _ in top..bottom {
      (was, now) = (canvas.bytes[from..][..patch_row_size], canvas.bytes[to..][..patch_row_size])
      edit sums = @sums[place..][..patch_row_size]
      for k in 0..patch_row_size { sums[k] +%= i32(weight) * (i32(now[k]) - i32(was[k])) }
      place += @groups.size * patch_row_size
      (from, to) = (from + canvas.stride(), to + canvas.stride())
    }
  }
}

// Paints the hole wherever its votes are new. `repainted` is left with every pixel that changed,
// and perhaps some others in the hole.
pub fn Votes.blend(edit self, edit level: Level, field: Field, edit repainted: Bitmap) {
  claim level.is_repainting_of(old level)

  (strip_size, strip_words) =
    (strip_height * level.canvas.stride(), strip_height * repainted.stride())
  hole = level.hole
  edit bytes = level.canvas.bytes
  edit words = repainted.words
  edit strips = @strips
  var close_calls = List.filled(strips.size, List<(Int, Int)>())
  parallel.each_index(strips.size, k => {
    invariant keeps_scenery(hole, 0, old level.canvas.bytes, bytes)
    invariant every pixels in close_calls {
      every (x, y) in pixels { hole.has(x, y) }
    }

    close_calls[k] = strips[k].paint(
      hole,
      edit bytes.chunk_up_to(k, strip_size),
      edit words.chunk_up_to(k, strip_words),
    )
  })

  means =
    parallel.map(close_calls, pixels => pixels.map(((x, y)) => float_mean(level, field, x, y)))
  for k, pixels in close_calls {
    for i, (x, y) in pixels {
      level.paint(x, y, means[k][i])
      repainted.words[y * repainted.stride() + x / word_size] |= u64(1) << (x % word_size)
    }
  }
}

// A mean is defined by sums of F32s, in `float_mean`. Below this they're exact.
const exact_in_f32 = 1 << 24

// Above it, each of 63 additions may be off by 2, and the weights add up to more than 2^24 / 255.
// So the mean is off by less than 0.002, which only matters if it's this close to a half.
const close_call: F32 = 0.0025

// `rows` and `repainted` are the strip's own parts. Returns the pixels whose means are close calls.
simd fn Strip.paint(
  edit self,
  hole: Bitmap,
  edit rows: [u8],
  edit repainted: [u64],
) -> List<(Int, Int)> {
  proved require hole.is_trimmed()
  claim keeps_scenery(hole, @top * hole.width, old rows, rows)
  claim every (x, y) in result { hole.has(x, y) }

  simd512.enable()
  repainted.fill(0)
  var close_calls = List<(Int, Int)>()
  for slot in 0..@groups.size {
    x = Int(@groups[slot]) * group_size
    each_bit(replace(edit @touched[slot], 0), down => {
      y = @top + down
      in_hole = u8.wrap(hole.word(x / word_size, y) >> (x % word_size))
      if in_hole == 0 { return }

      prove every k in 0..8 { has_bit(in_hole, k) == hole.has(x + k, y) }
      prove every k in 0..8 {
        if has_bit(in_hole, k) { hole.has_nth(y * hole.width + x + k) }
      }

      place = (down * @groups.size + slot) * group_size
      (sums, totals) = unpacked(@sums[place * channels..][..patch_row_size])
      var means = [F32(0); patch_row_size], fresh = [u8(0); patch_row_size], greatest = i32(0)
      for k in 0..patch_row_size { means[k] = F32(sums[k]) / F32(totals[k]) + 0.5 }
      for k in 0..patch_row_size { fresh[k] = u8(means[k].to_int_clamped(0, 255)) }
      for k in 0..patch_row_size { greatest = max(greatest, sums[k]) }

      if greatest >= exact_in_f32 {
        doubts = masks.bitmask_x32(k => {
          (sums[k] >= exact_in_f32) & ((means[k] - F32(fresh[k]) - 0.5).abs() > 0.5 - close_call)
        })

        each_bit(doubts, k => {
          if is_bit_set(in_hole, k / channels) { close_calls.push((x + k / channels, y)) }
        })
      }

      if paint_group(edit rows[(down * hole.width + x) * channels..], fresh, in_hole) {
        repainted[down * hole.stride() + x / word_size] |= u64(in_hole) << (x % word_size)
      }
    })
  }

  close_calls
}

// Splits a group's sums from its weights, and gives each channel the whole of its pixel's weight.
inline fn unpacked(packed: [i32]) -> ([i32; patch_row_size], [i32; patch_row_size]) {
  require packed.size == patch_row_size

  var sums = [i32(0); patch_row_size], parts = [i32(0); patch_row_size]
  var halves = [i32(0); patch_row_size], totals = [i32(0); patch_row_size]
  for k in 0..patch_row_size { sums[k] = packed[k] & ((1 << sum_bits) - 1) }
  for k in 0..patch_row_size { parts[k] = (packed[k] >> sum_bits) << (5 * (k % channels)) }
  for k in 0..patch_row_size { halves[k] = parts[k] | parts[k ^ 1] }
  for k in 0..patch_row_size { totals[k] = halves[k] | halves[k ^ 2] }
  (sums, totals)
}

// Copies the pixels that have a bit in `in_hole` to the start of `row`, and says if any changed.
inline fn paint_group(edit row: [u8], fresh: [u8; patch_row_size], in_hole: u8) -> Bool {
  claim every i in 0..row.size {
    row[i] == (old row)[i] or (i < 32 and has_bit(in_hole, i / 4))
  }

  if in_hole == 255 {
    has_changed = masks.bitmask_x32(k => row[..patch_row_size][k] != fresh[k]) != 0
    row[..patch_row_size].copy_from(fresh)
    return has_changed
  }

  var changes: u32 = 0
  each_bit(in_hole, k => {
    sample = fresh.load_le32(k * channels)
    changes |= row.load_le32(k * channels) ^ sample
    row.store_le32(k * channels, sample)
  })

  changes != 0
}

// Adds up a pixel's votes as the plain version does, which takes every eighth target in turn,
// starting from the first that covers the pixel's row.
fn float_mean(level: Level, field: Field, x: Int, y: Int) -> Sample {
  targets = level.targets
  first = targets.before_row(y - patch_side + 1)
  left = max(x - patch_side + 1, 0)
  count = min(x + 1, targets.bits.width) - left
  var sums = [F32(0); channels], total = F32(0)
  for phase in 0..patch_side {
    for top in max(y - patch_side + 1, 0)..min(y + 1, targets.bits.height) {
      start = targets.number(left, top)
      across = (first + phase - start).floor_mod(patch_side)
      if across >= count { continue }

      (offset, weight) = (field[start + across], F32(level.weight(start + across)))
      for c, value in level.canvas.sample(x + offset.dx, y + offset.dy) {
        sums[c] += weight * F32(value)
      }

      total += weight
    }
  }

  var mean = [u8(0); channels]
  for c, sum in sums { mean[c] = u8((sum / total + 0.5).to_int_clamped(0, 255)) }
  mean
}
