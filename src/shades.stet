// A small table that rules out most far jumps without looking at their pixels.
//
// Two patches whose means differ by d in a channel are at least 64 d^2 apart in that channel. So
// for each square tile of patches, it keeps the least and the greatest mean of its sources.
import cpu/simd512
import ./bitmap { word_size }
import ./canvas { channels }
import ./level { Level, patch_area, patch_row_size, patch_side }

// A range of means for each channel. Its low four bytes are the least means, and the high four are
// the greatest.
pub type Shade = u64

// Tiles are 2^`shift` patches on a side, and there are `columns` of them in a row.
pub data Shades { shift: Shift, columns: u32, tiles: List<Shade> }
pub type Shift = Int where 3 <= it < 32

// Tiles grow until there are no more than this, so that the table stays in a core's cache.
const max_tiles = 1 << 17

// The patches in a row are taken this many at a time, which fills a vector.
const group_size = 8

pub fn Shades.new(level: Level) -> Shades {
  (width, height) = (level.targets.bits.width, level.targets.bits.height)
  var shift: Shift = 3
  while width.ceil_div(1 << shift) * height.ceil_div(1 << shift) > max_tiles { shift += 1 }

  (side, columns) = (1 << shift, width.ceil_div(1 << shift))
  var tiles = List.filled(columns * height.ceil_div(side), Shade(0))
  tiles.parallel_chunks(columns, (start, edit row) => {
    top = start / columns * side
    measure_tiles(level, top, min(top + side, height), side / group_size, edit row)
  })

  Shades { shift, columns: u32(columns), tiles }
}

// The least and the greatest sums so far, for each channel of each patch in a group.
data Extremes { least: [u16; patch_row_size], greatest: [u16; patch_row_size] }

const no_extremes = Extremes {
  least: [u16(255 * patch_area); patch_row_size],
  greatest: [u16(0); patch_row_size],
}

// A group is measured whole unless it's all targets. A range that's too wide does no harm.
// Sums of up to 64 bytes fit in 16 bits, so nothing here wraps.
simd fn measure_tiles(level: Level, top: Int, bottom: Int, groups_in_tile: Int, edit row: [Shade]) {
  simd512.enable()
  groups = level.targets.bits.width.ceil_div(group_size)
  var extremes = List.filled(groups, no_extremes)

  // The sums of each column of 8 samples that starts in the current row.
  var columns = List.filled((groups + 1) * patch_row_size, u16(0))
  for y in top..top + patch_side - 1 {
    for k, value in level.canvas.row(y) { columns[k] +%= u16(value) }
  }

  for y in top..bottom {
    for k, value in level.canvas.row(y + patch_side - 1) { columns[k] +%= u16(value) }
    targets = level.targets.bits.row(y)
    for group, edit seen in extremes {
      x = group * group_size
      if u8.wrap(targets[x / word_size] >> (x % word_size)) == 255 { continue }

      near = columns[x * channels..][..2 * patch_row_size]
      var sums = [u16(0); patch_row_size]
      for across in 0..patch_side {
        for k in 0..patch_row_size { sums[k] +%= near[across * channels + k] }
      }

      for k in 0..patch_row_size { seen.least[k] = min(seen.least[k], sums[k]) }
      for k in 0..patch_row_size { seen.greatest[k] = max(seen.greatest[k], sums[k]) }
    }

    for k, value in level.canvas.row(y) { columns[k] -%= u16(value) }
  }

  for column, edit shade in row {
    var all = no_extremes
    for seen in extremes.chunk_up_to(column, groups_in_tile) {
      for k in 0..patch_row_size { all.least[k] = min(all.least[k], seen.least[k]) }
      for k in 0..patch_row_size { all.greatest[k] = max(all.greatest[k], seen.greatest[k]) }
    }

    shade = shade_of(
      by_channel(all.least, (a, b) => min(a, b)),
      by_channel(all.greatest, (a, b) => max(a, b)),
    )
  }
}

// Joins a row's eight numbers for each channel.
inline fn by_channel(row: [u16; patch_row_size], join: fn(u16, u16) -> u16) -> [u16; channels] {
  var half = [u16(0); 16], quarter = [u16(0); 8], joined = [u16(0); channels]
  for k in 0..16 { half[k] = join(row[k], row[k + 16]) }
  for k in 0..8 { quarter[k] = join(half[k], half[k + 8]) }
  for k in 0..channels { joined[k] = join(quarter[k], quarter[k + 4]) }
  joined
}

// Turns sums over a patch into means, and rounds them outward.
inline fn shade_of(least: [u16; channels], greatest: [u16; channels]) -> Shade {
  var shade: Shade = 0
  for c in 0..channels {
    shade |= u64(least[c] / patch_area) << (8 * c)
    shade |= u64((Int(greatest[c]) + patch_area - 1) / patch_area) << (32 + 8 * c)
  }

  shade
}

pub const lanes = 16
pub type Lanes<T> = [T; lanes]

// The means of a patch in each lane, rounded down and rounded up.
pub data Means { down: [u8; lanes * channels], up: [u8; lanes * channels] }

pub inline fn Means.of(sums: [u16]) -> Means {
  require sums.size == lanes * channels

  var down = [u8(0); lanes * channels], up = [u8(0); lanes * channels]
  for k in 0..lanes * channels { down[k] = u8.wrap(sums[k] / patch_area) }
  for k in 0..lanes * channels { up[k] = u8.wrap((sums[k] +% (patch_area - 1)) / patch_area) }
  Means { down, up }
}

// For each lane, a number that's no more than the distance from its patch to the one at (u, v), if
// that's a source.
pub inline fn Shades.least_distances(
  self,
  means: Means,
  u: Lanes<u32>,
  v: Lanes<u32>,
) -> Lanes<i32> {
  var tile = [u32(0); lanes], shades = [Shade(0); lanes]
  for k in 0..lanes { tile[k] = (v[k] >> @shift) *% @columns +% (u[k] >> @shift) }
  for k in 0..lanes { shades[k] = @tiles[Int(tile[k])] }

  var low = [u32(0); lanes], high = [u32(0); lanes]
  for k in 0..lanes { low[k] = u32.wrap(shades[k]) }
  for k in 0..lanes { high[k] = u32(shades[k] >> 32) }

  (least, greatest) = (bytes_of(low), bytes_of(high))
  var apart = [u8(0); lanes * channels], distances = [i32(0); lanes]
  for k in 0..lanes * channels {
    apart[k] = max(least[k].saturating_sub(means.up[k]), means.down[k].saturating_sub(greatest[k]))
  }

  squares = rough_squares(apart)
  for k in 0..lanes { distances[k] = patch_area * squares[k] }
  distances
}

inline fn bytes_of(words: Lanes<u32>) -> [u8; 4 * lanes] {
  var bytes = [u8(0); 4 * lanes]
  for k in 0..lanes {
    for c in 0..4 { bytes[4 * k + c] = u8.wrap(words[k] >> (8 * c)) }
  }

  bytes
}

type Squares = i32 where 0 <= it <= 4 * 127 * 127

// Adds up the squares of each four bytes. Counting anything over 127 as 127 makes that a single
// instruction, and is safe wherever a distance may be understated.
inline fn rough_squares(bytes: [u8; 4 * lanes]) -> Lanes<Squares> {
  var d = [u8(0); 4 * lanes], squares = [Squares(0); lanes]
  for k in 0..4 * lanes { d[k] = min(bytes[k], 127) }
  for k in 0..lanes {
    squares[k] =
      square(d[4 * k]) + square(d[4 * k + 1]) + square(d[4 * k + 2]) + square(d[4 * k + 3])
  }

  squares
}

pub inline fn square(byte: u8) -> i32 { i32(byte) * i32(i8.wrap(byte)) }
