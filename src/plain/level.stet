// A working copy of the picture at one scale, laid out so that patches are cheap to compare.
//
// A patch is a square of 8 by 8 pixels that lies wholly inside the picture, and is named by its top
// left pixel. A source is a patch that's clear of the hole, and a target is one that touches it.
// The hole is the gap and any kept pixels.
import ../picture { Grid, Mask, Picture, grid_of }

pub const patch_side = 8
pub const patch_area = patch_side * patch_side

// Red, green, blue and roughness. With the fourth, a row of a patch is exactly one 32-byte vector,
// and grass can be told from smooth green even in a coarse copy, where its blades have blurred.
pub const channels = 4
pub const patch_row_size = patch_side * channels
pub type Sample = [u8; channels]

// How much roughness counts for, beside color.
const roughness_gain = 4

pub type Level {
  pub readonly hole: Mask,
  pub readonly hole_in_patch: Grid<u8>,  // How many of each patch's pixels are in the hole.
  bytes: List<u8>,
}

pub fn has_room_for_patch(width: Int, height: Int) -> Bool {
  width >= patch_side and height >= patch_side
}

// The hole starts out black, so that its old colors can't affect the result.
pub fn Level.new(picture: Picture, hole: Mask) -> Level {
  require hole.width == picture.width, hole.height == picture.height
  require has_room_for_patch(hole.width, hole.height)

  level_of(hole, (x, y) => {
    color = picture.at(x, y)
    [color.red, color.green, color.blue, roughness(picture, hole, x, y)]
  })
}

// Returns a copy of half the size, in which a pixel is in the hole if any of the four that it
// stands for is. Returns none if a patch wouldn't fit.
pub fn Level.halved(self) -> Level? {
  (width, height) = (@hole.width.ceil_div(2), @hole.height.ceil_div(2))
  if not has_room_for_patch(width, height) { return none }

  hole = grid_of(width, height, (x, y) => @block(x, y).any(((u, v)) => @hole.at(u, v)))
  level_of(hole, (x, y) => {
    var sums = [2; channels]  // This rounds to the nearest.
    for (u, v) in @block(x, y) {
      for c, value in @sample(u, v) { sums[c] += value }
    }

    [u8(sums[0] / 4), u8(sums[1] / 4), u8(sums[2] / 4), u8(sums[3] / 4)]
  })
}

// The four pixels that become (x, y) at half the size. An odd last row or column counts twice.
inline fn Level.block(self, x: Int, y: Int) -> [(Int, Int); 4] {
  (right, below) = (min(2 * x + 1, @hole.width - 1), min(2 * y + 1, @hole.height - 1))
  [(2 * x, 2 * y), (right, 2 * y), (2 * x, below), (right, below)]
}

fn level_of(hole: Mask, sample_at: pure fn(Int, Int) -> Sample) -> Level {
  var bytes = List.filled(hole.cells.size * channels, u8(0))
  row_size = hole.width * channels
  bytes.parallel_chunks(row_size, (start, edit row) => {
    y = start / row_size
    for x, is_in_hole in hole.row(y) {
      if not is_in_hole { row[x * channels..][..channels].copy_from(sample_at(x, y)) }
    }
  })

  Level { hole, hole_in_patch: count_hole(hole), bytes }
}

// The mean difference in brightness between a pixel and its neighbors outside the hole, scaled up.
fn roughness(picture: Picture, hole: Mask, x: Int, y: Int) -> u8 {
  here = Int(picture.at(x, y).brightness())
  var total = 0, count = 0
  for (u, v) in [(x - 1, y), (x + 1, y), (x, y - 1), (x, y + 1)] {
    if hole.contains(u, v) and not hole.at(u, v) {
      total += (here - picture.at(u, v).brightness()).abs()
      count += 1
    }
  }

  if count == 0 { 0 } else { u8(min(roughness_gain * total / count, 255)) }
}

// Slides a window down the columns, and adds up eight of them for each patch.
simd fn count_hole(hole: Mask) -> Grid<u8> {
  (width, height) = (hole.width - patch_side + 1, hole.height - patch_side + 1)
  var cells = List.filled(width * height, u8(0)), columns = List.filled(hole.width, u8(0))
  for y in 0..hole.height {
    for x, is_in_hole in hole.row(y) { columns[x] += u8(Int(is_in_hole)) }
    top = y - patch_side + 1
    if top < 0 { continue }

    edit counts = cells[top * width..][..width]
    for shift in 0..patch_side {
      for x, count in columns[shift..][..width] { counts[x] += count }
    }

    for x, is_in_hole in hole.row(top) { columns[x] -= u8(Int(is_in_hole)) }
  }

  Grid { width, height, cells }
}

pub inline fn Level.is_source(self, x: Int, y: Int) -> Bool {
  @hole_in_patch.contains(x, y) and @hole_in_patch.at(x, y) == 0
}

pub fn Level.source_count(self) -> Int { @hole_in_patch.cells.count(count => count == 0) }

inline fn Level.start_of(self, x: Int, y: Int) -> Int { (y * @hole.width + x) * channels }

pub inline fn Level.sample(self, x: Int, y: Int) -> Sample {
  bytes = @bytes[@start_of(x, y)..][..channels]
  [bytes[0], bytes[1], bytes[2], bytes[3]]
}

// Replaces the samples in the hole. `rows` has a list for each row, with one for each hole pixel.
pub fn Level.repaint(edit self, rows: [List<Sample>]) {
  require rows.size == @hole.height

  hole = @hole
  row_size = hole.width * channels
  @bytes.parallel_chunks(row_size, (start, edit row) => {
    y = start / row_size
    var next = 0
    for x, is_in_hole in hole.row(y) {
      if not is_in_hole { continue }
      row[x * channels..][..channels].copy_from(rows[y][next])
      next += 1
    }
  })
}

// Calls `f` for each of a row's columns that's in the hole, and lists what it returns.
pub inline fn Level.map_hole<T>(self, y: Int, f: fn(Int) -> T) -> List<T> {
  var results = List<T>()
  for x, is_in_hole in @hole.row(y) {
    if is_in_hole { results.push(f(x)) }
  }

  results
}

// The samples of the eight pixels that start at (x, y).
pub inline fn Level.patch_row(self, x: Int, y: Int) -> [u8] {
  @bytes[@start_of(x, y)..][..patch_row_size]
}

// Returns the sum of the squared differences between the patch at (x, y) and the one at (u, v).
// Most candidates are poor, so if the first rows already reach `limit`, it returns just their sum.
pub inline fn Level.distance(self, x: Int, y: Int, u: Int, v: Int, limit: i32) -> i32 {
  (first, second, stride) = (@start_of(x, y), @start_of(u, v), @hole.width * channels)
  start = rows_distance(@bytes, first, second, stride, 2)
  if start >= limit { return start }
  start + rows_distance(@bytes, first + 2 * stride, second + 2 * stride, stride, patch_side - 2)
}

// Squaring 16-bit differences and adding them in pairs is one instruction, and three times as fast
// as the obvious loop. A whole patch adds up to less than 2^24, so `+%` never wraps.
inline fn rows_distance(bytes: [u8], first: Int, second: Int, stride: Int, rows: Int) -> i32 {
  var sums = [i32(0); patch_row_size / 2]
  for row in 0..rows {
    a = bytes[first + row * stride..][..patch_row_size]
    b = bytes[second + row * stride..][..patch_row_size]
    var d = [i16(0); patch_row_size]
    for k in 0..patch_row_size { d[k] = i16(a[k]) - i16(b[k]) }
    for k in 0..patch_row_size / 2 {
      sums[k] +%= i32(d[2 * k]) * i32(d[2 * k]) + i32(d[2 * k + 1]) * i32(d[2 * k + 1])
    }
  }

  var total = i32(0)
  for k in 0..patch_row_size / 2 { total +%= sums[k] }
  total
}
