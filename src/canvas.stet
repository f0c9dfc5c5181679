// The working copy of a picture, at full size or a smaller one. The results are made from a
// full-size one, so the picture isn't held in any other form.
//
// Some of its pixels are hidden. That's the paint when it's loaded, the gap once the margin has
// been added, and the hole in a level of the search.
import cpu/simd512
import ./bitmap { Bitmap, each_bit, take_run, word_size }
import ./picture { Side }

// Red, green, blue and roughness. With the fourth, a row of a patch is exactly one 32-byte vector,
// and grass can be told from smooth green even in a coarse copy, where its blades have blurred.
pub const channels = 4
pub type Sample = [u8; channels]

// How much roughness counts for, beside color.
const roughness_gain = 4

// Spare bytes after the last row, so that a vector can be read from any pixel.
const slack = 64

// The rows that one core works on at a time.
const band_height = 16

// Hidden pixels start out black, so that their old colors can't affect the result.
pub data Canvas { width: Side, height: Side, bytes: List<u8> }
  where bytes.size == height * width * channels + slack

pub fn Canvas.blank(width: Side, height: Side) -> Canvas {
  Canvas { width, height, bytes: List.filled(width * height * channels + slack, u8(0)) }
}

pub inline fn Canvas.stride(self) -> Size { @width * channels }

pub inline fn Canvas.start_of(self, x: Int, y: Int) -> Int { (y * @width + x) * channels }

// Channel `c` of the pixel at (x, y), or none if that's outside the picture.
pub spec fn Canvas.channel(self, x: Int, y: Int, c: Int) -> u8? {
  if 0 <= x < @width and 0 <= y < @height { @bytes.get((y * @width + x) * 4 + c) } else { none }
}

// Whether some bytes of a canvas, which start with pixel number `first`, only differ where
// they're hidden.
pub spec fn keeps_scenery(hidden: Bitmap, first: Int, before: [u8], after: [u8]) -> Bool {
  after.size == before.size
    and every i in 0..before.size { after[i] == before[i] or hidden.has_nth(first + i / 4) }
}

// The same for a whole canvas, except that any roughness may differ too.
pub spec fn keeps_colors(hidden: Bitmap, before: [u8], after: [u8]) -> Bool {
  after.size == before.size
    and every i in 0..before.size { after[i] == before[i] or hidden.has_nth(i / 4) or i % 4 == 3 }
}

pub inline fn Canvas.row(self, y: Int) -> [u8] { @bytes[y * @stride()..][..@stride()] }

pub inline fn Canvas.sample(self, x: Int, y: Int) -> Sample {
  bytes = @bytes[@start_of(x, y)..][..channels]
  [bytes[0], bytes[1], bytes[2], bytes[3]]
}

pub fn Canvas.set(edit self, x: Int, y: Int, sample: Sample) {
  claim every i in 0..@bytes.size { @bytes[i] == (old @bytes)[i] or i / 4 == y * @width + x }

  start = @start_of(x, y)
  @bytes[start..][..channels].copy_from(sample)
}

pub inline fn brightness(red: u8, green: u8, blue: u8) -> u8 {
  u8((u16(red) + u16(green) + u16(blue)) / 3)
}

// Draws the rows from `top` up to `bottom`. `colors` has three bytes for each of their pixels, and
// for those of the row above them and the row below, if the picture has those.
pub fn Canvas.draw(edit self, hidden: Bitmap, top: Int, bottom: Int, colors: [u8]) {
  require hidden.width == @width, hidden.height == @height, 0 <= top <= bottom <= @height
  require colors.size >= 3 * (min(bottom + 1, @height) - max(top - 1, 0)) * @width
  proved require hidden.is_trimmed()
  claim every i in 0..4 * top * @width { @bytes.get(i) == (old @bytes).get(i) }
  claim every i in 4 * top * @width..4 * bottom * @width {
    i % 4 == 3 or @bytes.get(i) == drawn_byte(hidden, colors, max(top - 1, 0) * @width, i)
  }

  stride = @stride()
  @bytes[top * stride..bottom * stride].parallel_chunks(
    band_height * stride,
    (start, edit rows) => {
      prove 4 * (top + start / stride) * hidden.width == 4 * top * hidden.width + start
      draw_band(edit rows, hidden, top + start / stride, colors, max(top - 1, 0))
    },
  )
}

// Returns the canvas that the same picture would have with `hole` hidden. That has to include what
// this one hides. It's drawn afresh, since the roughness around the hole would show what's in it.
pub fn Canvas.without(self, hole: Bitmap) -> Canvas {
  require hole.width == @width, hole.height == @height
  proved require hole.is_trimmed()
  claim result.width == @width and result.height == @height

  var rest = Canvas.blank(@width, @height)
  stride = @stride()
  rest.bytes[..@height * stride].parallel_chunks(band_height * stride, (start, edit rows) => {
    top = start / stride
    (first, end) = (max(top - 1, 0), min(top + rows.size / stride + 1, @height))
    draw_band(edit rows, hole, top, @colors_in(first, end), first)
  })

  rest
}

// Makes this the canvas that the same picture would have with the whole gap hidden. Unlike
// `without`, it needs no second copy, and only visits the gap and the pixels beside it.
pub fn Canvas.erase(edit self, gap: Bitmap) {
  require gap.width == @width, gap.height == @height
  proved require gap.is_trimmed()
  claim keeps_colors(gap, old @bytes, @bytes)

  stride = @stride()
  for y in 0..@height {
    invariant keeps_colors(gap, old @bytes, @bytes)

    each_hemmed_pixel(gap, y, x => {
      rough = hemmed_roughness(gap, x, y, (dx, dy) => @light(x + dx, y + dy))
      @bytes[@start_of(x, y) + 3] = rough
    })

    erase_row(gap, y, edit @bytes.chunk(y, stride))
  }
}

inline fn Canvas.light(self, x: Int, y: Int) -> u8 {
  [red, green, blue, _] = @sample(x, y)
  brightness(red, green, blue)
}

// Three bytes for each pixel of the rows from `top` up to `bottom`.
simd fn Canvas.colors_in(self, top: Int, bottom: Int) -> List<u8> {
  claim result.size == 3 * (bottom - top) * @width

  simd512.enable()
  var colors = List.filled(3 * (bottom - top) * @width, u8(0))
  copy_colors(@bytes[@start_of(0, top)..], edit colors)
  colors
}

// Fills `colors` from the first samples, without their roughness.
pub inline fn copy_colors(samples: [u8], edit colors: [u8]) {
  claim every i in 0..colors.size / 3 * 3 { samples.get(4 * (i / 3) + i % 3) == colors[i] }

  count = colors.size / 3
  these = samples[..channels * count]
  for x in 0..count {
    colors[3 * x] = these[4 * x]
    colors[3 * x + 1] = these[4 * x + 1]
    colors[3 * x + 2] = these[4 * x + 2]
  }
}

// What byte `i` of a canvas should be, unless it's a roughness. `colors` starts at pixel `first`.
spec fn drawn_byte(hidden: Bitmap, colors: [u8], first: Int, i: Int) -> u8 {
  opaque
  if hidden.has_nth(i / 4) { 0 } else { colors.get(3 * (i / 4 - first) + i % 4) else 0 }
}

// `rows` starts at row `top`, and `colors` at row `first`.
fn draw_band(edit rows: [u8], hidden: Bitmap, top: Int, colors: [u8], first: Int) {
  spec bottom = top + rows.size / (hidden.width * channels)
  require 0 <= first <= max(top - 1, 0), 0 <= top <= hidden.height
  proved require hidden.is_trimmed(),
    rows.size % (hidden.width * channels) == 0,
    bottom <= hidden.height
  proved require colors.size >= 3 * (min(bottom + 1, hidden.height) - first) * hidden.width
  claim every i in 0..rows.size {
    i % 4 == 3
      or rows[i] == drawn_byte(hidden, colors, first * hidden.width, 4 * top * hidden.width + i)
  }

  (width, stride) = (hidden.width, hidden.width * channels)
  count = rows.size / stride

  // The brightness of these rows, and of one more on either side.
  var light = List.filled((count + 2) * width, u8(0)), rough = List.filled(width, u8(0))
  for y in max(top - 1, 0)..min(top + count + 1, hidden.height) {
    measure_light(colors.chunk(y - first, 3 * width), edit light.chunk(y - top + 1, width))
  }

  for k in 0..count {
    // The rows above row `k` are drawn.
    invariant every i in 0..k * stride {
      i % 4 == 3 or rows[i] == drawn_byte(hidden, colors, first * width, 4 * top * width + i)
    }

    y = top + k
    around = light[k * width..][..3 * width]
    measure_roughness(around, edit rough)
    each_hemmed_pixel(hidden, y, x => {
      rough[x] = hemmed_roughness(hidden, x, y, (dx, dy) => around[(1 + dy) * width + x + dx])
    })

    edit row = rows.chunk(k, stride)
    interleave(colors.chunk(y - first, 3 * width), rough, edit row)
    erase_row(hidden, y, edit row)

    // So is this one. Without this step, the proof needs a long search.
    prove every i in 0..stride {
      i % 4 == 3 or row[i] == drawn_byte(hidden, colors, first * width, 4 * y * width + i)
    } by {
      bitmap.nth_is_at(hidden, y * width + i / 4, i / 4, y)
    }
  }
}

// Makes a row black wherever it's hidden.
fn erase_row(hidden: Bitmap, y: Int, edit row: [u8]) {
  require row.size == channels * hidden.width
  proved require hidden.is_trimmed()
  claim every i in 0..row.size {
    row[i] == if hidden.has(i / 4, y) { 0 } else { (old row)[i] }
  }

  for column in 0..hidden.stride() {
    invariant every i in 0..row.size {
      row[i] == if i / 4 < 64 * column and hidden.has(i / 4, y) { 0 } else { (old row)[i] }
    }

    var rest = hidden.word(column, y)
    while rest != 0 {
      decreases rest
      invariant every k in 0..64 { hidden.has(64 * column + k, y) or not has_bit(rest, k) }
      invariant every i in 0..row.size {
        is_done = i / 4 < 64 * column + 64 and not has_bit(rest, i / 4 - 64 * column)
        row[i] == if is_done and hidden.has(i / 4, y) { 0 } else { (old row)[i] }
      }

      (bit, length) = take_run(edit rest, true)
      row[(column * word_size + bit) * channels..][..length * channels].fill(0)
    }
  }
}

pub simd fn measure_light(colors: [u8], edit light: [u8]) {
  require colors.size == 3 * light.size
  claim every x in 0..light.size {
    light[x] == (Int(colors[3 * x]) + colors[3 * x + 1] + colors[3 * x + 2]) / 3
  }

  simd512.enable()
  for x in 0..light.size {
    light[x] = brightness(colors[3 * x], colors[3 * x + 1], colors[3 * x + 2])
  }
}

// Roughness is the mean difference in brightness between a pixel and its neighbors that aren't
// hidden, scaled up. With four such neighbors, that's just the sum, as far as a byte goes.
simd fn measure_roughness(around: [u8], edit rough: [u8]) {
  require around.size == 3 * rough.size

  simd512.enable()
  width = rough.size
  (above, row, below) = (around[..width], around[width..][..width], around[2 * width..][..width])
  for x in 1..width - 1 {
    rough[x] = difference(row[x], row[x - 1])
      .saturating_add(difference(row[x], row[x + 1]))
      .saturating_add(difference(row[x], above[x]))
      .saturating_add(difference(row[x], below[x]))
  }
}

pub inline fn difference(a: u8, b: u8) -> u8 { max(a, b) - min(a, b) }

// Visits the pixels of scenery that are next to a hidden one or to the edge of the picture.
inline fn each_hemmed_pixel(hidden: Bitmap, y: Int, f: fn(Int)) {
  if y == 0 or y == hidden.height - 1 {
    for x in 0..hidden.width { f(x) }
    return
  }

  f(0)
  f(hidden.width - 1)
  for column, word in hidden.row(y) {
    beside = hidden.beside(column, y) & ~word
    each_bit(beside, bit => f(column * word_size + bit))
  }
}

// `light_at` gives the brightness at an offset from (x, y).
fn hemmed_roughness(hidden: Bitmap, x: Int, y: Int, light_at: fn(Int, Int) -> u8) -> u8 {
  var total = 0, count = 0
  for (dx, dy) in [(-1, 0), (1, 0), (0, -1), (0, 1)] {
    if hidden.contains(x + dx, y + dy) and not hidden.at(x + dx, y + dy) {
      total += difference(light_at(0, 0), light_at(dx, dy))
      count += 1
    }
  }

  if count == 0 { 0 } else { u8(min(roughness_gain * total / count, 255)) }
}

simd fn interleave(colors: [u8], rough: [u8], edit row: [u8]) {
  require colors.size == 3 * rough.size, row.size == channels * rough.size
  claim every i in 0..row.size { i % 4 == 3 or row[i] == colors[3 * (i / 4) + i % 4] }

  simd512.enable()
  for x in 0..rough.size {
    row[4 * x] = colors[3 * x]
    row[4 * x + 1] = colors[3 * x + 1]
    row[4 * x + 2] = colors[3 * x + 2]
    row[4 * x + 3] = rough[x]
  }
}

// Returns a copy of half the size, given its hole. An odd last row or column counts twice.
pub fn Canvas.halved(self, hole: Bitmap) -> Canvas {
  require hole.width == @width.ceil_div(2), hole.height == @height.ceil_div(2)

  var half = Canvas.blank(hole.width, hole.height)
  stride = half.stride()
  half.bytes[..hole.height * stride].parallel_chunks(band_height * stride, (start, edit rows) => {
    for k in 0..rows.size / stride {
      y = start / stride + k
      edit row = rows.chunk(k, stride)
      halve_row(@row(2 * y), @row(min(2 * y + 1, @height - 1)), edit row)
      hole.each_run(y, (left, right) => row[left * channels..right * channels].fill(0))
    }
  })

  half
}

simd fn halve_row(upper: [u8], lower: [u8], edit row: [u8]) {
  require lower.size == upper.size

  simd512.enable()
  var at: Size = 0
  while 2 * at + 64 <= upper.size {
    var columns = [u16(0); 64], means = [u8(0); 32]
    for k in 0..64 { columns[k] = u16(upper[2 * at + k]) + u16(lower[2 * at + k]) }
    for k in 0..32 {
      means[k] = mean(columns[k + k / 4 * 4], columns[k + k / 4 * 4 + 4])
    }

    row[at..][..32].copy_from(means)
    at += 32
  }

  for k in at..row.size {
    left = k + k / channels * channels
    right = if left + channels < upper.size { left + channels } else { left }
    row[k] = mean(u16(upper[left]) + u16(lower[left]), u16(upper[right]) + u16(lower[right]))
  }
}

// The mean of four bytes, from the sums of two pairs, rounded to the nearest.
inline fn mean(left: u16, right: u16) -> u8 { u8((left + right + 2) / 4) }
