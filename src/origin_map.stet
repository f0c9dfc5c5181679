// Draws where each scrap came from.
//
// The filled picture is shown in dim gray, with the gap outlined in white. Each scrap has a color,
// bright in the gap and darker at the place that it was copied from. A thread joins each of the
// largest scraps, at a dot, to its source, at a ring. Whoever is kept is covered in light gray
// stripes, which have no color and are brighter than any scenery.
import cpu/simd512
import ./bitmap { Bitmap, each_bit, word_size }
import ./canvas { brightness, channels }
import ./fill { Fill }
import ./picture { Color, gray }
import ./scraps { Point, Scrap, Scraps, Span }

const threaded_scraps = 16
const stripe_grays: [u8; 2] = [205, 150]

// What's drawn on each row, in order, so that the map can be made a row at a time.
pub type OriginMap { tints: List<List<Tint>>, strokes: List<List<Stroke>> }

// The pixels from `start` up to `end` get `color`, dimmed to a level that's `base` where the
// scenery is black. That scenery starts at (x, y).
data Tint { start: i32, end: i32, x: i32, y: i32, color: Color, base: Base }
type Base = u8 where it <= 255 - level_range

// How much brighter the level is where the scenery is white.
const level_range = 105

data Stroke { start: i32, end: i32, color: Color }

// `found` has to be the fill's scraps.
pub fn OriginMap.new(done: Fill, found: Scraps) -> OriginMap {
  (width, height) = (done.gap.width, done.gap.height)
  var tints = List.filled(height, List<Tint>()), strokes = List.filled(height, List<Stroke>())

  // Sources may overlap. The smaller ones are drawn later, so that they aren't hidden.
  for rank, scrap in found.scraps {
    color = scrap_color(rank)
    for span in found.spans_of(scrap) {
      (x, y) = (span.start + scrap.offset.dx, span.y + scrap.offset.dy)
      tints[span.y].push(Tint { start: span.start, end: span.end, x, y, color, base: 150 })
      tints[y].push(Tint { start: x, end: span.end + scrap.offset.dx, x, y, color, base: 90 })
    }
  }

  // A map that's too small for a dot gets no threads, which would hide it.
  pen = min(width, height) / 200
  if pen > 0 {
    for rank, scrap in reverse found.scraps.first_items(threaded_scraps) {
      start = scraps.middle(found.spans_of(scrap))
      end = Point { x: start.x + scrap.offset.dx, y: start.y + scrap.offset.dy }
      add_thread(edit strokes, width, start, end, scrap_color(rank), pen)
    }
  }

  OriginMap { tints, strokes }
}

// Each hue is about the golden angle from the last, so scraps of similar rank look different.
fn scrap_color(rank: Int) -> Color {
  hue = rank * 587 % 1536
  Color { red: hue_channel(hue), green: hue_channel(hue + 1024), blue: hue_channel(hue + 512) }
}

// A channel is full for a third of the way around the wheel of 1536 hues, and fades on either side.
// It never fades to 0, which would make the blues too dark.
fn hue_channel(hue: Int) -> u8 {
  strength = ((hue % 1536 - 768).abs() - 256).clamp(0, 255)
  u8(64 + strength * 3 / 4)
}

// `pen` is the radius of the dot.
fn add_thread(
  edit strokes: [List<Stroke>],
  width: Int,
  start: Point,
  end: Point,
  color: Color,
  pen: Int,
) {
  (dx, dy) = (end.x - start.x, end.y - start.y)
  steps = max(dx.abs(), dy.abs())
  line = List.filled_by(steps, step => Point {
    x: start.x + dx * step / steps,
    y: start.y + dy * step / steps,
  })

  add_discs(edit strokes, width, line, pen / 4 + 1, gray(0))
  add_discs(edit strokes, width, line, pen / 4, color)
  add_discs(edit strokes, width, [start], pen + 1, gray(0))
  add_discs(edit strokes, width, [start], pen, gray(255))
  add_discs(edit strokes, width, [end], 2 * pen + 1, gray(0))
  add_discs(edit strokes, width, [end], 2 * pen, gray(255))
  add_discs(edit strokes, width, [end], pen + pen / 2, color)
}

// Adds a disc at each point of a straight line. The points touch, so in any row the discs make a
// single stroke. What's off the map is left out.
fn add_discs(edit strokes: [List<Stroke>], width: Int, line: [Point], radius: Int, color: Color) {
  (first, last) = (line[0].y, line[line.size - 1].y)
  top = min(first, last) - radius
  reaches =
    List.filled_by(2 * radius + 1, k => (radius * (radius + 1) - (k - radius).pow(2)).isqrt())
  var extents = List.filled((last - first).abs() + reaches.size, (width, 0))
  for point in line {
    for k, edit extent in extents[point.y - radius - top..][..reaches.size] {
      extent = (min(extent.0, point.x - reaches[k]), max(extent.1, point.x + reaches[k] + 1))
    }
  }

  for k, (start, end) in extents {
    if edit strokes.get(top + k) is some(row) {
      row.push(Stroke { start: i32(max(start, 0)), end: i32(min(end, width)), color })
    }
  }
}

// Writes a row of the map, with three bytes for each pixel.
pub simd fn OriginMap.draw_row(self, done: Fill, y: Int, edit colors: [u8]) {
  require colors.size == 3 * done.gap.width

  simd512.enable()
  shade(done.canvas.bytes[done.canvas.start_of(0, y)..], edit colors, light => {
    [light / 2, light / 2, light / 2]
  })

  // Where a mark is in the gap, a scrap's tint covers it.
  if done.keep is some(marks) { draw_stripes(marks, y, edit colors) }

  for tint in @tints[y] {
    Color { red, green, blue } = tint.color
    scenery = done.canvas.bytes[done.canvas.start_of(tint.x, tint.y)..]
    shade(scenery, edit colors[3 * Int(tint.start)..3 * Int(tint.end)], light => {
      level = u16(tint.base) + u16(light) * level_range / 255
      [dimmed(red, level), dimmed(green, level), dimmed(blue, level)]
    })
  }

  for column, word in done.gap.row(y) {
    each_bit(
      done.gap.beside(column, y) & ~word,
      bit => colors.chunk(column * word_size + bit, 3).fill(255),
    )
  }

  for stroke in @strokes[y] {
    Color { red, green, blue } = stroke.color
    for x in stroke.start..stroke.end { colors.chunk(x, 3).copy_from([red, green, blue]) }
  }
}

// Draws slanting stripes wherever row `y` is marked.
fn draw_stripes(marks: Bitmap, y: Int, edit colors: [u8]) {
  stripe_width = 2 + min(marks.width, marks.height) / 200
  marks.each_run(y, (start, end) => {
    for stripe in (start + y) / stripe_width..(end + y).ceil_div(stripe_width) {
      left = stripe * stripe_width - y
      colors[3 * max(left, start)..3 * min(left + stripe_width, end)].fill(stripe_grays[stripe % 2])
    }
  })
}

// Scales a channel by `level`, which is out of 255.
inline fn dimmed(channel: u8, level: u16) -> u8 { u8(u16(channel) * level / 255) }

// Fills `colors` with what `f` makes of the brightness of each of the first samples.
inline fn shade(samples: [u8], edit colors: [u8], f: fn(u8) -> [u8; 3]) {
  count = colors.size / 3
  these = samples[..channels * count]
  for x in 0..count {
    [red, green, blue] = f(brightness(these[4 * x], these[4 * x + 1], these[4 * x + 2]))
    colors[3 * x] = red
    colors[3 * x + 1] = green
    colors[3 * x + 2] = blue
  }
}
