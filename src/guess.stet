// The first guess at the hole, which gives the search something to compare at the coarsest level.
//
// It draws lines across the hole, along the rows and along the columns, and trusts most those that
// are short and whose ends look alike. So a horizon or a lamp post carries straight on.
import ./bitmap { Numbered, each_bit, word_size }
import ./canvas { Canvas, Sample, channels }
import ./level { Level }
import ./lines { Line, each_line }

// A weighted mean of samples.
data Blend { sums: [F64; channels] = [0.0; channels], weight: F64 = 0.0 }

fn Blend.add(edit self, sample: Sample, weight: F64) {
  for c, value in sample { @sums[c] += weight * F64(value) }
  @weight += weight
}

fn Blend.mean(self) -> Sample {
  var mean = [u8(0); channels]
  for c, sum in @sums { mean[c] = u8((sum / @weight + 0.5).to_int_clamped(0, 255)) }
  mean
}

pub fn paint(edit level: Level) {
  require level.source_count() > 0
  claim level.is_repainting_of(old level)

  hole = Numbered(level.hole)
  var blends = List.filled(hole.count(), Blend {})
  (in_rows, in_columns) = (open_mismatch(level, true), open_mismatch(level, false))
  each_line(hole.bits, line => {
    bridge(level.canvas, hole, line, if line.is_row { in_rows } else { in_columns }, edit blends)
  })

  // A pixel whose whole row and column are in the hole gets the mean of the scenery.
  scenery = if blends.all(blend => blend.weight > 0.0) { Blend {} } else { all_scenery(level) }
  var next = 0
  for y in 0..hole.bits.height {
    for column in 0..hole.bits.stride() {
      proof bitmap.word_has(hole.bits, column, y)
      each_bit(hole.bits.word(column, y), bit => {
        blend = if blends[next].weight > 0.0 { blends[next] } else { scenery }
        level.paint(column * word_size + bit, y, blend.mean())
        next += 1
      })
    }
  }
}

fn all_scenery(level: Level) -> Blend {
  var scenery = Blend {}
  for y in 0..level.hole.height {
    for x in 0..level.hole.width {
      if not level.hole.at(x, y) { scenery.add(level.canvas.sample(x, y), 1.0) }
    }
  }

  scenery
}

// A line's mismatch is the squared difference between its ends, added up over the four channels.
// One with a single end counts at best as if its ends were about 32 apart in each channel.
const least_open_mismatch = 4000

// To that it adds this many times the mean mismatch of the lines in its direction that have both
// ends. Each of those counts by its length.
const open_line_doubt = 32

// This is added to every mismatch before it's divided by, and is that of ends that are 3 or 4 apart
// in each channel. So ends that are exactly alike aren't trusted much more than those with grain.
const grain_mismatch = 50

// A line that runs off the picture has only one end. It's never trusted much, and far less if the
// other lines in its direction have ends that differ. So where the columns cross from sky to sand,
// the sky isn't carried down to the picture's bottom edge.
fn open_mismatch(level: Level, is_row: Bool) -> Int {
  var total = 0, length = 0
  each_line(level.hole, line => {
    if line.is_row == is_row and line.ends(level.canvas) is (some(first), some(last)) {
      total += line.length() * difference(first, last)
      length += line.length()
    }
  })

  least_open_mismatch + if length == 0 { 0 } else { open_line_doubt * total / length }
}

// Fades from one end of a line to the other. `if_open` is its mismatch if it has only one.
fn bridge(canvas: Canvas, hole: Numbered, line: Line, if_open: Int, edit blends: [Blend]) {
  (first, last) = line.ends(canvas)
  mismatch = if first is some(a) and last is some(b) { difference(a, b) } else { if_open }
  span = F64(line.length() + 1)
  trust = 1.0 / (span * span * F64(mismatch + grain_mismatch))
  for step in line.start..line.end {
    (x, y) = line.place(step)
    edit blend = blends[hole.number(x, y)]
    if first is some(sample) { blend.add(sample, trust * F64(line.end - step)) }
    if last is some(sample) { blend.add(sample, trust * F64(step - line.start + 1)) }
  }
}

fn difference(a: Sample, b: Sample) -> Int {
  var total = 0
  for c in 0..channels { total += (Int(a[c]) - b[c]).pow(2) }
  total
}
