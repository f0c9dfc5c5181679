// The first guess at the gap, which gives the search something to compare at the coarsest level.
//
// It draws lines across the gap, along the rows and along the columns, and trusts most those that
// are short and whose ends look alike. So a horizon or a lamp post carries straight on.
import ./level { Level, Sample, channels }

// A weighted mean of samples.
data Blend { sums: [F64; channels] = [0.0; channels], weight: F64 = 0.0 }

fn Blend.add(edit self, sample: Sample, weight: F64) {
  for c, value in sample { @sums[c] += weight * F64(value) }
  @weight += weight
}

fn Blend.mean(self) -> Sample {
  var mean = [u8(0); channels]
  for c, sum in @sums { mean[c] = u8((sum / @weight + 0.5).to_int_clamped(0, 255)) }
  mean
}

// A line that runs off the picture has only one end. It's trusted as if its ends were this far
// apart.
const open_line_mismatch = 4000

pub fn paint(edit level: Level) {
  require level.source_count() > 0

  (width, height) = (level.gap.width, level.gap.height)
  var blends = List.filled(width * height, Blend {})
  for y in 0..height { bridge(level, edit blends, width, x => (x, y)) }
  for x in 0..width { bridge(level, edit blends, height, y => (x, y)) }

  // A pixel whose whole row and column are painted gets the mean of the scenery.
  var scenery = Blend {}
  for i, is_painted in level.gap.cells {
    if not is_painted { scenery.add(level.sample(i % width, i / width), 1.0) }
  }

  level.repaint(List.filled_by(height, y => level.map_gap(y, x => {
    blend = blends[y * width + x]
    if blend.weight > 0.0 { blend.mean() } else { scenery.mean() }
  })))
}

// Fades from one end to the other of each stretch of gap in a row or a column, which has `length`
// pixels at the places that `place` gives.
fn bridge(level: Level, edit blends: [Blend], length: Int, place: fn(Int) -> (Int, Int)) {
  var start = 0, first: Sample? = none
  for end in 0..=length {
    var last: Sample? = none
    if end < length {
      (x, y) = place(end)
      if level.gap.at(x, y) { continue }
      last = level.sample(x, y)
    }

    mismatch = if first is some(a) and last is some(b) {
      difference(a, b)
    } else {
      open_line_mismatch
    }

    span = F64(end - start + 1)
    trust = 1.0 / (span * span * F64(mismatch + 50))
    for step in start..end {
      (x, y) = place(step)
      edit blend = blends[y * level.gap.width + x]
      if first is some(sample) { blend.add(sample, trust * F64(end - step)) }
      if last is some(sample) { blend.add(sample, trust * F64(step - start + 1)) }
    }

    (start, first) = (end + 1, last)
  }
}

fn difference(a: Sample, b: Sample) -> Int {
  var total = 0
  for c in 0..channels { total += (Int(a[c]) - b[c]).pow(2) }
  total
}
