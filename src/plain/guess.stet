// The first guess at the hole, which gives the search something to compare at the coarsest level.
//
// It draws lines across the hole, along the rows and along the columns, and trusts most those that
// are short and whose ends look alike. So a horizon or a lamp post carries straight on.
import ./level { Level, Sample, channels }
import ./lines { Line }

// A weighted mean of samples.
data Blend { sums: [F64; channels] = [0.0; channels], weight: F64 = 0.0 }

fn Blend.add(edit self, sample: Sample, weight: F64) {
  for c, value in sample { @sums[c] += weight * F64(value) }
  @weight += weight
}

fn Blend.mean(self) -> Sample {
  var mean = [u8(0); channels]
  for c, sum in @sums { mean[c] = u8((sum / @weight + 0.5).to_int_clamped(0, 255)) }
  mean
}

pub fn paint(edit level: Level) {
  require level.source_count() > 0

  (width, height) = (level.hole.width, level.hole.height)
  var blends = List.filled(width * height, Blend {})
  all = lines.across(level)
  for is_row in [true, false] {
    these = all.filter(line => line.is_row == is_row)
    if_open = open_mismatch(these)
    for line in these {
      bridge(line, mismatch_of(line) else if_open, width, edit blends)
    }
  }

  // A pixel whose whole row and column are in the hole gets the mean of the scenery.
  var scenery = Blend {}
  for i, is_in_hole in level.hole.cells {
    if not is_in_hole { scenery.add(level.sample(i % width, i / width), 1.0) }
  }

  level.repaint(List.filled_by(height, y => level.map_hole(y, x => {
    blend = blends[y * width + x]
    if blend.weight > 0.0 { blend.mean() } else { scenery.mean() }
  })))
}

// A line that runs off the picture has only one end. It's never trusted much, and far less if the
// other lines in its direction have ends that differ.
fn open_mismatch(parallel_lines: [Line]) -> Int {
  var total = 0, length = 0
  for line in parallel_lines {
    total += line.places.size * (mismatch_of(line) else continue)
    length += line.places.size
  }

  if length == 0 { 4000 } else { 4000 + 32 * total / length }
}

fn mismatch_of(line: Line) -> Int? { difference(try line.first, try line.last) }

// Fades from one end of a line to the other.
fn bridge(line: Line, mismatch: Int, width: Int, edit blends: [Blend]) {
  span = F64(line.places.size + 1)
  trust = 1.0 / (span * span * F64(mismatch + 50))
  for step, (x, y) in line.places {
    edit blend = blends[y * width + x]
    if line.first is some(sample) { blend.add(sample, trust * F64(line.places.size - step)) }
    if line.last is some(sample) { blend.add(sample, trust * F64(step + 1)) }
  }
}

fn difference(a: Sample, b: Sample) -> Int {
  var total = 0
  for c in 0..channels { total += (Int(a[c]) - b[c]).pow(2) }
  total
}
