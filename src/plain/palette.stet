// Whether a level at half the size can still lend the colors that are round the hole.
import splitmix
import ./level { Level, Sample, patch_side }
import ./lines

// No more than this many pixels are looked at.
const max_looks = 8192

// A color, with 16 steps to a channel.
type Tint = [Int; 3]

fn tint_of(sample: Sample) -> Tint {
  [Int(sample[0]) / 16, Int(sample[1]) / 16, Int(sample[2]) / 16]
}

fn are_alike(a: Tint, b: Tint) -> Bool { [0, 1, 2].all(c => (a[c] - b[c]).abs() <= 1) }

// Each end of a long line needs its tint for the line's length, and 1 in 32 of that may be lost.
pub fn survives(level: Level, half: Level) -> Bool {
  var needs = Map<Tint, Int>()
  for line in lines.across(level) {
    if line.places.size < patch_side { continue }
    for end in [line.first, line.last] {
      if end is some(sample) { needs.get_or_insert(tint_of(sample), 0) += line.places.size }
    }
  }

  scenery = some_scenery(level)
  var needed = 0, lost = 0
  for tint, need in needs {
    alike = scenery.filter(((x, y)) => are_alike(tint_of(level.sample(x, y)), tint))
    needed += need
    is_remnant = 64 * alike.size < scenery.size
    if not is_remnant and corners.any(corner => is_lost(alike, corner, level, half)) {
      lost += need
    }
  }

  32 * lost <= needed
}

const corners = [(0, 0), (7, 0), (0, 7), (7, 7)]

// Whether halving takes most of these pixels out of that corner of a source, and leaves fewer than
// 1 in 8 of them there.
fn is_lost(pixels: [(Int, Int)], corner: (Int, Int), level: Level, half: Level) -> Bool {
  (across, down) = corner
  before = pixels.count(((x, y)) => is_nearest_a_source(level, x - across, y - down))
  after = pixels.count(((x, y)) => is_nearest_a_source(half, x / 2 - across, y / 2 - down))
  2 * after < before and 8 * after < pixels.size
}

fn is_nearest_a_source(level: Level, x: Int, y: Int) -> Bool {
  patches = level.hole_in_patch
  level.is_source(x.clamp(0, patches.width - 1), y.clamp(0, patches.height - 1))
}

// Splits the pixels into runs of one length, picks one from each, and keeps those outside the hole.
fn some_scenery(level: Level) -> List<(Int, Int)> {
  hole = level.hole
  length = hole.cells.size.ceil_div(max_looks)
  var pixels = List<(Int, Int)>()
  for first in 0..hole.cells.size by length {
    i = first + Int(splitmix.mix(u64(first)) % u64(length))
    if hole.cells.get(i) == false { pixels.push((i % hole.width, i / hole.width)) }
  }

  pixels
}
