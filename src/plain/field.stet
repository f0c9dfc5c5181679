// PatchMatch: every target keeps an offset to a source that looks like it, and sweeps improve them.
import random { Rng }
import splitmix
import ./level { Level, patch_side }

// The target at (x, y) looks like the source at (x + dx, y + dy). `cost` is their distance when a
// sweep last compared them.
pub data Match { x: i32, y: i32, dx: i32, dy: i32, cost: i32 = 0 }

pub type Field {
  pub readonly matches: List<Match>,  // One for each target, in reading order.
  row_starts: List<Size>,             // Where each row of targets begins, and where the last ends.
  above: List<Size>,                  // The index of the target above each, or its own if none is.
  below: List<Size>,
}

// A forward sweep goes in reading order, and so carries good offsets down and to the right.
pub type Direction = forward | backward

// A sweep is split into bands that run side by side. Their number mustn't depend on the number of
// cores, or the result would.
const max_bands = 16
const min_band_size = 1024

// Gives each target a random source.
pub fn Field.scattered(level: Level, edit rng: Rng) -> Field {
  patches = level.hole_in_patch
  var sources = List<Size>()
  for i, paint in patches.cells {
    if paint == 0 { sources.push(i) }
  }

  field_of(level, (x, y) => {
    source = rng.choice(sources) else panic("a level that's filled has a source")
    (source % patches.width - x, source / patches.width - y)
  })
}

// Gives each target twice the offset of its parent, which is the patch at half the size that has
// the same center, or as near as the picture's edges allow. A parent covers all of its child. So
// it's a target too, and the child's source lies inside the parent's.
pub fn Field.enlarged(self, finer: Level) -> Field {
  field_of(finer, (x, y) => {
    (first, end) = @in_row((y / 2 - patch_side / 4).clamp(0, @row_starts.size - 2))
    row = @matches[first..end]
    place = row.partition_point(each => each.x < x / 2 - patch_side / 4)
    parent = row[min(place, row.size - 1)]
    (2 * Int(parent.dx), 2 * Int(parent.dy))
  })
}

fn field_of(level: Level, offset_for: fn(Int, Int) -> (Int, Int)) -> Field {
  patches = level.hole_in_patch
  var matches = List<Match>(), row_starts: List<Size> = [0]
  for y in 0..patches.height {
    for x, paint in patches.row(y) {
      if paint == 0 { continue }
      (dx, dy) = offset_for(x, y)
      matches.push(Match { x: i32(x), y: i32(y), dx: i32(dx), dy: i32(dy) })
    }

    row_starts.push(matches.size)
  }

  (above, below) = link_rows(matches, patches.width)
  Field { matches, row_starts, above, below }
}

fn link_rows(matches: [Match], width: Size) -> (List<Size>, List<Size>) {
  var above = List.filled_by(matches.size, i => Size(i)), below = copy above
  var last_in_column = List.filled(width, Size(0))
  for i, here in matches {
    last = last_in_column[here.x]
    if matches[last].x == here.x and matches[last].y == here.y - 1 {
      above[i] = last
      below[last] = i
    }

    last_in_column[here.x] = i
  }

  (above, below)
}

// Where the targets whose top is row `y` start and end in `matches`. Any row may be asked for.
pub fn Field.in_row(self, y: Int) -> (Size, Size) { (@row_start(y), @row_start(y + 1)) }

// The same for the targets that have any pixel in row `y`.
pub fn Field.over_row(self, y: Int) -> (Size, Size) {
  (@row_start(y - patch_side + 1), @row_start(y + 1))
}

fn Field.row_start(self, y: Int) -> Size { @row_starts[y.clamp(0, @row_starts.size - 1)] }

// Has each target try its neighbors' offsets, and then random jumps at shrinking distances.
pub fn Field.sweep(edit self, level: Level, direction: Direction, edit rng: Rng) {
  before = copy @matches
  seed = rng.next()
  behind = if direction is :forward { @above[..] } else { @below[..] }
  band_size = max(before.size.ceil_div(max_bands), min_band_size)
  @matches.parallel_chunks(band_size, (start, edit band) => {
    sweep_band(level, edit band, start, before, behind, direction, splitmix.mix(seed +% u64(start)))
  })
}

// `band` holds the matches from `start` on. A neighbor in another band is read from `before`, as it
// was when the sweep began. `behind` gives each target's neighbor in the row that was swept
// earlier.
simd fn sweep_band(
  level: Level,
  edit band: [Match],
  start: Size,
  before: [Match],
  behind: [Size],
  direction: Direction,
  seed: u64,
) {
  patches = level.hole_in_patch
  var state = seed, previous = band[if direction is :forward { 0 } else { band.size - 1 }]
  for step in 0..band.size {
    i = if direction is :forward { step } else { band.size - 1 - step }
    var best = band[i]
    (x, y) = (Int(best.x), Int(best.y))
    best.cost = level.distance(x, y, x + best.dx, y + best.dy, i32.max_value())

    other = behind[start + i]
    neighbor = if 0 <= other - start < band.size { band[other - start] } else { before[other] }
    best.consider(level, previous.dx, previous.dy)
    best.consider(level, neighbor.dx, neighbor.dy)

    var radius = max(patches.width, patches.height)
    while radius >= 1 {
      bits = splitmix.next(edit state)
      u = jump(x + best.dx, radius, patches.width, u32.wrap(bits))
      v = jump(y + best.dy, radius, patches.height, u32.wrap(bits >> 32))
      best.consider(level, u - x, v - y)
      radius /= 2
    }

    band[i] = best
    previous = best
  }
}

// Picks a place in 0..size that's within `radius` of `center`.
inline fn jump(center: Int, radius: Int, size: Int, bits: u32) -> Int {
  low = max(center - radius, 0)
  count = min(center + radius + 1, size) - low
  low + ((count * bits) >> 32)
}

// Takes this offset if it leads to a source that's a better likeness.
inline fn Match.consider(edit self, level: Level, dx: Int, dy: Int) {
  (u, v) = (@x + dx, @y + dy)
  if (dx == @dx and dy == @dy) or not level.is_source(u, v) { return }
  cost = level.distance(@x, @y, u, v, @cost)
  if cost < @cost { self = Match { ..self, dx: i32(dx), dy: i32(dy), cost } }
}
