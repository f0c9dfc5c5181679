// The picture and its hole at one scale, and how its patches are compared.
//
// A patch is a square of 8 by 8 pixels that lies wholly inside the picture, and is named by its top
// left pixel. A source is a patch that's clear of the hole, and a target is one that touches it.
// The hole is all that isn't scenery, which is the gap and any kept pixels.
import ./bitmap { Bitmap, Numbered, bitmap_of, count_below, each_bit, straddling }
import ./canvas { Canvas, Sample, channels, difference, keeps_scenery }
import ./palette
import ./ranks

pub const patch_side = 8
pub const patch_area = patch_side * patch_side
pub const patch_row_size = patch_side * channels

pub type Level {
  pub canvas: Canvas,
  pub readonly hole: Bitmap,
  pub readonly targets: Numbered,  // It has a bit for each patch.

  // For each target, how many of its pixels are outside the hole.
  pub readonly scenery: List<Scenery>,
} where canvas.width == hole.width and canvas.height == hole.height
  claim @hole.is_trimmed() and are_targets_of(@targets.bits, @hole)

pub spec fn are_targets_of(targets: Bitmap, hole: Bitmap) -> Bool {
  targets.width == hole.width - 7
    and targets.height == hole.height - 7
    and marks_targets(targets, hole)
}

spec fn marks_targets(targets: Bitmap, hole: Bitmap) -> Bool {
  opaque
  every y in 0..targets.height {
    every x in 0..targets.width { targets.has(x, y) != hole.is_clear_patch(x, y) }
  }
}

// A patch is a source just if it's clear of the hole.
pub proof fn source_is_clear(level: Level, x: Int, y: Int) {
  claim level.targets.bits.lacks(x, y) == level.hole.is_clear_patch(x, y)
}

// Whether this level is `before` with only the pixels of its hole changed.
pub spec fn Level.is_repainting_of(self, before: Level) -> Bool {
  @hole == before.hole
    and @targets == before.targets
    and @scenery == before.scenery
    and keeps_scenery(@hole, 0, before.canvas.bytes, @canvas.bytes)
}

pub type Scenery = u8 where it < patch_area

pub fn has_room_for_patch(width: Int, height: Int) -> Bool {
  width >= patch_side and height >= patch_side
}

pub fn Level.new(take canvas: Canvas, take hole: Bitmap) -> Level {
  require hole.width == canvas.width, hole.height == canvas.height
  proved require hole.is_trimmed()
  claim result.hole == hole and result.canvas == canvas

  targets = targets_of(hole)
  Level { scenery: count_scenery(hole, targets), canvas, hole, targets }
}

pub fn Level.into_parts(take self) -> (Canvas, Bitmap) { (take @canvas, take @hole) }

pub fn Level.paint(edit self, x: Int, y: Int, sample: Sample) {
  claim if @hole.has(x, y) { @is_repainting_of(old self) }

  @canvas.set(x, y, sample)
}

fn targets_of(hole: Bitmap) -> Numbered {
  require has_room_for_patch(hole.width, hole.height)
  claim are_targets_of(result.bits, hole)

  (width, height) = (hole.width - patch_side + 1, hole.height - patch_side + 1)
  Numbered(bitmap_of(width, height, (column, y) => hole.any_in_square(column, y)))
}

fn count_scenery(hole: Bitmap, targets: Numbered) -> List<Scenery> {
  targets.list_by_rows(Scenery(0), (y, edit counts) => count_in_row(hole, targets, y, edit counts))
}

// `counts` starts as zeros, which is right for most targets.
simd fn count_in_row(hole: Bitmap, targets: Numbered, y: Int, edit counts: [Scenery]) {
  var first = 0
  for column, word in targets.bits.row(y) {
    if word == 0 { continue }

    var here = [u64(0); patch_side], next = [u64(0); patch_side]
    for down in 0..patch_side {
      (here[down], next[down]) = (hole.word(column, y + down), hole.word(column + 1, y + down))
    }

    each_bit(word & ~hole.all_in_square(column, y), bit => {
      var in_hole = 0
      for down in 0..patch_side {
        in_hole += u8.wrap(straddling(here[down], next[down], bit)).count_ones()
      }

      counts[first + count_below(word, bit)] = Scenery(patch_area - in_hole)
    })

    first += word.count_ones()
  }
}

// A vote counts for more the more real scenery its target has, so that the scenery around the hole
// works its way inward. A close likeness earns nothing extra: patches deep in the hole match what
// they painted there themselves, and would outvote the edge and leave the hole's outline showing.
pub inline fn Level.weight(self, target: Int) -> Weight {
  claim result > 0

  scenery = i16(@scenery[target])
  32 + scenery * scenery
}

pub type Weight = i16 where 0 <= it <= 32 + 63 * 63

// Halving leaves about a quarter of the sources. If it leaves less than one in this many, the hole
// has swallowed most of them.
const sources_per_survivor = 16

// Returns the level at half the size, if that's worth starting from. It isn't once every patch can
// see scenery, since then there's nothing to gain. Nor is it if the hole has swallowed most of the
// sources, or those with the colors that it needs.
pub fn Level.coarser(self) -> Level? {
  claim if result is some(half) { half.hole.covers(@hole) }

  hole = @hole.halved()
  if not has_room_for_patch(hole.width, hole.height) or not is_deep(hole) { return none }

  targets = targets_of(hole)
  if sources_among(targets) * sources_per_survivor < @source_count() { return none }

  half = Level {
    canvas: @canvas.halved(hole),
    scenery: count_scenery(hole, targets),
    hole,
    targets,
  }

  if palette.survives(self, half) { half } else { none }
}

// Whether some patch is wholly in the hole.
fn is_deep(hole: Bitmap) -> Bool {
  for y in 0..=hole.height - patch_side {
    for column, word in hole.row(y) {
      if word != 0 and hole.all_in_square(column, y) != 0 { return true }
    }
  }

  false
}

fn sources_among(targets: Numbered) -> Int {
  targets.bits.width * targets.bits.height - targets.count()
}

pub fn Level.source_count(self) -> Int { sources_among(@targets) }

pub proof fn clear_patch_counts(level: Level) {
  claim if level.hole.has_clear_patch() { level.source_count() > 0 }

  prove every y in 0..level.hole.height {
    every x in 0..level.hole.width {
      if level.hole.is_clear_patch(x, y) { level.source_count() > 0 }
    }
  } by {
    ranks.ranks_in_order(level.targets, 0, 0, x, y)
    ranks.next_rank(level.targets, x, y)
    ranks.ranks_in_order(level.targets, x + 1, y, 0, level.targets.bits.height)
  }
}

pub inline fn Level.is_source(self, x: Int, y: Int) -> Bool {
  claim result == @targets.bits.lacks(x, y)

  @targets.bits.contains(x, y) and not @targets.bits.at(x, y)
}

// Returns the sum of the squared differences between the patch at (x, y) and the one at (u, v).
// Squaring 16-bit differences and adding them in pairs is one instruction. A whole patch adds up to
// less than 2^24, so `+%` never wraps.
pub inline fn Level.distance(self, x: Int, y: Int, u: Int, v: Int) -> i32 {
  (first, second, stride) = (@block(x, y, patch_side), @block(u, v, patch_side), @canvas.stride())
  var sums = [[i32(0); patch_row_size / 2]; 2]
  for down in 0..patch_side {
    (a, b) = (first[down * stride..][..patch_row_size], second[down * stride..][..patch_row_size])
    var d = [i16(0); patch_row_size]
    for k in 0..patch_row_size { d[k] = i16(a[k]) - i16(b[k]) }
    for k in 0..patch_row_size / 2 {
      sums[down % 2][k] +%= i32(d[2 * k]) * i32(d[2 * k]) + i32(d[2 * k + 1]) * i32(d[2 * k + 1])
    }
  }

  var total = i32(0)
  for k in 0..patch_row_size / 2 { total +%= sums[0][k] +% sums[1][k] }
  total
}

// Patches that are side by side share most of their pixels. Sixteen columns hold this many.
pub const patches_in_block = 9

// The samples of 8 rows of `columns` pixels, and of what lies between them. Columns beyond the
// picture's right edge are rubbish.
pub inline fn Level.block(self, x: Int, y: Int, columns: Size) -> [u8] {
  @canvas.bytes[@canvas.start_of(x, y)..][
    ..(patch_side - 1) * @canvas.stride() + columns * channels
  ]
}

// Returns the distances from the patches that start at (x, y) to those that start at (u, v), in the
// first `patches_in_block` lanes.
pub inline fn Level.distances(self, x: Int, y: Int, u: Int, v: Int) -> [i32; 16] {
  (first, second, stride) = (@block(x, y, 16), @block(u, v, 16), @canvas.stride())
  var sums = [i32(0); 16]
  for down in 0..patch_side {
    (a, b) = (first[down * stride..][..64], second[down * stride..][..64])
    var d = [u8(0); 64]
    for k in 0..64 { d[k] = difference(a[k], b[k]) }
    for k in 0..16 {
      sums[k] +%= i32(d[4 * k]) * i32(d[4 * k])
        + i32(d[4 * k + 1]) * i32(d[4 * k + 1])
        + i32(d[4 * k + 2]) * i32(d[4 * k + 2])
        + i32(d[4 * k + 3]) * i32(d[4 * k + 3])
    }
  }

  var twos = [i32(0); 16], fours = [i32(0); 16], eights = [i32(0); 16]
  for k in 0..16 { twos[k] = sums[k] +% sums[(k + 1) % 16] }
  for k in 0..16 { fours[k] = twos[k] +% twos[(k + 2) % 16] }
  for k in 0..16 { eights[k] = fours[k] +% fours[(k + 4) % 16] }
  eights
}

// Returns the sum of each channel over each of the 8 patches that start at (x, y). Sums of up to 64
// bytes fit in 16 bits, so nothing wraps.
pub inline fn Level.patch_sums(self, x: Int, y: Int) -> [u16; patch_row_size] {
  (block, stride) = (@block(x, y, 16), @canvas.stride())
  var columns = [u16(0); 64]
  for down in 0..patch_side {
    row = block[down * stride..][..64]
    for k in 0..64 { columns[k] +%= u16(row[k]) }
  }

  var twos = [u16(0); 64], fours = [u16(0); 64], eights = [u16(0); patch_row_size]
  for k in 0..64 { twos[k] = columns[k] +% columns[(k + channels) % 64] }
  for k in 0..64 { fours[k] = twos[k] +% twos[(k + 2 * channels) % 64] }
  for k in 0..patch_row_size { eights[k] = fours[k] +% fours[k + 4 * channels] }
  eights
}
