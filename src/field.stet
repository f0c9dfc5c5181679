// Every target keeps an offset to a source that looks like it.
import masks
import random { Rng }
import ./bitmap { Numbered, word_size }
import ./level { Level, patch_side }

// A target at (x, y) looks like the source at (x + dx, y + dy).
pub data Offset { dx: i32, dy: i32 }

pub const no_offset = Offset { dx: 0, dy: 0 }

// An offset for each of a level's targets, by their numbers.
pub type Field = List<Offset>

// Gives each target a random source.
pub fn scattered(level: Level, edit rng: Rng) -> Field {
  require level.source_count() > 0

  picks = List.filled_by(level.targets.count(), _ => rng.below(level.source_count()))
  field_of(level.targets, (number, x, y) => {
    (u, v) = nth_source(level.targets, picks[number])
    Offset { dx: i32(u - x), dy: i32(v - y) }
  })
}

// Returns the source that has `rank` others before it in reading order.
fn nth_source(targets: Numbered, rank: Int) -> (Int, Int) {
  y = last_where(targets.bits.height, row => sources_before(targets, 0, row) <= rank)
  column = last_where(targets.bits.stride(), k => sources_before(targets, k, y) <= rank)
  var sources = ~targets.bits.word(column, y)
  for _ in sources_before(targets, column, y)..rank { sources = masks.clear_first_set_bit(sources) }
  (column * word_size + masks.first_set_bit(sources), y)
}

inline fn sources_before(targets: Numbered, column: Int, y: Int) -> Int {
  y * targets.bits.width + column * word_size - targets.firsts[y * targets.bits.stride() + column]
}

// The last number below `count` that `holds`, which is true of 0 and of no number after a false
// one.
inline fn last_where(count: Int, holds: fn(Int) -> Bool) -> Int {
  var low = 0, span = count
  while span > 1 {
    half = span / 2
    low += half * Int(holds(low + half))
    span -= half
  }

  low
}

// Gives each target twice the offset of its parent, which is the patch at half the size that has
// the same center, or as near as the picture's edges allow. A parent covers all of its child. So
// it's a target too, and the child's source lies inside the parent's.
pub fn enlarged(field: Field, parents: Numbered, targets: Numbered) -> Field {
  field_of(targets, (_, x, y) => {
    parent = field[
      parents.number(
        (x / 2 - patch_side / 4).clamp(0, parents.bits.width - 1),
        (y / 2 - patch_side / 4).clamp(0, parents.bits.height - 1),
      )
    ]
    Offset { dx: 2 * parent.dx, dy: 2 * parent.dy }
  })
}

// Lists what `f` returns for each target's number and place.
inline fn field_of(targets: Numbered, f: pure fn(Int, Int, Int) -> Offset) -> Field {
  targets.list_by_rows(no_offset, (y, edit row) => {
    var next = 0
    first = targets.before_row(y)
    targets.bits.each_run(y, (start, end) => {
      for x in start..end {
        row[next] = f(first + next, x, y)
        next += 1
      }
    })
  })
}
