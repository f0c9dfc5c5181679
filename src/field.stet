// Every target keeps an offset to a source that looks like it.
import masks
import parallel
import random { Rng }
import ./bitmap { Numbered, ones_below, rows_in_part, word_size }
import ./level { Level, patch_side, source_is_clear }
import ./picture { Side }
import ./ranks

// A target at (x, y) looks like the source at (x + dx, y + dy).
pub data Offset { dx: i32, dy: i32 }

pub const no_offset = Offset { dx: 0, dy: 0 }

// An offset for each of a level's targets, by their numbers.
pub type Field = List<Offset>

// Whether `offset` leads to a source from the target that has this number.
pub spec fn fits(targets: Numbered, number: Int, offset: Offset) -> Bool {
  opaque
  every y in 0..targets.bits.height {
    every x in 0..targets.bits.width {
      if is_at(targets, number, x, y) { leads_to_source(targets, x, y, offset) }
    }
  }
}

// Whether the target that has this number is the one at (x, y).
pub spec fn is_at(targets: Numbered, number: Int, x: Int, y: Int) -> Bool {
  targets.bits.has(x, y) and targets.rank(x, y) == number
}

pub spec fn leads_to_source(targets: Numbered, x: Int, y: Int, offset: Offset) -> Bool {
  targets.bits.lacks(x + offset.dx, y + offset.dy)
}

// Whether every target's offset leads to a source.
pub spec fn is_sound(field: [Offset], targets: Numbered) -> Bool {
  field.size == targets.rank(0, targets.bits.height)
    and every number, offset in field { fits(targets, number, offset) }
}

pub proof fn fits_at(targets: Numbered, x: Int, y: Int, offset: Offset) {
  require targets.bits.has(x, y)
  claim 0 <= targets.rank(x, y) < targets.rank(0, targets.bits.height)
  claim fits(targets, targets.rank(x, y), offset) == leads_to_source(targets, x, y, offset)

  ranks.rank_is_own(targets, x, y)
}

// Gives each target a random source.
pub fn scattered(level: Level, edit rng: Rng) -> Field {
  require level.source_count() > 0
  claim is_sound(result, level.targets)

  picks = List.filled_by(level.targets.count(), _ => rng.below(level.source_count()))
  field_of(level.targets, (number, x, y) => offset_to_nth(level.targets, picks[number], x, y))
}

inline fn offset_to_nth(targets: Numbered, rank: Int, x: Int, y: Int) -> Offset {
  require 0 <= rank < targets.bits.width * targets.bits.height - targets.count()
  claim leads_to_source(targets, x, y, result)

  (u, v) = nth_source(targets, rank)
  Offset { dx: i32(u - x), dy: i32(v - y) }
}

// Returns the source that has `rank` others before it in reading order.
fn nth_source(targets: Numbered, rank: Int) -> (Int, Int) {
  require 0 <= rank < targets.bits.width * targets.bits.height - targets.count()
  claim targets.bits.lacks(result.0, result.1)

  (width, height) = (targets.bits.width, targets.bits.height)
  y = last_where(height, row => sources_before(targets, 0, row) <= rank)
  column = last_where(targets.bits.stride(), k => sources_before(targets, k, y) <= rank)
  word = targets.bits.word(column, y)
  skipped = rank - sources_before(targets, column, y)

  // The word has more sources than that, before the row ends.
  spec length = min(64, width - 64 * column)
  prove 0 <= skipped < ones_below(~word, length) by {
    ranks.next_row(targets, y)
    ranks.rank_in_word(targets, column, y)
    ranks.ones_and_zeros(word, length)
  }

  bit = nth_bit(~word, skipped)
  proof if bit >= length { ranks.ones_grow(~word, length, bit) }
  (column * word_size + bit, y)
}

inline fn sources_before(targets: Numbered, column: Int, y: Int) -> Int {
  require 0 <= column < targets.bits.stride(), 0 <= y < targets.bits.height
  claim result == y * targets.bits.width + 64 * column - targets.rank(64 * column, y)

  y * targets.bits.width + column * word_size - targets.firsts[y * targets.bits.stride() + column]
}

// The set bit that has `count` others below it, or 64 if there aren't that many.
inline fn nth_bit(word: u64, count: Int) -> Int {
  claim 0 <= result <= 64 and (result == 64 or has_bit(word, result))
  claim count < 0 or ones_below(word, result) <= count

  var rest = word, cleared = 0
  proof ranks.first_tail(word)
  while cleared < count and rest != 0 {
    proof ranks.next_tail(word, rest, cleared)
    (rest, cleared) = (masks.clear_first_set_bit(rest), cleared + 1)
  }

  masks.first_set_bit(rest)
}

// The last number below `count` that `holds`, which is true of 0 and of no number after a false
// one.
inline fn last_where(count: Side, holds: fn(Int) -> Bool) -> Int {
  claim 0 <= result < count
  claim result == 0 or holds(result)
  claim result + 1 == count or not holds(result + 1)

  var low = 0, high = Int(count)
  while high - low > 1 {
    invariant 0 <= low < high <= count
    invariant high == count or not holds(high)

    middle = (low + high) / 2
    if holds(middle) { low = middle } else { high = middle }
  }

  low
}

// Gives each target twice the offset of its parent, which is the patch at half the size that has
// the same center, or as near as the picture's edges allow.
pub fn enlarged(field: Field, half: Level, level: Level) -> Field {
  claim if half.hole.covers(level.hole) and is_sound(field, half.targets) {
    is_sound(result, level.targets)
  }

  field_of(level.targets, (_, x, y) => inherited(field, half, level, x, y))
}

inline fn inherited(field: Field, half: Level, level: Level, x: Int, y: Int) -> Offset {
  claim if half.hole.covers(level.hole)
      and is_sound(field, half.targets)
      and level.targets.bits.has(x, y) {
    leads_to_source(level.targets, x, y, result)
  }

  parents = half.targets
  left = (x / 2 - patch_side / 4).clamp(0, parents.bits.width - 1)
  top = (y / 2 - patch_side / 4).clamp(0, parents.bits.height - 1)
  parent = field[parents.number(left, top)]

  // A parent covers all of its child. So it's a target too, and the child's source lies inside the
  // parent's.
  proof if half.hole.covers(level.hole)
      and is_sound(field, half.targets)
      and level.targets.bits.has(x, y) {
    unfold half.hole.covers(level.hole)
    child_of_source(half, level, left, top, x, y)
    fits_at(parents, left, top, parent)
    child_of_source(
      half,
      level,
      left + parent.dx,
      top + parent.dy,
      x + 2 * parent.dx,
      y + 2 * parent.dy,
    )
  }

  Offset { dx: 2 * parent.dx, dy: 2 * parent.dy }
}

// A patch that lies under a source at half the size is a source, if it's inside the picture.
proof fn child_of_source(half: Level, level: Level, left: Int, top: Int, x: Int, y: Int) {
  require half.hole.covers(level.hole), 0 <= x - 2 * left <= 8, 0 <= y - 2 * top <= 8
  require x < level.targets.bits.width, y < level.targets.bits.height
  claim if half.targets.bits.lacks(left, top) { level.targets.bits.lacks(x, y) }

  source_is_clear(level, x, y)
}

// Lists what `f` returns for each target's number and place.
inline fn field_of(targets: Numbered, f: pure fn(Int, Int, Int) -> Offset) -> Field {
  spec is_fair = every y in 0..targets.bits.height {
    every x in 0..targets.bits.width {
      every number in 0..targets.rank(0, targets.bits.height) {
        if is_at(targets, number, x, y) and f(number, x, y) returns offset {
          leads_to_source(targets, x, y, offset)
        }
      }
    }
  }

  claim if is_fair { is_sound(result, targets) }

  bounds = targets.part_bounds()
  var field = List.filled(targets.count(), no_offset)
  parallel.parts(edit field, bounds, (k, edit part) => {
    invariant if is_fair {
      every number in 0..bounds[k] { fits(targets, number, field[number]) }
    }

    first = bounds[k]
    var next = 0
    for y in k * rows_in_part..min((k + 1) * rows_in_part, targets.bits.height) {
      invariant first + next == targets.rank(0, y)

      for column in 0..targets.bits.stride() {
        invariant first + next == targets.rank(64 * column, y)
        invariant 0 <= next <= part.size
          and if is_fair {
            every i in 0..next { fits(targets, first + i, part[i]) }
          } else {
            true
          }

        var rest = targets.bits.word(column, y)
        spec word = rest
        spec before = next
        proof {
          ranks.first_tail(word)
          ranks.rank_in_word(targets, column, y)
          bitmap.word_has(targets.bits, column, y)
        }

        while rest != 0 {
          invariant ranks.is_tail(word, rest, next - before)
          invariant 0 <= next <= part.size
            and if is_fair {
              every i in 0..next { fits(targets, first + i, part[i]) }
            } else {
              true
            }

          proof ranks.next_tail(word, rest, next - before)
          x = column * word_size + masks.first_set_bit(rest)
          prove is_at(targets, first + next, x, y)
          offset = f(first + next, x, y)
          proof fits_at(targets, x, y, offset)
          part[next] = offset
          (rest, next) = (masks.clear_first_set_bit(rest), next + 1)
        }
      }

      proof ranks.next_row(targets, y)
    }
  })

  field
}
