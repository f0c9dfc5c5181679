// Lemmas on counting bits, which tie a place in a bitmap to its number. Nothing here is compiled.
import masks
import ./bitmap { Numbered, ones_below }

pub proof fn one_more_bit(word: u64, k: Int) {
  require 0 <= k < 64
  claim ones_below(word, k + 1) == ones_below(word, k) + Int(has_bit(word, k)) by bits
}

// If the bits from `start` up to `end` are all `is_set`, they're easy to count.
pub proof fn like_bits(word: u64, start: Int, end: Int, is_set: Bool) {
  require 0 <= start <= end <= 64, every k in start..end { has_bit(word, k) == is_set }
  decreases end
  claim ones_below(word, end) == ones_below(word, start) + if is_set { end - start } else { 0 }

  if start < end {
    like_bits(word, start, end - 1, is_set)
    one_more_bit(word, end - 1)
  }
}

// A place's rank is that of its word, and then the bits below it.
pub proof fn rank_in_word(set: Numbered, column: Int, y: Int) {
  require 0 <= column < set.bits.stride(), 0 <= y < set.bits.height
  claim set.firsts.get(y * set.bits.stride() + column) == set.rank(64 * column, y)
  claim every k in 0..=64 {
    set.rank(64 * column + k, y)
      == set.rank(64 * column, y) + ones_below(set.bits.word_at(column, y), k)
  }
}

pub proof fn ranks_in_run(set: Numbered, column: Int, y: Int, bit: Int, length: Int) {
  require 0 <= column < set.bits.stride(), 0 <= y < set.bits.height
  require bitmap.is_run(set.bits.word_at(column, y), bit, length)

  spec start = 64 * column + bit
  claim every x in start..start + length {
    set.bits.has(x, y) and set.rank(x, y) == set.rank(start, y) + x - start
  } by {
    like_bits(set.bits.word_at(column, y), bit, x - 64 * column, true)
  }

  bitmap.word_has(set.bits, column, y)
}

pub proof fn next_rank(set: Numbered, x: Int, y: Int) {
  require 0 <= x < 64 * set.bits.stride(), 0 <= y < set.bits.height
  claim set.rank(x + 1, y) == set.rank(x, y) + Int(set.bits.has(x, y))

  rank_in_word(set, x / 64, y)
  one_more_bit(set.bits.word_at(x / 64, y), x % 64)
}

// `window` has the bits of a row from `left` on, for at least `count` of them.
pub proof fn ranks_in_window(set: Numbered, left: Int, y: Int, window: u64, count: Int) {
  require 0 <= count <= 64, left + count <= set.bits.width, 0 <= y < set.bits.height
  require every k in 0..count { has_bit(window, k) == set.bits.has(left + k, y) }
  decreases count
  claim set.rank(max(left + count, 0), y) == set.rank(max(left, 0), y) + ones_below(window, count)

  if count > 0 {
    ranks_in_window(set, left, y, window, count - 1)
    one_more_bit(window, count - 1)
    if left + count > 0 { next_rank(set, left + count - 1, y) }
  }
}

// From one place in a row to another, the rank goes up by one for each set bit.
pub proof fn ranks_in_row(set: Numbered, start: Int, end: Int, y: Int) {
  require 0 <= start <= end <= 64 * set.bits.stride(), 0 <= y < set.bits.height
  decreases end

  spec count = set.rank(end, y) - set.rank(start, y)
  claim 0 <= count <= end - start
  claim if every x in start..end { not set.bits.has(x, y) } { count == 0 }

  if start < end {
    ranks_in_row(set, start, end - 1, y)
    next_rank(set, end - 1, y)
  }
}

pub proof fn next_row(set: Numbered, y: Int) {
  require 0 <= y < set.bits.height
  claim set.rank(0, y + 1) == set.rank(set.bits.width, y) == set.rank(64 * set.bits.stride(), y)

  ranks_in_row(set, set.bits.width, 64 * set.bits.stride(), y)
}

pub proof fn ranks_of_rows(set: Numbered, top: Int, bottom: Int) {
  require 0 <= top <= bottom <= set.bits.height
  decreases bottom
  claim 0 <= set.rank(0, bottom) - set.rank(0, top) <= (bottom - top) * set.bits.width

  if top < bottom {
    ranks_of_rows(set, top, bottom - 1)
    next_row(set, bottom - 1)
    ranks_in_row(set, 0, set.bits.width, bottom - 1)
  }
}

pub proof fn ranks_in_order(set: Numbered, x: Int, y: Int, u: Int, v: Int) {
  require 0 <= x <= set.bits.width, 0 <= u <= set.bits.width
  require 0 <= y, v <= set.bits.height, y < v or (y == v and x <= u), v < set.bits.height or u == 0
  claim 0 <= set.rank(u, v) - set.rank(x, y) <= (v - y) * set.bits.width + u - x

  if y == v {
    if x < u { ranks_in_row(set, x, u, y) }
  } else {
    ranks_in_row(set, x, set.bits.width, y)
    next_row(set, y)
    ranks_of_rows(set, y + 1, v)
    if u > 0 { ranks_in_row(set, 0, u, v) }
  }
}

// Each set bit has a number of its own.
pub proof fn rank_is_own(set: Numbered, x: Int, y: Int) {
  require set.bits.has(x, y)
  claim 0 <= set.rank(x, y) < set.rank(0, set.bits.height)
  claim every v in 0..set.bits.height {
    every u in 0..set.bits.width {
      if set.bits.has(u, v) and set.rank(u, v) == set.rank(x, y) { u == x and v == y }
    }
  } by {
    next_rank(set, u, v)
    if v < y or (v == y and u < x) { ranks_in_order(set, u + 1, v, x, y) }
    if v > y or (v == y and u > x) { ranks_in_order(set, x + 1, y, u, v) }
  }

  ranks_in_order(set, x + 1, y, 0, set.bits.height)
}

// Whether `rest` is `word` without the lowest `count` of its set bits.
pub spec fn is_tail(word: u64, rest: u64, count: Int) -> Bool {
  opaque
  count == ones_below(word, masks.first_set_bit(rest)) and every k in 0..64 {
    has_bit(rest, k) == (has_bit(word, k) and k >= masks.first_set_bit(rest))
  }
}

pub proof fn first_tail(word: u64) { claim is_tail(word, word, 0) }

pub proof fn next_tail(word: u64, rest: u64, count: Int) {
  require is_tail(word, rest, count)

  spec bit = masks.first_set_bit(rest)
  spec shorter = masks.clear_first_set_bit(rest)
  claim count == ones_below(word, bit)
  claim if rest != 0 { has_bit(word, bit) and is_tail(word, shorter, count + 1) }

  unfold is_tail(word, rest, count)
  if rest != 0 {
    one_more_bit(word, bit)
    prove masks.first_set_bit(shorter) > bit
    like_bits(word, bit + 1, masks.first_set_bit(shorter), false)
  }
}

pub proof fn ones_grow(word: u64, start: Int, end: Int) {
  require 0 <= start <= end <= 64
  decreases end
  claim ones_below(word, start) <= ones_below(word, end)

  if start < end {
    ones_grow(word, start, end - 1)
    one_more_bit(word, end - 1)
  }
}

pub proof fn ones_and_zeros(word: u64, count: Int) {
  require 0 <= count <= 64
  decreases count
  claim ones_below(~word, count) == count - ones_below(word, count)

  if count > 0 {
    ones_and_zeros(word, count - 1)
    one_more_bit(word, count - 1)
    one_more_bit(~word, count - 1)
  }
}
