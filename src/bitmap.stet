// Grids of bits, which are worked on 64 at a time.
import masks
import parallel
import ./picture { Side }

pub const word_size = 64

// Each row starts a new word, whose lowest bit is its first. Bits beyond a row's end are clear.
pub data Bitmap { width: Side, height: Side, words: List<u64> }
  where words.size == height * words_for(width)

pub fn words_for(width: Side) -> Side { (width + word_size - 1) / word_size }

pub fn Bitmap.blank(width: Side, height: Side) -> Bitmap {
  Bitmap { width, height, words: List.filled(words_for(width) * height, u64(0)) }
}

// Makes a bitmap from the words that `word_at` gives for each column of words and each row.
pub inline fn bitmap_of(width: Side, height: Side, word_at: pure fn(Int, Int) -> u64) -> Bitmap {
  claim result.width == width and result.height == height
  claim every y in 0..height {
    every column in 0..words_for(width) {
      result.word_at(column, y) == trimmed(word_at(column, y), column, width)
    }
  }

  claim result.is_trimmed()

  stride = words_for(width)
  words = parallel.filled_by(height * stride, i => {
    trimmed(word_at(i % stride, i / stride), i % stride, width)
  })

  made = Bitmap { width, height, words }
  prove every y in 0..height {
    every column in 0..stride {
      made.word_at(column, y) == trimmed(word_at(column, y), column, width)
    }
  } by {
    index_splits(y, column, stride)
    scaling_keeps_order(y, height, stride)
  }

  made
}

// A word without the bits that would be beyond the end of a row.
inline fn trimmed(word: u64, column: Int, width: Side) -> u64 {
  require 0 <= column < words_for(width)
  claim every k in 0..64 {
    has_bit(result, k) == (has_bit(word, k) and 64 * column + k < width)
  }

  word & low_bits(width - column * word_size)
}

pub inline fn Bitmap.stride(self) -> Side { words_for(@width) }

// What claims call `word`.
pub spec fn Bitmap.word_at(self, column: Int, y: Int) -> u64 {
  opaque

  claim result == 0 or (0 <= column < @stride() and 0 <= y < @height)

  if not (0 <= column < @stride() and 0 <= y < @height) { return 0 }
  @words.get(y * @stride() + column) else 0
}

// Whether (x, y) is inside the bitmap, and its bit is set.
pub spec fn Bitmap.has(self, x: Int, y: Int) -> Bool {
  0 <= x < @width and 0 <= y < @height and has_bit(@word_at(x / 64, y), x % 64)
}

// Whether (x, y) is inside the bitmap, and its bit is clear.
pub spec fn Bitmap.lacks(self, x: Int, y: Int) -> Bool {
  0 <= x < @width and 0 <= y < @height and not @has(x, y)
}

// Like `has`, for the place that has `index` others before it in reading order.
pub spec fn Bitmap.has_nth(self, index: Int) -> Bool {
  opaque
  index >= 0 and @has(index % @width, index / @width)
}

pub proof fn nth_is_at(bits: Bitmap, index: Int, x: Int, y: Int) {
  require 0 <= x < bits.width, 0 <= y, index == y * bits.width + x
  claim bits.has_nth(index) == bits.has(x, y)
}

// Whether the bits beyond the end of each row are clear.
pub spec fn Bitmap.is_trimmed(self) -> Bool {
  opaque
  every y in 0..@height {
    every k in @width - 64 * (@stride() - 1)..64 { not has_bit(@word_at(@stride() - 1, y), k) }
  }
}

pub proof fn word_has(bits: Bitmap, column: Int, y: Int) {
  require bits.is_trimmed()
  claim every k in 0..64 {
    has_bit(bits.word_at(column, y), k) == bits.has(64 * column + k, y)
  }
}

// Whether the square of 8 by 8 with this top left is wholly inside the bitmap, with no bit set.
pub spec fn Bitmap.is_clear_patch(self, left: Int, top: Int) -> Bool {
  0 <= left <= @width - 8 and 0 <= top <= @height - 8 and every y in top..top + 8 {
    every x in left..left + 8 { not @has(x, y) }
  }
}

pub spec fn Bitmap.has_clear_patch(self) -> Bool {
  any y in 0..@height {
    any x in 0..@width { @is_clear_patch(x, y) }
  }
}

pub inline fn Bitmap.row(self, y: Int) -> [u64] { @words[y * @stride()..][..@stride()] }

// Any word may be asked for, and those outside the bitmap are clear.
pub inline fn Bitmap.word(self, column: Int, y: Int) -> u64 {
  claim result == @word_at(column, y)

  if 0 <= column < @stride() and 0 <= y < @height { @words[y * @stride() + column] } else { 0 }
}

pub inline fn Bitmap.contains(self, x: Int, y: Int) -> Bool { 0 <= x < @width and 0 <= y < @height }

pub inline fn Bitmap.at(self, x: Int, y: Int) -> Bool {
  require @contains(x, y)
  claim result == @has(x, y)

  is_bit_set(@words[y * @stride() + x / word_size], x % word_size)
}

pub spec fn Bitmap.has_any(self) -> Bool {
  any y in 0..@height {
    any x in 0..@width { @has(x, y) }
  }
}

pub fn Bitmap.is_blank(self) -> Bool {
  proved require @is_trimmed()
  claim result != @has_any()

  for y in 0..@height {
    for column in 0..@stride() {
      invariant every x in 0..64 * column { not @has(x, y) }

      word = @word(column, y)
      if word != 0 {
        prove @has(64 * column + masks.first_set_bit(word), y)
        return false
      }
    }
  }

  true
}

pub fn Bitmap.union(self, other: Bitmap) -> Bitmap {
  require other.width == @width, other.height == @height
  claim result.is_trimmed() and result.includes(self) and result.includes(other)
  claim every y in 0..@height {
    every x in 0..@width { result.has(x, y) == (@has(x, y) or other.has(x, y)) }
  }

  bitmap_of(@width, @height, (column, y) => @word(column, y) | other.word(column, y))
}

// Whether this is the size of `part`, and has a bit wherever that has.
pub spec fn Bitmap.includes(self, part: Bitmap) -> Bool {
  @width == part.width and @height == part.height and every y in 0..@height {
    every x in 0..@width { @has(x, y) or not part.has(x, y) }
  }
}

pub simd fn Bitmap.count(self) -> Int { @words.sum(word => word.count_ones()) }

// Calls `f` with the start and the end of each run of set bits in a row, from left to right.
pub inline fn Bitmap.each_run(self, y: Int, f: fn(Int, Int)) {
  var start = 0, is_inside = false
  for column, word in @row(y) {
    each_bit(word ^ ((word <<% 1) | u64(Int(is_inside))), bit => {
      x = column * word_size + bit
      if is_inside { f(start, x) }
      (start, is_inside) = (x, not is_inside)
    })
  }

  if is_inside { f(start, @width) }
}

// For each bit of a word, whether a set bit shares a side with it.
pub inline fn Bitmap.beside(self, column: Int, y: Int) -> u64 {
  here = @word(column, y)
  (left, right) = (@word(column - 1, y), @word(column + 1, y))
  sideways = straddling(left, here, word_size - 1) | straddling(here, right, 1)
  (sideways | @word(column, y - 1) | @word(column, y + 1)) & low_bits(@width - column * word_size)
}

// Returns a bitmap of half the size, in which a bit is set if any of the four that it stands for
// is.
pub fn Bitmap.halved(self) -> Bitmap {
  claim result.is_trimmed() and result.covers(self)

  half = bitmap_of(@width.ceil_div(2), @height.ceil_div(2), (column, y) => @halved_word(column, y))

  half
}

// Whether this is half the size of `whole`, and has a bit wherever that has any.
pub spec fn Bitmap.covers(self, whole: Bitmap) -> Bool {
  opaque
  @width == whole.width.ceil_div(2)
    and @height == whole.height.ceil_div(2)
    and every y in 0..whole.height {
      every x in 0..whole.width {
        if whole.has(x, y) { @has(x / 2, y / 2) }
      }
    }
}

inline fn Bitmap.halved_word(self, column: Size, y: Size) -> u64 {
  claim every v in 2 * y..2 * y + 2 {
    every x in 128 * column..128 * column + 128 {
      if has_bit(@word_at(x / 64, v), x % 64) { has_bit(result, x / 2 % 64) }
    }
  }

  left = @word(2 * column, 2 * y) | @word(2 * column, 2 * y + 1)
  right = @word(2 * column + 1, 2 * y) | @word(2 * column + 1, 2 * y + 1)
  both = pairs(left) | (pairs(right) << 32)
  prove every k in 0..64 {
    (has_bit(both, k / 2) or not has_bit(left, k))
      and (has_bit(both, 32 + k / 2) or not has_bit(right, k))
  } by bits

  both
}

// Bit k of the result is set if bit 2k or bit 2k + 1 is.
fn pairs(word: u64) -> u64 {
  var bits = (word | (word >> 1)) & 0x5555_5555_5555_5555
  bits = (bits | (bits >> 1)) & 0x3333_3333_3333_3333
  bits = (bits | (bits >> 2)) & 0x0f0f_0f0f_0f0f_0f0f
  bits = (bits | (bits >> 4)) & 0x00ff_00ff_00ff_00ff
  bits = (bits | (bits >> 8)) & 0x0000_ffff_0000_ffff
  (bits | (bits >> 16)) & 0xffff_ffff
}

// For each bit of a word, whether any bit is set in the square of 8 by 8 that has it at its top
// left.
pub inline fn Bitmap.any_in_square(self, column: Int, y: Int) -> u64 {
  claim every k in 0..64 {
    if 0 <= column and 64 * column + k <= @width - 8 and 0 <= y <= @height - 8 {
      has_bit(result, k) != @is_clear_patch(64 * column + k, y)
    }
  }

  (bits, next) = @fold_down(column, y, (a, b) => a | b)
  prove if 0 <= column < @stride() and 0 <= y <= @height - 8 {
    bits == @any_below(column, y) and next == @any_below(column + 1, y)
  }

  squares = any_across(bits, next)
  prove every k in 0..64 {
    if 0 <= column and 64 * column + k <= @width - 8 and 0 <= y <= @height - 8 {
      has_bit(squares, k) != @is_clear_patch(64 * column + k, y)
    }
  } by {
    clear_patch_in_words(self, column, k, y)
  }

  squares
}

// The same, for whether all of them are.
pub inline fn Bitmap.all_in_square(self, column: Int, y: Int) -> u64 {
  (bits, next) = @fold_down(column, y, (a, b) => a & b)
  fold_across(bits, next, (a, b) => a & b)
}

// Joins 8 rows of this column of words, and of the next.
inline fn Bitmap.fold_down(self, column: Int, y: Int, join: fn(u64, u64) -> u64) -> (u64, u64) {
  stride = @stride()
  (start, has_next) = (y * stride + column, column + 1 < stride)
  var bits = @words[start], next = @words[start + Int(has_next)]
  for down in 1..8 {
    bits = join(bits, @words[start + down * stride])
    next = join(next, @words[start + down * stride + Int(has_next)])
  }

  (bits, if has_next { next } else { 0 })
}

// Joins each bit of `word` with the 7 after it, which may be in the word that follows.
inline fn fold_across(word: u64, following: u64, join: fn(u64, u64) -> u64) -> u64 {
  var bits = word, next = following
  for shift in [1, 2, 4] {
    bits = join(bits, straddling(bits, next, shift))
    next = join(next, next >> shift)
  }

  bits
}

inline fn any_across(word: u64, next: u64) -> u64 {
  claim every k in 0..64 { has_bit(result, k) != is_clear_byte(word, next, k) } by bits

  fold_across(word, next, (a, b) => a | b)
}

spec fn is_clear_byte(word: u64, next: u64, k: Int) -> Bool {
  every j in 0..8 { not has_bit(word, k + j) and not has_bit(next, k + j - 64) }
}

spec fn Bitmap.any_below(self, column: Int, y: Int) -> u64 {
  opaque

  claim every k in 0..64 {
    has_bit(result, k) != every v in y..y + 8 { not has_bit(@word_at(column, v), k) }
  }

  @word_at(column, y)
    | @word_at(column, y + 1)
    | @word_at(column, y + 2)
    | @word_at(column, y + 3)
    | @word_at(column, y + 4)
    | @word_at(column, y + 5)
    | @word_at(column, y + 6)
    | @word_at(column, y + 7)
}

proof fn clear_patch_in_words(bits: Bitmap, column: Int, k: Int, y: Int) {
  require 0 <= column, 0 <= k < 64, 64 * column + k <= bits.width - 8, 0 <= y <= bits.height - 8

  spec word = bits.any_below(column, y)
  spec next = bits.any_below(column + 1, y)
  claim bits.is_clear_patch(64 * column + k, y) == is_clear_byte(word, next, k)

  prove every j in 0..8 {
    (has_bit(word, k + j) or has_bit(next, k + j - 64))
      != every v in y..y + 8 { not bits.has(64 * column + k + j, v) }
  }
}

// Numbers a bitmap's set bits in reading order, so that a list can have an item for each.
pub type Numbered {
  pub readonly bits: Bitmap,
  pub readonly firsts: List<Size>,  // The number that each word starts at, and then the count.
}
  claim @bits.is_trimmed() and @firsts.size == @bits.words.size + 1 and @firsts[0] == 0
  claim counts_up(@firsts, @bits.words)

pub spec fn counts_up(firsts: [Size], words: [u64]) -> Bool {
  opaque
  firsts.size > words.size
    and every i, word in words { firsts[i + 1] == firsts[i] + ones_below(word, 64) }
}

// How many set bits come before (x, y), which may be just past the last column or the last row.
pub spec fn Numbered.rank(self, x: Int, y: Int) -> Int {
  opaque
  i = y * @bits.stride() + x / 64
  (@firsts.get(i) else 0) + ones_below(@bits.words.get(i) else 0, x % 64)
}

pub simd fn Numbered.new(take bits: Bitmap) -> Numbered {
  proved require bits.is_trimmed()
  claim result.bits == bits

  var firsts = List.filled(bits.words.size + 1, Size(0)), count: Size = 0
  for i, word in bits.words {
    invariant firsts[0] == 0 and firsts[i] == count
    invariant every j in 0..i { firsts[j + 1] == firsts[j] + ones_below(bits.words[j], 64) }

    count += word.count_ones()
    firsts[i + 1] = count
  }

  Numbered { bits, firsts }
}

pub inline fn Numbered.count(self) -> Size {
  claim result == @rank(0, @bits.height) and @rank(0, 0) == 0

  @firsts[@bits.words.size]
}

// How many set bits are above row `y`. Any row may be asked for.
pub inline fn Numbered.before_row(self, y: Int) -> Size {
  claim result == @rank(0, y.clamp(0, @bits.height))

  @firsts[y.clamp(0, @bits.height) * @bits.stride()]
}

// How many set bits come before (x, y), which is that one's number if it's set.
pub inline fn Numbered.number(self, x: Int, y: Int) -> Size {
  require @bits.contains(x, y)
  claim result == @rank(x, y)

  i = y * @bits.stride() + x / word_size
  @firsts[i] + count_below(@bits.words[i], x % word_size)
}

// Makes a list with an item for each set bit, on all cores. `f` is given a row and its items.
pub inline fn Numbered.list_by_rows<T: Plain>(
  self,
  blank: T,
  f: pure fn(Int, edit [T]),
) -> List<T> {
  bounds = @part_bounds()
  var items = List.filled(@count(), blank)
  parallel.parts(edit items, bounds, (k, edit part) => {
    for y in k * rows_in_part..min((k + 1) * rows_in_part, @bits.height) {
      f(y, edit part[@before_row(y) - bounds[k]..@before_row(y + 1) - bounds[k]])
    }
  })

  items
}

// One core takes this many rows at a time.
pub const rows_in_part = 16

// The number that each part starts at, and then the count.
pub fn Numbered.part_bounds(self) -> List<Int> {
  claim result.size == @bits.height.ceil_div(rows_in_part) + 1
  claim every k, bound in result { bound == @rank(0, min(k * rows_in_part, @bits.height)) }

  var bounds = List<Int>()
  for k in 0..@bits.height.ceil_div(rows_in_part) + 1 { bounds.push(@before_row(k * rows_in_part)) }
  bounds
}

// The index of the word that has the bit with this number.
pub fn Numbered.word_with(self, number: Size) -> Int {
  @firsts.partition_point(first => first <= number) - 1
}

pub inline fn is_bit_set(word: u64, bit: Int) -> Bool { (word >> bit) & 1 == 1 }

// The 64 bits that start at bit `start` of `word`, and run on into `next`.
pub inline fn straddling(word: u64, next: u64, start: Int) -> u64 {
  require 0 <= start < word_size
  claim every k in 0..64 {
    has_bit(result, k) == (has_bit(word, start + k) or has_bit(next, start + k - 64))
  } by bits

  // `next` moves up by 64 - `start`. That takes two shifts, since one can't be by all 64.
  (word >> start) | (next <<% 1 <<% (word_size - 1 - start))
}

pub inline fn low_bits(count: Int) -> u64 {
  claim every k in 0..64 { has_bit(result, k) == (k < count) }

  if count >= word_size { u64.max_value() } else { (u64(1) << count) - 1 }
}

// How many of a word's lowest `count` bits are set.
pub spec fn ones_below(word: u64, count: Int) -> Int {
  opaque

  claim 0 <= result <= 64
  claim if count <= 0 { result == 0 }
  claim if count >= 64 { result == word.count_ones() }

  if count <= 0 { return 0 }
  if count >= 64 { word.count_ones() } else { (word & ((u64(1) << count) - 1)).count_ones() }
}

pub inline fn count_below(word: u64, bit: Int) -> Int {
  claim result == ones_below(word, bit)

  (word & ((u64(1) << bit) - 1)).count_ones()
}

pub inline fn each_bit(word: u64, f: fn(Int)) {
  var rest = word
  while rest != 0 {
    invariant every k in 0..64 { has_bit(word, k) or not has_bit(rest, k) }

    f(masks.first_set_bit(rest))
    rest = masks.clear_first_set_bit(rest)
  }
}

pub inline fn with_bit(word: u64, bit: Int) -> u64 {
  require 0 <= bit < word_size
  claim every k in 0..64 { has_bit(result, k) == (has_bit(word, k) or k == bit) }

  word | (u64(1) << bit)
}

// Clears a word's lowest or highest set bit, and returns where that was.
pub inline fn take_bit(edit word: u64, is_lowest: Bool) -> Int {
  require word != 0
  claim has_bit(old word, result)
  claim every k in 0..64 { has_bit(word, k) == (has_bit(old word, k) and k != result) }

  bit = if is_lowest { word.trailing_zeros() } else { word.bit_width() - 1 }
  word ^= u64(1) << bit
  bit
}

// Clears a word's lowest or highest run of set bits. Returns where that started, and its length.
pub inline fn take_run(edit word: u64, is_lowest: Bool) -> (Int, Int) {
  require word != 0
  claim is_run(old word, result.0, result.1) and word < old word
  claim every k in 0..64 {
    has_bit(word, k) == (has_bit(old word, k) and not 0 <= k - result.0 < result.1)
  }

  (start, length) = if is_lowest { lowest_run(word) } else { highest_run(word) }
  run = low_bits(length) <<% start
  prove every k in 0..64 { has_bit(run, k) == (0 <= k - start < length) } by bits
  prove has_bit(word & run, start) and word & ~run < word
  word &= ~run
  (start, length)
}

// Whether a word has `length` set bits in a row, from `start` on.
pub spec fn is_run(word: u64, start: Int, length: Int) -> Bool {
  0 <= start and 1 <= length <= 64 - start and every k in 0..64 {
    if 0 <= k - start < length { has_bit(word, k) }
  }
}

// The lowest run of set bits in a word that has any: where it starts, and its length.
pub inline fn lowest_run(word: u64) -> (Int, Int) {
  claim if word != 0 { is_run(word, result.0, result.1) } by bits

  start = word.trailing_zeros()
  (start, (~(word >> start)).trailing_zeros())
}

pub inline fn highest_run(word: u64) -> (Int, Int) {
  claim if word != 0 { is_run(word, result.0, result.1) } by bits

  length = (~(word <<% word.leading_zeros())).leading_zeros()
  (word.bit_width() - length, length)
}
