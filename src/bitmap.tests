import sim
import tasks
import ./picture { grid_of }
import ./samples { Wide, bits_of, streaks }

test "bits are numbered in reading order, and the runs cover just those" (width: Wide, seed: u8) {
  mask = streaks(width, 3, seed)
  numbered = Numbered(bits_of(mask))
  var count = 0, from_runs = List.filled(mask.cells.size, false)
  for y in 0..3 {
    expect numbered.before_row(y) == count
    numbered.bits.each_run(y, (start, end) => {
      expect start < end and (start == 0 or not mask.at(start - 1, y))
      from_runs[y * width..][start..end].fill(true)
    })

    for x, is_set in mask.row(y) {
      expect numbered.bits.at(x, y) == is_set and numbered.number(x, y) == count
      if is_set {
        expect numbered.word_with(count) == y * words_for(width) + x / 64
      }

      count += Int(is_set)
    }
  }

  expect from_runs == mask.cells
  expect numbered.count() == count and numbered.bits.count() == count
}

test "a run may end with the last bit of the last word" {
  var runs = List<(Int, Int)>()
  bits_of(grid_of(128, 1, (x, _) => x > 60)).each_run(0, (start, end) => runs.push((start, end)))
  expect runs == [(61, 128)]
}

test "halving keeps every set bit" (width: Wide, seed: u8) {
  mask = streaks(width, 3, seed)
  half = grid_of(width.ceil_div(2), 2, (x, y) => {
    [(0, 0), (1, 0), (0, 1), (1, 1)].any(((u, v)) => {
      mask.contains(2 * x + u, 2 * y + v) and mask.at(2 * x + u, 2 * y + v)
    })
  })

  expect bits_of(mask).halved() == bits_of(half)
}

test "a square sees one odd bit, even in the next word" {
  (odd_x, odd_y) = (each(0, 63, 64, 70, 71, 127), each(0, 7, 8))
  dot = bits_of(grid_of(128, 9, (x, y) => x == odd_x and y == odd_y))
  hole = bits_of(grid_of(128, 9, (x, y) => x != odd_x or y != odd_y))
  sees = bits_of(grid_of(121, 2, (x, y) => 0 <= odd_x - x < 8 and 0 <= odd_y - y < 8))
  expect bitmap_of(121, 2, (column, y) => dot.any_in_square(column, y)) == sees
  expect bitmap_of(121, 2, (column, y) => ~hole.all_in_square(column, y)) == sees
}

fn with_words(count: Size) -> Bitmap {
  Bitmap { width: 65, height: 2, words: List.filled(count, u64(1)) }
}

test "a bitmap can't be made with too few words for its size, or too many" {
  sim.allow_panics(1)
  expect with_words(4).count() == 4

  count = each(0, 3, 5)
  expect tasks.isolated(() => with_words(count).width) fails tasks.StopReport { .. }
}
