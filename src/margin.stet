// Widens the gap by a margin round the paint.
import ./bitmap { Bitmap, bitmap_of, word_size }
import ./canvas { Canvas }

// How far the margin reaches from a painted pixel, both across and up and down.
pub type Margin = Int where 0 <= it <= 100

// Takes a canvas whose gap is just the paint, and returns the wider gap that it then has.
pub fn widen(edit canvas: Canvas, take paint: Bitmap, margin: Margin, keep: Bitmap?) -> Bitmap {
  proved require paint.is_trimmed()

  if margin == 0 { return paint }

  gap = widened(paint, margin, keep)
  canvas.erase(gap)
  gap
}

// Returns the gap: the paint, and whatever is within `margin` pixels of it and isn't kept.
fn widened(paint: Bitmap, margin: Margin, keep: Bitmap?) -> Bitmap {
  near = grown(paint, margin)
  marks = keep else return near
  bitmap_of(paint.width, paint.height, (column, y) => {
    paint.word(column, y) | (near.word(column, y) & ~marks.word(column, y))
  })
}

// Each step about doubles the reach, so the widest margin takes only seven. A longer step would
// skip pixels beside the picture's edges.
fn grown(paint: Bitmap, margin: Margin) -> Bitmap {
  var near = paint, reach = 0
  while reach < margin {
    step = min(reach + 1, margin - reach)
    near = spread_down(spread_across(near, step), step)
    reach += step
  }

  near
}

type Step = Int where 1 <= it < word_size

// Also sets the bits that are exactly `step` to the left or the right of a set one.
fn spread_across(bits: Bitmap, step: Step) -> Bitmap {
  bitmap_of(bits.width, bits.height, (column, y) => {
    (left, here, right) = (bits.word(column - 1, y), bits.word(column, y), bits.word(column + 1, y))
    straddling(left, here, word_size - step) | here | straddling(here, right, step)
  })
}

// The same, for those above and below.
fn spread_down(bits: Bitmap, step: Step) -> Bitmap {
  bitmap_of(bits.width, bits.height, (column, y) => {
    bits.word(column, y - step) | bits.word(column, y) | bits.word(column, y + step)
  })
}

// The 64 bits that start at bit `start` of `word`, and run on into `next`.
inline fn straddling(word: u64, next: u64, start: Step) -> u64 {
  (word >> start) | (next <<% (word_size - start))
}
