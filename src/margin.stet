// Adds a margin round the paint, which together make the gap.
import ./bitmap { Bitmap, bitmap_of, straddling, word_size }
import ./canvas { Canvas, keeps_colors }
import ./rules { Given }

// How far the margin reaches from a painted pixel, both across and up and down.
pub type Margin = Int where 0 <= it <= 100

// Whether `gap` is just the paint, and whatever is within `margin` pixels of it and isn't marked.
pub spec fn is_widened(gap: Bitmap, paint: Bitmap, margin: Int, keep: Bitmap?) -> Bool {
  opaque
  gap.width == paint.width and gap.height == paint.height and every y in 0..gap.height {
    every x in 0..gap.width {
      gap.has(x, y)
        == (paint.has(x, y) or (is_near(paint, x, y, margin, margin) and not is_marked(keep, x, y)))
    }
  }
}

pub spec fn is_marked(keep: Bitmap?, x: Int, y: Int) -> Bool {
  keep is some(marks) and marks.has(x, y)
}

// Whether some paint is at most `across` to either side of (x, y), and `down` above or below it.
pub spec fn is_near(paint: Bitmap, x: Int, y: Int, across: Int, down: Int) -> Bool {
  opaque
  any v in y - down..y + down + 1 {
    any u in x - across..x + across + 1 { paint.has(u, v) }
  }
}

// Whether `near` has just those pixels.
spec fn reaches(near: Bitmap, paint: Bitmap, across: Int, down: Int) -> Bool {
  near.width == paint.width and near.height == paint.height and every y in 0..near.height {
    every x in 0..near.width { near.has(x, y) == is_near(paint, x, y, across, down) }
  }
}

// Returns the gap. The canvas comes with just the paint hidden, and is left with the gap hidden.
pub fn widen(edit canvas: Canvas, take paint: Bitmap, margin: Margin, keep: Bitmap?) -> Bitmap {
  require if keep is some(marks) { marks.width == paint.width } else { true }
  proved require paint.is_trimmed()
  claim result.is_trimmed() and is_widened(result, paint, margin, keep)
  claim canvas.width == old canvas.width and canvas.height == old canvas.height
  claim keeps_colors(result, old canvas.bytes, canvas.bytes)

  // So what was true of the loaded files is still true of them with this margin.
  claim every given: Given {
    if given.margin == margin
        and given.keep == keep
        and Given { ..given, margin: 0, keep: none }.is_in(old canvas, paint) {
      given.is_in(canvas, result)
    }
  } by {
    rules.widening_is_given(given, old canvas, paint, canvas, result)
  }

  if margin == 0 { return paint }

  gap = widened(paint, margin, keep)
  canvas.erase(gap)
  gap
}

// Returns the gap: the paint, and whatever is within `margin` pixels of it and isn't kept.
fn widened(paint: Bitmap, margin: Margin, keep: Bitmap?) -> Bitmap {
  require if keep is some(marks) { marks.width == paint.width } else { true }
  proved require paint.is_trimmed()
  claim result.is_trimmed() and is_widened(result, paint, margin, keep)

  near = grown(paint, margin)
  marks = keep else return near
  bitmap_of(paint.width, paint.height, (column, y) => {
    paint.word(column, y) | (near.word(column, y) & ~marks.word(column, y))
  })
}

// Each step about doubles the reach, so the widest margin takes only seven. A longer step would
// skip pixels beside the picture's edges.
fn grown(paint: Bitmap, margin: Margin) -> Bitmap {
  proved require paint.is_trimmed()
  claim result.is_trimmed() and reaches(result, paint, margin, margin)

  var near = paint, reach = 0
  while reach < margin {
    // `near` has just the pixels that are within `reach` of the paint.
    invariant 0 <= reach <= margin and near.is_trimmed() and reaches(near, paint, reach, reach)

    step = min(reach + 1, margin - reach)
    wide = spread_across(near, step)
    proof reaches_across(wide, near, paint, reach, step)
    near = spread_down(wide, step)
    proof reaches_down(near, wide, paint, reach, step)
    reach += step
  }

  near
}

type Step = Int where 1 <= it < word_size

// Also sets the bits that are exactly `step` to the left or the right of a set one.
fn spread_across(bits: Bitmap, step: Step) -> Bitmap {
  proved require bits.is_trimmed()
  claim result.is_trimmed() and is_spread(result, bits, step, 0)

  bitmap_of(bits.width, bits.height, (column, y) => {
    spread_word(bits.word(column - 1, y), bits.word(column, y), bits.word(column + 1, y), step)
  })
}

// One word of that, given the words on either side. Without this claim, the proof of the whole
// needs a long search.
inline fn spread_word(left: u64, here: u64, right: u64, step: Step) -> u64 {
  claim every k in 0..64 {
    from_left = has_bit(left, k - step + 64) or has_bit(here, k - step)
    from_right = has_bit(here, k + step) or has_bit(right, k + step - 64)
    has_bit(result, k) == (from_left or has_bit(here, k) or from_right)
  }

  straddling(left, here, word_size - step) | here | straddling(here, right, step)
}

// Also sets the bits that are exactly `step` above or below a set one.
fn spread_down(bits: Bitmap, step: Step) -> Bitmap {
  claim result.is_trimmed() and is_spread(result, bits, 0, step)

  bitmap_of(bits.width, bits.height, (column, y) => {
    bits.word(column, y - step) | bits.word(column, y) | bits.word(column, y + step)
  })
}

// Whether `spread` has just the bits of `bits`, and those that are (dx, dy) from one, either way.
spec fn is_spread(spread: Bitmap, bits: Bitmap, dx: Int, dy: Int) -> Bool {
  spread.width == bits.width and spread.height == bits.height and every y in 0..bits.height {
    every x in 0..bits.width {
      spread.has(x, y) == (bits.has(x - dx, y - dy) or bits.has(x, y) or bits.has(x + dx, y + dy))
    }
  }
}

proof fn reaches_across(wide: Bitmap, near: Bitmap, paint: Bitmap, reach: Int, step: Int) {
  require 1 <= step <= reach + 1, reaches(near, paint, reach, reach), is_spread(wide, near, step, 0)
  claim reaches(wide, paint, reach + step, reach)
}

proof fn reaches_down(near: Bitmap, wide: Bitmap, paint: Bitmap, reach: Int, step: Int) {
  require 1 <= step <= reach + 1
  require reaches(wide, paint, reach + step, reach), is_spread(near, wide, 0, step)
  claim reaches(near, paint, reach + step, reach + step)
}
