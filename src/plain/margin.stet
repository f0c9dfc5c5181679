// Adds a margin round the paint, which together make the gap.
import ../picture { Mask, grid_of }

// Returns the gap: the paint, and whatever is within `margin` pixels of it and isn't kept.
pub fn widened(paint: Mask, margin: Size, keep: Mask? = none) -> Mask {
  grid_of(paint.width, paint.height, (x, y) => {
    paint.at(x, y) or (keep?.at(x, y) != true and is_near(paint, x, y, margin))
  })
}

fn is_near(paint: Mask, x: Int, y: Int, margin: Size) -> Bool {
  for v in max(y - margin, 0)..min(y + margin + 1, paint.height) {
    for u in max(x - margin, 0)..min(x + margin + 1, paint.width) {
      if paint.at(u, v) { return true }
    }
  }

  false
}
