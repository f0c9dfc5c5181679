import random
import ./picture { Mask, Side, grid_of }
import ./plain/margin as plain
import ./samples { Wide, bits_of, streaks }

type Height = Int where 1 <= it <= 12

// Up to three painted pixels, since more would hide a slip in each other's margins.
fn specks(width: Side, height: Side, seed: Int) -> Mask {
  var rng = random.new(seed), mask = grid_of(width, height, (_, _) => false)
  for _ in 0..rng.below(4) { mask.cells[rng.below(width * height)] = true }
  mask
}

test "the gap is the plain version's, whoever is kept" (
  long: Wide,
  short: Height,
  is_upright: Bool,
  margin: Margin,
  has_keep: Bool,
  seed: u8,
) {
  (width, height): (Side, Side) = if is_upright { (short, long) } else { (long, short) }
  paint = specks(width, height, seed)
  keep: Mask? = if has_keep { streaks(width, height, seed) } else { none }
  expect widened(bits_of(paint), margin, keep.map(marks => bits_of(marks)))
    == bits_of(plain.widened(paint, margin, keep))
}

test "every margin reaches exactly as far as it should, from an edge or from the end of a word" {
  (at, margin) = (each(0, 1, 63, 64, 127, 229), each(0..=100))
  expect grown(bits_of(grid_of(230, 1, (x, _) => x == at)), margin)
    == bits_of(grid_of(230, 1, (x, _) => (x - at).abs() <= margin))
  expect grown(bits_of(grid_of(1, 230, (_, y) => y == at)), margin)
    == bits_of(grid_of(1, 230, (_, y) => (y - at).abs() <= margin))
}
