import ./twins { fast_fill, plain_form }

// The picture as it would be if the stranger had never walked in.
fn Snap.without_stranger(self) -> Picture {
  (shift, _) = @layout()
  @render(point => to_color(scenery(@scene, point + shift)))
}

test "the mask covers the whole stranger, and about a tenth of the picture" {
  snap = Snap { scene: each(Scene.all), width: each(50, 101), seed: each(1, -7) }
  (with_him, without_him, mask) = (snap.picture(), snap.without_stranger(), snap.mask())
  expect with_him != without_him
  for i, is_painted in mask.cells {
    expect is_painted or with_him.cells[i] == without_him.cells[i]
  }

  expect 9 <= 100 * mask.cells.count(is_painted => is_painted) / mask.cells.size <= 11
}

test "the seed decides the scene" {
  snap = Snap { scene: each(Scene.all), width: 50, seed: 1 }
  expect snap.picture() == snap.picture()
  expect snap.picture() != Snap { ..snap, seed: 2 }.picture()
}

// The mean difference in one channel, over the gap.
fn error_in_gap(a: Picture, b: Picture, mask: Mask) -> Int {
  var total = 0
  for i, is_painted in mask.cells {
    if not is_painted { continue }
    (p, q) = (a.cells[i], b.cells[i])
    total += (Int(p.red) - q.red).abs()
      + (Int(p.green) - q.green).abs()
      + (Int(p.blue) - q.blue).abs()
  }

  total / (3 * mask.cells.count(is_painted => is_painted))
}

// A fill from random sources would keep every other rule. Clouds and foam can't be guessed, so this
// only asks for a third of the error that the stranger makes.
test "the fill looks like the beach that was behind the stranger" {
  set_time_limit(120s)
  snap = Snap { scene: :beach, width: 150, seed: 1 }
  (photo, mask, truth) = (snap.picture(), snap.mask(), snap.without_stranger())
  expect error_in_gap(plain_form(fast_fill(photo, mask, 1)).picture, truth, mask) * 3
    <= error_in_gap(photo, truth, mask)
}
