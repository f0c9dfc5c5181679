test "the mask covers the whole stranger, and about a tenth of the picture" {
  snap = Snap { scene: each(Scene.all), width: each(50, 101), seed: each(1, -7) }
  (with_him, without_him, mask) = (snap.picture(), snap.without_stranger(), snap.mask())
  expect with_him != without_him
  for i, is_painted in mask.cells {
    expect is_painted or with_him.cells[i] == without_him.cells[i]
  }

  expect 9 <= 100 * mask.cells.count(is_painted => is_painted) / mask.cells.size <= 11
}

test "the seed decides the scene" {
  snap = Snap { scene: each(Scene.all), width: 50, seed: 1 }
  expect snap.picture() == snap.picture()
  expect snap.picture() != Snap { ..snap, seed: 2 }.picture()
}
