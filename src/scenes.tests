import ./samples { either, is_clear_patch }
import ./twins { fast_fill, plain_form }

// The picture as it would be if the stranger had never walked in.
fn Snap.without_stranger(self) -> Picture {
  (shift, _) = @layout()
  @render(point => to_color(scenery(@scene, point + shift)))
}

test "the mask covers the whole stranger, and about a tenth of the picture" {
  snap = Snap { scene: each(Scene.all), width: each(50, 101), seed: each(1, -7) }
  (with_him, without_him, mask) = (snap.picture(), snap.without_stranger(), snap.mask())
  expect with_him != without_him
  for i, is_painted in mask.cells {
    expect is_painted or with_him.cells[i] == without_him.cells[i]
  }

  expect 9 <= 100 * mask.cells.count(is_painted => is_painted) / mask.cells.size <= 11
}

test "the seed decides the scene" {
  snap = Snap { scene: each(Scene.all), width: 50, seed: 1 }
  expect snap.picture() == snap.picture()
  expect snap.picture() != Snap { ..snap, seed: 2 }.picture()
}

// The mean difference in one channel, over the gap.
fn error_in_gap(a: Picture, b: Picture, mask: Mask) -> Int {
  var total = 0
  for i, is_painted in mask.cells {
    if not is_painted { continue }
    (p, q) = (a.cells[i], b.cells[i])
    total += (Int(p.red) - q.red).abs()
      + (Int(p.green) - q.green).abs()
      + (Int(p.blue) - q.blue).abs()
  }

  total / (3 * mask.cells.count(is_painted => is_painted))
}

// A fill from random sources would keep every other rule. Clouds and foam can't be guessed, so this
// only asks for a third of the error that the stranger makes.
test "the fill looks like the beach that was behind the stranger" {
  set_time_limit(120s)
  snap = Snap { scene: :beach, width: 150, seed: 1 }
  (photo, mask, truth) = (snap.picture(), snap.mask(), snap.without_stranger())
  expect error_in_gap(plain_form(fast_fill(photo, mask, 1)).picture, truth, mask) * 3
    <= error_in_gap(photo, truth, mask)
}

// How many pixels can be reached from the first one of a mask, by their sides.
fn joined_count(mask: Mask) -> Int {
  first = mask.cells.find(true) else return 0
  var seen = Set.of([(first % mask.width, first / mask.width)]), waiting = seen.keys()
  while waiting.pop() is some((x, y)) {
    for (u, v) in [(x - 1, y), (x + 1, y), (x, y - 1), (x, y + 1)] {
      if mask.contains(u, v) and mask.at(u, v) and not seen.has((u, v)) {
        seen.add((u, v))
        waiting.push((u, v))
      }
    }
  }

  seen.size
}

type Narrow = Int where 50 <= it <= 70

test "the friend is whole and unpainted, touches the gap, and leaves scenery to borrow" (
  width: Narrow,
  seed: Int,
) {
  snap = Snap { scene: :beach, width, seed, has_friend: true }
  (mask, keep) = (snap.mask(), snap.keep_mask())
  var touches = false
  for i, is_kept in keep.cells {
    if not is_kept { continue }
    (x, y) = (i % width, i / width)
    expect not mask.at(x, y) and 0 < x < width - 1 and 0 < y < keep.height - 1
    if mask.at(x + 1, y) { touches = true }
  }

  expect touches and joined_count(keep) == keep.cells.count(is_kept => is_kept)
  hole = either(mask, keep)
  expect is_clear_patch(hole, 0, 0) or is_clear_patch(hole, width - 8, 0)
}

test "the friend is just where her keep mask says, and takes nothing from the stranger" {
  alone = Snap { scene: each(Scene.all), width: each(50, 101), seed: each(1, -7) }
  snap = Snap { ..alone, has_friend: true }
  (with_her, without_her, keep) = (snap.picture(), alone.picture(), snap.keep_mask())
  (mask, lone_mask, empty) = (snap.mask(), alone.mask(), alone.without_stranger())
  for i, is_kept in keep.cells {
    expect (with_her.cells[i] != without_her.cells[i]) == is_kept
    expect mask.cells[i] == (lone_mask.cells[i] and not is_kept)
    expect mask.cells[i] or without_her.cells[i] == empty.cells[i]
  }
}
