import ./picture { Mask, Picture, gray, grid_of }
import ./plain/fill as plain
import ./samples { either, grainy }
import ./twins { any_snap, fast_fill, levels_of, plain_form }

fn expect_plain_origins(snap: (Picture, Mask), seed: Int) {
  (picture, mask) = snap
  if levels_of(snap).0.source_count() == 0 { return }
  expect plain_form(fast_fill(picture, mask, seed)) == plain.fill(picture, mask, seed)
}

type Width = Int where 8 <= it <= 40

test "the search chooses the plain version's origins" (width: Width, seed: u8) {
  expect_plain_origins(any_snap(width, 11, seed), seed)
}

test "the origins are the plain version's from a coarser level, and across words and strips" {
  set_time_limit(120s)
  mask = grid_of(91, 41, (x, y) => (53 < x < 73 and y > 20) or (x > 87 and y < 2))
  expect_plain_origins((grainy(91, 41, each(1, 2)), mask), 5)
}

test "the origins are the plain version's where wires rule out the coarser level" {
  set_time_limit(120s)
  mask = grid_of(36, 56, (x, y) => y == 10 or y == 21 or (x < 18 and y < 18))
  expect_plain_origins((grid_of(36, 56, (x, y) => gray(u8(x + y / 28 * 200))), mask), 1)
}

test "the origins are the plain version's in a flat picture, where the votes may tie" {
  mask = grid_of(30, 20, (x, y) => 8 < x < 22 and 3 < y < 17)
  expect_plain_origins((grid_of(30, 20, (_, _) => gray(9)), mask), 1)
}

test "with a keep mask, the search chooses the plain version's origins" (width: Width, seed: u8) {
  ((picture, mask), (_, keep)) = (any_snap(width, 11, seed), any_snap(width, 11, Int(seed) + 1))
  if levels_of((picture, either(mask, keep))).0.source_count() == 0 { return }
  expect plain_form(fast_fill(picture, mask, seed, keep)) == plain.fill(picture, mask, seed, keep)
}
