import ./picture { Mask, gray, grid_of }
import ./plain/palette as plain
import ./samples { grainy }
import ./twins { levels_of }

// The answer for a picture, once it's known to be the plain version's too.
fn verdict(snap: (picture.Picture, Mask)) -> Bool {
  (level, model) = levels_of(snap)
  hole = level.hole.halved()
  answer = survives(level, Level(level.canvas.halved(hole), hole))
  expect answer == plain.survives(model, model.halved() else panic("there's room"))
  answer
}

// The sky is the top 30 rows, and there's a stranger from row `top` down.
fn verdict_with_wires(sky: u8, top: Int, wires: [Int]) -> Bool {
  verdict(
    (
      grid_of(48, 80, (_, y) => gray(if y < 30 { sky } else { 200 })),
      grid_of(48, 80, (x, y) => wires.has(y) or (8 <= x < 24 and 0 <= y - top < 16)),
    )
  )
}

test "wires lose the sky, which only matters if the hole needs it and nothing else is like it" {
  expect not verdict_with_wires(100, 4, [12, 24])
  expect verdict_with_wires(100, 4, [])
  expect verdict_with_wires(100, 50, [12, 24])
  expect verdict_with_wires(190, 4, [12, 24])
}

test "sources that only reach into the sky don't count" {
  expect not verdict_with_wires(100, 0, [15])
}

test "a sky that has no sources at this size either isn't lost by halving" {
  expect verdict_with_wires(100, 4, [0, 6, 12, 18, 24, 29])
}

test "a remnant beside the hole isn't worth a finer start, but a larger piece is" {
  (width, is_remnant) = each((4, true), (24, false))
  expect is_remnant == verdict(
    (
      grid_of(48, 80, (x, y) => gray(if x < width and y < 24 { 100 } else { 200 })),
      grid_of(48, 80, (_, y) => y < 16),
    )
  )
}

type Spacing = Int where 9 <= it <= 24

test "the verdict is the plain version's" (spacing: Spacing, top: samples.Near, seed: u8) {
  mask = grid_of(30, 48, (x, y) => (y < 30 and y % spacing == 0) or (x > 20 and 0 <= y - top < 9))
  _ = verdict((grainy(30, 48, seed), mask))
}

test "the verdict is the plain version's for a level that's too large to look at all of" {
  set_time_limit(120s)
  reach = each(0, 30, 50, 70)
  mask = grid_of(131, 67, (x, y) => (x < reach and x % 12 == 0) or (30 < x < 50 and y < 20))
  is_kept = verdict((grid_of(131, 67, (x, _) => gray(u8(x))), mask))
  if reach is 0 | 70 { expect is_kept == (reach == 0) }
}
