// Makes the same level in the fast version and in the plain one, and compares them.
import random
import ./field { Field }
import ./plain/field as plain_field
import ./level { Level }
import ./elect { Origin }
import ./fill { Fill }
import ./plain/fill as plain_fill
import ./picture { Color, Grid, Mask, Picture, Side, grid_of }
import ./plain/level as plain
import ./samples { bits_of, canvas_of, grainy, mask_of_bits, static_noise }

// A picture and a mask with up to three rectangles of paint, which may touch the picture's edges.
pub fn any_snap(width: Side, height: Side, seed: Int) -> (Picture, Mask) {
  var rng = random.new(seed)
  blots = List.filled_by(1 + rng.below(3), _ => {
    (left, top) = (rng.below(width + 4) - 4, rng.below(height + 4) - 4)
    (left, left + 5 + rng.below(20), top, top + 5 + rng.below(20))
  })

  mask = grid_of(width, height, (x, y) => {
    blots.any(((left, right, top, bottom)) => left <= x < right and top <= y < bottom)
  })

  is_static = rng.below(4) == 0
  (if is_static { static_noise(width, height, seed) } else { grainy(width, height, seed) }, mask)
}

pub fn levels_of(snap: (Picture, Mask)) -> (Level, plain.Level) {
  (picture, mask) = snap
  (Level(canvas_of(picture, mask), bits_of(mask)), plain.Level(picture, mask))
}

pub fn expect_same_samples(level: Level, model: plain.Level) {
  expect level.hole == bits_of(model.hole)
  for y in 0..level.hole.height {
    for x in 0..level.hole.width { expect level.canvas.sample(x, y) == model.sample(x, y) }
  }
}

pub fn expect_same_matches(field: Field, model: plain_field.Field) {
  expect field.map(each => (each.dx, each.dy)) == model.matches.map(each => (each.dx, each.dy))
}

// The picture whose rows `draw_row` writes.
pub fn drawn(width: Side, height: Side, draw_row: fn(Int, edit [u8])) -> Picture {
  var colors = List.filled(3 * width * height, u8(99))
  for y in 0..height { draw_row(y, edit colors.chunk(y, 3 * width)) }
  cells = colors.chunks(3).map(rgb => Color { red: rgb[0], green: rgb[1], blue: rgb[2] })
  Grid { width, height, cells }
}

// A fill in the plain version's form.
pub fn plain_form(done: Fill) -> plain_fill.Fill {
  (width, height) = (done.gap.width, done.gap.height)
  var cells: List<plain_fill.Origin?> = List.filled(width * height, none)
  for y, runs in done.rows {
    for run in runs {
      Origin { dx, dy, across, down } = run.origin
      cells[y * width..][run.start..run.end].fill(plain_fill.Origin { dx, dy, across, down })
    }
  }

  plain_fill.Fill {
    picture: drawn(width, height, (y, edit row) => done.draw_row(y, edit row)),
    origins: Grid { width, height, cells },
    keep: done.keep.map(marks => mask_of_bits(marks)),
  }
}

pub fn fast_fill(picture: Picture, mask: Mask, seed: Int, keep: Mask? = none) -> Fill {
  fill.fill(canvas_of(picture, mask), bits_of(mask), seed, keep.map(marks => bits_of(marks)))
}
