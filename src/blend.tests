import random
import ./picture { Color, Mask, Picture, grid_of }
import ./plain/field as plain_field
import ./plain/votes as plain
import ./samples { Wide, static_noise }
import ./sweep { Sweeper }
import ./twins { any_snap, expect_same_matches, expect_same_samples, levels_of }

// Blends random matches, and then sweeps and blends twice more.
fn expect_plain_blends(snap: (Picture, Mask), seed: Int) {
  var (level, model) = levels_of(snap)
  if level.source_count() == 0 { return }

  var rng = random.new(seed), matches = field.scattered(level, edit rng)
  var model_rng = random.new(seed), model_field = plain_field.Field.scattered(model, edit model_rng)
  var votes = Votes.count(level, matches), repainted = copy level.hole
  var sweeper = Sweeper(level)
  for round in 0..3 {
    if round > 0 {
      stale = if round == 1 { level.hole } else { repainted }
      votes.amend(level, sweeper.sweep(edit matches, level, stale, :forward, rng.next()))
      model_field.sweep(model, :forward, edit model_rng)
      expect_same_matches(matches, model_field)
    }

    before = copy level.canvas
    votes.blend(edit level, matches, edit repainted)
    plain.blend(edit model, model_field)
    expect_same_samples(level, model)
    for y in 0..before.height {
      for x in 0..before.width {
        expect repainted.at(x, y) or level.canvas.sample(x, y) == before.sample(x, y)
      }
    }
  }
}

test "counted and amended votes give the plain version's blends" (width: Wide, seed: u8) {
  expect_plain_blends(any_snap(width, 19, seed), seed)
}

// Lone specks have the heaviest votes, and a picture of two bright levels puts many means close to
// a half.
test "votes give the plain version's blends where an F32 can't hold a pixel's sum" {
  set_time_limit(120s)
  noise = static_noise(100, 60, 1)
  picture = grid_of(100, 60, (x, y) => {
    Color { red, green, blue } = noise.at(x, y)
    Color { red: 253 + red % 2, green: 251 + green % 2, blue: 254 + blue % 2 }
  })

  expect_plain_blends(
    (picture, grid_of(100, 60, (x, y) => x > 20 and x % 8 == 0 and y % 8 == 0)),
    1,
  )
}
