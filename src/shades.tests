import random
import ./picture { gray, grid_of }
import ./samples { Wide }
import ./twins { any_snap, levels_of }

fn least_distance(level: Level, shades: Shades, x: Int, y: Int, u: Int, v: Int) -> Int {
  means = Means.of(level.patch_sums(x, y)[..channels].repeat(lanes))
  shades.least_distances(means, [u32(u); lanes], [u32(v); lanes])[lanes - 1]
}

test "no source is nearer than its tile says" (width: Wide, seed: u8) {
  level = levels_of(any_snap(width, 20, seed)).0
  shades = Shades(level)
  var rng = random.new(seed)
  for _ in 0..40 {
    (x, y, u, v) = (rng.below(width - 7), rng.below(13), rng.below(width - 7), rng.below(13))
    if not level.is_source(u, v) { continue }
    expect least_distance(level, shades, x, y, u, v) <= level.distance(x, y, u, v)
  }
}

test "between flat colors, the tile gives the very distance" {
  picture = grid_of(64, 8, (x, _) => gray(if x < 12 { 200 } else { 190 }))
  level = levels_of((picture, grid_of(64, 8, (_, _) => false))).0
  expect least_distance(level, Shades(level), 0, 0, 20, 0) == 64 * 3 * 10 * 10
}
