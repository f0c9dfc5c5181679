// Makes up holiday snaps, each with a stranger in it and a mask that covers him. A friend may
// stand beside him.
//
// A point's x is measured from the middle of the picture and its y from the top, both in units of
// the picture's height. So a scene looks the same at any size.
import parallel
import random
import shading { Rgb, Vec2, abs, floor, fract, noise, sin, smoothstep, srgb, vec2, white }
import ./picture { Color, Grid, Mask, Picture }

pub type Scene = beach | meadow | wall

// The narrowest snap still has room for a patch beside the stranger.
pub type Width = Int where 50 <= it <= 20_000

// `seed` moves the clouds, the stones and the stranger.
pub data Snap { scene: Scene, width: Width, seed: Int, has_friend: Bool = false }

// How far the paint reaches beyond the stranger.
const brush_margin: F32 = 0.025

pub fn Snap.picture(self) -> Picture {
  (shift, place) = @layout()
  alone =
    @render(point => to_color(figure(limbs, point - place) else scenery(@scene, point + shift)))
  @with_friend(alone, light => to_color(light))
}

// The paint stops at the friend.
pub fn Snap.mask(self) -> Mask {
  (_, place) = @layout()
  alone = @render(point => limbs.any(limb => limb.distance(point - place) < brush_margin))
  @with_friend(alone, _ => false)
}

pub fn Snap.keep_mask(self) -> Mask { @with_friend(@render(_ => false), _ => true) }

// Replaces the cells that the friend covers, if there is one. As a pass of its own, this costs a
// snap without her nothing.
fn Snap.with_friend<T: Plain>(self, take grid: Grid<T>, cell_for: pure fn(Rgb) -> T) -> Grid<T> {
  if not @has_friend { return grid }

  (width, height, place) = (grid.width, grid.height, @layout().1 + friend_place)
  grid.cells.parallel_each((i, edit cell) => {
    if figure(friend_limbs, point_at(i, width, height) - place) is some(light) {
      cell = cell_for(light)
    }
  })

  grid
}

// Returns how far along the scenery the camera is, and where the stranger stands.
fn Snap.layout(self) -> (Vec2, Vec2) {
  var rng = random.new(@seed)
  (along, across) = rng.float32_pair()
  (vec2(2 + along * 20, 0), vec2(across * 0.6 - 0.3, 0))
}

fn Snap.render<T>(self, cell_at: pure fn(Vec2) -> T) -> Grid<T> {
  width = @width
  height = width * 16 / 25
  cells = parallel.filled_by(width * height, i => cell_at(point_at(i, width, height)))
  Grid { width, height, cells }
}

inline fn point_at(index: Int, width: Int, height: Int) -> Vec2 {
  vec2(F32(index % width - width / 2) / F32(height), F32(index / width) / F32(height))
}

inline fn to_color(light: Rgb) -> Color {
  [red, green, blue, _] = light.opaque().to_packed().le_bytes()
  Color { red, green, blue }
}

// A stroke with round ends.
data Limb { from: Vec2, to: Vec2, radius: F32, color: Rgb }

// This is negative inside the limb.
fn Limb.distance(self, point: Vec2) -> F32 {
  along = @to - @from
  share = shading.saturate((point - @from).dot(along) / along.length_squared())
  (point - @from - along * share).length() - @radius
}

const skin = srgb(0xe9a07c)
const shirt = srgb(0xe0218a)
const shorts = srgb(0x5b2bb5)
const straw = srgb(0xffd23c)
const ink = srgb(0x16161c)

// The stranger, from front to back. He's waving, and wears a hat and sunglasses.
const limbs = [
  Limb { from: vec2(-0.07, 0.243), to: vec2(0.07, 0.237), radius: 0.009, color: straw },
  Limb { from: vec2(-0.015, 0.218), to: vec2(0.015, 0.217), radius: 0.028, color: straw },
  Limb { from: vec2(-0.022, 0.271), to: vec2(-0.016, 0.271), radius: 0.013, color: ink },
  Limb { from: vec2(0.016, 0.271), to: vec2(0.022, 0.271), radius: 0.013, color: ink },
  Limb { from: vec2(-0.011, 0.303), to: vec2(0.013, 0.3), radius: 0.004, color: white },
  Limb { from: vec2(0, 0.262), to: vec2(0, 0.284), radius: 0.043, color: skin },
  Limb { from: vec2(0, 0.385), to: vec2(0, 0.51), radius: 0.065, color: shirt },
  Limb { from: vec2(0.045, 0.365), to: vec2(0.115, 0.35), radius: 0.025, color: shirt },
  Limb { from: vec2(-0.045, 0.365), to: vec2(-0.085, 0.44), radius: 0.025, color: shirt },
  Limb { from: vec2(0.125, 0.345), to: vec2(0.16, 0.23), radius: 0.017, color: skin },
  Limb { from: vec2(-0.088, 0.45), to: vec2(-0.092, 0.56), radius: 0.017, color: skin },
  Limb { from: vec2(-0.028, 0.55), to: vec2(-0.038, 0.66), radius: 0.035, color: shorts },
  Limb { from: vec2(0.028, 0.55), to: vec2(0.04, 0.66), radius: 0.035, color: shorts },
  Limb { from: vec2(-0.044, 0.868), to: vec2(-0.075, 0.875), radius: 0.016, color: ink },
  Limb { from: vec2(0.05, 0.868), to: vec2(0.082, 0.875), radius: 0.016, color: ink },
  Limb { from: vec2(-0.038, 0.67), to: vec2(-0.044, 0.85), radius: 0.021, color: skin },
  Limb { from: vec2(0.04, 0.67), to: vec2(0.05, 0.85), radius: 0.021, color: skin },
]

const tan = srgb(0xa8683f)
const hair = srgb(0x35200f)
const dress = srgb(0xff6a00)
const sash = srgb(0x00d2e6)

// Her arm is inside the brush's margin, and wider than a pixel of the narrowest snap, so she always
// touches the gap.
const friend_place = vec2(-0.22, 0)

// The friend, from front to back. She has long hair, and wears a dress with a sash.
const friend_limbs = [
  Limb { from: vec2(-0.016, 0.3), to: vec2(-0.015, 0.3), radius: 0.005, color: ink },
  Limb { from: vec2(0.015, 0.3), to: vec2(0.016, 0.3), radius: 0.005, color: ink },
  Limb { from: vec2(-0.011, 0.326), to: vec2(0.011, 0.326), radius: 0.004, color: white },
  Limb { from: vec2(0, 0.304), to: vec2(0, 0.312), radius: 0.036, color: tan },
  Limb { from: vec2(-0.042, 0.5), to: vec2(0.042, 0.5), radius: 0.012, color: sash },
  Limb { from: vec2(0, 0.41), to: vec2(0, 0.5), radius: 0.052, color: dress },
  Limb { from: vec2(0.035, 0.39), to: vec2(0.082, 0.425), radius: 0.025, color: dress },
  Limb { from: vec2(-0.035, 0.39), to: vec2(-0.082, 0.425), radius: 0.025, color: dress },
  Limb { from: vec2(0.091, 0.43), to: vec2(0.091, 0.57), radius: 0.018, color: tan },
  Limb { from: vec2(-0.091, 0.43), to: vec2(-0.091, 0.57), radius: 0.018, color: tan },
  Limb { from: vec2(-0.012, 0.54), to: vec2(-0.036, 0.68), radius: 0.042, color: dress },
  Limb { from: vec2(0.012, 0.54), to: vec2(0.036, 0.68), radius: 0.042, color: dress },
  Limb { from: vec2(0, 0.295), to: vec2(0, 0.345), radius: 0.052, color: hair },
  Limb { from: vec2(-0.034, 0.875), to: vec2(-0.058, 0.88), radius: 0.017, color: sash },
  Limb { from: vec2(0.034, 0.875), to: vec2(0.058, 0.88), radius: 0.017, color: sash },
  Limb { from: vec2(-0.034, 0.69), to: vec2(-0.034, 0.865), radius: 0.019, color: tan },
  Limb { from: vec2(0.034, 0.69), to: vec2(0.034, 0.865), radius: 0.019, color: tan },
]

inline fn figure(body: [Limb], point: Vec2) -> Rgb? {
  limb = try body.first_where(limb => limb.distance(point) < 0)
  limb.color * (0.65 + 0.35 * smoothstep(0, -0.015, limb.distance(point)))
}

fn scenery(scene: Scene, point: Vec2) -> Rgb {
  match scene {
    :beach => beach(point)
    :meadow => meadow(point)
    :wall => wall(point)
  }
}

// Noise from 0 to 1 with detail at four scales, whose largest bumps are about 1 apart.
fn rough(at: Vec2) -> F32 {
  (8 * noise(at) + 4 * noise(at * 2.03) + 2 * noise(at * 4.11) + noise(at * 8.17)) / 15
}

// A number from 0 to 1 that's the same all over one square of a grid.
fn luck(at: Vec2) -> F32 {
  shading.random((floor(at.x) * 1009 + floor(at.y)).to_int_clamped(0, 1 << 30))
}

// Whether the point is on one of the dots that lie in about this share of a grid's squares.
fn is_on_dot(at: Vec2, share: F32) -> Bool {
  chance = luck(at)
  center = vec2(0.25 + 0.5 * fract(chance * 977), 0.25 + 0.5 * fract(chance * 331))
  chance < share and (at.map(fract) - center).length() < 0.12 + 0.12 * chance / share
}

fn sky(point: Vec2) -> Rgb {
  cloud = smoothstep(0.52, 0.78, rough(vec2(point.x * 4, point.y * 13)))
  srgb(0x3d86dc).mix(srgb(0xc4e2f5), smoothstep(-0.05, 0.5, point.y)).mix(white, cloud)
}

fn beach(point: Vec2) -> Rgb {
  horizon: F32 = 0.42
  if point.y < horizon { return sky(point) }

  inland = point.y - 0.66 - 0.02 * sin(point.x * 4) - 0.03 * rough(vec2(point.x * 9, 3))
  if inland < 0 {
    ripple = rough(vec2(point.x * 22, 9 / (point.y - horizon + 0.12)))
    water = srgb(0x14568f).mix(srgb(0x3cc4c0), smoothstep(horizon, 0.7, point.y))
    foam = smoothstep(-0.035, 0.01, inland + 0.07 * (rough(point * 60) - 0.5))
    return (water * (0.6 + 0.8 * ripple)).mix(white, max(foam, smoothstep(0.72, 0.85, ripple)))
  }

  sand = srgb(0xb99a68).mix(srgb(0xecd6a4), smoothstep(0.01, 0.07, inland))
  pebble = if is_on_dot(vec2(point.x * 34, point.y * 50), 0.1) { F32(0.4) } else { 1 }
  sand * (pebble * (0.7 + 0.3 * rough(vec2(point.x * 18, point.y * 50)) + 0.2 * noise(point * 380)))
}

fn meadow(point: Vec2) -> Rgb {
  below_ridge = point.y - 0.2 - 0.24 * rough(vec2(point.x * 3.5, 7))
  if below_ridge < 0 { return sky(point) }

  if point.y < 0.46 + 0.07 * rough(vec2(point.x * 14, 1)) {
    crag = rough(vec2(point.x * 30, point.y * 18))
    snow = smoothstep(0.35, 0.32, point.y + 0.16 * (crag - 0.5))
    return srgb(0x707c98).mix(white, snow) * (0.6 + 0.6 * crag)
  }

  if point.y < 0.58 + 0.015 * sin(point.x * 3) {
    return srgb(0x23562e) * (0.2 + 1.5 * rough(point * 70))
  }

  is_rail = abs(abs(point.y - 0.665) - 0.022) < 0.006
  is_post = fract(point.x * 9) < 0.13 and 0.615 < point.y < 0.735
  if is_rail or is_post { return srgb(0xe8dcc4) * (0.6 + 0.4 * rough(point * 90)) }

  if point.y > 0.74 and is_on_dot(point * 46, 0.25) {
    return if fract(luck(point * 46) * 100) < 0.5 { srgb(0xffe14a) } else { white }
  }

  srgb(0x69a83c) * (0.3 + 0.5 * rough(point * 9) + 0.7 * noise(vec2(point.x * 330, point.y * 70)))
}

fn wall(point: Vec2) -> Rgb {
  grit = 0.7 + 0.3 * rough(point * 50) + 0.2 * noise(point * 400)
  if point.y > 0.78 {
    return masonry(vec2(point.x * 7, (point.y - 0.78) * 22), srgb(0xaaa69c), srgb(0x55524c)) * grit
  }

  if point.y < 0.05 + 0.2 * rough(vec2(point.x * 7, point.y * 9)) {
    return srgb(0x3c7d32) * (0.1 + 1.5 * rough(point * 80))
  }

  masonry(vec2(point.x * 12, point.y * 27), srgb(0xb4563a), srgb(0xd9cfba)) * grit
}

// Blocks of size 1 by 1, with every other course shifted by half a block.
fn masonry(at: Vec2, block: Rgb, mortar: Rgb) -> Rgb {
  laid = vec2(at.x + floor(at.y) / 2, at.y)
  if fract(laid.x) < 0.06 or fract(laid.y) < 0.14 {
    mortar
  } else {
    block * (0.7 + 0.45 * luck(laid))
  }
}
