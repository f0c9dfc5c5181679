// Pictures and masks that several modules' tests share.
import random
import ./bitmap { Bitmap }
import ./canvas { Canvas }
import ./netpbm
import ./picture { Color, Grid, Mask, Picture, Side, gray, grid_of }

pub fn static_noise(width: Side, height: Side, seed: Int) -> Picture {
  var rng = random.new(seed)
  grid_of(width, height, (_, _) => {
    [red, green, blue, _] = u32.wrap(rng.next()).le_bytes()
    Color { red, green, blue }
  })
}

// A rectangle of paint, which may hang over the picture's edges.
pub data Blot { left: Near, top: Near, width: Near, height: Near }
pub type Near = Int where 0 <= it <= 24

pub fn mask_of(width: Side, height: Side, blots: [Blot]) -> Mask {
  grid_of(width, height, (x, y) => {
    blots.any(blot => 0 <= x - blot.left < blot.width and 0 <= y - blot.top < blot.height)
  })
}

// The plain test of a source, which looks at each of its pixels.
pub fn is_clear_patch(mask: Mask, left: Int, top: Int) -> Bool {
  for y in top..top + 8 {
    for x in left..left + 8 {
      if not mask.contains(x, y) or mask.at(x, y) { return false }
    }
  }

  true
}

// A mask that's wide enough for several words, whose rows are runs of any length.
pub type Wide = Int where 8 <= it <= 140

pub fn streaks(width: Side, height: Side, seed: Int) -> Mask {
  var rng = random.new(seed), is_painted = false
  (gap, length) = (1 + rng.below(200), 1 + rng.below(200))
  grid_of(width, height, (_, _) => {
    if rng.below(if is_painted { length } else { gap }) == 0 { is_painted = not is_painted }
    is_painted
  })
}

// Reads a picture as a mask, in which light pixels are paint and dark ones aren't.
pub fn mask_from(drawing: Picture) -> Mask {
  cells = drawing.cells.map(color => color.brightness() >= 128)
  Grid { width: drawing.width, height: drawing.height, cells }
}

pub fn bits_of(mask: Mask) -> Bitmap {
  var bits = Bitmap.blank(mask.width, mask.height)
  for i, is_set in mask.cells {
    (x, y) = (i % mask.width, i / mask.width)
    if is_set { bits.words[y * bits.stride() + x / 64] |= u64(1) << (x % 64) }
  }

  bits
}

pub fn mask_of_bits(bits: Bitmap) -> Mask {
  grid_of(bits.width, bits.height, (x, y) => bits.at(x, y))
}

pub fn either(a: Mask, b: Mask) -> Mask {
  grid_of(a.width, a.height, (x, y) => a.at(x, y) or b.at(x, y))
}

// `picture`, with the colors of `other` wherever `mask` is set.
pub fn overlaid(picture: Picture, other: Picture, mask: Mask) -> Picture {
  grid_of(mask.width, mask.height, (x, y) => if mask.at(x, y) {
    other.at(x, y)
  } else {
    picture.at(x, y)
  })
}

pub fn colors_of(picture: Picture) -> List<u8> {
  picture.cells.flat_map(color => [color.red, color.green, color.blue])
}

pub fn canvas_of(picture: Picture, mask: Mask) -> Canvas {
  var canvas = Canvas.blank(picture.width, picture.height)
  canvas.draw(bits_of(mask), 0, picture.height, colors_of(picture))
  canvas
}

// A slope with some grain. Unlike in static, patches are alike enough for close contests.
pub fn grainy(width: Side, height: Side, seed: Int) -> Picture {
  var rng = random.new(seed)
  (grain, base) = (1 << rng.below(7), rng.below(220))
  grid_of(width, height, (x, y) => {
    [red, green, blue] = [x, 2 * y, x / 8 % 2 * 9]
    Color {
      red: u8(min(base + red / 2 + rng.below(grain), 255)),
      green: u8(min(base + green + rng.below(grain), 255)),
      blue: u8(min(base + blue + rng.below(grain), 255)),
    }
  })
}

// A whole PPM file, written and read a pixel at a time.
pub fn encode(picture: Picture) -> List<u8> {
  concat([netpbm.ppm_header(picture.width, picture.height), colors_of(picture)])
}

pub fn decode(file: [u8]) -> Picture {
  layout = netpbm.read_layout(file, file.size)
  cells = file[layout.start..].chunks(layout.channels).map(pixel => {
    if pixel is [red, green, blue] { Color { red, green, blue } } else { gray(pixel[0]) }
  })

  Grid { width: layout.width, height: layout.height, cells }
}
