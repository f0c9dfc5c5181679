// Whether a level at half the size can still lend the colors that are round the hole.
//
// Its patches are twice as wide, so they may not fit between wires or strangers, and then all of
// the sky can be without a source. The hole would get other scenery there, and keep it at every
// finer level, since patches deep in the hole only have each other to match.
import splitmix
import ./canvas { Sample }
import ./level { Level, patch_side }
import ./lines { each_line }

// A color, with `steps` steps to a channel. Tints that are next to each other count as alike.
type Tint = Int where 0 <= it < tint_count
const steps = 16
const tint_count = steps * steps * steps

fn tint_of(sample: Sample) -> Tint {
  [red, green, blue, _] = sample
  tint_at(Int(red) * steps / 256, Int(green) * steps / 256, Int(blue) * steps / 256)
}

fn tint_at(red: Int, green: Int, blue: Int) -> Tint { Tint((red * steps + green) * steps + blue) }

// Textures suffer from a finer start, so one part in this many of what the hole needs may be lost.
const needs_per_loss = 32

pub fn survives(level: Level, half: Level) -> Bool {
  (needs, stocks) = (needs_of(level), stocks_of(level, half))
  scenery = stocks.sum(stock => stock.pixels)
  var lost = 0
  for tint, need in needs {
    if need > 0 and stock_like(stocks, Tint(tint)).is_lost(scenery) { lost += need }
  }

  lost * needs_per_loss <= needs.sum()
}

// Each end of a line across the hole needs its tint for the line's length. A line that's shorter
// than a patch doesn't count, since a thin hole is mended at the finer levels.
fn needs_of(level: Level) -> List<Int> {
  var needs = List.filled(tint_count, 0)
  each_line(level.hole, line => {
    if line.length() < patch_side { return }
    (first, last) = line.ends(level.canvas)
    if first is some(sample) { needs[tint_of(sample)] += line.length() }
    if last is some(sample) { needs[tint_of(sample)] += line.length() }
  })

  needs
}

// How many pixels of scenery have a tint, and how many of them are in each corner of a source, at
// this size and at half of it. Sources that only reach into the sky from below have none of it in
// their bottom corners, and can't fill a hole with it.
data Stock { pixels: Int = 0, at_size: [Int; 4] = [0; 4], at_half: [Int; 4] = [0; 4] }

const corners = [(0, 0), (patch_side - 1, 0), (0, patch_side - 1), (patch_side - 1, patch_side - 1)]

// Of a large level, only this many pixels are looked at.
const max_looks = 1 << 13

// The looks are unevenly spaced, so that they can't keep landing on the bars of a railing.
fn stocks_of(level: Level, half: Level) -> List<Stock> {
  (width, area) = (level.hole.width, level.hole.width * level.hole.height)
  spacing = area.ceil_div(max_looks)
  var stocks = List.filled(tint_count, Stock {})
  for first in 0..area by spacing {
    i = first + Int(splitmix.mix(u64(first)) % u64(spacing))
    (x, y) = (i % width, i / width)
    if i >= area or level.hole.at(x, y) { continue }

    edit stock = stocks[tint_of(level.canvas.sample(x, y))]
    stock.pixels += 1
    for k, (across, down) in corners {
      stock.at_size[k] += Int(is_nearest_a_source(level, x - across, y - down))
      stock.at_half[k] += Int(is_nearest_a_source(half, x / 2 - across, y / 2 - down))
    }
  }

  stocks
}

// For a patch that would stick out of the picture, the nearest one that doesn't stands in.
inline fn is_nearest_a_source(level: Level, x: Int, y: Int) -> Bool {
  patches = level.targets.bits
  not patches.at(x.clamp(0, patches.width - 1), y.clamp(0, patches.height - 1))
}

fn stock_like(stocks: [Stock], tint: Tint) -> Stock {
  (red, green, blue) = (tint / (steps * steps), tint / steps % steps, tint % steps)
  var alike = Stock {}
  for r in max(red - 1, 0)..min(red + 2, steps) {
    for g in max(green - 1, 0)..min(green + 2, steps) {
      for b in max(blue - 1, 0)..min(blue + 2, steps) {
        stock = stocks[tint_at(r, g, b)]
        alike.pixels += stock.pixels
        for k in 0..corners.size {
          alike.at_size[k] += stock.at_size[k]
          alike.at_half[k] += stock.at_half[k]
        }
      }
    }
  }

  alike
}

// Less than one part in this many of the scenery is too little to fill a wide hole with, at any
// size.
const scenery_per_remnant = 64

const pixels_per_source = 8

// Whether halving takes most of these pixels out of some corner, and leaves few of them there.
// `scenery` is how many pixels all the stocks have.
fn Stock.is_lost(self, scenery: Int) -> Bool {
  if @pixels * scenery_per_remnant < scenery { return false }

  for k, left in @at_half {
    if 2 * left < @at_size[k] and left * pixels_per_source < @pixels { return true }
  }

  false
}
