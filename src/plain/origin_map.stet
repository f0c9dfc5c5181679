// Draws where each scrap came from.
//
// The filled picture is shown in dim gray, with the gap outlined in white. Each scrap has a color,
// bright in the gap and darker at the place that it was copied from. A thread joins each of the
// largest scraps, at a dot, to its source, at a ring. Whoever is kept is covered in light gray
// stripes, which have no color and are brighter than any scenery.
import ./fill { Fill }
import ../picture { Color, Grid, Picture, gray }
import ./scraps { Point, Scrap }

const threaded_scraps = 16

// `found` has to be the fill's scraps, with the largest first.
pub fn draw(done: Fill, found: [Scrap]) -> Picture {
  scenery = done.picture
  cells = scenery.cells.map(color => gray(color.brightness() / 2))
  var map = Grid { width: scenery.width, height: scenery.height, cells }

  stripe_width = 2 + min(map.width, map.height) / 200
  for y in 0..map.height {
    for x in 0..map.width {
      if done.keep?.at(x, y) == true and done.origins.at(x, y) is none {
        plot(
          edit map,
          Point { x, y },
          gray(if (x + y) / stripe_width % 2 == 0 { 205 } else { 150 }),
        )
      }
    }
  }

  // Sources may overlap. The smaller ones are drawn later, so that they aren't hidden.
  for rank, scrap in found {
    color = scrap_color(rank)
    for pixel in scrap.pixels {
      light = Int(scenery.at(pixel.x, pixel.y).brightness())
      plot(edit map, pixel, dimmed(color, 150 + light * 105 / 255))
      plot(edit map, pixel.moved(scrap.dx, scrap.dy), dimmed(color, 90 + light * 105 / 255))
    }
  }

  outline_gap(edit map, done, found)
  pen = min(map.width, map.height) / 200
  for rank, scrap in reverse found.first_items(threaded_scraps) {
    draw_thread(edit map, scrap, scrap_color(rank), pen)
  }

  map
}

// Each hue is about the golden angle from the last, so scraps of similar rank look different.
fn scrap_color(rank: Int) -> Color {
  hue = rank * 587 % 1536
  Color { red: hue_channel(hue), green: hue_channel(hue + 1024), blue: hue_channel(hue + 512) }
}

// A channel is full for a third of the way around the wheel of 1536 hues, and fades on either side.
// It never fades to 0, which would make the blues too dark.
fn hue_channel(hue: Int) -> u8 {
  strength = ((hue % 1536 - 768).abs() - 256).clamp(0, 255)
  u8(64 + strength * 3 / 4)
}

// Scales a color by `level`, which is out of 255.
fn dimmed(color: Color, level: Int) -> Color {
  Color {
    red: u8(color.red * level / 255),
    green: u8(color.green * level / 255),
    blue: u8(color.blue * level / 255),
  }
}

// A point that's off the map isn't drawn.
fn plot(edit map: Picture, point: Point, color: Color) {
  if map.contains(point.x, point.y) { map.cells[point.y * map.width + point.x] = color }
}

fn outline_gap(edit map: Picture, done: Fill, found: [Scrap]) {
  for scrap in found {
    for pixel in scrap.pixels {
      for next in pixel.neighbors() {
        if map.contains(next.x, next.y) and done.origins.at(next.x, next.y) is none {
          plot(edit map, next, gray(255))
        }
      }
    }
  }
}

// `pen` is the radius of the dot. A map that's too small for one gets no threads, which would hide
// it.
fn draw_thread(edit map: Picture, scrap: Scrap, color: Color, pen: Int) {
  if pen == 0 { return }

  start = scrap.middle()
  steps = max(scrap.dx.abs(), scrap.dy.abs())
  for (radius, ink) in [(pen / 4 + 1, gray(0)), (pen / 4, color)] {
    for step in 0..steps {
      draw_disc(
        edit map,
        start.moved(scrap.dx * step / steps, scrap.dy * step / steps),
        radius,
        ink,
      )
    }
  }

  draw_disc(edit map, start, pen + 1, gray(0))
  draw_disc(edit map, start, pen, gray(255))
  end = start.moved(scrap.dx, scrap.dy)
  draw_disc(edit map, end, 2 * pen + 1, gray(0))
  draw_disc(edit map, end, 2 * pen, gray(255))
  draw_disc(edit map, end, pen + pen / 2, color)
}

fn draw_disc(edit map: Picture, center: Point, radius: Int, color: Color) {
  for dy in -radius..=radius {
    for dx in -radius..=radius {
      if dx * dx + dy * dy <= radius * (radius + 1) { plot(edit map, center.moved(dx, dy), color) }
    }
  }
}
