// Finds the scraps in a fill. A scrap is a connected piece of the gap whose pixels share an offset.
import ./fill { Origin }
import ../picture { Grid }

pub data Point { x: Int, y: Int }

// Each of `pixels` was copied from the one that's `dx` to its right and `dy` below it.
pub data Scrap { dx: Int, dy: Int, pixels: List<Point> }

pub fn Point.neighbors(self) -> [Point; 4] {
  [@moved(-1, 0), @moved(1, 0), @moved(0, -1), @moved(0, 1)]
}

pub fn Point.moved(self, dx: Int, dy: Int) -> Point { Point { x: @x + dx, y: @y + dy } }

// Returns the scraps, from the largest to the smallest.
pub fn find(origins: Grid<Origin?>) -> List<Scrap> {
  var scraps = List<Scrap>(), is_taken = List.filled(origins.cells.size, false)
  for i, cell in origins.cells {
    origin = cell else continue
    if is_taken[i] { continue }

    is_taken[i] = true
    var pixels: List<Point> = [Point { x: i % origins.width, y: i / origins.width }], done = 0
    while done < pixels.size {
      for next in pixels[done].neighbors() {
        if not origins.contains(next.x, next.y) { continue }
        other = origins.at(next.x, next.y) else continue
        index = next.y * origins.width + next.x
        if is_taken[index] or other.dx != origin.dx or other.dy != origin.dy { continue }
        is_taken[index] = true
        pixels.push(next)
      }

      done += 1
    }

    scraps.push(Scrap { dx: origin.dx, dy: origin.dy, pixels })
  }

  scraps.sort_by(scrap => -scrap.pixels.size)
  scraps
}

// The scrap's pixel that's nearest to its center of mass, which may itself be outside the scrap.
pub fn Scrap.middle(self) -> Point {
  require not @pixels.is_empty()

  (x, y) =
    (@pixels.sum(pixel => pixel.x) / @pixels.size, @pixels.sum(pixel => pixel.y) / @pixels.size)
  @pixels.min_by(pixel => (pixel.x - x).abs() + (pixel.y - y).abs()) else panic("it has pixels")
}
