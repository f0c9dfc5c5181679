// Fills a picture's gap. The search only proposes origins, and this module does the copying.
import ./level { Level, has_room_for_patch, patch_side }
import ./picture { Color, Grid, Mask, Picture }
import ./search

// A filled pixel is a copy of the one that's `dx` to its right and `dy` below it. That one is
// `across` and `down` from the top left of the source patch that it was borrowed with.
pub data Origin { dx: i32, dy: i32, across: InPatch, down: InPatch }
pub type InPatch = u8 where it < patch_side

// A pixel outside the gap has no origin.
pub data Fill { picture: Picture, origins: Grid<Origin?> }

pub table Problem | message: LogLine {
  sizes_differ    | "the mask has to be the same size as the picture"
  no_scenery      | "there's no scenery to borrow: no square of 8 by 8 pixels is clear of the mask"
}

pub fn fill(picture: Picture, mask: Mask, seed: Int) -> Fill fails Problem {
  if mask.width != picture.width or mask.height != picture.height { fail :sizes_differ }
  origins = find_origins(picture, mask, seed)
  Fill { picture: paste(picture, origins), origins }
}

fn find_origins(picture: Picture, mask: Mask, seed: Int) -> Grid<Origin?> fails Problem {
  (width, height) = (mask.width, mask.height)
  var cells: List<Origin?> = List.filled(mask.cells.size, none)
  if not mask.cells.has(true) { return Grid { width, height, cells } }

  if not has_room_for_patch(width, height) { fail :no_scenery }
  level = Level(picture, mask)
  if level.source_count() == 0 { fail :no_scenery }

  for y, winners in search.choose_matches(level, seed) {
    var next = 0
    for x, is_painted in mask.row(y) {
      if not is_painted { continue }
      winner = winners[next]
      cells[y * width + x] = Origin {
        dx: winner.dx,
        dy: winner.dy,
        across: u8(x - winner.x),
        down: u8(y - winner.y),
      }

      next += 1
    }
  }

  Grid { width, height, cells }
}

fn paste(picture: Picture, origins: Grid<Origin?>) -> Picture {
  var pasted = copy picture
  for i, cell in origins.cells {
    if cell is some(origin) {
      pasted.cells[i] = picture.at(i % picture.width + origin.dx, i / picture.width + origin.dy)
    }
  }

  pasted
}

// Lists each filled pixel, its origin and the top left of its source patch, as CSV.
pub fn Fill.origins_csv(self) -> Text {
  var csv = "x,y,from_x,from_y,patch_x,patch_y\n"
  for i, cell in @origins.cells {
    origin = cell else continue
    (x, y) = (i % @origins.width, i / @origins.width)
    (u, v) = (x + origin.dx, y + origin.dy)
    csv.add("{x},{y},{u},{v},{u - origin.across},{v - origin.down}\n")
  }

  csv
}
