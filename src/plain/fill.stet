// Fills a picture's gap. The search only proposes origins, and this module does the copying.
//
// This folder is the plain version, which only the tests use. Keep it apart from the fast code that
// they compare with it.
import ./level { Level, has_room_for_patch, patch_side }
import ../picture { Color, Grid, Mask, Picture, grid_of }
import ./search

// A filled pixel is a copy of the one that's `dx` to its right and `dy` below it. That one is
// `across` and `down` from the top left of the source patch that it was borrowed with.
pub data Origin { dx: i32, dy: i32, across: InPatch, down: InPatch }
pub type InPatch = u8 where it < patch_side

// A pixel outside the gap has no origin.
pub data Fill { picture: Picture, origins: Grid<Origin?>, keep: Mask? = none }

pub table Problem | message: LogLine {
  sizes_differ    | "the mask has to be the same size as the picture"
  no_scenery      | "there's no scenery to borrow: no square of 8 by 8 pixels is clear of the mask"
}

// `mask` has the whole gap, with any margin. A pixel is kept if `keep` marks it and `mask` doesn't.
pub fn fill(picture: Picture, mask: Mask, seed: Int, keep: Mask? = none) -> Fill fails Problem {
  require if keep is some(marks) { is_same_size(marks, picture) } else { true }
  claim if succeeds {
    result.picture.width == result.origins.width == mask.width == picture.width
      and result.picture.height == result.origins.height == mask.height == picture.height
  }

  // Pixels outside the mask never change.
  claim if succeeds {
    every i in 0..mask.cells.size {
      if not mask.cells[i] { result.picture.cells[i] == picture.cells[i] }
    }
  }

  // The pixels that have an origin are exactly those in the mask.
  claim if succeeds {
    every i in 0..mask.cells.size { (result.origins.cells[i] is not none) == mask.cells[i] }
  }

  // Every filled pixel equals the one that its origin points to, and came from a clear patch.
  claim if succeeds {
    every i in 0..mask.cells.size {
      if result.origins.cells[i] is some(origin) {
        is_copy(picture, i, origin, result.picture.cells[i]) and has_clear_patch(mask, i, origin)
      }
    }
  }

  if not is_same_size(mask, picture) { fail :sizes_differ }
  origins = find_origins(picture, mask, keep, seed)
  Fill { picture: paste(picture, mask, origins), origins, keep }
}

fn is_same_size<A, B>(a: Grid<A>, b: Grid<B>) -> Bool {
  a.width == b.width and a.height == b.height
}

// Whether `color` is that of the pixel that the origin of pixel `i` points to.
spec fn is_copy(picture: Picture, i: Int, origin: Origin, color: Color) -> Bool {
  (x, y) = (i % picture.width + origin.dx, i / picture.width + origin.dy)
  0 <= x < picture.width
    and 0 <= y < picture.height
    and picture.cells.get(y * picture.width + x) == color
}

// Whether the origin of pixel `i` is in a patch that lies wholly inside the picture and clear of
// the mask.
spec fn has_clear_patch(mask: Mask, i: Int, origin: Origin) -> Bool {
  is_clear(
    mask,
    i % mask.width + origin.dx - origin.across,
    i / mask.width + origin.dy - origin.down,
  )
}

// What `paste` makes sure of for each pixel.
spec fn is_faithful(picture: Picture, mask: Mask, i: Int, cell: Origin?, color: Color) -> Bool {
  if cell is some(origin) {
    mask.cells.get(i) == true
      and is_copy(picture, i, origin, color)
      and has_clear_patch(mask, i, origin)
  } else {
    mask.cells.get(i) == false and picture.cells.get(i) == color
  }
}

spec fn is_clear(mask: Mask, left: Int, top: Int) -> Bool {
  0 <= left
    and left + 8 <= mask.width
    and 0 <= top
    and top + 8 <= mask.height
    and every y in top..top + 8 {
      every x in left..left + 8 { mask.cells.get(y * mask.width + x) == false }
    }
}

// Kept pixels aren't scenery, so they're part of the hole. What it finds for them is unused.
fn find_origins(picture: Picture, mask: Mask, keep: Mask?, seed: Int) -> Grid<Origin?>
    fails Problem {
  (width, height) = (mask.width, mask.height)
  var cells: List<Origin?> = List.filled(mask.cells.size, none)
  if not mask.cells.has(true) { return Grid { width, height, cells } }

  if not has_room_for_patch(width, height) { fail :no_scenery }
  hole = grid_of(width, height, (x, y) => mask.at(x, y) or keep?.at(x, y) == true)
  level = Level(picture, hole)
  if level.source_count() == 0 { fail :no_scenery }

  for y, winners in search.choose_matches(level, seed) {
    var next = 0
    for x, is_in_hole in hole.row(y) {
      if not is_in_hole { continue }
      winner = winners[next]
      next += 1
      if not mask.at(x, y) { continue }

      cells[y * width + x] = Origin {
        dx: winner.dx,
        dy: winner.dy,
        across: u8(x - winner.x),
        down: u8(y - winner.y),
      }
    }
  }

  Grid { width, height, cells }
}

// Copies each pixel of the gap from its origin. The search isn't proved, so this checks what it
// proposed against the mask itself, and panics rather than break a rule.
fn paste(picture: Picture, mask: Mask, origins: Grid<Origin?>) -> Picture {
  require is_same_size(mask, picture), is_same_size(origins, picture)
  claim is_same_size(result, picture)
  claim every i in 0..mask.cells.size {
    is_faithful(picture, mask, i, origins.cells[i], result.cells[i])
  }

  var cells = List<Color>()
  for i, is_in_gap in mask.cells {
    if (origins.cells[i] is not none) != is_in_gap { panic("the origins don't match the mask") }
    cells.push(
      if origins.cells[i] is some(origin) {
        borrow(picture, mask, i, origin)
      } else {
        picture.cells[i]
      }
    )
  }

  Grid { width: picture.width, height: picture.height, cells }
}

fn borrow(picture: Picture, mask: Mask, i: Size, origin: Origin) -> Color {
  require is_same_size(mask, picture)
  claim is_copy(picture, i, origin, result) and has_clear_patch(mask, i, origin)

  (x, y) = (i % picture.width + origin.dx, i / picture.width + origin.dy)
  if not is_source(mask, x - origin.across, y - origin.down) { panic("a source patch isn't clear") }
  picture.at(x, y)
}

fn is_source(mask: Mask, left: Int, top: Int) -> Bool {
  claim if result { is_clear(mask, left, top) }

  if not (0 <= left <= mask.width - patch_side and 0 <= top <= mask.height - patch_side) {
    return false
  }

  for y in top..top + patch_side {
    for x in left..left + patch_side {
      if mask.cells[y * mask.width + x] { return false }
    }
  }

  true
}

// Lists each filled pixel, its origin and the top left of its source patch, as CSV.
pub fn Fill.origins_csv(self) -> Text {
  var csv = "x,y,from_x,from_y,patch_x,patch_y\n"
  for i, cell in @origins.cells {
    origin = cell else continue
    (x, y) = (i % @origins.width, i / @origins.width)
    (u, v) = (x + origin.dx, y + origin.dy)
    csv.add("{x},{y},{u},{v},{u - origin.across},{v - origin.down}\n")
  }

  csv
}
