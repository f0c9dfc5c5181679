// Fills a picture's gap. The search only proposes origins, and this module does the copying.
import cpu/simd512
import ./bitmap { Bitmap }
import ./canvas { Canvas, copy_colors, keeps_scenery }
import ./elect { Run, are_origins, origin_count }
import ./level { Level, clear_patch_counts, has_room_for_patch }
import ./search

// The filled picture isn't kept. Each row is made when it's needed, from the scenery and the runs.
pub type Fill {
  pub readonly canvas: Canvas,  // Only the pixels outside the gap mean anything.
  pub readonly gap: Bitmap,
  pub readonly rows: List<List<Run>>,  // Each row's runs, from left to right.
  pub readonly keep: Bitmap?,          // The keep mask's marks, which may overlap the gap.
} where canvas.width == gap.width and canvas.height == gap.height == rows.size
  claim are_fair(@rows, @gap, @keep)

// Whether just the gap has origins, and they're in patches that are clear of it and of any marks.
spec fn are_fair(rows: [List<Run>], gap: Bitmap, keep: Bitmap?) -> Bool {
  every y, runs in rows {
    are_origins(runs, gap, gap, y, gap.width)
      and if keep is some(marks) { are_origins(runs, gap, marks, y, gap.width) } else { true }
  }
}

pub table Problem      | message: LogLine {
  no_scenery           | "there's no scenery to borrow: no square of 8 by 8 pixels is clear of the mask"
  no_scenery_with_keep | "there's no scenery to borrow: no square of 8 by 8 pixels is clear of the mask and the keep mask"
}

pub fn fill(take canvas: Canvas, take gap: Bitmap, seed: Int, take keep: Bitmap? = none) -> Fill
    fails Problem {
  require gap.width == canvas.width, gap.height == canvas.height
  require if keep is some(marks) {
    marks.width == gap.width and marks.height == gap.height
  } else {
    true
  }

  proved require gap.is_trimmed()
  claim if succeeds { result.gap == gap and result.keep == keep }

  // It only refuses if there's a gap, and no patch is clear of it and of any marks.
  claim succeeds
    or (gap.has_any() and match keep {
      none => fails :no_scenery and not gap.has_clear_patch()
      some(marks) => fails :no_scenery_with_keep and not have_clear_patch(gap, marks)
    })

  // The search leaves the pixels outside the gap alone.
  claim if succeeds { keeps_scenery(gap, 0, canvas.bytes, result.canvas.bytes) }

  if gap.is_blank() {
    rows = List.filled(gap.height, List<Run>())
    return Fill(canvas, gap, rows, keep)
  }

  // Kept pixels aren't scenery, so the search gets a copy in which they're part of its hole.
  if keep is some(marks) {
    hole = gap.union(marks)
    prove every y in 0..gap.height {
      every x in 0..gap.width {
        if gap.is_clear_patch(x, y) and marks.is_clear_patch(x, y) { hole.is_clear_patch(x, y) }
      }
    }

    var level = level_with_sources(canvas.without(hole), hole) else fail :no_scenery_with_keep
    rows = find_origins(edit level, seed, gap)
    prove every y, runs in rows {
      are_origins(runs, gap, gap, y, gap.width) and are_origins(runs, gap, marks, y, gap.width)
    } by {
      elect.origins_clear_of_part(runs, gap, level.hole, gap, y)

      // The marks are as much a part of the hole as the gap is.
      elect.origins_clear_of_part(runs, gap, level.hole, marks, y)
    }

    return Fill(canvas, gap, rows, keep)
  }

  // Otherwise the hole is just the gap, so the level can have the originals, and give them back.
  var level = level_with_sources(canvas, gap) else fail :no_scenery
  rows = find_origins(edit level, seed)
  (searched, same_gap) = level.into_parts()
  Fill(searched, same_gap, rows)
}

// Searches the level, and elects an origin for each pixel of the gap. That's the level's whole
// hole, unless it's given.
inline fn find_origins(edit level: Level, seed: Int, gap: read Bitmap? = none) -> List<List<Run>> {
  matches = search.find_matches(edit level, seed)
  elect.elect(level, gap else level.hole, matches)
}

// Whether some patch is clear of both.
spec fn have_clear_patch(gap: Bitmap, marks: Bitmap) -> Bool {
  any y in 0..gap.height {
    any x in 0..gap.width { gap.is_clear_patch(x, y) and marks.is_clear_patch(x, y) }
  }
}

fn level_with_sources(take canvas: Canvas, take hole: Bitmap) -> Level? {
  proved require hole.is_trimmed()
  claim match result {
    some(level) => level.hole == hole and level.canvas == canvas
    none => not hole.has_clear_patch()
  }

  if not has_room_for_patch(hole.width, hole.height) { return none }

  level = Level(canvas, hole)
  proof clear_patch_counts(level)
  if level.source_count() == 0 { none } else { level }
}

pub fn Fill.new(
  take canvas: Canvas,
  take gap: Bitmap,
  take rows: List<List<Run>>,
  take keep: Bitmap? = none,
) -> Fill {
  proved require are_fair(rows, gap, keep)

  Fill { canvas, gap, rows, keep }
}

pub fn Fill.pixel_count(self) -> Int { @gap.count() }

// Whether `colors` is row `y` of the filled picture: a pixel outside the gap is the canvas's own,
// and a filled one equals the one that its origin points to.
pub spec fn Fill.is_row(self, y: Int, colors: [u8]) -> Bool {
  0 <= y < @gap.height
    and colors.size == 3 * @gap.width
    and (every x in 0..@gap.width { @gap.has(x, y) or @shows(colors, x, x, y) })
    and every run in @rows[y] {
      every x in run.start..run.end { @shows(colors, x, x + run.origin.dx, y + run.origin.dy) }
    }
}

// Whether pixel `x` of `colors` has the color that the canvas has at (u, v).
pub spec fn Fill.shows(self, colors: [u8], x: Int, u: Int, v: Int) -> Bool {
  every c in 0..3 { colors.get(3 * x + c) == @canvas.channel(u, v, c) }
}

// Writes a row of the filled picture, with three bytes for each pixel.
pub simd fn Fill.draw_row(self, y: Int, edit colors: [u8]) {
  require 0 <= y < @gap.height, colors.size == 3 * @gap.width
  claim @is_row(y, colors)

  simd512.enable()
  proof unfold are_origins(@rows[y], @gap, @gap, y, @gap.width)
  copy_colors(@canvas.bytes[@canvas.start_of(0, y)..], edit colors)
  for k, run in @rows[y] {
    // A pixel that no run has reached is still the canvas's own.
    invariant every x in 0..@gap.width {
      if origin_count(@rows[y][..k], x) == 0 { @shows(colors, x, x, y) }
    }

    invariant every earlier in @rows[y][..k] {
      every x in earlier.start..earlier.end {
        origin_count(@rows[y][..k], x) > 0
          and @shows(colors, x, x + earlier.origin.dx, y + earlier.origin.dy)
      }
    }

    prove every x in run.start..run.end { origin_count(@rows[y][..k], x) == 0 } by {
      prove origin_count(@rows[y][..k + 1], x) <= origin_count(@rows[y], x)
    }

    from = @canvas.start_of(Int(run.start) + run.origin.dx, y + run.origin.dy)
    copy_colors(@canvas.bytes[from..], edit colors[3 * Int(run.start)..3 * Int(run.end)])
  }
}
