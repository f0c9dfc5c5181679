// Fills a picture's gap. The search only proposes origins, and this module does the copying.
import cpu/simd512
import ./bitmap { Bitmap }
import ./canvas { Canvas, channels, keeps_scenery }
import ./elect { Run, are_origins, origin_count }
import ./level { Level, clear_patch_counts, has_room_for_patch }
import ./search

// The filled picture isn't kept. Each row is made when it's needed, from the scenery and the runs.
pub type Fill {
  pub readonly canvas: Canvas,  // Only the pixels outside the gap mean anything.
  pub readonly gap: Bitmap,
  pub readonly rows: List<List<Run>>,  // Each row's runs, from left to right.
} where canvas.width == gap.width and canvas.height == gap.height == rows.size
  claim every y, runs in @rows { are_origins(runs, @gap, y, @gap.width) }

pub table Problem | message: LogLine {
  sizes_differ    | "the mask has to be the same size as the picture"
  no_scenery      | "there's no scenery to borrow: no square of 8 by 8 pixels is clear of the mask"
}

pub fn fill(take canvas: Canvas, take gap: Bitmap, seed: Int) -> Fill fails Problem {
  proved require gap.is_trimmed()
  claim if succeeds { result.gap == gap }

  // A mask of the right size is only refused if it has paint and leaves no patch clear.
  claim if gap.width == canvas.width and gap.height == canvas.height {
    succeeds or (fails :no_scenery and gap.has_any() and not gap.has_clear_patch())
  }

  // The search leaves the pixels outside the mask alone.
  claim if succeeds { keeps_scenery(gap, 0, canvas.bytes, result.canvas.bytes) }

  if gap.width != canvas.width or gap.height != canvas.height { fail :sizes_differ }
  if gap.is_blank() {
    rows = List.filled(gap.height, List<Run>())
    return Fill(canvas, gap, rows)
  }

  if not has_room_for_patch(gap.width, gap.height) { fail :no_scenery }

  var level = Level(canvas, gap)
  proof clear_patch_counts(level)
  if level.source_count() == 0 { fail :no_scenery }
  rows = search.choose_origins(edit level, seed)
  (searched, same_gap) = level.into_parts()
  Fill(searched, same_gap, rows)
}

pub fn Fill.new(take canvas: Canvas, take gap: Bitmap, take rows: List<List<Run>>) -> Fill {
  proved require every y, runs in rows { are_origins(runs, gap, y, gap.width) }

  Fill { canvas, gap, rows }
}

pub fn Fill.pixel_count(self) -> Int { @gap.count() }

// Whether `colors` is row `y` of the filled picture: a pixel outside the mask is the canvas's own,
// and a filled one equals the one that its origin points to.
pub spec fn Fill.is_row(self, y: Int, colors: [u8]) -> Bool {
  0 <= y < @gap.height
    and colors.size == 3 * @gap.width
    and (every x in 0..@gap.width { @gap.has(x, y) or @shows(colors, x, x, y) })
    and every run in @rows[y] {
      every x in run.start..run.end { @shows(colors, x, x + run.origin.dx, y + run.origin.dy) }
    }
}

// Whether pixel `x` of `colors` has the color that the canvas has at (u, v).
pub spec fn Fill.shows(self, colors: [u8], x: Int, u: Int, v: Int) -> Bool {
  every c in 0..3 { colors.get(3 * x + c) == @canvas.channel(u, v, c) }
}

// Writes a row of the filled picture, with three bytes for each pixel.
pub simd fn Fill.draw_row(self, y: Int, edit colors: [u8]) {
  require 0 <= y < @gap.height, colors.size == 3 * @gap.width
  claim @is_row(y, colors)

  simd512.enable()
  proof unfold are_origins(@rows[y], @gap, y, @gap.width)
  copy_colors(@canvas.bytes[@canvas.start_of(0, y)..], edit colors)
  for k, run in @rows[y] {
    invariant every x in 0..@gap.width {
      if origin_count(@rows[y][..k], x) == 0 { @shows(colors, x, x, y) }
    }

    invariant every earlier in @rows[y][..k] {
      every x in earlier.start..earlier.end {
        origin_count(@rows[y][..k], x) > 0
          and @shows(colors, x, x + earlier.origin.dx, y + earlier.origin.dy)
      }
    }

    prove every x in run.start..run.end { origin_count(@rows[y][..k], x) == 0 } by {
      prove origin_count(@rows[y][..k + 1], x) <= origin_count(@rows[y], x)
    }

    from = @canvas.start_of(Int(run.start) + run.origin.dx, y + run.origin.dy)
    copy_colors(@canvas.bytes[from..], edit colors[3 * Int(run.start)..3 * Int(run.end)])
  }
}

// Fills `colors` from the first samples, without their roughness.
inline fn copy_colors(samples: [u8], edit colors: [u8]) {
  claim every i in 0..colors.size / 3 * 3 { samples.get(4 * (i / 3) + i % 3) == colors[i] }

  count = colors.size / 3
  these = samples[..channels * count]
  for x in 0..count {
    colors[3 * x] = these[4 * x]
    colors[3 * x + 1] = these[4 * x + 1]
    colors[3 * x + 2] = these[4 * x + 2]
  }
}
