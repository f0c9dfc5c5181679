// Rules 1 to 3 of NOTES.md, in terms of the files that were given. Nothing here is compiled.
import ./bitmap { Bitmap }
import ./canvas { Canvas, keeps_colors }
import ./elect { Run, are_origins, origin_count }
import ./fill { Fill }
import ./image
import ./margin { is_marked, is_widened }
import ./netpbm { Layout }

// The bytes of the picture and of the mask, and what their headers say. Then how wide the margin
// is, and the keep mask's marks, which it leaves out.
pub spec data Given {
  photo: Layout,
  photo_file: List<u8>,
  mask: Layout,
  mask_file: List<u8>,
  margin: Int = 0,
  keep: Bitmap? = none,
}

// Whether `colors` and `runs` are a fair result for row `y`.
pub spec fn Given.allows_row(self, y: Int, runs: [Run], colors: [u8]) -> Bool {
  colors.size == 3 * @photo.width
    and (every x in 0..@photo.width {
      if @is_gap(x, y) {
        origin_count(runs, x) == 1
      } else {
        origin_count(runs, x) == 0 and @shows(colors, x, x, y)
      }
    })
    and every run in runs {
      0 <= run.start and run.end <= @photo.width and every x in run.start..run.end {
        (u, v) = (x + run.origin.dx, y + run.origin.dy)
        @shows(colors, x, u, v) and @is_clear_patch(u - run.origin.across, v - run.origin.down)
      }
    }
}

// The gap is the paint, and whatever is near it and isn't marked.
spec fn Given.is_gap(self, x: Int, y: Int) -> Bool {
  opaque

  claim if @margin == 0 { result == @is_paint(x, y) }

  @is_paint(x, y) or (@is_near_paint(x, y) and not is_marked(@keep, x, y))
}

spec fn Given.is_paint(self, x: Int, y: Int) -> Bool {
  0 <= x < @mask.width and 0 <= y < @mask.height and @mask.is_paint(@mask_file, y * @mask.width + x)
}

spec fn Given.is_near_paint(self, x: Int, y: Int) -> Bool {
  opaque
  any v in y - @margin..y + @margin + 1 {
    any u in x - @margin..x + @margin + 1 { @is_paint(u, v) }
  }
}

// Whether pixel `x` of `colors` has the color that the picture has at (u, v).
spec fn Given.shows(self, colors: [u8], x: Int, u: Int, v: Int) -> Bool {
  opaque
  0 <= u < @photo.width and 0 <= v < @photo.height and every c in 0..3 {
    colors.get(3 * x + c) == @photo.channel(@photo_file, v * @photo.width + u, c)
  }
}

// Whether the square of 8 by 8 with this top left is wholly inside the picture, with no gap.
spec fn Given.is_clear_patch(self, left: Int, top: Int) -> Bool {
  0 <= left <= @photo.width - 8 and 0 <= top <= @photo.height - 8 and every y in top..top + 8 {
    every x in left..left + 8 { not @is_gap(x, y) }
  }
}

// Whether the gap is the one that was asked for, and the canvas has the picture's colors everywhere
// else.
pub spec fn Given.is_in(self, canvas: Canvas, gap: Bitmap) -> Bool {
  opaque
  gap.width == @photo.width
    and gap.height == @photo.height
    and gap.width == @mask.width
    and gap.height == @mask.height
    and (every y in 0..gap.height {
      every x in 0..gap.width { gap.has(x, y) == @is_gap(x, y) }
    })
    and every i in 0..4 * (@photo.height * @photo.width) {
      i % 4 == 3
        or gap.has_nth(i / 4)
        or canvas.bytes.get(i) == @photo.channel(@photo_file, i / 4, i % 4)
    }
}

// Whether that's so of the two inputs that were loaded last, whatever their files hold.
pub spec fn has_last_inputs(canvas: Canvas, gap: Bitmap, margin: Int, keep: Bitmap?) -> Bool {
  last image.load(photo, mask) returned _ and every photo_file: List<u8> {
    every mask_file: List<u8> {
      if photo.holds(photo_file) and mask.holds(mask_file) {
        Given { photo: photo.layout, photo_file, mask: mask.layout, mask_file, margin, keep }.is_in(
          canvas, gap,
        )
      }
    }
  }
}

// Whether these are the marks of the keep mask that was loaded last, whatever its file holds.
pub spec fn is_last_keep(marks: Bitmap) -> Bool {
  last image.load_keep(keep, _, _) returned _ and every file: List<u8> {
    if keep.holds(file) { image.is_paint_of(marks, keep.layout, file) }
  }
}

// Widening turns the canvas and the paint that were loaded into the canvas and the gap that were
// asked for.
pub proof fn widening_is_given(
  given: Given,
  loaded: Canvas,
  paint: Bitmap,
  canvas: Canvas,
  gap: Bitmap,
) {
  require Given { ..given, margin: 0, keep: none }.is_in(loaded, paint)
  require is_widened(gap, paint, given.margin, given.keep),
    keeps_colors(gap, loaded.bytes, canvas.bytes)
  claim given.is_in(canvas, gap)

  unfold is_widened(gap, paint, given.margin, given.keep)
  prove every x: Int {
    every y: Int { paint.has(x, y) == given.is_paint(x, y) }
  }

  prove every y in 0..gap.height {
    every x in 0..gap.width { gap.has(x, y) == given.is_gap(x, y) }
  }
}

// Each row that a fill of them draws keeps the rules.
pub proof fn row_is_allowed(given: Given, done: Fill, y: Int, colors: [u8]) {
  require given.is_in(done.canvas, done.gap), done.is_row(y, colors)
  claim given.allows_row(y, done.rows[y], colors)

  prove every x in 0..done.gap.width {
    if not done.gap.has(x, y) { given.shows(colors, x, x, y) }
  } by {
    scenery_is_given(given, done, colors, x, x, y)
  }

  prove every run in done.rows[y] {
    every x in run.start..run.end {
      (u, v) = (x + run.origin.dx, y + run.origin.dy)
      given.shows(colors, x, u, v)
        and given.is_clear_patch(u - run.origin.across, v - run.origin.down)
    }
  } by {
    (u, v) = (x + run.origin.dx, y + run.origin.dy)
    prove done.gap.is_clear_patch(u - run.origin.across, v - run.origin.down)
    scenery_is_given(given, done, colors, x, u, v)
  }
}

// The margin does no harm: a pixel that's too far from all paint is the picture's own, with no
// origin, and so is one that the keep mask's file marks and that isn't painted.
pub proof fn margin_spares_the_rest(given: Given, y: Int, runs: [Run], colors: [u8], x: Int) {
  require given.allows_row(y, runs, colors), given.margin >= 0, 0 <= x < given.photo.width

  spec is_spared = origin_count(runs, x) == 0 and given.shows(colors, x, x, y)
  claim is_spared or any u: Int {
    any v: Int {
      given.is_paint(u, v) and max((u - x).abs(), (v - y).abs()) <= given.margin
    }
  }

  claim every keep: Layout {
    every file: List<u8> {
      if given.keep is some(marks)
          and image.is_paint_of(marks, keep, file)
          and marks.contains(x, y) {
        is_spared or given.is_paint(x, y) or not keep.is_paint(file, y * keep.width + x)
      }
    }
  }
}

// No source patch has a pixel that the keep mask's file marks.
pub proof fn row_spares_the_kept(done: Fill, marks: Bitmap, keep: Layout, file: [u8], y: Int) {
  require done.keep == marks, image.is_paint_of(marks, keep, file), 0 <= y < done.rows.size
  claim every run in done.rows[y] {
    every x in run.start..run.end {
      (left, top) = (x + run.origin.dx - run.origin.across, y + run.origin.dy - run.origin.down)
      every v in top..top + 8 {
        every u in left..left + 8 { not keep.is_paint(file, v * keep.width + u) }
      }
    }
  }

  unfold are_origins(done.rows[y], done.gap, marks, y, done.gap.width)
}

proof fn scenery_is_given(given: Given, done: Fill, colors: [u8], x: Int, u: Int, v: Int) {
  require given.is_in(done.canvas, done.gap), 0 <= u < done.gap.width, 0 <= v < done.gap.height
  claim if done.shows(colors, x, u, v) and not done.gap.has(u, v) { given.shows(colors, x, u, v) }

  bitmap.nth_is_at(done.gap, v * done.gap.width + u, u, v)
}
