// Rules 1 to 3 of NOTES.md, in terms of the two files that were given. Nothing here is compiled.
import ./bitmap
import ./elect { Run, are_origins, origin_count }
import ./fill { Fill }
import ./image
import ./netpbm { Layout }

// The bytes of the picture and of the mask, and what their headers say.
pub spec data Given { photo: Layout, photo_file: List<u8>, mask: Layout, mask_file: List<u8> }

// Whether `colors` and `runs` are a fair result for row `y`.
pub spec fn Given.allows_row(self, y: Int, runs: [Run], colors: [u8]) -> Bool {
  colors.size == 3 * @photo.width
    and (every x in 0..@photo.width {
      if @is_paint(x, y) {
        origin_count(runs, x) == 1
      } else {
        origin_count(runs, x) == 0 and @shows(colors, x, x, y)
      }
    })
    and every run in runs {
      0 <= run.start and run.end <= @photo.width and every x in run.start..run.end {
        (u, v) = (x + run.origin.dx, y + run.origin.dy)
        @shows(colors, x, u, v) and @is_clear_patch(u - run.origin.across, v - run.origin.down)
      }
    }
}

spec fn Given.is_paint(self, x: Int, y: Int) -> Bool {
  @mask.is_paint(@mask_file, y * @mask.width + x)
}

// Whether pixel `x` of `colors` has the color that the picture has at (u, v).
spec fn Given.shows(self, colors: [u8], x: Int, u: Int, v: Int) -> Bool {
  opaque
  0 <= u < @photo.width and 0 <= v < @photo.height and every c in 0..3 {
    colors.get(3 * x + c) == @photo.channel(@photo_file, v * @photo.width + u, c)
  }
}

// Whether the square of 8 by 8 with this top left is wholly inside the picture, with no paint.
spec fn Given.is_clear_patch(self, left: Int, top: Int) -> Bool {
  0 <= left <= @photo.width - 8 and 0 <= top <= @photo.height - 8 and every y in top..top + 8 {
    every x in left..left + 8 { not @is_paint(x, y) }
  }
}

// Whether a fill's gap is the mask's paint, and its scenery is the picture's.
pub spec fn Given.is_behind(self, done: Fill) -> Bool {
  done.gap.width == @photo.width
    and done.gap.height == @photo.height
    and image.is_paint_of(done.gap, @mask, @mask_file)
    and every i in 0..4 * (@photo.height * @photo.width) {
      i % 4 == 3
        or done.gap.has_nth(i / 4)
        or done.canvas.bytes.get(i) == @photo.channel(@photo_file, i / 4, i % 4)
    }
}

// Each row that such a fill draws keeps the rules.
pub proof fn row_is_allowed(given: Given, done: Fill, y: Int, colors: [u8]) {
  require given.is_behind(done), done.is_row(y, colors)
  claim given.allows_row(y, done.rows[y], colors)

  unfold are_origins(done.rows[y], done.gap, y, done.gap.width)
  unfold image.is_paint_of(done.gap, given.mask, given.mask_file)
  prove every x in 0..done.gap.width {
    if not done.gap.has(x, y) { given.shows(colors, x, x, y) }
  } by {
    scenery_is_given(given, done, colors, x, x, y)
  }

  prove every run in done.rows[y] {
    every x in run.start..run.end {
      (u, v) = (x + run.origin.dx, y + run.origin.dy)
      given.shows(colors, x, u, v)
        and given.is_clear_patch(u - run.origin.across, v - run.origin.down)
    }
  } by {
    (u, v) = (x + run.origin.dx, y + run.origin.dy)
    prove done.gap.is_clear_patch(u - run.origin.across, v - run.origin.down)
    scenery_is_given(given, done, colors, x, u, v)
  }
}

proof fn scenery_is_given(given: Given, done: Fill, colors: [u8], x: Int, u: Int, v: Int) {
  require given.is_behind(done), 0 <= u < done.gap.width, 0 <= v < done.gap.height
  claim if done.shows(colors, x, u, v) and not done.gap.has(u, v) { given.shows(colors, x, u, v) }

  bitmap.nth_is_at(done.gap, v * done.gap.width + u, u, v)
  scaling_keeps_order(v, done.gap.height, done.gap.width)
}
