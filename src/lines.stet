// The lines that cross the hole, along its rows and its columns, and the scenery at their ends.
import ./bitmap { Bitmap, each_bit, is_bit_set, word_size }
import ./canvas { Canvas, Sample }

// A stretch of hole in row or column number `at`, from `start` up to `end`.
pub data Line { is_row: Bool, at: Int, start: Int, end: Int }

pub inline fn Line.length(self) -> Int { @end - @start }

pub inline fn Line.place(self, step: Int) -> (Int, Int) {
  if @is_row { (step, @at) } else { (@at, step) }
}

// The samples just before it and just after it. There's none where it runs off the picture.
pub fn Line.ends(self, canvas: Canvas) -> (Sample?, Sample?) {
  (sample_at(canvas, @place(@start - 1)), sample_at(canvas, @place(@end)))
}

fn sample_at(canvas: Canvas, place: (Int, Int)) -> Sample? {
  (x, y) = place
  if 0 <= x < canvas.width and 0 <= y < canvas.height { canvas.sample(x, y) } else { none }
}

// Visits the lines along the rows, and then those along the columns.
pub inline fn each_line(hole: Bitmap, f: fn(Line)) {
  for y in 0..hole.height {
    hole.each_run(y, (start, end) => f(Line { is_row: true, at: y, start, end }))
  }

  // A column's line starts or ends wherever a row of the hole differs from the one above it.
  var starts = List.filled(hole.width, 0)
  for row in 0..=hole.height {
    for column in 0..hole.stride() {
      here = hole.word(column, row)
      each_bit(here ^ hole.word(column, row - 1), bit => {
        x = column * word_size + bit
        if is_bit_set(here, bit) {
          starts[x] = row
        } else {
          f(Line { is_row: false, at: x, start: starts[x], end: row })
        }
      })
    }
  }
}
