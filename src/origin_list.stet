// Lists each filled pixel, its origin and the top left of its source patch, as CSV.
import hint
import ./elect { Run }

const heading = "x,y,from_x,from_y,patch_x,patch_y\n"

// Six numbers of up to ten digits with a byte after each, and room to write a whole word at the
// end.
const max_line_size = 6 * 11 + 8

const piece_size = 256 * 1024

// Passes the list to `add`, a piece at a time. `rows` has each row's runs.
pub fn write<E>(rows: [List<Run>], add: fn([u8]) fails E) {
  var piece = List.filled(piece_size + max_line_size, u8(0)), size: Size = heading.size
  piece[..size].copy_from(heading)
  for y, runs in rows {
    for run in runs {
      var x = Int(run.start)
      while x < run.end {
        (x, size) = put_lines(edit piece, size, run, x, y)
        if size >= piece_size { add(piece[..replace(edit size, 0)]) }
      }
    }
  }

  add(piece[..size])
}

// Writes the lines for a run's pixels from `first` on, until the piece is full. Returns the next
// pixel and the piece's new size.
fn put_lines(edit piece: [u8], size: Size, run: Run, first: Int, y: Int) -> (Int, Size) {
  origin = run.origin
  var x = first, at = size
  while x < run.end and at < piece_size {
    (u, v) = (x + origin.dx, y + origin.dy)
    for number in [x, y, u, v, u - origin.across, v - origin.down] {
      at = put_number(edit piece, at, number)
    }

    piece[at - 1] = '\n'
    x += 1
  }

  (x, at)
}

// Each number below 10,000 as text with a comma after it, and the size of that in the top byte.
const short_numbers: List<u64> = List.filled_by(10_000, number => {
  text = "{number},"
  text.bytes.load_le64_padded() | (u64(text.size) << 56)
})

// Writes a number and a comma, and returns where they end. It may spoil the next few bytes.
inline fn put_number(edit piece: [u8], at: Size, number: Int) -> Size {
  if not 0 <= number < short_numbers.size { return put_long_number(edit piece, at, number) }

  piece.store_le64(at, short_numbers[number])
  at + Size(short_numbers[number] >> 56)
}

fn put_long_number(edit piece: [u8], at: Size, number: Size) -> Size {
  hint.no_inline()
  end = at + number.ilog10() + 1
  var rest = number
  for edit digit in reverse piece[at..end] {
    digit = '0' + u8(rest % 10)
    rest /= 10
  }

  piece[end] = ','
  end + 1
}
