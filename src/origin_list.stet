// Lists each filled pixel, its origin and the top left of its source patch, as CSV.
import ./elect { Run }

const heading = "x,y,from_x,from_y,patch_x,patch_y\n"

// Six numbers of up to ten digits with a byte after each, and room to write a whole word at the
// end.
const max_line_size = 6 * 11 + 8

const piece_size = 256 * 1024

// Passes the list to `add`, a piece at a time. `rows` has each row's runs.
pub fn write<E>(rows: [List<Run>], add: fn([u8]) fails E) {
  var piece = List.filled(piece_size + max_line_size, u8(0)), size: Size = heading.size
  piece[..size].copy_from(heading)
  for y, runs in rows {
    for run in runs {
      var x = Int(run.start)
      while x < run.end {
        (x, size) = put_lines(edit piece, size, run, x, y)
        if size >= piece_size { add(piece[..replace(edit size, 0)]) }
      }
    }
  }

  add(piece[..size])
}

// Writes the lines for a run's pixels from `first` on, until the piece is full. Returns the next
// pixel and the piece's new size.
fn put_lines(edit piece: [u8], size: Size, run: Run, first: Int, y: Int) -> (Int, Size) {
  (dx, across, v) = (Int(run.origin.dx), Int(run.origin.across), y + run.origin.dy)
  top = v - run.origin.down
  var x = first, at = size
  if max(Int(run.end) + max(dx, 0), max(y, v)) >= short_numbers.size {
    while x < run.end and at < piece_size {
      for number in [x, y, x + dx, v, x + dx - across, top] {
        at = put_long(edit piece, at, number)
      }

      piece[at - 1] = '\n'
      x += 1
    }

    return (x, at)
  }

  (y_text, v_text, top_text) = (short_numbers[y], short_numbers[v], short_numbers[top])
  while x < run.end and at < piece_size {
    edit line = piece[at..][..max_line_size]
    var end = put_short(edit line, 0, short_numbers[x])
    end = put_short(edit line, end, y_text)
    end = put_short(edit line, end, short_numbers[x + dx])
    end = put_short(edit line, end, v_text)
    end = put_short(edit line, end, short_numbers[x + dx - across])
    end = put_short(edit line, end, top_text)
    line[end - 1] = '\n'
    (x, at) = (x + 1, at + end)
  }

  (x, at)
}

// Each number below 10,000 as text with a comma after it, and the size of that in the top 3 bits.
const short_numbers: List<u64> = List.filled_by(10_000, number => {
  text = "{number},"
  text.bytes.load_le64_padded() | (u64(text.size) << 61)
})

// These write a number and a comma, and return where they end. They may spoil the next few bytes.
inline fn put_short(edit line: [u8], at: Size, text: u64) -> Size {
  line.store_le64(at, text)
  at + Size(text >> 61)
}

fn put_long(edit piece: [u8], at: Size, number: Size) -> Size {
  if number < short_numbers.size { return put_short(edit piece, at, short_numbers[number]) }

  // The last four digits go over the comma after the rest.
  end = put_long(edit piece, at, number / 10_000) + 4
  piece[end - 5..end].copy_from("0000,")
  low = short_numbers[number % 10_000]
  put_short(edit piece, end - Size(low >> 61), low)
}
