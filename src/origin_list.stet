// Lists each filled pixel, its origin and the top left of its source patch, as CSV.
import ./elect { Origin, Run }
import ./sink { Sent, send }

const heading = "x,y,from_x,from_y,patch_x,patch_y\n"

// What follows the heading, for the first `count` rows: a line for each pixel of each run, in
// order.
spec fn listing(rows: [List<Run>], count: Int) -> [u8] {
  if 0 < count <= rows.size {
    listing(rows, count - 1) + row_lines(rows[count - 1], count - 1)
  } else {
    []
  }
}

spec fn row_lines(runs: [Run], y: Int) -> [u8] {
  runs.flat_map(run => lines(run.start, run.end, y, run.origin))
}

spec fn lines(start: Int, end: Int, y: Int, origin: Origin) -> [u8] {
  decreases end - start

  if end <= start {
    []
  } else {
    lines(start, end - 1, y, origin) + line_for(end - 1, y, origin)
  }
}

spec fn line_for(x: Int, y: Int, origin: Origin) -> [u8] {
  opaque
  (u, v) = (x + origin.dx, y + origin.dy)
  cell(x)
    + cell(y)
    + cell(u)
    + cell(v)
    + cell(u - origin.across)
    + signed_decimal(v - origin.down)
    + "\n"
}

spec fn cell(number: Int) -> [u8] { signed_decimal(number) + "," }

// Six numbers of up to ten digits with a byte after each, and room to write a whole word at the
// end.
const max_line_size = 6 * 11 + 8

const piece_size = 256 * 1024

// Passes the list to `add`, a piece at a time. `rows` has each row's runs.
pub fn write<E>(rows: [List<Run>], add: fn([u8]) fails E) -> Sent {
  claim if succeeds { result == heading + listing(rows, rows.size) }

  var piece = List.filled(piece_size + max_line_size, u8(0)), size: Size = heading.size
  var sent: Sent = proof_only([])
  piece[..size].copy_from(heading)
  for y, runs in rows {
    // What's been sent, and then what's waiting in the piece, lists the rows above this one.
    invariant size <= piece.size and sent + piece[..size] == heading + listing(rows, y)

    spec above = sent + piece[..size]
    for k, run in runs {
      invariant size <= piece.size and sent + piece[..size] == above + row_lines(runs[..k], y)

      spec before = sent + piece[..size]
      var x = Int(run.start)
      while x < run.end {
        invariant sent + piece[..size] == before + lines(run.start, x, y, run.origin)

        spec first = x
        (x, size) = put_lines(edit piece, size, run, x, y)
        proof lines_join(run.start, first, x, y, run.origin)
        if size >= piece_size { send(piece[..replace(edit size, 0)], edit sent, add) }
      }
    }
  }

  send(piece[..size], edit sent, add)
  sent
}

// Writes the lines for a run's pixels from `first` on, until the piece is full. Returns the next
// pixel and the piece's new size.
fn put_lines(edit piece: [u8], size: Size, run: Run, first: Int, y: Int) -> (Int, Size) {
  require size <= piece.size, first <= run.end
  claim first <= result.0 <= run.end and result.1 <= piece.size
  claim piece[..result.1] == (old piece)[..size] + lines(first, result.0, y, run.origin)

  (dx, across, v) = (Int(run.origin.dx), Int(run.origin.across), y + run.origin.dy)
  top = v - run.origin.down
  var x = first, at = size
  if max(Int(run.end) + max(dx, 0), max(y, v)) >= short_count {
    while x < run.end and at < piece_size {
      (x, at) = (x + 1, put_long_line(edit piece, at, x, y, run.origin))
    }

    return (x, at)
  }

  (y_text, v_text, top_text) = (short_text(y), short_text(v), short_text(top))
  while x < run.end and at < piece_size {
    // The piece has gained a line for each pixel before `x`.
    invariant piece[..at] == (old piece)[..size] + lines(first, x, y, run.origin)

    edit line = piece[at..][..max_line_size]
    var end = put_short(edit line, 0, short_text(x))
    end = put_short(edit line, end, y_text)
    end = put_short(edit line, end, short_text(x + dx))
    end = put_short(edit line, end, v_text)
    end = put_short(edit line, end, short_text(x + dx - across))
    end = put_short(edit line, end, top_text)
    end_line(edit line, end)
    prove line[..end] == line_for(x, y, run.origin)
    (x, at) = (x + 1, at + end)
  }

  (x, at)
}

fn put_long_line(edit piece: [u8], at: Size, x: Int, y: Int, origin: Origin) -> Size {
  require at <= piece.size
  claim result <= piece.size and piece[..result] == (old piece)[..at] + line_for(x, y, origin)

  (u, v) = (x + origin.dx, y + origin.dy)
  var end = put_long(edit piece, at, x)
  end = put_long(edit piece, end, y)
  end = put_long(edit piece, end, u)
  end = put_long(edit piece, end, v)
  end = put_long(edit piece, end, u - origin.across)
  end = put_long(edit piece, end, v - origin.down)
  end_line(edit piece, end)
  end
}

// Turns the last comma into a line break.
inline fn end_line(edit line: [u8], end: Size) {
  claim 0 < end <= line.size and line[..end] == (old line)[..end - 1] + "\n"

  line[end - 1] = '\n'
}

// Each number below 10,000 as text with a comma after it, and the size of that in the top 3 bits.
type ShortNumbers { texts: List<u64> }
  claim every number, word in @texts { text_in(word) == cell(number) }

const short_count = 10_000
const short_numbers = ShortNumbers()

spec fn text_in(word: u64) -> [u8] {
  opaque

  claim result.size == word >> 61

  word.le_bytes()[..word >> 61]
}

// This runs when the program is built, so its check does too.
fn ShortNumbers.new() -> ShortNumbers {
  var texts = List<u64>()
  for number in 0..short_count {
    text = "{number},"
    word = text.bytes.load_le64_padded() | (u64(text.size) << 61)
    if word.le_bytes()[..Size(word >> 61)] != text.bytes { panic("a number doesn't fit in a word") }
    prove text_in(word) == cell(number)
    texts.push(word)
  }

  ShortNumbers { texts }
}

inline fn short_text(number: Int) -> u64 {
  claim text_in(result) == cell(number)

  short_numbers.texts[number]
}

// These write a number and a comma, and return where they end. They may spoil the next few bytes.
inline fn put_short(edit line: [u8], at: Size, text: u64) -> Size {
  claim at <= result <= line.size and line[..result] == (old line)[..at] + text_in(text)

  line.store_le64(at, text)
  at + Size(text >> 61)
}

fn put_long(edit piece: [u8], at: Size, number: Size) -> Size {
  claim at <= result <= piece.size and piece[..result] == (old piece)[..at] + cell(number)

  if number < short_count { return put_short(edit piece, at, short_text(number)) }

  // The last four digits go over the comma after the rest.
  end = put_long(edit piece, at, number / 10_000) + 4
  piece[end - 5..end].copy_from("0000,")
  low = short_text(number % 10_000)
  proof last_four_digits(number)
  put_short(edit piece, end - Size(low >> 61), low)
}

proof fn last_four_digits(number: Int) {
  require number >= 10_000

  spec low = signed_decimal(number % 10_000)
  claim 1 <= low.size <= 4
  claim signed_decimal(number)
    == signed_decimal(number / 10_000) + repeated_byte('0', 4 - low.size) + low

  unfold decimal(number) 5
  unfold decimal(number % 10_000) 5
}

proof fn lines_join(start: Int, middle: Int, end: Int, y: Int, origin: Origin) {
  require start <= middle <= end
  decreases end - middle
  claim lines(start, end, y, origin)
    == lines(start, middle, y, origin) + lines(middle, end, y, origin)

  if middle < end { lines_join(start, middle, end - 1, y, origin) }
}
