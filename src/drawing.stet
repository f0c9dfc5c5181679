// An image to be saved. Its rows are made as they're needed, so it's never held whole.
import ./fill { Fill }
import ./netpbm
import ./origin_map { OriginMap }
import ./picture { Picture, Side }
import ./sink { Sent, send }

pub type Drawing = picture(read Picture) | filled(read Fill) | origins(read Fill, read OriginMap)

pub fn Drawing.width(self) -> Side {
  match self {
    :picture(shown) => shown.width
    :filled(done) | :origins(done, _) => done.gap.width
  }
}

pub fn Drawing.height(self) -> Side {
  match self {
    :picture(shown) => shown.height
    :filled(done) | :origins(done, _) => done.gap.height
  }
}

// Whether `colors` is right for row `y`. That's only said of a filled picture.
pub spec fn Drawing.is_row(self, y: Int, colors: [u8]) -> Bool {
  opaque
  if self is :filled(done) { done.is_row(y, colors) } else { true }
}

// Whether `bytes` is just `count` rows from `top` on, each after `margin` bytes of something else.
pub spec fn Drawing.are_rows(self, top: Int, count: Int, margin: Size, bytes: [u8]) -> Bool {
  size = margin + 3 * @width()
  bytes.size == count * size and every k in 0..count {
    (k + 1) * size <= bytes.size and @is_row(top + k, bytes[k * size + margin..(k + 1) * size])
  }
}

// Writes a row, with three bytes for each pixel.
fn Drawing.draw_row(self, y: Int, edit colors: [u8]) {
  claim @is_row(y, colors)

  match self {
    :picture(shown) => picture.draw_row(shown, y, edit colors)
    :filled(done) => done.draw_row(y, edit colors)
    :origins(done, map) => map.draw_row(done, y, edit colors)
  }
}

// Writes `count` rows from `top` on, and skips `margin` bytes before each.
pub fn Drawing.draw_rows(self, top: Int, count: Size, margin: Size, edit bytes: [u8]) {
  require bytes.size == count * (margin + 3 * @width())
  claim @are_rows(top, count, margin, bytes)

  size = margin + 3 * @width()
  for k in 0..count {
    @draw_row(top + k, edit bytes[k * size + margin..(k + 1) * size])
  }
}

// About how many bytes are written at a time.
const piece_size = 256 * 1024

// Passes a PPM file to `add`, a piece at a time.
pub fn Drawing.write_ppm<E>(self, add: fn([u8]) fails E) -> Sent {
  spec header = netpbm.ppm_header(@width(), @height()).bytes
  claim if succeeds {
    header.is_prefix_of(result) and @are_rows(0, @height(), 0, result[header.size..])
  }

  (row_size, height) = (3 * @width(), @height())
  rows_in_piece = min(piece_size.ceil_div(row_size), height)
  var piece = List.filled(rows_in_piece * row_size, u8(0)), sent: Sent = proof_only([]), top = 0
  send(netpbm.ppm_header(@width(), height), edit sent, add)
  while top < height {
    // The header and the rows above `top` have been sent.
    invariant header.is_prefix_of(sent) and @are_rows(0, top, 0, sent[header.size..])

    count = min(rows_in_piece, height - top)
    edit rows = piece[..count * row_size]
    @draw_rows(top, count, 0, edit rows)
    proof rows_join(self, top, count, sent[header.size..], rows)
    send(rows, edit sent, add)
    top += count
  }

  sent
}

proof fn rows_join(drawing: Drawing, top: Int, count: Int, above: [u8], below: [u8]) {
  require 0 <= top, 0 <= count
  require drawing.are_rows(0, top, 0, above), drawing.are_rows(top, count, 0, below)
  claim drawing.are_rows(0, top + count, 0, above + below)
}
