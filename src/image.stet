// Turns the picture and the mask, as their files have them, into a canvas and a bitmap of the
// paint. It reads a piece at a time, so neither file has to be held whole.
import cores
import io
import masks
import system
import cpu/simd512
import ./bitmap { Bitmap, bitmap_of, word_size, words_for }
import ./canvas { Canvas }
import ./input { Input }
import ./netpbm { Layout }
import ./picture { Side }
import ./rules { Given }

// Whether the bits are set just where a mask's file is white.
pub spec fn is_paint_of(paint: Bitmap, layout: Layout, file: [u8]) -> Bool {
  opaque
  paint.width == layout.width and paint.height == layout.height and every y in 0..paint.height {
    every x in 0..paint.width {
      paint.has(x, y) == layout.is_paint(file, y * layout.width + x)
    }
  }
}

// Whether a canvas's first `count` pixels have a file's colors, but for black under the paint.
pub spec fn has_colors_of(
  bytes: [u8],
  count: Int,
  paint: Bitmap,
  layout: Layout,
  file: [u8],
) -> Bool {
  4 * count <= bytes.size and every i in 0..4 * count {
    i % 4 == 3
      or bytes[i] == if paint.has_nth(i / 4) { 0 } else { layout.channel(file, i / 4, i % 4) }
  }
}

// A mask that isn't the size of the picture. A keep mask comes with the name of its file.
pub type WrongSize = mask | keep_mask(name: Text)

WrongSize is Shown {
  fn text(self) -> LogLine {
    match self {
      :mask => "the mask has to be the same size as the picture"
      :keep_mask(name) => {
        "{system.unquoted_line(name)}: the keep mask has to be the same size as the picture"
      }
    }
  }
}

// About how many bytes of a mask are read at a time.
const mask_piece_size = 256 * 1024

pub fn load(photo: Input, mask: Input) -> (Canvas, Bitmap) {
  claim never panics
  claim never uses files except [files.read]
  claim if succeeds { result.1.is_trimmed() }
  claim if succeeds {
    result.0.width == photo.layout.width and result.0.height == photo.layout.height
  }

  // A mask is refused here if it's of another size, and only then.
  claim if mask.layout.width == photo.layout.width and mask.layout.height == photo.layout.height {
    succeeds or fails io.Error { .. }
  } else {
    fails
  }

  claim every file: List<u8> {
    if succeeds and mask.holds(file) { is_paint_of(result.1, mask.layout, file) }
  }

  claim every file: List<u8> {
    if succeeds and photo.holds(file) {
      has_colors_of(result.0.bytes, result.0.height * result.0.width, result.1, photo.layout, file)
    }
  }

  // Together, those are what rules 1 to 3 rest on.
  claim every photo_file: List<u8> {
    every mask_file: List<u8> {
      if succeeds and photo.holds(photo_file) and mask.holds(mask_file) {
        Given { photo: photo.layout, photo_file, mask: mask.layout, mask_file }.is_in(
          result.0, result.1,
        )
      }
    }
  }

  if mask.layout.width != photo.layout.width or mask.layout.height != photo.layout.height {
    // A header that's out of date is a reason to read again, and not to refuse.
    photo.check_unchanged()
    mask.check_unchanged()
    fail WrongSize.mask
  }

  paint = load_mask(mask, mask_piece_size)
  (load_picture(photo, paint, 8 * mask_piece_size), paint)
}

// Returns a keep mask's marks.
pub fn load_keep(keep: Input, name: Str, paint: Bitmap) -> Bitmap {
  claim never panics
  claim never uses files except [files.read]

  // It's refused if it's of another size, and only then.
  spec is_right_size = keep.layout.width == paint.width and keep.layout.height == paint.height
  claim if is_right_size { succeeds or fails io.Error { .. } } else { fails }
  claim every file: List<u8> {
    if succeeds and keep.holds(file) { is_paint_of(result, keep.layout, file) }
  }

  if keep.layout.width != paint.width or keep.layout.height != paint.height {
    keep.check_unchanged()
    fail WrongSize.keep_mask(name)
  }

  load_mask(keep, mask_piece_size)
}

type Positive = Size where it > 0

// Each core reads whole rows, about `piece_size` bytes of them at a time.
fn load_mask(mask: Input, piece_size: Positive) -> Bitmap {
  claim if succeeds {
    result.width == mask.layout.width
      and result.height == mask.layout.height
      and result.is_trimmed()
  }

  claim every file: List<u8> {
    if succeeds and mask.holds(file) { is_paint_of(result, mask.layout, file) }
  }

  Layout { width, height, channels, .. } = mask.layout
  rows_in_piece = min(piece_size.ceil_div(width * channels), height)
  rows_in_job = rows_in_piece * pieces_in_job
  join_parts(mask.layout, read_parts(mask, rows_in_job, rows_in_piece), rows_in_job)
}

fn read_parts(mask: Input, count: Positive, rows_in_piece: Side) -> List<List<List<u64>>> {
  require rows_in_piece <= mask.layout.height
  claim if succeeds { are_sized_for(result, count, mask.layout) }
  claim every file: List<u8> {
    if succeeds and mask.holds(file) { are_parts_of(result, count, mask.layout, file) }
  }

  height = mask.layout.height
  tops = List.filled_by(height.ceil_div(count), k => k * count)
  cores.map(tops, top => read_paint(mask, top, min(top + count, height), rows_in_piece))
}

// Each part has `count` rows, but for the last.
spec fn are_sized_for(parts: [List<List<u64>>], count: Positive, layout: Layout) -> Bool {
  parts.size == layout.height.ceil_div(count) and every k, rows in parts {
    rows.size == min(count, layout.height - k * count) and are_whole(rows, layout.width)
  }
}

const pieces_in_job = 8

fn join_parts(layout: Layout, parts: [List<List<u64>>], count: Positive) -> Bitmap {
  proved require are_sized_for(parts, count, layout)
  claim result.width == layout.width and result.height == layout.height and result.is_trimmed()
  claim every file: List<u8> {
    if are_parts_of(parts, count, layout, file) { is_paint_of(result, layout, file) }
  }

  paint = bitmap_of(layout.width, layout.height, (column, y) => parts[y / count][y % count][column])
  prove every y in 0..layout.height {
    every x in 0..layout.width {
      paint.has(x, y) == has_bit(parts[y / count][y % count][x / 64], x % 64)
    }
  }

  prove every file: List<u8> {
    if are_parts_of(parts, count, layout, file) {
      every y in 0..layout.height { is_row_of(parts[y / count][y % count], y, layout, file) }
    }
  }

  paint
}

// Returns the words of each row from `top` up to `bottom`.
fn read_paint(mask: Input, top: Size, bottom: Size, rows_in_piece: Side) -> List<List<u64>> {
  require top <= bottom <= mask.layout.height, rows_in_piece <= mask.layout.height
  claim if succeeds {
    result.size == bottom - top and are_whole(result, mask.layout.width)
  }

  claim every file: List<u8> {
    if succeeds and mask.holds(file) { are_rows_of(result, top, mask.layout, file) }
  }

  layout = mask.layout
  row_size = layout.width * layout.channels
  var piece = List.filled(rows_in_piece * row_size, u8(0)), rows = List<List<u64>>()
  var light = List.filled(words_for(layout.width) * word_size, u8(0))
  while top + rows.size < bottom {
    invariant top + rows.size <= bottom and are_whole(rows, layout.width)
    invariant every file: List<u8> {
      if mask.holds(file) { are_rows_of(rows, top, layout, file) }
    }

    y = top + rows.size
    count = min(rows_in_piece, bottom - y)
    mask.read_at(layout.start + y * row_size, edit piece[..count * row_size])
    for k in 0..count {
      invariant top + rows.size == y + k and are_whole(rows, layout.width)
      invariant every file: List<u8> {
        if mask.holds(file) { are_rows_of(rows, top, layout, file) }
      }

      row = piece.chunk(k, row_size)
      prove every file: List<u8> {
        if mask.holds(file) { appears_at(file, row, layout.start + (y + k) * row_size) }
      }

      rows.push(paint_in(layout, row, proof_only(y + k), edit light))
    }
  }

  rows
}

spec fn are_whole(rows: [List<u64>], width: Side) -> Bool {
  every words in rows { words.size == words_for(width) }
}

spec fn are_parts_of(parts: [List<List<u64>>], count: Int, layout: Layout, file: [u8]) -> Bool {
  opaque
  every k, rows in parts { are_rows_of(rows, k * count, layout, file) }
}

spec fn are_rows_of(rows: [List<u64>], top: Int, layout: Layout, file: [u8]) -> Bool {
  every k, words in rows { is_row_of(words, top + k, layout, file) }
}

spec fn is_row_of(words: [u64], y: Int, layout: Layout, file: [u8]) -> Bool {
  opaque
  every x in 0..layout.width {
    has_bit(words.get(x / 64) else 0, x % 64) == layout.is_paint(file, y * layout.width + x)
  }
}

// Returns the words for row `y` of a mask, in which light pixels are paint and dark ones aren't.
// `light` is room to work in.
simd fn paint_in(layout: Layout, row: [u8], y: ProofOnly<Int>, edit light: [u8]) -> List<u64> {
  require row.size == layout.width * layout.channels
  require light.size == words_for(layout.width) * word_size
  claim result.size == words_for(layout.width)
  claim every file: List<u8> {
    if appears_at(file, row, layout.start + y * (layout.width * layout.channels)) {
      is_row_of(result, y, layout, file)
    }
  }

  simd512.enable()
  if layout.channels == 3 {
    canvas.measure_light(row, edit light[..layout.width])
  } else {
    light[..layout.width].copy_from(row)
  }

  var words = List<u64>()
  words.reserve(words_for(layout.width))
  for column in 0..words_for(layout.width) {
    invariant words.size == column
    invariant every x in 0..64 * column { has_bit(words[x / 64], x % 64) == (light[x] >= 128) }

    words.push(light_bits(light[column * word_size..][..word_size]))
  }

  words
}

inline fn light_bits(levels: [u8]) -> u64 {
  require levels.size == word_size
  claim every k in 0..64 { has_bit(result, k) == (levels[k] >= 128) }

  masks.bitmask_x64(k => levels[k] >= 128)
}

// One core reads a piece, and then they all draw it.
fn load_picture(photo: Input, paint: Bitmap, piece_size: Positive) -> Canvas {
  require paint.width == photo.layout.width, paint.height == photo.layout.height
  proved require paint.is_trimmed()
  claim if succeeds {
    result.width == paint.width and result.height == paint.height
  }

  claim every file: List<u8> {
    if succeeds and photo.holds(file) {
      has_colors_of(result.bytes, paint.height * paint.width, paint, photo.layout, file)
    }
  }

  layout = photo.layout
  (row_size, height) = (layout.width * layout.channels, layout.height)
  rows_in_piece = piece_size.ceil_div(3 * layout.width)
  var working = Canvas.blank(layout.width, height), top = 0
  var piece = List.filled(min(rows_in_piece + 2, height) * row_size, u8(0))
  while top < height {
    invariant 0 <= top <= height
    invariant every file: List<u8> {
      if photo.holds(file) {
        has_colors_of(working.bytes, top * paint.width, paint, layout, file)
      }
    }

    bottom = min(top + rows_in_piece, height)
    first = max(top - 1, 0)
    edit rows = piece[..(min(bottom + 1, height) - first) * row_size]
    photo.read_at(layout.start + first * row_size, edit rows)
    if layout.channels == 3 {
      working.draw(paint, top, bottom, rows)
    } else {
      working.draw(paint, top, bottom, as_colors(rows))
    }

    top = bottom
  }

  working
}

simd fn as_colors(grays: [u8]) -> List<u8> {
  claim result.size == 3 * grays.size and every i in 0..result.size { result[i] == grays[i / 3] }

  var colors = List.filled(3 * grays.size, u8(0))
  for x, level in grays {
    (colors[3 * x], colors[3 * x + 1], colors[3 * x + 2]) = (level, level, level)
  }

  colors
}
