// Turns the picture and the mask, as their files have them, into a canvas and a gap. It reads a
// piece at a time, so neither file has to be held whole.
import cores
import masks
import cpu/simd512
import ./bitmap { Bitmap, word_size, words_for }
import ./canvas { Canvas }
import ./netpbm { Layout }

// `read` fills a buffer with the bytes from some place in the file. Each core reads whole rows,
// about `piece_size` bytes of them at a time.
pub fn load_mask<E: Copy>(
  layout: Layout,
  piece_size: Size,
  read: concurrent fn(Int, edit [u8]) fails E,
) -> Bitmap {
  row_size = layout.width * layout.channels
  rows_in_piece = min(piece_size.ceil_div(row_size), layout.height)
  rows_in_job = rows_in_piece * pieces_in_job
  tops = List.filled_by(layout.height.ceil_div(rows_in_job), k => k * rows_in_job)
  parts = cores.map(tops, first => {
    var piece = List.filled(rows_in_piece * row_size, u8(0)), words = List<u64>()
    for top in first..min(first + rows_in_job, layout.height) by rows_in_piece {
      edit rows = piece[..min(rows_in_piece, layout.height - top) * row_size]
      read(layout.start + top * row_size, edit rows)
      add_paint(layout, rows, edit words)
    }

    words
  })

  Bitmap { width: layout.width, height: layout.height, words: parts.flatten() }
}

const pieces_in_job = 8

// One core reads a piece, and then they all draw it.
pub fn load_picture<E>(
  layout: Layout,
  gap: Bitmap,
  piece_size: Size,
  read: fn(Int, edit [u8]) fails E,
) -> Canvas {
  require gap.width == layout.width, gap.height == layout.height

  (row_size, height) = (layout.width * layout.channels, layout.height)
  rows_in_piece = piece_size.ceil_div(3 * layout.width)
  var working = Canvas.blank(layout.width, height)
  var piece = List.filled(min(rows_in_piece + 2, height) * row_size, u8(0))
  for top in 0..height by rows_in_piece {
    bottom = min(top + rows_in_piece, height)
    first = max(top - 1, 0)
    edit rows = piece[..(min(bottom + 1, height) - first) * row_size]
    read(layout.start + first * row_size, edit rows)
    if layout.channels == 3 {
      working.draw(gap, top, bottom, rows)
    } else {
      working.draw(gap, top, bottom, as_colors(rows))
    }
  }

  working
}

simd fn as_colors(grays: [u8]) -> List<u8> {
  var colors = List.filled(3 * grays.size, u8(0))
  for x, level in grays {
    (colors[3 * x], colors[3 * x + 1], colors[3 * x + 2]) = (level, level, level)
  }

  colors
}

// Adds a bitmap's words for whole rows of a mask, in which light pixels are paint and dark ones
// aren't.
simd fn add_paint(layout: Layout, rows: [u8], edit words: List<u64>) {
  simd512.enable()
  var light = List.filled(layout.width.round_up(word_size), u8(0))
  for row in rows.chunks(layout.width * layout.channels) {
    if layout.channels == 3 {
      canvas.measure_light(row, edit light[..layout.width])
    } else {
      light[..layout.width].copy_from(row)
    }

    for column in 0..light.size / word_size {
      levels = light[column * word_size..][..word_size]
      words.push(masks.bitmask_x64(k => levels[k] >= 128))
    }
  }
}
