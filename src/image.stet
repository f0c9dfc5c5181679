// Turns the picture and the mask, as their files have them, into a canvas and a gap.
import masks
import cpu/simd512
import ./bitmap { Bitmap, word_size }
import ./canvas { Canvas }
import ./fill
import ./netpbm { Layout }
import ./picture { Picture }

pub data Image { layout: Layout, contents: List<u8> }

pub fn Image.of(shown: Picture) -> Image {
  var contents = List.filled(3 * shown.cells.size, u8(0))
  for y in 0..shown.height {
    picture.draw_row(shown, y, edit contents.chunk(y, 3 * shown.width))
  }

  Image {
    layout: Layout { width: shown.width, height: shown.height, channels: 3, start: 0 },
    contents,
  }
}

pub fn load(photo: Image, mask: Image) -> (Canvas, Bitmap) {
  (width, height) = (photo.layout.width, photo.layout.height)
  if mask.layout.width != width or mask.layout.height != height { fail fill.Problem.sizes_differ }

  gap = Bitmap { width, height, words: paint_in(mask.layout, mask.contents[mask.layout.start..]) }
  var working = Canvas.blank(width, height)
  pixels = photo.contents[photo.layout.start..]
  if photo.layout.channels == 3 {
    working.draw(gap, 0, height, pixels)
  } else {
    working.draw(gap, 0, height, as_colors(pixels))
  }

  (working, gap)
}

simd fn as_colors(grays: [u8]) -> List<u8> {
  var colors = List.filled(3 * grays.size, u8(0))
  for x, level in grays {
    (colors[3 * x], colors[3 * x + 1], colors[3 * x + 2]) = (level, level, level)
  }

  colors
}

// Returns a bitmap's words for whole rows of a mask, in which light pixels are paint and dark ones
// aren't.
simd fn paint_in(layout: Layout, rows: [u8]) -> List<u64> {
  simd512.enable()
  var words = List<u64>(), light = List.filled(layout.width.round_up(word_size), u8(0))
  for row in rows.chunks(layout.width * layout.channels) {
    if layout.channels == 3 {
      canvas.measure_light(row, edit light[..layout.width])
    } else {
      light[..layout.width].copy_from(row)
    }

    for column in 0..light.size / word_size {
      levels = light[column * word_size..][..word_size]
      words.push(masks.bitmask_x64(k => levels[k] >= 128))
    }
  }

  words
}
