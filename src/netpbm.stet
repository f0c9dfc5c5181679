// The headers of binary PPM (P6) and PGM (P5) files with 8 bits to a channel.
//
// A file has its magic word, its width, its height and 255, with blanks or # comments between
// them. One more blank follows, and then the pixels in reading order.
must not panic

import ./picture { Side }

pub table Problem  | message: LogLine {
  wrong_format     | "it isn't a binary PPM or PGM file (P6 or P5)"
  bad_header       | "its header is damaged"
  header_cut_short | "it ends in the middle of its header"
  bad_size         | "its width and height have to be from 1 to 2,147,483,647"
  not_8_bit        | "its channels have to go from 0 to 255"
  cut_short        | "it has fewer pixels than its header says"
  trailing_bytes   | "it has more bytes after its last pixel"
}

const digits = ascii_set("0123456789")

// What a file's header says. The pixels are from `start` on, with `channels` bytes for each.
pub data Layout { width: Side, height: Side, channels: Channels, start: Size }
  where start + height * width * channels <= 1 << 56

pub type Channels = Int where it == 1 or it == 3

pub fn Layout.file_size(self) -> Size { @start + @height * @width * @channels }

// Channel `c` of the pixel that has `index` others before it. A gray one has three that are alike.
pub spec fn Layout.channel(self, file: [u8], index: Int, c: Int) -> u8 {
  file.get(@start + if @channels == 3 { 3 * index + c } else { index }) else 0
}

// A mask's pixel is paint if the mean of its channels is 128 or more.
pub spec fn Layout.is_paint(self, file: [u8], index: Int) -> Bool {
  Int(@channel(file, index, 0)) + @channel(file, index, 1) + @channel(file, index, 2) >= 3 * 128
}

// `front` is the start of a file of `file_size` bytes. Once it has the two of the magic word, more
// bytes can only mend `header_cut_short` and `cut_short`.
pub fn read_layout(front: [u8], file_size: Size) -> Layout fails Problem {
  claim if succeeds {
    file_size - result.start == result.width * result.height * result.channels
  }

  is_color = front.starts_with("P6")
  if not is_color and not front.starts_with("P5") { fail :wrong_format }

  var at: Size = 2
  width = Side.of(read_number(front, edit at)) else fail :bad_size
  height = Side.of(read_number(front, edit at)) else fail :bad_size
  if read_number(front, edit at) != 255 { fail :not_8_bit }
  if not front[at].is_space() { fail :bad_header }

  body_size = file_size - (at + 1)
  count = width * height
  channels: Channels = if is_color { 3 } else { 1 }
  if body_size / channels < count { fail :cut_short }
  if body_size > count * channels { fail :trailing_bytes }
  Layout { width, height, channels, start: at + 1 }
}

// Reads the blanks and comments at `at`, of which there must be some, and the number after them.
fn read_number(file: [u8], edit at: Size) -> Int fails Problem {
  require at <= file.size
  claim at <= file.size and (fails or at < file.size)

  var start = at, is_in_comment = false
  while start < file.size {
    byte = file[start]
    is_in_comment = (is_in_comment or byte == '#') and byte is not '\n' | '\r'
    if not is_in_comment and not byte.is_space() { break }
    start += 1
  }

  if start == at and at < file.size { fail :bad_header }
  at = file.skip(start, digits)
  if at == file.size { fail :header_cut_short }
  file[start..at].parse_digits(10) else fail :bad_header
}

pub fn ppm_header(width: Side, height: Side) -> Text { "P6\n{width} {height}\n255\n" }
