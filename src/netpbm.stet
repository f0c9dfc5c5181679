// Reads binary PPM (P6) and PGM (P5) files with 8 bits to a channel, and writes PPM.
//
// A file has its magic word, its width, its height and 255, with blanks or # comments between
// them. One more blank follows, and then the pixels in reading order.
must not panic

import ./picture { Color, Grid, Picture, Side, gray }

pub table Problem | message: LogLine {
  wrong_format    | "it isn't a binary PPM or PGM file (P6 or P5)"
  bad_header      | "its header is damaged"
  bad_size        | "its width and height have to be from 1 to 2,147,483,647"
  not_8_bit       | "its channels have to go from 0 to 255"
  cut_short       | "it has fewer pixels than its header says"
  trailing_bytes  | "it has more bytes after its last pixel"
}

const digits = ascii_set("0123456789")

pub fn decode(file: [u8]) -> Picture fails Problem {
  is_color = file.starts_with("P6")
  if not is_color and not file.starts_with("P5") { fail :wrong_format }

  var at: Size = 2
  width = Side.of(read_number(file, edit at)) else fail :bad_size
  height = Side.of(read_number(file, edit at)) else fail :bad_size
  if read_number(file, edit at) != 255 { fail :not_8_bit }
  if at == file.size or not file[at].is_space() { fail :bad_header }

  body = file[at + 1..]
  count = width * height
  channels = if is_color { 3 } else { 1 }
  if body.size / channels < count { fail :cut_short }
  if body.size > count * channels { fail :trailing_bytes }

  cells = if is_color {
    List.filled_by(count, i => Color {
      red: body[3 * i],
      green: body[3 * i + 1],
      blue: body[3 * i + 2],
    })
  } else {
    body.map(level => gray(level))
  }

  Grid { width, height, cells }
}

// Reads the blanks and comments at `at`, of which there must be some, and the number after them.
fn read_number(file: [u8], edit at: Size) -> Int fails Problem {
  require at <= file.size
  claim at <= file.size

  var start = at, is_in_comment = false
  while start < file.size {
    byte = file[start]
    is_in_comment = (is_in_comment or byte == '#') and byte is not '\n' | '\r'
    if not is_in_comment and not byte.is_space() { break }
    start += 1
  }

  if start == at { fail :bad_header }
  at = file.skip(start, digits)
  file[start..at].parse_digits(10) else fail :bad_header
}

pub fn encode(picture: Picture) -> List<u8> {
  var file = copy "P6\n{picture.width} {picture.height}\n255\n".bytes
  for color in picture.cells { file.extend([color.red, color.green, color.blue]) }
  file
}
