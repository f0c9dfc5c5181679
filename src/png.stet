// Writes PNG files, which more viewers can show than PPM. The pixels aren't compressed.
import crc
import ./picture { Side }

const signature: [u8; 8] = [0x89, 'P', 'N', 'G', '\r', '\n', 0x1a, '\n']

// The most that one of DEFLATE's stored blocks can hold.
const max_block_size = 65_535

// `draw_row` writes a row, with three bytes for each pixel.
pub fn encode(width: Side, height: Side, draw_row: fn(Int, edit [u8])) -> List<u8> {
  var header = List<u8>()
  header.put_be32(u32(width))
  header.put_be32(u32(height))
  header.extend([8, 2, 0, 0, 0])  // 8 bits to a channel, RGB, and not interlaced.

  var file = copy signature[..]
  add_chunk(edit file, "IHDR", header)
  for part in zlib_stream(scanlines(width, height, draw_row)).chunks(1 << 20) {
    add_chunk(edit file, "IDAT", part)
  }

  add_chunk(edit file, "IEND", [])
  file
}

// Each line starts with a 0, which says that it has no filter.
fn scanlines(width: Side, height: Side, draw_row: fn(Int, edit [u8])) -> List<u8> {
  var lines = List.filled(height * (1 + 3 * width), u8(0))
  for y in 0..height { draw_row(y, edit lines.chunk(y, 1 + 3 * width)[1..]) }
  lines
}

// Wraps the bytes in stored blocks (RFC 1950 and RFC 1951).
fn zlib_stream(bytes: [u8]) -> List<u8> {
  require not bytes.is_empty()

  var stream: List<u8> = [0x78, 0x01]
  for start in 0..bytes.size by max_block_size {
    size = min(max_block_size, bytes.size - start)
    is_last = start + size == bytes.size
    stream.push(if is_last { 1 } else { 0 })
    stream.put_le16(u16(size))
    stream.put_le16(~u16(size))
    stream.extend(bytes[start..start + size])
  }

  stream.put_be32(adler32(bytes))
  stream
}

fn adler32(bytes: [u8]) -> u32 {
  var low = 1, high = 0
  for part in bytes.chunks(max_block_size) {
    for byte in part {
      low += byte
      high += low
    }

    (low, high) = (low % 65_521, high % 65_521)
  }

  u32(high * 65_536 + low)
}

fn add_chunk(edit file: List<u8>, kind: Str, body: [u8]) {
  file.put_be32(u32(body.size))
  file.extend(kind)
  file.extend(body)
  file.put_be32(crc.crc32(crc.crc32(0, kind), body))
}
