// Writes PNG files, which more viewers can show than PPM. The pixels aren't compressed.
import crc
import ./drawing { Drawing }

const signature: [u8; 8] = [0x89, 'P', 'N', 'G', '\r', '\n', 0x1a, '\n']

// The most that one of DEFLATE's stored blocks can hold.
const max_block_size = 65_535

pub fn encode(shown: Drawing) -> List<u8> {
  var header = List<u8>()
  header.put_be32(u32(shown.width()))
  header.put_be32(u32(shown.height()))
  header.extend([8, 2, 0, 0, 0])  // 8 bits to a channel, RGB, and not interlaced.

  var file = copy signature[..]
  add_chunk(edit file, "IHDR", header)
  for part in zlib_stream(scanlines(shown)).chunks(1 << 20) { add_chunk(edit file, "IDAT", part) }

  add_chunk(edit file, "IEND", [])
  file
}

// Each line starts with a 0, which says that it has no filter.
fn scanlines(shown: Drawing) -> List<u8> {
  claim shown.are_rows(0, shown.height(), 1, result)

  var lines = List.filled(shown.height() * (1 + 3 * shown.width()), u8(0))
  shown.draw_rows(0, shown.height(), 1, edit lines)
  lines
}

// Wraps the bytes in stored blocks (RFC 1950 and RFC 1951).
fn zlib_stream(bytes: [u8]) -> List<u8> {
  require not bytes.is_empty()

  var stream: List<u8> = [0x78, 0x01]
  for start in 0..bytes.size by max_block_size {
    size = min(max_block_size, bytes.size - start)
    is_last = start + size == bytes.size
    stream.push(if is_last { 1 } else { 0 })
    stream.put_le16(u16(size))
    stream.put_le16(~u16(size))
    stream.extend(bytes[start..start + size])
  }

  stream.put_be32(adler32(bytes))
  stream
}

fn adler32(bytes: [u8]) -> u32 {
  var low = 1, high = 0
  for part in bytes.chunks(max_block_size) {
    for byte in part {
      low += byte
      high += low
    }

    (low, high) = (low % 65_521, high % 65_521)
  }

  u32(high * 65_536 + low)
}

fn add_chunk(edit file: List<u8>, kind: Str, body: [u8]) {
  file.put_be32(u32(body.size))
  file.extend(kind)
  file.extend(body)
  file.put_be32(crc.crc32(crc.crc32(0, kind), body))
}
