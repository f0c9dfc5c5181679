// A picture or a mask whose header has been read.
import io
import ./netpbm { Layout }
import ./picture { Picture }

// A file that's read in pieces comes with how it was when it was opened.
pub data Input { layout: Layout, contents: Contents }
  where if contents is :whole(bytes) { bytes.size == layout.file_size() } else { true }

pub type Contents = whole(List<u8>) | in_pieces(io.File, io.Stat)

pub fn Input.of(shown: Picture) -> Input {
  var colors = List.filled(3 * shown.cells.size, u8(0))
  for y in 0..shown.height {
    picture.draw_row(shown, y, edit colors.chunk(y, 3 * shown.width))
  }

  Input {
    layout: Layout { width: shown.width, height: shown.height, channels: 3, start: 0 },
    contents: :whole(colors),
  }
}

// Whether all that's been read of it so far has agreed with `file`. A proof can't know that a file
// stays as it is, so this is the condition of each claim about what it holds.
pub spec fn Input.holds(self, file: [u8]) -> Bool {
  match @contents {
    :whole(bytes) => bytes == file
    :in_pieces(open, _) => io.holds(open.name, file)
  }
}

pub fn Input.read_at(self, at: Size, edit buffer: [u8]) {
  require buffer.size > 0, at + buffer.size <= @layout.file_size()
  claim every file: List<u8> {
    if succeeds and @holds(file) { appears_at(file, buffer, at) }
  }

  match @contents {
    :whole(bytes) => buffer.copy_from(bytes[at..][..buffer.size])
    :in_pieces(file, _) => if file.read_at(at, edit buffer) < buffer.size {
      fail file.error(:changed)
    }
  }

  @check_unchanged()
}

pub fn Input.check_unchanged(self) {
  if @contents is :in_pieces(file, stat) and file.stat() != stat { fail file.error(:changed) }
}
