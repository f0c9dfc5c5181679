// A picture or a mask whose header has been read.
import io
import ./netpbm { Layout }
import ./picture { Picture }

// A file that's read in pieces comes with how it was when it was opened.
pub data Input { layout: Layout, contents: Contents }
  where if contents is :whole(bytes) { bytes.size == layout.file_size() } else { true }

pub type Contents = whole(List<u8>) | in_pieces(io.File, io.Stat)

// How much is read before the first look for a header. That doubles until it's enough.
pub const front_size = 4096

// Of an ordinary file, this reads just the header. One that has no size, such as a pipe, is kept
// whole.
pub fn Input.open(path: Path) -> Input {
  file = io.open(path)
  stat = file.stat()
  if stat.kind == :file and Size.of(stat.size) is some(size) and size > 0 {
    layout = find_layout(file, size) catch netpbm.Problem(problem) {
      // A size that's out of date is a reason to read again, and not to refuse.
      if file.stat() != stat { return Input.read(path) }
      fail problem
    }

    return Input { layout, contents: :in_pieces(file, stat) }
  }

  whole(read_stream(file))
}

// Reads a file whole, and again if it changes meanwhile.
pub fn Input.read(path: Path) -> Input { whole(io.read(path)) }

fn whole(take bytes: List<u8>) -> Input {
  Input { layout: netpbm.read_layout(bytes, bytes.size), contents: :whole(bytes) }
}

fn find_layout(file: io.File, size: Size) -> Layout {
  var wanted: Size = min(front_size, size)
  loop {
    var front = List.filled(wanted, u8(0))
    count = file.read_at(0, edit front)
    return netpbm.read_layout(front[..count], size) catch :header_cut_short {
      if wanted == size { fail netpbm.Problem.header_cut_short }
      wanted = min(2 * wanted, size)
      continue
    }
  }
}

// Reads to the end, but gives up on a problem that more bytes can't mend.
fn read_stream(file: io.File) -> List<u8> {
  var bytes = List<u8>(), next_look = front_size
  file.read_with(chunk => {
    bytes.extend(chunk)
    if bytes.size >= next_look {
      next_look = 2 * bytes.size
      _ = netpbm.read_layout(bytes, bytes.size) catch :header_cut_short | :cut_short { return }
    }
  })

  bytes
}

pub fn Input.of(shown: Picture) -> Input {
  var colors = List.filled(3 * shown.cells.size, u8(0))
  for y in 0..shown.height {
    picture.draw_row(shown, y, edit colors.chunk(y, 3 * shown.width))
  }

  Input {
    layout: Layout { width: shown.width, height: shown.height, channels: 3, start: 0 },
    contents: :whole(colors),
  }
}

// Whether all that's been read of it so far has agreed with `file`. A proof can't know that a file
// stays as it is, so this is the condition of each claim about what it holds.
pub spec fn Input.holds(self, file: [u8]) -> Bool {
  match @contents {
    :whole(bytes) => bytes == file
    :in_pieces(open, _) => io.holds(open.name, file)
  }
}

pub fn Input.read_at(self, at: Size, edit buffer: [u8]) {
  require buffer.size > 0, at + buffer.size <= @layout.file_size()
  claim every file: List<u8> {
    if succeeds and @holds(file) { appears_at(file, buffer, at) }
  }

  match @contents {
    :whole(bytes) => buffer.copy_from(bytes[at..][..buffer.size])
    :in_pieces(file, _) => if file.read_at(at, edit buffer) < buffer.size {
      fail file.error(:changed)
    }
  }

  @check_unchanged()
}

pub fn Input.check_unchanged(self) {
  if @contents is :in_pieces(file, stat) and file.stat() != stat { fail file.error(:changed) }
}
