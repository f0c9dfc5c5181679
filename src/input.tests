import system { FakeDisk }
import ./samples { encode }
import ./tool { small_photo }

test "a file that changes between two pieces is noticed"
    with Fs, Disk, FileInfo, FileControl = FakeDisk.new() {
  contents = encode(small_photo())
  io.save("photo", contents)
  file = io.open("photo")
  stat = file.stat()
  input = Input {
    layout: netpbm.read_layout(contents, contents.size),
    contents: :in_pieces(file, stat),
  }

  var piece = [u8(0); 30]
  input.read_at(100, edit piece)
  expect piece[..] == contents[100..130]

  io.open_to_write("photo").resize(each(110, contents.size + 1))
  expect input.read_at(100, edit piece) fails io.Error { reason: :changed, .. }
}
