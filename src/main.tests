// These tests run the real main on a simulated machine.
import system { FakeDisk }
import server/scenarios { CommandResult, read_file_bytes, run_command, write_file }
import ./plain/fill as plain_fill
import ./plain/origin_map as plain_map
import ./plain/scraps as plain_scraps
import ./samples { Blot, decode, encode, mask_of, static_noise }

fn with_tool(scene: fn()) {
  scenarios.run(main, autostart: false, files: [("taken", "")], scene)
}

fn saved_picture(name: Str) -> Picture {
  decode(read_file_bytes(name) else panic("{name} wasn't saved"))
}

test "demo saves the snap that it makes up, its mask and its fill" with scenarios {
  with_tool(() => {
    expect run_command("demo --scene wall --width 50 --seed 3 -o out").exit_code == 0
    snap = Snap { scene: :wall, width: 50, seed: 3 }
    expect saved_picture("out/picture.ppm") == snap.picture()
    expect picture.mask_from(saved_picture("out/mask.ppm")) == snap.mask()
    expect saved_picture("out/filled.ppm")
      == plain_fill.fill(snap.picture(), snap.mask(), 3).picture
  })
}

test "--png changes the format" with scenarios {
  with_tool(() => {
    expect run_command("demo --width 50 --png -o out").exit_code == 0
    photo = Snap { scene: :beach, width: 50, seed: 1 }.picture()
    expect read_file_bytes("out/picture.png")
      == png.encode(50, 32, (y, edit row) => picture.draw_row(photo, y, edit row))
    expect read_file_bytes("out/picture.ppm") is none
  })
}

test "a wrong command line exits with 2, and a folder that can't be made with 1" with scenarios {
  with_tool(() => {
    expect run_command("demo").exit_code == 2
    expect run_command("demo --width 49 -o out").exit_code == 2
    expect run_command("demo --scene moon -o out").exit_code == 2
    expect run_command("demo --width 50 -o taken")
      == CommandResult { exit_code: 1, stderr: "vanish: \"taken\": it isn't a folder\n" }
  })
}

fn small_photo() -> Picture { static_noise(12, 10, 1) }

fn small_mask() -> picture.Mask {
  mask_of(12, 10, [Blot { left: 0, top: 1, width: 2, height: 3 }])
}

fn write_inputs(photo_name: Str, mask_name: Str) {
  write_file(photo_name, encode(small_photo()))
  write_file(mask_name, encode(picture.drawing_of(small_mask())))
}

fn refusal(message: Str) -> CommandResult {
  CommandResult { exit_code: 1, stderr: "vanish: {message}\n" }
}

test "fill saves the filled picture and its origins" with scenarios {
  with_tool(() => {
    write_inputs("photo", "mask")
    done = plain_fill.fill(small_photo(), small_mask(), 5)
    found = plain_scraps.find(done.origins)
    count = found.size.with_noun("scrap", "scraps")
    expect run_command("fill photo mask --seed 5 -o out")
      == CommandResult { stdout: "Filled 6 pixels with {count} of scenery.\n" }
    expect saved_picture("out/origins.ppm") == plain_map.draw(done, found)
    expect saved_picture("out/filled.ppm") == done.picture
    expect read_file_bytes("out/origins.csv") == done.origins_csv().bytes
  })
}

test "an input that can't be used is explained, and nothing is saved" with scenarios {
  with_tool(() => {
    write_inputs("photo", "mask")
    write_file("dot", "P5 1 1 255 ~")
    write_file("white", encode(picture.grid_of(12, 10, (_, _) => picture.gray(255))))
    expect run_command("fill photo gone -o out") == refusal("\"gone\": no such file or folder")
    expect run_command("fill taken mask -o out")
      == refusal("taken: it isn't a binary PPM or PGM file (P6 or P5)")
    expect run_command("fill photo dot -o out")
      == refusal("the mask has to be the same size as the picture")
    expect run_command("fill photo white -o out")
      == refusal("there's no scenery to borrow: no square of 8 by 8 pixels is clear of the mask")
    expect read_file_bytes("out/filled.ppm") is none
  })
}

test "a result never replaces an input" with scenarios {
  name = each("filled.ppm", "origins.ppm", "origins.csv")
  (photo, mask) = each((name, "other"), ("other", name))
  with_tool(() => {
    write_inputs(photo, mask)
    expect run_command("fill {photo} {mask} -o .")
      == refusal("{name}: a result would replace it, so choose another --out")
    expect saved_picture(photo) == small_photo()
    expect picture.mask_from(saved_picture(mask)) == small_mask()
  })
}

test "a header may be longer than what's read to find it" with scenarios {
  with_tool(() => {
    write_inputs("photo", "mask")
    write_file("wordy", concat(["P6 #", "!".repeat(front_size), encode(small_photo())[2..]]))
    expect run_command("fill wordy mask -o out").exit_code == 0
    expect saved_picture("out/filled.ppm")
      == plain_fill.fill(small_photo(), small_mask(), 1).picture
  })
}

test "a file that changes between two pieces is noticed"
    with Fs, Disk, FileInfo, FileControl = FakeDisk.new() {
  contents = encode(small_photo())
  io.save("photo", contents)
  file = io.open("photo")
  stat = file.stat()
  input = Input {
    layout: netpbm.read_layout(contents, contents.size),
    contents: :in_pieces(file, stat),
  }

  var piece = [u8(0); 30]
  input.read_at(100, edit piece)
  expect piece[..] == contents[100..130]

  io.open_to_write("photo").resize(each(110, contents.size + 1))
  expect input.read_at(100, edit piece) fails io.Error { reason: :changed, .. }
}
