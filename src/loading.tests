// Which inputs are refused, and how they're read, by running the real main.
import file_details
import system { FakeDisk, FakeEnv }
import server/scenarios { main_host, read_file_bytes, remove_file, run_command, write_file }
import ./input { front_size }
import ./main { run_from_arguments, with_tool }
import ./picture
import ./plain/fill as plain_fill
import ./samples { Blot, encode, mask_from, mask_of, static_noise }
import ./tool {
  file_names, files_in, pause_at_each_file_operation, plain_results, refusal, saved_picture,
  saved_results, small_keep, small_mask, small_photo, write_inputs, write_mask,
}

// It takes at least this many to open both inputs and read their headers, before any pixel is read.
const operations_to_open = 14

// Every path in out/ that a run of this command has a file at, at any moment.
fn paths_used_by(command: Str) -> Set<Text> {
  var paths = Set<Text>()
  pause_at_each_file_operation(
    command,
    _ => file_names(),
    (_, seen) => {
      paths.extend((file_names() + (seen else [])).filter(path => path.starts_with("out/")))
      :go_on
    },
  )

  paths
}

// How many bytes have been read from files so far.
fn bytes_read() -> Int {
  Disk.read_at.calls.sum(call => if call.result is :ok(count) { count } else { 0 })
    + Disk.read_at_yielding.calls.sum(call => if call.result is :ok(count) { count } else { 0 })
    + Fs.read.calls.sum(call => if call.result is :ok(bytes) { bytes.size } else { 0 })
}

fn fill_arguments() -> FakeEnv {
  FakeEnv { arguments: ["fill", "photo", "mask", "-o", "out"], trusts_arguments: true }
}

test "an input that can't be used is explained, and nothing is saved" with scenarios {
  with_tool(() => {
    write_inputs("photo", "mask")
    write_file("dot", "P5 1 1 255 ~")
    write_file("white", encode(picture.grid_of(12, 10, (_, _) => picture.gray(255))))
    expect run_command("fill photo gone -o out") == refusal("\"gone\": no such file or folder")
    expect run_command("fill taken mask -o out")
      == refusal("taken: it isn't a binary PPM or PGM file (P6 or P5)")
    expect run_command("fill photo dot -o out")
      == refusal("the mask has to be the same size as the picture")
    expect run_command("fill photo white -o out")
      == refusal("there's no scenery to borrow: no square of 8 by 8 pixels is clear of the mask")
    expect read_file_bytes("out/filled.ppm") is none
  })
}

test "an input that I may not read isn't blamed on --out" with scenarios {
  with_tool(() => {
    write_inputs("photo", "mask")
    main_host().edit_disk(disk => {
      with Fs, Disk, FileInfo, FileControl = edit disk { file_details.chmod("photo", 0o200) }
    })

    expect run_command("fill photo mask -o .") == refusal("\"photo\": access is denied")
  })
}

test "a header may be longer than what's read to find it" with scenarios {
  with_tool(() => {
    write_inputs("photo", "mask")
    write_file("wordy", concat(["P6 #", "!".repeat(front_size), encode(small_photo())[2..]]))
    expect run_command("fill wordy mask -o out").exit_code == 0
    expect saved_picture("out/filled.ppm")
      == plain_fill.fill(small_photo(), small_mask(), 1).picture
  })
}

test "a large file that isn't a picture is refused without being read"
    with Env = fill_arguments(), Fs, Disk, FileInfo, FileControl = FakeDisk.new() {
  io.save("photo", List.filled(1_000_000, u8(0)))
  expect run_from_arguments() fails BadInput { .. }
  expect 0 < bytes_read() < 100_000
}

test "whatever is wrong with a file, little more than its header is read"
    with Env = fill_arguments(), Fs, Disk, FileInfo, FileControl = FakeDisk.new() {
  problem = each(netpbm.Problem.all)
  (bad, good) = each(("photo", "mask"), ("mask", "photo"))
  comment = "#{"!".repeat(each(0, front_size - 8, 3 * front_size))}\n"
  header = match problem {
    :wrong_format => "P3{comment}1 1 255\n"
    :bad_header => "P6{comment}1 x 255\n"
    :header_cut_short => return  // That file is all header.
    :bad_size => "P6{comment}0 1 255\n"
    :not_8_bit => "P6{comment}1 1 65535\n"
    :cut_short => "P6{comment}1000 1000 255\n"
    :trailing_bytes => "P6{comment}1 1 255\n"
  }

  io.save("./{good}", encode(small_photo()))
  io.save("./{bad}", concat([header, List.filled(1_000_000, u8(0))]))
  expect run_from_arguments() fails BadInput { file: bad, why: problem.message }
  expect 0 < bytes_read() < 100_000
}

test "a result never replaces an input" with scenarios {
  name = each("filled.ppm", "origins.ppm", "origins.csv")
  (photo, mask) = each((name, "other"), ("other", name))
  with_tool(() => {
    write_inputs(photo, mask)
    expect run_command("fill {photo} {mask} -o .")
      == refusal("{name}: a result would replace it, so choose another --out")
    expect saved_picture(photo) == small_photo()
    expect mask_from(saved_picture(mask)) == small_mask()
  })
}

test "a picture that a stopped run left unfinished isn't cleared away if it's an input"
    with scenarios {
  leftover = "out/.filled.ppm.2345de34386892e0.saving~"
  with_tool(() => {
    write_inputs(leftover, "mask")
    expect run_command("fill {leftover} mask -o out")
      == refusal("\"{leftover}\": a result would replace it, so choose another --out")
    expect files_in("out").size == 1 and saved_picture(leftover) == small_photo()
  })
}

test "an input is refused and kept if it's anywhere that a fill writes, even for a moment"
    with scenarios {
  set_time_limit(120s)
  options = each("-o out", "--png -o out")
  with_tool(() => {
    write_inputs("photo", "mask")
    paths = paths_used_by("fill photo mask {options}")
    expect paths.size >= 6  // Each result has a hidden name while it's saved.
    for path in paths {
      for (photo, mask) in [(path, Text("mask")), (Text("photo"), path)] {
        write_inputs(photo, mask)
        run = run_command("fill {photo} {mask} {options}")
        expect run.exit_code == 1 and run.stderr.contains("a result would replace it")
        expect saved_picture(photo) == small_photo()
        expect mask_from(saved_picture(mask)) == small_mask()
        remove_file(path)
      }

      write_mask(path, small_keep())
      run = run_command("fill photo mask --keep {path} {options}")
      expect run.exit_code == 1 and run.stderr.contains("a result would replace it")
      expect mask_from(saved_picture(path)) == small_keep()
      remove_file(path)
    }
  })
}

test "an input that changes while it's being read is read again" with scenarios {
  set_time_limit(120s)
  corner = [Blot { left: 9, top: 0, width: 2, height: 2 }]
  (photo, mask) = each(
    (static_noise(12, 10, 2), small_mask()),
    (small_photo(), mask_of(12, 10, corner)),
    (static_noise(11, 9, 2), mask_of(11, 9, corner)),
    (static_noise(10, 12, 2), mask_of(10, 12, corner)),  // These files are as long as the old ones.
  )

  (stale, fresh) = (plain_results(small_photo(), small_mask()), plain_results(photo, mask))
  with_tool(() => {
    write_inputs("photo", "mask")
    var is_after_reading = false, operation = 0
    pause_at_each_file_operation(
      "fill photo mask -o out",
      _ => {
        if photo != small_photo() { write_file("photo", encode(photo)) }
        if mask != small_mask() { write_mask("mask", mask) }
        main_host().edit_disk(disk => disk.is_folder("out"))
      },
      (run, seen) => {
        has_made_folder = seen else panic("it ended before that operation")
        expect run.exit_code == 0 and run.stderr == ""

        // The results are of the new inputs, until the rewrite comes after the last read.
        operation += 1
        results = saved_results("out")
        if operation > operations_to_open and results == stale { is_after_reading = true }
        expect results == if is_after_reading or has_made_folder { stale } else { fresh }
        write_inputs("photo", "mask")
        if has_made_folder { :stop } else { :go_on }
      },
    )
  })
}
