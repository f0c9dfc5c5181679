// These tests run the real main on a simulated machine.
import file_details
import system { FakeDisk, FakeEnv }
import tasks
import server/scenarios {
  CommandResult, main_host, read_file_bytes, remove_file, run_command, write_file,
}
import ./input { Input, front_size }
import ./netpbm
import ./picture { Color, grid_of }
import ./plain/fill as plain_fill
import ./plain/origin_map as plain_map
import ./plain/scraps as plain_scraps
import ./samples { Blot, encode, mask_from, mask_of, static_noise }
import ./tool {
  demo_refusal, file_names, files_in, flat, pause_at_each_file_operation, plain_results, refusal,
  result_names, saved_picture, saved_results, small_keep, small_mask, small_photo, write_inputs,
  write_mask,
}

// Runs a scene on a simulated machine, where `run_command` runs the real main. Its disk starts with
// just an empty file, named taken.
pub fn with_tool(scene: fn()) {
  scenarios.run(main, autostart: false, files: [("taken", "")], scene)
}

test "a wrong command line exits with 2, and a folder that can't be made with 1" with scenarios {
  with_tool(() => {
    expect run_command("demo").exit_code == 2
    expect run_command("demo --width 49 -o out").exit_code == 2
    expect run_command("demo --scene moon -o out").exit_code == 2
    expect run_command("demo --keep taken -o out").exit_code == 2
    expect run_command("fill taken taken --friend -o out").exit_code == 2
    expect run_command("demo --width 50 -o taken")
      == CommandResult { exit_code: 1, stderr: "vanish: \"taken\": it isn't a folder\n" }
  })
}

test "fill saves the filled picture and its origins" with scenarios {
  with_tool(() => {
    write_inputs("photo", "mask")
    done = plain_fill.fill(small_photo(), small_mask(), 5)
    found = plain_scraps.find(done.origins)
    count = found.size.with_noun("scrap", "scraps")
    expect run_command("fill photo mask --seed 5 -o out")
      == CommandResult { stdout: "Filled 6 pixels with {count} of scenery.\n" }
    expect saved_picture("out/origins.ppm") == plain_map.draw(done, found)
    expect saved_picture("out/filled.ppm") == done.picture
    expect read_file_bytes("out/origins.csv") == done.origins_csv().bytes
  })
}

test "a gray picture is filled where the mask's mean is 128, and not where it's just under"
    with scenarios {
  grays = grid_of(17, 9, (x, y) => u8(if (x, y) == (3, 4) { 'S' } else { 'a' })).cells
  mask = grid_of(17, 9, (x, y) => match (x, y) {
    (1, 1) => Color { red: 194, green: 128, blue: 61 }
    (3, 4) => Color { red: 194, green: 128, blue: 62 }
    else => picture.gray('.')
  })

  with_tool(() => {
    write_file("gray.pgm", concat(["P5 # from my scanner\n17 9\n255\n", grays]))
    write_file("mask.ppm", encode(mask))
    expect run_command("fill gray.pgm mask.ppm -o out")
      == CommandResult { stdout: "Filled 1 pixel with 1 scrap of scenery.\n" }
    expect saved_picture("out/filled.ppm") == flat(17, 9)
  })
}

test "an input that can't be used is explained, and nothing is saved" with scenarios {
  with_tool(() => {
    write_inputs("photo", "mask")
    write_file("dot", "P5 1 1 255 ~")
    write_file("white", encode(picture.grid_of(12, 10, (_, _) => picture.gray(255))))
    expect run_command("fill photo gone -o out") == refusal("\"gone\": no such file or folder")
    expect run_command("fill taken mask -o out")
      == refusal("taken: it isn't a binary PPM or PGM file (P6 or P5)")
    expect run_command("fill photo dot -o out")
      == refusal("the mask has to be the same size as the picture")
    expect run_command("fill photo white -o out")
      == refusal("there's no scenery to borrow: no square of 8 by 8 pixels is clear of the mask")
    expect read_file_bytes("out/filled.ppm") is none
  })
}

test "a result never replaces an input" with scenarios {
  name = each("filled.ppm", "origins.ppm", "origins.csv")
  (photo, mask) = each((name, "other"), ("other", name))
  with_tool(() => {
    write_inputs(photo, mask)
    expect run_command("fill {photo} {mask} -o .")
      == refusal("{name}: a result would replace it, so choose another --out")
    expect saved_picture(photo) == small_photo()
    expect mask_from(saved_picture(mask)) == small_mask()
  })
}

test "a header may be longer than what's read to find it" with scenarios {
  with_tool(() => {
    write_inputs("photo", "mask")
    write_file("wordy", concat(["P6 #", "!".repeat(front_size), encode(small_photo())[2..]]))
    expect run_command("fill wordy mask -o out").exit_code == 0
    expect saved_picture("out/filled.ppm")
      == plain_fill.fill(small_photo(), small_mask(), 1).picture
  })
}

test "a file that changes between two pieces is noticed"
    with Fs, Disk, FileInfo, FileControl = FakeDisk.new() {
  contents = encode(small_photo())
  io.save("photo", contents)
  file = io.open("photo")
  stat = file.stat()
  input = Input {
    layout: netpbm.read_layout(contents, contents.size),
    contents: :in_pieces(file, stat),
  }

  var piece = [u8(0); 30]
  input.read_at(100, edit piece)
  expect piece[..] == contents[100..130]

  io.open_to_write("photo").resize(each(110, contents.size + 1))
  expect input.read_at(100, edit piece) fails io.Error { reason: :changed, .. }
}

test "an input that changes while it's being read is read again" with scenarios {
  set_time_limit(120s)
  corner = [Blot { left: 9, top: 0, width: 2, height: 2 }]
  (photo, mask) = each(
    (static_noise(12, 10, 2), small_mask()),
    (small_photo(), mask_of(12, 10, corner)),
    (static_noise(11, 9, 2), mask_of(11, 9, corner)),
    (static_noise(10, 12, 2), mask_of(10, 12, corner)),  // These files are as long as the old ones.
  )

  (stale, fresh) = (plain_results(small_photo(), small_mask()), plain_results(photo, mask))
  with_tool(() => {
    write_inputs("photo", "mask")
    var is_after_reading = false, operation = 0
    pause_at_each_file_operation(
      "fill photo mask -o out",
      _ => {
        if photo != small_photo() { write_file("photo", encode(photo)) }
        if mask != small_mask() { write_mask("mask", mask) }
        main_host().edit_disk(disk => disk.is_folder("out"))
      },
      (run, seen) => {
        has_made_folder = seen else panic("it ended before that operation")
        expect run.exit_code == 0 and run.stderr == ""

        // The results are of the new inputs, until the rewrite comes after the last read.
        operation += 1
        results = saved_results("out")
        if operation > operations_to_open and results == stale { is_after_reading = true }
        expect results == if is_after_reading or has_made_folder { stale } else { fresh }
        write_inputs("photo", "mask")
        if has_made_folder { :stop } else { :go_on }
      },
    )
  })
}

// It takes at least this many to open both inputs and read their headers, before any pixel is read.
const operations_to_open = 14

test "a result that can't be saved is named, and each of the others is whole, old or new"
    with scenarios {
  blocked = each(0..3)
  fresh = plain_results(small_photo(), small_mask())
  with_tool(() => {
    write_inputs("photo", "mask")
    for k, name in result_names {
      write_file(if k == blocked { "out/{name}/inside" } else { "out/{name}" }, "old")
    }

    names = file_names()
    expect run_command("fill photo mask -o out")
      == refusal("\"out/{result_names[blocked]}\": it's a folder")
    expect file_names() == names
    for k, saved in saved_results("out") {
      if k != blocked { expect saved == "old".bytes or saved == fresh[k] }
    }
  })
}

test "wherever the disk fails, the run says so and leaves whole results, and the next mends them"
    with scenarios {
  set_time_limit(120s)
  fresh = plain_results(small_photo(), small_mask())
  with_tool(() => {
    write_inputs("photo", "mask")
    var has_saved_only_some = false, good_changes = 0
    loop {
      for name in result_names { write_file("out/{name}", "old") }
      names = file_names()
      main_host().edit_disk(disk => { disk.failing_changes = [good_changes] })
      run = run_command("fill photo mask -o out")
      if main_host().edit_disk(disk => not disk.failing_changes.is_empty()) { break }

      saved = saved_results("out")
      for k in 0..3 { expect saved[k] == "old".bytes or saved[k] == fresh[k] }
      if run.exit_code == 0 {
        expect saved == fresh
      } else {
        expect run.exit_code == 1 and run.stdout == "" and run.stderr.starts_with("vanish: \"out")
      }

      if 0 < saved.count(file => file == "old".bytes) < 3 { has_saved_only_some = true }
      expect run_command("fill photo mask -o out").exit_code == 0
      expect saved_results("out") == fresh and file_names() == names
      good_changes += 1
    }

    expect has_saved_only_some
  })
}

test "two fills into one folder leave the results of just one of them" with scenarios {
  set_time_limit(120s)
  other = static_noise(12, 10, 2)
  either = [plain_results(small_photo(), small_mask()), plain_results(other, small_mask())]
  with_tool(() => {
    write_inputs("photo", "mask")
    write_file("other", encode(other))
    runs = simulate(only: [], () => {
      tasks.map(["photo", "other"], name => run_command("fill {name} mask -o out"))
    })

    expect runs.all(run => run.exit_code == 0)
    expect either.has(saved_results("out"))
  })
}

test "any two commands at once leave what they would have, one after the other" with scenarios {
  set_time_limit(120s)
  first = each("fill photo mask", "demo --width 50")
  second = each(
    "fill other mask",
    "fill other mask --png",
    "demo --width 50",
    "demo --width 50 --scene wall",
    "demo --width 50 --scene wall --png",
  )

  // Of two different demos that save under the same names, the later one is refused.
  later = if first == "demo --width 50" and second == "demo --width 50 --scene wall" {
    1
  } else {
    0
  }

  with_tool(() => {
    write_inputs("photo", "mask")
    write_file("other", encode(static_noise(12, 10, 2)))
    expect [first, second].map(command => run_command("{command} -o forth").exit_code) == [0, later]
    expect [second, first].map(command => run_command("{command} -o back").exit_code) == [0, later]
    runs = simulate(only: [], () => {
      tasks.map([first, second], command => run_command("{command} -o out"))
    })

    codes = runs.map(run => run.exit_code)
    expect runs.all(run => run.exit_code == 0 or run == demo_refusal("out/picture.ppm"))
    expect files_in("out").size >= 3
    expect (codes == [0, later] and files_in("out") == files_in("forth"))
      or (codes == [later, 0] and files_in("out") == files_in("back"))
  })
}

test "a disk that has no locks can still be saved to" with scenarios {
  with_tool(() => {
    write_inputs("photo", "mask")
    main_host().edit_disk(disk => { disk.has_flock = false })
    expect run_command("fill photo mask -o out").exit_code == 0
    expect saved_results("out") == plain_results(small_photo(), small_mask())
  })
}

test "a picture that a stopped run left unfinished isn't cleared away if it's an input"
    with scenarios {
  leftover = "out/.filled.ppm.2345de34386892e0.saving~"
  with_tool(() => {
    write_inputs(leftover, "mask")
    expect run_command("fill {leftover} mask -o out")
      == refusal("\"{leftover}\": a result would replace it, so choose another --out")
    expect files_in("out").size == 1 and saved_picture(leftover) == small_photo()
  })
}

// Every path in out/ that a run of this command has a file at, at any moment.
fn paths_used_by(command: Str) -> Set<Text> {
  var paths = Set<Text>()
  pause_at_each_file_operation(
    command,
    _ => file_names(),
    (_, seen) => {
      paths.extend((file_names() + (seen else [])).filter(path => path.starts_with("out/")))
      :go_on
    },
  )

  paths
}

test "an input is refused and kept if it's anywhere that a fill writes, even for a moment"
    with scenarios {
  set_time_limit(120s)
  options = each("-o out", "--png -o out")
  with_tool(() => {
    write_inputs("photo", "mask")
    paths = paths_used_by("fill photo mask {options}")
    expect paths.size >= 6  // Each result has a hidden name while it's saved.
    for path in paths {
      for (photo, mask) in [(path, Text("mask")), (Text("photo"), path)] {
        write_inputs(photo, mask)
        run = run_command("fill {photo} {mask} {options}")
        expect run.exit_code == 1 and run.stderr.contains("a result would replace it")
        expect saved_picture(photo) == small_photo()
        expect mask_from(saved_picture(mask)) == small_mask()
        remove_file(path)
      }

      write_mask(path, small_keep())
      run = run_command("fill photo mask --keep {path} {options}")
      expect run.exit_code == 1 and run.stderr.contains("a result would replace it")
      expect mask_from(saved_picture(path)) == small_keep()
      remove_file(path)
    }
  })
}

// How many bytes have been read from files so far.
fn bytes_read() -> Int {
  Disk.read_at.calls.sum(call => if call.result is :ok(count) { count } else { 0 })
    + Disk.read_at_yielding.calls.sum(call => if call.result is :ok(count) { count } else { 0 })
    + Fs.read.calls.sum(call => if call.result is :ok(bytes) { bytes.size } else { 0 })
}

fn fill_arguments() -> FakeEnv {
  FakeEnv { arguments: ["fill", "photo", "mask", "-o", "out"], trusts_arguments: true }
}

test "a large file that isn't a picture is refused without being read"
    with Env = fill_arguments(), Fs, Disk, FileInfo, FileControl = FakeDisk.new() {
  io.save("photo", List.filled(1_000_000, u8(0)))
  expect run(cli.read<Options>("vanish")) fails BadInput { .. }
  expect 0 < bytes_read() < 100_000
}

test "whatever is wrong with a file, little more than its header is read"
    with Env = fill_arguments(), Fs, Disk, FileInfo, FileControl = FakeDisk.new() {
  problem = each(netpbm.Problem.all)
  (bad, good) = each(("photo", "mask"), ("mask", "photo"))
  comment = "#{"!".repeat(each(0, front_size - 8, 3 * front_size))}\n"
  header = match problem {
    :wrong_format => "P3{comment}1 1 255\n"
    :bad_header => "P6{comment}1 x 255\n"
    :header_cut_short => return  // That file is all header.
    :bad_size => "P6{comment}0 1 255\n"
    :not_8_bit => "P6{comment}1 1 65535\n"
    :cut_short => "P6{comment}1000 1000 255\n"
    :trailing_bytes => "P6{comment}1 1 255\n"
  }

  io.save("./{good}", encode(small_photo()))
  io.save("./{bad}", concat([header, List.filled(1_000_000, u8(0))]))
  expect run(cli.read<Options>("vanish")) fails BadInput { file: bad, why: problem.message }
  expect 0 < bytes_read() < 100_000
}

test "of a repeated option other than --keep, the last counts" with scenarios {
  with_tool(() => {
    write_inputs("photo", "mask")
    expect run_command("fill photo mask --grow 3 --grow 1 --seed 4 --seed 5 -o first -o out")
      == run_command("fill photo mask --grow 1 --seed 5 -o once")
    expect files_in("out").size == 3 and files_in("out") == files_in("once")
    expect files_in("first") == []
  })
}

test "an input that I may not read isn't blamed on --out" with scenarios {
  with_tool(() => {
    write_inputs("photo", "mask")
    main_host().edit_disk(disk => {
      with Fs, Disk, FileInfo, FileControl = edit disk { file_details.chmod("photo", 0o200) }
    })

    expect run_command("fill photo mask -o .") == refusal("\"photo\": access is denied")
  })
}
