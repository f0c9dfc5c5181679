// These tests run the real main on a simulated machine.
import file_details
import system { FakeDisk, FakeEnv }
import tasks
import server/scenarios {
  CommandResult, main_host, read_file_bytes, remove_file, run_command, write_file,
}
import ./input { Input, front_size }
import ./netpbm
import ./picture { Color, grid_of }
import ./plain/fill as plain_fill
import ./plain/margin as plain_margin
import ./plain/origin_map as plain_map
import ./plain/scraps as plain_scraps
import ./samples { Blot, encode, mask_from, mask_of, static_noise }
import ./tool {
  demo_refusal, file_names, files_in, fill_and_keep, flat, pause_at_each_file_operation,
  plain_results, refusal, remove_out, result_names, saved_picture, saved_results, small_keep,
  small_mask, small_photo, snap_with_friend, write_inputs, write_mask, write_snap_with_friend,
  write_snap_with_outline,
}

// Runs a scene on a simulated machine, where `run_command` runs the real main. Its disk starts with
// just an empty file, named taken.
pub fn with_tool(scene: fn()) {
  scenarios.run(main, autostart: false, files: [("taken", "")], scene)
}

test "a wrong command line exits with 2, and a folder that can't be made with 1" with scenarios {
  with_tool(() => {
    expect run_command("demo").exit_code == 2
    expect run_command("demo --width 49 -o out").exit_code == 2
    expect run_command("demo --scene moon -o out").exit_code == 2
    expect run_command("demo --keep taken -o out").exit_code == 2
    expect run_command("fill taken taken --friend -o out").exit_code == 2
    expect run_command("demo --width 50 -o taken")
      == CommandResult { exit_code: 1, stderr: "vanish: \"taken\": it isn't a folder\n" }
  })
}

test "fill saves the filled picture and its origins" with scenarios {
  with_tool(() => {
    write_inputs("photo", "mask")
    done = plain_fill.fill(small_photo(), small_mask(), 5)
    found = plain_scraps.find(done.origins)
    count = found.size.with_noun("scrap", "scraps")
    expect run_command("fill photo mask --seed 5 -o out")
      == CommandResult { stdout: "Filled 6 pixels with {count} of scenery.\n" }
    expect saved_picture("out/origins.ppm") == plain_map.draw(done, found)
    expect saved_picture("out/filled.ppm") == done.picture
    expect read_file_bytes("out/origins.csv") == done.origins_csv().bytes
  })
}

test "a gray picture is filled where the mask's mean is 128, and not where it's just under"
    with scenarios {
  grays = grid_of(17, 9, (x, y) => u8(if (x, y) == (3, 4) { 'S' } else { 'a' })).cells
  mask = grid_of(17, 9, (x, y) => match (x, y) {
    (1, 1) => Color { red: 194, green: 128, blue: 61 }
    (3, 4) => Color { red: 194, green: 128, blue: 62 }
    else => picture.gray('.')
  })

  with_tool(() => {
    write_file("gray.pgm", concat(["P5 # from my scanner\n17 9\n255\n", grays]))
    write_file("mask.ppm", encode(mask))
    expect run_command("fill gray.pgm mask.ppm -o out")
      == CommandResult { stdout: "Filled 1 pixel with 1 scrap of scenery.\n" }
    expect saved_picture("out/filled.ppm") == flat(17, 9)
  })
}

test "an input that can't be used is explained, and nothing is saved" with scenarios {
  with_tool(() => {
    write_inputs("photo", "mask")
    write_file("dot", "P5 1 1 255 ~")
    write_file("white", encode(picture.grid_of(12, 10, (_, _) => picture.gray(255))))
    expect run_command("fill photo gone -o out") == refusal("\"gone\": no such file or folder")
    expect run_command("fill taken mask -o out")
      == refusal("taken: it isn't a binary PPM or PGM file (P6 or P5)")
    expect run_command("fill photo dot -o out")
      == refusal("the mask has to be the same size as the picture")
    expect run_command("fill photo white -o out")
      == refusal("there's no scenery to borrow: no square of 8 by 8 pixels is clear of the mask")
    expect read_file_bytes("out/filled.ppm") is none
  })
}

test "a result never replaces an input" with scenarios {
  name = each("filled.ppm", "origins.ppm", "origins.csv")
  (photo, mask) = each((name, "other"), ("other", name))
  with_tool(() => {
    write_inputs(photo, mask)
    expect run_command("fill {photo} {mask} -o .")
      == refusal("{name}: a result would replace it, so choose another --out")
    expect saved_picture(photo) == small_photo()
    expect mask_from(saved_picture(mask)) == small_mask()
  })
}

test "a header may be longer than what's read to find it" with scenarios {
  with_tool(() => {
    write_inputs("photo", "mask")
    write_file("wordy", concat(["P6 #", "!".repeat(front_size), encode(small_photo())[2..]]))
    expect run_command("fill wordy mask -o out").exit_code == 0
    expect saved_picture("out/filled.ppm")
      == plain_fill.fill(small_photo(), small_mask(), 1).picture
  })
}

test "a file that changes between two pieces is noticed"
    with Fs, Disk, FileInfo, FileControl = FakeDisk.new() {
  contents = encode(small_photo())
  io.save("photo", contents)
  file = io.open("photo")
  stat = file.stat()
  input = Input {
    layout: netpbm.read_layout(contents, contents.size),
    contents: :in_pieces(file, stat),
  }

  var piece = [u8(0); 30]
  input.read_at(100, edit piece)
  expect piece[..] == contents[100..130]

  io.open_to_write("photo").resize(each(110, contents.size + 1))
  expect input.read_at(100, edit piece) fails io.Error { reason: :changed, .. }
}

test "an input that changes while it's being read is read again" with scenarios {
  set_time_limit(120s)
  corner = [Blot { left: 9, top: 0, width: 2, height: 2 }]
  (photo, mask) = each(
    (static_noise(12, 10, 2), small_mask()),
    (small_photo(), mask_of(12, 10, corner)),
    (static_noise(11, 9, 2), mask_of(11, 9, corner)),
    (static_noise(10, 12, 2), mask_of(10, 12, corner)),  // These files are as long as the old ones.
  )

  (stale, fresh) = (plain_results(small_photo(), small_mask()), plain_results(photo, mask))
  with_tool(() => {
    write_inputs("photo", "mask")
    var is_after_reading = false, operation = 0
    pause_at_each_file_operation(
      "fill photo mask -o out",
      _ => {
        if photo != small_photo() { write_file("photo", encode(photo)) }
        if mask != small_mask() { write_mask("mask", mask) }
        main_host().edit_disk(disk => disk.is_folder("out"))
      },
      (run, seen) => {
        has_made_folder = seen else panic("it ended before that operation")
        expect run.exit_code == 0 and run.stderr == ""

        // The results are of the new inputs, until the rewrite comes after the last read.
        operation += 1
        results = saved_results("out")
        if operation > operations_to_open and results == stale { is_after_reading = true }
        expect results == if is_after_reading or has_made_folder { stale } else { fresh }
        write_inputs("photo", "mask")
        if has_made_folder { :stop } else { :go_on }
      },
    )
  })
}

// It takes at least this many to open both inputs and read their headers, before any pixel is read.
const operations_to_open = 14

test "a result that can't be saved is named, and each of the others is whole, old or new"
    with scenarios {
  blocked = each(0..3)
  fresh = plain_results(small_photo(), small_mask())
  with_tool(() => {
    write_inputs("photo", "mask")
    for k, name in result_names {
      write_file(if k == blocked { "out/{name}/inside" } else { "out/{name}" }, "old")
    }

    names = file_names()
    expect run_command("fill photo mask -o out")
      == refusal("\"out/{result_names[blocked]}\": it's a folder")
    expect file_names() == names
    for k, saved in saved_results("out") {
      if k != blocked { expect saved == "old".bytes or saved == fresh[k] }
    }
  })
}

test "wherever the disk fails, the run says so and leaves whole results, and the next mends them"
    with scenarios {
  set_time_limit(120s)
  fresh = plain_results(small_photo(), small_mask())
  with_tool(() => {
    write_inputs("photo", "mask")
    var has_saved_only_some = false, good_changes = 0
    loop {
      for name in result_names { write_file("out/{name}", "old") }
      names = file_names()
      main_host().edit_disk(disk => { disk.failing_changes = [good_changes] })
      run = run_command("fill photo mask -o out")
      if main_host().edit_disk(disk => not disk.failing_changes.is_empty()) { break }

      saved = saved_results("out")
      for k in 0..3 { expect saved[k] == "old".bytes or saved[k] == fresh[k] }
      if run.exit_code == 0 {
        expect saved == fresh
      } else {
        expect run.exit_code == 1 and run.stdout == "" and run.stderr.starts_with("vanish: \"out")
      }

      if 0 < saved.count(file => file == "old".bytes) < 3 { has_saved_only_some = true }
      expect run_command("fill photo mask -o out").exit_code == 0
      expect saved_results("out") == fresh and file_names() == names
      good_changes += 1
    }

    expect has_saved_only_some
  })
}

test "two fills into one folder leave the results of just one of them" with scenarios {
  set_time_limit(120s)
  other = static_noise(12, 10, 2)
  either = [plain_results(small_photo(), small_mask()), plain_results(other, small_mask())]
  with_tool(() => {
    write_inputs("photo", "mask")
    write_file("other", encode(other))
    runs = simulate(only: [], () => {
      tasks.map(["photo", "other"], name => run_command("fill {name} mask -o out"))
    })

    expect runs.all(run => run.exit_code == 0)
    expect either.has(saved_results("out"))
  })
}

test "any two commands at once leave what they would have, one after the other" with scenarios {
  set_time_limit(120s)
  first = each("fill photo mask", "demo --width 50")
  second = each(
    "fill other mask",
    "fill other mask --png",
    "demo --width 50",
    "demo --width 50 --scene wall",
    "demo --width 50 --scene wall --png",
  )

  // Of two different demos that save under the same names, the later one is refused.
  later = if first == "demo --width 50" and second == "demo --width 50 --scene wall" {
    1
  } else {
    0
  }

  with_tool(() => {
    write_inputs("photo", "mask")
    write_file("other", encode(static_noise(12, 10, 2)))
    expect [first, second].map(command => run_command("{command} -o forth").exit_code) == [0, later]
    expect [second, first].map(command => run_command("{command} -o back").exit_code) == [0, later]
    runs = simulate(only: [], () => {
      tasks.map([first, second], command => run_command("{command} -o out"))
    })

    codes = runs.map(run => run.exit_code)
    expect runs.all(run => run.exit_code == 0 or run == demo_refusal("out/picture.ppm"))
    expect files_in("out").size >= 3
    expect (codes == [0, later] and files_in("out") == files_in("forth"))
      or (codes == [later, 0] and files_in("out") == files_in("back"))
  })
}

test "a disk that has no locks can still be saved to" with scenarios {
  with_tool(() => {
    write_inputs("photo", "mask")
    main_host().edit_disk(disk => { disk.has_flock = false })
    expect run_command("fill photo mask -o out").exit_code == 0
    expect saved_results("out") == plain_results(small_photo(), small_mask())
  })
}

test "a picture that a stopped run left unfinished isn't cleared away if it's an input"
    with scenarios {
  leftover = "out/.filled.ppm.2345de34386892e0.saving~"
  with_tool(() => {
    write_inputs(leftover, "mask")
    expect run_command("fill {leftover} mask -o out")
      == refusal("\"{leftover}\": a result would replace it, so choose another --out")
    expect files_in("out").size == 1 and saved_picture(leftover) == small_photo()
  })
}

// Every path in out/ that a run of this command has a file at, at any moment.
fn paths_used_by(command: Str) -> Set<Text> {
  var paths = Set<Text>()
  pause_at_each_file_operation(
    command,
    _ => file_names(),
    (_, seen) => {
      paths.extend((file_names() + (seen else [])).filter(path => path.starts_with("out/")))
      :go_on
    },
  )

  paths
}

test "an input is refused and kept if it's anywhere that a fill writes, even for a moment"
    with scenarios {
  set_time_limit(120s)
  options = each("-o out", "--png -o out")
  with_tool(() => {
    write_inputs("photo", "mask")
    paths = paths_used_by("fill photo mask {options}")
    expect paths.size >= 6  // Each result has a hidden name while it's saved.
    for path in paths {
      for (photo, mask) in [(path, Text("mask")), (Text("photo"), path)] {
        write_inputs(photo, mask)
        run = run_command("fill {photo} {mask} {options}")
        expect run.exit_code == 1 and run.stderr.contains("a result would replace it")
        expect saved_picture(photo) == small_photo()
        expect mask_from(saved_picture(mask)) == small_mask()
        remove_file(path)
      }

      write_mask(path, small_keep())
      run = run_command("fill photo mask --keep {path} {options}")
      expect run.exit_code == 1 and run.stderr.contains("a result would replace it")
      expect mask_from(saved_picture(path)) == small_keep()
      remove_file(path)
    }
  })
}

// How many bytes have been read from files so far.
fn bytes_read() -> Int {
  Disk.read_at.calls.sum(call => if call.result is :ok(count) { count } else { 0 })
    + Disk.read_at_yielding.calls.sum(call => if call.result is :ok(count) { count } else { 0 })
    + Fs.read.calls.sum(call => if call.result is :ok(bytes) { bytes.size } else { 0 })
}

fn fill_arguments() -> FakeEnv {
  FakeEnv { arguments: ["fill", "photo", "mask", "-o", "out"], trusts_arguments: true }
}

test "a large file that isn't a picture is refused without being read"
    with Env = fill_arguments(), Fs, Disk, FileInfo, FileControl = FakeDisk.new() {
  io.save("photo", List.filled(1_000_000, u8(0)))
  expect run(cli.read<Options>("vanish")) fails BadInput { .. }
  expect 0 < bytes_read() < 100_000
}

test "whatever is wrong with a file, little more than its header is read"
    with Env = fill_arguments(), Fs, Disk, FileInfo, FileControl = FakeDisk.new() {
  problem = each(netpbm.Problem.all)
  (bad, good) = each(("photo", "mask"), ("mask", "photo"))
  comment = "#{"!".repeat(each(0, front_size - 8, 3 * front_size))}\n"
  header = match problem {
    :wrong_format => "P3{comment}1 1 255\n"
    :bad_header => "P6{comment}1 x 255\n"
    :header_cut_short => return  // That file is all header.
    :bad_size => "P6{comment}0 1 255\n"
    :not_8_bit => "P6{comment}1 1 65535\n"
    :cut_short => "P6{comment}1000 1000 255\n"
    :trailing_bytes => "P6{comment}1 1 255\n"
  }

  io.save("./{good}", encode(small_photo()))
  io.save("./{bad}", concat([header, List.filled(1_000_000, u8(0))]))
  expect run(cli.read<Options>("vanish")) fails BadInput { file: bad, why: problem.message }
  expect 0 < bytes_read() < 100_000
}

test "a gap beside or inside a friend is filled from the one patch that's clear of her"
    with scenarios {
  (columns, is_rough, summary): (List<Int>, Bool, Str) =
    each(([8], false, "1 pixel with 1 scrap"), ([3, 5, 8], true, "3 pixels with 3 scraps"))

  with_tool(() => {
    gap = grid_of(17, 8, (x, y) => y == 3 and columns.has(x))
    write_snap_with_friend(
      (x, y) => gap.at(x, y),
      (x, y) => x < 9 and (is_rough or not gap.at(x, y)),
    )
    expect run_command(fill_and_keep) == CommandResult { stdout: "Filled {summary} of scenery.\n" }
    expect saved_picture("out/filled.ppm")
      == samples.overlaid(snap_with_friend(), grid_of(17, 8, (_, _) => picture.gray('a')), gap)

    lines = (read_file_bytes("out/origins.csv") else panic("it wasn't saved")).utf8_lossy()
    expect lines.lines().size == 1 + columns.size
    for k, x in columns {
      expect lines.lines()[1 + k].starts_with("{x},3,") and lines.lines()[1 + k].ends_with(",9,0")
    }
  })
}

test "with --keep, a lack of scenery is put down to both masks" with scenarios {
  with_tool(() => {
    match each(0, 1) {
      0 => write_snap_with_friend((x, y) => (x, y) == (8, 3), (x, y) => (x, y) is (0, 0) | (16, 7))
      else => write_snap_with_friend((_, y) => y == 3, (_, _) => false)
    }

    why = "no square of 8 by 8 pixels is clear of the mask and the keep mask"
    expect run_command(fill_and_keep) == refusal("there's no scenery to borrow: {why}")
    expect files_in("out") == []
  })
}

test "with no paint the picture comes back, even if all of it is kept" with scenarios {
  with_tool(() => {
    write_snap_with_friend((_, _) => false, (_, _) => true)
    expect run_command(fill_and_keep)
      == CommandResult { stdout: "Filled 0 pixels with 0 scraps of scenery.\n" }
    expect saved_picture("out/filled.ppm") == snap_with_friend()
    expect saved_picture("out/origins.ppm").cells.all(color => color.red is 150 | 205)
  })
}

test "if no pixel is kept, the results are those without --keep" with scenarios {
  (keep, stderr) = each((mask_of(12, 10, []), no_white_warning("keep")), (small_mask(), ""))
  format = each("", "--png")
  with_tool(() => {
    write_inputs("photo", "mask")
    write_mask("keep", keep)
    expect run_command("fill photo mask --keep keep -o out {format}")
      == CommandResult { ..run_command("fill photo mask -o bare {format}"), stderr }
    expect files_in("out").size == 3 and files_in("out") == files_in("bare")
  })
}

test "a keep mask of another size is refused by name, even with no paint" with scenarios {
  (width, height) = each((8, 17), (17, 9), (16, 8))
  name = each("keep.ppm", "my friend.ppm")
  with_tool(() => {
    write_snap_with_friend((_, _) => false, (_, _) => false)
    write_mask(name, mask_of(width, height, []))
    expect run_command("fill picture.ppm mask.ppm --keep '{name}' -o out")
      == refusal("{name}: the keep mask has to be the same size as the picture")
    expect files_in("out") == []
  })
}

test "a keep mask's name is in quotes if it's damaged, but not if it's of another size"
    with scenarios {
  command = "fill picture.ppm mask.ppm --keep 'my friend.ppm' -o out"
  with_tool(() => {
    _ = write_snap_with_outline(9, [(3, 4)], 0)
    write_mask("my friend.ppm", mask_of(9, 17, []))
    expect run_command(command)
      == refusal("my friend.ppm: the keep mask has to be the same size as the picture")

    keep = picture.drawing_of(grid_of(17, 9, (x, _) => x == 4))
    write_file("my friend.ppm", concat([encode(keep), "\n"]))
    expect run_command(command)
      == refusal("\"my friend.ppm\": it has more bytes after its last pixel")
    expect files_in("out") == []
  })
}

test "a mask of another size is reported before a keep mask that isn't a picture" with scenarios {
  with_tool(() => {
    write_file("picture.ppm", encode(flat(17, 9)))
    write_mask("mask.ppm", mask_of(9, 17, []))
    write_file("keep.ppm", "not a picture\n")
    expect run_command(fill_and_keep) == refusal("the mask has to be the same size as the picture")
    expect files_in("out") == []
  })
}

test "a keep mask is refused as a mask is, and after the picture and the mask" with scenarios {
  with_tool(() => {
    write_inputs("photo", "mask")
    write_file("dot", "P5 1 1 255 ~")
    write_file("short", "P5 12 10 255 ~")
    write_mask("out/filled.ppm", small_keep())
    before = files_in("out")
    bad_names = ["gone", "taken", "short", "out", "out/filled.ppm"]
    for name in bad_names {
      as_mask = run_command("fill photo {name} -o out")
      expect as_mask.exit_code == 1 and as_mask.stdout == "" and as_mask.stderr.contains(name)
      expect run_command("fill photo mask --keep {name} -o out") == as_mask
    }

    for inputs in ["taken mask", "photo short", "photo dot"] {
      first = run_command("fill {inputs} -o out")
      for name in ["gone", "taken", "dot", "out/filled.ppm"] {
        expect run_command("fill {inputs} --keep {name} -o out") == first
      }
    }

    expect files_in("out") == before
  })
}

test "a keep mask that changes while it's being read is read again" with scenarios {
  set_time_limit(120s)
  keep = mask_of(12, 10, [Blot { left: 10, top: 0, width: 2, height: 2 }])
  (stale, fresh) = (
    plain_results(small_photo(), small_mask(), small_keep()),
    plain_results(small_photo(), small_mask(), keep),
  )

  // The old one may be of the wrong size, which is no reason to refuse the new one.
  was_right = each(true, false)
  old_keep = if was_right { small_keep() } else { mask_of(10, 12, []) }
  with_tool(() => {
    write_inputs("photo", "mask")
    write_mask("keep", old_keep)
    var is_after_reading = false
    pause_at_each_file_operation(
      "fill photo mask --keep keep -o out",
      _ => write_mask("keep", keep),
      (run, was_rewritten) => {
        results = saved_results("out")
        if results != fresh { is_after_reading = true }
        if not is_after_reading {
          expect run.exit_code == 0 and was_rewritten is not none
        } else if was_right {
          expect run.exit_code == 0 and results == stale
        } else {
          expect run == refusal("keep: the keep mask has to be the same size as the picture")
          expect was_rewritten is none
        }

        write_mask("keep", old_keep)
        :go_on
      },
    )
  })
}

test "--grow removes the outline, just as painting the wider gap by hand does" with scenarios {
  (height, painted, outline, grow, summary): (Int, List<(Int, Int)>, Int, Int, Str) = each(
    (9, [(3, 4)], 1, 1, "9 pixels with 1 scrap"),
    (9, [(16, 0), (0, 8)], 2, 2, "18 pixels with 2 scraps"),
    (9, [(2, 3), (4, 4)], 2, 2, "38 pixels with 5 scraps"),
    (8, [(3, 4)], 1, 5, "72 pixels with 5 scraps"),
  )

  with_tool(() => {
    paint = write_snap_with_outline(height, painted, outline)
    expect run_command("fill picture.ppm mask.ppm --grow {grow} -o out")
      == CommandResult { stdout: "Filled {summary} of scenery.\n" }
    expect saved_picture("out/filled.ppm") == flat(17, height)
    expect saved_picture("mask.ppm") == picture.drawing_of(paint)

    write_mask("wider.ppm", plain_margin.widened(paint, grow))
    expect run_command("fill picture.ppm wider.ppm -o by_hand").exit_code == 0
    expect files_in("out") == files_in("by_hand")
  })
}

test "a margin that leaves no scenery is refused, and nothing is saved" with scenarios {
  with_tool(() => {
    _ = write_snap_with_outline(8, [(3, 4)], 1)
    why = "there's no scenery to borrow: no square of 8 by 8 pixels is clear of the mask"
    expect run_command("fill picture.ppm mask.ppm --grow 6 -o out") == refusal(why)

    write_mask("keep.ppm", grid_of(17, 8, (x, _) => x == 16))
    expect run_command("{fill_and_keep} --grow 5") == refusal("{why} and the keep mask")
    expect files_in("out") == []
  })
}

test "--grow 0 leaves the outline, as no --grow does" with scenarios {
  with_tool(() => {
    paint = write_snap_with_outline(9, [(3, 4)], 1)
    filled = CommandResult { stdout: "Filled 1 pixel with 1 scrap of scenery.\n" }
    expect run_command("fill picture.ppm mask.ppm --grow 0 -o out") == filled
    expect saved_picture("out/filled.ppm")
      == samples.overlaid(saved_picture("picture.ppm"), flat(17, 9), paint)
    expect run_command("fill picture.ppm mask.ppm -o bare") == filled
    expect files_in("out") == files_in("bare")
  })
}

test "with no paint there's no margin" with scenarios {
  with_tool(() => {
    write_file("picture.ppm", encode(flat(5, 3)))
    write_mask("mask.ppm", mask_of(5, 3, []))
    expect run_command("fill picture.ppm mask.ppm --grow 100 -o out")
      == CommandResult { stdout: "Filled 0 pixels with 0 scraps of scenery.\n" }
    expect saved_picture("out/filled.ppm") == flat(5, 3)
  })
}

test "--grow is only for fill, and takes a whole number from 0 to 100" with scenarios {
  with_tool(() => {
    _ = write_snap_with_outline(9, [(3, 4)], 1)
    wrong: List<Text> = ["101", "-1", "1.5", "two", "''", "", "99999999999999999999"]
    commands = wrong.map(n => "fill picture.ppm mask.ppm -o out --grow {n}")
    for command in commands + ["demo --grow 1 -o out", "demo --grow 0 -o out"] {
      run = run_command(command)
      expect run.exit_code == 2 and run.stdout == "" and run.stderr.contains("--grow")
    }

    expect files_in("out") == []
  })
}

test "a margin spares whoever is kept, and no color in it or on them affects the fill"
    with scenarios {
  set_time_limit(120s)
  paint = mask_of(30, 12, [Blot { left: 8, top: 4, width: 3, height: 4 }])
  keep = mask_of(30, 12, [
    each(
      Blot { left: 11, top: 0, width: 6, height: 12 },  // She touches the paint.
      Blot { left: 12, top: 0, width: 1, height: 12 },  // The margin goes on beyond her.
      Blot { left: 10, top: 5, width: 5, height: 2 },   // Her mark goes over the paint.
      Blot { left: 0, top: 0, width: 20, height: 12 },  // She's all around it.
      Blot { left: 0, top: 0, width: 0, height: 0 },    // She isn't there.
    ),
  ])

  (photo, gap) = (samples.grainy(30, 12, 1), plain_margin.widened(paint, 3, keep))
  recolored = samples.overlaid(photo, static_noise(30, 12, 2), samples.either(gap, keep))
  with_tool(() => {
    write_file("photo", encode(photo))
    write_file("recolored", encode(recolored))
    write_mask("mask", paint)
    write_mask("keep", keep)
    for name in ["photo", "recolored"] {
      expect run_command("fill {name} mask --keep keep --grow 3 -o {name}_out").exit_code == 0
    }

    expect saved_results("photo_out") == plain_results(photo, gap, keep)
    filled = saved_picture("photo_out/filled.ppm")
    for i, is_marked in keep.cells {
      if is_marked and not paint.cells[i] { expect filled.cells[i] == photo.cells[i] }
    }

    expect saved_picture("recolored_out/filled.ppm") == samples.overlaid(recolored, filled, gap)
    expect saved_results("recolored_out")[1..] == saved_results("photo_out")[1..]
  })
}

test "a margin gets the one corner that a keep mask leaves, as a scrap of its own" with scenarios {
  with_tool(() => {
    _ = write_snap_with_outline(9, [(3, 4)], 0)
    write_mask("keep.ppm", grid_of(17, 9, (x, y) => {
      1 <= x <= 5 and 2 <= y <= 6 and (x, y) is not (1, 2) | (3, 4)
    }))

    expect run_command("{fill_and_keep} --grow 2")
      == CommandResult { stdout: "Filled 2 pixels with 2 scraps of scenery.\n" }
  })
}

test "a second --keep is a wrong command line, and the first keep mask stays" with scenarios {
  options = each(
    "--keep keep.ppm --keep other.ppm -o out",
    "--keep=keep.ppm -o out --keep keep.ppm",
    "--keep out/filled.ppm --keep keep.ppm -o out",
  )

  with_tool(() => {
    write_snap_with_friend((x, y) => (x, y) == (8, 3), (x, _) => x < 4)
    write_mask("other.ppm", grid_of(17, 8, (x, _) => 4 <= x < 8))
    write_mask("out/filled.ppm", grid_of(17, 8, (x, _) => x % 5 == 4))
    before = files_in("out")
    run = run_command("fill picture.ppm mask.ppm {options}")
    expect run.exit_code == 2 and run.stdout == "" and run.stderr.contains("--keep")
    expect files_in("out") == before
    expect run_command("fill picture.ppm mask.ppm --keep out/filled.ppm -o again").stderr
      .contains("there's no scenery to borrow")
  })
}

// The keep masks left.ppm and right.ppm each mark someone, and the margin reaches both.
type Word = left | right | left_joined | right_joined | seed | grow | out

fn Word.text(self) -> Str {
  match self {
    :left => "--keep left.ppm"
    :right => "--keep right.ppm"
    :left_joined => "--keep=left.ppm"
    :right_joined => "--keep=right.ppm"
    :seed => "--seed 2"
    :grow => "--grow 2"
    :out => "-o out"
  }
}

test "whatever the options, everyone that I mark stays, or else --keep is refused" with scenarios {
  set_time_limit(120s)
  first = each(Word.all)
  with_tool(() => {
    write_snap_with_friend((x, y) => (x, y) == (4, 3), (_, _) => false)
    write_mask("left.ppm", grid_of(17, 8, (x, _) => x == 3))
    write_mask("right.ppm", grid_of(17, 8, (x, _) => x == 5))
    for second in Word.all {
      command = "fill {first.text()} picture.ppm --grow 1 mask.ppm -o out {second.text()}"
      marked = [first, second].filter_map(word => match word {
        :left | :left_joined => some(3)
        :right | :right_joined => some(5)
        :seed | :grow | :out => none
      })

      run = run_command(command)
      if run.exit_code == 0 {
        filled = saved_picture("out/filled.ppm")
        expect marked.all(x => filled.at(x, 3) == snap_with_friend().at(x, 3))
        remove_out()
      } else {
        expect marked.size == 2 and run.exit_code == 2 and run.stderr.contains("--keep")
        expect files_in("out") == []
      }
    }
  })
}

test "of a repeated option other than --keep, the last counts" with scenarios {
  with_tool(() => {
    write_inputs("photo", "mask")
    expect run_command("fill photo mask --grow 3 --grow 1 --seed 4 --seed 5 -o first -o out")
      == run_command("fill photo mask --grow 1 --seed 5 -o once")
    expect files_in("out").size == 3 and files_in("out") == files_in("once")
    expect files_in("first") == []
  })
}

test "a file that's named --keep isn't taken for a second --keep" with scenarios {
  with_tool(() => {
    write_inputs("--keep", "mask")
    write_mask("keep", small_keep())
    expect run_command("fill --keep keep -o out -- --keep mask").exit_code == 0
    expect saved_results("out") == plain_results(small_photo(), small_mask(), small_keep())
    expect run_command("fill ./--keep mask --keep=--keep -o out").exit_code != 2
  })
}

test "an input that I may not read isn't blamed on --out" with scenarios {
  with_tool(() => {
    write_inputs("photo", "mask")
    main_host().edit_disk(disk => {
      with Fs, Disk, FileInfo, FileControl = edit disk { file_details.chmod("photo", 0o200) }
    })

    expect run_command("fill photo mask -o .") == refusal("\"photo\": access is denied")
  })
}

fn no_white_warning(name: Str) -> Text {
  "vanish: {name}: warning: the keep mask has no white, so nobody is kept\n"
}

// A keep mask that has this color on the friend's first three columns, and is black elsewhere.
fn write_keep_in(name: Str, color: Color) {
  write_file(name, encode(grid_of(17, 8, (x, _) => if x < 3 { color } else { picture.gray(0) })))
}

test "a keep mask that's drawn in red gets a warning, even if there's no paint" with scenarios {
  (has_paint, summary) = each((true, "1 pixel with 1 scrap"), (false, "0 pixels with 0 scraps"))
  name = each("keep.ppm", "my friend.ppm")
  with_tool(() => {
    write_snap_with_friend((x, y) => has_paint and (x, y) == (8, 3), (_, _) => false)
    write_keep_in(name, Color { red: 255, green: 0, blue: 0 })
    expect run_command("fill picture.ppm mask.ppm --keep '{name}' -o out")
      == CommandResult { stdout: "Filled {summary} of scenery.\n", stderr: no_white_warning(name) }
  })
}

test "a keep mask in any color either keeps my friend or gets a warning" with scenarios {
  set_time_limit(120s)
  (red, green) = (each(u8(0), 127, 128, 255), each(u8(0), 127, 128, 255))
  with_tool(() => {
    write_snap_with_friend((x, y) => (x, y) == (3, 3), (_, _) => false)
    bare = run_command("fill picture.ppm mask.ppm --grow 1 -o bare")
    for blue in [u8(0), 127, 128, 255] {
      write_keep_in("keep.ppm", Color { red, green, blue })
      run = run_command("{fill_and_keep} --grow 1")
      if Int(red) + green + blue >= 3 * 128 {
        // The margin of 3 by 3 spares her column.
        expect run.exit_code == 0 and run.stderr == "" and run.stdout.starts_with("Filled 6 ")
      } else {
        expect run == CommandResult { ..bare, stderr: no_white_warning("keep.ppm") }
        expect files_in("out") == files_in("bare")
      }
    }
  })
}

test "a keep mask gets no warning if its mark is painted over, or is all round the paint"
    with scenarios {
  (is_painted_over, options) = each((true, ""), (false, "--grow 3 --grow 1"))
  with_tool(() => {
    write_snap_with_friend(
      (x, y) => (x, y) == (3, 4),
      (x, y) => max((x - 3).abs(), (y - 4).abs()) == Int(not is_painted_over),
    )
    expect run_command("{fill_and_keep} {options}")
      == CommandResult { stdout: "Filled 1 pixel with 1 scrap of scenery.\n" }
  })
}

test "a keep mask with no white gets no warning if the results can't be saved" with scenarios {
  with_tool(() => {
    write_snap_with_friend((x, y) => (x, y) == (8, 3), (_, _) => false)
    write_file("out/origins.csv/inside", "")
    expect run_command(fill_and_keep) == refusal("\"out/origins.csv\": it's a folder")
  })
}
