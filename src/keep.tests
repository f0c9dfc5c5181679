// `fill --keep`, by running the real main.
import server/scenarios { CommandResult, read_file_bytes, run_command, write_file }
import ./main { with_tool }
import ./picture { Color, grid_of }
import ./samples { Blot, encode, mask_of }
import ./tool {
  files_in, fill_and_keep, flat, pause_at_each_file_operation, plain_results, refusal, remove_out,
  saved_picture, saved_results, small_keep, small_mask, small_photo, snap_with_friend, write_inputs,
  write_mask, write_snap_with_friend, write_snap_with_outline,
}

fn no_white_warning(name: Str) -> Text {
  "vanish: {name}: warning: the keep mask has no white, so nobody is kept\n"
}

// A keep mask that has this color on the friend's first three columns, and is black elsewhere.
fn write_keep_in(name: Str, color: Color) {
  write_file(name, encode(grid_of(17, 8, (x, _) => if x < 3 { color } else { picture.gray(0) })))
}

// The keep masks left.ppm and right.ppm each mark someone, and the margin reaches both.
type Word = left | right | left_joined | right_joined | seed | grow | out

fn Word.text(self) -> Str {
  match self {
    :left => "--keep left.ppm"
    :right => "--keep right.ppm"
    :left_joined => "--keep=left.ppm"
    :right_joined => "--keep=right.ppm"
    :seed => "--seed 2"
    :grow => "--grow 2"
    :out => "-o out"
  }
}

test "a gap beside or inside a friend is filled from the one patch that's clear of her"
    with scenarios {
  (columns, is_rough, summary): (List<Int>, Bool, Str) =
    each(([8], false, "1 pixel with 1 scrap"), ([3, 5, 8], true, "3 pixels with 3 scraps"))

  with_tool(() => {
    gap = grid_of(17, 8, (x, y) => y == 3 and columns.has(x))
    write_snap_with_friend(
      (x, y) => gap.at(x, y),
      (x, y) => x < 9 and (is_rough or not gap.at(x, y)),
    )
    expect run_command(fill_and_keep) == CommandResult { stdout: "Filled {summary} of scenery.\n" }
    expect saved_picture("out/filled.ppm")
      == samples.overlaid(snap_with_friend(), grid_of(17, 8, (_, _) => picture.gray('a')), gap)

    lines = (read_file_bytes("out/origins.csv") else panic("it wasn't saved")).utf8_lossy()
    expect lines.lines().size == 1 + columns.size
    for k, x in columns {
      expect lines.lines()[1 + k].starts_with("{x},3,") and lines.lines()[1 + k].ends_with(",9,0")
    }
  })
}

test "with --keep, a lack of scenery is put down to both masks" with scenarios {
  with_tool(() => {
    match each(0, 1) {
      0 => write_snap_with_friend((x, y) => (x, y) == (8, 3), (x, y) => (x, y) is (0, 0) | (16, 7))
      else => write_snap_with_friend((_, y) => y == 3, (_, _) => false)
    }

    why = "no square of 8 by 8 pixels is clear of the mask and the keep mask"
    expect run_command(fill_and_keep) == refusal("there's no scenery to borrow: {why}")
    expect files_in("out") == []
  })
}

test "with no paint the picture comes back, even if all of it is kept" with scenarios {
  with_tool(() => {
    write_snap_with_friend((_, _) => false, (_, _) => true)
    expect run_command(fill_and_keep)
      == CommandResult { stdout: "Filled 0 pixels with 0 scraps of scenery.\n" }
    expect saved_picture("out/filled.ppm") == snap_with_friend()
    expect saved_picture("out/origins.ppm").cells.all(color => color.red is 150 | 205)
  })
}

test "if no pixel is kept, the results are those without --keep" with scenarios {
  (keep, stderr) = each((mask_of(12, 10, []), no_white_warning("keep")), (small_mask(), ""))
  format = each("", "--png")
  with_tool(() => {
    write_inputs("photo", "mask")
    write_mask("keep", keep)
    expect run_command("fill photo mask --keep keep -o out {format}")
      == CommandResult { ..run_command("fill photo mask -o bare {format}"), stderr }
    expect files_in("out").size == 3 and files_in("out") == files_in("bare")
  })
}

test "a keep mask of another size is refused by name, even with no paint" with scenarios {
  (width, height) = each((8, 17), (17, 9), (16, 8))
  name = each("keep.ppm", "my friend.ppm")
  with_tool(() => {
    write_snap_with_friend((_, _) => false, (_, _) => false)
    write_mask(name, mask_of(width, height, []))
    expect run_command("fill picture.ppm mask.ppm --keep '{name}' -o out")
      == refusal("{name}: the keep mask has to be the same size as the picture")
    expect files_in("out") == []
  })
}

test "a keep mask's name is in quotes if it's damaged, but not if it's of another size"
    with scenarios {
  command = "fill picture.ppm mask.ppm --keep 'my friend.ppm' -o out"
  with_tool(() => {
    _ = write_snap_with_outline(9, [(3, 4)], 0)
    write_mask("my friend.ppm", mask_of(9, 17, []))
    expect run_command(command)
      == refusal("my friend.ppm: the keep mask has to be the same size as the picture")

    keep = picture.drawing_of(grid_of(17, 9, (x, _) => x == 4))
    write_file("my friend.ppm", concat([encode(keep), "\n"]))
    expect run_command(command)
      == refusal("\"my friend.ppm\": it has more bytes after its last pixel")
    expect files_in("out") == []
  })
}

test "a mask of another size is reported before a keep mask that isn't a picture" with scenarios {
  with_tool(() => {
    write_file("picture.ppm", encode(flat(17, 9)))
    write_mask("mask.ppm", mask_of(9, 17, []))
    write_file("keep.ppm", "not a picture\n")
    expect run_command(fill_and_keep) == refusal("the mask has to be the same size as the picture")
    expect files_in("out") == []
  })
}

test "a keep mask is refused as a mask is, and after the picture and the mask" with scenarios {
  with_tool(() => {
    write_inputs("photo", "mask")
    write_file("dot", "P5 1 1 255 ~")
    write_file("short", "P5 12 10 255 ~")
    write_mask("out/filled.ppm", small_keep())
    before = files_in("out")
    bad_names = ["gone", "taken", "short", "out", "out/filled.ppm"]
    for name in bad_names {
      as_mask = run_command("fill photo {name} -o out")
      expect as_mask.exit_code == 1 and as_mask.stdout == "" and as_mask.stderr.contains(name)
      expect run_command("fill photo mask --keep {name} -o out") == as_mask
    }

    for inputs in ["taken mask", "photo short", "photo dot"] {
      first = run_command("fill {inputs} -o out")
      for name in ["gone", "taken", "dot", "out/filled.ppm"] {
        expect run_command("fill {inputs} --keep {name} -o out") == first
      }
    }

    expect files_in("out") == before
  })
}

test "a keep mask that changes while it's being read is read again" with scenarios {
  set_time_limit(120s)
  keep = mask_of(12, 10, [Blot { left: 10, top: 0, width: 2, height: 2 }])
  (stale, fresh) = (
    plain_results(small_photo(), small_mask(), small_keep()),
    plain_results(small_photo(), small_mask(), keep),
  )

  // The old one may be of the wrong size, which is no reason to refuse the new one.
  was_right = each(true, false)
  old_keep = if was_right { small_keep() } else { mask_of(10, 12, []) }
  with_tool(() => {
    write_inputs("photo", "mask")
    write_mask("keep", old_keep)
    var is_after_reading = false
    pause_at_each_file_operation(
      "fill photo mask --keep keep -o out",
      _ => write_mask("keep", keep),
      (run, was_rewritten) => {
        results = saved_results("out")
        if results != fresh { is_after_reading = true }
        if not is_after_reading {
          expect run.exit_code == 0 and was_rewritten is not none
        } else if was_right {
          expect run.exit_code == 0 and results == stale
        } else {
          expect run == refusal("keep: the keep mask has to be the same size as the picture")
          expect was_rewritten is none
        }

        write_mask("keep", old_keep)
        :go_on
      },
    )
  })
}

test "a keep mask that's drawn in red gets a warning, even if there's no paint" with scenarios {
  (has_paint, summary) = each((true, "1 pixel with 1 scrap"), (false, "0 pixels with 0 scraps"))
  name = each("keep.ppm", "my friend.ppm")
  with_tool(() => {
    write_snap_with_friend((x, y) => has_paint and (x, y) == (8, 3), (_, _) => false)
    write_keep_in(name, Color { red: 255, green: 0, blue: 0 })
    expect run_command("fill picture.ppm mask.ppm --keep '{name}' -o out")
      == CommandResult { stdout: "Filled {summary} of scenery.\n", stderr: no_white_warning(name) }
  })
}

test "a keep mask in any color either keeps my friend or gets a warning" with scenarios {
  set_time_limit(120s)
  (red, green) = (each(u8(0), 127, 128, 255), each(u8(0), 127, 128, 255))
  with_tool(() => {
    write_snap_with_friend((x, y) => (x, y) == (3, 3), (_, _) => false)
    bare = run_command("fill picture.ppm mask.ppm --grow 1 -o bare")
    for blue in [u8(0), 127, 128, 255] {
      write_keep_in("keep.ppm", Color { red, green, blue })
      run = run_command("{fill_and_keep} --grow 1")
      if Int(red) + green + blue >= 3 * 128 {
        // The margin of 3 by 3 spares her column.
        expect run.exit_code == 0 and run.stderr == "" and run.stdout.starts_with("Filled 6 ")
      } else {
        expect run == CommandResult { ..bare, stderr: no_white_warning("keep.ppm") }
        expect files_in("out") == files_in("bare")
      }
    }
  })
}

test "a keep mask gets no warning if its mark is painted over, or is all round the paint"
    with scenarios {
  (is_painted_over, options) = each((true, ""), (false, "--grow 3 --grow 1"))
  with_tool(() => {
    write_snap_with_friend(
      (x, y) => (x, y) == (3, 4),
      (x, y) => max((x - 3).abs(), (y - 4).abs()) == Int(not is_painted_over),
    )
    expect run_command("{fill_and_keep} {options}")
      == CommandResult { stdout: "Filled 1 pixel with 1 scrap of scenery.\n" }
  })
}

test "a keep mask with no white gets no warning if the results can't be saved" with scenarios {
  with_tool(() => {
    write_snap_with_friend((x, y) => (x, y) == (8, 3), (_, _) => false)
    write_file("out/origins.csv/inside", "")
    expect run_command(fill_and_keep) == refusal("\"out/origins.csv\": it's a folder")
  })
}

test "a second --keep is a wrong command line, and the first keep mask stays" with scenarios {
  options = each(
    "--keep keep.ppm --keep other.ppm -o out",
    "--keep=keep.ppm -o out --keep keep.ppm",
    "--keep out/filled.ppm --keep keep.ppm -o out",
  )

  with_tool(() => {
    write_snap_with_friend((x, y) => (x, y) == (8, 3), (x, _) => x < 4)
    write_mask("other.ppm", grid_of(17, 8, (x, _) => 4 <= x < 8))
    write_mask("out/filled.ppm", grid_of(17, 8, (x, _) => x % 5 == 4))
    before = files_in("out")
    run = run_command("fill picture.ppm mask.ppm {options}")
    expect run.exit_code == 2 and run.stdout == "" and run.stderr.contains("--keep")
    expect files_in("out") == before
    expect run_command("fill picture.ppm mask.ppm --keep out/filled.ppm -o again").stderr
      .contains("there's no scenery to borrow")
  })
}

test "whatever the options, everyone that I mark stays, or else --keep is refused" with scenarios {
  set_time_limit(120s)
  first = each(Word.all)
  with_tool(() => {
    write_snap_with_friend((x, y) => (x, y) == (4, 3), (_, _) => false)
    write_mask("left.ppm", grid_of(17, 8, (x, _) => x == 3))
    write_mask("right.ppm", grid_of(17, 8, (x, _) => x == 5))
    for second in Word.all {
      command = "fill {first.text()} picture.ppm --grow 1 mask.ppm -o out {second.text()}"
      marked = [first, second].filter_map(word => match word {
        :left | :left_joined => some(3)
        :right | :right_joined => some(5)
        :seed | :grow | :out => none
      })

      run = run_command(command)
      if run.exit_code == 0 {
        filled = saved_picture("out/filled.ppm")
        expect marked.all(x => filled.at(x, 3) == snap_with_friend().at(x, 3))
        remove_out()
      } else {
        expect marked.size == 2 and run.exit_code == 2 and run.stderr.contains("--keep")
        expect files_in("out") == []
      }
    }
  })
}

test "a file that's named --keep isn't taken for a second --keep" with scenarios {
  with_tool(() => {
    write_inputs("--keep", "mask")
    write_mask("keep", small_keep())
    expect run_command("fill --keep keep -o out -- --keep mask").exit_code == 0
    expect saved_results("out") == plain_results(small_photo(), small_mask(), small_keep())
    expect run_command("fill ./--keep mask --keep=--keep -o out").exit_code != 2
  })
}
