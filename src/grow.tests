// `fill --grow`, by running the real main.
import server/scenarios { CommandResult, run_command, write_file }
import ./main { with_tool }
import ./picture { grid_of }
import ./plain/margin as plain_margin
import ./samples { Blot, encode, mask_of, static_noise }
import ./tool {
  files_in, fill_and_keep, flat, plain_results, refusal, saved_picture, saved_results, write_mask,
  write_snap_with_outline,
}

test "--grow removes the outline, just as painting the wider gap by hand does" with scenarios {
  (height, painted, outline, grow, summary): (Int, List<(Int, Int)>, Int, Int, Str) = each(
    (9, [(3, 4)], 1, 1, "9 pixels with 1 scrap"),
    (9, [(16, 0), (0, 8)], 2, 2, "18 pixels with 2 scraps"),
    (9, [(2, 3), (4, 4)], 2, 2, "38 pixels with 5 scraps"),
    (8, [(3, 4)], 1, 5, "72 pixels with 5 scraps"),
  )

  with_tool(() => {
    paint = write_snap_with_outline(height, painted, outline)
    expect run_command("fill picture.ppm mask.ppm --grow {grow} -o out")
      == CommandResult { stdout: "Filled {summary} of scenery.\n" }
    expect saved_picture("out/filled.ppm") == flat(17, height)
    expect saved_picture("mask.ppm") == picture.drawing_of(paint)

    write_mask("wider.ppm", plain_margin.widened(paint, grow))
    expect run_command("fill picture.ppm wider.ppm -o by_hand").exit_code == 0
    expect files_in("out") == files_in("by_hand")
  })
}

test "--grow 0 leaves the outline, as no --grow does" with scenarios {
  with_tool(() => {
    paint = write_snap_with_outline(9, [(3, 4)], 1)
    filled = CommandResult { stdout: "Filled 1 pixel with 1 scrap of scenery.\n" }
    expect run_command("fill picture.ppm mask.ppm --grow 0 -o out") == filled
    expect saved_picture("out/filled.ppm")
      == samples.overlaid(saved_picture("picture.ppm"), flat(17, 9), paint)
    expect run_command("fill picture.ppm mask.ppm -o bare") == filled
    expect files_in("out") == files_in("bare")
  })
}

test "with no paint there's no margin" with scenarios {
  with_tool(() => {
    write_file("picture.ppm", encode(flat(5, 3)))
    write_mask("mask.ppm", mask_of(5, 3, []))
    expect run_command("fill picture.ppm mask.ppm --grow 100 -o out")
      == CommandResult { stdout: "Filled 0 pixels with 0 scraps of scenery.\n" }
    expect saved_picture("out/filled.ppm") == flat(5, 3)
  })
}

test "a margin that leaves no scenery is refused, and nothing is saved" with scenarios {
  with_tool(() => {
    _ = write_snap_with_outline(8, [(3, 4)], 1)
    why = "there's no scenery to borrow: no square of 8 by 8 pixels is clear of the mask"
    expect run_command("fill picture.ppm mask.ppm --grow 6 -o out") == refusal(why)

    write_mask("keep.ppm", grid_of(17, 8, (x, _) => x == 16))
    expect run_command("{fill_and_keep} --grow 5") == refusal("{why} and the keep mask")
    expect files_in("out") == []
  })
}

test "a margin spares whoever is kept, and no color in it or on them affects the fill"
    with scenarios {
  set_time_limit(120s)
  paint = mask_of(30, 12, [Blot { left: 8, top: 4, width: 3, height: 4 }])
  keep = mask_of(30, 12, [
    each(
      Blot { left: 11, top: 0, width: 6, height: 12 },  // She touches the paint.
      Blot { left: 12, top: 0, width: 1, height: 12 },  // The margin goes on beyond her.
      Blot { left: 10, top: 5, width: 5, height: 2 },   // Her mark goes over the paint.
      Blot { left: 0, top: 0, width: 20, height: 12 },  // She's all around it.
      Blot { left: 0, top: 0, width: 0, height: 0 },    // She isn't there.
    ),
  ])

  (photo, gap) = (samples.grainy(30, 12, 1), plain_margin.widened(paint, 3, keep))
  recolored = samples.overlaid(photo, static_noise(30, 12, 2), samples.either(gap, keep))
  with_tool(() => {
    write_file("photo", encode(photo))
    write_file("recolored", encode(recolored))
    write_mask("mask", paint)
    write_mask("keep", keep)
    for name in ["photo", "recolored"] {
      expect run_command("fill {name} mask --keep keep --grow 3 -o {name}_out").exit_code == 0
    }

    expect saved_results("photo_out") == plain_results(photo, gap, keep)
    filled = saved_picture("photo_out/filled.ppm")
    for i, is_marked in keep.cells {
      if is_marked and not paint.cells[i] { expect filled.cells[i] == photo.cells[i] }
    }

    expect saved_picture("recolored_out/filled.ppm") == samples.overlaid(recolored, filled, gap)
    expect saved_results("recolored_out")[1..] == saved_results("photo_out")[1..]
  })
}

test "a margin gets the one corner that a keep mask leaves, as a scrap of its own" with scenarios {
  with_tool(() => {
    _ = write_snap_with_outline(9, [(3, 4)], 0)
    write_mask("keep.ppm", grid_of(17, 9, (x, y) => {
      1 <= x <= 5 and 2 <= y <= 6 and (x, y) is not (1, 2) | (3, 4)
    }))

    expect run_command("{fill_and_keep} --grow 2")
      == CommandResult { stdout: "Filled 2 pixels with 2 scraps of scenery.\n" }
  })
}

test "--grow is only for fill, and takes a whole number from 0 to 100" with scenarios {
  with_tool(() => {
    _ = write_snap_with_outline(9, [(3, 4)], 1)
    wrong: List<Text> = ["101", "-1", "1.5", "two", "''", "", "99999999999999999999"]
    commands = wrong.map(n => "fill picture.ppm mask.ppm -o out --grow {n}")
    for command in commands + ["demo --grow 1 -o out", "demo --grow 0 -o out"] {
      run = run_command(command)
      expect run.exit_code == 2 and run.stdout == "" and run.stderr.contains("--grow")
    }

    expect files_in("out") == []
  })
}
