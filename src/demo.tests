// What a demo saves, and when it's refused, by running the real main.
import file_details
import sim
import tasks
import server/scenarios { CommandResult, main_host, read_file_bytes, run_command, write_file }
import ./main { with_tool }
import ./plain/fill as plain_fill
import ./png
import ./samples { encode, mask_from }
import ./scenes { Scene }
import ./tool {
  demo_refusal, files_in, pause_at_each_file_operation, refusal, remove_out, saved_picture,
  saved_results, small_photo, write_inputs,
}

// What a demo may find under one of its names.
type Occupant =
  | nothing
  | same
  | mine
  | empty
  | another_demos
  | first_byte_changed
  | last_byte_changed
  | longer
  | shorter
  | folder

// Puts that at out/`name`. The demo's own files are in fresh/, and another demo's in other/.
fn plant(occupant: Occupant, name: Str) {
  path = "out/{name}"
  var bytes = read_file_bytes("fresh/{name}") else panic("the demo didn't save {name}")
  match occupant {
    :nothing => return
    :same => {}
    :mine => bytes = encode(small_photo())
    :empty => bytes.clear()
    :another_demos => bytes = read_file_bytes("other/{name}") else panic("it has the same names")
    :first_byte_changed => bytes[0] ^= 1
    :last_byte_changed => bytes[bytes.size - 1] ^= 1
    :longer => bytes.push(0)
    :shorter => bytes.truncate(bytes.size - 1)
    :folder => return write_file("{path}/inside", bytes)
  }

  write_file(path, bytes)
}

test "demo saves the snap that it makes up, its mask and its fill" with scenarios {
  with_tool(() => {
    expect run_command("demo --scene wall --width 50 --seed 3 -o out").exit_code == 0
    snap = Snap { scene: :wall, width: 50, seed: 3 }
    expect saved_picture("out/picture.ppm") == snap.picture()
    expect mask_from(saved_picture("out/mask.ppm")) == snap.mask()
    expect saved_picture("out/filled.ppm")
      == plain_fill.fill(snap.picture(), snap.mask(), 3).picture
  })
}

test "with --png, a demo saves its picture as a PNG and not as a PPM" with scenarios {
  with_tool(() => {
    expect run_command("demo --width 50 --png -o out").exit_code == 0
    photo = Snap { scene: :beach, width: 50, seed: 1 }.picture()
    expect read_file_bytes("out/picture.png") == png.encode(:picture(photo))
    expect read_file_bytes("out/picture.ppm") is none
  })
}

test "demo --friend saves her keep mask, and filling its three files gives its results"
    with scenarios {
  scene = each(Scene.all)
  with_tool(() => {
    demo = run_command("demo --friend --scene {scene} --width 50 --seed 3 -o out")
    snap = Snap { scene, width: 50, seed: 3, has_friend: true }
    expect demo.exit_code == 0 and saved_picture("out/picture.ppm") == snap.picture()
    expect saved_picture("out/mask.ppm") == picture.drawing_of(snap.mask())
    expect saved_picture("out/keep.ppm") == picture.drawing_of(snap.keep_mask())
    expect run_command("fill out/picture.ppm out/mask.ppm --keep out/keep.ppm --seed 3 -o again")
      == demo
    expect saved_results("again") == saved_results("out")
  })
}

test "a demo is refused if my picture and my mask are in its folder" with scenarios {
  with_tool(() => {
    write_file("holiday/picture.ppm", "P6\n2 2\n255\nabcdefghijkl")
    write_file("holiday/mask.ppm", "P6\n2 2\n255\n000000000000")
    before = files_in("holiday")
    expect run_command("demo --width 50 -o holiday") == demo_refusal("holiday/picture.ppm")
    expect files_in("holiday") == before
    expect run_command("fill holiday/picture.ppm holiday/mask.ppm -o out")
      == CommandResult { stdout: "Filled 0 pixels with 0 scraps of scenery.\n" }
  })
}

test "a demo that's refused for an empty mask saves no picture" with scenarios {
  with_tool(() => {
    write_file("holiday/mask.ppm", "")
    expect run_command("demo --width 50 -o holiday") == demo_refusal("holiday/mask.ppm")
    expect run_command("fill holiday/picture.ppm holiday/picture.ppm -o out")
      == refusal("\"holiday/picture.ppm\": no such file or folder")
  })
}

test "a demo minds only its own format, and can be run again where another can't" with scenarios {
  filled = CommandResult { stdout: "Filled 163 pixels with 12 scraps of scenery.\n" }
  with_tool(() => {
    write_file("holiday/picture.png", "my only copy\n")
    expect run_command("demo --width 50 --png -o holiday") == demo_refusal("holiday/picture.png")
    expect run_command("demo --width 50 -o holiday") == filled
    first = files_in("holiday")
    expect run_command("demo --width 50 --scene wall -o holiday")
      == demo_refusal("holiday/picture.ppm")
    expect run_command("demo --width 50 -o holiday") == filled
    expect files_in("holiday") == first
    expect read_file_bytes("holiday/picture.png") == "my only copy\n".bytes
  })
}

test "my keep.ppm is only in the way of a demo with a friend, in its format" with scenarios {
  with_tool(() => {
    write_file("holiday/keep.ppm", "my only copy\n")
    expect run_command("demo --friend --width 50 -o holiday") == demo_refusal("holiday/keep.ppm")
    expect files_in("holiday").size == 1
    expect run_command("demo --width 50 -o holiday")
      == CommandResult { stdout: "Filled 163 pixels with 12 scraps of scenery.\n" }
    expect run_command("demo --friend --width 50 --png -o holiday").exit_code == 0
    keep = Snap { scene: :beach, width: 50, seed: 1, has_friend: true }.keep_mask()
    expect read_file_bytes("holiday/keep.png") == png.encode(:picture(picture.drawing_of(keep)))
    expect read_file_bytes("holiday/keep.ppm") == "my only copy\n".bytes
  })
}

test "a demo only goes ahead if each of its names is free or has its bytes, and else changes nothing"
    with scenarios {
  set_time_limit(120s)
  (demo, format, other_format) =
    each(("demo --width 50", "ppm", "png"), ("demo --width 50 --png", "png", "ppm"))
  at_picture = each(Occupant.all)
  harmless = [Occupant.nothing, :same]
  with_tool(() => {
    kept = ["picture", "mask", "filled", "origins"].map(stem => "{stem}.{other_format}")
    for name in kept { write_file("fresh/{name}", "mine") }
    fresh = run_command("{demo} -o fresh")
    expect fresh.exit_code == 0 and run_command("{demo} --seed 2 -o other").exit_code == 0
    for at_mask in Occupant.all {
      for name in kept { write_file("out/{name}", "mine") }
      for name in ["filled.{format}", "origins.{format}", "origins.csv"] {
        write_file("out/{name}", "old")
      }

      plant(at_picture, "picture.{format}")
      plant(at_mask, "mask.{format}")
      before = files_in("out")
      run = run_command("{demo} -o out")
      if harmless.has(at_picture) and harmless.has(at_mask) {
        expect run == fresh and files_in("out") == files_in("fresh")
      } else {
        stem = if harmless.has(at_picture) { "mask" } else { "picture" }
        expect run == demo_refusal("out/{stem}.{format}") and files_in("out") == before
      }

      expect kept.all(name => read_file_bytes("out/{name}") == "mine".bytes)
      remove_out()
    }
  })
}

test "a demo with a friend names the first of its three that's in the way, and changes nothing"
    with scenarios {
  set_time_limit(120s)
  at_picture = each(Occupant.nothing, :same, :mine)
  at_mask = each(Occupant.nothing, :same, :another_demos)
  demo = "demo --friend --width 50"
  with_tool(() => {
    fresh = run_command("{demo} -o fresh")
    expect fresh.exit_code == 0 and run_command("{demo} --seed 2 -o other").exit_code == 0
    for at_keep in Occupant.all {
      occupants = [(at_picture, "picture.ppm"), (at_mask, "mask.ppm"), (at_keep, "keep.ppm")]
      for (occupant, name) in occupants { plant(occupant, name) }
      before = files_in("out")
      run = run_command("{demo} -o out")
      if occupants.first_where(((occupant, _)) => occupant is not :nothing | :same)
          is some((_, name)) {
        expect run == demo_refusal("out/{name}") and files_in("out") == before
      } else {
        expect run == fresh and files_in("out") == files_in("fresh")
      }

      remove_out()
    }
  })
}

test "a refused demo names the folder as it was given" with scenarios {
  folder = each("my holiday", "./été/2026", ".")
  with_tool(() => {
    write_file("{folder}/mask.ppm".trim_prefix("./"), "mine")
    expect run_command("demo --width 50 -o '{folder}'") == demo_refusal("{folder}/mask.ppm")
  })
}

test "a demo is refused by a picture that it may not read" with scenarios {
  with_tool(() => {
    write_file("out/picture.ppm", "mine")
    main_host().edit_disk(disk => {
      with Fs, Disk, FileInfo, FileControl = edit disk {
        file_details.chmod("out/picture.ppm", 0o200)
      }
    })

    expect run_command("demo --width 50 -o out") == demo_refusal("out/picture.ppm")
  })
}

test "a picture, a mask or a keep mask that I save at any moment of a demo is kept" with scenarios {
  set_time_limit(120s)
  (plain_demo, format) = each(("demo --width 50", "ppm"), ("demo --width 50 --png", "png"))
  stem = each("picture", "mask", "keep")
  demo = if stem == "keep" { "{plain_demo} --friend" } else { "{plain_demo}" }
  has_flock = each(true, false)
  with_tool(() => {
    main_host().edit_disk(disk => { disk.has_flock = has_flock })
    path = "out/{stem}.{format}"
    pause_at_each_file_operation(
      "{demo} -o out",
      _ => {
        is_free = read_file_bytes(path) is none
        write_file(path, "mine")
        is_free
      },
      (run, was_free) => {
        expect read_file_bytes(path) == "mine".bytes
        if not (was_free else panic("it ended before that operation")) { return :stop }

        // Once it has begun to save, it's too late to refuse, so the save fails.
        expect run == demo_refusal(path) or run == refusal("\"{path}\": it already exists")
        if run == demo_refusal(path) { expect files_in("out").size == 1 }
        :go_on
      },
    )
  })
}

test "a demo names the picture, whenever my picture and my mask arrive together" with scenarios {
  set_time_limit(120s)
  with_tool(() => {
    (photo, mask) = ("out/picture.ppm", "out/mask.ppm")
    pause_at_each_file_operation(
      "demo --width 50 -o out",
      _ => {
        is_free = read_file_bytes(photo) is none
        write_inputs(photo, mask)
        is_free
      },
      (run, was_free) => {
        if not (was_free else panic("it ended before that operation")) { return :stop }

        expect run == demo_refusal(photo) or run == refusal("\"{photo}\": it already exists")
        :go_on
      },
    )
  })
}

test "demos at once on a disk that has no locks save just one snap" with scenarios {
  set_time_limit(120s)
  commands: List<Text> = ["demo --width 50", each("demo --width 50", "demo --width 50 --seed 2")]
  with_tool(() => {
    main_host().edit_disk(disk => { disk.has_flock = false })
    for k, command in commands { expect run_command("{command} -o alone{k}").exit_code == 0 }
    runs = simulate(only: [], () => tasks.map(commands, command => run_command("{command} -o out")))
    expect runs.any(run => run.exit_code == 0)
    for k, run in runs {
      if run.exit_code == 0 {
        expect files_in("out") == files_in("alone{k}")
      } else if commands[0] == commands[1] {
        // They can't take turns, so one may meet the other's save.
        expect ["picture", "mask"].any(stem => run == refusal("\"out/{stem}.ppm\": it's busy"))
      } else {
        expect run == demo_refusal("out/picture.ppm")
          or ["it's busy", "it already exists"].any(
            why => run == refusal("\"out/picture.ppm\": {why}")
          )
      }
    }
  })
}

test "a demo that's stopped at any moment can be run again" with scenarios {
  set_time_limit(120s)
  with_tool(() => {
    fresh = run_command("demo --width 50 -o fresh")
    command = "demo --width 50 -o out"
    pause_at_each_file_operation(command, sim.kill, (_, _) => {
      expect run_command(command) == fresh
      expect files_in("out") == files_in("fresh")
      :go_on
    })
  })
}
