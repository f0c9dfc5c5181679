// How the results are saved when the disk fails or runs share a folder, by running the real main.
import tasks
import server/scenarios { main_host, run_command, write_file }
import ./main { with_tool }
import ./samples { encode, static_noise }
import ./tool {
  demo_refusal, file_names, files_in, plain_results, refusal, result_names, saved_results,
  small_mask, small_photo, write_inputs,
}

test "a result that can't be saved is named, and each of the others is whole, old or new"
    with scenarios {
  blocked = each(0..3)
  fresh = plain_results(small_photo(), small_mask())
  with_tool(() => {
    write_inputs("photo", "mask")
    for k, name in result_names {
      write_file(if k == blocked { "out/{name}/inside" } else { "out/{name}" }, "old")
    }

    names = file_names()
    expect run_command("fill photo mask -o out")
      == refusal("\"out/{result_names[blocked]}\": it's a folder")
    expect file_names() == names
    for k, saved in saved_results("out") {
      if k != blocked { expect saved == "old".bytes or saved == fresh[k] }
    }
  })
}

test "wherever the disk fails, the run says so and leaves whole results, and the next mends them"
    with scenarios {
  set_time_limit(120s)
  fresh = plain_results(small_photo(), small_mask())
  with_tool(() => {
    write_inputs("photo", "mask")
    var has_saved_only_some = false, good_changes = 0
    loop {
      for name in result_names { write_file("out/{name}", "old") }
      names = file_names()
      main_host().edit_disk(disk => { disk.failing_changes = [good_changes] })
      run = run_command("fill photo mask -o out")
      if main_host().edit_disk(disk => not disk.failing_changes.is_empty()) { break }

      saved = saved_results("out")
      for k in 0..3 { expect saved[k] == "old".bytes or saved[k] == fresh[k] }
      if run.exit_code == 0 {
        expect saved == fresh
      } else {
        expect run.exit_code == 1 and run.stdout == "" and run.stderr.starts_with("vanish: \"out")
      }

      if 0 < saved.count(file => file == "old".bytes) < 3 { has_saved_only_some = true }
      expect run_command("fill photo mask -o out").exit_code == 0
      expect saved_results("out") == fresh and file_names() == names
      good_changes += 1
    }

    expect has_saved_only_some
  })
}

test "a disk that has no locks can still be saved to" with scenarios {
  with_tool(() => {
    write_inputs("photo", "mask")
    main_host().edit_disk(disk => { disk.has_flock = false })
    expect run_command("fill photo mask -o out").exit_code == 0
    expect saved_results("out") == plain_results(small_photo(), small_mask())
  })
}

test "two fills into one folder leave the results of just one of them" with scenarios {
  set_time_limit(120s)
  other = static_noise(12, 10, 2)
  either = [plain_results(small_photo(), small_mask()), plain_results(other, small_mask())]
  with_tool(() => {
    write_inputs("photo", "mask")
    write_file("other", encode(other))
    runs = simulate(only: [], () => {
      tasks.map(["photo", "other"], name => run_command("fill {name} mask -o out"))
    })

    expect runs.all(run => run.exit_code == 0)
    expect either.has(saved_results("out"))
  })
}

test "any two commands at once leave what they would have, one after the other" with scenarios {
  set_time_limit(120s)
  first = each("fill photo mask", "demo --width 50")
  second = each(
    "fill other mask",
    "fill other mask --png",
    "demo --width 50",
    "demo --width 50 --scene wall",
    "demo --width 50 --scene wall --png",
  )

  // Of two different demos that save under the same names, the later one is refused.
  later = if first == "demo --width 50" and second == "demo --width 50 --scene wall" {
    1
  } else {
    0
  }

  with_tool(() => {
    write_inputs("photo", "mask")
    write_file("other", encode(static_noise(12, 10, 2)))
    expect [first, second].map(command => run_command("{command} -o forth").exit_code) == [0, later]
    expect [second, first].map(command => run_command("{command} -o back").exit_code) == [0, later]
    runs = simulate(only: [], () => {
      tasks.map([first, second], command => run_command("{command} -o out"))
    })

    codes = runs.map(run => run.exit_code)
    expect runs.all(run => run.exit_code == 0 or run == demo_refusal("out/picture.ppm"))
    expect files_in("out").size >= 3
    expect (codes == [0, later] and files_in("out") == files_in("forth"))
      or (codes == [later, 0] and files_in("out") == files_in("back"))
  })
}
