// These tests run the real main on a simulated machine. So do those in demo.tests, loading.tests,
// output.tests, keep.tests and grow.tests.
import server/scenarios { CommandResult, read_file_bytes, run_command, write_file }
import ./picture { Color, grid_of }
import ./plain/fill as plain_fill
import ./plain/origin_map as plain_map
import ./plain/scraps as plain_scraps
import ./samples { encode }
import ./tool { files_in, flat, saved_picture, small_mask, small_photo, write_inputs }

// Runs a scene on a simulated machine, where `run_command` runs the real main. Its disk starts with
// just an empty file, named taken.
pub fn with_tool(scene: fn()) {
  scenarios.run(main, autostart: false, files: [("taken", "")], scene)
}

// Runs the command that `Env` has, and fails as it does, for a test that provides its own disk.
pub fn run_from_arguments() { run(cli.read<Options>("vanish")) }

test "a wrong command line exits with 2, and a folder that can't be made with 1" with scenarios {
  with_tool(() => {
    expect run_command("demo").exit_code == 2
    expect run_command("demo --width 49 -o out").exit_code == 2
    expect run_command("demo --scene moon -o out").exit_code == 2
    expect run_command("demo --keep taken -o out").exit_code == 2
    expect run_command("fill taken taken --friend -o out").exit_code == 2
    expect run_command("demo --width 50 -o taken")
      == CommandResult { exit_code: 1, stderr: "vanish: \"taken\": it isn't a folder\n" }
  })
}

test "of a repeated option other than --keep, the last counts" with scenarios {
  with_tool(() => {
    write_inputs("photo", "mask")
    expect run_command("fill photo mask --grow 3 --grow 1 --seed 4 --seed 5 -o first -o out")
      == run_command("fill photo mask --grow 1 --seed 5 -o once")
    expect files_in("out").size == 3 and files_in("out") == files_in("once")
    expect files_in("first") == []
  })
}

test "fill saves the filled picture and its origins" with scenarios {
  with_tool(() => {
    write_inputs("photo", "mask")
    done = plain_fill.fill(small_photo(), small_mask(), 5)
    found = plain_scraps.find(done.origins)
    count = found.size.with_noun("scrap", "scraps")
    expect run_command("fill photo mask --seed 5 -o out")
      == CommandResult { stdout: "Filled 6 pixels with {count} of scenery.\n" }
    expect saved_picture("out/origins.ppm") == plain_map.draw(done, found)
    expect saved_picture("out/filled.ppm") == done.picture
    expect read_file_bytes("out/origins.csv") == done.origins_csv().bytes
  })
}

test "a gray picture is filled where the mask's mean is 128, and not where it's just under"
    with scenarios {
  grays = grid_of(17, 9, (x, y) => u8(if (x, y) == (3, 4) { 'S' } else { 'a' })).cells
  mask = grid_of(17, 9, (x, y) => match (x, y) {
    (1, 1) => Color { red: 194, green: 128, blue: 61 }
    (3, 4) => Color { red: 194, green: 128, blue: 62 }
    else => picture.gray('.')
  })

  with_tool(() => {
    write_file("gray.pgm", concat(["P5 # from my scanner\n17 9\n255\n", grays]))
    write_file("mask.ppm", encode(mask))
    expect run_command("fill gray.pgm mask.ppm -o out")
      == CommandResult { stdout: "Filled 1 pixel with 1 scrap of scenery.\n" }
    expect saved_picture("out/filled.ppm") == flat(17, 9)
  })
}
