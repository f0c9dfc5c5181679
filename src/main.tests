// These tests run the real main on a simulated machine.
import server/scenarios { CommandResult, read_file_bytes, run_command }

fn with_tool(scene: fn()) {
  scenarios.run(main, autostart: false, files: [("taken", "")], scene)
}

fn saved_picture(name: Str) -> Picture {
  netpbm.decode(read_file_bytes(name) else panic("{name} wasn't saved"))
}

test "demo saves the snap that it makes up, and its mask" with scenarios {
  with_tool(() => {
    expect run_command("demo --scene wall --width 50 --seed 3 -o out").exit_code == 0
    snap = Snap { scene: :wall, width: 50, seed: 3 }
    expect saved_picture("out/picture.ppm") == snap.picture()
    expect picture.mask_from(saved_picture("out/mask.ppm")) == snap.mask()
  })
}

test "--png changes the format" with scenarios {
  with_tool(() => {
    expect run_command("demo --width 50 --png -o out").exit_code == 0
    expect read_file_bytes("out/picture.png")
      == png.encode(Snap { scene: :beach, width: 50, seed: 1 }.picture())
    expect read_file_bytes("out/picture.ppm") is none
  })
}

test "a wrong command line exits with 2, and a folder that can't be made with 1" with scenarios {
  with_tool(() => {
    expect run_command("demo").exit_code == 2
    expect run_command("demo --width 49 -o out").exit_code == 2
    expect run_command("demo --scene moon -o out").exit_code == 2
    expect run_command("demo --width 50 -o taken")
      == CommandResult { exit_code: 1, stderr: "vanish: \"taken\": it isn't a folder\n" }
  })
}
