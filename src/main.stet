// The command line, and all reading and writing of files.
import cli
import io
import ./plain/fill { Fill }
import ./netpbm
import ./plain/origin_map
import ./picture { Picture }
import ./png
import ./scenes { Scene, Snap }
import ./plain/scraps

// Fills the painted-out part of a picture with scenery from elsewhere in it.
data Options {
  command: Command,
  out: cli.File,  // the folder to write into, which is made if it's missing
  seed: Int = 1,  // the same seed gives the same result
  png: Bool,      // write the images as PNG, and not as PPM
}

type Command =
  | fill(picture: cli.File, mask: cli.File)  // fill a PPM picture wherever its mask is white
  | demo(Demo)                               // make up a snap with a stranger in it, and fill that

data Demo {
  scene: Scene = :beach,       // the scenery
  width: scenes.Width = 1250,  // in pixels
}

Options is cli.Cli { command as "COMMAND", out as "-o --out FOLDER" }
Demo is cli.Cli { scene as "--scene" }

type BadInput { file: Text, why: LogLine }

fn Options.image_name(self, stem: Str) -> Text {
  if @png { "{stem}.png" } else { "{stem}.ppm" }
}

fn save(options: Options, name: Str, contents: [u8]) {
  io.make_folders(options.out.path())
  io.save("{options.out.path()}/{name}", contents)
}

fn save_image(options: Options, stem: Str, image: Picture) {
  save(
    options,
    options.image_name(stem),
    if options.png { png.encode(image) } else { netpbm.encode(image) },
  )
}

// Reads an input, unless one of the results would replace it.
fn read_image(options: Options, file: cli.File) -> Picture {
  contents = io.read(file.path())
  for name in [options.image_name("filled"), options.image_name("origins"), "origins.csv"] {
    if io.is_same_file(file.path(), "{options.out.path()}/{name}") {
      fail BadInput { file: file.text(), why: "a result would replace it, so choose another --out" }
    }
  }

  netpbm.decode(contents) catch problem {
    fail BadInput { file: file.text(), why: problem.message }
  }
}

fn save_results(options: Options, done: Fill) {
  found = scraps.find(done.origins)
  save_image(options, "filled", done.picture)
  save_image(options, "origins", origin_map.draw(done, found))
  save(options, "origins.csv", done.origins_csv())

  pixels = found.sum(scrap => scrap.pixels.size).with_noun("pixel", "pixels")
  Console.print("Filled {pixels} with {found.size.with_noun("scrap", "scraps")} of scenery.")
}

fn run(options: Options) {
  match options.command {
    :fill(picture_file, mask_file) => {
      photo = read_image(options, picture_file)
      mask = picture.mask_from(read_image(options, mask_file))
      save_results(options, fill.fill(photo, mask, options.seed))
    }
    :demo(demo) => {
      snap = Snap { scene: demo.scene, width: demo.width, seed: options.seed }
      (photo, mask) = (snap.picture(), snap.mask())
      save_image(options, "picture", photo)
      save_image(options, "mask", picture.drawing_of(mask))
      save_results(options, fill.fill(photo, mask, options.seed))
    }
  }
}

fn main() -> u8 {
  options = cli.read<Options>("vanish") catch e { return cli.report(e) }
  run(options) catch e {
    return match e {
      BadInput(bad) => io.report(1, "vanish: {bad.file}: {bad.why}")
      fill.Problem(problem) => io.report(1, "vanish: {problem.message}")
      io.Error(failure) => io.report(1, "vanish: {failure}")
    }
  }

  0
}
