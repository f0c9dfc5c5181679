// The command line, and all reading and writing of files.
import cli
import io
import ./netpbm
import ./picture { Picture }
import ./png
import ./scenes { Scene, Snap }

// Fills the painted-out part of a picture with scenery from elsewhere in it.
data Options {
  command: Command,
  out: cli.File,  // the folder to write into, which is made if it's missing
  seed: Int = 1,  // the same seed gives the same result
  png: Bool,      // write the images as PNG, and not as PPM
}

type Command =
  | demo(Demo)  // make up a snap with a stranger in it

data Demo {
  scene: Scene = :beach,
  width: scenes.Width = 1250,  // in pixels, from 50 to 20000
}

Options is cli.Cli { command as "COMMAND", out as "-o --out FOLDER" }
Demo is cli.Cli { scene as "--scene" }

fn save_image(options: Options, name: Str, image: Picture) {
  folder = options.out.path()
  if options.png {
    io.save("{folder}/{name}.png", png.encode(image))
  } else {
    io.save("{folder}/{name}.ppm", netpbm.encode(image))
  }
}

fn run(options: Options) {
  match options.command {
    :demo(demo) => {
      snap = Snap { scene: demo.scene, width: demo.width, seed: options.seed }
      io.make_folders(options.out.path())
      save_image(options, "picture", snap.picture())
      save_image(options, "mask", picture.drawing_of(snap.mask()))
    }
  }
}

fn main() -> u8 {
  options = cli.read<Options>("vanish") catch e { return cli.report(e) }
  run(options) catch e { return io.report(1, "vanish: {e}") }
  0
}
