// The command line, and all reading and writing of files.
import cli
import cores
import io
import ./fill { Fill }
import ./image { Image }
import ./netpbm
import ./origin_list
import ./origin_map { OriginMap }
import ./picture { Picture, Side }
import ./png
import ./scenes { Scene, Snap }
import ./scraps

// Fills the painted-out part of a picture with scenery from elsewhere in it.
data Options {
  command: Command,
  out: cli.File,  // the folder to write into, which is made if it's missing
  seed: Int = 1,  // the same seed gives the same result
  png: Bool,      // write the images as PNG, and not as PPM
}

type Command =
  | fill(picture: cli.File, mask: cli.File)  // fill a PPM picture wherever its mask is white
  | demo(Demo)                               // make up a snap with a stranger in it, and fill that

data Demo {
  scene: Scene = :beach,       // the scenery
  width: scenes.Width = 1250,  // in pixels
}

Options is cli.Cli { command as "COMMAND", out as "-o --out FOLDER" }
Demo is cli.Cli { scene as "--scene" }

fn Options.image_name(self, stem: Str) -> Text {
  if @png { "{stem}.png" } else { "{stem}.ppm" }
}

fn Options.path_for(self, name: Str) -> Path { "{@out.path()}/{name}" }

// About how many bytes of an image are written at a time.
const piece_size = 256 * 1024

// `draw_row` writes a row, with three bytes for each pixel.
fn save_image(
  options: Options,
  stem: Str,
  width: Side,
  height: Side,
  draw_row: fn(Int, edit [u8]),
) {
  path = options.path_for(options.image_name(stem))
  if options.png { return io.save(path, png.encode(width, height, draw_row)) }

  rows_in_piece = min(piece_size.ceil_div(3 * width), height)
  var piece = List.filled(rows_in_piece * 3 * width, u8(0))
  io.save_with(path, add => {
    add(netpbm.ppm_header(width, height))
    for top in 0..height by rows_in_piece {
      count = min(rows_in_piece, height - top)
      for k in 0..count { draw_row(top + k, edit piece.chunk(k, 3 * width)) }
      add(piece[..count * 3 * width])
    }
  })
}

fn save_picture(options: Options, stem: Str, shown: Picture) {
  save_image(
    options,
    stem,
    shown.width,
    shown.height,
    (y, edit row) => picture.draw_row(shown, y, edit row),
  )
}

type Result = filled | map | list

// Returns the number of scraps, if it had to find them.
fn save_result(options: Options, done: Fill, which: Result) -> Int {
  (width, height) = (done.gap.width, done.gap.height)
  match which {
    :filled =>
      save_image(options, "filled", width, height, (y, edit row) => done.draw_row(y, edit row))
    :list => io.save_with(options.path_for("origins.csv"), add => origin_list.write(done.rows, add))
    :map => {
      found = scraps.find(done.rows)
      map = OriginMap(done, found)
      save_image(
        options,
        "origins",
        width,
        height,
        (y, edit row) => map.draw_row(done, y, edit row),
      )
      return found.scraps.size
    }
  }

  0
}

fn save_results(options: Options, done: Fill) {
  io.make_folders(options.out.path())
  scrap_count = cores.map(Result.all, which => save_result(options, done, which)).sum()
  pixels = done.pixel_count().with_noun("pixel", "pixels")
  Console.print("Filled {pixels} with {scrap_count.with_noun("scrap", "scraps")} of scenery.")
}

type BadInput { file: Text, why: LogLine }

// Opens an input, unless one of the results would replace it.
fn open_image(options: Options, file: cli.File) -> Image {
  contents = io.read(file.path())
  for name in [options.image_name("filled"), options.image_name("origins"), "origins.csv"] {
    if io.is_same_file(file.path(), options.path_for(name)) {
      fail BadInput { file: file.text(), why: "a result would replace it, so choose another --out" }
    }
  }

  layout = netpbm.read_layout(contents, contents.size) catch problem {
    fail BadInput { file: file.text(), why: problem.message }
  }

  Image { layout, contents }
}

fn run(options: Options) {
  (canvas, gap) = match options.command {
    :fill(picture_file, mask_file) => {
      image.load(open_image(options, picture_file), open_image(options, mask_file))
    }
    :demo(demo) => {
      snap = Snap { scene: demo.scene, width: demo.width, seed: options.seed }
      (photo, mask) = (snap.picture(), picture.drawing_of(snap.mask()))
      io.make_folders(options.out.path())
      save_picture(options, "picture", photo)
      save_picture(options, "mask", mask)
      image.load(Image.of(photo), Image.of(mask))
    }
  }

  save_results(options, fill.fill(canvas, gap, options.seed))
}

fn main() -> u8 {
  options = cli.read<Options>("vanish") catch e { return cli.report(e) }
  run(options) catch e {
    return match e {
      BadInput(bad) => io.report(1, "vanish: {bad.file}: {bad.why}")
      fill.Problem(problem) => io.report(1, "vanish: {problem.message}")
      io.Error(failure) => io.report(1, "vanish: {failure}")
    }
  }

  0
}
