// The command line, and which files are opened and saved.
import cli
import file_changes
import io
import system
import ./bitmap { Bitmap }
import ./canvas { Canvas }
import ./fill
import ./image
import ./input { Input }
import ./loading { BadInput, WrongKeepSize, load_files, load_keep_file }
import ./margin { Margin }
import ./output { Output }
import ./picture { Picture }
import ./rules { has_last_inputs, is_last_keep }
import ./scenes { Scene, Snap }

// Fills the painted-out part of a picture with scenery from elsewhere in it.
data Options {
  command: Command,
  out: cli.File,  // the folder to write into, which is made if it's missing
  seed: Int = 1,  // the same seed gives the same result
  png: Bool,      // write the images as PNG, and not as PPM
}

type Command =
  // fill a PPM picture wherever its mask is white
  | fill(picture: cli.File, mask: cli.File, Extras)
  | demo(Demo)  // make up a snap with a stranger in it, and fill that

data Extras {
  keep: cli.File?,   // a second mask, which is white on everyone who stays
  grow: Margin = 0,  // widen the gap by N pixels round the paint
}

data Demo {
  scene: Scene = :beach,       // the scenery
  width: scenes.Width = 1250,  // in pixels
  friend: Bool,                // add a friend who stays, and save a keep mask for her
}

Options is cli.Cli { command as "COMMAND", out as "-o --out FOLDER" }
Extras is cli.Cli { keep as "--keep FILE" }
Demo is cli.Cli { scene as "--scene" }

// Whether the name is a file, and not a link, that has just the bytes of this image.
fn has_image(out: Output, name: Str, shown: Picture) -> Bool {
  path = out.path_for(name)
  if io.stat_no_follow(path)?.kind != :file { return false }

  file = io.open(path) catch io.Error { reason: :denied, .. } { return false }
  var at = 0, is_same = true
  out.write_image(:picture(shown), piece => {
    is_same = is_same and file.read_exact(at, piece.size) == piece
    at += piece.size
  })

  is_same and file.size() == at
}

type NameState = free | has_image | taken

fn state_of(out: Output, name: Str, shown: Picture) -> NameState {
  if not io.exists(out.path_for(name)) { return :free }

  if has_image(out, name, shown) { :has_image } else { :taken }
}

// Fails if another file has taken the name meanwhile, since the folder's lock only keeps out other
// runs. `io.save_new` would need the whole file in memory.
fn save_new_image(out: Output, name: Str, shown: Picture) {
  folder = io.Folder.open_to_edit(out.folder.path())
  how = file_changes.SaveOptions { mode: 0o666, overwrite: :nothing }
  file_changes.save_many((edit batch) => {
    batch.stage(folder, name, how, add => out.write_image(:picture(shown), add))
  }) catch e {
    if not (e.reason is :exists and has_image(out, name, shown)) { fail e }
  }
}

type InTheWay { name: Text }

// Looks at all the names before it saves any, so that a refusal changes nothing. `images` has each
// one's stem.
fn save_snap(out: Output, images: [(Str, Picture)]) {
  // The first is looked at last, so it's the one named even if several arrive between the looks.
  var states = List.filled(images.size, NameState.free)
  for k, (stem, shown) in reverse images { states[k] = state_of(out, out.image_name(stem), shown) }

  if states.find(:taken) is some(k) { fail InTheWay { name: out.image_name(images[k].0) } }

  for k, (stem, shown) in images {
    if states[k] is :free { save_new_image(out, out.image_name(stem), shown) }
  }
}

fn make_up(out: Output, demo: Demo, seed: Int) -> (Canvas, Bitmap, Bitmap?) {
  // Making up a snap never replaces a file, whatever is in the folder or arrives there meanwhile.
  claim never uses files except [
    files.read,
    io.Folder.open_to_edit,
    file_changes.save_many,
    file_changes.SaveBatch.stage,
  ]
  claim before file_changes.SaveBatch.stage(options: how) { how.overwrite == :nothing }
  claim if succeeds {
    result.1.is_trimmed() and has_last_inputs(result.0, result.1, 0, none)
  }

  claim if succeeds {
    if result.2 is some(marks) { is_last_keep(marks) } else { not demo.friend }
  }

  snap = Snap { scene: demo.scene, width: demo.width, seed, has_friend: demo.friend }
  var images: List<(Str, Picture)> = [
    ("picture", snap.picture()),
    ("mask", picture.drawing_of(snap.mask())),
  ]
  if demo.friend { images.push(("keep", picture.drawing_of(snap.keep_mask()))) }
  save_snap(out, images)

  // Each image is freed as soon as it's an input, to keep the peak of memory down.
  var inputs = List<Input>()
  for (_, shown) in take images { inputs.push(Input.of(shown)) }
  (canvas, gap) = image.load(inputs[0], inputs[1])
  marks: Bitmap? = if demo.friend {
    image.load_keep(inputs[2], gap) else panic("it's the snap's size")
  } else {
    none
  }

  (canvas, gap, marks)
}

spec fn Command.has_keep_mask(self) -> Bool {
  match self {
    :fill(_, _, Extras { keep, .. }) => keep is not none
    :demo(demo) => demo.friend
  }
}

spec fn Command.margin(self) -> Int {
  if self is :fill(_, _, extras) { extras.grow } else { 0 }
}

fn run(options: Options) {
  // The fill that's saved is of the inputs that were read last, with the margin that was asked for,
  // so its rows keep rules 1 to 3.
  claim before Output.save_results(_, done) {
    has_last_inputs(done.canvas, done.gap, options.command.margin(), done.keep)
  }

  // A keep mask that was asked for is never left out.
  claim before Output.save_results(_, done) {
    if done.keep is some(marks) { is_last_keep(marks) } else { not options.command.has_keep_mask() }
  }

  out = Output { folder: options.out, is_png: options.png }
  match options.command {
    :fill(photo, mask, Extras { keep, grow }) => {
      var (canvas, paint) = load_files(out, photo, mask)
      marks: Bitmap? = if keep is some(name) { load_keep_file(out, name, paint) } else { none }
      gap = margin.widen(edit canvas, paint, grow, marks)
      done = fill.fill(canvas, gap, options.seed, marks)
      _turn = out.take_turn()
      scrap_count = out.save_results(done)
      if keep is some(name) and done.keep?.count() == 0 { warn_nobody_is_kept(name) }
      print_counts(done.pixel_count(), scrap_count)
    }
    :demo(demo) => {
      _turn = out.take_turn()
      (canvas, gap, marks) = make_up(out, demo, options.seed)
      done = fill.fill(canvas, gap, options.seed, marks)
      scrap_count = out.save_results(done)
      print_counts(done.pixel_count(), scrap_count)
    }
  }
}

fn warn_nobody_is_kept(keep: cli.File) {
  path = system.unquoted_line(keep.text())
  Log.line("vanish: {path}: warning: the keep mask has no white, so nobody is kept")
}

fn print_counts(pixel_count: Int, scrap_count: Int) {
  pixels = pixel_count.with_noun("pixel", "pixels")
  Console.print("Filled {pixels} with {scrap_count.with_noun("scrap", "scraps")} of scenery.")
}

// `cli` takes the last of a repeated option, and if `keep` were a list, the help would say that it
// can be repeated. So this counts them in arguments that `cli` has accepted, where only an option
// can look like one before any `--`.
fn keep_count() -> Int {
  var count = 0
  for argument in Env.args() {
    if argument == "--" { break }
    if argument == "--keep" or argument.starts_with("--keep=") { count += 1 }
  }

  count
}

fn main() -> u8 {
  options = cli.read<Options>("vanish") catch e { return cli.report(e) }
  if keep_count() > 1 {
    why: LogLine = "--keep can only be given once, so mark everyone in one keep mask"
    return cli.report(cli.invalid("vanish", why))
  }

  run(options) catch e {
    return match e {
      BadInput(bad) => io.report(1, "vanish: {bad.file}: {bad.why}")
      WrongKeepSize(keep) => {
        path = system.unquoted_line(keep.file)
        io.report(1, "vanish: {path}: the keep mask has to be the same size as the picture")
      }
      InTheWay(taken) => {
        path = system.unquoted_line("{options.out.text()}/{taken.name}")
        io.report(1, "vanish: {path}: the demo would replace it, so choose another --out")
      }
      fill.Problem(problem) => io.report(1, "vanish: {problem.message}")
      io.Error(failure) => io.report(1, "vanish: {failure}")
    }
  }

  0
}
