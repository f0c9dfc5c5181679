// The command line: what each command does, and what it prints.
import cli
import io
import system
import ./bitmap { Bitmap }
import ./demo { InTheWay, make_up }
import ./fill
import ./image
import ./loading { BadInput, load_files, load_keep_file }
import ./margin { Margin }
import ./output { Output }
import ./rules { has_last_inputs, is_last_keep }
import ./scenes { Scene, Snap }

// Fills the painted-out part of a picture with scenery from elsewhere in it.
data Options {
  command: Command,
  out: cli.File,  // the folder to write into, which is made if it's missing
  seed: Int = 1,  // the same seed gives the same result
  png: Bool,      // write the images as PNG, and not as PPM
}

type Command =
  // fill a PPM picture wherever its mask is white
  | fill(picture: cli.File, mask: cli.File, Extras)
  | demo(Demo)  // make up a snap with a stranger in it, and fill that

data Extras {
  keep: cli.File?,   // a second mask, which is white on everyone who stays
  grow: Margin = 0,  // widen the gap by N pixels round the paint
}

data Demo {
  scene: Scene = :beach,       // the scenery
  width: scenes.Width = 1250,  // in pixels
  friend: Bool,                // add a friend who stays, and save a keep mask for her
}

Options is cli.Cli { command as "COMMAND", out as "-o --out FOLDER" }
Extras is cli.Cli { keep as "--keep FILE" }
Demo is cli.Cli { scene as "--scene" }

spec fn Command.has_keep_mask(self) -> Bool {
  match self {
    :fill(_, _, Extras { keep, .. }) => keep is not none
    :demo(Demo { friend, .. }) => friend
  }
}

spec fn Command.margin(self) -> Int {
  if self is :fill(_, _, extras) { extras.grow } else { 0 }
}

fn run(options: Options) {
  // The fill that's saved is of the inputs that were read last, with the margin that was asked for,
  // so its rows keep rules 1 to 3.
  claim before Output.save_results(_, done) {
    has_last_inputs(done.canvas, done.gap, options.command.margin(), done.keep)
  }

  // A keep mask that was asked for is never left out.
  claim before Output.save_results(_, done) {
    if done.keep is some(marks) { is_last_keep(marks) } else { not options.command.has_keep_mask() }
  }

  out = Output { folder: options.out, is_png: options.png }
  match options.command {
    :fill(photo, mask, Extras { keep, grow }) => {
      var (canvas, paint) = load_files(out, photo, mask)
      marks: Bitmap? = if keep is some(name) { load_keep_file(out, name, paint) } else { none }
      gap = margin.widen(edit canvas, paint, grow, marks)
      done = fill.fill(canvas, gap, options.seed, marks)
      _turn = out.take_turn()
      scrap_count = out.save_results(done)
      if keep is some(name) and done.keep?.count() == 0 { warn_nobody_is_kept(name) }
      print_counts(done.pixel_count(), scrap_count)
    }
    :demo(Demo { scene, width, friend }) => {
      snap = Snap { scene, width, seed: options.seed, has_friend: friend }
      _turn = out.take_turn()
      (canvas, paint, marks) = make_up(out, snap)
      done = fill.fill(canvas, paint, options.seed, marks)  // With no margin, that's the whole gap.
      scrap_count = out.save_results(done)
      print_counts(done.pixel_count(), scrap_count)
    }
  }
}

fn warn_nobody_is_kept(keep: cli.File) {
  path = system.unquoted_line(keep.text())
  Log.line("vanish: {path}: warning: the keep mask has no white, so nobody is kept")
}

fn print_counts(pixel_count: Int, scrap_count: Int) {
  pixels = pixel_count.with_noun("pixel", "pixels")
  Console.print("Filled {pixels} with {scrap_count.with_noun("scrap", "scraps")} of scenery.")
}

// `cli` takes the last of a repeated option, and if `keep` were a list, the help would say that it
// can be repeated. So this counts them in arguments that `cli` has accepted, where only an option
// can look like one before any `--`.
fn keep_count() -> Int {
  var count = 0
  for argument in Env.args() {
    if argument == "--" { break }
    if argument == "--keep" or argument.starts_with("--keep=") { count += 1 }
  }

  count
}

fn main() -> u8 {
  options = cli.read<Options>("vanish") catch e { return cli.report(e) }
  if keep_count() > 1 {
    why: LogLine = "--keep can only be given once, so mark everyone in one keep mask"
    return cli.report(cli.invalid("vanish", why))
  }

  run(options) catch e {
    return match e {
      BadInput(bad) => io.report(1, "vanish: {bad.file}: {bad.why}")
      image.WrongSize(wrong) => io.report(1, "vanish: {wrong}")
      InTheWay(taken) => {
        path = system.unquoted_line("{options.out.text()}/{taken.name}")
        io.report(1, "vanish: {path}: the demo would replace it, so choose another --out")
      }
      fill.Problem(problem) => io.report(1, "vanish: {problem.message}")
      io.Error(failure) => io.report(1, "vanish: {failure}")
    }
  }

  0
}
