// Loads the inputs that the command line names, and refuses any that saving would destroy.
import cli
import io
import ./bitmap { Bitmap }
import ./canvas { Canvas }
import ./image
import ./input { Input }
import ./links
import ./netpbm
import ./output { Output }
import ./rules { has_last_inputs, is_last_keep }

pub data BadInput { file: Text, why: LogLine }

// An input is read in pieces at first, to save memory. If it changes meanwhile, it's read again,
// whole.
type Reading = in_pieces | whole

fn Reading.open(self, path: Path) -> Input {
  match self {
    :in_pieces => Input.open(path)
    :whole => Input.read(path)
  }
}

// Opens an input, unless it's behind a link that leads out of the output folder, or one of the
// results would replace it.
fn open_input(out: Output, name: cli.File, reading: Reading) -> Input {
  if links.refusal_before_opening(out.folder, name) is some(why) {
    fail BadInput { file: name.text(), why }
  }

  opened = reading.open(name.path()) catch e {
    why = match e {
      netpbm.Problem(problem) => problem.message
      io.Error(failure) => links.refusal_after(failure, name) else fail failure
    }

    fail BadInput { file: name.text(), why }
  }

  if out.would_replace(name.path()) {
    fail BadInput { file: name.text(), why: "a result would replace it, so choose another --out" }
  }

  opened
}

pub fn load_files(out: Output, photo_name: cli.File, mask_name: cli.File) -> (Canvas, Bitmap) {
  claim never panics
  claim never uses files except [files.read]
  claim if succeeds {
    result.1.is_trimmed() and has_last_inputs(result.0, result.1, 0, none)
  }

  var photo = open_input(out, photo_name, :in_pieces)
  var mask = open_input(out, mask_name, :in_pieces)
  image.load(photo, mask) catch io.Error { reason: :changed, .. } {
    if photo.contents is :in_pieces(_, _) { photo = open_input(out, photo_name, :whole) }
    if mask.contents is :in_pieces(_, _) { mask = open_input(out, mask_name, :whole) }
    image.load(photo, mask)
  }
}

// This comes after `load_files`, so that a fault in the picture or the mask is reported first.
pub fn load_keep_file(out: Output, name: cli.File, paint: Bitmap) -> Bitmap {
  claim never panics
  claim never uses files except [files.read]
  claim if succeeds { is_last_keep(result) }

  keep = open_input(out, name, :in_pieces)
  image.load_keep(keep, name.text(), paint) catch io.Error { reason: :changed, .. } {
    image.load_keep(open_input(out, name, :whole), name.text(), paint)
  }
}
