// Makes up a snap, and saves it in the output folder without replacing any file.
//
// Each of the snap's names has to be free, or to have just the bytes that would be saved there. So
// the same demo can be run again, and no demo takes the place of someone's own picture.
import file_changes
import io
import ./bitmap { Bitmap }
import ./canvas { Canvas }
import ./image
import ./input { Input }
import ./output { Output }
import ./picture { Picture }
import ./rules { has_last_inputs, is_last_keep }
import ./scenes { Snap }

// Whether the name is a file, and not a link, that has just the bytes of this image.
fn has_image(out: Output, name: Str, shown: Picture) -> Bool {
  path = out.path_for(name)
  if io.stat_no_follow(path)?.kind != :file { return false }

  file = io.open(path) catch io.Error { reason: :denied, .. } { return false }
  var at = 0, is_same = true
  out.write_image(:picture(shown), piece => {
    is_same = is_same and file.read_exact(at, piece.size) == piece
    at += piece.size
  })

  is_same and file.size() == at
}

type NameState = free | has_image | taken

fn state_of(out: Output, name: Str, shown: Picture) -> NameState {
  if not io.exists(out.path_for(name)) { return :free }

  if has_image(out, name, shown) { :has_image } else { :taken }
}

// Fails if another file has taken the name meanwhile, since the folder's lock only keeps out other
// runs. `io.save_new` would need the whole file in memory.
fn save_new_image(out: Output, name: Str, shown: Picture) {
  folder = io.Folder.open_to_edit(out.folder.path())
  how = file_changes.SaveOptions { mode: 0o666, overwrite: :nothing }
  file_changes.save_many((edit batch) => {
    batch.stage(folder, name, how, add => out.write_image(:picture(shown), add))
  }) catch e {
    if not (e.reason is :exists and has_image(out, name, shown)) { fail e }
  }
}

pub data InTheWay { name: Text }

// Looks at all the names before it saves any, so that a refusal changes nothing. `images` has each
// one's stem.
fn save_snap(out: Output, images: [(Str, Picture)]) {
  // The first is looked at last, so it's the one named even if several arrive between the looks.
  var states = List.filled(images.size, NameState.free)
  for k, (stem, shown) in reverse images { states[k] = state_of(out, out.image_name(stem), shown) }

  if states.find(:taken) is some(k) { fail InTheWay { name: out.image_name(images[k].0) } }

  for k, (stem, shown) in images {
    if states[k] is :free { save_new_image(out, out.image_name(stem), shown) }
  }
}

// Saves the snap's picture and masks, and returns them as if they'd been loaded from those files.
pub fn make_up(out: Output, snap: Snap) -> (Canvas, Bitmap, Bitmap?) {
  // Making up a snap never replaces a file, whatever is in the folder or arrives there meanwhile.
  claim never uses files except [
    files.read,
    io.Folder.open_to_edit,
    file_changes.save_many,
    file_changes.SaveBatch.stage,
  ]
  claim before file_changes.SaveBatch.stage(options: how) { how.overwrite == :nothing }
  claim if succeeds {
    result.1.is_trimmed() and has_last_inputs(result.0, result.1, 0, none)
  }

  claim if succeeds {
    if result.2 is some(marks) { is_last_keep(marks) } else { not snap.has_friend }
  }

  var images: List<(Str, Picture)> = [
    ("picture", snap.picture()),
    ("mask", picture.drawing_of(snap.mask())),
  ]
  if snap.has_friend { images.push(("keep", picture.drawing_of(snap.keep_mask()))) }
  save_snap(out, images)

  // Each image is freed as soon as it's an input, to keep the peak of memory down.
  var inputs = List<Input>()
  for (_, shown) in take images { inputs.push(Input.of(shown)) }
  (canvas, paint) = image.load(inputs[0], inputs[1])
  marks: Bitmap? = if snap.has_friend {
    image.load_keep(inputs[2], out.image_name("keep"), paint)
  } else {
    none
  }

  (canvas, paint, marks)
}
