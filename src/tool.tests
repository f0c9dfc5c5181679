// What the tests of whole commands share: inputs to write, ways to read the simulated disk, and a
// way to interrupt a run.
import sim
import server/scenarios {
  CommandResult, main_host, read_file_bytes, remove_file, run_command, write_file,
}
import ./picture { Color, Mask, Picture, grid_of }
import ./plain/fill as plain_fill
import ./plain/margin as plain_margin
import ./plain/origin_map as plain_map
import ./plain/scraps as plain_scraps
import ./samples { Blot, decode, encode, mask_of, static_noise }

pub fn small_photo() -> Picture { static_noise(12, 10, 1) }

pub fn small_mask() -> Mask {
  mask_of(12, 10, [Blot { left: 0, top: 1, width: 2, height: 3 }])
}

pub fn small_keep() -> Mask {
  mask_of(12, 10, [Blot { left: 1, top: 2, width: 2, height: 6 }])
}

pub fn flat(width: Int, height: Int) -> Picture {
  grid_of(width, height, (_, _) => picture.gray('a'))
}

pub fn write_mask(name: Str, mask: Mask) { write_file(name, encode(picture.drawing_of(mask))) }

pub fn write_inputs(photo_name: Str, mask_name: Str) {
  write_file(photo_name, encode(small_photo()))
  write_mask(mask_name, small_mask())
}

// A snap of 17 by 8, with a friend in the 9 columns on the left, and a stranger at 8,3.
pub fn snap_with_friend() -> Picture {
  grid_of(17, 8, (x, y) => {
    if (x, y) == (8, 3) { return picture.gray('S') }
    if x < 9 { Color { red: 'z', green: '!', blue: 'z' } } else { picture.gray('a') }
  })
}

// Writes that snap, and masks that are white where these say.
pub fn write_snap_with_friend(is_painted: fn(Int, Int) -> Bool, is_marked: fn(Int, Int) -> Bool) {
  write_file("picture.ppm", encode(snap_with_friend()))
  write_mask("mask.ppm", grid_of(17, 8, is_painted))
  write_mask("keep.ppm", grid_of(17, 8, is_marked))
}

pub const fill_and_keep = "fill picture.ppm mask.ppm --keep keep.ppm -o out"

// Writes a flat snap that's 17 wide, and a mask that stops `outline` pixels short of its strangers'
// edges. Returns the paint.
pub fn write_snap_with_outline(height: Int, painted: [(Int, Int)], outline: Int) -> Mask {
  paint = grid_of(17, height, (x, y) => painted.has((x, y)))
  clothes = grid_of(17, height, (_, _) => Color { red: 'z', green: '!', blue: 'z' })
  strangers = plain_margin.widened(paint, outline)
  write_file("picture.ppm", encode(samples.overlaid(flat(17, height), clothes, strangers)))
  write_mask("mask.ppm", paint)
  paint
}

pub fn refusal(message: Str) -> CommandResult {
  CommandResult { exit_code: 1, stderr: "vanish: {message}\n" }
}

pub fn demo_refusal(path: Str) -> CommandResult {
  refusal("{path}: the demo would replace it, so choose another --out")
}

pub fn saved_picture(name: Str) -> Picture {
  decode(read_file_bytes(name) else panic("{name} wasn't saved"))
}

pub fn file_names() -> List<Text> { main_host().edit_disk(disk => disk.files.keys().sorted()) }

// The name and the contents of each file in a folder.
pub fn files_in(folder: Str) -> List<(Text, List<u8>?)> {
  file_names().filter_map(path => {
    name = try path.strip_prefix("{folder}/")
    (Text(name), read_file_bytes(path))
  })
}

pub const result_names: List<Text> = ["filled.ppm", "origins.ppm", "origins.csv"]

// The picture, the map and the list that are in a folder.
pub fn saved_results(folder: Str) -> List<List<u8>?> {
  result_names.map(name => read_file_bytes("{folder}/{name}"))
}

// The same three, as the plain version makes them.
pub fn plain_results(photo: Picture, mask: Mask, keep: Mask? = none) -> List<List<u8>?> {
  done = plain_fill.fill(photo, mask, 1, keep)
  map = plain_map.draw(done, plain_scraps.find(done.origins))
  [encode(done.picture), encode(map), done.origins_csv().into_bytes()]
}

// Removes out/ and all that's in it.
pub fn remove_out() {
  for (name, _) in files_in("out") { remove_file("out/{name}") }
  main_host().edit_disk(disk => {
    disk.folders.retain((path, _) => path != "out" and not path.starts_with("out/"))
  })
}

pub type Next = go_on | stop

// Runs a command again and again. The first run is paused for `meanwhile` just before its first
// file operation, the next before its second, and so on, until one ends before its pause or `check`
// says to stop. `meanwhile` is passed the run in the form that `sim.kill` takes. `check` is passed
// how the run ended, and what `meanwhile` returned if it was called. Then out/ is removed.
pub fn pause_at_each_file_operation<T>(
  command: Str,
  meanwhile: concurrent fn(Int) -> T,
  check: fn(CommandResult, T?) -> Next,
) {
  var operation = 1
  loop {
    (run, seen) = sim.pause_at_file_operation(operation, 1m, () => run_command(command), meanwhile)
    next = check(run, seen)
    remove_out()
    if next is :stop or seen is none { return }
    operation += 1
  }
}
