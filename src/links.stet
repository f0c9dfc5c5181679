// Explains why an input can't be reached through a link that leads out of the output folder.
//
// The limits don't let a link lead out of that folder, since the program may edit it. When they
// stop one, the runtime prints advice for a programmer, so the plain cases are refused first.
import cli
import file_details
import io
import system

// Returns why a file mustn't be opened, if it's plainly behind such a link.
pub fn refusal_before_opening(folder: cli.File, file: cli.File) -> LogLine? {
  // If the look fails, opening the file will say what's wrong.
  is_linked_out = is_plainly_linked_out(folder, file) catch io.Error(_) { false }
  if not is_linked_out { return none }

  "it's behind a link that leads out of the output folder, so choose another --out"
}

// Returns what to say in place of a failure to open a file, if such a link may be its cause.
pub fn refusal_after(failure: io.Error, file: cli.File) -> LogLine? {
  if not (failure.reason is :denied and is_way_barred(file)) { return none }

  "access is denied. If it's behind a link in the output folder, choose another --out"
}

// A file that's only unreadable can still be looked at.
fn is_way_barred(file: cli.File) -> Bool {
  _ = io.stat(file.path()) catch e { return e.reason is :denied }
  false
}

// Whether the first link on the way to a file is in the output folder, and its text leads out.
fn is_plainly_linked_out(folder: cli.File, file: cli.File) -> Bool {
  (given, real) = (folder.text(), io.real_path(folder.path()))
  names = (names_below(given, file.text()) else names_below(real, file.text())) else return false
  for depth in 0..names.size {
    path = folder.path().inside(names[..depth + 1].join("/")) else return false
    if io.stat_no_follow(path)?.kind == :link {
      target = system.decode_file_name(file_details.link_target(path))
      return leads_out(target, depth, [given, real])
    }
  }

  false
}

fn names_in(path: Str) -> List<Str> { path.split('/').filter(name => name is not "" | ".") }

// The names that lead from `folder` down to `path`, if it's spelled as a path below that.
fn names_below(folder: Str, path: Str) -> List<Str>? {
  (above, names) = (names_in(folder), names_in(path))
  is_below =
    folder.starts_with("/") == path.starts_with("/") and names.first_items(above.size) == above[..]
  if not is_below { return none }

  below = copy names.last_items(names.size - above.size)
  if below.has("..") { none } else { below }
}

// Whether a link that's `depth` folders below the output folder leads out of it. One that has any
// of the folder's own names in its target may lead back in. `spellings` are paths of that folder.
fn leads_out(target: Str, depth: Int, spellings: [Str]) -> Bool {
  names = names_in(target)
  climb = names.find_where(name => name != "..") else names.size
  may_return = spellings.any(folder => {
    if names_in(folder).last() is some(name) {
      name != ".." and names.has(name)
    } else {
      folder == "/"
    }
  })

  (target.starts_with("/") or climb > depth) and not may_return
}
