// What the text of a path and of a link shows about where they lead.

fn names_in(path: Str) -> List<Str> { path.split('/').filter(name => name is not "" | ".") }

// The names that lead from `folder` down to `path`, if it's spelled as a path below that.
pub fn names_below(folder: Str, path: Str) -> List<Str>? {
  (above, names) = (names_in(folder), names_in(path))
  is_below =
    folder.starts_with("/") == path.starts_with("/") and names.first_items(above.size) == above[..]
  if not is_below { return none }

  below = copy names.last_items(names.size - above.size)
  if below.has("..") { none } else { below }
}

// Whether a link that's `depth` folders below the output folder leads out of it. One that has any
// of the folder's own names in its target may lead back in. `spellings` are paths of that folder.
pub fn leads_out(target: Str, depth: Int, spellings: [Str]) -> Bool {
  names = names_in(target)
  climb = names.find_where(name => name != "..") else names.size
  may_return = spellings.any(folder => {
    if names_in(folder).last() is some(name) {
      name != ".." and names.has(name)
    } else {
      folder == "/"
    }
  })

  (target.starts_with("/") or climb > depth) and not may_return
}
