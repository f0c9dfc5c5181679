// The output folder: what its files are named, and how the results are saved there.
import cli
import cores
import file_trees
import io
import ./drawing { Drawing }
import ./fill { Fill }
import ./origin_list
import ./origin_map { OriginMap }
import ./png
import ./scraps

// The folder as the command line names it, and the format of the images in it.
pub data Output { folder: cli.File, is_png: Bool }

type Result = filled | map | list

pub fn Output.image_name(self, stem: Str) -> Text {
  if @is_png { "{stem}.png" } else { "{stem}.ppm" }
}

fn Output.name_of(self, which: Result) -> Text {
  match which {
    :filled => @image_name("filled")
    :map => @image_name("origins")
    :list => "origins.csv"
  }
}

pub fn Output.path_for(self, name: Str) -> Path { "{@folder.path()}/{name}" }

// Passes an image's file to `add`, in the format that was chosen.
pub fn Output.write_image<E>(self, shown: Drawing, add: fn([u8]) fails E) {
  if @is_png { add(png.encode(shown)) } else { _ = shown.write_ppm(add) }
}

// Makes the folder, and keeps other runs from saving there until the result is dropped, so that
// their files aren't mixed. A disk that has no locks is used without one.
pub fn Output.take_turn(self) -> io.Lock? {
  io.make_folders(@folder.path())
  io.lock("{@folder.path()}/") catch io.Error { reason: :unsupported, .. } { none }
}

// Saves the three results side by side, and returns how many scraps the map shows.
pub fn Output.save_results(self, done: Fill) -> Int {
  found = scraps.find(done.rows)
  _ = cores.map(Result.all, which => {
    path = @path_for(@name_of(which))
    match which {
      :filled => @save_image(path, :filled(done))
      :map => @save_image(path, :origins(done, OriginMap(done, found)))
      :list => io.save_with(path, add => { _ = origin_list.write(done.rows, add) })
    }
  })

  found.scraps.size
}

fn Output.save_image(self, path: Path, shown: Drawing) {
  io.save_with(path, add => @write_image(shown, add))
}

// Whether saving the results would replace this file, or clear it away as the hidden file that a
// stopped save left.
pub fn Output.would_replace(self, file: Path) -> Bool {
  present = io.list_names(@folder.path()) catch io.Error { reason: :missing, .. } { [] }
  leftovers = present.filter(name => file_trees.is_unfinished(name))
  for name in Result.all.map(which => @name_of(which)) + leftovers {
    if io.is_same_file(file, @path_for(name)) { return true }
  }

  false
}
