// The numbered files in `.expire`. A change's spare holds the draft of its new file, if there is
// one, and then the old file, until that's discarded.
import file_trees
import io
import ./work_folder

// Names the spares of one run in one folder. They're numbered from 1.
pub type Namer { count: Int = 0 }

pub fn Namer.new() -> Namer { Namer {} }

// Returns a free path for a change's spare.
pub fn Namer.next(edit self, folder: io.Folder) -> Text {
  if @count == 0 { work_folder.make(folder) }
  @count += 1
  work_folder.path_of("{@count}")
}

pub fn is_spare(path: Str) -> Bool {
  path.strip_prefix(work_folder.path_of("")) is some(number) and number.to_u64() is not none
}

// The paths include any file that a crash left half saved.
pub fn list(folder: io.Folder) -> List<Text> {
  if not work_folder.exists(folder) { return [] }
  folder.list_names(work_folder.name)
    .filter(name => name.to_u64() is not none or file_trees.is_unfinished(name))
    .map(name => work_folder.path_of(name))
}

// This is what destroys the old files, so no change that has started may be pending.
pub fn discard_all(folder: io.Folder) {
  paths = list(folder)
  for path in paths { discard(folder, path) }
  if not paths.is_empty() { folder.sync(work_folder.name) }
}

// It doesn't sync `.expire`.
pub fn discard_except(folder: io.Folder, needed: Set<Text>) {
  for path in list(folder) {
    if not needed.has(path) { discard(folder, path) }
  }
}

fn discard(folder: io.Folder, path: Str) {
  folder.remove(path, durable: false) catch e { fail work_folder.error(folder, e) }
}
