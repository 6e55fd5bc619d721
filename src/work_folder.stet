// The `.expire` in which a folder's journal, drafts and index are kept. Whoever can write in it can
// have the folder's files replaced, and another user may make it at any moment while it's missing.
// So nothing in it may be used until `exists` has found it, or `make` has returned.
import file_details
import io
import unix { Process }
import ./problem { Problem }

pub const name = ".expire"

// These let only the owner write, whatever the umask.
const folder_mode = 0o755
pub const file_mode = 0o644

pub data Foreign { path: Text }

pub Foreign is Shown {
  fn text(self) -> Text { Problem { path: @path, reason: :foreign_work_folder }.line() }
}

// The path of a file in it, from the folder that it serves.
pub fn path_of(file: Str) -> Text { "{name}/{file}" }

// Fails if it's there, and isn't root's, its folder's owner's or this user's.
pub fn exists(folder: io.Folder) -> Bool {
  owner = file_details.metadata_in(folder, name)?.user else return false
  if owner == 0 or owner == Process.user() or owner == file_details.metadata_of(folder).user {
    return true
  }

  fail Foreign { path: folder.name_of(name) }
}

pub fn make(folder: io.Folder, durable: Bool = true) {
  folder.make_folders(name, folder_mode, durable)
  if not exists(folder) { fail folder.error(name, :missing) }
}

// Makes every move within it, or between it and its folder, outlast a power cut.
pub fn sync_moves(folder: io.Folder) {
  folder.sync(name)
  folder.sync()
}

// The same failure, of the whole folder. A spare's number would mean nothing in a report.
pub fn error(folder: io.Folder, cause: io.Error) -> io.Error { folder.error(name, cause.reason) }
