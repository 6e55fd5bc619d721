// Replaces or deletes a file without losing a delivery that arrives at the same moment.
//
// Deliveries take no lock, so a check before the change can always be out of date. The old file is
// therefore moved to a spare name first, where no new writer can find it, and is checked there. If
// it isn't the file that was examined, it's put back. Nothing in this module discards a file.
import io
import ./checksum { Checksum }

// For a replacement, `spare` starts out as the draft of the new file. A deletion has no draft.
pub data Change { name: Text, spare: Text, examined: Checksum, draft: Checksum? }

pub const rescued_suffix = ".rescued"

// Linux won't say whether a version of this file is being written, so keeping its change and
// undoing it could each lose a delivery.
pub data Unsettled { name: Text }

// Moves the old file to the spare name. `settle` has to follow, even if this fails.
pub fn Change.start(self, folder: io.Folder) {
  if @draft is none {
    folder.rename_new(@name, @spare, durable: false)
  } else if not folder.swap(@spare, @name, durable: false) {
    fail folder.error(@name, :unsupported)
  }
}

// Returns whether the change stands, after undoing it if the old file had changed. Either way,
// what's left at the spare name may then be discarded. It goes only by what's on the disk, so it
// also serves after a crash at any point.
pub fn Change.settle(self, folder: io.Folder) -> Bool {
  claim never uses files except [files.read, io.Folder.swap, io.Folder.rename_new]

  // The old file is given up only if Linux says that nobody is writing it, or it keeps its name.
  claim if succeeds and result {
    io.Folder.is_open_for_writing(path: @spare) returned false or starts_as called
  }

  spare = folder.stat(@spare) else return false

  // A power cut can keep half of a move between folders, which leaves one file under both names.
  if folder.stat(@name) is some(named) and named.is_same_file(spare) {
    // A delivery may have added to it since, and the old file may start as its draft does.
    return @draft is some(draft)
      and starts_as(folder, @name, draft)
      and not starts_as(folder, @name, @examined)
  }

  if @holds(folder, @spare, @examined) { return true }
  if not @undo(folder) { @rescue(folder) }
  false
}

// Returns false if the old file can't be put back, because its name has had another delivery.
fn Change.undo(self, folder: io.Folder) -> Bool {
  draft = @draft else return move_if_free(folder, @spare, @name)
  if @holds(folder, @spare, draft) { return true }
  @holds(folder, @name, draft) and folder.swap(@spare, @name) and @holds(folder, @spare, draft)
}

// Keeps both versions, for a person to merge.
fn Change.rescue(self, folder: io.Folder) {
  stem = @name.first_bytes(230)  // The whole name has to fit in 255 bytes.
  var number = 1
  while not move_if_free(folder, @spare, "{stem}.{number}{rescued_suffix}") { number += 1 }
}

fn move_if_free(folder: io.Folder, from: Str, to: Str) -> Bool {
  folder.rename_new(from, to) catch io.Error { reason: :exists, .. } { return false }
  true
}

// Writers are looked for first, since one could add its records and leave while the file is read.
fn Change.holds(self, folder: io.Folder, name: Str, expected: Checksum) -> Bool {
  if folder.stat(name)?.kind != :file { return false }
  has_writer = folder.is_open_for_writing(name)
  if has_writer == true or checksum.of_file(folder.open(name)) != expected { return false }
  if has_writer is none { fail Unsettled { name: @name } }
  true
}

fn starts_as(folder: io.Folder, name: Str, expected: Checksum) -> Bool {
  folder.stat(name)?.kind == :file
    and Size.of(expected.size) is some(size)
    and checksum.of_file(folder.open(name), max_bytes: size) == expected
}
