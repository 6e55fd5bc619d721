// Tells whether a file has changed, without reading it.
import file_details
import io
import system { FileTime }
import unix { Metadata }

// `changed` is the inode's ctime. Unlike `modified`, no program can set it back.
pub data Fingerprint { device: Int, inode: Int, size: Int, modified: FileTime, changed: FileTime }

pub fn of(file: Metadata) -> Fingerprint {
  Fingerprint {
    device: file.device,
    inode: file.inode,
    size: file.size,
    modified: file.modified,
    changed: file.changed,
  }
}

// Returns none if the file is missing.
pub fn of_name(folder: io.Folder, name: Str) -> Fingerprint? {
  of(try file_details.metadata_in(folder, name))
}

pub proof fn shows_every_change(before: Metadata, after: Metadata) {
  require of(before) == of(after)
  claim before.device == after.device and before.inode == after.inode and before.size == after.size
  claim before.modified == after.modified and before.changed == after.changed
}
