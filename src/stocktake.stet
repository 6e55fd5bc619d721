// Compares a folder's inventory with its files. It only reads, so both kinds of run use it.
import io
import ./inventory

// Returns none if the folder has no inventory that may be read. It fails if the disk does, since a
// change that went ahead then could miss its flag for good.
pub fn listed_names(folder: io.Folder) -> Set<Text>? {
  file = folder.open(inventory.file_name) catch e {
    if e.reason is :missing | :denied | :link | :is_folder | :not_file { return none }
    fail e
  }

  inventory.listed_names(file.read_all())
}
