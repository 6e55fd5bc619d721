// Compares a folder's inventory with its files. It only reads, so both kinds of run use it.
import io
import ./fingerprint { Fingerprint }
import ./inventory
import ./reading
import ./report { Report }
import ./sieve { Summary }

// Changes to some files' rows. `seen` is the version of the inventory that they may be made to.
pub data Corrections { seen: Fingerprint?, updates: Map<Text, inventory.Update> }

pub data Revision {
  seen: Fingerprint,
  before: List<u8>,
  after: List<u8>,
  row_counts: Map<Text, Int>,
  repeated: List<Text>,  // These files' rows are left, since one may be for another delivery.
}

pub type Outcome = no_inventory | has_to_wait | revised(Revision)

// Returns none if the folder has no inventory that may be read. It fails if the disk does, since a
// change that went ahead then could miss its flag for good.
pub fn row_counts(folder: io.Folder) -> Map<Text, Int>? {
  file = folder.open(inventory.file_name) catch e {
    if e.reason is :missing | :denied | :link | :is_folder | :not_file { return none }
    fail e
  }

  inventory.row_counts(file.read_all())
}

pub fn versions_of(folder: io.Folder, names: [Text]) -> Map<Text, io.Stat?> {
  var versions = Map<Text, io.Stat?>()
  for name in names { versions[name] = folder.stat(name) }
  versions
}

// `versions` has the version of each file that its summary describes. A row is reported, and waits
// for a later run, if its file is unfinished or has changed since it was read.
pub fn corrections_for(
  folder: io.Folder,
  stale_rows: [Text],
  summaries: Map<Text, Summary>,
  versions: Map<Text, io.Stat?>,
  edit report: Report,
) -> Corrections {
  // This comes before the look at the files, so a delivery that writes its own row shows in one or
  // the other, and that row isn't replaced with older figures.
  seen = fingerprint.of_name(folder, inventory.file_name)
  var updates = Map<Text, inventory.Update>()
  for name in stale_rows {
    now = folder.stat(name)
    if now?.kind != :file {
      updates[name] = :deleted
    } else if summaries.get(name) is some(summary)
        and (seen is none or versions.get(name) == some(now)) {
      updates[name] = :holds(summary)
    } else if seen is not none {
      report.add_problem(folder.name_of(name), :row_waits)
    }
  }

  Corrections { seen, updates }
}

// Works out the corrected inventory, or reports why it has to wait.
pub fn Corrections.revise(self, folder: io.Folder, edit report: Report) -> Outcome {
  if @updates.is_empty() { return :has_to_wait }  // Each stale row has been reported already.
  file = folder.open(inventory.file_name) catch io.Error { reason: :missing, .. } {
    return :no_inventory
  }

  state = reading.state_of(folder, inventory.file_name, file)
  if @seen != state.fingerprint { fail file.error(:changed) }
  before = file.read_all()
  counts = inventory.row_counts(before)
  repeated = Set.of(@updates.keys().filter(name => counts.get(name) is some(count) and count > 1))
  after = inventory.updated(before, @updates.filter((name, _) => not repeated.has(name)))

  // Not knowing who is writing it only matters if it has to be replaced.
  if state.obstacle() is some(obstacle) and (after != before or state.has_writer is not none) {
    report.add_problem(file.name, obstacle)
    return :has_to_wait
  }

  if inventory.find_joined_rows(before, @updates) is some(line) {
    report.add_problem(file.name, :joined_rows(line))
    return :has_to_wait
  }

  :revised(Revision {
    seen: state.fingerprint,
    before,
    after,
    row_counts: counts,
    repeated: repeated.keys().sorted(),
  })
}
