// The record of a folder's changes: those that are under way, those that haven't been reported, and
// those that its inventory doesn't show yet. It's in the folder's own `.expire`, which keeps it on
// the same disk as the files, wherever the folder is mounted or moved.
import bytes { Bytes }
import io
import ./billing
import ./exchange { Change }
import ./fingerprint { Fingerprint }
import ./inventory
import ./report { Account }
import ./spares
import ./work_folder

const journal_path = work_folder.path_of("journal")

// The journal as it will be once a batch has been made. It's written before any file is touched, so
// that a full disk can't keep a change from being recorded. Other spares are numbered from 1.
const next_path = work_folder.path_of("0")

// `seen` is the file's fingerprint from before it was read. `account` is what to report, and is
// none for a change to the inventory.
pub data Plan { change: Change, seen: Fingerprint, account: Account? }

data Saved {
  pending: List<Plan> = [],  // These may or may not have been carried out.
  unreported: Account = Account(),
  stale_rows: Set<Text> = Set(),  // These files have been changed, but not yet in the inventory.
}

Saved is Bytes { is_saved = true }

// The size of a journal that has only this change.
pub fn Plan.entry_bytes(self) -> Int { bytes.encode(Saved { pending: [self] }).size }

// What the journal becomes if these are the pending changes that were made.
fn Saved.after(self, made: [Plan]) -> Saved {
  var next = Saved { unreported: @unreported, stale_rows: @stale_rows }
  for plan in made {
    account = plan.account else continue
    next.unreported.add(account)
    next.stale_rows.add(plan.change.name)
  }

  next
}

pub type Journal {
  saved: Saved = Saved {},
  staged: Saved? = none,  // This is what's at `next_path`.
}

// It isn't on the disk until something is written down.
pub fn Journal.new() -> Journal { Journal {} }

// Returns none if the folder has no journal.
pub fn open(folder: io.Folder) -> Journal? { Journal { saved: try load(folder) } }

pub fn Journal.pending(self) -> [Plan] { @saved.pending }

pub fn Journal.stale_rows(self) -> List<Text> { @saved.stale_rows.keys() }

// The changes that the journal keeps until `acknowledge` says that they've been reported.
pub fn Journal.unreported(self) -> read Account { @saved.unreported }

// Lists the changes as pending, and takes the room to record that they were all made.
pub fn Journal.begin(edit self, folder: io.Folder, batch: [Plan]) {
  @save(folder, Saved { ..@saved, pending: batch })
  next = @saved.after(batch)
  {
    folder.stage(journal_path, bytes.encode(next), at: next_path, durable: false)
    folder.sync(next_path)
  } catch e {
    fail work_folder.error(folder, e)
  }

  @staged = next
}

// Ends the pending changes, of which these were made.
pub fn Journal.record(edit self, folder: io.Folder, made: [Plan]) {
  work_folder.sync_moves(folder)
  staged = @staged.take()
  if made.size == @saved.pending.size and take staged is some(next) {
    @adopt_staged(folder, next)
  } else {
    @rewrite(folder, made)
  }
}

fn Journal.adopt_staged(edit self, folder: io.Folder, take next: Saved) {
  folder.rename(next_path, journal_path, durable: false) catch e {
    fail work_folder.error(folder, e)
  }

  folder.sync(work_folder.name)  // A durable rename would sync it once for each name.
  @saved = next
}

fn Journal.rewrite(edit self, folder: io.Folder, made: [Plan]) {
  // The others give up their room first. A pending change with no spare counts as never made.
  spares.discard_except(folder, Set.of(made.map(plan => plan.change.spare)))

  next = @saved.after(made)
  if next != Saved {} { return @save(folder, next) }
  folder.remove(journal_path)  // There may never have been room for a second one.
  @saved = next
}

// Replaces what has to be reported. In the same write, the rows in `released` stop waiting.
pub fn Journal.amend(edit self, folder: io.Folder, take unreported: Account, released: [Text]) {
  stale_rows = @saved.stale_rows.difference(Set.of(released))
  @save(folder, Saved { ..@saved, unreported, stale_rows })
}

// Drops the journal, unless it holds anything more than what was reported.
pub fn acknowledge(folder: io.Folder, reported: Account) {
  if not work_folder.exists(folder) { return }
  if load(folder) is some(saved) {
    if saved.unreported != reported { return }
    rest = Saved { ..saved, unreported: Account() }
    if rest != Saved {} {
      return folder.save(journal_path, bytes.encode(rest), work_folder.file_mode)
    }

    folder.remove(journal_path)
  }

  _ = folder.remove_folder_if_empty(work_folder.name)
}

fn Journal.save(edit self, folder: io.Folder, take next: Saved) {
  claim if succeeds {
    last io.Folder.save(_, path, contents, _, durable) returned _
      and path == journal_path
      and contents == bytes.encode(next)
      and durable
  }

  folder.save(journal_path, bytes.encode(next), work_folder.file_mode)
  @saved = next
}

fn load(folder: io.Folder) -> Saved? {
  if not work_folder.exists(folder) { return none }
  contents = folder.read(journal_path) catch io.Error { reason: :missing, .. } { return none }
  if bytes.try_decode<Saved>(contents) is some(saved) and saved.names_only_own_files() {
    return saved
  }

  fail folder.error("{journal_path} (damaged)", :other)
}

fn Saved.names_only_own_files(self) -> Bool {
  @pending.all(plan => is_own_file(plan.change.name) and spares.is_spare(plan.change.spare))
    and @stale_rows.all(name => is_own_file(name))
}

fn is_own_file(name: Str) -> Bool {
  (billing.is_billing_name(name) or name == inventory.file_name) and not name.has('/')
}
