// Makes a folder's changes, and writes them down first, so that the next run can finish and report
// the work of one that crashed. The journal and the drafts are in the folder's own `.expire`, which
// keeps them on the same disk as the files, wherever the folder is mounted or moved.
import bytes { Bytes }
import io
import system { FsError }
import ./billing
import ./exchange { Change }
import ./fingerprint { Fingerprint }
import ./inventory
import ./missing_rows { MissingRows }
import ./report { Account, Report }
import ./spares
import ./work_folder

const journal_path = work_folder.path_of("journal")

// The journal as it will be once a batch has been made. It's written before any file is touched, so
// that a full disk can't keep a change from being recorded. Other spares are numbered from 1.
const next_path = work_folder.path_of("0")

// `seen` is the file's fingerprint from before it was read. `account` is what to report, and is
// none for a change to the inventory.
pub data Plan { change: Change, seen: Fingerprint, account: Account? }

data Saved {
  pending: List<Plan> = [],  // These may or may not have been carried out.
  unreported: Account = Account(),
  stale_rows: Set<Text> = Set(),  // These files have been changed, but not yet in the inventory.
}

Saved is Bytes { is_saved = true }

// The size of a journal that has only this change.
pub fn Plan.entry_bytes(self) -> Int { bytes.encode(Saved { pending: [self] }).size }

// What became of a batch. `refusals` says why each of its other changes wasn't made.
pub data Outcome { made: List<Plan>, refusals: Map<Text, FsError> }

pub type Journal {
  pub spare_names: spares.Namer = spares.Namer(),
  pub readonly changed: Set<Text> = Set(),  // This run has changed and reported these files.
  pub readonly missing_rows: MissingRows = MissingRows(),
  saved: Saved,
  staged: Saved? = none,  // This is what's at `next_path`.
}

// Settles whatever an earlier run left pending, and adds what that run didn't report to `report`.
pub fn recover(folder: io.Folder, edit report: Report) -> Journal {
  saved = load(folder) else {
    spares.discard_all(folder)
    return Journal { saved: Saved {} }
  }

  var journal = Journal { saved }, made = List<Plan>()
  for plan in saved.pending {
    stands = plan.change.settle(folder) catch io.Error(e) {
      report.add_failure(folder.error(plan.change.name, e.reason))
      fail work_folder.error(folder, e)
    }

    if stands { made.push(plan) }
  }

  journal.record(folder, made)
  spares.discard_all(folder)
  report.earlier.add(journal.saved.unreported)
  journal
}

// Returns the rows that earlier runs left waiting. It fails if `recover` would be unable to read
// the journal or list the spares.
pub fn read_stale_rows(folder: io.Folder) -> List<Text> {
  saved = load(folder) else Saved {}
  _ = spares.list(folder)
  saved.stale_rows.keys()
}

// Carries out the changes and records them. `clear_up` has to follow, once they've been reported.
// It returns none, and discards their drafts, if there's no room to write them down. If it fails,
// the folder mustn't be changed until `recover` has run.
pub fn Journal.commit(
  edit self,
  folder: io.Folder,
  edit batch: List<Plan>,
  edit report: Report,
) -> Outcome? {
  // No file is touched until the drafts are synced, and the journal on the disk lists its change.
  claim before Change.start(change, _) {
    last io.Folder.sync_all(_, synced) returned _
      and (change.draft is none or synced.has(change.spare))
      and last Journal.save(_, _, saved) returned _
      and saved.pending.any(plan => plan.change == change)
  }

  {
    if not @write_down(folder, edit batch) { return none }
    outcome = carry_out_all(folder, batch)
    @record(folder, outcome.made)
    for plan in outcome.made { @changed.add(plan.change.name) }
    outcome
  } catch io.Error(e) {
    report_unmade(folder, batch.map(plan => plan.change.name), e, edit report)
    fail e
  }
}

// Discards what a batch has left in `.expire`: the old files, and the drafts of those in `unmade`.
pub fn clear_up(folder: io.Folder, unmade: [Text], edit report: Report) {
  spares.discard_all(folder) catch io.Error(e) {
    report_unmade(folder, unmade, e, edit report)
    fail e
  }
}

// A failure that stops the whole folder is also listed under each file whose change it stopped.
fn report_unmade(folder: io.Folder, names: [Text], cause: io.Error, edit report: Report) {
  for name in names { report.add_failure(folder.error(name, cause.reason)) }
}

// Returns false if there's no room.
fn Journal.write_down(edit self, folder: io.Folder, edit batch: List<Plan>) -> Bool {
  drafts = batch.filter(plan => plan.change.draft is not none).map(plan => plan.change.spare)
  {
    folder.sync_all(drafts) catch e { fail work_folder.error(folder, e) }
    @missing_rows.flag_batch(folder, edit batch)
    @begin(folder, batch)
  } catch e {
    spares.discard_all(folder)  // They're all still drafts, and may be what has filled the disk.
    if e.reason is not :full { fail e }
    if not @saved.pending.is_empty() { @record(folder, []) }
    return false
  }

  true
}

fn carry_out_all(folder: io.Folder, batch: [Plan]) -> Outcome {
  var made = List<Plan>(), refusals = Map<Text, FsError>()
  for plan in batch {
    // This is what ties a companion's deletion to its billing file's.
    invariant every done in made { Change.settle(done.change) returned true }

    refusal = carry_out(folder, plan) catch io.Error(e) { fail work_folder.error(folder, e) }
    if refusal is some(reason) { refusals[plan.change.name] = reason } else { made.push(plan) }
  }

  Outcome { made, refusals }
}

pub fn Journal.stale_rows(self) -> List<Text> { @saved.stale_rows.keys() }

// The changes that the journal keeps until `acknowledge` says that they've been reported.
pub fn Journal.unreported(self) -> Account { @saved.unreported }

// Replaces what has to be reported. In the same write, the rows in `released` stop waiting.
pub fn Journal.amend(edit self, folder: io.Folder, take unreported: Account, released: [Text]) {
  stale_rows = @saved.stale_rows.difference(Set.of(released))
  @save(folder, Saved { ..@saved, unreported, stale_rows })
}

// Drops the journal, unless it holds anything more than what was reported.
pub fn acknowledge(folder: io.Folder, reported: Account) {
  if not work_folder.exists(folder) { return }
  if load(folder) is some(saved) {
    if saved.unreported != reported { return }
    rest = Saved { ..saved, unreported: Account() }
    if rest != Saved {} {
      return folder.save(journal_path, bytes.encode(rest), work_folder.file_mode)
    }

    folder.remove(journal_path)
  }

  _ = folder.remove_folder_if_empty(work_folder.name)
}

// Returns none if the change was made, and otherwise why it wasn't.
fn carry_out(folder: io.Folder, plan: Plan) -> FsError? {
  change = plan.change
  var refusal = FsError.changed
  if fingerprint.of_name(folder, change.name) == plan.seen {
    change.start(folder) catch e { refusal = e.reason }
    if change.settle(folder) { return none }
  }

  refusal
}

// What the journal becomes if these are the pending changes that were made.
fn Saved.after(self, made: [Plan]) -> Saved {
  var next = Saved { unreported: @unreported, stale_rows: @stale_rows }
  for plan in made {
    account = plan.account else continue
    next.unreported.add(account)
    next.stale_rows.add(plan.change.name)
  }

  next
}

// Lists the changes as pending, and takes the room to record that they were all made.
fn Journal.begin(edit self, folder: io.Folder, batch: [Plan]) {
  @save(folder, Saved { ..@saved, pending: batch })
  next = @saved.after(batch)
  {
    folder.stage(journal_path, bytes.encode(next), at: next_path, durable: false)
    folder.sync(next_path)
  } catch e {
    fail work_folder.error(folder, e)
  }

  @staged = next
}

// Ends the pending changes, of which these were made.
fn Journal.record(edit self, folder: io.Folder, made: [Plan]) {
  folder.sync(work_folder.name)
  folder.sync()
  if @saved.pending.is_empty() { return }

  staged = @staged.take()
  if made.size == @saved.pending.size and take staged is some(next) {
    folder.rename(next_path, journal_path, durable: false) catch e {
      fail work_folder.error(folder, e)
    }

    folder.sync(work_folder.name)  // A durable rename would sync it once for each name.
    @saved = next
    return
  }

  // These give up their room first. A pending change with no spare counts as never made.
  spares.discard_except(folder, Set.of(made.map(plan => plan.change.spare)))

  next = @saved.after(made)
  if next != Saved {} { return @save(folder, next) }
  folder.remove(journal_path)  // There may never have been room for a second one.
  @saved = next
}

fn Journal.save(edit self, folder: io.Folder, take next: Saved) {
  claim if succeeds {
    last io.Folder.save(_, path, contents, _, durable) returned _
      and path == journal_path
      and contents == bytes.encode(next)
      and durable
  }

  folder.save(journal_path, bytes.encode(next), work_folder.file_mode)
  @saved = next
}

fn load(folder: io.Folder) -> Saved? {
  if not work_folder.exists(folder) { return none }
  contents = folder.read(journal_path) catch io.Error { reason: :missing, .. } { return none }
  if bytes.try_decode<Saved>(contents) is some(saved) and saved.names_only_own_files() {
    return saved
  }

  fail folder.error("{journal_path} (damaged)", :other)
}

fn Saved.names_only_own_files(self) -> Bool {
  @pending.all(plan => is_own_file(plan.change.name) and spares.is_spare(plan.change.spare))
    and @stale_rows.all(name => is_own_file(name))
}

fn is_own_file(name: Str) -> Bool {
  (billing.is_billing_name(name) or name == inventory.file_name) and not name.has('/')
}
