// Makes a folder's changes a batch at a time. Each batch goes into the journal first, so that the
// next run can finish and report the work of one that crashed.
import io
import system { FsError }
import ./exchange { Change }
import ./fingerprint
import ./journal { Journal, Plan }
import ./missing_rows { MissingRows }
import ./report { Report }
import ./spares
import ./work_folder

pub type Changer {
  pub journal: Journal = Journal(),
  pub spare_names: spares.Namer = spares.Namer(),
  pub readonly missing_rows: MissingRows = MissingRows(),
  pub readonly changed: Set<Text> = Set(),  // This run has changed these files.
}

// What became of a batch. `refusals` says why each of its other changes wasn't made.
pub data Outcome { made: List<Plan>, refusals: Map<Text, FsError> }

// Settles whatever an earlier run left pending, and adds what that run didn't report to `report`.
pub fn Changer.recover(folder: io.Folder, edit report: Report) -> Changer {
  var changer = Changer {}
  if take journal.open(folder) is some(found) {
    changer.journal = found
    changer.settle_pending(folder, edit report)
  }

  spares.discard_all(folder)
  report.earlier.add(changer.journal.unreported())
  changer
}

fn Changer.settle_pending(edit self, folder: io.Folder, edit report: Report) {
  // With nothing pending, the earlier run may still have been stopped before its last sync.
  if @journal.pending().is_empty() { return work_folder.sync_moves(folder) }

  var made = List<Plan>()
  for plan in @journal.pending() {
    stands = plan.change.settle(folder) catch io.Error(e) {
      report_unmade(folder, [plan.change.name], e, edit report)
      fail work_folder.error(folder, e)
    }

    if stands { made.push(plan) }
  }

  @journal.record(folder, made)
}

// Takes the changes out of `batch`, carries them out and records them. `clear_up` has to follow,
// once they've been reported. If there's no room to write them down, it leaves them there, discards
// their drafts and returns none. If it fails, the folder mustn't be changed until `recover` has
// run.
pub fn Changer.commit(
  edit self,
  folder: io.Folder,
  edit batch: List<Plan>,
  edit report: Report,
) -> Outcome? {
  // No file is touched until the drafts are synced, and the journal on the disk lists its change.
  claim before Change.start(change, _) {
    last io.Folder.sync_all(_, synced) returned _
      and (change.draft is none or synced.has(change.spare))
      and last Journal.save(_, _, saved) returned _
      and saved.pending.any(plan => plan.change == change)
  }

  names = batch.map(plan => plan.change.name)
  {
    if not @write_down(folder, edit batch) { return none }
    outcome = carry_out_all(folder, replace(edit batch, []))
    @journal.record(folder, outcome.made)
    for plan in outcome.made { @changed.add(plan.change.name) }
    outcome
  } catch io.Error(e) {
    report_unmade(folder, names, e, edit report)
    fail e
  }
}

// Discards what a batch has left in `.expire`: the old files, and the drafts of those in `unmade`.
pub fn clear_up(folder: io.Folder, unmade: [Text], edit report: Report) {
  spares.discard_all(folder) catch io.Error(e) {
    report_unmade(folder, unmade, e, edit report)
    fail e
  }
}

// A failure that stops the whole folder is also listed under each file whose change it stopped.
fn report_unmade(folder: io.Folder, names: [Text], cause: io.Error, edit report: Report) {
  for name in names { report.add_failure(folder.error(name, cause.reason)) }
}

// Returns false if there's no room.
fn Changer.write_down(edit self, folder: io.Folder, edit batch: List<Plan>) -> Bool {
  drafts = batch.filter(plan => plan.change.draft is not none).map(plan => plan.change.spare)
  {
    folder.sync_all(drafts) catch e { fail work_folder.error(folder, e) }
    @missing_rows.flag_batch(folder, edit batch)
    @journal.begin(folder, batch)
  } catch e {
    spares.discard_all(folder)  // They're all still drafts, and may be what has filled the disk.
    if e.reason is not :full { fail e }
    if not @journal.pending().is_empty() { @journal.record(folder, []) }
    return false
  }

  true
}

fn carry_out_all(folder: io.Folder, take batch: List<Plan>) -> Outcome {
  var made = List<Plan>(), refusals = Map<Text, FsError>()
  for plan in take batch {
    // This is what ties a companion's deletion to its billing file's.
    invariant every done in made { Change.settle(done.change) returned true }

    refusal = carry_out(folder, plan) catch io.Error(e) { fail work_folder.error(folder, e) }
    if refusal is some(reason) { refusals[plan.change.name] = reason } else { made.push(plan) }
  }

  Outcome { made, refusals }
}

// Returns none if the change was made, and otherwise why it wasn't.
fn carry_out(folder: io.Folder, plan: Plan) -> FsError? {
  change = plan.change
  var refusal = FsError.changed
  if fingerprint.of_name(folder, change.name) == plan.seen {
    change.start(folder) catch e { refusal = e.reason }
    if change.settle(folder) { return none }
  }

  refusal
}
