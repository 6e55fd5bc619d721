// Trims and deletes a folder's billing files, a batch at a time.
import io
import ./backlog { Backlog, Batch }
import ./changer { Changer, clear_up }
import ./checksum { Checksum }
import ./companions { Companions }
import ./exchange { Change }
import ./journal { Journal, Plan }
import ./reading { Examined }
import ./report { Account, Report }
import ./sieve { Summary }
import ./spares
import ./stocktake
import ./survey { Survey }

// What it has found and done so far is still good if a failure stops it.
pub type Expiry {
  pub changer: Changer,
  pub readonly survey: Survey,

  // The version of each changed file that `summaries` describes.
  pub readonly versions: Map<Text, io.Stat?> = Map(),
  trimmed: Map<Text, Summary> = Map(),  // What each file that it sets out to trim would keep.
  flagged: Set<Text> = Set(),           // It sets out to change these files, which have flags.
}

pub fn Expiry.new(take changer: Changer, take survey: Survey) -> Expiry {
  Expiry { changer, survey }
}

pub fn Expiry.run(edit self, folder: io.Folder, edit companions: Companions?, edit report: Report) {
  @versions = stocktake.versions_of(folder, @changer.journal.stale_rows())
  var backlog = Backlog(@survey.list_files(folder, edit companions))
  loop {
    var batch = @plan_batch(folder, edit backlog, edit report)
    size = batch.plans.size
    if size == 0 { break }
    if backlog.is_hopeless(batch) {
      clear_up(folder, batch.names(), edit report)
      backlog.note_no_room(batch)
    } else if @commit(folder, edit batch, edit companions, edit report) is some(crowded_out) {
      backlog.note_carried_out(size, crowded_out)
    } else {
      backlog.note_no_room(batch)
    }
  }

  for name in backlog.misfits.sorted() { report.add_failure(folder.error(name, :full)) }
}

// What's in each file that has been kept or trimmed.
pub fn Expiry.summaries(self) -> Map<Text, Summary> {
  var summaries = copy @survey.kept
  for name in @changer.changed {
    if @trimmed.get(name) is some(summary) { summaries[name] = summary }
  }

  summaries
}

// Reports the flags of the files that it set out to change, and didn't. Each is read again, since a
// delivery or a half-finished change may have moved its lines.
pub fn Expiry.flag_unfinished(self, folder: io.Folder, edit report: Report) {
  for name in @flagged {
    if @changer.changed.has(name) { continue }
    found = reading.examine(folder, name, @survey.job.rules) catch e {
      report.add_failure(e)
      continue
    }

    report.account.add(Account.of_unfinished_file(found.file.name, found.sifted))
  }
}

// The batch is empty once there's nothing left to try.
fn Expiry.plan_batch(
  edit self,
  folder: io.Folder,
  edit backlog: Backlog,
  edit report: Report,
) -> Batch {
  var batch = Batch()
  while backlog.next_for(batch) is some(name) {
    found = @survey.find_expired(folder, name, edit report) else {
      _ = @flagged.swap_remove(name)  // If this was a second look, it has reported the flags.
      continue
    }

    if found.sifted.verdict() is :trim { @trimmed[name] = found.sifted.kept }
    if not found.sifted.flags.is_empty() { @flagged.add(name) }
    @plan_change(folder, name, found, edit batch) catch io.Error(e) {
      if e.reason is :full {
        backlog.note_no_draft(name, batch)
      } else {
        report.add_failure(folder.error(name, e.reason))
      }
    }
  }

  batch
}

fn Expiry.plan_change(edit self, folder: io.Folder, name: Str, found: Examined, edit batch: Batch) {
  // A change with no draft deletes the file.
  claim before Batch.add(_, plan) {
    if plan.change.draft is none { found.sifted.kept.records == 0 }
  }

  spare = @changer.spare_names.next(folder)
  var draft: Checksum? = none
  if found.sifted.verdict() is not :delete {
    folder.stage_with(name, at: spare, durable: false, add => draft = found.write_trimmed(add))

    // The draft keeps its size, time and identity when it takes the file's place.
    if folder.stat(spare) is some(version) { @versions[name] = version }
  }

  batch.add(Plan {
    change: Change { name, spare, examined: found.checksum, draft },
    seen: found.state.fingerprint,
    account: Account.of_file(found.file.name, found.sifted, is_dry_run: false),
  })
}

// Carries out the changes, and lists each one that isn't made under its own file's name. Those that
// had no room are returned instead. It returns none if there was no room to try any of them.
fn Expiry.commit(
  edit self,
  folder: io.Folder,
  edit batch: Batch,
  edit companions: Companions?,
  edit report: Report,
) -> List<Text>? {
  // No old file is destroyed until the journal has its removals.
  claim before spares.discard_all(_) { Change.start never called or Journal.record returned _ }

  // No companion goes until its billing file's deletion stands, and the journal says so.
  claim before Companions.delete(_, _, owner) {
    last Journal.record(_, _, recorded) returned _
      and recorded.any(plan => plan.change.name == owner)
      and any Change.settle(change) returned true { change.name == owner and change.draft is none }
  }

  outcome = try @changer.commit(folder, edit batch.plans, edit report)
  for plan in outcome.made {
    if plan.account is some(account) { report.account.add(account) }
    if plan.change.draft is none and edit companions is some(beside) {
      beside.delete(folder, plan.change.name, edit report.account)
    }
  }

  clear_up(folder, outcome.refusals.keys(), edit report)
  for name, reason in outcome.refusals {
    if reason is not :full { report.add_failure(folder.error(name, reason)) }
  }

  outcome.refusals.filter((_, reason) => reason is :full).keys()
}
