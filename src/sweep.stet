// Applies the age limit to one folder.
import io
import ./backlog { Backlog, Batch }
import ./billing
import ./changer { Changer, clear_up }
import ./checksum { Checksum }
import ./companions { Companions }
import ./exchange { Change }
import ./inventory
import ./journal { Journal, Plan }
import ./missing_rows
import ./reading { Examined }
import ./report { Account, Report, RowFault }
import ./sieve { Summary }
import ./spares
import ./stocktake { Corrections }
import ./survey { Survey }
import ./work_folder

// Reports what `enforce` would, as far as reading can show it.
pub fn preview(folder: io.Folder, edit companions: Companions, edit report: Report) {
  claim never uses files except [files.read]

  var stale_rows = journal.open(folder)?.stale_rows() else []
  _ = spares.list(folder)  // A real run stops if it can't do this.
  versions = stocktake.versions_of(folder, stale_rows)
  var files = Survey(folder, report.rules)
  var listed: Map<Text, Int>? = none
  var updates = Map<Text, inventory.Update>()
  for name in list_files(folder, report, edit companions) {
    found = files.find_expired(folder, name, edit report) else continue
    if updates.is_empty() { listed = stocktake.row_counts(folder) }
    updates[name] = if found.sifted.verdict() is :delete {
      :deleted
    } else {
      :holds(found.sifted.kept)
    }

    var account = Account.of_file(found.file.name, found.sifted, is_dry_run: true)
    if listed is some(counts) { _ = missing_rows.flag(folder, name, counts, edit account) }
    report.account.add(account)
    if found.sifted.verdict() is :delete { companions.preview(folder, name, edit report.account) }
  }

  if stale_rows.is_empty() and updates.is_empty() { return }
  stale_rows.retain(name => not updates.has(name))
  var corrections = stocktake.corrections_for(folder, stale_rows, files.kept, versions, edit report)
  for name, update in updates { corrections.updates[name] = update }
  :revised(revision) = corrections.revise(folder, edit report) else return
  report.account.flag_rows(revision.repeated.map(name => folder.name_of(name)), :repeated)
}

// What's left to do in a folder once the report has been printed.
pub data Remainder { to_acknowledge: Account, index_to_save: List<u8>? }

pub fn enforce(folder: io.Folder, edit companions: Companions, edit report: Report) -> Remainder {
  var changer = Changer.recover(folder, edit report), flagged = Set<Text>()
  var index_to_save: List<u8>? = none
  expire_files(
    folder,
    edit changer,
    edit flagged,
    edit index_to_save,
    edit companions,
    edit report,
  ) catch e {
    match e {
      io.Error(cause) => report.add_failure(cause)
      exchange.Unsettled(change) => report.problems.extend(change.problems(folder))
      work_folder.Foreign(stranger) => fail stranger
    }
  }

  if not companions.deleted.is_empty() {
    folder.sync() catch e { report.add_failure(e) }
  }

  for name in flagged {
    if not changer.changed.has(name) { flag_unfinished(folder, name, edit report) }
  }

  Remainder { to_acknowledge: changer.journal.unreported(), index_to_save }
}

// The file is read again, since a delivery or a half-finished change may have moved its lines.
fn flag_unfinished(folder: io.Folder, name: Str, edit report: Report) {
  found = reading.examine(folder, name, report.rules) catch e { return report.add_failure(e) }
  report.account.add(Account.of_unfinished_file(found.file.name, found.sifted))
}

// Adds to `flagged` each file with flags that it sets out to change.
fn expire_files(
  folder: io.Folder,
  edit changer: Changer,
  edit flagged: Set<Text>,
  edit index_to_save: List<u8>?,
  edit companions: Companions,
  edit report: Report,
) {
  var files = Survey(folder, report.rules), trimmed = Map<Text, Summary>()
  var versions = stocktake.versions_of(folder, changer.journal.stale_rows())
  var backlog = Backlog(list_files(folder, report, edit companions))
  loop {
    var batch = Batch()
    while backlog.next_for(batch) is some(name) {
      found = files.find_expired(folder, name, edit report) else {
        _ = flagged.swap_remove(name)  // If this was a second look, it has reported the flags.
        continue
      }

      if found.sifted.verdict() is :trim { trimmed[name] = found.sifted.kept }
      if not found.sifted.flags.is_empty() { flagged.add(name) }
      {
        spare = changer.spare_names.next(folder)
        if plan_change(folder, name, spare, found, edit batch) is some(draft) {
          versions[name] = draft
        }
      } catch io.Error(e) {
        if e.reason is :full {
          backlog.note_no_draft(name, batch)
        } else {
          report.add_failure(folder.error(name, e.reason))
        }
      }
    }

    if batch.plans.is_empty() { break }
    if backlog.is_hopeless(batch) {
      clear_up(folder, batch.names(), edit report)
      backlog.note_no_room(batch)
    } else if commit(folder, edit batch, edit changer, edit companions, edit report) is some(rest) {
      backlog.note_carried_out(batch, crowded_out: rest)
    } else {
      backlog.note_no_room(batch)
    }
  }

  for name in backlog.misfits.sorted() { report.add_failure(folder.error(name, :full)) }
  index_to_save = files.save_index(folder)

  var summaries = copy files.kept
  for name in changer.changed {
    if trimmed.get(name) is some(summary) { summaries[name] = summary }
  }

  update_inventory(folder, summaries, versions, edit changer, edit report)
}

// Carries out the changes, and lists each one that isn't made under its own file's name. Those that
// had no room are returned instead. It returns none if there was no room to try any of them.
fn commit(
  folder: io.Folder,
  edit batch: Batch,
  edit changer: Changer,
  edit companions: Companions,
  edit report: Report,
) -> List<Text>? {
  // No old file is destroyed until the journal has its removals.
  claim before spares.discard_all(_) { Change.start never called or Journal.record returned _ }

  // No companion goes until its billing file's deletion stands, and the journal says so.
  claim before Companions.delete(_, _, owner) {
    last Journal.record(_, _, recorded) returned _
      and recorded.any(plan => plan.change.name == owner)
      and any Change.settle(change) returned true { change.name == owner and change.draft is none }
  }

  outcome = try changer.commit(folder, edit batch.plans, edit report)
  for plan in outcome.made {
    if plan.account is some(account) { report.account.add(account) }
    if plan.change.draft is none {
      companions.delete(folder, plan.change.name, edit report.account)
    }
  }

  clear_up(folder, outcome.refusals.keys(), edit report)
  for name, reason in outcome.refusals {
    if reason is not :full { report.add_failure(folder.error(name, reason)) }
  }

  outcome.refusals.filter((_, reason) => reason is :full).keys()
}

// Returns the billing files' names. Their companions come from the same listing, so that no file
// that a delivery adds later is taken for one.
fn list_files(folder: io.Folder, report: Report, edit companions: Companions) -> List<Text> {
  names = folder.list_names()
  if report.deletes_companions { companions = Companions.among(names) }
  names.filter(name => billing.is_billing_name(name))
}

// Returns the draft's size, time and identity, which it keeps when it takes the file's place.
fn plan_change(
  folder: io.Folder,
  name: Str,
  spare: Str,
  found: Examined,
  edit batch: Batch,
) -> io.Stat? {
  // A change with no draft deletes the file.
  claim before Batch.add(_, plan) {
    if plan.change.draft is none { found.sifted.kept.records == 0 }
  }

  var draft: Checksum? = none, version: io.Stat? = none
  if found.sifted.verdict() is not :delete {
    folder.stage_with(name, at: spare, durable: false, add => draft = found.write_trimmed(add))
    version = folder.stat(spare)
  }

  batch.add(Plan {
    change: Change { name, spare, examined: found.checksum, draft },
    seen: found.state.fingerprint,
    account: Account.of_file(found.file.name, found.sifted, is_dry_run: false),
  })

  version
}

fn update_inventory(
  folder: io.Folder,
  summaries: Map<Text, Summary>,
  versions: Map<Text, io.Stat?>,
  edit changer: Changer,
  edit report: Report,
) {
  stale_rows = changer.journal.stale_rows()
  if stale_rows.is_empty() { return }
  corrections = stocktake.corrections_for(folder, stale_rows, summaries, versions, edit report)
  repeated = rewrite_inventory(folder, corrections, edit changer, edit report) else return
  flag_rows(folder, repeated, :repeated, edit changer, edit report, corrections.updates.keys())
}

// Returns the files that had several rows, or none if the corrections have to wait. Deliveries add
// to the inventory too, so it's replaced as carefully as a billing file.
fn rewrite_inventory(
  folder: io.Folder,
  corrections: Corrections,
  edit changer: Changer,
  edit report: Report,
) -> List<Text>? {
  claim before Changer.commit(_, _, _, _) {
    last reading.state_of returned state and state.has_writer == false and state.links <= 1
  }

  // The old inventory isn't destroyed until the journal says that it was replaced.
  claim before spares.discard_all(_) { Change.start never called or Journal.record returned _ }

  outcome = corrections.revise(folder, edit report)
  if outcome is :no_inventory { return [] }
  :revised(revision) = outcome else return none
  lost = changer.missing_rows.lost(changer.changed, revision.row_counts)
  if not lost.is_empty() { flag_rows(folder, lost, :missing, edit changer, edit report) }
  if revision.after == revision.before { return revision.repeated }

  name = inventory.file_name
  spare = changer.spare_names.next(folder)
  folder.stage(name, revision.after, at: spare, durable: false) catch e {
    fail folder.error(name, e.reason)
  }

  change = Change {
    name,
    spare,
    examined: checksum.of_bytes(revision.before),
    draft: checksum.of_bytes(revision.after),
  }

  var batch: List<Plan> = [Plan { change, seen: revision.seen, account: none }]
  done = changer.commit(folder, edit batch, edit report) else fail folder.error(name, :full)
  clear_up(folder, done.refusals.keys(), edit report)
  if done.refusals.get(name) is some(reason) { fail folder.error(name, reason) }
  revision.repeated
}

// Flags these files in the report, and in the journal, which keeps the flags until that's printed.
// The rows in `released` stop waiting in the same write, so that no crash can lose their flags.
fn flag_rows(
  folder: io.Folder,
  names: [Text],
  fault: RowFault,
  edit changer: Changer,
  edit report: Report,
  released: [Text] = [],
) {
  paths = names.map(name => folder.name_of(name))
  report.account.flag_rows(paths, fault)
  var unreported = copy changer.journal.unreported()
  unreported.flag_rows(paths, fault)
  changer.journal.amend(folder, unreported, released)
}
