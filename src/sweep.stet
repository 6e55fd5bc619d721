// Applies the age limit to one folder.
import io
import ./billing
import ./checksum { Checksum }
import ./exchange { Change }
import ./fingerprint { Fingerprint }
import ./inventory
import ./journal { Journal, Plan }
import ./reading { Examined }
import ./report { Account, Report }
import ./sieve { Summary }
import ./stocktake
import ./survey { Survey }

pub fn preview(folder: io.Folder, edit report: Report) {
  claim never uses files except [files.read]

  var files = Survey(folder), listed: Set<Text>? = none, is_first = true
  for name in billing_names(folder) {
    found = files.find_expired(folder, name, edit report) else continue
    if replace(edit is_first, false) { listed = stocktake.listed_names(folder) }
    var account = Account.of_file(found.file.name, found.sifted, is_dry_run: true)
    if listed is some(names) and not names.has(name) { account.flag_missing_row(found.file.name) }
    report.account.add(account)
  }
}

// Returns the changes to acknowledge once the report has been printed.
pub fn enforce(folder: io.Folder, edit report: Report) -> Account {
  var changes = journal.recover(folder, edit report), flagged = List<Text>()
  expire_files(folder, edit changes, edit flagged, edit report) catch e {
    match e {
      io.Error(cause) => report.add_failure(cause)
      exchange.Unsettled(change) => report.problems.extend(change.problems(folder))
    }
  }

  for name in flagged {
    if not changes.changed.has(name) { flag_unfinished(folder, name, edit report) }
  }

  changes.unreported()
}

// The file is read again, since a delivery or a half-finished change may have moved its lines.
fn flag_unfinished(folder: io.Folder, name: Str, edit report: Report) {
  found = reading.examine(folder, name, report.cutoff) catch e { return report.add_failure(e) }
  report.account.add(Account.of_unfinished_file(found.file.name, found.sifted))
}

// Adds to `flagged` each file with flags that it sets out to change.
fn expire_files(
  folder: io.Folder,
  edit changes: Journal,
  edit flagged: List<Text>,
  edit report: Report,
) {
  var files = Survey(folder), trimmed = Map<Text, Summary>()

  // For each row to update, the version of the file that its figures will describe.
  var versions = Map<Text, io.Stat?>()
  for name in changes.stale_rows() { versions[name] = folder.stat(name) }

  for name in billing_names(folder) {
    found = files.find_expired(folder, name, edit report) else continue
    if found.sifted.verdict() is :trim { trimmed[name] = found.sifted.kept }
    if not found.sifted.flags.is_empty() { flagged.push(name) }
    if not changes.has_room_for(folder, found.checksum.size) { changes.commit(folder, edit report) }
    {
      if plan_change(folder, name, found, edit changes) is some(draft) { versions[name] = draft }
    } catch e {
      report.add_failure(e)
    }

    if changes.is_batch_full() { changes.commit(folder, edit report) }
  }

  changes.commit(folder, edit report)

  files.save_index(folder)

  var summaries = copy files.kept
  for name in changes.changed {
    if trimmed.get(name) is some(summary) { summaries[name] = summary }
  }

  update_inventory(folder, summaries, versions, edit changes, edit report)
}

fn billing_names(folder: io.Folder) -> List<Text> {
  folder.list_names().filter(name => billing.is_billing_name(name))
}

// Returns the draft's size, time and identity, which it keeps when it takes the file's place.
fn plan_change(folder: io.Folder, name: Str, found: Examined, edit changes: Journal) -> io.Stat? {
  // A change with no draft deletes the file.
  claim before Journal.plan(_, plan) {
    if plan.change.draft is none { found.sifted.kept.records == 0 }
  }

  spare = changes.new_spare(folder)
  var draft: Checksum? = none, version: io.Stat? = none
  if found.sifted.verdict() is not :delete {
    folder.stage_with(name, at: spare, durable: false, add => draft = found.write_trimmed(add))
    version = folder.stat(spare)
  }

  changes.plan(Plan {
    change: Change { name, spare, examined: found.checksum, draft },
    seen: found.state.fingerprint,
    account: Account.of_file(found.file.name, found.sifted, is_dry_run: false),
  })

  version
}

// A row waits for a later run if its file is unfinished, or has changed since it was read.
fn update_inventory(
  folder: io.Folder,
  summaries: Map<Text, Summary>,
  versions: Map<Text, io.Stat?>,
  edit changes: Journal,
  edit report: Report,
) {
  stale_rows = changes.stale_rows()
  if stale_rows.is_empty() { return }

  // This comes before the look at the files, so a delivery that writes its own row shows in one or
  // the other, and that row isn't replaced with older figures.
  seen = fingerprint.of_name(folder, inventory.file_name)
  var updates = Map<Text, inventory.Update>()
  for name in stale_rows {
    now = folder.stat(name)
    if now?.kind != :file {
      updates[name] = :deleted
    } else if summaries.get(name) is some(summary)
        and (seen is none or versions.get(name) == some(now)) {
      updates[name] = :holds(summary)
    } else if seen is not none {
      report.problems.push("{folder.name_of(name)}: its inventory row is left for a later run")
    }
  }

  if not updates.is_empty()
      and rewrite_inventory(folder, seen, updates, edit changes, edit report) {
    changes.mark_rows_current(folder, updates.keys())
  }
}

// Returns whether the inventory, if there is one, now has the updates. Deliveries add to it too, so
// it's replaced as carefully as a billing file.
fn rewrite_inventory(
  folder: io.Folder,
  seen: Fingerprint?,
  updates: Map<Text, inventory.Update>,
  edit changes: Journal,
  edit report: Report,
) -> Bool {
  claim before Journal.plan(_, _) {
    last reading.state_of returned state and state.has_writer == false and state.links <= 1
  }

  name = inventory.file_name
  file = folder.open(name) catch io.Error { reason: :missing, .. } { return true }
  state = reading.state_of(folder, name, file)
  if seen != state.fingerprint { fail file.error(:changed) }
  before = file.read_all()
  changes.flag_lost_rows(folder, inventory.listed_names(before), edit report)
  after = inventory.updated(before, updates)

  // Not knowing who is writing it only matters if it has to be replaced.
  if state.obstacle() is some(obstacle) and (after != before or state.has_writer is not none) {
    report.problems.push("{file.name}: {obstacle}")
    return false
  }

  if inventory.find_joined_rows(before, updates) is some(line) {
    report.problems.push("{file.name}: line {line} may be several rows run together")
    return false
  }

  if after == before { return true }
  spare = changes.new_spare(folder)
  folder.stage(name, after, at: spare, durable: false)
  change = Change {
    name,
    spare,
    examined: checksum.of_bytes(before),
    draft: checksum.of_bytes(after),
  }

  changes.plan(Plan { change, seen: state.fingerprint, account: none })
  changes.commit(folder, edit report)
  changes.changed.has(name)
}
