// Applies the age limit to one folder.
import io
import ./billing
import ./checksum { Checksum }
import ./exchange { Change }
import ./journal { Journal, Plan }
import ./reading { Examined }
import ./report { Account, Report }

pub fn preview(folder: io.Folder, edit report: Report) {
  claim never uses files except [files.read]

  for name in billing_names(folder) {
    found = find_expired(folder, name, edit report) else continue
    report.account.add(Account.of_file(found.file.name, found.sifted, is_dry_run: true))
  }
}

// Returns the changes to acknowledge once the report has been printed.
pub fn enforce(folder: io.Folder, edit report: Report) -> Account {
  var changes = journal.recover(folder, edit report)
  expire_files(folder, edit changes, edit report) catch e { report.add_failure(e) }
  changes.unreported()
}

fn expire_files(folder: io.Folder, edit changes: Journal, edit report: Report) {
  for name in billing_names(folder) {
    found = find_expired(folder, name, edit report) else continue
    plan_change(folder, name, found, edit changes) catch e { report.add_failure(e) }
    if changes.is_batch_full() { changes.commit(folder, edit report) }
  }

  changes.commit(folder, edit report)
}

fn billing_names(folder: io.Folder) -> List<Text> {
  folder.list_names().filter(name => billing.is_billing_name(name))
}

// Returns the file if it has expired records and may be changed. Otherwise it reports on it.
fn find_expired(folder: io.Folder, name: Str, edit report: Report) -> Examined? {
  found = reading.examine(folder, name, report.cutoff) catch e {
    if e.reason is not :is_folder { report.add_failure(e) }  // The walk goes into folders.
    return none
  }

  if found.sifted.verdict() is :keep {
    report.account.add(Account.of_file(found.file.name, found.sifted, report.is_dry_run))
    return none
  }

  obstacle = found.state.obstacle() else return found
  report.problems.push("{found.file.name}: {obstacle}")
  none
}

fn plan_change(folder: io.Folder, name: Str, found: Examined, edit changes: Journal) {
  spare = changes.new_spare(folder)
  var draft: Checksum? = none
  if found.sifted.verdict() is not :delete {
    folder.stage_with(name, at: spare, durable: false, add => draft = found.write_trimmed(add))
  }

  changes.plan(Plan {
    change: Change { name, spare, examined: found.checksum, draft },
    seen: found.state.fingerprint,
    account: Account.of_file(found.file.name, found.sifted, is_dry_run: false),
  })
}
