// Applies the age limit to one folder.
import io
import ./backlog { Backlog, Batch }
import ./changer { Changer, clear_up }
import ./checksum { Checksum }
import ./companions { Companions }
import ./exchange { Change }
import ./journal { Journal, Plan }
import ./reading { Examined }
import ./report { Account, Report }
import ./restock
import ./sieve { Summary }
import ./spares
import ./stocktake
import ./survey { Survey }
import ./work_folder

// What's left to do in a folder once the report has been printed.
pub data Remainder { to_acknowledge: Account, index_to_save: List<u8>? }

pub fn enforce(folder: io.Folder, edit companions: Companions, edit report: Report) -> Remainder {
  var changer = Changer.recover(folder, edit report), flagged = Set<Text>()
  var index_to_save: List<u8>? = none
  expire_files(
    folder,
    edit changer,
    edit flagged,
    edit index_to_save,
    edit companions,
    edit report,
  ) catch e {
    match e {
      io.Error(cause) => report.add_failure(cause)
      exchange.Unsettled(change) => report.problems.extend(change.problems(folder))
      work_folder.Foreign(stranger) => fail stranger
    }
  }

  if not companions.deleted.is_empty() {
    folder.sync() catch e { report.add_failure(e) }
  }

  for name in flagged {
    if not changer.changed.has(name) { flag_unfinished(folder, name, edit report) }
  }

  Remainder { to_acknowledge: changer.journal.unreported(), index_to_save }
}

// The file is read again, since a delivery or a half-finished change may have moved its lines.
fn flag_unfinished(folder: io.Folder, name: Str, edit report: Report) {
  found = reading.examine(folder, name, report.rules) catch e { return report.add_failure(e) }
  report.account.add(Account.of_unfinished_file(found.file.name, found.sifted))
}

// Adds to `flagged` each file with flags that it sets out to change.
fn expire_files(
  folder: io.Folder,
  edit changer: Changer,
  edit flagged: Set<Text>,
  edit index_to_save: List<u8>?,
  edit companions: Companions,
  edit report: Report,
) {
  var files = Survey(folder, report.rules), trimmed = Map<Text, Summary>()
  var versions = stocktake.versions_of(folder, changer.journal.stale_rows())
  var backlog = Backlog(survey.list_files(folder, report, edit companions))
  loop {
    var batch = Batch()
    while backlog.next_for(batch) is some(name) {
      found = files.find_expired(folder, name, edit report) else {
        _ = flagged.swap_remove(name)  // If this was a second look, it has reported the flags.
        continue
      }

      if found.sifted.verdict() is :trim { trimmed[name] = found.sifted.kept }
      if not found.sifted.flags.is_empty() { flagged.add(name) }
      {
        spare = changer.spare_names.next(folder)
        if plan_change(folder, name, spare, found, edit batch) is some(draft) {
          versions[name] = draft
        }
      } catch io.Error(e) {
        if e.reason is :full {
          backlog.note_no_draft(name, batch)
        } else {
          report.add_failure(folder.error(name, e.reason))
        }
      }
    }

    if batch.plans.is_empty() { break }
    if backlog.is_hopeless(batch) {
      clear_up(folder, batch.names(), edit report)
      backlog.note_no_room(batch)
    } else if commit(folder, edit batch, edit changer, edit companions, edit report) is some(rest) {
      backlog.note_carried_out(batch, crowded_out: rest)
    } else {
      backlog.note_no_room(batch)
    }
  }

  for name in backlog.misfits.sorted() { report.add_failure(folder.error(name, :full)) }
  index_to_save = files.save_index(folder)

  var summaries = copy files.kept
  for name in changer.changed {
    if trimmed.get(name) is some(summary) { summaries[name] = summary }
  }

  restock.update_inventory(folder, summaries, versions, edit changer, edit report)
}

// Carries out the changes, and lists each one that isn't made under its own file's name. Those that
// had no room are returned instead. It returns none if there was no room to try any of them.
fn commit(
  folder: io.Folder,
  edit batch: Batch,
  edit changer: Changer,
  edit companions: Companions,
  edit report: Report,
) -> List<Text>? {
  // No old file is destroyed until the journal has its removals.
  claim before spares.discard_all(_) { Change.start never called or Journal.record returned _ }

  // No companion goes until its billing file's deletion stands, and the journal says so.
  claim before Companions.delete(_, _, owner) {
    last Journal.record(_, _, recorded) returned _
      and recorded.any(plan => plan.change.name == owner)
      and any Change.settle(change) returned true { change.name == owner and change.draft is none }
  }

  outcome = try changer.commit(folder, edit batch.plans, edit report)
  for plan in outcome.made {
    if plan.account is some(account) { report.account.add(account) }
    if plan.change.draft is none {
      companions.delete(folder, plan.change.name, edit report.account)
    }
  }

  clear_up(folder, outcome.refusals.keys(), edit report)
  for name, reason in outcome.refusals {
    if reason is not :full { report.add_failure(folder.error(name, reason)) }
  }

  outcome.refusals.filter((_, reason) => reason is :full).keys()
}

// Returns the draft's size, time and identity, which it keeps when it takes the file's place.
fn plan_change(
  folder: io.Folder,
  name: Str,
  spare: Str,
  found: Examined,
  edit batch: Batch,
) -> io.Stat? {
  // A change with no draft deletes the file.
  claim before Batch.add(_, plan) {
    if plan.change.draft is none { found.sifted.kept.records == 0 }
  }

  var draft: Checksum? = none, version: io.Stat? = none
  if found.sifted.verdict() is not :delete {
    folder.stage_with(name, at: spare, durable: false, add => draft = found.write_trimmed(add))
    version = folder.stat(spare)
  }

  batch.add(Plan {
    change: Change { name, spare, examined: found.checksum, draft },
    seen: found.state.fingerprint,
    account: Account.of_file(found.file.name, found.sifted, is_dry_run: false),
  })

  version
}
