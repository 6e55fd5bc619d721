// Works out what a real run would do to one folder. It only reads.
import io
import ./companions { Companions }
import ./inventory
import ./job { Job }
import ./journal
import ./missing_rows
import ./report { Account, Report }
import ./spares
import ./stocktake
import ./survey { Survey }

// Reports what `sweep.enforce` would, as far as reading can show it.
pub fn foresee(folder: io.Folder, job: Job, edit companions: Companions?, edit report: Report) {
  claim never uses files except [files.read]

  var stale_rows = journal.open(folder)?.stale_rows() else []
  _ = spares.list(folder)  // A real run stops if it can't do this.
  versions = stocktake.versions_of(folder, stale_rows)
  var files = Survey(folder, job)
  var listed: Map<Text, Int>? = none
  var updates = Map<Text, inventory.Update>()
  for name in files.list_files(folder, edit companions) {
    found = files.find_expired(folder, name, edit report) else continue
    if updates.is_empty() { listed = stocktake.row_counts(folder) }
    updates[name] = if found.sifted.verdict() is :delete {
      :deleted
    } else {
      :holds(found.sifted.kept)
    }

    var account = Account.of_file(found.file.name, found.sifted, is_dry_run: true)
    if listed is some(counts) { _ = missing_rows.flag(folder, name, counts, edit account) }
    report.account.add(account)
    if found.sifted.verdict() is :delete and edit companions is some(beside) {
      beside.preview(folder, name, edit report.account)
    }
  }

  if stale_rows.is_empty() and updates.is_empty() { return }
  stale_rows.retain(name => not updates.has(name))
  var corrections = stocktake.corrections_for(folder, stale_rows, files.kept, versions, edit report)
  for name, update in updates { corrections.updates[name] = update }
  :revised(revision) = corrections.revise(folder, edit report) else return
  report.account.flag_rows(revision.repeated.map(name => folder.name_of(name)), :repeated)
}
