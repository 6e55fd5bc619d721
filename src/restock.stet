// Brings a folder's inventory up to date with the files that this run or an earlier one changed.
import io
import ./changer { Changer, clear_up }
import ./checksum
import ./exchange { Change }
import ./inventory
import ./journal { Journal, Plan }
import ./reading
import ./report { Report, RowFault }
import ./sieve { Summary }
import ./spares
import ./stocktake { Corrections, Revision }

// `versions` has the version of each file that its summary describes.
pub fn update_inventory(
  folder: io.Folder,
  summaries: Map<Text, Summary>,
  versions: Map<Text, io.Stat?>,
  edit changer: Changer,
  edit report: Report,
) {
  stale_rows = changer.journal.stale_rows()
  if stale_rows.is_empty() { return }
  corrections = stocktake.corrections_for(folder, stale_rows, summaries, versions, edit report)
  repeated = correct_rows(folder, corrections, edit changer, edit report) else return
  released = corrections.updates.keys()
  flag_rows(folder, repeated, :repeated, edit changer.journal, edit report, released)
}

// Returns the files that had several rows, or none if the corrections have to wait.
fn correct_rows(
  folder: io.Folder,
  corrections: Corrections,
  edit changer: Changer,
  edit report: Report,
) -> List<Text>? {
  claim before Changer.commit(_, _, _, _) {
    last reading.state_of returned state and state.has_writer == false and state.links <= 1
  }

  outcome = corrections.revise(folder, edit report)
  if outcome is :no_inventory { return [] }
  :revised(revision) = outcome else return none
  lost = changer.missing_rows.lost(changer.changed, revision.row_counts)
  if not lost.is_empty() {
    flag_rows(folder, lost, :missing, edit changer.journal, edit report)
  }

  if revision.after != revision.before { rewrite(folder, revision, edit changer, edit report) }
  revision.repeated
}

// Deliveries add to the inventory too, so it's replaced as carefully as a billing file.
fn rewrite(folder: io.Folder, revision: Revision, edit changer: Changer, edit report: Report) {
  // The old inventory isn't destroyed until the journal says that it was replaced.
  claim before spares.discard_all(_) { Change.start never called or Journal.record returned _ }

  name = inventory.file_name
  spare = changer.spare_names.next(folder)
  folder.stage(name, revision.after, at: spare, durable: false) catch e {
    fail folder.error(name, e.reason)
  }

  change = Change {
    name,
    spare,
    examined: checksum.of_bytes(revision.before),
    draft: checksum.of_bytes(revision.after),
  }

  var batch: List<Plan> = [Plan { change, seen: revision.seen, account: none }]
  outcome = changer.commit(folder, edit batch, edit report) else fail folder.error(name, :full)
  clear_up(folder, outcome.refusals.keys(), edit report)
  if outcome.refusals.get(name) is some(reason) { fail folder.error(name, reason) }
}

// Flags these files in the report, and in the journal, which keeps the flags until that's printed.
// The rows in `released` stop waiting in the same write, so that no crash can lose their flags.
fn flag_rows(
  folder: io.Folder,
  names: [Text],
  fault: RowFault,
  edit journal: Journal,
  edit report: Report,
  released: [Text] = [],
) {
  paths = names.map(name => folder.name_of(name))
  report.account.flag_rows(paths, fault)
  var unreported = copy journal.unreported()
  unreported.flag_rows(paths, fault)
  journal.amend(folder, unreported, released)
}
