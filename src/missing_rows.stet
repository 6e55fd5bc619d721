// A file that's trimmed or deleted is flagged if its folder has an inventory with no row for it.
// Here `listed` is always the number of rows that the inventory has for each name.
import io
import ./journal { Plan }
import ./report { Account }
import ./stocktake

// Takes the account of the file's change, and returns whether it flagged it.
pub fn flag(folder: io.Folder, name: Str, listed: Map<Text, Int>, edit account: Account) -> Bool {
  if listed.has(name) { return false }
  account.flag_rows([folder.name_of(name)], :missing)
  true
}

// The files of a folder that a real run has flagged with their changes.
pub type MissingRows { flagged: Set<Text> = Set() }

pub fn MissingRows.new() -> MissingRows { MissingRows {} }

// This comes before the batch is written down, so that a crash can't part a change from its flag.
pub fn MissingRows.flag_batch(edit self, folder: io.Folder, edit batch: [Plan]) {
  if batch.all(plan => plan.account is none) { return }
  listed = stocktake.row_counts(folder) else return
  for edit plan in batch {
    edit account = plan.account else continue
    if flag(folder, plan.change.name, listed, edit account) {
      @flagged.add(plan.change.name)
    } else {
      _ = @flagged.swap_remove(plan.change.name)  // It may have been in a batch that didn't fit.
    }
  }
}

// Returns the changed files that still need the flag. A delivery can take a row away, or bring the
// first inventory, after a file has been changed.
pub fn MissingRows.lost(self, changed: Set<Text>, listed: Map<Text, Int>) -> List<Text> {
  changed.filter(name => not listed.has(name) and not @flagged.has(name)).keys()
}
