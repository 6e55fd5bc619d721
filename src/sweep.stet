// Applies the age limit to one folder: to its billing files first, then its index and its
// inventory.
import io
import ./changer { Changer }
import ./companions { Companions }
import ./expiry { Expiry }
import ./index
import ./job { Job }
import ./report { Account, Report }
import ./restock
import ./survey { Survey }
import ./tree

// What's left to do in a folder once the report has been printed. An index that has grown waits
// until then, so that it takes no room that the run's changes need. Any other may free some.
pub data Remainder { to_acknowledge: Account, grown_index: index.Update? }

pub fn enforce(
  folder: io.Folder,
  job: Job,
  edit companions: Companions?,
  edit report: Report,
) -> Remainder {
  changer = Changer.recover(folder, edit report)
  var expiry = Expiry(changer, Survey(folder, job))
  var grown_index: index.Update? = none
  tree.attempt(folder, edit report, (edit findings) => {
    expiry.run(folder, edit companions, edit findings)
    match take expiry.survey.index_update() {
      some(:grow(contents)) => grown_index = :grow(contents)
      some(update) => save_index(folder, "", update)
      none => {}
    }

    summaries = expiry.summaries()
    restock.update_inventory(folder, summaries, expiry.versions, edit expiry.changer, edit findings)
  })

  if companions is some(found) and not found.deleted.is_empty() {
    folder.sync() catch e { report.add_failure(e) }
  }

  expiry.flag_unfinished(folder, edit report)
  Remainder { to_acknowledge: expiry.changer.journal.unreported(), grown_index }
}

// Saves the index of the folder at `below`, which is "" for `top` itself. An index only saves time,
// so a folder where it can't be written is still finished.
pub fn save_index(top: io.Folder, below: Str, update: index.Update) {
  tree.revisit(top, below, folder => update.apply(folder)) catch e {
    Log.line("expire: couldn't save an index: {e}")
  }
}
