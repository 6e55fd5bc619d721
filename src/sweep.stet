// Applies the age limit to one folder: to its billing files first, then its index and its
// inventory.
import io
import ./changer { Changer }
import ./companions { Companions }
import ./exchange
import ./expiry { Expiry }
import ./report { Account, Report }
import ./restock
import ./survey { Survey }
import ./work_folder

// What's left to do in a folder once the report has been printed.
pub data Remainder { to_acknowledge: Account, index_to_save: List<u8>? }

pub fn enforce(folder: io.Folder, edit companions: Companions, edit report: Report) -> Remainder {
  changer = Changer.recover(folder, edit report)
  var expiry = Expiry(changer, Survey(folder, report.rules))
  var index_to_save: List<u8>? = none
  {
    expiry.run(folder, edit companions, edit report)
    index_to_save = expiry.survey.save_index(folder)
    summaries = expiry.summaries()
    restock.update_inventory(folder, summaries, expiry.versions, edit expiry.changer, edit report)
  } catch e {
    match e {
      io.Error(cause) => report.add_failure(cause)
      exchange.Unsettled(change) => report.problems.extend(change.problems(folder))
      work_folder.Foreign(stranger) => fail stranger
    }
  }

  if not companions.deleted.is_empty() {
    folder.sync() catch e { report.add_failure(e) }
  }

  expiry.flag_unfinished(folder, edit report)
  Remainder { to_acknowledge: expiry.changer.journal.unreported(), index_to_save }
}
