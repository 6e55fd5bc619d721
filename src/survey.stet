// Finds out which of a folder's files have expired records.
import io
import ./reading { Examined }
import ./report { Account, Report }
import ./sieve { Summary }

// `kept` has the files in which nothing has expired.
pub type Survey { pub readonly kept: Map<Text, Summary> = Map() }

pub fn Survey.new() -> Survey { Survey {} }

// Returns the file if it has expired records and may be changed. Otherwise it reports on it.
pub fn Survey.find_expired(
  edit self,
  folder: io.Folder,
  name: Str,
  edit report: Report,
) -> Examined? {
  found = reading.examine(folder, name, report.cutoff) catch e {
    if e.reason is not :is_folder { report.add_failure(e) }  // The walk goes into folders.
    return none
  }

  if found.sifted.verdict() is :keep {
    @kept[name] = found.sifted.kept
    report.account.add(Account.of_file(found.file.name, found.sifted, report.is_dry_run))
    return none
  }

  obstacle = found.state.obstacle() else return found
  report.problems.push("{found.file.name}: {obstacle}")
  none
}
