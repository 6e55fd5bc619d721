// Finds out which of a folder's files have expired records.
import io
import ./billing
import ./companions { Companions }
import ./fingerprint
import ./index { Entry, Index }
import ./job { Job }
import ./reading { Examined }
import ./report { Account, Report }
import ./sieve { Summary }

// `kept` has the files in which nothing has expired.
pub type Survey {
  pub readonly job: Job,
  pub readonly kept: Map<Text, Summary> = Map(),
  old_index: Index,
  new_index: Index,
  expired: Set<Text> = Set(),  // These are read again if their batch doesn't fit.
}

pub fn Survey.new(folder: io.Folder, job: Job) -> Survey {
  new_index = Index { kinds: Set.of(job.rules.kinds()) }
  Survey { job, old_index: index.load(folder), new_index }
}

// Returns the billing files' names. Their companions come from the same listing, so that no file
// that a delivery adds later is taken for one.
pub fn Survey.list_files(self, folder: io.Folder, edit companions: Companions?) -> List<Text> {
  names = folder.list_names()
  if @job.deletes_companions { companions = Companions.among(names) }
  names.filter(name => billing.is_billing_name(name))
}

// Returns the file if it has expired records and may be changed. Otherwise it reports on it.
pub fn Survey.find_expired(
  edit self,
  folder: io.Folder,
  name: Str,
  edit report: Report,
) -> Examined? {
  claim if result is some(found) {
    found.sifted.removed.total != 0 and found.state.has_writer == false and found.state.links <= 1
  }

  // A file that's read and then left alone still has its flags reported.
  claim every reading.examine returned found {
    if result is none {
      report.account.flag_count() == (old report).account.flag_count() + found.sifted.flags.size
    }
  }

  found = {
    if @keep_unread(folder, name, edit report) { return none }
    reading.examine(folder, name, @job.rules)
  } catch e {
    if e.reason is not :is_folder { report.add_failure(e) }  // The walk goes into folders.
    return none
  }

  if not @expired.has(name) { report.files_read += 1 }
  if found.sifted.verdict() is :keep {
    @keep(name, found, edit report)
    return none
  }

  @expired.add(name)
  obstacle = found.state.obstacle() else return found
  report.add_problem(found.file.name, obstacle)
  report.account.add(Account.of_unfinished_file(found.file.name, found.sifted))
  none
}

pub fn Survey.index_update(self) -> index.Update? { @new_index.update_for(@old_index) }

// Returns false if the file has to be read.
fn Survey.keep_unread(edit self, folder: io.Folder, name: Str, edit report: Report) -> Bool {
  now = fingerprint.of_name(folder, name) else return false
  entry = @old_index.vouch_for(name, now, @job.rules) else return false
  report.files_skipped += 1
  report.account.add(Account.of_kept_file(entry.summary.records))
  @kept[name] = entry.summary
  @new_index.files[name] = entry
  true
}

fn Survey.keep(edit self, name: Str, found: Examined, edit report: Report) {
  // No later run skips a file that's flagged, or that could change and keep its fingerprint.
  claim if not found.sifted.flags.is_empty()
      or found.state.age <= 2s
      or found.state.has_writer == true {
    identical(@new_index, old @new_index)
  }

  summary = found.sifted.kept
  report.account.add(Account.of_file(found.file.name, found.sifted, @job.is_dry_run))
  @kept[name] = summary

  // A flagged file is left out, so that every run flags it until someone mends it.
  if found.sifted.flags.is_empty() and found.state.will_show_changes() {
    @new_index.files[name] = Entry {
      fingerprint: found.state.fingerprint,
      summary,
      oldest: found.sifted.oldest,
    }
  }
}
