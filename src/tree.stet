// Visits the folders of a tree. It never follows a link.
import io
import ./billing
import ./companions { Companions }
import ./exchange
import ./inventory
import ./job { Job }
import ./report { Report }
import ./work_folder

// Calls `visit` with each folder and its path from the top of the tree. A failure is reported, and
// the walk goes on. The caller locks `folder`. Each one below it is locked here, since another run
// may have been given just that part of the tree.
//
// If the job deletes companions, `visit` also hands back the folder's, even if it then fails.
pub fn walk(
  folder: io.Folder,
  path: Str,
  job: Job,
  edit report: Report,
  visit: fn(
    io.Folder,
    Str,
    edit Companions?,
    edit Report,
  ) fails io.Error | exchange.Unsettled | work_folder.Foreign,
) {
  var companions: Companions? = none
  attempt(folder, edit report, (edit findings) => {
    visit(folder, path, edit companions, edit findings)
  }) catch stranger {
    report.add_problem(stranger.path, :foreign_work_folder)
  }

  // These wait until now because a real run meets them later than a dry run does.
  if companions is some(found) {
    for left in found.problems { report.add_problem(left.path, left.reason) }
  }

  entries = folder.list() catch e { return report.add_failure(e) }
  for entry in entries {
    name = entry.name
    if name == work_folder.name or companions?.deleted.has(name) == true { continue }
    if entry.stat.kind is :folder {
      {
        subfolder = folder.subfolder(name)
        _lock = subfolder.lock(shared: job.is_dry_run)
        below = if path.is_empty() { name } else { "{path}/{name}" }
        walk(subfolder, below, job, edit report, visit)
      } catch e {
        report.add_failure(e)
      }
    } else if name.ends_with(exchange.rescued_suffix) {
      report.add_problem(folder.name_of(name), :set_aside)
    } else if not billing.is_billing_name(name) and name != inventory.file_name {
      report.other_files += 1
    }
  }
}

// Does some work in a folder, and lists the failure that stops it. It only fails itself if the
// folder's `.expire` is another user's, since nothing more may be done there.
pub fn attempt(
  folder: io.Folder,
  edit report: Report,
  work: fn(edit Report) fails io.Error | exchange.Unsettled | work_folder.Foreign,
) {
  work(edit report) catch e {
    match e {
      io.Error(cause) => report.add_failure(cause)
      exchange.Unsettled(change) => {
        report.add_problem(folder.name_of(change.name), :writer_unknown)
        report.add_problem(folder.name, :unsettled_change)
      }
      work_folder.Foreign(stranger) => fail stranger
    }
  }
}

// Takes a path that `walk` gave. The caller has locked `top`.
pub fn revisit(
  top: io.Folder,
  below: Str,
  visit: fn(io.Folder) fails io.Error | work_folder.Foreign,
) {
  if below.is_empty() { return visit(top) }
  folder = top.subfolder(below)
  _lock = folder.lock()
  visit(folder)
}
