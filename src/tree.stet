// Visits the folders of a tree. It never follows a link.
import io
import ./billing
import ./companions { Companions }
import ./exchange
import ./inventory
import ./report { Report }
import ./work_folder

// Calls `visit` with each folder and its path from the top of the tree. A failure is reported, and
// the walk goes on. The caller locks `folder`. Each one below it is locked here, since another run
// may have been given just that part of the tree.
pub fn walk(
  folder: io.Folder,
  path: Str,
  edit report: Report,
  visit: fn(
    io.Folder,
    Str,
    edit Companions,
    edit Report,
  ) fails io.Error | exchange.Unsettled | work_folder.Foreign,
) {
  var companions = Companions.among([])
  visit(folder, path, edit companions, edit report) catch e {
    match e {
      io.Error(cause) => report.add_failure(cause)
      exchange.Unsettled(change) => report.problems.extend(change.problems(folder))
      work_folder.Foreign(stranger) => report.problems.push(stranger.text())
    }
  }

  // These wait until now because a real run meets them later than a dry run does.
  report.problems.extend(companions.problems)

  entries = folder.list() catch e { return report.add_failure(e) }
  for entry in entries {
    name = entry.name
    if name == work_folder.name or companions.deleted.has(name) { continue }
    if entry.stat.kind is :folder {
      {
        subfolder = folder.subfolder(name)
        _lock = subfolder.lock(shared: report.is_dry_run)
        walk(subfolder, if path.is_empty() { name } else { "{path}/{name}" }, edit report, visit)
      } catch e {
        report.add_failure(e)
      }
    } else if name.ends_with(exchange.rescued_suffix) {
      report.problems.push("{folder.name_of(name)}: a delivery was set aside, and needs merging")
    } else if not billing.is_billing_name(name) and name != inventory.file_name {
      report.other_files += 1
    }
  }
}

// Takes a path that `walk` gave. The caller has locked `top`.
pub fn revisit(
  top: io.Folder,
  below: Str,
  visit: fn(io.Folder) fails io.Error | work_folder.Foreign,
) {
  if below.is_empty() { return visit(top) }
  folder = top.subfolder(below)
  _lock = folder.lock()
  visit(folder)
}
