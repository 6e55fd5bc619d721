// Finds the billing files in a tree, a folder at a time. It never follows a link.
import io
import ./billing
import ./report { Report }

// Calls `visit` with each folder and the names of its billing files. What fails below `folder` is
// reported, and the walk goes on. The caller locks `folder`. Each one below it is locked here,
// since another run may have been given just that part of the tree.
pub fn walk(
  folder: io.Folder,
  edit report: Report,
  visit: fn(io.Folder, [Text], edit Report) fails io.Error,
) fails io.Error {
  var files = List<Text>(), subfolders = List<Text>()
  for entry in folder.list() {
    if entry.stat.kind is :folder {
      subfolders.push(entry.name)
    } else if billing.is_billing_name(entry.name) {
      files.push(entry.name)
    } else {
      report.other_files += 1
    }
  }

  visit(folder, files, edit report) catch e { report.add_failure(e) }
  for name in subfolders {
    {
      subfolder = folder.subfolder(name)
      _lock = subfolder.lock(shared: report.is_dry_run)
      walk(subfolder, edit report, visit)
    } catch e {
      report.add_failure(e)
    }
  }
}
