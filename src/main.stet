// expire TREE (--keep-days N | --keep-months N | --before DATE) [--policy FILE]
//   [--delete-companions] [--dry-run]
import cli
import file_details
import io
import system
import time { Date }
import unix { FileInfo }
import zone
import ./changer { Changer }
import ./companions { Companions }
import ./expiry { Expiry }
import ./index
import ./job { Job }
import ./journal
import ./policy { Policy }
import ./policy_file
import ./preview
import ./report { Account, Report }
import ./restock
import ./retention { Limit, Period }
import ./sweep
import ./tree
import ./work_folder

// Removes old records from the billing files (*.cdr) in a tree, by the dates inside them.
data Options {
  top: cli.File,
  keep_days: Period?,       // keep records that are up to N days old
  keep_months: Period?,     // keep records that are up to N months old
  before: Date?,            // remove records dated before DATE, such as 2020-01-31
  policy: cli.File?,        // take cutoffs by record type, and legal holds, from FILE
  delete_companions: Bool,  // with a billing file, delete those such as a.cdr.md5 beside it
  dry_run: Bool,            // print the report, but change nothing
}

Options is cli.Cli {
  top as "TREE", before as "--before DATE", policy as "--policy FILE", dry_run as "-n --dry-run"
}

// Returns none unless there's exactly one.
fn Options.limit(self) -> Limit? {
  match (@keep_days, @keep_months, @before) {
    (some(days), none, none) => :days(days)
    (none, some(months), none) => :months(months)
    (none, none, some(date)) => :before(date)
    else => none
  }
}

fn Options.cutoff(self, today: Date) -> Date fails cli.Error {
  limit =
    @limit() else fail cli.invalid("expire", "give one of --keep-days, --keep-months and --before")
  retention.cutoff(limit, today) catch e {
    fail cli.invalid("expire", "{system.unquoted_line(e.message)}")
  }
}

fn Options.rules(self) -> Policy {
  local = zone.local(system.time_zone()) catch e { fail cli.invalid("expire", "{e}") }
  today = local.to_local(Clock.now()).date
  cutoff = @cutoff(today)
  file = @policy else return Policy(cutoff)
  policy_file.parse(file.text(), io.read(file.path()), cutoff, today)
}

type ReportLost { cause: io.Error }

fn print(report: Report, job: Job) {
  io.write_stdout(report.text(job)) catch cause { fail ReportLost { cause } }
}

// It does nothing unless the output is a regular file that this user can open again and sync.
fn sync_report() {
  FileInfo.forget_causes()
  file = file_details.open_regular_file("/dev/stdout") catch e {
    if e.reason is :not_file | :missing { return }

    // The program's own limits also deny it, if an error stops them from following the link.
    if e.reason is :denied and FileInfo.take_cause(:denied) is not none { return }
    fail e
  }

  file.sync() catch io.Error { reason: :invalid | :unsupported, .. } {}
}

fn dry_run(path: Path, job: Job) -> u8 {
  claim never uses files except [files.read, io.Folder.lock]

  top = io.Folder.open_to_read(path)
  _lock = top.lock(shared: true)
  var report = Report()
  tree.walk(top, "", job, edit report, (folder, _, edit companions, edit findings) => {
    preview.foresee(folder, job, edit companions, edit findings)
  })

  print(report, job)
  report.exit_code()
}

fn enforce(path: Path, job: Job) -> u8 {
  // No removal is forgotten until it has been reported.
  claim before journal.acknowledge(_, _) { io.write_stdout returned _ }

  // Nor until that report is on the disk, if there's any way to put it there.
  claim before file_details.open_regular_file(_) { io.write_stdout returned _ }
  claim before journal.acknowledge(_, _) {
    (any file_details.open_regular_file(_) returned file {
      io.File.sync(file) returned _
        or io.File.sync(file) failed io.Error { reason: :invalid | :unsupported, .. }
    })
      or file_details.open_regular_file failed io.Error {
        reason: :not_file | :missing | :denied,
        ..,
      }
  }

  top = io.Folder.open_to_edit(path)
  _lock = top.lock()
  var report = Report()
  var work_folders = List<(Text, Account)>(), grown_indexes = List<(Text, index.Update)>()
  tree.walk(top, "", job, edit report, (folder, below, edit companions, edit findings) => {
    rest = sweep.enforce(folder, job, edit companions, edit findings)
    if work_folder.exists(folder) { work_folders.push((below, rest.to_acknowledge)) }
    if rest.grown_index is some(update) { grown_indexes.push((below, update)) }
  })

  print(report, job)
  sync_report() catch e {
    return io.report(3, "expire: couldn't sync the report, so the journals are kept: {e}")
  }

  var exit_code = report.exit_code()
  for (below, reported) in work_folders {
    tree.revisit(top, below, folder => journal.acknowledge(folder, reported)) catch e {
      exit_code = io.report(3, "expire: the next run may report some of these changes again: {e}")
    }
  }

  // The next run will need what room there is.
  if report.ran_out_of_room { return exit_code }
  for (below, update) in grown_indexes { sweep.save_index(top, below, update) }
  exit_code
}

fn run(path: Path, job: Job) -> u8 {
  claim if job.is_dry_run { enforce never called }
  claim never uses files except [dry_run, enforce]

  // These have the claims on when a companion or an old file may be destroyed.
  claim never uses Companions.delete except [Expiry.commit]
  claim never uses Changer.commit except [Expiry.commit, restock.rewrite]

  if job.is_dry_run { dry_run(path, job) } else { enforce(path, job) }
}

fn main() -> u8 {
  options = cli.read<Options>("expire", reject_repeats: true) catch e { return cli.report(e) }
  rules = options.rules() catch e {
    return match e {
      cli.Error(mistake) => cli.report(mistake)
      io.Error(cause) => io.report(2, "expire: couldn't read the policy: {cause}")
      policy_file.NoBytes(_) => io.report(2, "expire: the policy's file is empty")
      policy_file.Refusal(bad) =>
        io.report(2, "expire: the policy's line {bad.line}: {system.unquoted_line(bad.reason)}")
    }
  }

  job = Job {
    rules: Frozen.of(rules),
    is_dry_run: options.dry_run,
    deletes_companions: options.delete_companions,
  }

  run(options.top.path(), job) catch e {
    match e {
      io.Error(cause) => io.report(2, "expire: {cause}")
      ReportLost(lost) => io.report(3, "expire: couldn't print the report: {lost.cause}")
    }
  }
}
