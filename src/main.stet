// expire TREE (--keep-days N | --keep-months N | --before DATE) [--dry-run]
import cli
import io
import system
import time { Date }
import zone
import ./report { Report }
import ./retention { Limit, Period }
import ./sweep
import ./tree

// Removes old records from the billing files (*.cdr) in a tree, by the dates inside them.
data Options {
  top: cli.File,
  keep_days: Period?,    // keep records that are up to N days old
  keep_months: Period?,  // keep records that are up to N months old
  before: Date?,         // remove records dated before DATE, such as 2020-01-31
  dry_run: Bool,         // print the report, but change nothing
}

Options is cli.Cli {
  top as "TREE", before as "--before DATE", dry_run as "-n --dry-run"
}

// Returns none unless there's exactly one.
fn Options.limit(self) -> Limit? {
  match (@keep_days, @keep_months, @before) {
    (some(days), none, none) => :days(days)
    (none, some(months), none) => :months(months)
    (none, none, some(date)) => :before(date)
    else => none
  }
}

fn Options.cutoff(self) -> Date fails cli.Error {
  limit =
    @limit() else fail cli.invalid("expire", "give one of --keep-days, --keep-months and --before")
  local = zone.local(system.time_zone()) catch e { fail cli.invalid("expire", "{e}") }
  retention.cutoff(limit, local.to_local(Clock.now()).date) catch e {
    fail cli.invalid("expire", "{system.unquoted_line(e.message)}")
  }
}

type ReportLost { cause: io.Error }

fn print(report: Report) {
  io.write_stdout(report.text()) catch cause { fail ReportLost { cause } }
}

fn preview(path: Path, cutoff: Date) -> u8 {
  claim never uses files except [files.read, io.Folder.lock]

  top = io.Folder.open_to_read(path)
  _lock = top.lock(shared: true)
  var report = Report { cutoff, is_dry_run: true }
  tree.walk(top, edit report, sweep.preview)
  print(report)
  report.exit_code()
}

fn main() -> u8 {
  options = cli.read<Options>("expire") catch e { return cli.report(e) }
  cutoff = options.cutoff() catch e { return cli.report(e) }
  preview(options.top.path(), cutoff) catch e {
    match e {
      io.Error(cause) => io.report(2, "expire: {cause}")
      ReportLost(lost) => io.report(3, "expire: couldn't print the report: {lost.cause}")
    }
  }
}
