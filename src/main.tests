// These tests run the real main on a simulated machine.
import server/scenarios { CommandResult, read_file, run_command, write_file }
import ./helpers { command, files_containing, run_beside, with_one_file }
import ./sample_tree {
  after_trim, before_trim, expect_finished, expired, new_inventory, old_inventory, recent,
  with_tree,
}

const findings = """
  records dated before 2020-01-01
  Files: 1 kept, 1 trimmed, 1 deleted
  Records: 6 = 3 kept + 3 removed

  Removed by day and type:
    2018-05-05  DATA  1
    2019-12-31  SMS   2

  Changes:
    delete t/north/2026.cdr: 2 removed
    trim t/north/mixed.cdr: 1 removed, 2 kept

  Examined: 3 read, 0 unchanged, 1 not billing files

  """

test "a dry run reports what would go, and changes nothing" with scenarios {
  with_tree(() => {
    expect run_command("{command} -n")
      == CommandResult { stdout: "Dry run: would remove {findings}" }
    expect read_file("t/north/2026.cdr") == expired
      and read_file("t/north/mixed.cdr") == before_trim
  })
}

test "files are kept, deleted or trimmed by the dates inside them" with scenarios {
  with_tree(() => {
    expect run_command(command) == CommandResult { stdout: "Removed {findings}" }
    expect read_file("t/2001.cdr") == recent and read_file("t/notes.txt") == expired
    expect read_file("t/north/2026.cdr") is none and read_file("t/north/mixed.cdr") == after_trim
    expect read_file("t/north/INVENTORY") == new_inventory and read_file("t/INVENTORY") is none
    expect files_containing("|2019-12-31|") == 1  // That's notes.txt, so no spare copy is left.

    again = run_command(command)
    expect again.exit_code == 0 and again.stdout.contains("Records: 3 = 3 kept + 0 removed")
    expect not again.stdout.contains("earlier run")
  })
}

test "types that aren't in UTF-8 are counted apart" with scenarios {
  with_one_file("é|2019-12-31|1\n", () => {
    write_file("t/b.cdr", concat([[0xd1], "MS|2019-12-31|1\n", [0xcc], "MS|2019-12-31|1\n"]))
    rows = [`2019-12-31  \xccMS  1`, `2019-12-31  \xd1MS  1`, "2019-12-31  é       1"]
    expect run_command(command).stdout.contains("type:\n  {rows.join("\n  ")}\n\n")
  })
}

test "one very long type doesn't widen the report's other rows" with scenarios {
  with_one_file("SMS|2019-12-30|1\n{"\u{0}".repeat(4096)}SMS|2019-12-31|1\n", () => {
    expect run_command(command).stdout.contains("\n  2019-12-30  SMS  1\n")
  })
}

test "a report that couldn't be printed comes with the next run's" with scenarios {
  with_tree(() => {
    process = scenarios.start_command(command)
    process.close_output()
    expect process.wait_for_exit(1m) == 3

    next = run_command(command).stdout
    (_, earlier) = next.cut_text("Left unreported by an earlier run")
    expect earlier is some(text) and text.contains("2019-12-31  SMS   2")
    expect not run_command(command).stdout.contains("earlier run")
  })
}

test "an inventory that couldn't be updated is caught up by the next run" with scenarios {
  with_tree(() => {
    scenarios.main_host().edit_disk(disk => disk.denied = ["t/north/INVENTORY"])
    outcome = run_command(command)
    expect outcome.exit_code == 3 and outcome.stdout.contains("t/north/INVENTORY: ")
    expect outcome.stdout.contains("Records: 6 = 3 kept + 3 removed")

    scenarios.main_host().edit_disk(disk => disk.denied = [])
    again = run_command(command)
    expect again.exit_code == 0 and not again.stdout.contains("earlier run")
    expect read_file("t/north/INVENTORY") == new_inventory
  })
}

test "an inventory whose rows have run together waits until it's mended" with scenarios {
  with_tree(() => {
    joined = old_inventory.replace("\n", each("", "\r"))
    write_file("t/north/INVENTORY", joined)
    outcome = run_command(command)
    expect read_file("t/north/INVENTORY") == joined
    expect outcome.exit_code == 3
      and outcome.stdout.contains("t/north/INVENTORY: line 1 may be several rows run together")

    write_file("t/north/INVENTORY", old_inventory)
    expect run_command(command).exit_code == 0
    expect_finished()
  })
}

table Row | before: Str                              | after: Str {
  deleted | "2026.cdr|2|3.10|2018-05-05|2019-12-31"  | ""
  shrunk  | "mixed.cdr|3|2.85|2019-12-31|2024-02-02" | "mixed.cdr|2|2.75|2020-01-01|2024-02-02"
  other   | "lost.cdr|1|1||"                         | "lost.cdr|1|1||"
  noted   | "7.CDR|1|1|||box 7"                      | "7.CDR|1|1|||box 7"
}

table Ending | text: Str {
  lf         | "\n"
  cr_lf      | "\r\n"
  cr         | "\r"
  missing    | ""
}

test "however its rows end, an inventory is corrected, or else left and reported" (
  rows: Map<Row, Ending>,
) with scenarios {
  set_time_limit(120s)
  before = rows.map((row, ending) => "{row.before}{ending.text}").join("")
  after = rows
    .map((row, ending) => "{row.after}{if row is :deleted { "" } else { ending.text }}")
    .join("")
  is_row_joined = before.lines().any(
    line => [Row.deleted, :shrunk].any(
      row => line.contains(row.before) and line.trim() != row.before
    )
  )
  has_both_rows = rows.has(:deleted) and rows.has(:shrunk)
  with_tree(() => {
    write_file("t/north/INVENTORY", before)
    expect run_command(command).exit_code
      == if is_row_joined { 3 } else if has_both_rows { 0 } else { 1 }
    expect read_file("t/north/INVENTORY") == if is_row_joined { before } else { after }
  })
}

test "a delivery that was set aside is kept, and reported at every run" with scenarios {
  with_tree(() => {
    write_file("t/north/mixed.cdr.1.rescued", before_trim)
    for _ in 0..2 {
      outcome = run_command(command)
      expect outcome.exit_code == 3 and read_file("t/north/mixed.cdr.1.rescued") == before_trim
      expect outcome.stdout.contains("t/north/mixed.cdr.1.rescued: a delivery was set aside")
    }
  })
}

test "a damaged journal stops its own folder, and no other" with scenarios {
  with_tree(() => {
    write_file("t/old.cdr", expired)
    write_file("t/.expire/journal", "rubbish")
    write_file("t/.expire/1", recent)
    outcome = run_command(command)
    expect outcome.exit_code == 3 and outcome.stdout.contains("t/.expire/journal (damaged)")
    expect read_file("t/old.cdr") == expired and read_file("t/.expire/1") == recent
    expect read_file("t/north/mixed.cdr") == after_trim
  })
}

test "a file is read again only if it has changed, or the cutoff has reached it" with scenarios {
  with_tree(() => {
    for _ in 0..2 {
      expect run_command(command).exit_code == 0
      scenarios.wait(1m)
    }

    idle = run_command(command).stdout
    expect idle.contains("0 read, 2 unchanged") and idle.contains("3 = 3 kept + 0 removed")

    write_file("t/2001.cdr", recent.replace("2020", "2002"))
    expect run_command(command).stdout.contains("1 read, 1 unchanged")
    expect read_file("t/2001.cdr") is none

    expect run_command("t --before 2020-01-02").stdout.contains("2 = 1 kept + 1 removed")
  })
}

test "a bad command line is refused" with scenarios {
  with_tree(() => {
    (arguments, message) = each(
      ("t", "give one of"),
      ("t --keep-days 1 --keep-months 1", "give one of"),
      ("t --keep-days=-1", "--keep-days"),
      ("t --before 9000-01-01", "later than today"),
      ("t --before 2020-02-30", "--before"),
      ("nowhere --keep-days 1", "no such file or folder"),
    )

    outcome = run_command(arguments)
    expect outcome.exit_code == 2 and outcome.stderr.contains(message)
    expect read_file("t/north/mixed.cdr") == before_trim
  })
}

test "a repeated limit is refused, even with the same value" with scenarios {
  (option, value, other) = each(
    ("--before", "2020-01-01", "2025-01-01"),
    ("--keep-days", "3000", "30"),
    ("--keep-months", "120", "12"),
  )

  again = "{option}{each(" ", "=")}{each(value, other)}"
  with_one_file(before_trim, () => {
    outcome = run_command("t {option} {value} {again}")
    expect outcome.exit_code == 2 and outcome.stdout == "" and read_file("t/a.cdr") == before_trim
    expect outcome.stderr.contains("{option} was given twice")
  })
}

test "an option with no value may be repeated" with scenarios {
  with_one_file(before_trim, () => {
    outcome = run_command("{command} -n --dry-run --delete-companions --delete-companions")
    expect outcome == run_command("{command} -n") and outcome.exit_code == 0
  })
}

test "a file's name can't forge a line of the report" with scenarios {
  with_tree(() => {
    write_file("t/x\nRecords: 0.cdr", expired)
    expect not run_command("{command} -n").stdout.contains("\nRecords: 0")
  })
}

test "whatever fails, no record is lost, and the next run finishes and reports" with scenarios {
  set_time_limit(120s)
  with_tree(() => {
    first = simulate(() => run_command(command))
    expect read_file("t/2001.cdr") == recent
    expect read_file("t/north/mixed.cdr") == before_trim
      or read_file("t/north/mixed.cdr") == after_trim
    if first.exit_code == 0 { expect_finished() }

    second = run_command(command)
    expect second.exit_code == 0
    scenarios.power_loss()
    expect_finished()

    reports = first.stdout + second.stdout
    expect reports.contains("delete t/north/2026.cdr: 2 removed")
    expect reports.contains("trim t/north/mixed.cdr: 1 removed, 2 kept")
    expect second.stdout.count("2026.cdr") <= 1 and second.stdout.count("mixed.cdr") <= 1
  })
}

test "two runs at once act as if one ran after the other" with scenarios {
  set_time_limit(120s)
  other = each("t --before 2020-01-02", "t --before 2020-01-02 -n")
  with_tree(() => scenarios.check_concurrent(command, other))
}

test "a run on part of the tree can overlap a run on all of it" with scenarios {
  set_time_limit(120s)
  with_tree(() => {
    _ = run_beside(() => {
      expect run_command("t/north --before 2020-01-01").exit_code == 0
    })

    expect_finished()
  })
}

test "a delivery survives, at whatever point of a run it arrives" with scenarios {
  set_time_limit(120s)
  late = "SMS|2025-05-05|9.00\n"
  (path, before) = each(
    ("t/north/mixed.cdr", before_trim[..]),
    ("t/north/2026.cdr", expired[..]),
    ("t/north/INVENTORY", old_inventory[..]),
  )

  with_tree(() => {
    _ = run_beside(() => write_file(path, "{before}{late}"))
    expect read_file(path) is some(now) and now.ends_with(late)

    // This sender adds no row, so a file that it brings back may have none.
    lacks_row =
      read_file("t/north/2026.cdr") is not none and read_file("t/north/INVENTORY") == new_inventory
    next = run_command(command)
    expect next.exit_code == if lacks_row { 1 } else { 0 }
    expect next.stdout.contains("t/north/2026.cdr: no row in its inventory") == lacks_row
    expect read_file(path) is some(later) and later.ends_with(late)
    expect files_containing("SMS|2019-12-31") == 1
  })
}

test "a file that's delivered again just after its deletion has its stale row reported"
    with scenarios {
  set_time_limit(120s)
  with_one_file(expired, () => {
    write_file("t/INVENTORY", "a.cdr|2|3.10|2018-05-05|2019-12-31\n")
    outcome = run_beside(() => write_file("t/a.cdr", recent))
    if read_file("t/INVENTORY") != "" {
      expect outcome.exit_code == 3 or not outcome.stdout.contains("delete t/a.cdr")
    }
  })
}
