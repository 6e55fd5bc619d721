// These tests run the real main on a simulated machine.
import server/scenarios { CommandResult, read_file, run_command, write_file }
import ./helpers { command, files_containing, with_one_file }
import ./sample_tree { after_trim, before_trim, expired, new_inventory, recent, with_tree }

const findings = """
  records dated before 2020-01-01
  Files: 1 kept, 1 trimmed, 1 deleted
  Records: 6 = 3 kept + 3 removed

  Removed by day and type:
    2018-05-05  DATA  1
    2019-12-31  SMS   2

  Changes:
    delete t/north/2026.cdr: 2 removed
    trim t/north/mixed.cdr: 1 removed, 2 kept

  Examined: 3 read, 0 unchanged, 1 not billing files

  """

test "a dry run reports what would go, and changes nothing" with scenarios {
  with_tree(() => {
    expect run_command("{command} -n")
      == CommandResult { stdout: "Dry run: would remove {findings}" }
    expect read_file("t/north/2026.cdr") == expired
      and read_file("t/north/mixed.cdr") == before_trim
  })
}

test "files are kept, deleted or trimmed by the dates inside them" with scenarios {
  with_tree(() => {
    expect run_command(command) == CommandResult { stdout: "Removed {findings}" }
    expect read_file("t/2001.cdr") == recent and read_file("t/notes.txt") == expired
    expect read_file("t/north/2026.cdr") is none and read_file("t/north/mixed.cdr") == after_trim
    expect read_file("t/north/INVENTORY") == new_inventory and read_file("t/INVENTORY") is none
    expect files_containing("|2019-12-31|") == 1  // That's notes.txt, so no spare copy is left.

    again = run_command(command)
    expect again.exit_code == 0 and again.stdout.contains("Records: 3 = 3 kept + 0 removed")
    expect not again.stdout.contains("earlier run")
  })
}

test "types that aren't in UTF-8 are counted apart" with scenarios {
  with_one_file("é|2019-12-31|1\n", () => {
    write_file("t/b.cdr", concat([[0xd1], "MS|2019-12-31|1\n", [0xcc], "MS|2019-12-31|1\n"]))
    rows = [`2019-12-31  \xccMS  1`, `2019-12-31  \xd1MS  1`, "2019-12-31  é       1"]
    expect run_command(command).stdout.contains("type:\n  {rows.join("\n  ")}\n\n")
  })
}

test "one very long type doesn't widen the report's other rows" with scenarios {
  with_one_file("SMS|2019-12-30|1\n{"\u{0}".repeat(4096)}SMS|2019-12-31|1\n", () => {
    expect run_command(command).stdout.contains("\n  2019-12-30  SMS  1\n")
  })
}

test "a delivery that was set aside is kept, and reported at every run" with scenarios {
  with_tree(() => {
    write_file("t/north/mixed.cdr.1.rescued", before_trim)
    for _ in 0..2 {
      outcome = run_command(command)
      expect outcome.exit_code == 3 and read_file("t/north/mixed.cdr.1.rescued") == before_trim
      expect outcome.stdout.contains("t/north/mixed.cdr.1.rescued: a delivery was set aside")
    }
  })
}

test "a damaged journal stops its own folder, and no other" with scenarios {
  with_tree(() => {
    write_file("t/old.cdr", expired)
    write_file("t/.expire/journal", "rubbish")
    write_file("t/.expire/1", recent)
    outcome = run_command(command)
    expect outcome.exit_code == 3 and outcome.stdout.contains("t/.expire/journal (damaged)")
    expect read_file("t/old.cdr") == expired and read_file("t/.expire/1") == recent
    expect read_file("t/north/mixed.cdr") == after_trim
  })
}

test "a file is read again only if it has changed, or the cutoff has reached it" with scenarios {
  with_tree(() => {
    for _ in 0..2 {
      expect run_command(command).exit_code == 0
      scenarios.wait(1m)
    }

    idle = run_command(command).stdout
    expect idle.contains("0 read, 2 unchanged") and idle.contains("3 = 3 kept + 0 removed")

    write_file("t/2001.cdr", recent.replace("2020", "2002"))
    expect run_command(command).stdout.contains("1 read, 1 unchanged")
    expect read_file("t/2001.cdr") is none

    expect run_command("t --before 2020-01-02").stdout.contains("2 = 1 kept + 1 removed")
  })
}

test "a bad command line is refused" with scenarios {
  with_tree(() => {
    (arguments, message) = each(
      ("t", "give one of"),
      ("t --keep-days 1 --keep-months 1", "give one of"),
      ("t --keep-days=-1", "--keep-days"),
      ("t --before 9000-01-01", "later than today"),
      ("t --before 2020-02-30", "--before"),
      ("nowhere --keep-days 1", "no such file or folder"),
    )

    outcome = run_command(arguments)
    expect outcome.exit_code == 2 and outcome.stderr.contains(message)
    expect read_file("t/north/mixed.cdr") == before_trim
  })
}

test "a repeated limit is refused, even with the same value" with scenarios {
  (option, value, other) = each(
    ("--before", "2020-01-01", "2025-01-01"),
    ("--keep-days", "3000", "30"),
    ("--keep-months", "120", "12"),
  )

  again = "{option}{each(" ", "=")}{each(value, other)}"
  with_one_file(before_trim, () => {
    outcome = run_command("t {option} {value} {again}")
    expect outcome.exit_code == 2 and outcome.stdout == "" and read_file("t/a.cdr") == before_trim
    expect outcome.stderr.contains("{option} was given twice")
  })
}

test "an option with no value may be repeated" with scenarios {
  with_one_file(before_trim, () => {
    outcome = run_command("{command} -n --dry-run --delete-companions --delete-companions")
    expect outcome == run_command("{command} -n") and outcome.exit_code == 0
  })
}

test "a file's name can't forge a line of the report" with scenarios {
  with_tree(() => {
    write_file("t/x\nRecords: 0.cdr", expired)
    expect not run_command("{command} -n").stdout.contains("\nRecords: 0")
  })
}
