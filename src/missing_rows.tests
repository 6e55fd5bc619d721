// These tests run the real main on files that their folder's inventory may not list.
import server/scenarios { CommandResult, read_file, run_command, write_file }
import ./helpers { command, flags_in, mixed, run_with_meddling, with_files }

test "a trimmed file whose row spells it another way is flagged once" with scenarios {
  rows = "./a.cdr|2|3.00|2019-12-31|2020-01-01\n"
  first = """
    Removed records dated before 2020-01-01
    Files: 0 kept, 1 trimmed, 0 deleted
    Records: 2 = 1 kept + 1 removed

    Removed by day and type:
      2019-12-31  SMS  1

    Changes:
      trim t/a.cdr: 1 removed, 1 kept

    Flagged:
      t/a.cdr: no row in its inventory

    Examined: 1 read, 0 unchanged, 0 not billing files

    """

  second = """
    Removed records dated before 2020-01-01
    Files: 1 kept, 0 trimmed, 0 deleted
    Records: 1 = 1 kept + 0 removed

    Examined: 1 read, 0 unchanged, 0 not billing files

    """

  with_files([("t/a.cdr", mixed), ("t/INVENTORY", rows)], () => {
    expect run_command(command) == CommandResult { exit_code: 1, stdout: first }
    expect run_command(command) == CommandResult { stdout: second }
    expect read_file("t/INVENTORY") == rows
  })
}

test "a dry run flags a changed file with no row, after its other flags" with scenarios {
  stdout = """
    Dry run: would remove records dated before 2020-01-01
    Files: 1 kept, 1 trimmed, 2 deleted
    Records: 5 = 2 kept + 3 removed

    Removed by day and type:
      2019-12-30  VOICE  1
      2019-12-31  SMS    2

    Changes:
      trim t/a.cdr: 1 removed, 1 kept
      delete t/b.cdr: 1 removed
      delete t/sub/d.cdr: 1 removed

    Flagged:
      t/b.cdr: line 2: the count was 2, but should have been 1
      t/b.cdr: no row in its inventory

    Examined: 4 read, 0 unchanged, 0 not billing files

    """

  with_files(
    [
      ("t/a.cdr", mixed),
      ("t/b.cdr", "VOICE|2019-12-30|5\nCOUNT|2\n"),
      ("t/c.cdr", "SMS|2021-01-01|1\n"),
      ("t/sub/d.cdr", "SMS|2019-12-31|1\n"),
      ("t/INVENTORY", "a.cdr|2|3.00|2019-12-31|2020-01-01\nB.CDR|1|5.00|2019-12-30|2019-12-30\n"),
    ],
    () => {
      expect run_command("{command} --dry-run") == CommandResult { exit_code: 1, stdout }
    },
  )
}

// A line of an inventory, with a * for the file's name.
table Spelling | is_exact: Bool | line: Str {
  plain        | true           | "*|9|9||\n"
  alone        | true           | "*\r\n"
  dotted       | false          | "./*|9|9||\n"
  padded       | false          | "* |9|9||\n"
  marked       | false          | "\n\u{feff}*|9|9||\n"
  longer       | false          | "*.gz|9|9||\n"
  mentioned    | false          | "z.cdr|9|9|||*\n"
}

table Fate | contents: Str {
  kept     | "COUNT|1\nSMS|2020-01-01|2\n"
  trimmed  | "COUNT|1\nSMS|2020-01-01|2\nSMS|2019-12-31|1\n"
  deleted  | "COUNT|1\nSMS|2019-12-31|1\n"
}

const wrong_count = "line 1: the count was 1, but should have been 0"

test "each changed file has its only row corrected or dropped, or else is flagged" (
  rows: List<(Fate, Spelling)>,
  has_byte_order_mark: Bool,
) with scenarios {
  set_time_limit(120s)
  var before = if has_byte_order_mark { "\u{feff}" } else { "" }
  var after = copy before, counts = Map<Fate, Int>()
  for fate in Fate.all {
    counts[fate] = rows.count(row => row.0 == fate and row.1.is_exact)
  }

  for (fate, spelling) in rows {
    line = spelling.line.replace("*", "{fate.name}.cdr")
    before += line
    if fate is :kept or not spelling.is_exact or counts[fate] > 1 {
      after += line
    } else if fate is :trimmed {
      after += "trimmed.cdr|1|2.00|2020-01-01|2020-01-01"
      after += if spelling is :alone { "\r\n" } else { "\n" }
    }
  }

  with_files([("t/INVENTORY", before)], () => {
    for fate in Fate.all { write_file("t/{fate.name}.cdr", fate.contents) }
    for outcome in [run_command("{command} -n"), run_command(command)] {
      for fate in Fate.all {
        path = "t/{fate.name}.cdr"
        var flags: List<Text> = ["{path}: {wrong_count}"]
        if fate is not :kept and counts[fate] != 1 {
          number = if counts[fate] == 0 { "no row" } else { "several rows" }
          flags.push("{path}: {number} in its inventory")
        }

        expect flags_in(outcome).filter(flag => flag.starts_with(path)) == flags
        expect outcome.stdout.contains(flags.join("\n  "))
      }
    }

    expect read_file("t/INVENTORY") == after
  })
}

test "a file with a bar in its name can have no row" with scenarios {
  with_files([("t/a|b.cdr", mixed), ("t/INVENTORY", "a|b.cdr|2|3\n")], () => {
    expect flags_in(run_command(command)) == ["t/a|b.cdr: no row in its inventory"]
  })
}

test "a row that's respelled during a run is flagged, unless it had been corrected" with scenarios {
  set_time_limit(300s)
  run_as_written()
  rows = "a.cdr|9|9||\nb.cdr|9|9||\n"
  with_files([("t/INVENTORY", rows)], () => {
    for name in ["a", "b"] { write_file("t/{name}.cdr", Fate.trimmed.contents) }
    (outcome, was_stale) = run_with_meddling(command, max_operations: 300, () => {
      now = read_file("t/INVENTORY") else ""
      write_file("t/INVENTORY", "./{now}")
      now == rows
    })

    if outcome.stdout.contains("Not finished:\n  t/INVENTORY: ") {
      expect outcome.exit_code == 3 and was_stale == true
      return
    }

    var flags: List<Text> = ["t/a.cdr: {wrong_count}", "t/b.cdr: {wrong_count}"]
    if was_stale == true { flags.insert(1, "t/a.cdr: no row in its inventory") }
    expect flags_in(outcome) == flags and read_file("t/.expire/journal") is none
  })
}
