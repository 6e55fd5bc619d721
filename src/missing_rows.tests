// These tests run the real main on files that their folder's inventory may not list.
import server/scenarios { CommandResult, read_file, run_command }
import ./main

const command = "t --before 2020-01-01"
const mixed = "SMS|2019-12-31|1\nSMS|2020-01-01|2\nCOUNT|2\nTOTAL|3\n"

fn with_files(files: [(Str, [u8])], scene: fn()) {
  scenarios.run(main.main, autostart: false, files: files, scene)
}

test "a trimmed file whose row spells it another way is flagged once" with scenarios {
  rows = "./a.cdr|2|3.00|2019-12-31|2020-01-01\n"
  first = """
    Removed records dated before 2020-01-01
    Files: 0 kept, 1 trimmed, 0 deleted
    Records: 2 = 1 kept + 1 removed

    Removed by day and type:
      2019-12-31  SMS  1

    Changes:
      trim t/a.cdr: 1 removed, 1 kept

    Flagged:
      t/a.cdr: no row in its inventory

    Examined: 1 read, 0 unchanged, 0 not billing files

    """

  second = """
    Removed records dated before 2020-01-01
    Files: 1 kept, 0 trimmed, 0 deleted
    Records: 1 = 1 kept + 0 removed

    Examined: 1 read, 0 unchanged, 0 not billing files

    """

  with_files([("t/a.cdr", mixed), ("t/INVENTORY", rows)], () => {
    expect run_command(command) == CommandResult { exit_code: 1, stdout: first }
    expect run_command(command) == CommandResult { stdout: second }
    expect read_file("t/INVENTORY") == rows
  })
}

test "a dry run flags a changed file with no row, after its other flags" with scenarios {
  stdout = """
    Dry run: would remove records dated before 2020-01-01
    Files: 1 kept, 1 trimmed, 2 deleted
    Records: 5 = 2 kept + 3 removed

    Removed by day and type:
      2019-12-30  VOICE  1
      2019-12-31  SMS    2

    Changes:
      trim t/a.cdr: 1 removed, 1 kept
      delete t/b.cdr: 1 removed
      delete t/sub/d.cdr: 1 removed

    Flagged:
      t/b.cdr: line 2: the count was 2, but should have been 1
      t/b.cdr: no row in its inventory

    Examined: 4 read, 0 unchanged, 0 not billing files

    """

  with_files(
    [
      ("t/a.cdr", mixed),
      ("t/b.cdr", "VOICE|2019-12-30|5\nCOUNT|2\n"),
      ("t/c.cdr", "SMS|2021-01-01|1\n"),
      ("t/sub/d.cdr", "SMS|2019-12-31|1\n"),
      ("t/INVENTORY", "a.cdr|2|3.00|2019-12-31|2020-01-01\nB.CDR|1|5.00|2019-12-30|2019-12-30\n"),
    ],
    () => {
      expect run_command("{command} --dry-run") == CommandResult { exit_code: 1, stdout }
    },
  )
}
