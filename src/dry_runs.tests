// These tests compare what a dry run foresees with what the real run then can't finish.
import server/scenarios { CommandResult, run_command }
import ./main

const command = "t --before 2020-01-01"
const mixed = "SMS|2019-12-31|1\nSMS|2020-01-01|2\nCOUNT|2\nTOTAL|3\n"
const other_row = "b.cdr|1|1.00|2021-01-01|2021-01-01\n"

fn with_files(files: [(Str, [u8])], scene: fn()) {
  scenarios.run(main.main, autostart: false, files: files, scene)
}

const one_trimmed = """
  records dated before 2020-01-01
  Files: 0 kept, 1 trimmed, 0 deleted
  Records: 2 = 1 kept + 1 removed

  Removed by day and type:
    2019-12-31  SMS  1

  Changes:
    trim t/a.cdr: 1 removed, 1 kept

  """

const one_kept = """
  records dated before 2020-01-01
  Files: 1 kept, 0 trimmed, 0 deleted
  Records: 1 = 1 kept + 0 removed

  """

const one_read = "\nExamined: 1 read, 0 unchanged, 0 not billing files\n"

fn unfinished(findings: Str, problem: Str) -> CommandResult {
  CommandResult { exit_code: 3, stdout: "{findings}\nNot finished:\n  {problem}\n{one_read}" }
}

test "a dry run reports joined rows, before a real run and after it" with scenarios {
  rows = "a.cdr|2|3.00|2019-12-31|2020-01-01{other_row}"
  problem = "t/INVENTORY: line 1 may be several rows run together"
  with_files([("t/a.cdr", mixed), ("t/INVENTORY", rows)], () => {
    expect run_command("{command} -n") == unfinished("Dry run: would remove {one_trimmed}", problem)
    expect run_command(command) == unfinished("Removed {one_trimmed}", problem)
    expect run_command("{command} -n") == unfinished("Dry run: would remove {one_kept}", problem)
  })
}

test "a dry run ignores the joined rows of files that don't change" with scenarios {
  rows = "a.cdr|1|2.00|2020-01-01|2020-01-01{other_row}"
  with_files([("t/a.cdr", "SMS|2020-01-01|2\n"), ("t/INVENTORY", rows)], () => {
    expect run_command("{command} -n")
      == CommandResult { stdout: "Dry run: would remove {one_kept}{one_read}" }
  })
}

test "a dry run skips a folder with a damaged journal" with scenarios {
  problem = "t/sub/.expire/journal (damaged): the system reported an error"
  with_files([("t/a.cdr", mixed), ("t/sub/b.cdr", mixed)], () => {
    scenarios.write_file("t/sub/.expire/journal", "junk\n")
    expect run_command("{command} -n") == unfinished("Dry run: would remove {one_trimmed}", problem)
  })
}
