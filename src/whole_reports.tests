// These tests run the real main on trees that bring several rules together, and compare all that it
// prints.
import server/scenarios { CommandResult, read_file, run_command }
import ./helpers { command, outdated, with_files }

test "a trim corrects each count and total, and keeps each line's ending" with scenarios {
  files: List<(Text, Text)> = [
    (
      "t/A.CDR",
      "HDR|north\r\nSMS|2019-12-31T23:59:59|0.000125\r\n"
        + "VOICE|2020-01-01 00:00:00|-1.5\r\nCOUNT|002\r\nTOTAL|-1.499875|EUR\r\n"
        + "DATA|2018-02-28|3\r\nDATA|2021-06-30|0.125\r\nCOUNT|2\r\nTOTAL|3.125",
    ),
  ]

  first = """
    Removed records dated before 2020-01-01
    Files: 0 kept, 1 trimmed, 0 deleted
    Records: 4 = 2 kept + 2 removed

    Removed by day and type:
      2018-02-28  DATA  1
      2019-12-31  SMS   1

    Changes:
      trim t/A.CDR: 2 removed, 2 kept

    Examined: 1 read, 0 unchanged, 0 not billing files

    """

  later = """
    Dry run: would remove records dated before 2021-01-01
    Files: 0 kept, 1 trimmed, 0 deleted
    Records: 2 = 1 kept + 1 removed

    Removed by day and type:
      2020-01-01  VOICE  1

    Changes:
      trim t/A.CDR: 1 removed, 1 kept

    Examined: 1 read, 0 unchanged, 0 not billing files

    """

  with_files(files, () => {
    expect run_command(command) == CommandResult { stdout: first }
    expect run_command("t --before 2021-01-01 -n") == CommandResult { stdout: later }
    expect read_file("t/A.CDR")
      == "HDR|north\r\nVOICE|2020-01-01 00:00:00|-1.5\r\nCOUNT|1\r\nTOTAL|-1.50|EUR\r\n"
        + "DATA|2021-06-30|0.125\r\nCOUNT|1\r\nTOTAL|0.125"
  })
}

test "unreadable lines are flagged, and files with no records are kept" with scenarios {
  files: List<(Text, Text)> = [
    (
      "t/a.cdr",
      "SMS|2019-02-29|1\nSMS|31/12/2019|1\nRENT|2019-12-31 to 2024-01-01|1\n"
        + "SMS|2020-01-01|free\nCOUNT|9\n",
    ),
    ("t/b.cdr", "HDR|empty\nCOUNT|0\nTOTAL|0.00\n"),
    ("t/c.cdr", ""),
    ("t/d.cdr.gz", "SMS|2019-12-31|1\n"),
  ]

  stdout = """
    Removed records dated before 2020-01-01
    Files: 3 kept, 0 trimmed, 0 deleted
    Records: 4 = 4 kept + 0 removed

    Flagged:
      t/a.cdr: lines 1-3: unreadable date
      t/a.cdr: line 4: unreadable amount
      t/a.cdr: line 5: the count was 9, but should have been 4

    Examined: 3 read, 0 unchanged, 1 not billing files

    """

  with_files(files, () => {
    expect run_command(command) == CommandResult { exit_code: 1, stdout }
  })
}

test "each file's flag about its rows follows those about its lines" with scenarios {
  files: List<(Text, Text)> = [
    ("t/a.cdr", "SMS|2019-12-31|1\nSMS|2024-01-01|2\nCOUNT|3\n"),
    ("t/b.cdr", "SMS|2019-12-31|1\nSMS|2024-01-01|free\n"),
    ("t/c.cdr", "SMS|2019-12-31|1\nTOTAL|5\n"),
    ("t/INVENTORY", "a.cdr|1|1.00||\na.cdr|1|2.00||\nc.cdr|1|1.00||\n"),
  ]

  stdout = """
    Removed records dated before 2020-01-01
    Files: 0 kept, 2 trimmed, 1 deleted
    Records: 5 = 2 kept + 3 removed

    Removed by day and type:
      2019-12-31  SMS  3

    Changes:
      trim t/a.cdr: 1 removed, 1 kept
      trim t/b.cdr: 1 removed, 1 kept
      delete t/c.cdr: 1 removed

    Flagged:
      t/a.cdr: line 2: the count was 3, but should have been 2
      t/a.cdr: several rows in its inventory
      t/b.cdr: line 1: unreadable amount
      t/b.cdr: no row in its inventory
      t/c.cdr: line 2: the total was 5, but should have been 1.00

    Examined: 3 read, 0 unchanged, 0 not billing files

    """

  with_files(files, () => {
    expect run_command(command) == CommandResult { exit_code: 1, stdout }
  })
}

test "an inventory, a companion and a rescued delivery are listed in that order" with scenarios {
  files: List<(Text, Text)> = [
    ("t/a.cdr", "SMS|2019-12-31|1\n"),
    ("t/a.cdr.ok", ""),
    ("t/a.cdr.part", "SMS|2024-01-01|2\n"),
    ("t/a.cdr.1.rescued", "SMS|2024-01-01|2\n"),
    ("t/a.cdr.2.cdr", "SMS|2024-01-01|2\n"),
    ("t/a.cdr.2.cdr.ok", ""),
    ("t/INVENTORY", "a.cdr|1|1.00||a.cdr.2.cdr|1|2.00||\n"),
  ]

  stdout = """
    Removed records dated before 2020-01-01
    Files: 1 kept, 0 trimmed, 1 deleted
    Records: 2 = 1 kept + 1 removed

    Removed by day and type:
      2019-12-31  SMS  1

    Changes:
      delete t/a.cdr: 1 removed
      delete t/a.cdr.ok: companion

    Not finished:
      t/INVENTORY: line 1 may be several rows run together
      t/a.cdr.part: it may hold records
      t/a.cdr.1.rescued: a delivery was set aside, and needs merging

    Examined: 2 read, 0 unchanged, 2 not billing files

    """

  with_files(files, () => {
    expect run_command("{command} --delete-companions") == CommandResult { exit_code: 3, stdout }
  })
}

test "two limits, a cutoff in the future or an empty policy stop the run" with scenarios {
  (arguments, message) = each(
    ("t --keep-days 30 --keep-months 1", "give one of"),
    ("t --before 9000-01-01", "later than today"),
    ("t --before 2020-01-01 --policy p.txt", "empty"),
  )

  with_files([("p.txt", ""), ("t/a.cdr", outdated)], () => {
    outcome = run_command(arguments)
    expect outcome.exit_code == 2 and outcome.stdout == "" and outcome.stderr.contains(message)
    expect read_file("t/a.cdr") == outdated
  })
}
