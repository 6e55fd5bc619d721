// These tests run the real main with --delete-companions, on a simulated machine.
import server/scenarios { CommandResult, read_file, run_command, write_file }
import ./main

const command = "t --before 2020-01-01 --delete-companions"

fn with_files(files: [(Text, Text)], scene: fn()) {
  scenarios.run(main.main, autostart: false, () => {
    for (path, contents) in files { write_file(path, contents) }
    scene()
  })
}

fn files_left() -> List<Text> {
  paths = scenarios.main_host().edit_disk(disk => disk.files.keys())
  paths.filter(path => path.starts_with("t/") and not path.ends_with("/.expire/index")).sorted()
}

test "a deleted file's companions go with it, and a trimmed file's stay" with scenarios {
  files: List<(Text, Text)> = [
    ("t/a.cdr", "SMS|2019-12-30|0.10\nSMS|2019-12-31|0.10\nCOUNT|2\nTOTAL|0.20\n"),
    ("t/a.cdr.md5", "dec9d9c12649ac3e0803fdfd3785b8eb  a.cdr\n"),
    ("t/a.cdr.ok", ""),
    ("t/b.cdr", "SMS|2019-12-31|0.10\nSMS|2020-01-01|0.20\nCOUNT|2\nTOTAL|0.30\n"),
    ("t/b.cdr.ok", ""),
  ]

  findings = """
    records dated before 2020-01-01
    Files: 0 kept, 1 trimmed, 1 deleted
    Records: 4 = 1 kept + 3 removed

    Removed by day and type:
      2019-12-30  SMS  1
      2019-12-31  SMS  2

    Changes:
      delete t/a.cdr: 2 removed
      delete t/a.cdr.md5: companion
      delete t/a.cdr.ok: companion
      trim t/b.cdr: 1 removed, 1 kept

    Examined: 2 read, 0 unchanged, 1 not billing files

    """

  later = """
    Removed records dated before 2020-01-01
    Files: 1 kept, 0 trimmed, 0 deleted
    Records: 1 = 1 kept + 0 removed

    Examined: 1 read, 0 unchanged, 1 not billing files

    """

  with_files(files, () => {
    expect run_command("{command} --dry-run")
      == CommandResult { stdout: "Dry run: would remove {findings}" }
    expect run_command(command) == CommandResult { stdout: "Removed {findings}" }
    expect run_command("t --before 2020-01-01") == CommandResult { stdout: later }
    expect files_left() == ["t/b.cdr", "t/b.cdr.ok"]
  })
}

test "companions stay without the option, and once their billing file is gone" with scenarios {
  files: List<(Text, Text)> = [
    ("t/a.cdr", "SMS|2019-12-31|0.10\n"),
    ("t/a.cdr.md5", "151c06b17b048fa7d5421b8dad95bfad  a.cdr\n"),
  ]

  first = """
    Removed records dated before 2020-01-01
    Files: 0 kept, 0 trimmed, 1 deleted
    Records: 1 = 0 kept + 1 removed

    Removed by day and type:
      2019-12-31  SMS  1

    Changes:
      delete t/a.cdr: 1 removed

    Examined: 1 read, 0 unchanged, 1 not billing files

    """

  later = """
    Removed records dated before 2020-01-01
    Files: 0 kept, 0 trimmed, 0 deleted
    Records: 0 = 0 kept + 0 removed

    Examined: 0 read, 0 unchanged, 1 not billing files

    """

  with_files(files, () => {
    expect run_command("t --before 2020-01-01") == CommandResult { stdout: first }
    expect run_command(command) == CommandResult { stdout: later }
    expect files_left() == ["t/a.cdr.md5"]
  })
}

test "a companion's name and folder match its billing file's exactly" with scenarios {
  files: List<(Text, Text)> = [
    ("t/a.cdr", "SMS|2019-12-31|0.10\n"),
    ("t/a.cdr.md5.sig", "ok\n"),
    ("t/a.cdr.OK", "ok\n"),
    ("t/a.cdr.", "ok\n"),
    ("t/a.cdr_ok", "ok\n"),
    ("t/a.ok", "ok\n"),
    ("t/A.CDR.ok", "ok\n"),
    ("t/ba.cdr.ok", "ok\n"),
    ("t/sub/a.cdr.ok", "ok\n"),
    ("t/a.cdr.d/note.txt", "ok\n"),
  ]

  stdout = """
    Removed records dated before 2020-01-01
    Files: 0 kept, 0 trimmed, 1 deleted
    Records: 1 = 0 kept + 1 removed

    Removed by day and type:
      2019-12-31  SMS  1

    Changes:
      delete t/a.cdr: 1 removed
      delete t/a.cdr.OK: companion
      delete t/a.cdr.md5.sig: companion

    Examined: 1 read, 0 unchanged, 7 not billing files

    """

  with_files(files, () => {
    expect run_command(command) == CommandResult { stdout }
    expect files_left() == [
      "t/A.CDR.ok", "t/a.cdr.", "t/a.cdr.d/note.txt", "t/a.cdr_ok", "t/a.ok", "t/ba.cdr.ok",
      "t/sub/a.cdr.ok",
    ]
  })
}

test "a file that a policy keeps also keeps its companions" with scenarios {
  files: List<(Text, Text)> = [
    ("p", "KEEP|VOICE|from 2015-01-01\n"),
    ("t/a.cdr", "VOICE|2019-12-31|2.50\n"),
    ("t/a.cdr.ok", ""),
    ("t/sub/a.cdr", "SMS|2019-12-31|0.10\n"),
    ("t/sub/a.cdr.ok", ""),
  ]

  stdout = """
    Removed records dated before 2020-01-01, except as p says
    Files: 1 kept, 0 trimmed, 1 deleted
    Records: 2 = 1 kept + 1 removed

    Removed by day and type:
      2019-12-31  SMS  1

    Changes:
      delete t/sub/a.cdr: 1 removed
      delete t/sub/a.cdr.ok: companion

    Cutoffs by type:
      VOICE: 2015-01-01

    Examined: 2 read, 0 unchanged, 1 not billing files

    """

  with_files(files, () => {
    expect run_command("{command} --policy p") == CommandResult { stdout }
    expect files_left() == ["t/a.cdr", "t/a.cdr.ok"]
  })
}

test "a companion needs no inventory row, and keeps any that it has" with scenarios {
  files: List<(Text, Text)> = [
    ("t/a.cdr", "SMS|2019-12-31|0.10\n"),
    ("t/a.cdr.md5", "151c06b17b048fa7d5421b8dad95bfad  a.cdr\n"),
    ("t/a.cdr.ok", ""),
    ("t/INVENTORY", "a.cdr|1|0.10|2019-12-31|2019-12-31\na.cdr.ok|0|0.00||\n"),
  ]

  stdout = """
    Removed records dated before 2020-01-01
    Files: 0 kept, 0 trimmed, 1 deleted
    Records: 1 = 0 kept + 1 removed

    Removed by day and type:
      2019-12-31  SMS  1

    Changes:
      delete t/a.cdr: 1 removed
      delete t/a.cdr.md5: companion
      delete t/a.cdr.ok: companion

    Examined: 1 read, 0 unchanged, 0 not billing files

    """

  with_files(files, () => {
    expect run_command(command) == CommandResult { stdout }
    expect files_left() == ["t/INVENTORY"]
    expect read_file("t/INVENTORY") == "a.cdr.ok|0|0.00||\n"
  })
}
