// These tests run the real main with --policy, on a simulated machine.
import file_details
import time
import server/scenarios { CommandResult, read_file, run_command, write_file }
import ./helpers { command, with_files }

const policy_command = "{command} --policy p.txt"

test "each type expires at its own cutoff" with scenarios {
  files: List<(Text, Text)> = [
    (
      "p.txt",
      "# Schedule\nKEEP|VOICE|from 2015-01-01\n\nKEEP|DATA|from 2021-01-01\n"
        + "KEEP|FAX|from 2010-01-01\n",
    ),
    (
      "t/a.cdr",
      "VOICE|2014-12-31|1\nVOICE|2015-01-01|2\nDATA|2020-12-31|4\nDATA|2021-01-01|8\n"
        + "SMS|2019-12-31|16\nSMS|2020-01-01|32\nvoice|2019-12-31|64\nCOUNT|7\n"
        + "TOTAL|127\n",
    ),
    ("t/b.cdr", "DATA|2020-12-31|1\n"),
    ("t/c.cdr", "VOICE|2016-06-01|1\n"),
  ]

  stdout = """
    Removed records dated before 2020-01-01, except as p.txt says
    Files: 1 kept, 1 trimmed, 1 deleted
    Records: 9 = 4 kept + 5 removed

    Removed by day and type:
      2014-12-31  VOICE  1
      2019-12-31  SMS    1
      2019-12-31  voice  1
      2020-12-31  DATA   2

    Changes:
      trim t/a.cdr: 4 removed, 3 kept
      delete t/b.cdr: 1 removed

    Cutoffs by type:
      DATA: 2021-01-01
      FAX: 2010-01-01
      VOICE: 2015-01-01

    Examined: 3 read, 0 unchanged, 0 not billing files

    """

  with_files(files, () => {
    expect run_command(policy_command) == CommandResult { stdout }
    expect read_file("t/a.cdr")
      == "VOICE|2015-01-01|2\nDATA|2021-01-01|8\nSMS|2020-01-01|32\nCOUNT|3\nTOTAL|42.00\n"
    expect read_file("t/b.cdr") is none and read_file("t/c.cdr") == "VOICE|2016-06-01|1\n"
  })
}

test "held records count as kept, until their hold is lifted" with scenarios {
  files: List<(Text, Text)> = [
    ("p.txt", "HOLD|case-17|4477|2019-03-01|2019-03-31\n"),
    ("lifted.txt", "# case-17 is closed\n"),
    (
      "t/a.cdr",
      "SMS|2019-02-28|1|4477\nSMS|2019-03-01|2|4477\n"
        + "VOICE|2019-03-31T23:59:59|4|5500|4477\nSMS|2019-04-01|8|4477\n"
        + "SMS|2019-03-15|16|44770\nSMS|2019-03-15|4477\nCOUNT|6\nTOTAL|4508\n",
    ),
    ("t/INVENTORY", "a.cdr|6|4508.00|2019-02-28|2019-04-01\n"),
  ]

  first = """
    Removed records dated before 2020-01-01, except as p.txt says
    Files: 0 kept, 1 trimmed, 0 deleted
    Records: 6 = 2 kept + 4 removed

    Removed by day and type:
      2019-02-28  SMS  1
      2019-03-15  SMS  2
      2019-04-01  SMS  1

    Changes:
      trim t/a.cdr: 4 removed, 2 kept

    Held past their cutoff: 2
      case-17: 2

    Examined: 1 read, 0 unchanged, 0 not billing files

    """

  second = """
    Dry run: would remove records dated before 2020-01-01, except as p.txt says
    Files: 1 kept, 0 trimmed, 0 deleted
    Records: 2 = 2 kept + 0 removed

    Held past their cutoff: 2
      case-17: 2

    Examined: 1 read, 0 unchanged, 0 not billing files

    """

  lifted = """
    Removed records dated before 2020-01-01, except as lifted.txt says
    Files: 0 kept, 0 trimmed, 1 deleted
    Records: 2 = 0 kept + 2 removed

    Removed by day and type:
      2019-03-01  SMS    1
      2019-03-31  VOICE  1

    Changes:
      delete t/a.cdr: 2 removed

    Examined: 1 read, 0 unchanged, 0 not billing files

    """

  with_files(files, () => {
    expect run_command(policy_command) == CommandResult { stdout: first }
    expect read_file("t/a.cdr")
      == "SMS|2019-03-01|2|4477\nVOICE|2019-03-31T23:59:59|4|5500|4477\nCOUNT|2\nTOTAL|6.00\n"
    expect read_file("t/INVENTORY") == "a.cdr|2|6.00|2019-03-01|2019-03-31\n"
    expect run_command("{policy_command} --dry-run") == CommandResult { stdout: second }
    expect run_command("t --before 2020-01-01 --policy lifted.txt")
      == CommandResult { stdout: lifted }
    expect read_file("t/a.cdr") is none and read_file("t/INVENTORY") == ""
  })
}

test "a held record counts once in all, and once under each name" with scenarios {
  files: List<(Text, Text)> = [
    (
      "p.txt",
      "HOLD|case-18|9999||\nHOLD|case-17|4477||\nHOLD|case-17|5500||2019-12-31\n"
        + "HOLD|audit|*|2019-06-01|2019-06-30\nKEEP|DATA|from 2021-01-01\n",
    ),
    (
      "t/a.cdr",
      "SMS|2019-06-01|1|4477|5500\nSMS|2019-06-30|1\nDATA|2020-06-01|1|4477\n"
        + "DATA|2020-06-01|1|5500\nSMS|2020-06-01|1|4477\n",
    ),
  ]

  stdout = """
    Dry run: would remove records dated before 2020-01-01, except as p.txt says
    Files: 0 kept, 1 trimmed, 0 deleted
    Records: 5 = 4 kept + 1 removed

    Removed by day and type:
      2020-06-01  DATA  1

    Changes:
      trim t/a.cdr: 1 removed, 4 kept

    Cutoffs by type:
      DATA: 2021-01-01

    Held past their cutoff: 3
      audit: 2
      case-17: 2
      case-18: 0

    Examined: 1 read, 0 unchanged, 0 not billing files

    """

  with_files(files, () => {
    expect run_command("{policy_command} --dry-run") == CommandResult { stdout }
  })
}

test "padding is ignored, and a held record is flagged like any that's kept" with scenarios {
  files: List<(Text, Text)> = [
    (
      "rules/p.txt",
      "\u{feff}KEEP | VOICE | from 2015-01-01\r\n" + "HOLD|Smith v Jones|\t4477 |2019-01-01| ",
    ),
    (
      "t/a.cdr",
      "SMS|2018-12-31|1|4477\r\nSMS|2019-05-01|free|4477\r\nVOICE |2016-01-01|1\r\n"
        + "SMS|2019-02-30|1|4477\r\nSMS|2019-05-01|1|  4477  |x\r\n",
    ),
  ]

  stdout = """
    Removed records dated before 2020-01-01, except as rules/p.txt says
    Files: 0 kept, 1 trimmed, 0 deleted
    Records: 5 = 4 kept + 1 removed

    Removed by day and type:
      2018-12-31  SMS  1

    Changes:
      trim t/a.cdr: 1 removed, 4 kept

    Flagged:
      t/a.cdr: line 1: unreadable amount
      t/a.cdr: line 3: unreadable date

    Cutoffs by type:
      VOICE: 2015-01-01

    Held past their cutoff: 2
      Smith v Jones: 2

    Examined: 1 read, 0 unchanged, 0 not billing files

    """

  with_files(files, () => {
    expect run_command("t --before 2020-01-01 --policy rules/p.txt")
      == CommandResult { exit_code: 1, stdout }
  })
}

test "a refused policy changes nothing" with scenarios {
  (arguments, message) = each(
    ("repeated.txt", "line 3: this type already has a KEEP line"),
    ("reversed.txt", "line 2: the first day is after the last"),
    ("future.txt", "line 1: the cutoff is later than today"),
    ("empty.txt", "is empty"),
    ("missing.txt", "couldn't read the policy"),
    ("t", "couldn't read the policy"),
    ("p.txt --policy p.txt", "--policy was given twice"),
    ("p.txt -n --policy=p.txt", "--policy was given twice"),
  )

  records = "SMS|2019-12-31|1\nSMS|2019-06-01|1|4477\n"
  files: List<(Text, Text)> = [
    ("repeated.txt", "KEEP|DATA|90 days\n# The next line repeats a type.\nKEEP|DATA|84 months\n"),
    ("reversed.txt", "KEEP|VOICE|84 months\nHOLD|case-17|4477|2019-12-31|2019-01-01\n"),
    ("future.txt", "KEEP|SMS|from 9000-01-01\n"),
    ("empty.txt", ""),
    ("p.txt", "# nothing\n"),
    ("t/a.cdr", records),
  ]

  with_files(files, () => {
    outcome = run_command("t --before 2020-01-01 --policy {arguments}")
    expect outcome.exit_code == 2 and outcome.stdout == "" and outcome.stderr.contains(message)
    expect read_file("t/a.cdr") == records
  })
}

test "a period counts back from today, and a file is skipped until its day comes" with scenarios {
  with_files([("p.txt", "KEEP|DATA|2 days\nKEEP|VOICE|1200 months\n")], () => {
    old_call = "VOICE|2001-01-01|1\n"
    write_file("t/a.cdr", "{old_call}DATA|{time.date(Clock.now())}|1\n")
    scenarios.wait(5s)
    for expected in ["1 read, 0 unchanged", "0 read", "0 read", "1 kept + 1 removed"] {
      expect run_command("t --keep-days 30 --policy p.txt").stdout.contains(expected)
      scenarios.wait(24h)
    }

    expect read_file("t/a.cdr") == old_call
  })
}

test "the numbers held leave out a file that couldn't be changed" with scenarios {
  held = "SMS|2019-01-01|1|4477\n"
  files: List<(Text, Text)> = [
    ("p.txt", "HOLD|a|4477||\n"),
    ("t/a.cdr", "{held}SMS|2019-01-01|1\n"),
    ("t/b.cdr", held),
  ]
  has_link = each(true, false)
  with_files(files, () => {
    scenarios.main_host().edit_disk(disk => with Fs, Disk, FileInfo, FileControl = edit disk {
      file_details.make_hard_link("t/b.cdr", "b.bak")  // This one needs no change.
      if has_link { file_details.make_hard_link("t/a.cdr", "a.bak") }
      Fs.supports_swaps = has_link
    })

    outcome = run_command(policy_command)
    expect outcome.exit_code == 3 and outcome.stdout.contains("Records: 1 = 1 kept + 0 removed")
    (_, some(rest)) = outcome.stdout.cut_text("Not finished:\n  t/a.cdr: ") else panic("finished")
    expect rest.lines()[1..5].join("\n") == "\nHeld past their cutoff: 1\n  a: 1\n"
  })
}

test "types and names are listed in byte order, and can't forge a line" with scenarios {
  with_files([("t/a.cdr", "SMS|2019-01-01|1|7\n")], () => {
    var text = List<u8>()
    for name in [
      concat([[0xe9]]),
      concat(["é"]),
      concat(["a\u{1b}"]),
      concat(["a"]),
      concat(["B"]),
    ] {
      text.append(concat(["KEEP|", name, "|from 2015-01-01\nHOLD|", name, "|7||\n"]))
    }

    write_file("p\u{1b}.txt", text)
    stdout = run_command("t --before 2020-01-01 --policy p\u{1b}.txt").stdout
    shown = ["B", "a", "a\u{fffd}", "é", `\xe9`]
    expect stdout.contains("except as p\u{fffd}.txt says\n")
    expect stdout.contains(shown.map(name => "  {name}: 2015-01-01\n").join(""))
    expect stdout.contains(shown.map(name => "  {name}: 1\n").join(""))
  })
}
