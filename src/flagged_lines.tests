// These tests run the real main on lines that have to be flagged, and check how they're numbered.
import file_details
import server/scenarios { CommandResult, read_file, run_command, write_file }
import ./helpers { command, run_beside, with_one_file }
import ./sample_tree { with_tree }

test "an undated line keeps its file, and is flagged at every run" with scenarios {
  with_tree(() => {
    write_file("t/odd.cdr", concat(["SMS|2001-01-01|1\nSMS|", [0xff], "|2\r\n"]))
    expect run_command("{command} -n").stdout.contains("t/odd.cdr: line 2: unreadable date")
    for _ in 0..3 {
      outcome = run_command(command)
      expect outcome.exit_code == 1
        and outcome.stdout.contains("t/odd.cdr: line 1: unreadable date")
      expect scenarios.read_file_bytes("t/odd.cdr") == concat(["SMS|", [0xff], "|2\r\n"])
      scenarios.wait(1m)
    }
  })
}

test "a date that's followed by something other than a time is unreadable" with scenarios {
  contents = "RENT|2019-12-31 to 2024-01-01|1\nSMS|2019-12-31TEL|2024-02-02|2.50\n"
  with_one_file(contents, () => {
    outcome = run_command(command)
    expect read_file("t/a.cdr") == contents
    expect outcome.exit_code == 1 and outcome.stdout.contains("lines 1-2: unreadable date")
  })
}

test "a record that's joined to an expired one keeps its file" with scenarios {
  contents = "HDR|north\nSMS|2019-12-31|0.10VOICE|2024-02-02|2.50\n"
  stdout = """
    Removed records dated before 2020-01-01
    Files: 1 kept, 0 trimmed, 0 deleted
    Records: 1 = 1 kept + 0 removed

    Flagged:
      t/a.cdr: line 2: unreadable date

    Examined: 1 read, 0 unchanged, 0 not billing files

    """

  with_one_file(contents, () => {
    expect run_command(command) == CommandResult { exit_code: 1, stdout }
    expect read_file("t/a.cdr") == contents
  })
}

test "a record that's joined to a total keeps its file, whatever its alphabet" with scenarios {
  joined = "TOTAL|1.00СМС|2024-02-02|2.50\n"
  with_one_file("SMS|2019-12-31|1\n{joined}", () => {
    outcome = run_command(command)
    expect read_file("t/a.cdr") == joined
    expect outcome.exit_code == 1 and outcome.stdout.contains("t/a.cdr: line 1: unreadable date")
  })
}

test "joined records count as one, with no amount or date, at every run" with scenarios {
  kept = "SMS|2019-12-31|0.10VOICE|2019-12-30T08:00:00|2.50|4477\nSMS|2020-01-01|0.25\n"
  first = """
    Removed records dated before 2020-01-01
    Files: 0 kept, 1 trimmed, 0 deleted
    Records: 3 = 2 kept + 1 removed

    Removed by day and type:
      2019-06-01  DATA  1

    Changes:
      trim t/a.cdr: 1 removed, 2 kept

    Flagged:
      t/a.cdr: line 1: unreadable date

    Examined: 1 read, 0 unchanged, 0 not billing files

    """

  later = """
    Removed records dated before 2020-01-01
    Files: 1 kept, 0 trimmed, 0 deleted
    Records: 2 = 2 kept + 0 removed

    Flagged:
      t/a.cdr: line 1: unreadable date

    Examined: 1 read, 0 unchanged, 0 not billing files

    """

  with_one_file("DATA|2019-06-01|3\n{kept}COUNT|3\nTOTAL|3.25\n", () => {
    write_file("t/INVENTORY", "a.cdr|3|3.25|2019-06-01|2020-01-01\n")
    for stdout in [first, later, later] {
      expect run_command(command) == CommandResult { exit_code: 1, stdout }
      expect read_file("t/a.cdr") == "{kept}COUNT|2\nTOTAL|0.25\n"
      expect read_file("t/INVENTORY") == "a.cdr|2|0.25|2020-01-01|2020-01-01\n"
      scenarios.wait(1m)
    }
  })
}

test "a date in a record's free text doesn't keep it" with scenarios {
  contents = "SMS|2019-12-31|0.10|2020-01-15\nSMS|2019-12-31||2020-01-15\n"
    + "SMS|2019-12-31|free|4477|2020-01-15\nSMS|2019-12-31|free|2020-02-30\n"
  stdout = """
    Removed records dated before 2020-01-01
    Files: 0 kept, 0 trimmed, 1 deleted
    Records: 4 = 0 kept + 4 removed

    Removed by day and type:
      2019-12-31  SMS  4

    Changes:
      delete t/a.cdr: 4 removed

    Examined: 1 read, 0 unchanged, 0 not billing files

    """

  with_one_file(contents, () => {
    expect run_command(command) == CommandResult { stdout }
    expect read_file("t/a.cdr") is none
  })
}

test "a deleted file's flags name its lines as they were" with scenarios {
  stdout = """
    Removed records dated before 2020-01-01
    Files: 0 kept, 0 trimmed, 1 deleted
    Records: 2 = 0 kept + 2 removed

    Removed by day and type:
      2019-12-30  SMS  1
      2019-12-31  SMS  1

    Changes:
      delete t/a.cdr: 2 removed

    Flagged:
      t/a.cdr: line 4: the count was 5, but should have been 2
      t/a.cdr: line 5: the total was 0.90, but should have been 0.20

    Examined: 1 read, 0 unchanged, 0 not billing files

    """

  with_one_file(
    "HDR|north\nSMS|2019-12-30|0.10\nSMS|2019-12-31|0.10\nCOUNT|5\nTOTAL|0.90\n",
    () => {
      expect run_command(command) == CommandResult { exit_code: 1, stdout }
      expect read_file("t/a.cdr") is none
    },
  )
}

test "a deleted and a trimmed file in one run each have their own line numbers" with scenarios {
  stdout = """
    Removed records dated before 2020-01-01
    Files: 0 kept, 1 trimmed, 1 deleted
    Records: 4 = 1 kept + 3 removed

    Removed by day and type:
      2019-12-31  SMS  3

    Changes:
      delete t/a.cdr: 2 removed
      trim t/b.cdr: 1 removed, 1 kept

    Flagged:
      t/a.cdr: line 5: the count was 7, but should have been 1
      t/b.cdr: line 2: the count was 7, but should have been 2

    Examined: 2 read, 0 unchanged, 0 not billing files

    """

  with_one_file("SMS|2019-12-31|1\n\nCOUNT|1\nSMS|2019-12-31|1\nCOUNT|7\n", () => {
    write_file("t/b.cdr", "SMS|2019-12-31|1\nSMS|2020-01-01|1\nCOUNT|7\n")
    expect run_command(command) == CommandResult { exit_code: 1, stdout }
  })
}

test "joined records are flagged even if their file can't be trimmed" with scenarios {
  contents = "SMS|2019-12-31|1\nSMS|2019-12-31|0.10VOICE|2024-02-02|2.50\n"
  with_one_file(contents, () => {
    scenarios.main_host().edit_disk(disk => disk.supports_swaps = false)
    outcome = run_command(command)
    expect outcome.exit_code == 3 and read_file("t/a.cdr") == contents
    expect outcome.stdout.contains("t/a.cdr: line 2: unreadable date")
  })
}

// A line that should be flagged ends in a ! and the start of its flag, wherever a trim moves it.
table Sample | is_kept_record: Bool | text: Str {
  header     | false                | "HDR|north"
  blank      | false                | ""
  outdated   | false                | "SMS|2019-12-31|1"
  count      | false                | "COUNT|-1|!the count was -1"
  total      | false                | "TOTAL|-1|!the total was -1"
  retained   | true                 | "SMS|2020-01-01|1"
  unpriced   | true                 | "SMS|2020-01-01|free|!unreadable amount"
  undated    | true                 | "SMS|soon|1|!unreadable date"
  joined     | true                 | "SMS|2019-12-31|1SMS|2024-02-02|1|!unreadable date"
}

fn file_of(samples: [Sample]) -> Text { samples.map(sample => "{sample.text}\n").join("") }

fn marked_lines(contents: Str) -> List<Text> {
  var marked = List<Text>()
  for at, line in contents.lines() {
    if line.cut('!').1 is some(reason) { marked.push("{at + 1}: {reason}") }
  }

  marked
}

// What the report says of a file, in the same form as `marked_lines`.
fn flagged_lines(stdout: Str, path: Str) -> List<Text> {
  var flagged = List<Text>()
  for line in stdout.lines() {
    if not line.starts_with("  {path}: line") { continue }
    parts = line.split(':').list()
    numbers = parts[1].words().list()[1].split('-').filter_map(digits => digits.to_int())
    reason = parts[2].trim().cut(',').0
    for number in numbers[0]..=numbers[numbers.size - 1] { flagged.push("{number}: {reason}") }
  }

  flagged
}

type Hindrance = nothing | hard_link | no_swaps | full_disk

fn Hindrance.set_up(self) {
  scenarios.main_host().edit_disk(disk => match self {
    :nothing => {}
    :hard_link => with Fs, Disk, FileInfo, FileControl = edit disk {
      file_details.make_hard_link("t/a.cdr", "backup")
    }
    :no_swaps => disk.supports_swaps = false
    :full_disk => disk.free_bytes = 0
  })
}

test "every flag names its line, as the run left it or found it" (
  samples: List<Sample>,
  hindrance: Hindrance,
) with scenarios {
  set_time_limit(120s)
  contents = file_of(samples)
  nothing_to_keep = file_of(samples.filter(sample => not sample.is_kept_record))
  with_one_file(contents, () => {
    write_file("t/b.cdr", nothing_to_keep)
    hindrance.set_up()
    for arguments in ["{command} -n", "{command}"] {
      stdout = run_command(arguments).stdout
      for (path, before) in [("t/a.cdr", contents), ("t/b.cdr", nothing_to_keep)] {
        expect flagged_lines(stdout, path) == marked_lines(read_file(path) else before)
      }
    }
  })
}

test "a file that's left because of a delivery is flagged as it now stands" with scenarios {
  set_time_limit(120s)
  delivered = file_of([:header, :outdated, :joined])
  with_one_file(file_of([:outdated, :joined]), () => {
    outcome = run_beside(() => write_file("t/a.cdr", delivered))
    if outcome.exit_code == 3 {
      expect flagged_lines(outcome.stdout, "t/a.cdr") == marked_lines(delivered)
    }
  })
}
