// These tests run the real main on a disk that's short of room, or that refuses a call.
import server/scenarios { CommandResult, read_file, run_command, write_file }
import ./helpers
import ./main

const command = "t --before 2020-01-01"
const outdated = "SMS|2019-12-31|1\n"
const retained = "SMS|2024-01-01|2\n"

fn with_files(files: [(Text, Text)], scene: fn()) {
  scenarios.run(main.main, autostart: false, () => {
    for (path, contents) in files { write_file(path, contents) }
    scene()
  })
}

fn set_free_bytes(free: Int) {
  scenarios.main_host().edit_disk(disk => disk.free_bytes = free)
}

fn problems_in(outcome: CommandResult) -> List<Text> {
  rest = outcome.stdout.cut_text("\nNot finished:\n").1 else return []
  rest.cut_text("\n\n").0.lines().map(line => "{line.trim()}")
}

test "a file whose trimmed copy doesn't fit is listed under its own name" with scenarios {
  with_files([("t/a.cdr", outdated + retained.repeat(1000))], () => {
    set_free_bytes(5000)
    expect problems_in(run_command(command)) == ["t/a.cdr: the disk is full"]
  })
}

// Three expired records for each day, so that a file's removals take a lot of room in the journal.
fn outdated_days(days: Int) -> Text {
  var text = ""
  for day in 0..days {
    date = helpers.day("2019-01-01").plus_days(day) else panic("that's within the calendar")
    for kind in ["SMS", "VOICE", "DATA"] { text += "{kind}|{date}|1\n" }
  }

  text
}

test "a folder is cleared even if the disk can't hold a journal of all its files" with scenarios {
  set_time_limit(120s)
  year = outdated_days(365)
  with_files(List.filled_by(20, number => ("t/{number}.cdr", year)), () => {
    set_free_bytes(100_000)
    outcome = run_command(command)
    expect outcome.exit_code == 0 and outcome.stdout.contains("0 kept + 21900 removed")
  })
}

test "a trim that needs the room of a later deletion is made by the same run" with scenarios {
  kept = retained.repeat(1000)
  with_files([("t/a.cdr", outdated + kept), ("t/b.cdr", outdated.repeat(1000))], () => {
    set_free_bytes(5000)
    outcome = run_command(command)
    expect outcome.exit_code == 0 and outcome.stdout.contains("Examined: 2 read")
    expect read_file("t/a.cdr") == kept
  })
}

const max_calls = 600

test "whichever call fails, a change that it stops is listed under its own name" with scenarios {
  set_time_limit(300s)
  run_as_written()
  calls = each(0..=max_calls)
  files: List<(Text, Text)> = [
    ("t/a.cdr", outdated + retained),
    ("t/b.cdr", outdated),
    ("t/INVENTORY", "a.cdr|2|3||\nb.cdr|1|1||\n"),
  ]

  with_files(files, () => {
    scenarios.main_host().edit_disk(disk => disk.failing_calls = [calls])
    outcome = run_command(command)
    if calls == max_calls {  // So no call was left out.
      expect scenarios.main_host().edit_disk(disk => disk.failing_calls.size) == 1
    }

    problems = problems_in(outcome)
    expect not problems.any(line => line.cut_text(".expire/").1?.get(0)?.is_digit() == true)
    if not outcome.stdout.contains("Examined: 2 read") { return }
    for path in ["t/a.cdr", "t/b.cdr"] {
      is_changed = ["trim", "delete"].any(verb => outcome.stdout.contains("{verb} {path}: "))
      expect problems.count(line => line.starts_with("{path}: ")) == 1 or is_changed
    }
  })
}
