// These tests run the real main on a disk that's short of room, or that refuses a call.
import server/scenarios { CommandResult, read_file, run_command, write_file }
import ./main

const command = "t --before 2020-01-01"
const outdated = "SMS|2019-12-31|1\n"
const retained = "SMS|2024-01-01|2\n"

fn with_files(files: [(Text, Text)], scene: fn()) {
  scenarios.run(main.main, autostart: false, () => {
    for (path, contents) in files { write_file(path, contents) }
    scene()
  })
}

fn set_free_bytes(free: Int) {
  scenarios.main_host().edit_disk(disk => disk.free_bytes = free)
}

fn problems_in(outcome: CommandResult) -> List<Text> {
  rest = outcome.stdout.cut_text("\nNot finished:\n").1 else return []
  rest.cut_text("\n\n").0.lines().map(line => "{line.trim()}")
}

test "a file whose trimmed copy doesn't fit is listed under its own name" with scenarios {
  with_files([("t/a.cdr", outdated + retained.repeat(1000))], () => {
    set_free_bytes(5000)
    expect problems_in(run_command(command)) == ["t/a.cdr: the disk is full"]
  })
}
