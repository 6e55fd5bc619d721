// These tests run the real main as various users, beside a sender that has a file open.
import file_details
import io
import server/scenarios { HostProcess, read_file, run_command }
import ./main

const command = "t --before 2020-01-01"
const outdated = "SMS|2019-12-31|1\n"
const retained = "SMS|2020-01-01|2\n"
const late = "SMS|2025-05-05|9\n"

table Target | path: Str     | contents: Str {
  trimmed    | "t/a.cdr"     | "SMS|2019-12-31|1\nSMS|2020-01-01|2\n"
  deleted    | "t/b.cdr"     | "SMS|2019-12-31|1\n"
  inventory  | "t/INVENTORY" | "a.cdr|2|3||\nb.cdr|1|1||\n"
}

table User | id: Int {
  root     | 0
  owner    | 1234
  stranger | 1000
}

// Opens a file, and only then waits for what to append to it.
fn sender() -> u8 {
  [name] = Env.args() else return 2
  file = io.open_to_write("{name}")
  file.add(io.read_stdin())
  0
}

fn Target.start_delivery(self) -> HostProcess {
  process = scenarios.start_command(@path, program: "sender")
  scenarios.wait(1s)
  process
}

fn finish_delivery(process: HostProcess) {
  process.type_text(late)
  process.close_input()
  expect process.wait_for_exit(1m) == 0
}

fn Target.give_to(self, user: User) {
  scenarios.main_host().edit_disk(disk => with Fs, Disk, FileInfo, FileControl = edit disk {
    file_details.set_metadata(io.Folder.open_to_edit("."), @path, user: user.id)
  })
}

fn User.log_in(self) { scenarios.main_host().edit_disk(disk => disk.user = @id) }

fn with_owned_tree(scene: fn()) {
  scenarios.run(main.main, autostart: false, other_programs: _ => sender(), () => {
    for target in Target.all {
      scenarios.write_file(target.path, target.contents)
      target.give_to(:owner)
    }

    scene()
  })
}

test "a stranger's run leaves an old file that a sender has just opened" with scenarios {
  with_owned_tree(() => {
    scenarios.wait(2h)
    delivery = Target.trimmed.start_delivery()
    User.stranger.log_in()
    outcomes = [run_command("{command} -n"), run_command(command)]
    finish_delivery(delivery)
    expect read_file("t/a.cdr") == outdated + retained + late
    for outcome in outcomes {
      expect outcome.exit_code == 3
      expect outcome.stdout.contains(
        "finished:\n  t/a.cdr: can't tell whether it's being written\n"
      )
    }
  })
}
