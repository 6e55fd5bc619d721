// These tests run the real main as various users, on others' files and on those that a sender has
// open.
import file_details
import io
import unix { FakeProcess, Process }
import server/scenarios { HostProcess, read_file, run_command }
import ./helpers { command, outdated, retained, with_files }
import ./sample_tree { after_trim, before_trim, new_inventory, old_inventory, with_tree }

with Process = FakeProcess.new()

const late = "SMS|2025-05-05|9\n"

table Target | path: Str     | contents: Str {
  trimmed    | "t/a.cdr"     | "SMS|2019-12-31|1\nSMS|2020-01-01|2\n"
  deleted    | "t/b.cdr"     | "SMS|2019-12-31|1\n"
  inventory  | "t/INVENTORY" | "a.cdr|2|3||\nb.cdr|1|1||\n"
}

table User | id: Int {
  root     | 0
  owner    | 1234
  stranger | 1000
}

// Opens a file, and only then waits for what to append to it.
fn sender() -> u8 {
  [name] = Env.args() else return 2
  file = io.open_to_write("{name}")
  file.add(io.read_stdin())
  0
}

fn start_delivery(path: Str) -> HostProcess {
  process = scenarios.start_command(path, program: "sender")
  scenarios.wait(1s)
  process
}

fn finish_delivery(process: HostProcess) {
  process.type_text(late)
  process.close_input()
  expect process.wait_for_exit(1m) == 0
}

fn Target.give_to(self, user: User) {
  scenarios.main_host().edit_disk(disk => with Fs, Disk, FileInfo, FileControl = edit disk {
    file_details.set_metadata(io.Folder.open_to_edit("."), @path, user: user.id)
  })
}

fn User.log_in(self) {
  scenarios.main_host().edit_disk(disk => disk.user = @id)
  Process.own_user = @id
}

fn with_owned_tree(scene: fn()) {
  with_files(
    Target.all.map(target => (target.path, target.contents)),
    _ => sender(),
    () => {
      for target in Target.all { target.give_to(:owner) }
      scene()
    },
  )
}

test "a stranger's run leaves an old file that a sender has just opened" with scenarios {
  with_owned_tree(() => {
    scenarios.wait(2h)
    delivery = start_delivery("t/a.cdr")
    User.stranger.log_in()
    outcomes = [run_command("{command} -n"), run_command(command)]
    finish_delivery(delivery)
    expect read_file("t/a.cdr") == outdated + retained + late
    for outcome in outcomes {
      expect outcome.exit_code == 3
      expect outcome.stdout.contains(
        "finished:\n  t/a.cdr: can't tell whether it's being written\n"
      )
    }
  })
}

test "whoever runs it, a file is changed only if Linux says that nobody is writing it"
    with scenarios {
  set_time_limit(120s)
  (target, user, owner) = (each(Target.all), each(User.all), each(User.owner, :stranger))
  is_open = each(false, true)
  can_tell = user is :root or user == owner
  reason = if can_tell {
    "it may still be being written"
  } else {
    "can't tell whether it's being written"
  }

  with_owned_tree(() => {
    for other in Target.all {
      other.give_to(if other == target { owner } else { user })
    }

    scenarios.wait(each(0s, 2h, 10_000h))
    delivery: HostProcess? = if is_open { start_delivery(target.path) } else { none }
    user.log_in()
    outcomes = [run_command("{command} -n"), run_command(command)]
    if delivery is some(process) { finish_delivery(process) }
    if can_tell and not is_open {
      expect outcomes.all(outcome => outcome.exit_code == 0)
      expect read_file("t/a.cdr") == retained and read_file("t/b.cdr") is none
      expect read_file("t/INVENTORY") == "a.cdr|1|2.00|2020-01-01|2020-01-01\n"
      return
    }

    expect read_file(target.path) == "{target.contents}{if is_open { late } else { "" }}"
    for outcome in outcomes {
      expect outcome.exit_code == 3
      expect outcome.stdout.contains("Not finished:\n  {target.path}: {reason}\n\n")
    }
  })
}

test "whoever follows an interrupted run, a delivery to the old file survives" with scenarios {
  set_time_limit(120s)
  (target, spare): (Target, Str) = each((:trimmed, "t/.expire/1"), (:deleted, "t/.expire/2"))
  user = each(User.all)
  with_owned_tree(() => {
    // Each try gets one sync further, until the first to fail is the one after the changes.
    var syncs = 0
    while read_file(target.path) == target.contents {
      scenarios.main_host().edit_disk(disk => disk.syncs_before_failure = syncs)
      expect run_command(command).exit_code == 3
      syncs += 1
    }

    scenarios.main_host().edit_disk(disk => disk.syncs_before_failure = none)
    delivery = start_delivery(spare)  // It's as if the sender had opened it just before it moved.
    user.log_in()
    outcome = run_command(command)
    finish_delivery(delivery)
    User.owner.log_in()
    expect run_command(command).exit_code == 0
    expect read_file(target.path) == target.contents.trim_prefix(outdated) + late
    expect outcome.exit_code == 3
    expect outcome.stdout.contains("t/a.cdr: can't tell") == (user is :stranger)
  })
}

test "another user's inventory holds nothing up if it has no row to change" with scenarios {
  with_owned_tree(() => {
    scenarios.write_file("t/INVENTORY", "c.cdr|1|1||\n")
    Target.inventory.give_to(:stranger)
    User.owner.log_in()
    for outcome in [run_command("{command} -n"), run_command(command)] {
      expect outcome.exit_code == 1 and outcome.stdout.count("no row in its inventory") == 2
    }
  })
}

test "a stranger's run counts and indexes files with nothing to remove" with scenarios {
  with_owned_tree(() => {
    User.stranger.log_in()
    for (pause, files_read) in [(59m, 2), (2m, 2), (0s, 0)] {
      scenarios.wait(pause)
      outcome = run_command("t --before 2019-01-01")
      expect outcome.exit_code == 0 and outcome.stdout.contains("3 = 3 kept + 0 removed")
      expect outcome.stdout.contains("Examined: {files_read} read")
    }
  })
}

data Access { user: Int, group: Int, mode: Int }

// Has this user try to rewrite a billing file or an inventory that starts with the given access.
// The folder's other files are their own.
fn access_after_run(before: Access, user: Int, group: Int, is_refused: Bool = false) -> Access {
  (path, original, rewritten): (Path, Text, Text) = each(
    ("t/north/mixed.cdr", before_trim, after_trim),
    ("t/north/INVENTORY", old_inventory, new_inventory),
  )
  var after = before
  with_tree(() => {
    scenarios.main_host().edit_disk(disk => with Fs, Disk, FileInfo, FileControl = edit disk {
      for name in ["2026.cdr", "mixed.cdr", "INVENTORY"] {
        file_details.chown("t/north/{name}", user, group)
      }

      file_details.chmod(path, before.mode)
      file_details.chown(path, before.user, before.group)
      Fs.user = user
      Fs.group = group
    })

    Process.own_user = user
    scenarios.wait(2h)
    outcome = run_command(command)
    if is_refused {
      expect outcome.exit_code == 3 and read_file(path.display()) == original
      expect outcome.stdout.contains("  {path.display()}: can't tell whether it's being written\n")
    } else {
      expect outcome.exit_code == 0 and read_file(path.display()) == rewritten
    }

    after = scenarios.main_host()
      .edit_disk(disk => with Fs, Disk, FileInfo, FileControl = edit disk {
        file = file_details.metadata(path, follow: false) else panic("it was just read")
        Access { user: file.user, group: file.group, mode: file.mode }
      })
  })

  after
}

test "root's run keeps a rewritten file's owner, group and mode" with scenarios {
  before = Access { user: 1234, group: 5678, mode: each(0o440, 0o666) }
  expect access_after_run(before, user: 0, group: 0) == before
}

test "a member of a file's group is refused" with scenarios {
  before = Access { user: 1234, group: 5678, mode: 0o660 }
  expect access_after_run(before, user: 1000, group: 5678, is_refused: true) == before
}

test "anyone else is refused" with scenarios {
  before = Access { user: 1234, group: 5678, mode: 0o664 }
  expect access_after_run(before, user: 1000, group: 1000, is_refused: true) == before
}

test "an owner who is in a file's group keeps its group and mode" with scenarios {
  before = Access { user: 1234, group: 5678, mode: 0o660 }
  expect access_after_run(before, user: 1234, group: 5678) == before
}

test "an owner who isn't in a file's group gives their own no more access" with scenarios {
  before = Access { user: 1234, group: 5678, mode: 0o664 }
  expect access_after_run(before, user: 1234, group: 1000)
    == Access { user: 1234, group: 1000, mode: 0o644 }
}
