// These tests run the real main on a `.expire` that someone has planted.
import file_details
import system { FileTime }
import server/scenarios { read_file, run_command, write_file }
import ./checksum
import ./main

const command = "t --before 2020-01-01"
const outdated = "SMS|2019-12-31|1\n"
const retained = "VOICE|2026-02-02|2.50\n"
const foreign = "Not finished:\n  t/.expire: it belongs to another user\n\n"
const damaged = "Not finished:\n  t/.expire/journal (damaged): the system reported an error\n\n"

fn with_drop_box(scene: fn()) {
  files: List<(Str, [u8])> = [
    ("t/a.cdr", outdated),
    ("t/sub/a.cdr", outdated),
    ("t/sub/b.cdr", retained),
  ]
  scenarios.run(main.main, autostart: false, files: files, scene)
}

fn give(path: Path, user: Int) {
  scenarios.main_host().edit_disk(disk => with Fs, Disk, FileInfo, FileControl = edit disk {
    file_details.chown(path, user, user)
  })
}

fn plant(change: Change, user: Int) {
  time = FileTime { seconds: 0, subsecond_nanos: 0 }
  seen = Fingerprint { device: 0, inode: 0, size: 0, modified: time, changed: time }
  write_file("t/.expire/journal", bytes.encode(Saved {
    pending: [Plan { change, seen, account: none }],
  }))

  give("t/.expire/journal", user)
  give("t/.expire", user)
}

test "a planted journal can't reach a subfolder's file, whoever owns it" with scenarios {
  (user, problem): (Int, Str) = each((1000, foreign), (0, damaged))
  name = each(".expire/1", ".expire/x")
  with_drop_box(() => {
    plant(
      Change { name, spare: "sub/b.cdr", examined: checksum.of_bytes(outdated), draft: none },
      user,
    )
    for outcome in [run_command("{command} -n"), run_command(command)] {
      expect read_file("t/sub/b.cdr") == retained
      expect outcome.exit_code == 3 and outcome.stdout.contains(problem)
    }

    expect read_file("t/a.cdr") == outdated and read_file("t/sub/a.cdr") is none
  })
}
