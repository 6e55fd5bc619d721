// These tests run the real main on a `.expire` that it finds in place, whoever left it there.
import codec
import file_details
import system { FileTime }
import unix { FakeProcess, Process }
import server/scenarios { read_file, run_command, write_file }
import ./checksum
import ./helpers { all_files, command, outdated, retained, run_with_meddling, with_files }

with Process = FakeProcess.new()

const foreign = "Not finished:\n  t/.expire: it belongs to another user\n\n"
const damaged = "Not finished:\n  t/.expire/journal (damaged): the system reported an error\n\n"

fn with_drop_box(scene: fn()) {
  with_files([("t/a.cdr", outdated), ("t/sub/a.cdr", outdated), ("t/sub/b.cdr", retained)], scene)
}

fn give(path: Path, user: Int) {
  scenarios.main_host().edit_disk(disk => with Fs, Disk, FileInfo, FileControl = edit disk {
    file_details.chown(path, user, user)
  })
}

fn plant(change: Change, user: Int) {
  time = FileTime { seconds: 0, subsecond_nanos: 0 }
  seen = Fingerprint { device: 0, inode: 0, size: 0, modified: time, changed: time }
  write_file("t/.expire/journal", bytes.encode(Saved {
    pending: [Plan { change, seen, account: none }],
  }))

  give("t/.expire/journal", user)
  give("t/.expire", user)
}

test "a planted journal can't reach a subfolder's file, whoever owns it" with scenarios {
  (user, problem): (Int, Str) = each((1000, foreign), (0, damaged))
  name = each(".expire/1", ".expire/x")
  with_drop_box(() => {
    plant(
      Change { name, spare: "sub/b.cdr", examined: checksum.of_bytes(outdated), draft: none },
      user,
    )
    for outcome in [run_command("{command} -n"), run_command(command)] {
      expect read_file("t/sub/b.cdr") == retained
      expect outcome.exit_code == 3 and outcome.stdout.contains(problem)
    }

    expect read_file("t/a.cdr") == outdated and read_file("t/sub/a.cdr") is none
  })
}

fn files_below(prefix: Str) -> Map<Text, List<u8>> {
  all_files().filter((path, _) => path.starts_with(prefix))
}

table Name    | text: Str              | is_elsewhere: Bool {
  billing     | "a.cdr"                | false
  inventory   | "INVENTORY"            | false
  spare       | ".expire/1"            | false
  below       | "sub/b.cdr"            | true
  new_below   | "sub/c.cdr"            | true
  spare_below | "sub/.expire/1"        | true
  roundabout  | ".expire/../sub/b.cdr" | true
  above       | "../b.cdr"             | true
  absolute    | "/here/t/sub/b.cdr"    | true
}

table Contents | text: Str {
  expired      | outdated
  recent       | retained
}

test "a journal that names another folder's file is damaged, and harms nothing there" (
  name: Name,
  spare: Name,
  examined: Contents,
  draft: Contents?,
  in_spare: Contents?,
) with scenarios {
  set_time_limit(120s)
  change = Change {
    name: name.text,
    spare: spare.text,
    examined: checksum.of_bytes(examined.text),
    draft: draft.map(contents => checksum.of_bytes(contents.text)),
  }

  with_drop_box(() => {
    plant(change, 0)
    if in_spare is some(contents) { write_file("t/.expire/1", contents.text) }
    outcome = run_command(command)
    expect files_below("t/sub/").keys() == ["t/sub/b.cdr"] and read_file("t/sub/b.cdr") == retained
    if name.is_elsewhere or spare.is_elsewhere { expect outcome.stdout.contains(damaged) }
  })
}

test "a journal with a waiting row for another folder's file is damaged" with scenarios {
  name = each(Name.all.filter(other => other.is_elsewhere))
  with_drop_box(() => {
    write_file("t/.expire/journal", bytes.encode(Saved { stale_rows: Set.of(["{name.text}"]) }))
    expect run_command(command).stdout.contains(damaged)
  })
}

test "a .expire is used only if it's root's, its folder's owner's or this user's" with scenarios {
  (user, folder_owner, work_owner) = (each(0, 1234), each(0, 1234, 1000), each(0, 1234, 1000, 7))
  with_drop_box(() => {
    write_file("t/.expire/1", retained)
    give("t/.expire", work_owner)
    give("t", folder_owner)
    give("t/a.cdr", user)
    give("t/sub/a.cdr", user)
    scenarios.main_host().edit_disk(disk => disk.user = user)
    Process.own_user = user
    is_trusted = [0, folder_owner, user].has(work_owner)
    for outcome in [run_command("{command} -n"), run_command(command)] {
      expect outcome.exit_code == if is_trusted { 0 } else { 3 }
      expect outcome.stdout.contains(foreign) == not is_trusted
    }

    expect (read_file("t/a.cdr") is none) == is_trusted and read_file("t/sub/a.cdr") is none
    expect (read_file("t/.expire/1") is none) == is_trusted
  })
}

test "another user's .expire is left alone, at whatever point of a run it appears" with scenarios {
  set_time_limit(300s)
  run_as_written()
  before: Text = each("", outdated) + retained  // It's only indexed, or else it's trimmed.

  // This would put their file in its place.
  change = Change {
    name: "a.cdr",
    spare: ".expire/1",
    examined: checksum.of_bytes(""),
    draft: checksum.of_bytes(before),
  }

  with_files([("t/a.cdr", before)], () => {
    scenarios.wait(5s)
    (outcome, meddled) = run_with_meddling(command, max_operations: 300, () => {
      // In a drop box, they can't replace one that's there.
      if scenarios.main_host().edit_disk(disk => disk.is_folder("t/.expire")) { return none }
      plant(change, 1000)
      write_file("t/.expire/1", "theirs")
      some(files_below("t/"))
    })

    some(some(planted)) = meddled else return
    expect files_below("t/") == planted
    if read_file("t/a.cdr") != retained { expect outcome.stdout.contains(foreign) }
  })
}

// Two earlier runs wrote this. One deleted a.cdr, but couldn't update its row or print the report.
// The other was killed as it trimmed b.cdr.
const earlier_journal = "8333af83e645f16145612e636472a10320732f9613ee84df30fa304f3a3c6a45622e"
  + "63647282f9acfcfa1f224d49dfc955fbd911492e6578706972652f3182f9acfcfa1fd42fc22d77f85d731822"
  + "85050783a6b2ae77defcfa1a0241981900fe621bc5f1406b1aab64f2621bc5f1406b1aab64f2182289e20e59"
  + "22d664938f0fa038af2cc04be663ec01020000822d967ae2006001822d967ae201626219554743534d530160"
  + "61581f7472696d20742f622e6364723a20312072656d6f7665642c2031206b65707489e20e5922d664938f0f"
  + "a038af2cc04be663ec00010001822d967ae2006000822d967ae201626219554743534d5301615838742f612e"
  + "6364723a206c696e6520323a2074686520636f756e742077617320322c206275742073686f756c6420686176"
  + "65206265656e203161581964656c65746520742f612e6364723a20312072656d6f766564"

test "a journal that an earlier version wrote is finished and reported" with scenarios {
  earlier = """
    Left unreported by an earlier run, and not counted above:
    Files: 0 kept, 1 trimmed, 1 deleted
    Records: 3 = 1 kept + 2 removed

    Removed by day and type:
      2019-12-31  SMS  2

    Changes:
      delete t/a.cdr: 1 removed
      trim t/b.cdr: 1 removed, 1 kept

    Flagged:
      t/a.cdr: line 2: the count was 2, but should have been 1

    """

  files: List<(Text, Text)> = [
    ("t/b.cdr", retained),
    ("t/.expire/1", outdated + retained),
    ("t/INVENTORY", "a.cdr|1|1||\nb.cdr|2|3||\n"),
  ]

  with_files(files, () => {
    write_file("t/.expire/journal", codec.from_hex(earlier_journal) else panic("that's hex"))
    outcome = run_command(command)
    expect outcome.exit_code == 1 and outcome.stdout.ends_with(earlier)
    expect read_file("t/INVENTORY") == "b.cdr|1|2.00|2020-01-01|2020-01-01\n"
    expect files_below("t/.expire/").is_empty()
  })
}
