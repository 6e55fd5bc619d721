// These tests run the real main with --delete-companions, on a simulated machine.
import file_details
import io
import unix { FakeProcess, Process }
import server/scenarios { CommandResult, read_file, run_command, write_file }
import ./helpers { all_files, command, outdated, retained, run_with_meddling, with_files }

with Process = FakeProcess.new()

const companion_command = "{command} --delete-companions"

fn files_left() -> List<Text> {
  paths = all_files().keys()
  paths.filter(path => path.starts_with("t/") and not path.ends_with("/.expire/index")).sorted()
}

test "a deleted file's companions go with it, and a trimmed file's stay" with scenarios {
  files: List<(Text, Text)> = [
    ("t/a.cdr", "SMS|2019-12-30|0.10\nSMS|2019-12-31|0.10\nCOUNT|2\nTOTAL|0.20\n"),
    ("t/a.cdr.md5", "dec9d9c12649ac3e0803fdfd3785b8eb  a.cdr\n"),
    ("t/a.cdr.ok", ""),
    ("t/b.cdr", "SMS|2019-12-31|0.10\nSMS|2020-01-01|0.20\nCOUNT|2\nTOTAL|0.30\n"),
    ("t/b.cdr.ok", ""),
  ]

  findings = """
    records dated before 2020-01-01
    Files: 0 kept, 1 trimmed, 1 deleted
    Records: 4 = 1 kept + 3 removed

    Removed by day and type:
      2019-12-30  SMS  1
      2019-12-31  SMS  2

    Changes:
      delete t/a.cdr: 2 removed
      delete t/a.cdr.md5: companion
      delete t/a.cdr.ok: companion
      trim t/b.cdr: 1 removed, 1 kept

    Examined: 2 read, 0 unchanged, 1 not billing files

    """

  later = """
    Removed records dated before 2020-01-01
    Files: 1 kept, 0 trimmed, 0 deleted
    Records: 1 = 1 kept + 0 removed

    Examined: 1 read, 0 unchanged, 1 not billing files

    """

  with_files(files, () => {
    expect run_command("{companion_command} --dry-run")
      == CommandResult { stdout: "Dry run: would remove {findings}" }
    expect run_command(companion_command) == CommandResult { stdout: "Removed {findings}" }
    expect run_command(command) == CommandResult { stdout: later }
    expect files_left() == ["t/b.cdr", "t/b.cdr.ok"]
  })
}

test "companions stay without the option, and once their billing file is gone" with scenarios {
  files: List<(Text, Text)> = [
    ("t/a.cdr", "SMS|2019-12-31|0.10\n"),
    ("t/a.cdr.md5", "151c06b17b048fa7d5421b8dad95bfad  a.cdr\n"),
  ]

  first = """
    Removed records dated before 2020-01-01
    Files: 0 kept, 0 trimmed, 1 deleted
    Records: 1 = 0 kept + 1 removed

    Removed by day and type:
      2019-12-31  SMS  1

    Changes:
      delete t/a.cdr: 1 removed

    Examined: 1 read, 0 unchanged, 1 not billing files

    """

  later = """
    Removed records dated before 2020-01-01
    Files: 0 kept, 0 trimmed, 0 deleted
    Records: 0 = 0 kept + 0 removed

    Examined: 0 read, 0 unchanged, 1 not billing files

    """

  with_files(files, () => {
    expect run_command(command) == CommandResult { stdout: first }
    expect run_command(companion_command) == CommandResult { stdout: later }
    expect files_left() == ["t/a.cdr.md5"]
  })
}

test "a companion's name and folder match its billing file's exactly" with scenarios {
  files: List<(Text, Text)> = [
    ("t/a.cdr", "SMS|2019-12-31|0.10\n"),
    ("t/a.cdr.md5.sig", "ok\n"),
    ("t/a.cdr.OK", "ok\n"),
    ("t/a.cdr.", "ok\n"),
    ("t/a.cdr_ok", "ok\n"),
    ("t/a.ok", "ok\n"),
    ("t/A.CDR.ok", "ok\n"),
    ("t/ba.cdr.ok", "ok\n"),
    ("t/sub/a.cdr.ok", "ok\n"),
    ("t/a.cdr.d/note.txt", "ok\n"),
  ]

  stdout = """
    Removed records dated before 2020-01-01
    Files: 0 kept, 0 trimmed, 1 deleted
    Records: 1 = 0 kept + 1 removed

    Removed by day and type:
      2019-12-31  SMS  1

    Changes:
      delete t/a.cdr: 1 removed
      delete t/a.cdr.OK: companion
      delete t/a.cdr.md5.sig: companion

    Examined: 1 read, 0 unchanged, 7 not billing files

    """

  with_files(files, () => {
    expect run_command(companion_command) == CommandResult { stdout }
    expect files_left() == [
      "t/A.CDR.ok", "t/a.cdr.", "t/a.cdr.d/note.txt", "t/a.cdr_ok", "t/a.ok", "t/ba.cdr.ok",
      "t/sub/a.cdr.ok",
    ]
  })
}

test "a file that a policy keeps also keeps its companions" with scenarios {
  files: List<(Text, Text)> = [
    ("p", "KEEP|VOICE|from 2015-01-01\n"),
    ("t/a.cdr", "VOICE|2019-12-31|2.50\n"),
    ("t/a.cdr.ok", ""),
    ("t/sub/a.cdr", "SMS|2019-12-31|0.10\n"),
    ("t/sub/a.cdr.ok", ""),
  ]

  stdout = """
    Removed records dated before 2020-01-01, except as p says
    Files: 1 kept, 0 trimmed, 1 deleted
    Records: 2 = 1 kept + 1 removed

    Removed by day and type:
      2019-12-31  SMS  1

    Changes:
      delete t/sub/a.cdr: 1 removed
      delete t/sub/a.cdr.ok: companion

    Cutoffs by type:
      VOICE: 2015-01-01

    Examined: 2 read, 0 unchanged, 1 not billing files

    """

  with_files(files, () => {
    expect run_command("{companion_command} --policy p") == CommandResult { stdout }
    expect files_left() == ["t/a.cdr", "t/a.cdr.ok"]
  })
}

test "a companion needs no inventory row, and keeps any that it has" with scenarios {
  files: List<(Text, Text)> = [
    ("t/a.cdr", "SMS|2019-12-31|0.10\n"),
    ("t/a.cdr.md5", "151c06b17b048fa7d5421b8dad95bfad  a.cdr\n"),
    ("t/a.cdr.ok", ""),
    ("t/INVENTORY", "a.cdr|1|0.10|2019-12-31|2019-12-31\na.cdr.ok|0|0.00||\n"),
  ]

  stdout = """
    Removed records dated before 2020-01-01
    Files: 0 kept, 0 trimmed, 1 deleted
    Records: 1 = 0 kept + 1 removed

    Removed by day and type:
      2019-12-31  SMS  1

    Changes:
      delete t/a.cdr: 1 removed
      delete t/a.cdr.md5: companion
      delete t/a.cdr.ok: companion

    Examined: 1 read, 0 unchanged, 0 not billing files

    """

  with_files(files, () => {
    expect run_command(companion_command) == CommandResult { stdout }
    expect files_left() == ["t/INVENTORY"]
    expect read_file("t/INVENTORY") == "a.cdr.ok|0|0.00||\n"
  })
}

test "records survive in files that are named like companions" with scenarios {
  files: List<(Text, Text)> = [
    ("t/a.cdr", outdated),
    ("t/a.cdr.1.rescued", retained),
    ("t/a.cdr.2.cdr", each("", outdated) + retained),
    ("t/a.cdr.2.cdr.ok", ""),
  ]

  with_files(files, () => {
    expect run_command(companion_command).exit_code == 3
    expect files_left() == ["t/a.cdr.1.rescued", "t/a.cdr.2.cdr", "t/a.cdr.2.cdr.ok"]
    expect read_file("t/a.cdr.1.rescued") == retained and read_file("t/a.cdr.2.cdr") == retained
  })
}

test "a companion that holds retained or held records stays, and is listed" with scenarios {
  files: List<(Text, Text)> = [
    ("p", "HOLD|case-17|4477||\n"),
    ("t/a.cdr", "SMS|2019-12-31|0.10\n"),
    ("t/a.cdr.part", "SMS|2024-01-01|2\n"),
    ("t/a.cdr.bak", "SMS|2019-06-01|1|4477\n"),
    ("t/a.cdr.md5", "151c06b17b048fa7d5421b8dad95bfad  a.cdr\n"),
    ("t/a.cdr.ok", ""),
  ]

  findings = """
    records dated before 2020-01-01, except as p says
    Files: 0 kept, 0 trimmed, 1 deleted
    Records: 1 = 0 kept + 1 removed

    Removed by day and type:
      2019-12-31  SMS  1

    Changes:
      delete t/a.cdr: 1 removed
      delete t/a.cdr.md5: companion
      delete t/a.cdr.ok: companion

    Not finished:
      t/a.cdr.bak: it may hold records
      t/a.cdr.part: it may hold records

    Held past their cutoff: 0
      case-17: 0

    Examined: 1 read, 0 unchanged, 2 not billing files

    """

  with_files(files, () => {
    expect run_command("{companion_command} --policy p --dry-run")
      == CommandResult { exit_code: 3, stdout: "Dry run: would remove {findings}" }
    expect run_command("{companion_command} --policy p")
      == CommandResult { exit_code: 3, stdout: "Removed {findings}" }
    expect files_left() == ["t/a.cdr.bak", "t/a.cdr.part"]
  })
}

test "a companion goes only if it's short, plain text with no bar" with scenarios {
  files: List<(Text, Text)> = [
    ("t/a.cdr", outdated),
    ("t/a.cdr.4096", "x".repeat(4095) + "\n"),
    ("t/a.cdr.4097", "x".repeat(4096) + "\n"),
    ("t/a.cdr.bin", "\u{1f}packed\n"),
    ("t/a.cdr.note", "reçu\tok\r\n"),
    ("t/a.cdr.orig", outdated),
  ]

  stdout = """
    Removed records dated before 2020-01-01
    Files: 0 kept, 0 trimmed, 1 deleted
    Records: 1 = 0 kept + 1 removed

    Removed by day and type:
      2019-12-31  SMS  1

    Changes:
      delete t/a.cdr: 1 removed
      delete t/a.cdr.4096: companion
      delete t/a.cdr.note: companion

    Not finished:
      t/a.cdr.4097: it may hold records
      t/a.cdr.bin: it may hold records
      t/a.cdr.orig: it may hold records

    Examined: 1 read, 0 unchanged, 3 not billing files

    """

  with_files(files, () => {
    expect run_command(companion_command) == CommandResult { exit_code: 3, stdout }
    expect files_left() == ["t/a.cdr.4097", "t/a.cdr.bin", "t/a.cdr.orig"]
  })
}

type Shape = missing | expired | mixed | recent | hard_link | symbolic_link | folder

fn Shape.make(self, path: Str, has_records: Bool = true) {
  if self is :folder { return write_file("{path}/INVENTORY", "") }
  contents = match self {
    _ if not has_records => "ok\n"
    :mixed => "{outdated}{retained}"
    :recent => "{retained}"
    else => "{outdated}"
  }

  elsewhere = path.replace("/", "-")
  write_file(if self is :expired | :mixed | :recent { path } else { elsewhere }, contents)
  scenarios.main_host().edit_disk(disk => with Fs, Disk, FileInfo, FileControl = edit disk {
    here = io.Folder.open_to_edit(".")
    match self {
      :hard_link => file_details.make_hard_link_in(here, elsewhere, path)
      :symbolic_link => file_details.make_symlink_below(here, path, "notes.txt")
      else => {}
    }
  })
}

// Each billing file's name starts with the one before it. Both tables are in byte order.
table Owner | path: Str {
  outer     | "t/a.cdr"
  middle    | "t/a.cdr.2.CDR"
  inner     | "t/a.cdr.2.CDR.cdr"
}

table Ending | text: Str {
  capitals   | ".OK"
  signature  | ".md5.sig"
  marker     | ".ok"
}

data Family { shape: Shape, companions: Map<Ending, (Shape, Bool)> }

test "just deleted files' regular companions with no records go, as a dry run foresees" (
  families: Map<Owner, Family>,
) with scenarios {
  set_time_limit(120s)
  with_files([("t/notes.txt", "")], () => {
    var changes = List<Text>(), gone = List<Text>(), spared = List<Text>(), others = 1
    for owner in Owner.all {
      family = families.get(owner) else continue
      family.shape.make(owner.path)
      if family.shape is :mixed { changes.push("  trim {owner.path}: 1 removed, 1 kept") }
      if family.shape is :expired {
        changes.push("  delete {owner.path}: 1 removed")
        gone.push(owner.path)
      }

      for ending in Ending.all {
        (shape, has_records) = family.companions.get(ending) else continue
        path = "{owner.path}{ending.text}"
        shape.make(path, has_records)
        if shape is :missing | :folder { continue }
        is_companion = family.shape is :expired and shape is not :symbolic_link
        if is_companion and has_records { spared.push("  {path}: it may hold records") }
        if is_companion and not has_records {
          changes.push("  delete {path}: companion")
          gone.push(path)
        } else {
          others += 1
        }
      }
    }

    before = files_left()
    dry = run_command("{companion_command} -n")
    expect files_left() == before

    real = run_command(companion_command)
    expect files_left() == before.filter(path => not gone.has(path))
    expect real.stdout.lines()
        .filter(line => line.starts_with("  delete") or line.starts_with("  trim"))
        .join("\n")
      == changes.join("\n")
    expect real.stdout.lines().filter(line => line.ends_with("may hold records")).join("\n")
      == spared.join("\n")
    expect real.stdout.ends_with(" {others} not billing files\n")
    expect dry.stdout.cut('\n').1 == real.stdout.cut('\n').1 and dry.exit_code == real.exit_code
  })
}

fn with_two_companions(scene: fn()) {
  with_files([("t/a.cdr", outdated), ("t/a.cdr.md5", ""), ("t/a.cdr.ok", "")], scene)
}

test "a companion that can't be deleted is listed, and holds nothing else up" with scenarios {
  findings = """
      delete t/a.cdr: 1 removed
      delete t/a.cdr.ok: companion

    Not finished:
      t/b.cdr: it has other hard links, which would keep its old contents
      t/a.cdr.md5: can't tell whether it's being written

    Examined: 2 read, 0 unchanged, 1 not billing files

    """

  with_two_companions(() => {
    Shape.hard_link.make("t/b.cdr")
    scenarios.main_host().edit_disk(disk => with Fs, Disk, FileInfo, FileControl = edit disk {
      for name in ["a.cdr", "a.cdr.ok", "b.cdr"] { file_details.chown("t/{name}", 1234, 1234) }
      Fs.user = 1234
    })

    Process.own_user = 1234

    for outcome in [run_command("{companion_command} -n"), run_command(companion_command)] {
      expect outcome.exit_code == 3 and outcome.stdout.ends_with(findings)
    }

    expect files_left() == ["t/a.cdr.md5"]  // The disk lists b.cdr under its other name.
  })
}

test "whatever fails, no companion goes unless its billing file has" with scenarios {
  set_time_limit(120s)
  with_two_companions(() => {
    first = simulate(() => run_command(companion_command))
    scenarios.power_loss()
    if first.exit_code == 0 { expect files_left().is_empty() }
    left = ["t/a.cdr.md5", "t/a.cdr.ok"].filter(path => read_file(path) is not none)
    if first.stdout.contains("delete t/a.cdr: ") {
      expect left.all(path => first.stdout.contains("{path}: "))  // as deleted, or as not finished
    }

    // Nothing has expired for this run, so it only settles what the first one left.
    second = run_command("t --before 2019-01-01 --delete-companions")
    expect second.exit_code == 0 and left.all(path => read_file(path) is not none)
    if read_file("t/a.cdr") is none {
      expect (first.stdout + second.stdout).contains("delete t/a.cdr: 1 removed")
    } else {
      expect left.size == 2
    }
  })
}

test "two runs at once delete and list each companion once" with scenarios {
  set_time_limit(120s)
  with_two_companions(() => scenarios.check_concurrent(companion_command, companion_command))
}

test "a delivery survives, and keeps the companions if it saves their file" with scenarios {
  set_time_limit(120s)
  path = each("t/a.cdr", "t/a.cdr.part")
  with_two_companions(() => {
    (outcome, meddled) = run_with_meddling(companion_command, max_operations: 200, () => {
      write_file(path, retained)
      files_left()
    })

    present = meddled else return
    expect read_file(path) == retained
    if path == "t/a.cdr" {
      if present.has("t/a.cdr.md5") { expect read_file("t/a.cdr.ok") == "" }
      if not outcome.stdout.contains("delete t/a.cdr: ") { expect read_file("t/a.cdr.md5") == "" }
    }
  })
}
