// These tests run the real main on a disk that's short of room, or that refuses a call.
import server/scenarios { read_file, run_command, write_file }
import ./helpers {
  command, day, files_containing, outdated, problems_in, retained, run_with_meddling,
  set_free_bytes, with_files, with_one_file,
}
import ./sample_tree { recent }

test "a file whose trimmed copy doesn't fit is listed under its own name" with scenarios {
  with_files([("t/a.cdr", outdated + retained.repeat(1000))], () => {
    set_free_bytes(5000)
    expect problems_in(run_command(command)) == ["t/a.cdr: the disk is full"]
  })
}

test "a folder is trimmed even if the disk can't hold all of its drafts at once" with scenarios {
  with_one_file(recent, () => {
    for number in 0..30 {
      write_file("t/{number}.cdr", (outdated + retained).repeat(100))
    }

    set_free_bytes(40_000)
    outcome = run_command(command)
    expect outcome.exit_code == 0 and outcome.stdout.contains("Files: 1 kept, 30 trimmed")
  })
}

type Sizes = List<u8> where it.size <= 12

test "room for one draft is enough, and a run that changes nothing takes none" (
  sizes: Sizes,
  free_blocks: u8,
) with scenarios {
  set_time_limit(120s)
  drafts = sizes.map(size => "SMS|2020-01-01|1|{"x".repeat(Int(size) * 64)}\n")
  enough = (drafts.map(draft => draft.size).max() else 0) + 4096
  free = each(enough, Int(free_blocks) * 64)
  with_one_file("", () => {
    for at, draft in drafts { write_file("t/{at}.cdr", outdated + draft) }
    set_free_bytes(free)
    exit_code = run_command(command).exit_code
    left = files_containing(outdated)
    expect exit_code == if left == 0 and read_file("t/.expire/journal") is none { 0 } else { 3 }
    if free >= enough { expect exit_code == 0 }
    if left == drafts.size and read_file("t/.expire/journal") is none {
      expect files_containing("2020-01-01") == drafts.size
    }

    for at, draft in drafts {
      expect read_file("t/{at}.cdr") is some(now) and now.trim_prefix(outdated) == draft
    }
  })
}

// Three expired records for each day, so that a file's removals take a lot of room in the journal.
fn outdated_days(days: Int) -> Text {
  var text = ""
  for offset in 0..days {
    date = day("2019-01-01").plus_days(offset) else panic("that's within the calendar")
    for kind in ["SMS", "VOICE", "DATA"] { text += "{kind}|{date}|1\n" }
  }

  text
}

test "a folder is cleared even if the disk can't hold a journal of all its files" with scenarios {
  set_time_limit(120s)
  year = outdated_days(365)
  with_files(List.filled_by(20, number => ("t/{number}.cdr", year)), () => {
    set_free_bytes(100_000)
    outcome = run_command(command)
    expect outcome.exit_code == 0 and outcome.stdout.contains("0 kept + 21900 removed")
  })
}

test "a trim that needs the room of a later deletion is made by the same run" with scenarios {
  kept = retained.repeat(1000)
  with_files([("t/a.cdr", outdated + kept), ("t/b.cdr", outdated.repeat(1000))], () => {
    set_free_bytes(5000)
    outcome = run_command(command)
    expect outcome.exit_code == 0 and outcome.stdout.contains("Examined: 2 read")
    expect read_file("t/a.cdr") == kept
  })
}

// A file with no records to keep is deleted.
data Shape { expired_days: u8, kept_lines: u8 }
type Shapes = List<Shape> where it.size <= 8

fn Shape.kept(self) -> Text { retained.repeat(Int(@kept_lines) * 4) }
fn Shape.contents(self) -> Text { outdated_days(Int(@expired_days) + 1) + @kept() }

fn Shape.change(self, path: Str) -> Text {
  removed = "{path}: {3 * (Int(@expired_days) + 1)} removed"
  if @kept_lines == 0 {
    "  delete {removed}\n"
  } else {
    "  trim {removed}, {Int(@kept_lines) * 4} kept\n"
  }
}

// Checks that the file is whole, either as it was or as it should be.
fn Shape.is_changed(self, path: Str) -> Bool {
  if read_file(path) == @contents() { return false }
  expect read_file(path) == if @kept_lines == 0 { none } else { some(@kept()) }
  true
}

fn with_shapes(shapes: [Shape], free: Int, scene: fn()) {
  with_files(List.filled_by(shapes.size, at => ("t/{at}.cdr", shapes[at].contents())), () => {
    write_file("t/notes.txt", "")
    set_free_bytes(free)
    scene()
  })
}

test "a change is made and reported, unless it doesn't fit by itself" (shapes: Shapes, room: u8)
    with scenarios {
  set_time_limit(120s)
  with_shapes(shapes, Int(room) * each(8, 200), () => {
    outcome = run_command(command)
    free = scenarios.main_host().edit_disk(disk => disk.free_bytes)
    var left = List<Text>(), most_days = 0
    for at, shape in shapes {
      is_changed = shape.is_changed("t/{at}.cdr")
      expect outcome.stdout.count(shape.change("t/{at}.cdr")) == if is_changed { 1 } else { 0 }
      if is_changed { most_days = max(most_days, Int(shape.expired_days) + 1) }
      if not is_changed { left.push("t/{at}.cdr: the disk is full") }
    }

    // There are two copies of the journal, and a day's removals take under 45 bytes in each.
    for at, shape in shapes {
      if shape.is_changed("t/{at}.cdr") { continue }
      journals = 45 * 2 * (most_days + Int(shape.expired_days) + 1) + 150 * shapes.size + 400
      expect shape.kept().size + journals > free
    }

    expect problems_in(outcome) == left and outcome.exit_code == if left.is_empty() { 0 } else { 3 }
    expect outcome.stdout.contains("Examined: {shapes.size} read")
    expect not scenarios.main_host().edit_disk(disk => disk.is_folder("t/.expire"))
  })
}

test "after a crash on a nearly full disk, the next run finishes and reports" with scenarios {
  set_time_limit(300s)
  shapes = [1, 0, 1].map(kept_lines => Shape { expired_days: 20, kept_lines: u8(kept_lines) })
  with_shapes(shapes, 2000, () => {
    first = simulate(() => run_command(command))
    for at, shape in shapes { _ = shape.is_changed("t/{at}.cdr") }
    second = run_command(command)
    expect second.exit_code == 0
    for at, shape in shapes {
      expect shape.is_changed("t/{at}.cdr")
      expect (first.stdout + second.stdout).contains(shape.change("t/{at}.cdr"))
    }
  })
}

test "a change is reported even if others fill the disk once it has started" with scenarios {
  set_time_limit(300s)
  run_as_written()
  shapes = [1, 0].map(kept_lines => Shape { expired_days: 0, kept_lines: u8(kept_lines) })
  with_shapes(shapes, 1_000_000, () => {
    (outcome, _) = run_with_meddling(command, max_operations: 600, () => set_free_bytes(0))
    for at, shape in shapes {
      expect shape.is_changed("t/{at}.cdr") == outcome.stdout.contains(shape.change("t/{at}.cdr"))
    }
  })
}

test "a change that doesn't fit holds up no smaller one" with scenarios {
  // Either its removals or its draft leave no room for the journal.
  large = each(outdated_days(100), outdated + retained.repeat(110))
  with_files([("t/a.cdr", large), ("t/b.cdr", outdated_days(2) + retained)], () => {
    set_free_bytes(2000)
    expect problems_in(run_command(command)) == ["t/a.cdr: the disk is full"]
    expect read_file("t/a.cdr") == large and read_file("t/b.cdr") == retained
  })
}

test "files that are left are listed in order, whichever was found not to fit first"
    with scenarios {
  shapes = [1, 0, 0].map(kept_lines => Shape { expired_days: 0, kept_lines: u8(kept_lines) })
  with_shapes(shapes, 344, () => {
    expect problems_in(run_command(command))
      == ["t/0.cdr: the disk is full", "t/2.cdr: the disk is full"]
  })
}

test "a disk with no room isn't tried again for every file" with scenarios {
  with_files(List.filled_by(200, number => ("t/{100 + number}.cdr", outdated)), () => {
    set_free_bytes(0)
    before = scenarios.main_host().edit_disk(disk => disk.changes_tried)
    expect problems_in(run_command(command)).size == 200
    expect scenarios.main_host().edit_disk(disk => disk.changes_tried) - before < 100
  })
}

// Returns what two runs in a row list. Only files that have come to rest get into an index.
fn problems_beside_kept_files(free: Int, is_indexed: Bool) -> List<List<Text>> {
  var files: List<(Text, Text)> = [("t/INVENTORY", "a.cdr|1|1||\n" + "lost.cdr|1|1||\n".repeat(40))]
  for number in 0..10 { files.push(("t/kept{number}.cdr", retained)) }
  var problems = List<List<Text>>()
  with_files(
    files + [("t/a.cdr", outdated), ("t/sub/b.cdr", outdated + retained.repeat(40))],
    () => {
      if is_indexed { scenarios.wait(5s) }
      set_free_bytes(free)
      for _ in 0..2 { problems.push(problems_in(run_command(command))) }
    },
  )

  problems
}

test "an index never takes the room that a change needs" with scenarios {
  set_time_limit(120s)
  free = 50 * each(0..40)
  expect problems_beside_kept_files(free, is_indexed: true)
    == problems_beside_kept_files(free, is_indexed: false)
}

const max_calls = 600

test "whichever call fails, a change that it stops is listed under its own name" with scenarios {
  set_time_limit(300s)
  run_as_written()
  calls = each(0..=max_calls)
  files: List<(Text, Text)> = [
    ("t/a.cdr", outdated + retained),
    ("t/b.cdr", outdated),
    ("t/INVENTORY", "a.cdr|2|3||\nb.cdr|1|1||\n"),
  ]

  with_files(files, () => {
    scenarios.main_host().edit_disk(disk => disk.failing_calls = [calls])
    outcome = run_command(command)
    if calls == max_calls {  // So no call was left out.
      expect scenarios.main_host().edit_disk(disk => disk.failing_calls.size) == 1
    }

    problems = problems_in(outcome)
    expect not problems.any(line => line.cut_text(".expire/").1?.get(0)?.is_digit() == true)
    if not outcome.stdout.contains("Examined: 2 read") { return }
    for path in ["t/a.cdr", "t/b.cdr"] {
      is_changed = ["trim", "delete"].any(verb => outcome.stdout.contains("{verb} {path}: "))
      expect problems.count(line => line.starts_with("{path}: ")) == 1 or is_changed
    }
  })
}
