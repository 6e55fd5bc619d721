// These tests take the real main and the model through the same deliveries and runs.
import file_details
import io
import server/scenarios { read_file, run_command, write_file }
import ./helpers { all_files, run_with_meddling, with_files }
import ./model { Day, Call, Delivery, Findings, Method, Place, Policy, Tree }

fn command_for(cutoff: Day, policy: Policy? = none) -> Text {
  "t --before 2020-01-0{cutoff}" + if policy is none { "" } else { " --policy p.txt" }
}

fn adopt(edit tree: Tree, policy: Policy?) {
  tree.policy = policy
  if policy is some(given) { write_file("p.txt", given.text()) }
}

// Another program, which takes none of the locks.
fn sender() -> u8 {
  [method, name] = Env.args() else return 2
  path: Path = "{name}"
  sent = io.read_stdin()
  io.make_folders("t/north/deep")
  if method == "rename" {
    io.save(path, sent)
  } else {
    file = io.open_to_write(path)
    if method == "overwrite" { file.resize(0) }
    file.add(sent)
    file.sync()
  }

  0
}

fn sync() -> u8 {
  io.sync_tree("t")
  0
}

// Puts one version of a changed file under both names. `read_file` only finds its first name.
fn link() -> u8 {
  [version] = Env.args() else return 2
  if version == "old" { io.rename("t/.expire/1", "t/a.cdr") } else { io.remove("t/.expire/1") }
  file_details.make_hard_link("t/a.cdr", "t/.expire/1")
  0
}

fn with_empty_tree(scene: fn()) {
  with_files(
    [("t/notes.txt", "")],
    name => match name {
      "sync" => sync()
      "link" => link()
      else => sender()
    },
    scene,
  )
}

fn deliver(edit tree: Tree, delivery: Delivery) {
  place = delivery.place
  old_size = tree.contents().get(place.path())?.size else 0
  tree.deliver(delivery)
  text = model.text_of(tree.files[place])
  sent = text[if delivery.method is :append { old_size } else { 0 }..]
  expect run_command("{delivery.method.name} {place.path()}", sent, program: "sender").exit_code
    == 0

  if delivery.updates_row and tree.row(place) is some(row) {
    rows = read_file(place.inventory()) else ""
    others = rows.lines().filter(line => not line.starts_with(place.file))
    write_file(place.inventory(), others.map(line => "{line}\n").join("") + row)
  }
}

// A journal or a spare copy that was left behind would show here.
fn expect_on_disk(tree: Tree, rescued: Map<Text, Text> = Map()) {
  var contents = Map<Text, Text>()
  for path, bytes in all_files() {
    if path.starts_with("t/") and path != "t/notes.txt" and not path.ends_with("/.expire/index") {
      contents[path] = bytes.utf8_lossy()
    }
  }

  for path, text in rescued { expect contents.swap_remove(path) == text }
  expect contents == tree.contents()
}

// Gives each flagged line a flag of its own, and puts the flagged files in order, since nothing
// says which comes first. It drops the line that depends on the index.
fn simplified(report: Str) -> Text {
  var text = "", flags = List<Text>()
  for line in report.lines() + [""] {
    if line.cut_text(": line") is (path, some(flag)) and flag.cut(':') is (place, some(reason)) {
      ends = place.trim_prefix("s").trim().split('-').filter_map(digits => digits.to_int())
      for number in ends[0]..=ends[ends.size - 1] { flags.push("{path}: line {number}:{reason}\n") }
    } else if line.ends_with(" in its inventory") {
      flags.push("{line}\n")
    } else if not line.starts_with("Examined: ") {
      text += flags.sorted_by(flag => flag.cut(':').0).join("") + "{line}\n"
      flags.clear()
    }
  }

  text.trim_suffix("\n")
}

fn run_both(edit tree: Tree, cutoff: Day, is_dry_run: Bool = false) {
  before = all_files()
  option = if tree.deletes_companions { " --delete-companions" } else { "" }
  outcome =
    run_command(command_for(cutoff, tree.policy) + option + if is_dry_run { " -n" } else { "" })
  findings = tree.run(cutoff, is_dry_run)
  title = if is_dry_run { "Dry run: would remove" } else { "Removed" }
  expect simplified(outcome.stdout) == "{title} {findings.report(cutoff, tree.policy)}"
  expect outcome.exit_code == if findings.flags.is_empty() { 0 } else { 1 }
  expect outcome.stderr == ""
  expect_on_disk(tree)
  if is_dry_run { expect all_files() == before }
}

type Deliveries = List<Delivery> where it.size <= 4

// Only files that have come to rest get into the index.
data Round { deliveries: Deliveries, announced: Set<Place>, is_hurried: Bool, cutoff: Day }
type Rounds = List<Round> where it.size <= 5

fn Round.send(self, edit tree: Tree) {
  for delivery in @deliveries { deliver(edit tree, delivery) }
  for place in @announced {
    tree.announce(place)
    write_file(place.inventory(), tree.contents()[place.inventory()])
  }
}

test "runs with a moving cutoff, and deliveries between them, match the model" (rounds: Rounds)
    with scenarios {
  set_time_limit(120s)
  with_empty_tree(() => {
    var tree = Tree {}
    for round in rounds {
      round.send(edit tree)
      if not round.is_hurried { scenarios.wait(5s) }
      run_both(edit tree, round.cutoff, is_dry_run: true)
      run_both(edit tree, round.cutoff)
    }
  })
}

data Night { round: Round, markers: Set<Place>, policy: Policy?, deletes_companions: Bool }
type Nights = List<Night> where it.size <= 4

test "runs with and without --delete-companions match the model" (nights: Nights) with scenarios {
  set_time_limit(120s)
  with_empty_tree(() => {
    var tree = Tree {}
    for night in nights {
      night.round.send(edit tree)
      for place in night.markers { write_file(place.marker(), "") }
      tree.markers.add_all(night.markers)
      tree.deletes_companions = night.deletes_companions
      adopt(edit tree, night.policy)
      if not night.round.is_hurried { scenarios.wait(5s) }
      run_both(edit tree, night.round.cutoff, is_dry_run: true)
      run_both(edit tree, night.round.cutoff)
    }
  })
}

// One policy, or none, for two nights.
data Era { deliveries: Deliveries, policy: Policy?, cutoff: Day, next_cutoff: Day }
type Eras = List<Era> where it.size <= 4

test "only a run's own policy applies, and while it lasts, idle files are skipped" (eras: Eras)
    with scenarios {
  set_time_limit(120s)
  with_empty_tree(() => {
    var tree = Tree {}
    for era in eras {
      for delivery in era.deliveries { deliver(edit tree, delivery) }
      adopt(edit tree, era.policy)

      // The second run puts the files that the first one trimmed into the index.
      for _ in 0..2 {
        scenarios.wait(5s)
        run_both(edit tree, era.cutoff)
      }

      run_both(edit tree, era.next_cutoff, is_dry_run: true)
      idle = tree.idle_files(era.next_cutoff)
      expect run_command("{command_for(era.next_cutoff, era.policy)} -n").stdout
        .contains("Examined: {tree.files.size - idle} read, {idle} unchanged")
    }
  })
}

fn planted(deliveries: [Delivery]) -> Tree {
  var tree = Tree {}
  for delivery in deliveries { tree.deliver(delivery) }
  for path, text in tree.contents() { write_file(path, text) }
  tree
}

// Makes the changes that a run has got through so far. Each has to be whole.
fn catch_up(edit tree: Tree, cutoff: Day) -> Findings {
  var made = Findings {}
  for place in Place.all {
    path = place.path()
    if read_file(path) != tree.contents().get(path) { tree.expire(place, cutoff, edit made) }
    expect read_file(path) == tree.contents().get(path)
  }

  made
}

fn findings_for(take tree: Tree, cutoff: Day, places: [Place]) -> Findings {
  var findings = Findings {}
  for place in places { tree.expire(place, cutoff, edit findings) }
  findings
}

// Each change that was made is in the crashed run's report, or the next one has it in full.
fn expect_reported(tree: Tree, cutoff: Day, made: Findings, crashed: Str, earlier: Str?) {
  expect (made.changes + made.flags).all(
    line => crashed.contains(line) or (earlier else "").contains(line)
  )

  text = earlier else return
  listed = findings_for(tree, cutoff, Place.all.filter(place => text.contains(place.path())))
  expect text == listed.text() and listed.changes.all(change => made.changes.has(change))
}

fn check_crash(first: [Delivery], cutoff: Day, late: [Delivery], next_cutoff: Day) {
  with_empty_tree(() => {
    original = planted(first)
    crashed = simulate(() => run_command(command_for(cutoff)))
    check_recovery(original, cutoff, crashed.stdout, late, next_cutoff)
  })
}

fn has_two_names(place: Place) -> Bool {
  scenarios.main_host().edit_disk(disk => with Fs, Disk, FileInfo, FileControl = edit disk {
    file_details.metadata_in(io.Folder.open_to_read("."), place.path())?.links == 2
  })
}

fn check_recovery(
  original: Tree,
  cutoff: Day,
  crashed: Str,
  late: [Delivery],
  next_cutoff: Day,
  next_policy: Policy? = none,
) {
  // Otherwise a later power cut could undo a change that the model has already made.
  expect run_command("", program: "sync").exit_code == 0
  var tree = copy original
  _ = catch_up(edit tree, cutoff)
  var changed =
    Set.of(Place.all.filter(place => tree.files.get(place) != original.files.get(place)))
  var finished = copy original, rescued = Map<Text, Text>()
  _ = finished.run(cutoff)
  for delivery in late {
    // A power cut can leave a file under its spare name too. Renaming a delivery over it leaves the
    // disk just as if it had only had the spare name, so that's how the next run has to take it.
    place = delivery.place
    if delivery.method is :rename
        and tree.files.get(place) is some(spare)
        and has_two_names(place) {
      _ = changed.swap_remove(place)
      if spare == original.files[place] {
        changed.add(place)
      } else if spare != finished.files.get(place) {
        rescued["{place.path()}.1.rescued"] = model.text_of(spare)
      }
    }

    // Overwriting it leaves no sign of which version it was.
    if delivery.method is :overwrite and has_two_names(place) { _ = changed.swap_remove(place) }
    deliver(edit tree, delivery)
  }

  adopt(edit tree, next_policy)
  next = run_command(command_for(next_cutoff, next_policy))
  problems =
    rescued.keys().sorted().map(path => "{path}: a delivery was set aside, and needs merging")
  expected = tree.run(next_cutoff).report(next_cutoff, next_policy, problems)

  report = simplified(next.stdout)
  (own, earlier) = report.cut_text("\nLeft unreported by an earlier run, and not counted above:\n")
  expect own == "Removed {expected}"
  made = findings_for(original, cutoff, changed.keys())
  expect_reported(original, cutoff, made, simplified(crashed), earlier)
  expect next.exit_code
    == if not rescued.is_empty() { 3 } else if report.contains("Flagged:") { 1 } else { 0 }
  scenarios.power_loss()
  expect_on_disk(tree, rescued)
}

// With a cutoff of 3, the first of these is trimmed and the second is deleted.
fn two_files() -> List<Delivery> {
  [
    Delivery { place: :north_a, calls: [Call { day: 2 }, Call { day: 3 }], odd_line: :joined },
    Delivery { place: :north_b, calls: [Call { kind: :fax, day: 1 }] },
  ]
}

test "a delivery between a crash and the next run survives, and hides no removal" with scenarios {
  set_time_limit(300s)
  late = two_files().map(first => Delivery { place: first.place, calls: [Call { day: 5 }] })
  check_crash(two_files(), 3, late, 3)
}

test "a missing row is flagged with its file's change, even after a crash" with scenarios {
  set_time_limit(300s)
  var first = two_files()
  first[0].updates_row = false
  check_crash(first, 3, [], 3)
}

test "a drawn tree recovers from a crash" (
  first: Deliveries,
  cutoff: Day,
  late: Deliveries,
  next_cutoff: Day,
) with scenarios {
  set_time_limit(300s)

  // The row of a sender who doesn't update it would depend on how far the first run got.
  check_crash(
    first,
    cutoff,
    late.map(delivery => Delivery { ..delivery, updates_row: true }),
    next_cutoff,
  )
}

fn check_policy_change(first: [Delivery], cutoff: Day, policy: Policy?, next_policy: Policy?) {
  with_empty_tree(() => {
    var original = planted(first)
    adopt(edit original, policy)
    crashed = simulate(() => run_command(command_for(cutoff, policy)))
    check_recovery(original, cutoff, crashed.stdout, [], cutoff, next_policy)
  })
}

test "a hold that's placed after a crash saves each file that hadn't been changed" with scenarios {
  set_time_limit(300s)
  check_policy_change(two_files(), 3, none, Policy { holds: [model.Hold { party: none }] })
}

test "a drawn tree recovers from a crash under another policy" (
  first: Deliveries,
  cutoff: Day,
  policy: Policy,
  next_policy: Policy?,
) with scenarios {
  set_time_limit(300s)
  check_policy_change(first, cutoff, policy, next_policy)
}

test "what's appended after a kill survives a later power cut" with scenarios {
  set_time_limit(300s)
  with_empty_tree(() => {
    _ = planted(two_files())
    _ = simulate(() => run_command(command_for(3)))
    late = "sms|2020-01-05|1\n"
    paths = two_files().map(first => first.place.path())
    for path in paths {
      expect run_command("append {path}", late, program: "sender").exit_code == 0
    }

    expect run_command(command_for(3)).exit_code == 1
    for path in paths {
      expect read_file(path) is some(text) and text.ends_with(late)
    }
  })
}

// A simulated power cut seldom leaves a file under both names, so this does it by hand.
test "a delivery may replace a file that a power cut left under both names" with scenarios {
  set_time_limit(300s)
  run_as_written()
  (newest, version): (Day, Str) = each((2, "old"), (3, "old"), (3, "trimmed"))
  methods: List<Method> = [each(Method.all), each(Method.all)]
  late = methods.map(method => Delivery { place: :top, method, calls: [Call { day: 5 }] })
  with_empty_tree(() => {
    original = planted([Delivery { place: :top, calls: [Call { day: 1 }, Call { day: newest }] }])

    // Each try gets one sync further, until the first to fail is the one after the change.
    for syncs in 0..300 {
      if read_file("t/a.cdr") != original.contents().get("t/a.cdr") { break }
      scenarios.main_host().edit_disk(disk => disk.syncs_before_failure = syncs)
      expect run_command(command_for(3)).exit_code == 3
    }

    scenarios.main_host().edit_disk(disk => disk.syncs_before_failure = none)
    expect run_command(version, program: "link").exit_code == 0
    check_recovery(original, 3, "", late, 3)
  })
}

test "a delivery and its row survive, at whatever point of a run they arrive" with scenarios {
  set_time_limit(300s)
  run_as_written()
  late = Delivery {
    place: each(Place.north_a, :north_b),
    method: each(Method.append, :rename),
    calls: [Call { day: 5 }],
  }

  with_empty_tree(() => {
    before = planted(two_files())
    (outcome, meddled) = run_with_meddling(command_for(3), max_operations: 300, () => {
      var tree = before
      made = catch_up(edit tree, 3)
      deliver(edit tree, late)
      (tree, made)
    })

    (delivered, made_before) = meddled else return
    var tree = copy delivered
    changes = made_before.changes + catch_up(edit tree, 3).changes
    expect outcome.stdout.lines()
        .filter(line => line.starts_with("  trim") or line.starts_with("  delete"))
        .map(line => "{line.trim()}")
      == changes
    run_both(edit tree, 3)
  })
}

test "a run that exits with 0 leaves no work in its journal, whenever a delivery arrives"
    with scenarios {
  set_time_limit(300s)
  run_as_written()
  newest: Day = each(2, 3)  // The file is deleted, or else trimmed.
  late = "sms|2020-01-0{each(1, 5)}|1\n"
  with_empty_tree(() => {
    _ = planted([Delivery { place: :top, calls: [Call { day: 1 }, Call { day: newest }] }])
    (outcome, meddled) = run_with_meddling(
      command_for(3),
      max_operations: 300,
      () => run_command("append t/a.cdr", late, program: "sender"),
    )

    if meddled is none { expect outcome.exit_code == 0 }
    if read_file("t/.expire/journal") is not none {
      expect outcome.exit_code == 3 and outcome.stdout.contains("Not finished:\n  t/a.cdr: ")
    }
  })
}

test "an old record that's appended while its file is being indexed is found next time"
    with scenarios {
  set_time_limit(300s)
  run_as_written()
  is_indexed = each(false, true)
  with_empty_tree(() => {
    before = planted([Delivery { place: :top, calls: [Call { day: 5 }] }])
    scenarios.wait(5s)
    if is_indexed { _ = run_command(command_for(3)) }
    (_, meddled) = run_with_meddling(command_for(3), max_operations: 60, () => {
      var tree = before
      deliver(edit tree, Delivery { place: :top, calls: [Call { day: 1 }] })
      scenarios.wait(5s)  // The file has come to rest again by the time that the run goes on.
      tree
    })

    if meddled is none {
      expect run_command(command_for(3)).stdout.contains("0 read, 1 unchanged")
    }

    var tree = meddled else return
    _ = catch_up(edit tree, 3)
    run_both(edit tree, 3)
  })
}
