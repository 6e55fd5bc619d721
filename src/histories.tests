// These tests take the real main and the model through the same deliveries and runs.
import io
import server/scenarios { read_file, run_command, write_file }
import ./main
import ./model { Day, Delivery, Tree }

fn command(cutoff: Day) -> Text { "t --before 2020-01-0{cutoff}" }

// Another program, which takes none of the locks.
fn sender() -> u8 {
  [method, name] = Env.args() else return 2
  path: Path = "{name}"
  sent = io.read_stdin()
  io.make_folders("t/north/deep")
  if method == "rename" {
    io.save(path, sent)
  } else {
    file = io.open_to_write(path)
    if method == "overwrite" { file.resize(0) }
    file.add(sent)
    file.sync()
  }

  0
}

fn with_empty_tree(scene: fn()) {
  scenarios.run(
    main.main,
    autostart: false,
    files: [("t/notes.txt", "")],
    other_programs: _ => sender(),
    scene,
  )
}

fn deliver(edit tree: Tree, delivery: Delivery) {
  place = delivery.place
  old_size = tree.contents().get(place.path())?.size else 0
  tree.deliver(delivery)
  text = model.text_of(tree.files[place])
  sent = text[if delivery.method is :append { old_size } else { 0 }..]
  expect run_command("{delivery.method.name} {place.path()}", sent, program: "sender").exit_code
    == 0

  if delivery.updates_row and tree.row(place) is some(row) {
    rows = read_file(place.inventory()) else ""
    others = rows.lines().filter(line => not line.starts_with(place.file))
    write_file(place.inventory(), others.map(line => "{line}\n").join("") + row)
  }
}

fn all_files() -> Map<Text, List<u8>> { scenarios.main_host().edit_disk(disk => copy disk.files) }

// A journal or a spare copy that was left behind would show here.
fn expect_on_disk(tree: Tree) {
  var contents = Map<Text, Text>()
  for path, bytes in all_files() {
    if path.starts_with("t/") and path != "t/notes.txt" and not path.ends_with("/.expire/index") {
      contents[path] = bytes.utf8_lossy()
    }
  }

  expect contents == tree.contents()
}

// Gives each flagged line a flag of its own, and puts the flagged files in order, since nothing
// says which comes first. It drops the line that depends on the index.
fn simplified(report: Str) -> Text {
  var text = "", flags = List<Text>()
  for line in report.lines() + [""] {
    if line.cut_text(": line") is (path, some(flag)) and flag.cut(':') is (place, some(reason)) {
      ends = place.trim_prefix("s").trim().split('-').filter_map(digits => digits.to_int())
      for number in ends[0]..=ends[ends.size - 1] { flags.push("{path}: line {number}:{reason}\n") }
    } else if not line.starts_with("Examined: ") {
      text += flags.sorted_by(flag => flag.cut(':').0).join("") + "{line}\n"
      flags.clear()
    }
  }

  text.trim_suffix("\n")
}

fn run_both(edit tree: Tree, cutoff: Day, is_dry_run: Bool = false) {
  before = all_files()
  outcome = run_command(command(cutoff) + if is_dry_run { " -n" } else { "" })
  findings = tree.run(cutoff, is_dry_run)
  title = if is_dry_run { "Dry run: would remove" } else { "Removed" }
  expect simplified(outcome.stdout)
    == "{title} records dated before 2020-01-0{cutoff}\n{findings.text()}\n"
  expect outcome.exit_code == if findings.flags.is_empty() { 0 } else { 1 }
  expect outcome.stderr == ""
  expect_on_disk(tree)
  if is_dry_run { expect all_files() == before }
}

type Deliveries = List<Delivery> where it.size <= 4

// Only files that have come to rest get into the index.
data Round { deliveries: Deliveries, is_hurried: Bool, cutoff: Day }
type Rounds = List<Round> where it.size <= 5

test "runs with a moving cutoff, and deliveries between them, match the model" (rounds: Rounds)
    with scenarios {
  set_time_limit(120s)
  with_empty_tree(() => {
    var tree = Tree {}
    for round in rounds {
      for delivery in round.deliveries { deliver(edit tree, delivery) }
      if not round.is_hurried { scenarios.wait(5s) }
      run_both(edit tree, round.cutoff, is_dry_run: true)
      run_both(edit tree, round.cutoff)
    }
  })
}
