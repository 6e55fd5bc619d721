// What several files of tests need. Most of it is for running the real main on a simulated machine.
import sim
import time { Date }
import server/scenarios { CommandResult, run_command }
import ./main
import ./policy { Policy }

pub const command = "t --before 2020-01-01"

// The last record that `command` removes, and the first that it keeps.
pub const outdated = "SMS|2019-12-31|1\n"
pub const retained = "SMS|2020-01-01|2\n"

// A file that `command` trims.
pub const mixed = "{outdated}{retained}COUNT|2\nTOTAL|3\n"

pub fn day(text: Str) -> Date { Date.parse(text) else panic("that should be a date") }

pub fn policy_of(cutoff: Str, cutoffs: [(Str, Str)] = []) -> Policy {
  var rules = Policy(day(cutoff))
  for (kind, first_kept) in cutoffs { rules.set_cutoff(kind, day(first_kept)) }
  rules
}

// Runs the scene on a machine that has the program, and these paths with these contents.
pub fn with_files(
  files: [(Text, Text)],
  other_programs: concurrent fn(Str) -> u8 = scenarios.no_other_programs,
  scene: fn(),
) {
  scenarios.run(
    main.main,
    autostart: false,
    files: files.map(file => (file.0[..], file.1.bytes)),
    other_programs: other_programs,
    scene,
  )
}

pub fn with_one_file(contents: Str, scene: fn()) { with_files([("t/a.cdr", contents)], scene) }

pub fn all_files() -> Map<Text, List<u8>> {
  scenarios.main_host().edit_disk(disk => copy disk.files)
}

pub fn files_containing(text: Str) -> Int { all_files().count((_, bytes) => bytes.contains(text)) }

pub fn set_free_bytes(free: Int) {
  scenarios.main_host().edit_disk(disk => disk.free_bytes = free)
}

pub fn problems_in(outcome: CommandResult) -> List<Text> { lines_under("Not finished", outcome) }

pub fn flags_in(outcome: CommandResult) -> List<Text> { lines_under("Flagged", outcome) }

fn lines_under(title: Str, outcome: CommandResult) -> List<Text> {
  rest = outcome.stdout.cut_text("\n{title}:\n").1 else return []
  rest.cut_text("\n\n").0.lines().map(line => "{line.trim_prefix("  ")}")
}

// Runs the program, and calls `meddle` just before one of its file operations, trying each in turn.
// What `meddle` returns is none if the run ended first. `max_operations` is more than a run makes.
pub fn run_with_meddling<T>(
  arguments: Str,
  max_operations: Int,
  meddle: concurrent fn() -> T,
) -> (CommandResult, T?) {
  operation = each(1..=max_operations)
  (outcome, meddled) =
    sim.pause_at_file_operation(operation, 1m, () => run_command(arguments), _ => meddle())
  if operation == max_operations { expect meddled is none }  // So no operation was left out.
  (outcome, meddled)
}

// The same for `command`, except that `meddle` comes afterwards if the run ended first.
pub fn run_beside(meddle: concurrent fn()) -> CommandResult {
  (outcome, meddled) = run_with_meddling(command, max_operations: 400, meddle)
  if meddled is none { meddle() }
  outcome
}
