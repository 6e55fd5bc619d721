// These tests compare what a dry run foresees with what the real run then can't finish.
import file_details
import io
import unix { FakeProcess, Process }
import server/scenarios { CommandResult, run_command }
import ./helpers { all_files, command, mixed, problems_in, with_files }

with Process = FakeProcess.new()

const other_row = "b.cdr|1|1.00|2021-01-01|2021-01-01\n"

const one_trimmed = """
  records dated before 2020-01-01
  Files: 0 kept, 1 trimmed, 0 deleted
  Records: 2 = 1 kept + 1 removed

  Removed by day and type:
    2019-12-31  SMS  1

  Changes:
    trim t/a.cdr: 1 removed, 1 kept

  """

const one_kept = """
  records dated before 2020-01-01
  Files: 1 kept, 0 trimmed, 0 deleted
  Records: 1 = 1 kept + 0 removed

  """

const one_read = "\nExamined: 1 read, 0 unchanged, 0 not billing files\n"

fn unfinished(findings: Str, problem: Str) -> CommandResult {
  CommandResult { exit_code: 3, stdout: "{findings}\nNot finished:\n  {problem}\n{one_read}" }
}

test "a dry run reports joined rows, before a real run and after it" with scenarios {
  rows = "a.cdr|2|3.00|2019-12-31|2020-01-01{other_row}"
  problem = "t/INVENTORY: line 1 may be several rows run together"
  with_files([("t/a.cdr", mixed), ("t/INVENTORY", rows)], () => {
    expect run_command("{command} -n") == unfinished("Dry run: would remove {one_trimmed}", problem)
    expect run_command(command) == unfinished("Removed {one_trimmed}", problem)
    expect run_command("{command} -n") == unfinished("Dry run: would remove {one_kept}", problem)
  })
}

test "a dry run ignores the joined rows of files that don't change" with scenarios {
  rows = "a.cdr|1|2.00|2020-01-01|2020-01-01{other_row}"
  with_files([("t/a.cdr", "SMS|2020-01-01|2\n"), ("t/INVENTORY", rows)], () => {
    expect run_command("{command} -n")
      == CommandResult { stdout: "Dry run: would remove {one_kept}{one_read}" }
  })
}

test "a dry run skips a folder with a damaged journal" with scenarios {
  problem = "t/sub/.expire/journal (damaged): the system reported an error"
  with_files([("t/a.cdr", mixed), ("t/sub/b.cdr", mixed)], () => {
    scenarios.write_file("t/sub/.expire/journal", "junk\n")
    expect run_command("{command} -n") == unfinished("Dry run: would remove {one_trimmed}", problem)
  })
}

table Target  | path: Str           | contents: Str {
  trimmed     | "t/a.cdr"           | "SMS|2019-12-31|1\nSMS|2020-01-01|2\n"
  deleted     | "t/b.cdr"           | "SMS|2019-12-31|1\n"
  inventory   | "t/INVENTORY"       | "a.cdr|2|3||\nb.cdr|1|1||\n"
  more_rows   | "t/INVENTORY"       | "a.cdr|2|3||\nb.cdr|1|1||\na.cdr|5|5||\n"
  no_rows     | "t/INVENTORY"       | "c.cdr|2|3||\nd.cdr|1|1||\n"
  journal     | "t/.expire/journal" | "junk\n"
  work_folder | "t/.expire"         | "junk\n"
}

type State =
  | plain
  | missing
  | joined
  | symbolic_link
  | hard_link
  | folder
  | unreadable
  | foreign
  | open

// Another program, which makes one target afresh.
fn meddler() -> u8 {
  [target_name, state_name] = Env.args() else return 2
  target = Target.from_name(target_name) else return 2
  state = State.from_name(state_name) else return 2
  here = io.Folder.open_to_edit(".")
  if target is :journal and here.stat("t/.expire")?.kind != :folder {
    here.remove("t/.expire")
    here.make_folders("t/.expire")
  }

  here.remove_tree(target.path)
  here.remove(target.name)
  contents = target.contents.replace("\n", if state is :joined { "" } else { "\n" })
  here.save(target.name, contents, mode: if state is :unreadable { 0o200 } else { 0o644 })
  match state {
    :missing => {}
    :symbolic_link => file_details.make_symlink_below(here, target.path, target.name)
    :hard_link => file_details.make_hard_link_in(here, target.name, target.path)
    :folder => here.make_folders(target.path)
    else => here.rename(target.name, target.path)
  }

  if state is :open {
    file = here.open_to_write(target.path)
    file.add(io.read_stdin())  // No input comes before the test ends.
  }

  0
}

fn Target.put_in(self, state: State) {
  scenarios.main_host().edit_disk(disk => disk.user = if state is :foreign { 1000 } else { 1234 })
  process = scenarios.start_command("{@name} {state.name}", program: "meddler")
  expect process.wait_for_exit(5s) == if state is :open { none } else { some(0) }
  scenarios.main_host().edit_disk(disk => disk.user = 1234)
  Process.own_user = 1234
}

type Mishaps = List<(Target, State)> where it.size <= 3
type Rounds = List<Mishaps> where it.size <= 4

fn check_rounds(rounds: Rounds) {
  with_files(
    [("t/notes.txt", "")],
    _ => meddler(),
    () => {
      for target in [Target.trimmed, :deleted, :inventory] { target.put_in(:plain) }
      for mishaps in rounds {
        for (target, state) in mishaps { target.put_in(state) }
        before = all_files()
        dry = run_command("{command} -n")
        expect all_files() == before

        real = run_command(command)
        expect problems_in(dry) == problems_in(real) and dry.exit_code == real.exit_code
        for flag in ["no row", "several rows in"] {
          expect dry.stdout.count(flag) == real.stdout.count(flag)
        }
      }
    },
  )
}

test "a dry run changes nothing, and lists just what the real run can't finish" (rounds: Rounds)
    with scenarios {
  set_time_limit(120s)
  check_rounds(rounds)
}

test "a dry run foresees what becomes of a row that an earlier run left waiting" with scenarios {
  set_time_limit(120s)
  file = each(Target.trimmed, :deleted)
  check_rounds([[(:inventory, :joined)], [(:inventory, each(State.all)), (file, each(State.all))]])
}

test "neither run lists an inventory if each of its stale rows is waiting for its file"
    with scenarios {
  check_rounds([[(:no_rows, :hard_link)], [(:trimmed, :hard_link)], [(:deleted, :hard_link)]])
}
