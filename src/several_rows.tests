// These tests run the real main on files that their folder's inventory lists more than once.
import io
import server/scenarios { CommandResult, read_file, run_command, write_file }
import ./helpers { command, mixed, outdated, with_files }

const old_row = "a.cdr|1|1.00|2019-12-31|2019-12-31\n"
const new_row = "a.cdr|500|90.00|2026-01-01|2026-01-31\n"
const flag = "Flagged:\n  t/a.cdr: several rows in its inventory\n"

// Opens the inventory, and only then waits for what to append to it.
fn sender() -> u8 {
  file = io.open_to_write("t/INVENTORY")
  file.add(io.read_stdin())
  file.sync()
  0
}

test "a changed file's several rows all stay, and are flagged once" with scenarios {
  rows = "{old_row}b.cdr|1|1.00||\nc.cdr|2|3.00|2019-12-31|2020-01-01\nb.cdr|1|2.00||\n{new_row}"
  findings = """
    records dated before 2020-01-01
    Files: 0 kept, 2 trimmed, 1 deleted
    Records: 5 = 2 kept + 3 removed

    Removed by day and type:
      2019-12-31  SMS  3

    Changes:
      delete t/a.cdr: 1 removed
      trim t/b.cdr: 1 removed, 1 kept
      trim t/c.cdr: 1 removed, 1 kept

    Flagged:
      t/a.cdr: several rows in its inventory
      t/b.cdr: several rows in its inventory

    Examined: 3 read, 0 unchanged, 0 not billing files

    """

  later = """
    Removed records dated before 2020-01-01
    Files: 2 kept, 0 trimmed, 0 deleted
    Records: 2 = 2 kept + 0 removed

    Examined: 2 read, 0 unchanged, 0 not billing files

    """

  with_files([("t/a.cdr", outdated), ("t/b.cdr", mixed), ("t/c.cdr", mixed)], () => {
    write_file("t/INVENTORY", rows)
    expect run_command("{command} --dry-run")
      == CommandResult { exit_code: 1, stdout: "Dry run: would remove {findings}" }
    expect run_command(command) == CommandResult { exit_code: 1, stdout: "Removed {findings}" }
    expect run_command(command) == CommandResult { stdout: later }
    expect read_file("t/INVENTORY")
      == rows.replace("c.cdr|2|3.00|2019-12-31", "c.cdr|1|2.00|2020-01-01")
  })
}

// A run deletes a.cdr while a sender has the inventory open. The sender then adds a row for it.
fn with_waiting_row(scene: fn()) {
  with_files(
    [("t/a.cdr", outdated), ("t/INVENTORY", old_row)],
    _ => sender(),
    () => {
      delivery = scenarios.start_command("", program: "sender")
      scenarios.wait(1s)
      expect run_command(command).exit_code == 3 and read_file("t/a.cdr") is none
      delivery.type_text(new_row)
      delivery.close_input()
      expect delivery.wait_for_exit(1m) == 0
      scene()
    },
  )
}

test "a new delivery's row stays beside a waiting one, if its file is lost or cut short"
    with scenarios {
  is_cut_short = each(false, true)
  with_waiting_row(() => {
    if is_cut_short { write_file("t/a.cdr", "SMS|2026-01-01|1\n") }
    for outcome in [run_command("{command} -n"), run_command(command)] {
      expect outcome.exit_code == 1 and outcome.stdout.contains(flag)
    }

    expect run_command(command).exit_code == 0 and read_file("t/INVENTORY") == old_row + new_row
  })
}

test "whatever fails, waiting rows that stay are flagged by this run or the next" with scenarios {
  set_time_limit(120s)
  with_waiting_row(() => {
    first = simulate(() => run_command(command))
    second = run_command(command)
    expect (first.stdout + second.stdout).contains(flag)
    expect second.exit_code == if second.stdout.contains(flag) { 1 } else { 0 }
    expect read_file("t/INVENTORY") == old_row + new_row
  })
}
