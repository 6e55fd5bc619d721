// These tests run the real main beside failures, other runs and deliveries.
import server/scenarios { read_file, run_command, write_file }
import ./helpers { command, files_containing, run_beside, with_one_file }
import ./sample_tree {
  after_trim, before_trim, expect_finished, expired, new_inventory, old_inventory, recent,
  with_tree,
}

test "a report that couldn't be printed comes with the next run's" with scenarios {
  with_tree(() => {
    process = scenarios.start_command(command)
    process.close_output()
    expect process.wait_for_exit(1m) == 3

    next = run_command(command).stdout
    (_, earlier) = next.cut_text("Left unreported by an earlier run")
    expect earlier is some(text) and text.contains("2019-12-31  SMS   2")
    expect not run_command(command).stdout.contains("earlier run")
  })
}

test "whatever fails, no record is lost, and the next run finishes and reports" with scenarios {
  set_time_limit(120s)
  with_tree(() => {
    first = simulate(() => run_command(command))
    expect read_file("t/2001.cdr") == recent
    expect read_file("t/north/mixed.cdr") == before_trim
      or read_file("t/north/mixed.cdr") == after_trim
    if first.exit_code == 0 { expect_finished() }

    second = run_command(command)
    expect second.exit_code == 0
    scenarios.power_loss()
    expect_finished()

    reports = first.stdout + second.stdout
    expect reports.contains("delete t/north/2026.cdr: 2 removed")
    expect reports.contains("trim t/north/mixed.cdr: 1 removed, 2 kept")
    expect second.stdout.count("2026.cdr") <= 1 and second.stdout.count("mixed.cdr") <= 1
  })
}

test "two runs at once act as if one ran after the other" with scenarios {
  set_time_limit(120s)
  other = each("t --before 2020-01-02", "t --before 2020-01-02 -n")
  with_tree(() => scenarios.check_concurrent(command, other))
}

test "a run on part of the tree can overlap a run on all of it" with scenarios {
  set_time_limit(120s)
  with_tree(() => {
    _ = run_beside(() => {
      expect run_command("t/north --before 2020-01-01").exit_code == 0
    })

    expect_finished()
  })
}

test "a delivery survives, at whatever point of a run it arrives" with scenarios {
  set_time_limit(120s)
  late = "SMS|2025-05-05|9.00\n"
  (path, before) = each(
    ("t/north/mixed.cdr", before_trim[..]),
    ("t/north/2026.cdr", expired[..]),
    ("t/north/INVENTORY", old_inventory[..]),
  )

  with_tree(() => {
    _ = run_beside(() => write_file(path, "{before}{late}"))
    expect read_file(path) is some(now) and now.ends_with(late)

    // This sender adds no row, so a file that it brings back may have none.
    lacks_row =
      read_file("t/north/2026.cdr") is not none and read_file("t/north/INVENTORY") == new_inventory
    next = run_command(command)
    expect next.exit_code == if lacks_row { 1 } else { 0 }
    expect next.stdout.contains("t/north/2026.cdr: no row in its inventory") == lacks_row
    expect read_file(path) is some(later) and later.ends_with(late)
    expect files_containing("SMS|2019-12-31") == 1
  })
}

test "a file that's delivered again just after its deletion has its stale row reported"
    with scenarios {
  set_time_limit(120s)
  with_one_file(expired, () => {
    write_file("t/INVENTORY", "a.cdr|2|3.10|2018-05-05|2019-12-31\n")
    outcome = run_beside(() => write_file("t/a.cdr", recent))
    if read_file("t/INVENTORY") != "" {
      expect outcome.exit_code == 3 or not outcome.stdout.contains("delete t/a.cdr")
    }
  })
}
