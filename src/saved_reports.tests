// These tests run the real main with /dev/stdout leading to a file.
import file_details
import io
import server/scenarios { read_file, run_command }
import ./helpers { command, outdated, with_files }

// A simulated program's output never reaches a file, so these unsynced bytes stand for it.
const report = "the report"

fn redirect() -> u8 {
  io.open_to_write("report.txt").add(report)
  io.make_folders("/dev")
  file_details.make_symlink("/here/report.txt", "/dev/stdout")
  0
}

fn with_redirected_output(scene: fn()) {
  with_files(
    [("t/a.cdr", outdated), ("t/north/a.cdr", outdated)],
    _ => redirect(),
    () => {
      expect run_command("", program: "shell").exit_code == 0
      scene()
    },
  )
}

test "whatever fails, each removal is in the saved report or in the next one" with scenarios {
  set_time_limit(120s)
  with_redirected_output(() => {
    first = simulate(() => run_command(command))
    scenarios.power_loss()
    is_saved = read_file("report.txt") == report
    if first.exit_code == 0 { expect is_saved }

    reports = (if is_saved { first.stdout } else { "" }) + run_command(command).stdout
    expect reports.contains("delete t/a.cdr") and reports.contains("delete t/north/a.cdr")
  })
}

test "a file that can't be found or read holds nothing up" with scenarios {
  is_missing = each(false, true)
  with_redirected_output(() => {
    if is_missing {
      scenarios.remove_file("report.txt")
    } else {
      scenarios.main_host().edit_disk(disk => with Fs, Disk, FileInfo, FileControl = edit disk {
        file_details.chmod("report.txt", 0o200)
      })
    }

    outcome = run_command(command)
    expect outcome.exit_code == 0 and outcome.stderr == ""
    expect read_file("t/.expire/journal") is none
  })
}
