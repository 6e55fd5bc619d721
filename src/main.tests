// These tests run the real main on a simulated machine.
import server/scenarios { CommandResult, read_file, run_command, write_file }

const command = "t --before 2020-01-01"
const expired = "HDR|old\nSMS|2019-12-31|0.10\nDATA|2018-05-05|3\nCOUNT|2\nTOTAL|3.10\n"
const recent = "HDR|new\nSMS|2020-01-01|0.10\nCOUNT|1\nTOTAL|0.1"

const mixed = "HDR|mix\nVOICE|2024-02-02|2.50\nSMS|2019-12-31|0.10\nSMS|2020-01-01|0.25\n"
  + "COUNT|3\nTOTAL|2.85\n"

const trimmed = "HDR|mix\nVOICE|2024-02-02|2.50\nSMS|2020-01-01|0.25\nCOUNT|2\nTOTAL|2.75\n"

fn with_tree(scene: fn()) {
  scenarios.run(
    main,
    autostart: false,
    files: [
      ("t/2001.cdr", recent),
      ("t/notes.txt", expired),
      ("t/north/2026.cdr", expired),
      ("t/north/mixed.cdr", mixed),
    ],
    scene,
  )
}

const findings = """
  records dated before 2020-01-01
  Files: 1 kept, 1 trimmed, 1 deleted
  Records: 6 = 3 kept + 3 removed

  Removed by day and type:
    2018-05-05  DATA  1
    2019-12-31  SMS   2

  Changes:
    delete t/north/2026.cdr: 2 removed
    trim t/north/mixed.cdr: 1 removed, 2 kept

  Other files and links, not examined: 1

  """

test "a dry run reports what would go, and changes nothing" with scenarios {
  with_tree(() => {
    expect run_command("{command} -n")
      == CommandResult { stdout: "Dry run: would remove {findings}" }
    expect read_file("t/north/2026.cdr") == expired and read_file("t/north/mixed.cdr") == mixed
  })
}

test "a bad command line is refused" with scenarios {
  with_tree(() => {
    (arguments, message) = each(
      ("t", "give one of"),
      ("t --keep-days 1 --keep-months 1", "give one of"),
      ("t --keep-days=-1", "--keep-days"),
      ("t --before 9000-01-01", "later than today"),
      ("t --before 2020-02-30", "--before"),
      ("nowhere --keep-days 1", "no such file or folder"),
    )

    outcome = run_command(arguments)
    expect outcome.exit_code == 2 and outcome.stderr.contains(message)
    expect read_file("t/north/mixed.cdr") == mixed
  })
}

test "a file's name can't forge a line of the report" with scenarios {
  with_tree(() => {
    write_file("t/x\nRecords: 0.cdr", expired)
    expect not run_command("{command} -n").stdout.contains("\nRecords: 0")
  })
}
