// These tests run the real main on inventories that can't be updated as they stand.
import server/scenarios { read_file, run_command, write_file }
import ./helpers { command }
import ./sample_tree { expect_finished, new_inventory, old_inventory, with_tree }

test "an inventory that couldn't be updated is caught up by the next run" with scenarios {
  with_tree(() => {
    scenarios.main_host().edit_disk(disk => disk.denied = ["t/north/INVENTORY"])
    outcome = run_command(command)
    expect outcome.exit_code == 3 and outcome.stdout.contains("t/north/INVENTORY: ")
    expect outcome.stdout.contains("Records: 6 = 3 kept + 3 removed")

    scenarios.main_host().edit_disk(disk => disk.denied = [])
    again = run_command(command)
    expect again.exit_code == 0 and not again.stdout.contains("earlier run")
    expect read_file("t/north/INVENTORY") == new_inventory
  })
}

test "an inventory whose rows have run together waits until it's mended" with scenarios {
  with_tree(() => {
    joined = old_inventory.replace("\n", each("", "\r"))
    write_file("t/north/INVENTORY", joined)
    outcome = run_command(command)
    expect read_file("t/north/INVENTORY") == joined
    expect outcome.exit_code == 3
      and outcome.stdout.contains("t/north/INVENTORY: line 1 may be several rows run together")

    write_file("t/north/INVENTORY", old_inventory)
    expect run_command(command).exit_code == 0
    expect_finished()
  })
}

table Row | before: Str                              | after: Str {
  deleted | "2026.cdr|2|3.10|2018-05-05|2019-12-31"  | ""
  shrunk  | "mixed.cdr|3|2.85|2019-12-31|2024-02-02" | "mixed.cdr|2|2.75|2020-01-01|2024-02-02"
  other   | "lost.cdr|1|1||"                         | "lost.cdr|1|1||"
  noted   | "7.CDR|1|1|||box 7"                      | "7.CDR|1|1|||box 7"
}

table Ending | text: Str {
  lf         | "\n"
  cr_lf      | "\r\n"
  cr         | "\r"
  missing    | ""
}

test "however its rows end, an inventory is corrected, or else left and reported" (
  rows: Map<Row, Ending>,
) with scenarios {
  set_time_limit(120s)
  before = rows.map((row, ending) => "{row.before}{ending.text}").join("")
  after = rows
    .map((row, ending) => "{row.after}{if row is :deleted { "" } else { ending.text }}")
    .join("")
  is_row_joined = before.lines().any(
    line => [Row.deleted, :shrunk].any(
      row => line.contains(row.before) and line.trim() != row.before
    )
  )
  has_both_rows = rows.has(:deleted) and rows.has(:shrunk)
  with_tree(() => {
    write_file("t/north/INVENTORY", before)
    expect run_command(command).exit_code
      == if is_row_joined { 3 } else if has_both_rows { 0 } else { 1 }
    expect read_file("t/north/INVENTORY") == if is_row_joined { before } else { after }
  })
}
