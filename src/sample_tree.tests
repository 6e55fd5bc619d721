// A small tree with a file to keep, one to delete and one to trim, and what a run makes of it.
import server/scenarios { read_file }
import ./helpers { files_containing, with_files }

pub const expired = "HDR|old\nSMS|2019-12-31|0.10\nDATA|2018-05-05|3\nCOUNT|2\nTOTAL|3.10\n"
pub const recent = "HDR|new\nSMS|2020-01-01|0.10\nCOUNT|1\nTOTAL|0.1"

pub const before_trim = "HDR|mix\nVOICE|2024-02-02|2.50\nSMS|2019-12-31|0.10\nSMS|2020-01-01|0.25\n"
  + "COUNT|3\nTOTAL|2.85\n"

pub const after_trim = "HDR|mix\nVOICE|2024-02-02|2.50\nSMS|2020-01-01|0.25\nCOUNT|2\nTOTAL|2.75\n"

pub const old_inventory = "2026.cdr|2|3.10|2018-05-05|2019-12-31\nlost.cdr|1|1||\n"
  + "mixed.cdr|3|2.85|2019-12-31|2024-02-02\n"

pub const new_inventory = "lost.cdr|1|1||\nmixed.cdr|2|2.75|2020-01-01|2024-02-02\n"

pub fn with_tree(scene: fn()) {
  with_files(
    [
      ("t/2001.cdr", recent),
      ("t/notes.txt", expired),
      ("t/north/2026.cdr", expired),
      ("t/north/mixed.cdr", before_trim),
      ("t/north/INVENTORY", old_inventory),
    ],
    scene,
  )
}

pub fn expect_finished() {
  expect read_file("t/2001.cdr") == recent and read_file("t/north/2026.cdr") is none
  expect read_file("t/north/mixed.cdr") == after_trim
  expect read_file("t/north/INVENTORY") == new_inventory
  expect files_containing("|2019-12-31|") == 1
}
