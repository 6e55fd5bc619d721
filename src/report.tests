import ./helpers { day }

test "the table of removals has every type, and grows only with its contents" (sizes: Set<u8>) {
  var removed = Tally()
  for size in sizes { removed.add(day("2019-12-31"), "x".repeat(Int(size) * 8), 7) }
  lines = tally_table(removed)
  expect lines.size == sizes.size
  for at, size in sizes.keys().sorted() {
    row = "2019-12-31{"x".repeat(Int(size) * 8)}7"
    expect lines[at].replace(" ", "") == row and lines[at].size <= row.size + 100
  }
}
