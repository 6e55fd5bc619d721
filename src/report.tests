import ./helpers { day, policy_of }

test "the table of removals has every type, and grows only with its contents" (sizes: Set<u8>) {
  var removed = Tally()
  for size in sizes { removed.add(day("2019-12-31"), "x".repeat(Int(size) * 8), 7) }
  lines = tally_table(removed)
  expect lines.size == sizes.size
  for at, size in sizes.keys().sorted() {
    row = "2019-12-31{"x".repeat(Int(size) * 8)}7"
    expect lines[at].replace(" ", "") == row and lines[at].size <= row.size + 100
  }
}

test "a row's flag follows those of its own file's lines, whatever the files are called" {
  paths: List<Text> = ["t/a.cdr", "t/a.cdr: line 1: b.cdr", "t/c: lines.cdr"]
  var file = Sieve(Frozen.of(policy_of("2020-01-01"))), output = List<u8>()
  for line in ["COUNT|: 5\n", "TOTAL|1: line\n", "rubbish\n"] { file.sift(line, edit output) }
  var account = Account()
  for path in paths { account.add(Account.of_unfinished_file(path, file)) }
  account.flag_rows(paths.reversed(), :missing)
  expect account.flags == paths.flat_map(
    path => flag_lines(path, file, was_trimmed: false) + ["{path}: no row in its inventory"]
  )
}
