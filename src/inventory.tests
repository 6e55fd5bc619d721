import ./helpers { day }
import ./sieve { DateRange }

fn after_changes(contents: Str) -> Text {
  dates = DateRange { oldest: day("2020-01-01"), newest: day("2021-02-03") }
  var updates = Map<Text, Update>()
  updates["gone.cdr"] = :deleted
  updates["a.cdr"] = :holds(Summary { records: 2, total: 1_500_000, dates })
  updates["undated.cdr"] = :holds(Summary { records: 1 })
  updated(contents, updates).utf8_lossy()
}

expect after_changes("") == ""
expect after_changes("# north\ngone.cdr|1|1||\nb.cdr|?\ngone.cdr") == "# north\nb.cdr|?\n"
expect after_changes("undated.cdr|9|9|2001-01-01|2001-01-01\n") == "undated.cdr|1|0.00||\n"
expect after_changes("\u{feff}a.cdr") == "\u{feff}a.cdr|2|1.50|2020-01-01|2021-02-03"

test "a row keeps its ending and its further columns" {
  expect after_changes("a.cdr|9|9|x|y|box 7|\r\n")
    == "a.cdr|2|1.50|2020-01-01|2021-02-03|box 7|\r\n"
}

test "only a whole name matches" {
  others = "aa.cdr|1\na.cdr.gz|1\n\nx|gone.cdr\nA.CDR|1"
  expect after_changes(others) == others
}

test "with no updates, any bytes are kept" (contents: List<u8>) {
  expect updated(contents, Map()) == contents
}

test "a row that only mentions another file isn't taken for two" {
  updates = Map<Text, Update>.of_pairs([("a.cdr", :deleted)])
  rest = each("", "|copy of b.cdr", "|b.cdr|7", "|b.cdr|box|7|shelf|2") + each("", "\r\n", "\r\r\n")
  expect find_joined_rows("a.cdr|1|1||{rest}", updates) is none
}
