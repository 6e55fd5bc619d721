import ./helpers { day }

fn parsed(contents: [u8]) -> Policy {
  parse("p.txt", contents, day("2020-01-01"), day("2027-03-31"))
}

fn policy_with(cutoffs: [(Str, Str)]) -> Policy {
  var rules = Policy(day("2020-01-01"), "p.txt")
  for (kind, cutoff) in cutoffs { rules.set_cutoff(kind, day(cutoff)) }
  rules
}

test "a limit is worked out as the options' are" {
  (limit, cutoff) = each(
    ("90 days", "2026-12-31"),
    ("+090 days", "2026-12-31"),
    ("0 days", "2027-03-31"),
    ("1 months", "2027-02-28"),
    ("84 months", "2020-03-31"),
    ("from 2027-03-31", "2027-03-31"),
  )

  expect parsed("KEEP|DATA|{limit}") == policy_with([("DATA", cutoff)])
}

test "blank lines and comments are skipped" {
  expect parsed(each("\n", " \t\r\n", "#HOLD|a|*||", "\t# a\r", "\u{feff}", "\u{feff}# a\n"))
    == policy_with([])
}

test "padding, endings and a byte-order mark are ignored, and every other byte counts" {
  var expected = policy_with([("A", "2015-01-01"), ("a", "2016-01-01")])
  expected.add_hold([0xe9], Hold { name: "Smith v #2".bytes, last: day("9999-12-31") })
  keeps = "\u{feff}KEEP | A\t| from 2015-01-01 \r\n KEEP|a|from 2016-01-01\n"
  expect parsed(concat([keeps, "HOLD| Smith v #2 |", [0xe9], " | |9999-12-31"])) == expected
}

test "the first bad line is refused, with its number and the reason" {
  (line, reason) = each(
    ("keep|B|1 days", "KEEP| or HOLD|"),
    ("|", "KEEP| or HOLD|"),
    ("\u{feff}KEEP|B|1 days", "KEEP| or HOLD|"),
    ("KEEP|B", "three fields"),
    ("KEEP|B|1 days|", "three fields"),
    ("HOLD|a|1|", "five fields"),
    ("HOLD|a|1|||", "five fields"),
    ("KEEP| |1 days", "type is empty"),
    ("HOLD|\t|1||", "name is empty"),
    ("HOLD|a|||", "value is empty"),
    ("KEEP| A |1 days", "already has"),
    ("KEEP|B|", "a limit such as"),
    ("KEEP|B|1 day", "a limit such as"),
    ("KEEP|B|90  days", "a limit such as"),
    ("KEEP|B|90 days # why", "a limit such as"),
    ("KEEP|B|-1 months", "a limit such as"),
    ("KEEP|B|99999999999999999999 days", "a limit such as"),
    ("KEEP|B|800000 days", "longer than the calendar"),
    ("KEEP|B|from 2027-04-01", "later than today"),
    ("KEEP|B|from 2019-02-29", "real YYYY-MM-DD"),
    ("HOLD|a|1|2019-02-29|", "real YYYY-MM-DD"),
    ("HOLD|a|1||2019-01-01T00:00", "real YYYY-MM-DD"),
    ("HOLD|a|1|2019-01-02|2019-01-01", "after the last"),
    ("# a\rHOLD|a|1||", "carriage return"),
    ("HOLD|a|1||\r\r", "carriage return"),
  )

  _ = parsed("KEEP|A|1 days\n\n# a\n{line}\nrubbish\n") catch Refusal(e) {
    expect e.line == 4 and e.reason.contains(reason)
    return
  }

  panic("it was accepted")
}

test "any bytes are either a policy or refused at one of their lines" (drawn: List<u8>) {
  contents = concat([each("", "KEEP|A|", "HOLD|a|1|"), drawn])
  _ = parsed(contents) catch e {
    expect match e {
      Refusal(bad) => 1 <= bad.line <= contents.split('\n').count()
      NoBytes(_) => contents.is_empty()
    }
  }
}
