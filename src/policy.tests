import ./helpers { day, policy_of }

test "a type is matched byte for byte, apart from the spaces and tabs around it" {
  rules = policy_of("2020-01-01", [("DATA", "2021-01-01"), ("VOICE", "2015-01-01")])
  expect rules.cutoff_for(each("DATA", " DATA", "\tDATA \t")) == day("2021-01-01")
  expect rules.cutoff_for("VOICE") == day("2015-01-01")
  expect rules.cutoff_for(each("", "data", "DAT", "DATA2", "DATA\u{c}", "\u{a0}DATA"))
    == day("2020-01-01")
}

fn names_on(rules: Policy, line: Str, date: Str = "2019-03-15") -> List<Text> {
  rules.holds_on(line, day(date)).map(id => rules.names.key_at(id).utf8_lossy()).sorted()
}

test "a hold's value has to be a whole field after the third" {
  var rules = policy_of("2020-01-01")
  rules.add_hold("4477", Hold { name: "case".bytes })
  for rest in ["4477", "4477\n", "4477\r\n", "4477\r", "x||4477|4477", " \t4477 |x"] {
    expect names_on(rules, "SMS|2019-03-15|1|{rest}") == ["case"]
  }

  for line in ["4477|4477|4477", "a|b|c|44770|04477|44 77|447|*|", "a|b|c|4477\u{c}"] {
    expect names_on(rules, line).is_empty()
  }
}

test "a hold covers its first and last days, and either end may be open" {
  (first, last) = (day("2019-03-01"), day("2019-03-31"))
  var rules = policy_of("2020-01-01")
  rules.add_hold("*", Hold { name: "march".bytes, first, last })
  rules.add_hold("*", Hold { name: "since".bytes, first })
  rules.add_hold("*", Hold { name: "until".bytes, last })
  expect names_on(rules, "SMS", each("0000-01-01", "2019-02-28")) == ["until"]
  expect names_on(rules, "SMS", each("2019-03-01", "2019-03-31")) == ["march", "since", "until"]
  expect names_on(rules, "SMS", each("2019-04-01", "9999-12-31")) == ["since"]
}
