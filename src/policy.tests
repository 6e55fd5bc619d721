import ./helpers { day, policy_of }

test "a type is matched byte for byte, apart from the spaces and tabs around it" {
  rules = policy_of("2020-01-01", [("DATA", "2021-01-01"), ("VOICE", "2015-01-01")])
  expect rules.cutoff_for(each("DATA", " DATA", "\tDATA \t")) == day("2021-01-01")
  expect rules.cutoff_for("VOICE") == day("2015-01-01")
  expect rules.cutoff_for(each("", "data", "DAT", "DATA2", "DATA\u{c}", "\u{a0}DATA"))
    == day("2020-01-01")
}
