// The format of the file that --policy names:
//
//     # a comment
//     KEEP|TYPE|LIMIT
//     HOLD|NAME|VALUE|FIRST DAY|LAST DAY
import time { Date }
import ./billing
import ./policy { Hold, Policy }
import ./retention { Limit, Period }

pub table Mistake | message: Str {
  carriage_return | "it has a carriage return inside it"
  unknown_keyword | "it doesn't start with KEEP| or HOLD|"
  keep_fields     | "expected the three fields KEEP|TYPE|LIMIT"
  hold_fields     | "expected the five fields HOLD|NAME|VALUE|FIRST DAY|LAST DAY"
  empty_type      | "the type is empty"
  empty_name      | "the name is empty"
  empty_value     | "the value is empty"
  repeated_type   | "this type already has a KEEP line"
  bad_limit       | "expected a limit such as 90 days, 84 months or from 2020-01-01"
  bad_day         | "a day isn't a real YYYY-MM-DD"
  days_reversed   | "the first day is after the last"
}

pub data Refusal { line: Int, reason: Text }

// A file that was emptied by accident mustn't pass for one that lifts every hold.
pub type NoBytes {}

// Whether the policy has what this line of its file asks for.
spec fn obeys(rules: Policy, line: [u8]) -> Bool {
  opaque
  fields = line.parts('|')
  if field_at(fields, 0) == "KEEP" { return rules.cutoffs.has(field_at(fields, 1)) }
  field_at(fields, 0) != "HOLD"
    or rules.has_line(
      field_at(fields, 1),
      field_at(fields, 2),
      time.parsed_date(field_at(fields, 3)),
      time.parsed_date(field_at(fields, 4)),
    )
}

spec fn field_at(fields: [List<u8>], column: Int) -> [u8] {
  (fields.get(column) else []).trim_chars(policy.padding)
}

pub fn parse(file_name: Str, contents: [u8], cutoff: Date, today: Date) -> Policy {
  claim if succeeds { result.cutoff == cutoff }

  // No line is overlooked, or undone by a later one.
  claim if succeeds {
    lines = (contents.strip_prefix(billing.byte_order_mark) else contents).parts('\n')
    every line in lines { obeys(result, billing.content_of(line)) }
  }

  if contents.is_empty() { fail NoBytes {} }
  var rules = Policy(cutoff, file_name)
  text = contents.strip_prefix(billing.byte_order_mark) else contents
  for at, line in text.split('\n') {
    add_line(edit rules, billing.without_ending(line), today) catch e {
      reason = match e {
        Mistake(mistake) => mistake.message
        retention.BadLimit(limit) => limit.message
      }

      fail Refusal { line: at + 1, reason }
    }
  }

  rules
}

fn add_line(edit rules: Policy, line: [u8], today: Date) {
  claim if succeeds { obeys(rules, line) }
  claim every other: List<u8> {
    if obeys(old rules, other) { obeys(rules, other) }
  }

  // This comes first, since a comment could otherwise hide a hold that looks like a line of its
  // own.
  if line.has('\r') { fail Mistake.carriage_return }
  if policy.unpadded(line).is_empty() { return }

  fields = line.split('|').list().map(field => copy policy.unpadded(field))
  if fields[0] == "KEEP".bytes {
    [_, kind, limit] = fields else fail Mistake.keep_fields
    if kind.is_empty() { fail Mistake.empty_type }
    if rules.cutoffs.has(kind) { fail Mistake.repeated_type }
    rules.set_cutoff(kind, retention.cutoff(parse_limit(limit), today))
  } else if fields[0] == "HOLD".bytes {
    [_, name, value, first_day, last_day] = fields else fail Mistake.hold_fields
    if name.is_empty() { fail Mistake.empty_name }
    if value.is_empty() { fail Mistake.empty_value }
    hold = Hold { name, first: parse_end(first_day), last: parse_end(last_day) }
    if hold.first is some(first) and hold.last is some(last) and first > last {
      fail Mistake.days_reversed
    }

    rules.add_hold(value, hold)
  } else if not fields[0].starts_with("#") {
    fail Mistake.unknown_keyword
  }
}

fn parse_limit(field: [u8]) -> Limit {
  if field.strip_prefix("from ") is some(day) { return :before(parse_day(day)) }
  if field.strip_suffix(" days") is some(number) { return :days(parse_period(number)) }
  if field.strip_suffix(" months") is some(number) { return :months(parse_period(number)) }
  fail Mistake.bad_limit
}

fn parse_period(digits: [u8]) -> Period {
  number = digits.to_int() else fail Mistake.bad_limit
  Period.of(number) else fail Mistake.bad_limit
}

// Returns none for an open end.
fn parse_end(field: [u8]) -> Date? {
  if field.is_empty() { none } else { parse_day(field) }
}

fn parse_day(field: [u8]) -> Date { Date.parse(field) else fail Mistake.bad_day }
