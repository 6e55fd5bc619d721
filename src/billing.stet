// The format of a billing file's lines:
//
//     HDR|anything
//     TYPE|DATE|AMOUNT|anything
//     COUNT|number of records
//     TOTAL|sum of their amounts
import time { Date }
import ./money

// The date and the amount are none if they can't be read.
pub data Record { kind: [u8], date: Date?, amount: Int? }

// A count or total line, split around its figure.
pub data Control { before: [u8], figure: [u8], after: [u8] }

pub type Line = record(Record) | count(Control) | total(Control) | header | blank

pub const byte_order_mark = "\u{feff}"

// A figure may have these, even if it can't be read.
const number_bytes = ascii_set("0123456789+-., ")

pub fn is_billing_name(name: Str) -> Bool { name.lower_ascii().ends_with(".cdr") }

// These spec functions give the format as README.md does, by a line's fields.
pub spec fn content_of(line: [u8]) -> [u8] {
  if line.ends_with("\r\n") { return line[..line.size - 2] }
  if line.ends_with("\n") or line.ends_with("\r") { line[..line.size - 1] } else { line }
}

spec fn text_of(line: [u8]) -> [u8] {
  content = content_of(line)
  if content.starts_with(byte_order_mark) { content[3..] } else { content }
}

// Columns count from 0, and a field that's missing is as good as an empty one.
spec fn field_at(line: [u8], column: Int) -> [u8] { text_of(line).parts('|').get(column) else [] }

spec fn leading_day(field: [u8]) -> Date? {
  if field.size == 10 or (field.size > 10 and field[10] is 'T' | ' ') {
    time.parsed_date(field[..10])
  } else {
    none
  }
}

spec fn day_in(field: [u8]) -> Date? {
  rest = field[min(11, field.size)..].trim_start()
  if rest.is_empty() or rest[0] is '0'..='9' { leading_day(field) } else { none }
}

spec fn has_fields(line: [u8]) -> Bool { text_of(line).has('|') and not text_of(line).has('\r') }

spec fn is_tagged(line: [u8], tag: [u8]) -> Bool { has_fields(line) and field_at(line, 0) == tag }

spec fn is_control(line: [u8], tag: [u8]) -> Bool {
  is_tagged(line, tag)
    and (every byte in field_at(line, 1) { not byte.is_letter() })
    and if leading_day(field_at(line, 2)) is not none {
      every byte in field_at(line, 1) { byte is '0'..='9' | '+' | '-' | '.' | ',' | ' ' }
    }
}

spec fn is_split_at_figure(line: [u8], control: Control) -> Bool {
  control.before + control.figure + control.after == line
    and control.figure == field_at(line, 1)
    and control.before.size
      == content_of(line).size - text_of(line).size + field_at(line, 0).size + 1
}

// Takes a line with its ending. Whatever isn't recognized as something else is a record.
pub fn parse(line: [u8]) -> Line {
  // No record is taken for a line that's rewritten, or that can't keep its file from deletion.
  claim (result is :blank) == text_of(line).trim().is_empty()
  claim (result is :header) == is_tagged(line, "HDR")
  claim (result is :count(_)) == is_control(line, "COUNT")
  claim (result is :total(_)) == is_control(line, "TOTAL")
  claim if result is :count(control) | :total(control) { is_split_at_figure(line, control) }

  // A record is its first three fields, unless the line may be several that have run together.
  claim if result is :record(record) {
    amount = money.parse(field_at(line, 2))
    is_joined = is_tagged(line, "COUNT")
      or is_tagged(line, "TOTAL")
      or (field_at(line, 2).size > 0
        and amount is none
        and leading_day(field_at(line, 3)) is not none)
    if has_fields(line) and not is_joined {
      record.kind == field_at(line, 0)
        and record.date == day_in(field_at(line, 1))
        and record.amount == amount
    } else {
      record.date is none and record.amount is none
    }
  }

  content = without_ending(line)
  text = content.strip_prefix(byte_order_mark) else content
  if text.trim().is_empty() { return :blank }

  // A stray carriage return may join several records, and the first one's date can't speak for all.
  if text.has('\r') { return unreadable() }

  (kind, rest) = text.cut('|')
  fields = rest else return unreadable()
  (second, others) = fields.cut('|')
  (third, free_text) = (others else []).cut('|')
  prove field_at(line, 2) == third and field_at(line, 3) == (free_text else []).cut('|').0 by {
    parts_three(text, '|')
  }

  if kind == "HDR".bytes { return :header }
  if kind == "COUNT".bytes or kind == "TOTAL".bytes {
    // A delivery that's appended after a last line with no ending joins a record to the figure.
    if second.any(byte => byte.is_letter()) { return unreadable() }

    // Where that record's type has no ASCII letter, its date tells it from a figure such as 2€.
    if second.any(byte => not number_bytes.has(byte)) and leading_date(third) is not none {
      return unreadable()
    }

    start = content.size - fields.size
    control = Control { before: line[..start], figure: second, after: line[start + second.size..] }
    return if kind == "COUNT".bytes { :count(control) } else { :total(control) }
  }

  amount = money.parse(third)

  // A record that's joined to this one runs its type into the amount, and its date comes next.
  if amount is none and not third.is_empty() and free_text is some(tail) {
    if leading_date(tail.cut('|').0) is not none { return unreadable() }
  }

  :record(Record { kind, date: parse_date(second), amount })
}

fn unreadable() -> Line { :record(Record { kind: [], date: none, amount: none }) }

pub fn without_ending(line: [u8]) -> [u8] {
  claim result == content_of(line)

  content = line.strip_suffix("\n") else line
  content.strip_suffix("\r") else content
}

// Reads YYYY-MM-DD. A time may follow a T or a space, and doesn't affect the day.
fn parse_date(field: [u8]) -> Date? {
  claim result == day_in(field)

  if field.size > 11 and field[11..].trim_start().first() is some(first) and not first.is_digit() {
    return none
  }

  leading_date(field)
}

// Anything may follow the T or the space. That's enough to keep a line, but not to remove one.
fn leading_date(field: [u8]) -> Date? {
  claim result == leading_day(field)

  if field.size > 10 and field[10] is not 'T' | ' ' { return none }
  Date.parse(try field.slice(0, 10))
}
