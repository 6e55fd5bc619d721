// The format of a billing file's lines:
//
//     HDR|anything
//     TYPE|DATE|AMOUNT|anything
//     COUNT|number of records
//     TOTAL|sum of their amounts
import time { Date }
import ./money

// The date and the amount are none if they can't be read.
pub data Record { kind: [u8], date: Date?, amount: Int? }

// A count or total line, split around its figure.
pub data Control { before: [u8], figure: [u8], after: [u8] }

pub type Line = record(Record) | count(Control) | total(Control) | header | blank

pub const byte_order_mark = "\u{feff}"

pub fn is_billing_name(name: Str) -> Bool { name.lower_ascii().ends_with(".cdr") }

// Takes a line with its ending. Whatever isn't recognized as something else is a record.
pub fn parse(line: [u8]) -> Line {
  content = without_ending(line)
  text = content.strip_prefix(byte_order_mark) else content
  if text.trim().is_empty() { return :blank }

  // A stray carriage return may join several records, and the first one's date can't speak for all.
  if text.has('\r') { return unreadable() }

  (kind, rest) = text.cut('|')
  fields = rest else return unreadable()
  (second, others) = fields.cut('|')
  if kind == "HDR".bytes { return :header }
  if kind == "COUNT".bytes or kind == "TOTAL".bytes {
    // A delivery that's appended after a last line with no ending joins a record to the figure.
    if second.any(byte => byte.is_letter()) { return unreadable() }
    start = content.size - fields.size
    control = Control { before: line[..start], figure: second, after: line[start + second.size..] }
    return if kind == "COUNT".bytes { :count(control) } else { :total(control) }
  }

  (third, free_text) = (others else []).cut('|')
  amount = money.parse(third)

  // A record that's joined to this one runs its type into the amount, and its date comes next.
  if amount is none and not third.is_empty() and free_text is some(tail) {
    if parse_date(tail.cut('|').0) is not none { return unreadable() }
  }

  :record(Record { kind, date: parse_date(second), amount })
}

fn unreadable() -> Line { :record(Record { kind: [], date: none, amount: none }) }

pub fn without_ending(line: [u8]) -> [u8] {
  content = line.strip_suffix("\n") else line
  content.strip_suffix("\r") else content
}

// Reads YYYY-MM-DD. A time may follow a T or a space, and doesn't affect the day.
fn parse_date(field: [u8]) -> Date? {
  if field.size > 10 and field[10] is not 'T' | ' ' { return none }
  Date.parse(try field.slice(0, 10))
}
