// The format of a folder's inventory, which has a row for each billing file:
//
//     NAME|RECORDS|TOTAL|OLDEST|NEWEST|anything
import system
import time
import ./billing
import ./money
import ./sieve { Summary }

pub const file_name = "INVENTORY"
const max_name_bytes = 255  // This is Linux's limit.

pub type Update = deleted | holds(Summary)

spec fn row_for(line: [u8], summary: Summary) -> [u8] {
  opaque
  row = billing.content_of(line)
  fields = row.parts('|')
  fields[0] + figures_of(summary) + further_columns(fields) + line[row.size..]
}

spec fn figures_of(summary: Summary) -> [u8] {
  amounts = "|".bytes + signed_decimal(summary.records) + "|" + money.written(summary.total)
  dates = summary.dates else return amounts + "||"
  amounts + "|" + time.date_text(dates.oldest) + "|" + time.date_text(dates.newest)
}

spec fn further_columns(fields: [List<u8>]) -> [u8] {
  fields[min(5, fields.size)..].flat_map(field => "|".bytes + field)
}

// This stands for `updates.get`, which can't be given bytes that a proof has built.
spec fn update_for(name: [u8], updates: Map<Text, Update>) -> Update? {
  opaque
  updates.entry_list().first_where(entry => entry.key.bytes == name)?.value
}

proof fn update_is_found(name: Text, updates: Map<Text, Update>) {
  claim updates.get(name) == update_for(name, updates)
}

spec fn rows_after(rows: [u8], updates: Map<Text, Update>) -> [u8] {
  if rows.is_empty() { return [] }
  line = rows[..min(rows.find_or_end('\n') + 1, rows.size)]
  later = rows_after(rows[line.size..], updates)
  name = system.escaped_name(billing.content_of(line).parts('|')[0])
  match update_for(name, updates) {
    none => line + later
    some(:deleted) => later
    some(:holds(summary)) => row_for(line, summary) + later
  }
}

// Rewrites or drops the rows of the named files, and keeps every other byte.
pub fn updated(contents: [u8], updates: Map<Text, Update>) -> List<u8> {
  claim if contents.starts_with(billing.byte_order_mark) {
    result == contents[..3] + rows_after(contents[3..], updates)
  } else {
    result == rows_after(contents, updates)
  }

  var rest = contents.strip_prefix(billing.byte_order_mark) else contents
  var output = copy contents[..contents.size - rest.size]
  spec whole = output + rows_after(rest, updates)
  while not rest.is_empty() {
    invariant output + rows_after(rest, updates) == whole

    line = rest.first_items(rest.find_or_end('\n') + 1)
    rest = rest[line.size..]
    name = name_in(line)
    proof update_is_found(name, updates)
    match updates.get(name) {
      none => output.extend(line)
      some(:deleted) => {}
      some(:holds(summary)) => output.append(updated_row(line, summary))
    }
  }

  output
}

// The names whose rows `updated` would find, and how many each has.
pub fn row_counts(contents: [u8]) -> Map<Text, Int> {
  rows = contents.strip_prefix(billing.byte_order_mark) else contents
  var counts = Map<Text, Int>()
  for line in rows.split('\n') { counts.increment(name_in(line)) }
  counts
}

fn name_in(line: [u8]) -> Text {
  system.decode_file_name(billing.without_ending(line).cut('|').0)
}

fn updated_row(line: [u8], summary: Summary) -> List<u8> {
  claim result == row_for(line, summary)

  row = billing.without_ending(line)
  dates = if summary.dates is some(range) { "{range.oldest}|{range.newest}" } else { "|" }
  var output = concat([row.cut('|').0, "|{summary.records}|{money.format(summary.total)}|{dates}"])
  for column, field in row.split('|').list() {
    invariant output
      == row.parts('|')[0] + figures_of(summary) + further_columns(row.parts('|')[..column])

    if column >= 5 { output.append(concat(["|", field])) }
  }

  output.extend(line[row.size..])
  output
}

// Returns the number of a line that may be several rows, one of which is for a named file.
// `updated` would miss that row, or destroy the ones after it.
pub fn find_joined_rows(contents: [u8], updates: Map<Text, Update>) -> Int? {
  at = try contents.split('\n')
    .list()
    .find_where(
      line => is_joined(line) and line.split('|').any(field => ends_with_name(field, updates))
    )
  at + 1
}

// A further column may mention a file, so a second row has to have a count and three more fields.
fn is_joined(line: [u8]) -> Bool {
  fields = line.split('|').list()
  for column in 1..fields.size - 4 {
    if billing.is_billing_name(fields[column].utf8_lossy())
        and fields[column + 1].parse_digits(10) is not none {
      return true
    }
  }

  line.trim_end().has('\r')
}

// A joined row's name is run into the last field of the row before it.
fn ends_with_name(field: [u8], updates: Map<Text, Update>) -> Bool {
  for size in 1..=min(field.size, max_name_bytes) {
    if updates.has(system.decode_file_name(field.last_items(size))) { return true }
  }

  false
}
