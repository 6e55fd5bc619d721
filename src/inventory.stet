// The format of a folder's inventory, which has a row for each billing file:
//
//     NAME|RECORDS|TOTAL|OLDEST|NEWEST|anything
import system
import ./billing
import ./money
import ./sieve { Summary }

pub const file_name = "INVENTORY"

pub type Update = deleted | holds(Summary)

// Rewrites or drops the rows of the named files, and keeps every other byte.
pub fn updated(contents: [u8], updates: Map<Text, Update>) -> List<u8> {
  var rest = contents.strip_prefix(billing.byte_order_mark) else contents
  var output = copy contents[..contents.size - rest.size]
  while not rest.is_empty() {
    line = rest.first_items(rest.find_or_end('\n') + 1)
    rest = rest[line.size..]
    name = system.decode_file_name(billing.without_ending(line).cut('|').0)
    match updates.get(name) {
      none => output.extend(line)
      some(:deleted) => {}
      some(:holds(summary)) => output.append(updated_row(line, summary))
    }
  }

  output
}

fn updated_row(line: [u8], summary: Summary) -> List<u8> {
  row = billing.without_ending(line)
  dates = if summary.dates is some(range) { "{range.oldest}|{range.newest}" } else { "|" }
  var output = concat([row.cut('|').0, "|{summary.records}|{money.format(summary.total)}|{dates}"])
  for column, field in row.split('|').list() {
    if column >= 5 { output.append(concat(["|", field])) }
  }

  output.extend(line[row.size..])
  output
}
