// Lines that were kept, but that a person should look at.

pub type Reason =
  | unreadable_date
  | unreadable_amount
  | wrong_count(stated: Text, actual: Text)
  | wrong_total(stated: Text, actual: Text)

// A run of adjacent lines. It starts at `line`, or at `trimmed_line` once the file is trimmed.
pub data Flag { reason: Reason, line: Int, trimmed_line: Int, lines: Int = 1 }

// Adjacent flags are joined, so that a file full of rubbish doesn't flood the report.
pub fn add(edit flags: List<Flag>, take flag: Flag) {
  if not flags.is_empty() {
    edit last = flags[flags.size - 1]
    if last.reason == flag.reason and last.line + last.lines == flag.line {
      last.lines += flag.lines
      return
    }
  }

  flags.push(flag)
}

pub fn Flag.describe(self, was_trimmed: Bool) -> Text {
  first = if was_trimmed { @trimmed_line } else { @line }
  place = if @lines == 1 { "line {first}" } else { "lines {first}-{first + @lines - 1}" }
  match @reason {
    :unreadable_date => "{place}: unreadable date"
    :unreadable_amount => "{place}: unreadable amount"
    :wrong_count(stated, actual) => "{place}: the count was {stated}, but should have been {actual}"
    :wrong_total(stated, actual) => "{place}: the total was {stated}, but should have been {actual}"
  }
}
