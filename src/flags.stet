// Lines that a person should look at. A file has flags whether it's kept, trimmed or deleted.

pub type Reason =
  | unreadable_date
  | unreadable_amount
  | wrong_count(stated: Text, actual: Text)
  | wrong_total(stated: Text, actual: Text)

// A run of adjacent lines. It starts at `line`, or at `trimmed_line` once the file is trimmed.
pub data Flag { reason: Reason, line: Int, trimmed_line: Int, lines: Size = 1 }

// What a flag says of one of its lines.
pub spec data Mark { reason: Reason, line: Int, trimmed_line: Int }

pub spec fn Flag.marks(self) -> [Mark] {
  range_list(0, @lines)
    .map(at => Mark { reason: @reason, line: @line + at, trimmed_line: @trimmed_line + at })
}

pub spec fn marks(flags: [Flag]) -> [Mark] {
  opaque
  flags.flat_map(flag => flag.marks())
}

// Adjacent flags are joined, so that a file full of rubbish doesn't flood the report.
pub fn add(edit flags: List<Flag>, take flag: Flag) {
  claim marks(flags) == marks(old flags) + flag.marks()
  claim flags.last() is some(last)
    and last.reason == flag.reason
    and last.line + last.lines == flag.line + flag.lines

  if not flags.is_empty() {
    edit last = flags[flags.size - 1]
    if last.reason == flag.reason
        and last.line + last.lines == flag.line
        and last.trimmed_line + last.lines == flag.trimmed_line {
      last.lines += flag.lines
      return
    }
  }

  flags.push(flag)
}

pub fn Flag.describe(self, was_trimmed: Bool) -> Text {
  spec start = if was_trimmed { @trimmed_line } else { @line }
  claim result.bytes.starts_with(
    if @lines == 1 {
      "line ".bytes + signed_decimal(start) + ":"
    } else {
      "lines ".bytes + signed_decimal(start) + "-" + signed_decimal(start + @lines - 1) + ":"
    }
  )

  first = if was_trimmed { @trimmed_line } else { @line }
  place = if @lines == 1 { "line {first}" } else { "lines {first}-{first + @lines - 1}" }
  match @reason {
    :unreadable_date => "{place}: unreadable date"
    :unreadable_amount => "{place}: unreadable amount"
    :wrong_count(stated, actual) => "{place}: the count was {stated}, but should have been {actual}"
    :wrong_total(stated, actual) => "{place}: the total was {stated}, but should have been {actual}"
  }
}
