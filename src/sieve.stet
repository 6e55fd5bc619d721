// Decides what becomes of each line of a billing file, and so of the file. It uses no ports.
import time { Date }
import ./billing { Control, Record }
import ./flags { Flag, Mark }
import ./money
import ./policy { NameId, Policy }
import ./retention
import ./spelling
import ./tally { Held, Tally }

pub data DateRange { oldest: Date, newest: Date }

// Describes some records. `dates` is none if none of them has a readable date.
pub data Summary { records: Int = 0, total: money.Total = 0, dates: DateRange? = none }

pub fn Summary.has_expired(self, cutoff: Date) -> Bool {
  @dates is some(dates) and retention.is_expired(dates.oldest, cutoff)
}

pub spec fn reaches(oldest: Map<List<u8>, Date>, group: [u8], day: Date) -> Bool {
  oldest.get(group) is some(first) and first <= day
}

// Whether this describes just the records that `before` does, and one more.
spec fn Summary.has_grown(self, before: Summary, record: Record) -> Bool {
  @records == before.records + 1
    and @total == before.total + (record.amount else 0)
    and if record.date is some(day) {
      @dates is some(dates)
        and dates.oldest
          == (if before.dates is some(had) and had.oldest < day { had.oldest } else { day })
        and dates.newest
          == (if before.dates is some(had) and had.newest > day { had.newest } else { day })
    } else {
      @dates == before.dates
    }
}

fn Summary.add(edit self, record: Record) {
  @records += 1
  if record.amount is some(amount) { @total += amount }
  if record.date is some(day) {
    dates = @dates else DateRange { oldest: day, newest: day }
    @dates = DateRange { oldest: min(dates.oldest, day), newest: max(dates.newest, day) }
  }
}

// What the next count or total line should say, in the original file and in the trimmed one.
data Balance { original: i128 = 0, kept: i128 = 0 }

spec fn Balance.is_zero(self) -> Bool { @original == 0 and @kept == 0 }

spec fn Balance.has_grown(self, before: Balance, share: Int, is_kept: Bool) -> Bool {
  @original == before.original + share and @kept == before.kept + if is_kept { share } else { 0 }
}

spec fn is_past_cutoff(record: Record, rules: Policy) -> Bool {
  record.date is some(day) and not rules.is_in_period(record.kind, day)
}

spec fn is_held_by(name: NameId, line: [u8], record: Record, rules: Policy) -> Bool {
  is_past_cutoff(record, rules) and record.date is some(day) and rules.covers(name, line, day)
}

spec fn is_held(line: [u8], record: Record, rules: Policy) -> Bool {
  is_past_cutoff(record, rules) and record.date is some(day) and rules.is_covered(line, day)
}

spec fn is_retained(line: [u8], record: Record, rules: Policy) -> Bool {
  not is_past_cutoff(record, rules) or is_held(line, record, rules)
}

pub type Verdict = keep | delete | trim

// One pass over one file.
pub type Sieve {
  pub readonly rules: Frozen<Policy>,
  pub readonly original_count: Int = 0,
  pub readonly kept: Summary = Summary {},
  pub readonly removed: Tally = Tally(),
  pub readonly held: Held = Held(),  // These are among the kept.
  pub readonly flags: List<Flag> = [],

  // The oldest kept date in each of the policy's groups. It's left empty if there's only one
  // cutoff.
  pub readonly oldest: Map<List<u8>, Date> = Map(),
  line_number: Int = 0,
  count: Balance = Balance {},
  total: Balance = Balance {},
}
  claim @kept.records + @removed.total == @original_count

// Whether this line has to be flagged, if it comes next.
spec fn Sieve.needs_flag(self, line: [u8], parsed: billing.Line) -> Bool {
  match parsed {
    :record(record) =>
      record.date is none or (record.amount is none and is_retained(line, record, @rules))
    :header | :blank => false
    :count(control) =>
      not (control.figure.parse_digits(10) is some(stated) and stated == @count.original)
    :total(control) => not money.is_stated(control.figure, @total.original)
  }
}

spec fn Sieve.is_reason_for(self, line: billing.Line, reason: flags.Reason) -> Bool {
  match (line, reason) {
    (:record(record), :unreadable_date) => record.date is none
    (:record(record), :unreadable_amount) => record.date is not none
    (:count(control), :wrong_count(stated, actual)) =>
      stated == control.figure.utf8_lossy() and actual == signed_decimal(@count.original)
    (:total(control), :wrong_total(stated, actual)) =>
      stated == control.figure.utf8_lossy() and actual == money.written(@total.original)
    else => false
  }
}

pub fn Sieve.new(take rules: Frozen<Policy>) -> Sieve {
  claim identical(result.rules, rules) and result.original_count == 0 and result.kept == Summary {}
  claim result.removed.counts.is_empty() and result.count.is_zero() and result.total.is_zero()
  claim result.flags.is_empty() and result.line_number == 0 and result.oldest.is_empty()
  claim result.held.total == 0 and result.held.counts.is_empty()

  Sieve { rules }
}

// Takes the file's next line, with its ending, and appends what the trimmed file has in its place.
pub fn Sieve.sift(edit self, line: [u8], edit output: List<u8>) {
  claim identical(@rules, old @rules)

  // Only a record that's past its cutoff and isn't held is dropped. The others are copied exactly.
  claim match billing.parse(line) {
    :record(record) => @original_count == old @original_count + 1
      and if not is_retained(line, record, @rules) {
        output == old output and @removed.total == old @removed.total + 1
      } else {
        output == old output + line and @kept.records == old @kept.records + 1
      }
    :header | :blank => output == old output + line and @original_count == old @original_count
    :count(_) | :total(_) => @original_count == old @original_count
  }

  // A count or total line gets the figure for the records kept since the last line of its kind.
  claim match billing.parse(line) {
    :record(record) => @count.has_grown(old @count, 1, is_retained(line, record, @rules))
      and @total.has_grown(old @total, record.amount else 0, is_retained(line, record, @rules))
    :header | :blank => @count == old @count and @total == old @total
    :count(control) => @count.is_zero()
      and @total == old @total
      and output == old output + control.before + signed_decimal(old @count.kept) + control.after
    :total(control) => @total.is_zero()
      and @count == old @count
      and output == old output + control.before + money.written(old @total.kept) + control.after
  }

  // A removal is counted under its own day and type, and under no other.
  claim every key: (Date, Text) {
    is_removed = billing.parse(line) is :record(record)
      and record.date == key.0
      and not is_retained(line, record, @rules)
      and spelling.of(record.kind) == key.1
    @removed.count_of(key) == (old @removed).count_of(key) + if is_removed { 1 } else { 0 }
  }

  // A held record is counted once in all, and once under each name that covers it.
  claim if billing.parse(line) is :record(record) and is_held(line, record, @rules) {
    @held.total == old @held.total + 1 and every name: NameId {
      @held.count_of(name)
        == (old @held).count_of(name) + if is_held_by(name, line, record, @rules) { 1 } else { 0 }
    }
  } else {
    identical(@held, old @held)
  }

  // The figures for the inventory take in each kept record, and nothing else.
  claim if billing.parse(line) is :record(record) and is_retained(line, record, @rules) {
    @kept.has_grown(old @kept, record)
  } else {
    @kept == old @kept
  }

  // No kept record is older than the date that the index is given for its group.
  claim if not @rules.cutoffs.is_empty()
      and billing.parse(line) is :record(record)
      and record.date is some(day)
      and is_retained(line, record, @rules) {
    reaches(@oldest, @rules.group(record.kind), day)
  }

  claim every group: List<u8>, day: Date {
    if reaches(old @oldest, group, day) { reaches(@oldest, group, day) }
  }

  // Earlier flags stay as they are, and a new one gives its line's place in both versions.
  claim @line_number == old @line_number + 1
  claim if (old self).needs_flag(line, billing.parse(line)) {
    @flags.last() is some(flag)
      and (old self).is_reason_for(billing.parse(line), flag.reason)
      and flags.marks(@flags)
        == flags.marks(old @flags) + [
          Mark {
            reason: flag.reason,
            line: @line_number,
            trimmed_line: @line_number - @removed.total,
          },
        ]
  } else {
    @flags == old @flags
  }

  @line_number += 1
  match billing.parse(line) {
    :record(record) => if @admit(line, record) { output.extend(line) }
    :header | :blank => output.extend(line)
    :count(control) => output.append(@correct_count(control))
    :total(control) => output.append(@correct_total(control))
  }
}

pub fn Sieve.verdict(self) -> Verdict {
  // A file goes whole only if every record in it has expired, and is left alone only if none has.
  claim (result is :delete) == (@removed.total == @original_count and @original_count != 0)
  claim (result is :keep) == (@kept.records == @original_count)

  if @removed.total == 0 { :keep } else if @kept.records == 0 { :delete } else { :trim }
}

// Counts the record, and returns whether it's kept.
fn Sieve.admit(edit self, line: [u8], record: Record) -> Bool {
  amount = record.amount else 0  // A total is the sum of the amounts that can be read.
  @original_count += 1
  @count.original += 1
  @total.original += amount
  if record.date is some(day) and retention.is_expired(day, @rules.cutoff_for(record.kind)) {
    if @rules.holds.is_empty() or not count_if_held(@rules, line, day, edit @held) {
      @removed.add(day, spelling.of(record.kind), 1)
      return false
    }
  }

  if not @rules.cutoffs.is_empty() and record.date is some(day) {
    edit oldest = @oldest.get_or_insert(@rules.group_of(record.kind), day)
    oldest = min(oldest, day)
  }

  @kept.add(record)
  @count.kept += 1
  @total.kept += amount
  if record.date is none {
    @flag(:unreadable_date)
  } else if record.amount is none {
    @flag(:unreadable_amount)
  }

  true
}

// Returns whether a hold covers the record.
fn count_if_held(rules: Policy, line: [u8], day: Date, edit held: Held) -> Bool {
  claim result == rules.is_covered(line, day)
  claim if result {
    held.total == old held.total + 1 and every name: NameId {
      held.count_of(name)
        == (old held).count_of(name) + if rules.covers(name, line, day) { 1 } else { 0 }
    }
  } else {
    identical(held, old held)
  }

  names = rules.holds_on(line, day)
  if names.is_empty() { return false }
  held.add(names)
  true
}

fn Sieve.correct_count(edit self, control: Control) -> List<u8> {
  count = replace(edit @count, Balance {})
  if not (control.figure.parse_digits(10) is some(stated) and stated == count.original) {
    @flag(:wrong_count(control.figure.utf8_lossy(), "{count.original}"))
  }

  concat([control.before, "{count.kept}", control.after])
}

fn Sieve.correct_total(edit self, control: Control) -> List<u8> {
  total = replace(edit @total, Balance {})
  if not money.states(control.figure, total.original) {
    @flag(:wrong_total(control.figure.utf8_lossy(), money.format(total.original)))
  }

  concat([control.before, money.format(total.kept), control.after])
}

fn Sieve.flag(edit self, take reason: flags.Reason) {
  trimmed_line = @line_number - @removed.total
  flags.add(edit @flags, Flag { reason, line: @line_number, trimmed_line })
}
