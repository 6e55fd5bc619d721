import ./helpers { day, policy_of }

fn sifted(lines: [Text]) -> (Sieve, Text) { sifted_by(policy_of("2020-01-05"), lines) }

fn sifted_by(rules: Policy, lines: [Text]) -> (Sieve, Text) {
  var sieve = Sieve(Frozen.of(rules)), output = List<u8>()
  for line in lines { sieve.sift(line, edit output) }
  (sieve, output.utf8_lossy())
}

test "the cutoff's own day is kept, and the count and total are corrected" {
  (sieve, output) = sifted([
    "HDR|north\r\n",
    "SMS|2021-06-01|0.05|b\r\n",
    "SMS|2020-01-04|1.00|a\r\n",
    "VOICE|2020-01-05|-2.125|c\r\n",
    "COUNT|003|x\r\n",
    "TOTAL|-1.075",
  ])

  expect output
    == "HDR|north\r\nSMS|2021-06-01|0.05|b\r\nVOICE|2020-01-05|-2.125|c\r\n"
      + "COUNT|2|x\r\nTOTAL|-2.075"
  expect sieve.kept.dates == DateRange { oldest: day("2020-01-05"), newest: day("2021-06-01") }
  expect sieve.verdict() == :trim and sieve.flags.is_empty()
}

test "a type's own cutoff may be earlier or later than the others'" {
  rules = policy_of("2020-01-05", [("A", "2020-01-02"), ("B", "2020-01-08")])
  (sieve, output) = sifted_by(rules, [
    "A|2020-01-01|1\n", "A|2020-01-03|1\n", " A|2020-01-02|1\n", "B|2020-01-07|1\n",
    "B|2020-01-08|1\n", "C|2020-01-04|1\n", "C|2020-01-05|1\n", "D|2020-01-06|1\n",
  ])

  expect output
    == "A|2020-01-03|1\n A|2020-01-02|1\nB|2020-01-08|1\nC|2020-01-05|1\nD|2020-01-06|1\n"
  expect sieve.oldest.map((group, first) => "{group.utf8_lossy()}:{first}")
    == ["A:2020-01-02", "B:2020-01-08", ":2020-01-05"]
}

test "a held record counts as kept, and only if it's past its cutoff" {
  var rules = policy_of("2020-01-05")
  rules.add_hold("7", policy.Hold { name: "a".bytes })
  rules.add_hold("8", policy.Hold { name: "a".bytes })
  rules.add_hold("8", policy.Hold { name: "b".bytes })
  kept: List<Text> = [
    "A|2020-01-01|1|7|8\n", "A|2020-01-02|free|7\n", "A|2020-01-05|2|7\n", "A|soon|4|7\n",
  ]
  (sieve, output) = sifted_by(rules, kept + ["A|2020-01-01|8|9\n", "COUNT|5\n", "TOTAL|15\n"])

  expect output == "{kept.join("")}COUNT|4\nTOTAL|7.00\n"
  expect sieve.held.total == 2 and sieve.held.count_of(0) == 2 and sieve.held.count_of(1) == 1
  expect sieve.kept.dates?.oldest == day("2020-01-01")
  expect sieve.flags.map(flag => flag.describe(was_trimmed: true))
    == ["line 2: unreadable amount", "line 4: unreadable date"]
}

test "each batch in a file has its own count and total" {
  batch: List<Text> = ["A|2020-01-01|1\n", "A|2020-01-09|2\n", "COUNT|2\n", "TOTAL|3\n"]
  (sieve, output) = sifted(batch + batch)
  expect output == "A|2020-01-09|2\nCOUNT|1\nTOTAL|2.00\n".repeat(2)
  expect sieve.flags.is_empty()
}

test "flags give their lines before and after the trim" {
  (sieve, _) = sifted([
    "A|2020-01-01|1\n", "?\n", "A|soon|2\n", "A|2020-01-09|free\n", "COUNT|9\n", "TOTAL|9\n",
  ])

  expect sieve.flags[0].describe(was_trimmed: false) == "lines 2-3: unreadable date"
  expect sieve.flags.map(flag => flag.describe(was_trimmed: true)) == [
    "lines 1-2: unreadable date",
    "line 3: unreadable amount",
    "line 4: the count was 9, but should have been 4",
    "line 5: the total was 9, but should have been 3.00",
  ]
}

expect sifted([]).0.verdict() == :keep
expect sifted(["HDR|x\n", "COUNT|0\n"]).0.verdict() == :keep
expect sifted(["A|9999-12-31|1\n"]).0.verdict() == :keep
expect sifted(["HDR|x\n", "A|2020-01-04|free\n", "\n", "COUNT|1\n"]).0.verdict() == :delete
expect sifted(["A|2020-01-04|1\n", "A|2020-01-32|1\n"]).0.verdict() == :trim

// A day of January 2020, where 0 makes the date unreadable.
type DayOfMonth = Int where 0 <= it <= 9
type Kind = sms | voice
data Sample { kind: Kind, day: DayOfMonth, amount: i16 }

fn Sample.line(self) -> Text { "{@kind.name}|2020-01-0{@day}|{@amount}|é\n" }

test "matches a plain model" (samples: List<Sample>) {
  kept = samples.filter(sample => sample.day is 0 | 5..=9)
  (sieve, output) = sifted(samples.map(sample => sample.line()) + ["COUNT|?\n", "TOTAL|?\n"])

  expect output
    == kept.map(sample => sample.line()).join("")
      + "COUNT|{kept.size}\nTOTAL|{kept.sum(sample => Int(sample.amount))}.00\n"
  expect sieve.original_count == samples.size and sieve.kept.records == kept.size
  expect sieve.flags.filter(flag => flag.reason is :unreadable_date).sum(flag => flag.lines)
    == samples.count(sample => sample.day == 0)
  for kind in Kind.all {
    for number in 1..=4 {
      expect (sieve.removed.counts.get((day("2020-01-0{number}"), "{kind.name}")) else 0)
        == samples.count(sample => sample.kind == kind and sample.day == number)
    }
  }
}

// A record that stops at its amount, which may be empty or unreadable, with no line ending.
table LastField | text: Str {
  price         | "0.10"
  refund        | "-3"
  empty         | ""
  word          | "free"
}

data Unended { day: DayOfMonth, amount: LastField }

// A record, and the one that it was appended to, if any.
data Delivered { after: Unended?, record: Sample }

fn Delivered.line(self) -> Text {
  first = @after else return @record.line()
  "DATA|2020-01-0{first.day}|{first.amount.text}{@record.line()}"
}

// Only the second record's date shows a join.
fn Delivered.day(self) -> DayOfMonth {
  first = @after else return @record.day
  if @record.day == 0 { first.day } else { 0 }
}

test "no retained record is lost by being appended to another's amount" (lines: List<Delivered>) {
  (sieve, output) = sifted(lines.map(line => line.line()))
  for line in lines {
    if line.record.day >= 5 { expect output.contains(line.record.line()) }
  }

  kept = lines.filter(line => line.day() is 0 | 5..=9)
  days = kept.filter(line => line.day() != 0).map(line => day("2020-01-0{line.day()}"))
  expect output == kept.map(line => line.line()).join("")
  expect sieve.original_count == lines.size and sieve.kept.records == kept.size
  expect sieve.kept.total
    == kept.filter(line => line.after is none).sum(line => Int(line.record.amount) * 1_000_000)
  expect sieve.kept.dates?.oldest == days.min() and sieve.kept.dates?.newest == days.max()
  expect sieve.flags.filter(flag => flag.reason is :unreadable_date).sum(flag => flag.lines)
    == lines.count(line => line.day() == 0)
}

test "a record of any type survives being appended to a count or a total" (drawn: List<u8>) {
  kind = drawn.filter(byte => byte is not '|' | '\n')

  // README.md says that a type which reads as more of the figure can't be recognized.
  if kind.all(byte => "0123456789+-., ".has(byte)) { return }
  line = concat([each("COUNT|12", "TOTAL|-0.10", "TOTAL|"), kind, "|2020-01-05|2.50\n"])
  var sieve = Sieve(Frozen.of(policy_of("2020-01-05"))), output = List<u8>()
  sieve.sift(line, edit output)
  expect output == line and sieve.kept.records == 1
}
