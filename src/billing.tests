fn date_of(line: Str) -> Date? {
  :record(record) = parse(line) else panic("it should be a record")
  record.date
}

test "a record has a type, a date and an amount" {
  line = "SMS|2020-02-29|0.05" + each("", "|447700900123|x") + each("", "\n", "\r\n")
  expect parse(line) == :record(Record { kind: "SMS", date: Date.of(2020, 2, 29), amount: 50_000 })
}

test "a record's day is the one that's written, whatever its time" {
  time_of_day = each("T23:59:59-08:00", " 00:00:00", "T235959Z", "  8:00 PM CET", "   ")
  expect date_of("VOICE|2020-03-01{time_of_day}|1") == Date.of(2020, 3, 1)
}

test "a date is never guessed" {
  date =
    each("", "2019-02-29", "0000-00-00", "01/02/2019", "2019-1-2", "2019-01-022", " 2019-01-02")
  expect date_of("SMS|{date}|1\n") is none
}

test "words after a date are never taken for its time" (drawn: Text) {
  words = drawn.cut('|').0.trim()
  if words.is_empty() or words.bytes.any(byte => byte.is_digit()) { return }
  expect date_of("SMS|2019-12-31{each("T", " ")}{words}{each("", " 2024-01-01")}|1") is none

  // Such a record is still recognized when it's joined to another, and so is kept.
  expect date_of("SMS|2019-12-31|1SMS|2024-01-01 {words}|1") is none
}

expect date_of("TOTAL|2.85SMS|2026-01-01|1\n") is none
expect date_of("no fields at all\n") is none
expect date_of("SMS|2001-01-01|1\rSMS|2026-01-01|1\r") is none

test "a record loses its date only to an unreadable amount with a date right after it" {
  (third, is_unreadable) = each(
    ("", false),
    ("0.10", false),
    ("-3", false),
    ("0.10VOICE", true),
    ("free", true),
    ("1,50", true),
    (" ", true),
  )

  (fourth, is_date) = each(
    ("2001-01-01", true),
    ("9999-12-31T08:00:00", true),
    ("2024-02-29 08:00", true),
    ("", false),
    ("2023-02-29", false),
    ("2024-02-022", false),
    ("4477", false),
  )

  line = "SMS|2019-12-31|{third}|{fourth}" + each("", "|2024-02-02") + each("", "\n", "\r\n")
  expect date_of(line) == if is_unreadable and is_date { none } else { Date.of(2019, 12, 31) }
}

test "headers and blank lines aren't records" {
  expect parse(each("HDR|2001-01-01|1\n", "\u{feff}HDR|2001-01-01\n")) is :header
  expect parse(each("\n", " \t\r\n")) is :blank
}

expect parse("COUNT|12|x\r\n")
  == :count(Control { before: "COUNT|", figure: "12", after: "|x\r\n" })

expect parse("TOTAL|") == :total(Control { before: "TOTAL|", figure: "", after: "" })

expect parse("TOTAL|2€|x") is :total(_)
expect parse("TOTAL|1 000,50|2020-01-01") is :total(_)

test "a control line's parts make up the line" (rest: List<u8>) {
  line = concat([each("COUNT|", "\u{feff}TOTAL|"), rest])
  if parse(line) is :count(control) | :total(control) {
    expect concat([control.before, control.figure, control.after]) == line
  }
}

expect is_billing_name("a.cdr") and is_billing_name("A.CDR") and not is_billing_name("a.cdr.gz")
