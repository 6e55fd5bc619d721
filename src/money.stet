// Exact amounts of money. Calls are often rated in fractions of a cent, so there are six places.

type Amount = Decimal(6)

// A sum, in millionths. No file can hold enough amounts to overflow it.
pub type Total = i128

// Returns the amount in millionths.
pub fn parse(field: [u8]) -> Int? {
  amount = try Amount.read(try field.utf8())
  amount.units
}

// A total has two decimal places, or as many more as it takes to be exact.
pub spec fn written(total: Int) -> [u8] {
  opaque
  sign: [u8] = if total < 0 { "-" } else { "" }
  fraction = zero_padded(magnitude(total) % 1_000_000, 6)
  sign + decimal(magnitude(total) / 1_000_000) + "." + without_spare_zeros(fraction)
}

spec fn magnitude(total: Int) -> Int { max(total, -total) }

spec fn without_spare_zeros(places: [u8]) -> [u8] {
  if places.size <= 2 or places[places.size - 1] != '0' { return places }
  without_spare_zeros(places[..places.size - 1])
}

pub fn format(total: Total) -> Text {
  claim result == written(total)

  sign = if total < 0 { "-" } else { "" }
  digits = "{total}".trim_prefix("-").pad_start(7, '0')
  point = digits.size - 6
  prove digits == zero_padded(magnitude(total), 7)
  proof splits_at_point(magnitude(total))
  prove digits.bytes[..point] == decimal(magnitude(total) / 1_000_000)
  prove digits.bytes[point..] == zero_padded(magnitude(total) % 1_000_000, 6)
  var end = digits.size
  while end > point + 2 and digits[end - 1] == '0' {
    invariant point + 2 <= end <= digits.size
    invariant without_spare_zeros(digits.bytes[point..end])
      == without_spare_zeros(digits.bytes[point..])

    end -= 1
  }

  "{sign}{digits[..point]}.{digits[point..end]}"
}

// Whether the field gives this total, which may be larger than any one amount.
pub spec fn is_stated(field: [u8], total: Int) -> Bool {
  if parse(field) is some(amount) { amount == total } else { field == written(total) }
}

pub fn states(field: [u8], total: Total) -> Bool {
  claim result == is_stated(field, total)

  if parse(field) is some(amount) { amount == total } else { field == format(total).bytes }
}

// A number's last six digits are its remainder by a million, and the rest are its quotient.
proof fn splits_at_point(n: Int) {
  require n >= 0
  claim zero_padded(n, 7) == decimal(n / 1_000_000) + zero_padded(n % 1_000_000, 6)
  claim zero_padded(n % 1_000_000, 6).size == 6

  digits_join(n / 1_000_000, n % 1_000_000, 6)
}

proof fn digits_join(whole: Int, part: Int, places: Int) {
  require whole >= 0, places >= 1, 0 <= part < 10.power(places)
  decreases places
  claim zero_padded(whole * 10.power(places) + part, places + 1)
    == decimal(whole) + zero_padded(part, places)
  claim zero_padded(part, places).size == places

  last_digit(whole * 10.power(places - 1) + part / 10, part % 10, places)
  if places > 1 {
    last_digit(part / 10, part % 10, places - 1)
    digits_join(whole, part / 10, places - 1)
  }
}

proof fn last_digit(tens: Int, digit: Int, width: Int) {
  require tens >= 0, 0 <= digit <= 9, width >= 1
  claim zero_padded(tens * 10 + digit, width + 1) == zero_padded(tens, width) + decimal(digit)
}
