// Exact amounts of money. Calls are often rated in fractions of a cent, so there are six places.

type Amount = Decimal(6)

// A sum, in millionths. No file can hold enough amounts to overflow it.
pub type Total = i128

// Returns the amount in millionths.
pub fn parse(field: [u8]) -> Int? {
  amount = try Amount.read(try field.utf8())
  amount.units
}

// Writes two decimal places, or as many more as it takes to be exact.
pub fn format(total: Total) -> Text {
  sign = if total < 0 { "-" } else { "" }
  digits = "{total}".trim_prefix("-").pad_start(7, '0')
  point = digits.size - 6
  var end = digits.size
  while end > point + 2 and digits[end - 1] == '0' { end -= 1 }
  "{sign}{digits[..point]}.{digits[point..end]}"
}

// Whether the field gives this total, which may be larger than any one amount.
pub fn states(field: [u8], total: Total) -> Bool {
  if parse(field) is some(amount) { amount == total } else { field == format(total).bytes }
}
