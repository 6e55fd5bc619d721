expect parse("12.5") == 12_500_000
expect parse("-0.000001") == -1
expect parse("007") == 7_000_000

test "what isn't an exact amount is refused" {
  expect parse(each("", "-", "1,50", "1.0000001", "free", "99999999999999999999")) is none
}

expect format(0) == "0.00"
expect format(-50_000) == "-0.05"
expect format(12_345_600) == "12.3456"

test "a written total reads back" (amount: Int) { expect parse(format(amount)) == amount }

test "a total may be larger than any amount" {
  total = i128(Int.max_value()) * 1000
  expect states("9223372036854775.807", total)
  expect not states("9223372036854775.808", total)
}
