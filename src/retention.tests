import ./helpers { day }

expect cutoff(:days(0), day("2027-01-08")) == day("2027-01-08")
expect cutoff(:days(8), day("2027-01-08")) == day("2026-12-31")
expect cutoff(:months(84), day("2027-01-08")) == day("2020-01-08")
expect cutoff(:months(1), day("2027-03-31")) == day("2027-02-28")
expect cutoff(:before(day("2027-01-08")), day("2027-01-08")) == day("2027-01-08")
expect cutoff(:before(day("2027-01-09")), day("2027-01-08")) fails :in_the_future
expect cutoff(:days(Int.max_value()), day("2027-01-08")) fails :too_long
expect cutoff(:months(Int.max_value()), day("2027-01-08")) fails :too_long

test "a short month never expires a record early" {
  for today in day("2027-01-01").through(day("2028-12-31")) {
    for months in 0..=13 {
      newest_expired = cutoff(:months(months), today).plus_days(-1) else panic("it's in range")
      expect newest_expired.plus_months(months) is some(end) and end <= today
    }
  }
}
