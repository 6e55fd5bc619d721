// The age limit. Its cutoff is the first day whose records are kept.
import time { Date }

pub type Period = Int where it >= 0
pub type Limit = days(Period) | months(Period) | before(Date)

pub table BadLimit | message: Str {
  in_the_future    | "the cutoff is later than today"
  too_long         | "the retention period is longer than the calendar"
}

pub fn cutoff(limit: Limit, today: Date) -> Date {
  // No limit, however it's mistyped, expires a record of today or later.
  claim if succeeds {
    every day: Date {
      if day >= today { not is_expired(day, result) }
    }
  }

  // The whole period is kept, and no more.
  claim if succeeds {
    match limit {
      :days(days) => result == time.date_of_epoch_day(time.epoch_day(today) - days)
      :months(months) => result.year * 12 + result.month == today.year * 12 + today.month - months
        and result.day == min(today.day, time.month_length(result.year, result.month))
      :before(given) => result == given
    }
  }

  first_kept: Date? = match limit {
    :days(days) => today.plus_days(-days)
    :months(months) => today.plus_months(-months)
    :before(date) => date
  }

  date = first_kept else fail BadLimit.too_long
  if date > today { fail BadLimit.in_the_future }
  date
}

pub fn is_expired(day: Date, cutoff: Date) -> Bool { day < cutoff }
