// How far back the first screen looks. The page's address has the case's name.
import time

pub table Period | label: Str {
  all_time       | "All time"
  last_12_months | "Last 12 months"
}

// The earliest date that counts, or none if they all do. On 29 February, it's 28 February.
pub fn Period.first_day(self, today: time.Date) -> time.Date? {
  match self {
    :all_time => none
    :last_12_months => today.plus_months(-12) else panic("the clock is past the year 0")
  }
}
