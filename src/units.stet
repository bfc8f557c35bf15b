// The small values that the rest of the service is built from. Each is checked as it's read.
import time { Date, epoch_day }

// A plan repeats a title many times, and JSON takes six bytes for each control character.
pub type Title = Text
  where not it.is_blank() and it.size <= 200 and it.bytes.all(byte => byte >= ' '),
    "must be one line of 1 to 200 bytes"

pub type Words = Int where 1 <= it <= 1_000_000

pub const last_year = 2999

// A date that a caller may send. Dates that are worked out from one stay far inside Date's range.
pub type Day = Date where 2000 <= it.year <= last_year, "must be in the years 2000 to 2999"

pub fn add_days(date: Date, days: Int) -> Date {
  claim epoch_day(result) == epoch_day(date) + days

  date.plus_days(days) else panic("the service's dates are far inside Date's range")
}
