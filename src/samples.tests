// Short ways to write the values that tests need.
import time { Date }

pub fn date(text: Str) -> Date { Date.parse(text) else panic("that's not a date") }

// A day of March 2027, whose Mondays are the 1st, 8th, 15th, 22nd and 29th. It runs on into other
// months, so march(32) is April 1.
pub fn march(day: Int) -> Date {
  date("2027-03-01").plus_days(day - 1) else panic("that's too far")
}
