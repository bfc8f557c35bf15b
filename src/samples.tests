// Short ways to write the values that tests need.
import time { Date }
import ./calendar { Adjustment, Calendar }
import ./newsletter { Newsletter }
import ./rhythm { Weekly }

pub fn date(text: Str) -> Date { Date.parse(text) else panic("that's not a date") }

// A day of March 2027, whose Mondays are the 1st, 8th, 15th, 22nd and 29th. It runs on into other
// months, so march(32) is April 1.
pub fn march(day: Int) -> Date {
  date("2027-03-01").plus_days(day - 1) else panic("that's too far")
}

// A newsletter of 1,000 words that comes out on Mondays.
pub fn mondays() -> Newsletter {
  Newsletter {
    name: "The Weekly",
    rhythm: :weekly(Weekly { on: [1], from: march(1) }),
    word_limit: 1000,
  }
}

pub const skipped = Adjustment { is_skipped: true }
pub const special = Adjustment { is_special: true }

// That newsletter's calendar. Each Int is a day of March.
pub fn monday_calendar(
  adjustments: [(Int, Adjustment)] = [],
  published: [Int] = [],
  today: Int = 1,
) -> Calendar {
  by_date = Map.of(adjustments, ((day, adjustment)) => (march(day), adjustment))
  Calendar(mondays(), by_date, published.map(march), march(today))
}
