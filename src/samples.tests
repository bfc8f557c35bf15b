// Short ways to write the values that tests need.
import time { Date }
import ./cadence { Cadence, EveryIssues, Notice }
import ./calendar { Adjustment, Calendar, Issue }
import ./commitment { Commitment }
import ./newsletter { Newsletter }
import ./rhythm { EveryDays, Monthly, Rhythm, Weekly }
import ./terms { Spacing, Terms }
import ./waivers { Waiver }

pub fn date(text: Str) -> Date { Date.parse(text) else panic("that's not a date") }

// A day of March 2027, whose Mondays are the 1st, 8th, 15th, 22nd and 29th. It runs on into other
// months, so march(32) is April 1.
pub fn march(day: Int) -> Date {
  date("2027-03-01").plus_days(day - 1) else panic("that's too far")
}

// It's on Mondays, unless other weekdays are given.
pub fn weekly_from(from: Str, on: List<Int> = [1]) -> Rhythm {
  :weekly(Weekly { on, from: date(from) })
}

pub fn monthly_from(from: Str, on: List<Int>) -> Rhythm {
  :monthly(Monthly { on, from: date(from) })
}

pub fn every_days(every: Int, from: Str) -> Rhythm { :days(EveryDays { every, from: date(from) }) }

// A newsletter of 1,000 words that comes out on these weekdays.
pub fn weekly_on(on: List<Int>) -> Newsletter {
  Newsletter {
    name: "The Weekly",
    rhythm: :weekly(Weekly { on, from: march(1) }),
    word_limit: 1000,
  }
}

pub fn mondays() -> Newsletter { weekly_on([1]) }

pub const skipped = Adjustment { is_skipped: true }
pub const special = Adjustment { is_special: true }

// The Monday newsletter's calendar. Each Int is a day of March.
pub fn monday_calendar(
  adjustments: [(Int, Adjustment)] = [],
  published: [Int] = [],
  today: Int = 1,
) -> Calendar {
  by_date = Map.of(adjustments, ((day, adjustment)) => (march(day), adjustment))
  Calendar(mondays(), by_date, published.map(march), march(today))
}

pub fn every_issues(every: Int, from: Int = 1) -> Cadence { :issues(EveryIssues { every, from }) }

pub fn twice_a_month() -> Cadence { :dates(:monthly(Monthly { on: [1, 15], from: march(1) })) }

// Each Int is a day of March.
pub fn notice(from: Int, expires: Int) -> Cadence {
  :notice(Notice { from: march(from), expires: march(expires) })
}

pub fn notice_between(from: Str, expires: Str) -> Cadence {
  :notice(Notice { from: date(from), expires: date(expires) })
}

pub fn promise(
  cadence: Cadence,
  words: Int = 100,
  delay: Int = 0,
  spacing: Spacing = Spacing {},
) -> Commitment {
  Commitment(Terms { title: "A title", words, allowed_delay: delay, spacing }, cadence)
}

// Each range is a waiver's first and last instalments.
pub fn waiving(take commitment: Commitment, ranges: [(Int, Int)]) -> Commitment {
  for (first, last) in ranges {
    commitment.waive(Waiver { first, last }) catch _ { panic("that can't be waived") }
  }

  commitment
}

pub fn issue_on(number: Int, day: Int) -> Issue {
  Issue { number, date: march(day), word_limit: 1000, is_special: false }
}
