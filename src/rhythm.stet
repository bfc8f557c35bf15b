// An endless series of dates, on which a newsletter comes out or a commitment falls due.
import json { Json }
import time { Date, epoch_day, month_length, weekday_of }
import ./units { add_days, Day }

part proofs/rhythm

pub type Rhythm = days(EveryDays) | weekly(Weekly) | monthly(Monthly)
pub Rhythm is Json

pub type Interval = Int where 1 <= it <= 1000
pub data EveryDays { every: Interval, from: Day }

pub type Weekdays = List<Int>
  where rises_to(it, 7), "must be weekdays from 1 (Monday) to 7, in order"

pub data Weekly { on: Weekdays, from: Day }

// A day that a month lacks falls on its last, so two days past the 27th would meet in February.
pub type MonthDays = List<Int>
  where rises_to(it, 31) and it.count(day => day > 27) <= 1,
    "must be days from 1 to 31, in order, with at most one after the 27th"

pub data Monthly { on: MonthDays, from: Day }

fn rises_to(days: [Int], last: Int) -> Bool {
  claim result == (rises(days) and days.size > 0 and every day in days { 1 <= day <= last })

  for i in 1..days.size {
    if days[i - 1] >= days[i] { return false }
  }

  not days.is_empty() and days.all(day => 1 <= day <= last)
}

spec fn rises(days: [Int]) -> Bool {
  every later in 0..days.size {
    every earlier in 0..later { days[earlier] < days[later] }
  }
}

// The date with this index, as a number of days since 1970.
pub spec fn Rhythm.day(self, index: Int) -> Int {
  opaque

  match self {
    :days(series) => epoch_day(series.from) + index * series.every
    :weekly(series) => series.day(max(index, 0))
    :monthly(series) => series.day(max(index, 0))
  }
}

spec fn Weekly.day(self, index: Int) -> Int {
  require index >= 0

  slot = index + @on.count(day => day < weekday_of(@from))
  epoch_day(@from) - weekday_of(@from) + slot / @on.size * 7 + @on[slot % @on.size]
}

spec fn Monthly.day(self, index: Int) -> Int {
  require index >= 0

  slot = index + @on.count(day => day < @from.day)
  day_of_month(month_number(@from) + slot / @on.size, @on[slot % @on.size])
}

spec fn month_number(date: Date) -> Int { date.year * 12 + date.month - 1 }

// A month that's past the last Date is never reached.
spec fn day_of_month(number: Int, day: Int) -> Int {
  require number >= 0, day >= 1

  (year, month) = (number / 12, number % 12 + 1)
  if year > 9999 { return Int.max_value() }
  epoch_day(Date { year, month, day: min(day, month_length(year, month)) })
}

// The first date has index 0.
pub fn Rhythm.date(self, index: Size) -> Date {
  claim epoch_day(result) == @day(index)

  match self {
    :days(series) => add_days(series.from, index * series.every)
    :weekly(Weekly { on, from }) => {
      slot = index + on.count(day => day < from.weekday())
      add_days(from.monday(), slot / on.size * 7 + on[slot % on.size] - 1)
    }
    :monthly(Monthly { on, from }) => {
      slot = index + on.count(day => day < from.day)
      month = from.plus_months(slot / on.size)
        else panic("the service's dates are far inside Date's range")
      day_in(month, on[slot % on.size])
    }
  }
}

// How many of the dates are on or before `last`.
pub fn Rhythm.count_through(self, last: Date) -> Size {
  claim result == max(@tally(last), 0)
  claim every index: Int {
    if index >= 0 { (index < result) == (@day(index) <= epoch_day(last)) }
  }

  prove every index: Int {
    if index >= 0 { (index < @tally(last)) == (@day(index) <= epoch_day(last)) }
  } by {
    tally_counts_dates(self, index, last)
  }

  proof tally_counts_dates(self, 0, last)
  if last < @date(0) { return 0 }
  match self {
    :days(series) => time.days_between(series.from, last) / series.every + 1
    :weekly(Weekly { on, from }) => {
      weeks = time.days_between(from.monday(), last) / 7
      weeks * on.size
        + on.count(day => day <= last.weekday())
        - on.count(day => day < from.weekday())
    }
    :monthly(Monthly { on, from }) => {
      months = from.year_month().months_until(last.year_month())
      months * on.size
        + on.count(day => day_in(last, day) <= last)
        - on.count(day => day < from.day)
    }
  }
}

pub fn Rhythm.count_before(self, date: Date) -> Size { @count_through(add_days(date, -1)) }

pub spec fn Rhythm.falls_on(self, date: Date) -> Bool {
  opaque

  match self {
    :days(series) =>
      date >= series.from and (epoch_day(date) - epoch_day(series.from)) % series.every == 0
    :weekly(series) => date >= series.from and series.on.has(weekday_of(date))
    :monthly(series) => date >= series.from
      and series.on.any(day => min(day, month_length(date.year, date.month)) == date.day)
  }
}

// The day that it runs from, which needn't be one of its dates.
pub fn Rhythm.start(self) -> Date {
  claim every date: Date {
    if @falls_on(date) { result <= date }
  }

  match self {
    :days(series) => series.from
    :weekly(series) => series.from
    :monthly(series) => series.from
  }
}

pub fn Rhythm.has(self, date: Date) -> Bool {
  claim result == @falls_on(date)

  proof tally_rises_on_its_dates(self, add_days(date, -1), date)
  @count_through(date) > @count_before(date)
}

// That day of the month that `date` is in, or its last day if it's too short.
fn day_in(date: Date, day: Int) -> Date {
  Date { ..date, day: min(day, time.days_in_month(date.year, date.month)) }
}
