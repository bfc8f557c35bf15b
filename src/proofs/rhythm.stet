// Why counting a rhythm's dates agrees with listing them.
part of rhythm

// The number of dates through `last`. Before the rhythm starts, it may be negative.
spec fn Rhythm.tally(self, last: Date) -> Int {
  match self {
    :days(series) => (epoch_day(last) - epoch_day(series.from)).floor_div(series.every) + 1
    :weekly(series) => series.tally(last)
    :monthly(series) => series.tally(last)
  }
}

spec fn Weekly.weeks_to(self, last: Date) -> Int {
  claim result * 7 == epoch_day(last) - weekday_of(last) - epoch_day(@from) + weekday_of(@from)

  (epoch_day(last) - epoch_day(@from) + weekday_of(@from) - 1).floor_div(7)
}

spec fn Weekly.tally(self, last: Date) -> Int {
  @weeks_to(last) * @on.size
    + @on.count(day => day <= weekday_of(last))
    - @on.count(day => day < weekday_of(@from))
}

spec fn Monthly.months_to(self, last: Date) -> Int {
  (last.year - @from.year) * 12 + last.month - @from.month
}

// A month's last day stands for the days that it lacks too.
spec fn reach(date: Date) -> Int {
  if date.day == month_length(date.year, date.month) { 31 } else { date.day }
}

spec fn Monthly.tally(self, last: Date) -> Int {
  @months_to(last) * @on.size
    + @on.count(day => day <= reach(last))
    - @on.count(day => day < @from.day)
}

proof fn tally_counts_dates(rhythm: Rhythm, index: Int, last: Date) {
  require index >= 0
  claim (index < rhythm.tally(last)) == (rhythm.day(index) <= epoch_day(last))

  match rhythm {
    :days(_) => {}
    :weekly(series) => weekly_tally(series, index, last)
    :monthly(series) => monthly_tally(series, index, last)
  }
}

proof fn weekly_tally(series: Weekly, index: Int, last: Date) {
  require index >= 0
  claim (index < series.tally(last)) == (series.day(index) <= epoch_day(last))

  slot = index + series.on.count(day => day < weekday_of(series.from))
  slots_are_in_order(series.on, slot, series.weeks_to(last), weekday_of(last))
}

proof fn monthly_tally(series: Monthly, index: Int, last: Date) {
  require index >= 0
  claim (index < series.tally(last)) == (series.day(index) <= epoch_day(last))

  slot = index + series.on.count(day => day < series.from.day)
  slots_are_in_order(series.on, slot, series.months_to(last), reach(last))
  months_are_in_order(
    month_number(series.from) + slot / series.on.size,
    series.on[slot % series.on.size],
    last,
  )
}

proof fn months_are_in_order(month: Int, day: Int, last: Date) {
  require month >= 0, 1 <= day <= 31
  claim (day_of_month(month, day) <= epoch_day(last))
    == (month < month_number(last) or (month == month_number(last) and day <= reach(last)))
}

// A slot stands for a week or a month, and one of its days.
proof fn slots_are_in_order(on: [Int], slot: Int, period: Int, last_day: Int) {
  require rises(on), on.size > 0, slot >= 0
  claim (slot < period * on.size + on.count(day => day <= last_day))
    == (slot / on.size < period or (slot / on.size == period and on[slot % on.size] <= last_day))
}

proof fn tally_rises_on_its_dates(rhythm: Rhythm, eve: Date, date: Date) {
  require epoch_day(date) == epoch_day(eve) + 1
  claim (rhythm.tally(date) > max(rhythm.tally(eve), 0)) == rhythm.falls_on(date)

  match rhythm {
    :days(series) => time.epoch_day_is_monotonic(date, series.from)
    :weekly(series) => weekly_tally_rises(series, eve, date)
    :monthly(series) => monthly_tally_rises(series, eve, date)
  }
}

proof fn weekly_tally_rises(series: Weekly, eve: Date, date: Date) {
  require epoch_day(date) == epoch_day(eve) + 1
  claim (series.tally(date) > max(series.tally(eve), 0))
    == (date >= series.from and series.on.has(weekday_of(date)))

  (on, weekday, first) = (series.on, weekday_of(date), weekday_of(series.from))
  time.epoch_day_is_monotonic(date, series.from)
  prove series.tally(eve)
      == series.weeks_to(date) * on.size
        + on.count(day => day < weekday)
        - on.count(day => day < first) by {
    cases weekday == 1
  }

  count_rises(on, series.weeks_to(date), first, weekday, weekday)
}

proof fn monthly_tally_rises(series: Monthly, eve: Date, date: Date) {
  require epoch_day(date) == epoch_day(eve) + 1
  claim (series.tally(date) > max(series.tally(eve), 0))
    == (date >= series.from and any day in series.on { date.day <= day <= reach(date) })

  (on, first) = (series.on, series.from.day)
  next_day(eve, date)
  prove series.tally(eve)
    == series.months_to(date) * on.size
      + on.count(day => day < date.day)
      - on.count(day => day < first)

  count_rises(on, series.months_to(date), first, date.day, reach(date))
}

proof fn next_day(eve: Date, date: Date) {
  require epoch_day(date) == epoch_day(eve) + 1
  claim if eve.day == month_length(eve.year, eve.month) {
    month_number(date) == month_number(eve) + 1 and date.day == 1
  } else {
    month_number(date) == month_number(eve) and date.day == eve.day + 1
  }

  next = if eve.day < month_length(eve.year, eve.month) {
    Date { ..eve, day: eve.day + 1 }
  } else if eve.month < 12 {
    Date { year: eve.year, month: eve.month + 1, day: 1 }
  } else {
    Date { year: eve.year + 1, month: 1, day: 1 }
  }

  time.epoch_day_is_monotonic(eve, next)
}

// A date stands for the days from `low` to `high` of its week or month.
proof fn count_rises(on: [Int], period: Int, first: Int, low: Int, high: Int) {
  require low <= high, period != 0 or first <= low or first > high

  spec earlier = period * on.size - on.count(day => day < first)
  claim (earlier + on.count(day => day <= high) > max(earlier + on.count(day => day < low), 0))
    == ((period > 0 or (period == 0 and low >= first)) and any day in on { low <= day <= high })
}
