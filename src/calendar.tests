import ./samples { march, monday_calendar, skipped, special }

// The number and the day of the month of the next three issues.
fn next_three(calendar: Calendar) -> List<(Int, Int)> {
  calendar.coming(3).map(issue => (issue.number, Int(issue.date.day)))
}

test "a skipped issue hands its number on to the next" {
  expect next_three(monday_calendar()) == [(1, 1), (2, 8), (3, 15)]
  expect next_three(monday_calendar([(8, skipped)])) == [(1, 1), (2, 15), (3, 22)]
}

test "a special edition takes a number" {
  expect next_three(monday_calendar([(4, special)])) == [(1, 1), (2, 4), (3, 8)]
}

test "an issue that passed unpublished counts as skipped" {
  expect next_three(monday_calendar(published: [1], today: 9)) == [(2, 15), (3, 22), (4, 29)]
}

test "an issue that was published ahead of its date isn't still to come" {
  expect next_three(monday_calendar(published: [1, 8], today: 5)) == [(3, 15), (4, 22), (5, 29)]
}

type DayOfMarch = Int where 1 <= it <= 31

test "counting the issues up to a date agrees with listing them" (
  adjustments: [(DayOfMarch, Adjustment)],
  published: [DayOfMarch],
  today: DayOfMarch,
) {
  days = Set.of(published.map(day => Int(day))).keys().sorted()
  calendar = monday_calendar(adjustments.map(((day, change)) => (Int(day), change)), days, today)
  dates = calendar.published + calendar.coming(40).map(issue => issue.date)
  for day in march(0).through(march(40)) {
    expect calendar.last_number_by(day) == dates.count(date => date <= day)
  }
}

test "the word limits by number are those of the coming issues" (
  adjustments: [(DayOfMarch, Adjustment)],
  published: [DayOfMarch],
  today: DayOfMarch,
) {
  days = Set.of(published.map(day => Int(day))).keys().sorted()
  calendar = monday_calendar(adjustments.map(((day, change)) => (Int(day), change)), days, today)
  limits = calendar.word_limits()
  for Issue { number, word_limit, .. } in calendar.coming(40) {
    expect limits.last_big_enough(word_limit, number, number) == number
    expect limits.last_big_enough(word_limit + 1, number, number) is none
  }
}
