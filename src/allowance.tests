const five = Allowance { items_per_day: 5 }

test "the allowance comes back 24 hours after its first use, or if the clock is set back" {
  first = Moment.from_seconds(1_800_000_000)
  spent = Tally().plus(2, first, five).plus(3, first + 23h, five)
  expect spent.plus(1, first + 24h - 1ms, five) fails error.Error { status: 429, .. }

  now = each(first + 24h, first - 1h)
  expect spent.plus(5, now, five).items_at(now) == 5
}
