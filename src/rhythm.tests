import ./samples { date, march }

fn first_four(rhythm: Rhythm) -> Text { List.filled_by(4, i => "{rhythm.date(i)}").join(" ") }

expect first_four(:days(EveryDays { every: 14, from: march(1) }))
  == "2027-03-01 2027-03-15 2027-03-29 2027-04-12"

expect first_four(:weekly(Weekly { on: [2, 5], from: march(3) }))
  == "2027-03-05 2027-03-09 2027-03-12 2027-03-16"

expect first_four(:monthly(Monthly { on: [15, 31], from: date("2028-01-16") }))
  == "2028-01-31 2028-02-15 2028-02-29 2028-03-15"

test "days that are missing, out of order or could coincide are refused" {
  days = each("[]", "[0]", "[32]", "[15,1]", "[1,1]", "[28,31]")
  expect json.decode<Rhythm>(
    `{"monthly":{"from":"2027-03-01","on":` + days + `}}`
  ) fails json.Error { .. }
}

fn falls_on(rhythm: Rhythm, day: Date) -> Bool {
  ends_month = add_days(day, 1).day == 1
  match rhythm {
    :days(series) => day >= series.from and time.days_between(series.from, day) % series.every == 0
    :weekly(series) => day >= series.from and series.on.has(day.weekday())
    :monthly(series) =>
      day >= series.from and series.on.any(on => on == day.day or (ends_month and on > day.day))
  }
}

test "a rhythm agrees with a walk through the days" {
  from = march(each(-32..3))
  rhythm: Rhythm = each(
    Rhythm.days(EveryDays { every: 1, from }),
    Rhythm.days(EveryDays { every: 10, from }),
    Rhythm.weekly(Weekly { on: [1, 4, 7], from }),
    Rhythm.monthly(Monthly { on: [1, 15], from }),
    Rhythm.monthly(Monthly { on: [27, 30], from }),
  )

  var seen = 0
  for day in march(-40).through(march(400)) {
    expect rhythm.has(day) == falls_on(rhythm, day)
    if falls_on(rhythm, day) {
      expect rhythm.date(seen) == day
      seen += 1
    }

    expect rhythm.count_through(day) == seen
  }
}
