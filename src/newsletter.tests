import ./samples { mondays }

test "the date is the one in the newsletter's time zone" {
  now = time.parse("2027-03-02T03:00:00Z") else panic("that's a time")
  in_utc = mondays()
  expect "{in_utc.date_at(now)}" == "2027-03-02"
  expect "{Newsletter { ..in_utc, time_zone: "America/Denver" }.date_at(now)}" == "2027-03-01"
}
