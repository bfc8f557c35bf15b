// A newsletter's own settings.
import json
import time
import tzdata
import ./units { Title, Words }

pub type TimeZone = Text where tzdata.load(it) is not none, "must be a zone such as Europe/Paris"

pub data Newsletter is json.Json {
  name: Title,
  word_limit: Words,  // for each issue that has no limit of its own
  time_zone: TimeZone = "UTC",
}

// The date where the newsletter is made, by which notices expire and deadlines pass.
pub fn Newsletter.date_at(self, now: Moment) -> time.Date {
  zone = tzdata.load(@time_zone) else panic("a TimeZone is in the database")
  zone.to_local(now).date
}

test "the date is the one in the newsletter's time zone" {
  now = time.parse("2027-03-02T03:00:00Z") else panic("that's a time")
  in_utc = Newsletter { name: "News", word_limit: 900 }
  expect "{in_utc.date_at(now)}" == "2027-03-02"
  expect "{Newsletter { ..in_utc, time_zone: "America/Denver" }.date_at(now)}" == "2027-03-01"
}
