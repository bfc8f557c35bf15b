// A newsletter's own settings.
import json
import time
import tzdata
import ./rhythm { Rhythm }
import ./units { Title, Words }

pub type TimeZone = Text where tzdata.load(it) is not none, "must be a zone such as Europe/Paris"

pub data Newsletter is json.Json {
  name: Title,
  rhythm: Rhythm,     // the dates of its regular issues
  word_limit: Words,  // for each issue that has no limit of its own
  time_zone: TimeZone = "UTC",
}

// The date where the newsletter is made, by which notices expire and deadlines pass.
pub fn Newsletter.date_at(self, now: Moment) -> time.Date {
  zone = tzdata.load(@time_zone) else panic("a TimeZone is in the database")
  zone.to_local(now).date
}
