// When each of a commitment's instalments falls due, and the ways in which the series can end.
import json { Json }
import time { Date, epoch_day }
import ./calendar { Issue }
import ./point { IssueNumber, last_issue_number, Point }
import ./rhythm { Interval, Rhythm }
import ./units { add_days, Day, last_year }

pub type Cadence = issues(EveryIssues) | dates(Rhythm) | notice(Notice)
pub Cadence is Json

pub data EveryIssues { every: Interval, from: IssueNumber }

// A notice runs once, in an issue dated from `from` up to and including `expires`.
pub data Notice { from: Day, expires: Day } where from <= expires, "can't expire before it starts"

// Claims read both clocks as numbers: an issue's number, or a date's days since 1970.
pub spec fn Cadence.clock(self, issue: Issue) -> Int {
  if self is :issues(_) { issue.number } else { epoch_day(issue.date) }
}

// It's none for a point on the other clock.
pub spec fn Cadence.reading(self, point: Point) -> Int? {
  match point {
    :issue(number) => if self is :issues(_) { number } else { none }
    :date(date) => if self is :issues(_) { none } else { epoch_day(date) }
  }
}

pub spec fn Cadence.has(self, instalment: Int) -> Bool { instalment == 1 or self is not :notice(_) }

// How many instalments it has, or none if they go on for ever.
pub fn Cadence.instalment_count(self) -> Int? {
  if self is :notice(_) { 1 } else { none }
}

// An instalment's original due point, which depends on nothing but the cadence.
pub spec fn Cadence.due(self, instalment: Int) -> Int {
  opaque

  match self {
    :issues(series) => series.from + (instalment - 1) * series.every
    :dates(rhythm) => rhythm.day(instalment - 1)
    :notice(notice) => epoch_day(notice.from)
  }
}

pub fn Cadence.differs_only_in_expiry(self, other: Cadence) -> Bool {
  claim if result {
    every issue: Issue { @clock(issue) == other.clock(issue) }
  }

  claim if result {
    every instalment: Int {
      @has(instalment) == other.has(instalment) and @due(instalment) == other.due(instalment)
    }
  }

  match (self, other) {
    (:notice(notice), :notice(other_notice)) => notice.from == other_notice.from
    else => self == other
  }
}

// Whether this instalment, if it's the next, wants a place in the issue.
pub spec fn Cadence.wants_place(self, instalment: Int, issue: Issue) -> Bool {
  @due(instalment) <= @clock(issue)
    and not (self is :notice(notice) and (instalment > 1 or notice.expires < issue.date))
}

// How many instalments are due by this point, or none if it's on the other clock.
pub fn Cadence.count_through(self, point: Point) -> Size? {
  claim (result is none) == (@reading(point) is none)
  claim if result is some(count) and @reading(point) is some(reading) {
    every instalment: Int {
      if instalment >= 1 {
        (instalment <= count) == (@has(instalment) and @due(instalment) <= reading)
      }
    }
  }

  match (self, point) {
    (:issues(series), :issue(number)) => max((number - series.from).floor_div(series.every) + 1, 0)
    (:dates(rhythm), :date(date)) => rhythm.count_through(date)
    (:notice(notice), :date(date)) => if notice.from <= date { 1 } else { 0 }
    else => none
  }
}

// The first and last instalments that are due between these points, inclusive. They're backwards if
// there are none, and it's none if a point is on the other clock.
pub fn Cadence.due_between(self, from: Point, through: Point) -> (Int, Int)? {
  claim (result is none) == (@reading(from) is none or @reading(through) is none)
  claim if result is some((first, last))
      and @reading(from) is some(start)
      and @reading(through) is some(end) {
    every instalment: Int {
      (first <= instalment <= last)
        == (instalment >= 1 and @has(instalment) and start <= @due(instalment) <= end)
    }
  }

  eve: Point = match from {
    :issue(number) => :issue(number - 1)
    :date(date) => :date(add_days(date, -1))
  }

  earlier = try @count_through(eve)
  (earlier + 1, try @count_through(through))
}

// The last instalment that's due by the latest point that a caller may send.
pub fn Cadence.last_waivable(self) -> Size {
  last_day = Date { year: last_year, month: 12, day: 31 }
  horizon: Point = if self is :issues(_) { :issue(last_issue_number) } else { :date(last_day) }
  @count_through(horizon) else panic("that's on the cadence's own clock")
}

// A commitment ends once it has run so many times, or with the last instalment that's due by a
// point.
pub type End = runs(RunCount) | issue(IssueNumber) | date(Day)
pub End is Json

pub type RunCount = Int where 1 <= it <= 1_000_000

pub table can_end(cadence: Cadence, end: End) -> Bool {
  :issues(_) | :runs(_) or :issue(_) => true
  :dates(_)  | :runs(_) or :date(_)  => true
  _          | _                     => false
}
