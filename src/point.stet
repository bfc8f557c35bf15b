// Points in time on the two clocks, which count issues and days.
import json { Json }
import time { Date }
import ./calendar { Issue }
import ./units { Day }

pub const last_issue_number = 1_000_000

// An issue's number that a caller may send.
pub type IssueNumber = Int where 1 <= it <= last_issue_number

// A reading of one of the two clocks.
pub type Point = issue(Int) | date(Date)
pub Point is Json

// A point that a caller may send.
pub type GivenPoint = Point
  where it.is_in_range(),
    "must be an issue from 1 to 1,000,000, or a date in the years 2000 to 2999"

fn Point.is_in_range(self) -> Bool {
  match self {
    :issue(number) => IssueNumber.of(number) is not none
    :date(date) => Day.of(date) is not none
  }
}

pub fn Point.is_reached_by(self, issue: Issue) -> Bool {
  match self {
    :issue(number) => number <= issue.number
    :date(date) => date <= issue.date
  }
}

pub fn Point.is_passed_by(self, issue: Issue) -> Bool {
  match self {
    :issue(number) => number < issue.number
    :date(date) => date < issue.date
  }
}
