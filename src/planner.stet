// Fills the coming issues by urgency. A plan is never stored, so it can't be out of date.
import json { Json }
import ./calendar { Calendar, Issue }
import ./commitment { Commitment, Point }
import ./running_list { Obstacle, RunningList }
import ./units { add_days }

// An instalment that was due in an issue, and had to be left out of it.
pub data Postponed is Json { commitment: Text, instalment: Int, due: Point, reason: Obstacle }

pub data PlannedIssue { list: RunningList, postponed: List<Postponed> }

pub data Plan {
  issues: List<PlannedIssue>,
  afterward: Map<Text, Commitment>,  // the commitments, once those issues have gone out
}

pub fn plan(calendar: Calendar, commitments: Map<Text, Commitment>, issue_count: Size) -> Plan {
  claim result.issues.map(planned => planned.list.issue) == calendar.coming(issue_count)
  claim every planned in result.issues {
    planned.list.issue.date >= calendar.today and has_nothing_expired(planned.list, commitments)
  }

  var afterward = copy commitments, issues = List<PlannedIssue>()
  for issue in calendar.coming(issue_count) { issues.push(fill(calendar, issue, edit afterward)) }

  Plan { issues, afterward }
}

spec fn has_nothing_expired(list: RunningList, commitments: Map<Text, Commitment>) -> Bool {
  every item in list.items {
    commitments.get(item.commitment) is some(commitment)
      and not commitment.has_expired_by(list.issue.date)
  }
}

// Offers each due instalment a place, most urgent first. A short one may take room that a longer
// and more urgent one couldn't use.
fn fill(calendar: Calendar, issue: Issue, edit commitments: Map<Text, Commitment>) -> PlannedIssue {
  claim result.list.issue == issue
  claim has_nothing_expired(result.list, old commitments)
  claim every id: Text {
    commitments.get(id)?.cadence == (old commitments).get(id)?.cadence
  }

  // Whatever doesn't run is left as it was, and so keeps its due point.
  claim every id: Text {
    result.list.items.any(item => item.commitment == id)
      or identical(commitments.get(id), (old commitments).get(id))
  }

  var list = RunningList(issue), postponed = List<Postponed>()
  for id in due_by_urgency(calendar, issue, commitments) {
    edit commitment = commitments.get(id) else panic("the id came from this map")
    if list.add(id, edit commitment, calendar.today) is some(reason) {
      window = commitment.window() else panic("what's due has a window")
      instalment = commitment.next_instalment()
      postponed.push(Postponed { commitment: id, instalment, due: window.due, reason })
    }
  }

  PlannedIssue { list, postponed }
}

// The sort is stable, so a tie goes to the commitment that was entered first.
fn due_by_urgency(
  calendar: Calendar,
  issue: Issue,
  commitments: Map<Text, Commitment>,
) -> List<Text> {
  var due = List<(Urgency, Text)>()
  for id, commitment in commitments {
    if commitment.is_due_in(issue) { due.push((urgency(calendar, issue, commitment), id)) }
  }

  due.sort_by(entry => entry.0)
  due.map(entry => entry.1)
}

// The least of these is the most urgent. Dates are turned into issue numbers, so that the two
// clocks can be compared.
data Urgency {
  can_run_later: Bool,  // false for a notice that will have expired by the next issue
  last_in_time: Int,
  first_due: Int,
}

Urgency is Ordered

fn urgency(calendar: Calendar, issue: Issue, commitment: Commitment) -> Urgency {
  window = commitment.window() else panic("what's due has a window")
  last_in_time = last_issue_by(calendar, window.latest)
  Urgency {
    can_run_later: commitment.cadence is not :notice(_) or last_in_time > issue.number,
    last_in_time,
    first_due: first_issue_from(calendar, window.due),
  }
}

// The number of the first issue that has reached this point.
pub fn first_issue_from(calendar: Calendar, point: Point) -> Int {
  match point {
    :issue(number) => number
    :date(date) => calendar.last_number_by(add_days(date, -1)) + 1
  }
}

// The number of the last issue that isn't past this point.
pub fn last_issue_by(calendar: Calendar, point: Point) -> Int {
  match point {
    :issue(number) => number
    :date(date) => calendar.last_number_by(date)
  }
}
