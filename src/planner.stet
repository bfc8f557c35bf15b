// Fills the coming issues by urgency. A plan is never stored, so it can't be out of date.
import json { Json }
import time { Date }
import ./calendar { Calendar, Issue }
import ./commitment { Commitment }
import ./point { Point }
import ./running_list { Obstacle, RunningList }
import ./turn { Turn }
import ./units { add_days }
import ./word_limits { WordLimits }

// An instalment that was due in an issue, and had to be left out of it.
pub data Postponed is Json { commitment: Text, instalment: Int, due: Point, reason: Obstacle }

pub data PlannedIssue { list: RunningList, postponed: List<Postponed> }

pub spec fn PlannedIssue.carries(self, id: Str) -> Bool {
  @list.items.any(item => item.commitment == id)
}

pub spec fn PlannedIssue.runs(self, id: Str, instalment: Int) -> Bool {
  @list.items.any(item => item.commitment == id and item.instalment == instalment)
}

pub spec fn PlannedIssue.mentions(self, id: Str) -> Int {
  @list.items.count(item => item.commitment == id) + @postponed.count(held => held.commitment == id)
}

pub data Plan {
  issues: List<PlannedIssue>,
  afterward: Map<Text, Commitment>,  // the commitments, once those issues have gone out
}

pub fn plan(calendar: Calendar, commitments: Map<Text, Commitment>, issue_count: Size) -> Plan {
  claim result.issues.size == issue_count
  claim result.issues.map(planned => planned.list.issue) == calendar.coming(issue_count)

  // This follows from the other claims, but states two harms in their own words.
  claim every planned in result.issues {
    planned.list.issue.date >= calendar.today and has_nothing_expired(planned.list, commitments)
  }

  // Every commitment gets its turn in every issue, and nothing else is listed.
  claim every at, planned in result.issues {
    every id, commitment in commitments {
      Turn.after(result.issues[..at], id, commitment).is_honored(planned, calendar.today)
    }
  }

  claim every planned in result.issues { lists_only(planned, commitments) }
  claim every id: Text { result.afterward.has(id) == commitments.has(id) }
  claim every id, commitment in commitments {
    Turn.after(result.issues, id, commitment).is_reached_by(result.afterward.get(id))
  }

  limits = calendar.word_limits()
  var afterward = copy commitments, issues = List<PlannedIssue>()
  for issue in calendar.coming(issue_count) {
    invariant every id: Text { afterward.has(id) == commitments.has(id) }

    // The working copies have got just as far as the issues so far have taken them.
    invariant every id, commitment in commitments {
      Turn.after(issues, id, commitment).is_reached_by(afterward.get(id))
    }

    // Each issue so far has given every commitment its turn.
    invariant every at, planned in issues {
      every id, commitment in commitments {
        Turn.after(issues[..at], id, commitment).is_honored(planned, calendar.today)
      }
    }

    spec working = afterward
    filled = fill(calendar, limits, issue, edit afterward)
    prove every id, commitment in commitments {
      Turn.after(issues, id, commitment).is_honored(filled, calendar.today)
        and Turn.after(issues + [filled], id, commitment).is_reached_by(afterward.get(id))
    } by {
      turn.working_copy_stands_in(
        Turn.after(issues, id, commitment),
        working[id],
        filled,
        calendar.today,
      )
    }

    issues.push(filled)
  }

  Plan { issues, afterward }
}

spec fn lists_only(planned: PlannedIssue, commitments: Map<Text, Commitment>) -> Bool {
  planned.list.items.all(item => commitments.has(item.commitment))
    and planned.postponed.all(held => commitments.has(held.commitment))
}

spec fn has_nothing_expired(list: RunningList, commitments: Map<Text, Commitment>) -> Bool {
  every item in list.items {
    commitments.get(item.commitment) is some(commitment)
      and not commitment.has_expired_by(list.issue.date)
  }
}

// Offers each due instalment a place, most urgent first. A short one may take room that a longer
// and more urgent one couldn't use.
fn fill(
  calendar: Calendar,
  limits: WordLimits,
  issue: Issue,
  edit commitments: Map<Text, Commitment>,
) -> PlannedIssue {
  claim result.list.issue == issue
  claim every id: Text { commitments.has(id) == (old commitments).has(id) }
  claim lists_only(result, old commitments)
  claim every id, commitment in old commitments {
    Turn.first(id, commitment).is_honored(result, calendar.today)
  }

  // What runs moves on by one instalment, and the rest keep their due points.
  claim every id, commitment in old commitments {
    Turn.first(id, commitment).next(result).is_reached_by(commitments.get(id))
  }

  // This follows from `is_honored`, but `plan`'s proof needs it spelled out.
  claim has_nothing_expired(result.list, old commitments)

  var planned = PlannedIssue { list: RunningList(issue), postponed: [] }
  queue = due_by_urgency(calendar, limits, issue, commitments)
  for at, id in queue {
    invariant every other, given in old commitments {
      if queue[at..].has(other) {
        planned.mentions(other) == 0 and identical(commitments.get(other), some(given))
      } else {
        Turn.first(other, given).is_honored(planned, calendar.today)
          and Turn.first(other, given).next(planned).is_reached_by(commitments.get(other))
      }
    }

    prove queue.count(other => other == id) == 1
    prove queue[at..].has(id) and not queue[at + 1..].has(id)
    prove every other: Text {
      other == id or queue[at..].has(other) == queue[at + 1..].has(other)
    }

    edit commitment = commitments.get(id) else panic("the id came from this map")
    planned.offer(id, edit commitment, calendar.today)
  }

  planned
}

// Runs or postpones an instalment that's due.
fn PlannedIssue.offer(edit self, id: Text, edit commitment: Commitment, today: Date) {
  proved require @mentions(id) == 0
    and commitment.wants_place(commitment.next_instalment(), @list.issue)
  claim @list.issue == old @list.issue
  claim Turn.first(id, old commitment).is_honored(self, today)
  claim Turn.first(id, old commitment).next(self).is_reached_by(commitment)
  claim every other: Text {
    other == id
      or (@mentions(other) == (old self).mentions(other)
        and @carries(other) == (old self).carries(other))
  }

  claim every other: Turn {
    if other.id != id and other.is_honored(old self, today) { other.is_honored(self, today) }
  }

  has_material = commitment.expects_material_for(@list.issue, today)
  reason = @list.add(id, edit commitment, has_material) else return
  window = commitment.window() else panic("what's due has a window")
  instalment = commitment.next_instalment()
  @postponed.push(Postponed { commitment: id, instalment, due: window.due, reason })
}

// The sort is stable, so a tie goes to the commitment that was entered first.
fn due_by_urgency(
  calendar: Calendar,
  limits: WordLimits,
  issue: Issue,
  commitments: Map<Text, Commitment>,
) -> List<Text> {
  claim every id: Text {
    is_due = commitments.get(id) is some(commitment)
      and commitment.wants_place(commitment.next_instalment(), issue)
    result.count(other => other == id) == if is_due { 1 } else { 0 }
  }

  var due = List<(Urgency, Text)>()
  for id, commitment in commitments {
    if commitment.is_due_in(issue) { due.push((urgency(calendar, limits, issue, commitment), id)) }
  }

  due.sort_by(entry => entry.0)
  due.map(entry => entry.1)
}

// The least of these is the most urgent. Dates are turned into issue numbers, so that the two
// clocks can be compared.
data Urgency {
  can_run_later: Bool,  // false for a notice whose time runs out in this issue
  runs_out: Int,  // the last issue that's in time and big enough, or else the last that's in time
  first_due: Int,
}

Urgency is Ordered

fn urgency(
  calendar: Calendar,
  limits: WordLimits,
  issue: Issue,
  commitment: Commitment,
) -> Urgency {
  window = commitment.window() else panic("what's due has a window")
  last_in_time = last_issue_by(calendar, window.latest)
  runs_out =
    limits.last_big_enough(commitment.terms.words, issue.number, last_in_time) else last_in_time
  Urgency {
    can_run_later: commitment.cadence is not :notice(_) or runs_out > issue.number,
    runs_out,
    first_due: first_issue_from(calendar, window.due),
  }
}

// The number of the first issue that has reached this point.
pub fn first_issue_from(calendar: Calendar, point: Point) -> Int {
  match point {
    :issue(number) => number
    :date(date) => calendar.last_number_by(add_days(date, -1)) + 1
  }
}

// The number of the last issue that isn't past this point.
pub fn last_issue_by(calendar: Calendar, point: Point) -> Int {
  match point {
    :issue(number) => number
    :date(date) => calendar.last_number_by(date)
  }
}
