// The promises that no longer fit: instalments that a plan runs late, or can't run at all.
import json { Json }
import time { Date }
import ./calendar { Calendar, Issue }
import ./commitment { Commitment, Window }
import ./planner { first_issue_from, last_issue_by, Plan, PlannedIssue }
import ./point { Point }
import ./running_list { Item, Obstacle }
import ./turn { Turn }
import ./units { Title }

pub type Outcome = runs_late | expires | not_planned

// Why it isn't in the last issue that would have been in time. With `backlog`, an earlier
// instalment was ahead of it.
pub type Reason = no_issue | backlog | spacing | material | no_room

pub data BrokenPromise is Json {
  commitment: Text,
  title: Title,
  instalment: Int,
  // this instalment, and those in a row after it that are owed, late and not planned either
  count: Int = 1,
  due: Point,
  latest: Point,
  outcome: Outcome,
  runs_on: Date? = none,
  reason: Reason,
}

// Covers every instalment whose last chance to be in time is no later than the plan's last issue.
pub fn find(calendar: Calendar, plan: Plan) -> List<BrokenPromise> {
  claim is_complete(result, plan, calendar.coming(plan.issues.size + 1)[plan.issues.size])

  obstacles = obstacles_in(plan)
  first_unplanned = calendar.coming(plan.issues.size + 1)[plan.issues.size]
  running_late(calendar, plan, obstacles) + left_out(calendar, plan, first_unplanned, obstacles)
}

fn running_late(calendar: Calendar, plan: Plan, obstacles: Obstacles) -> List<BrokenPromise> {
  claim every entry in result {
    entry.count == 1 and is_shown_late(plan.issues, entry.commitment, entry.instalment)
  }

  claim every planned in plan.issues {
    every item in planned.list.items {
      if item.latest.is_passed_by(planned.list.issue) {
        reports(result, item.commitment, item.instalment)
      }
    }
  }

  var broken = List<BrokenPromise>()
  for planned in plan.issues {
    issue = planned.list.issue
    for item in planned.list.items {
      Item { commitment, title, instalment, due, latest, .. } = item
      if not latest.is_passed_by(issue) { continue }

      reason = explain(calendar, obstacles, commitment, instalment, Window { due, latest })
      broken.push(BrokenPromise {
        commitment,
        title,
        instalment,
        due,
        latest,
        outcome: :runs_late,
        runs_on: issue.date,
        reason,
      })
    }
  }

  broken
}

fn left_out(
  calendar: Calendar,
  plan: Plan,
  first_unplanned: Issue,
  obstacles: Obstacles,
) -> List<BrokenPromise> {
  claim every id: Text {
    every instalment: Int {
      reports(result, id, instalment) == is_left_late(plan, first_unplanned, id, instalment)
    }
  }

  var broken = List<BrokenPromise>()
  for id, commitment in plan.afterward {
    invariant every other: Text {
      every instalment: Int {
        reports(broken, other, instalment)
          == (not _rest.has(other) and is_left_late(plan, first_unplanned, other, instalment))
      }
    }

    broken.append(backlog(calendar, id, commitment, first_unplanned, obstacles))
  }

  broken
}

// One entry for each stretch of late instalments that no waiver interrupts.
fn backlog(
  calendar: Calendar,
  id: Text,
  commitment: Commitment,
  first_unplanned: Issue,
  obstacles: Obstacles,
) -> List<BrokenPromise> {
  claim every entry in result { entry.commitment == id }
  claim every instalment: Int {
    reports(result, id, instalment)
      == (commitment.owes(instalment) and commitment.is_late(instalment, first_unplanned))
  }

  commitment.late_by(first_unplanned).map(stretch => {
    window = commitment.window_of(stretch.first)
    BrokenPromise {
      commitment: id,
      title: commitment.terms.title,
      instalment: stretch.first,
      count: stretch.count,
      due: window.due,
      latest: window.latest,
      outcome: if commitment.cadence is :notice(_) { :expires } else { :not_planned },
      reason: explain(calendar, obstacles, id, stretch.first, window),
    }
  })
}

// By commitment, instalment and issue number.
type Obstacles = Map<(Text, Int, Int), Obstacle>

fn obstacles_in(plan: Plan) -> Obstacles {
  var obstacles: Obstacles = Map()
  for planned in plan.issues {
    for held in planned.postponed {
      obstacles[(held.commitment, held.instalment, planned.list.issue.number)] = held.reason
    }
  }

  obstacles
}

fn explain(
  calendar: Calendar,
  obstacles: Obstacles,
  id: Str,
  instalment: Int,
  window: Window,
) -> Reason {
  first_chance = max(first_issue_from(calendar, window.due), calendar.published.size + 1)
  last_chance = last_issue_by(calendar, window.latest)
  if last_chance < first_chance { return :no_issue }

  match obstacles.get((id, instalment, last_chance)) {
    none => :backlog
    some(:spacing) => :spacing
    some(:material) => :material
    some(:no_room) => :no_room
    some(:not_due) => panic("only what's due is postponed")
  }
}

// An instalment is reported exactly if it's still owed and misses its time. This is only here
// to be proved, and nothing calls it.
pub fn no_promise_is_broken_silently(
  calendar: Calendar,
  commitments: Map<Text, Commitment>,
  issue_count: Size,
  id: Text,
  instalment: Int,
) -> ProofOnly<Bool> {
  claim result

  plan = planner.plan(calendar, commitments, issue_count)
  broken = find(calendar, plan)
  first_unplanned = calendar.coming(issue_count + 1)[issue_count]
  commitment = commitments.get(id) else return proof_only(not reports(broken, id, instalment))

  proof turn.instalments_run_in_order(plan.issues, id, commitment, calendar.today, instalment)
  proof items_show_lateness(plan.issues, id, commitment, instalment)
  prove Turn.after(plan.issues, id, commitment).is_reached_by(plan.afterward.get(id))
  prove is_left_late(plan, first_unplanned, id, instalment)
    == (commitment.owes(instalment)
      and commitment.is_late(instalment, first_unplanned)
      and not plan.issues.any(planned => planned.runs(id, instalment)))
  spec is_missed = misses_its_time(plan.issues, first_unplanned, id, commitment, instalment)
  proof_only(reports(broken, id, instalment) == (commitment.owes(instalment) and is_missed))
}

spec fn reports(broken: [BrokenPromise], id: Str, instalment: Int) -> Bool {
  any entry in broken {
    entry.commitment == id and entry.instalment <= instalment < entry.instalment + entry.count
  }
}

// It's late in the issue that carries it, or if none does, in the first that could.
spec fn misses_its_time(
  issues: [PlannedIssue],
  first_unplanned: Issue,
  id: Str,
  commitment: Commitment,
  instalment: Int,
) -> Bool {
  if not issues.any(planned => planned.runs(id, instalment)) {
    return commitment.is_late(instalment, first_unplanned)
  }

  any planned in issues {
    planned.runs(id, instalment) and commitment.is_late(instalment, planned.list.issue)
  }
}

// What `find` can tell from a plan alone, without the commitments that it was made from.
spec fn is_complete(broken: [BrokenPromise], plan: Plan, first_unplanned: Issue) -> Bool {
  every id: Text {
    every instalment: Int {
      reports(broken, id, instalment)
        == (is_shown_late(plan.issues, id, instalment)
          or is_left_late(plan, first_unplanned, id, instalment))
    }
  }
}

spec fn is_shown_late(issues: [PlannedIssue], id: Str, instalment: Int) -> Bool {
  any planned in issues {
    any item in planned.list.items {
      item.commitment == id
        and item.instalment == instalment
        and item.latest.is_passed_by(planned.list.issue)
    }
  }
}

spec fn is_left_late(plan: Plan, first_unplanned: Issue, id: Str, instalment: Int) -> Bool {
  plan.afterward.get(id) is some(commitment)
    and commitment.owes(instalment)
    and commitment.is_late(instalment, first_unplanned)
}

proof fn items_show_lateness(
  issues: [PlannedIssue],
  id: Text,
  commitment: Commitment,
  instalment: Int,
) {
  require every planned in issues {
    every item in planned.list.items { item.commitment != id or item.is_instalment_of(commitment) }
  }

  claim is_shown_late(issues, id, instalment) == any planned in issues {
    planned.runs(id, instalment) and commitment.is_late(instalment, planned.list.issue)
  }
}
