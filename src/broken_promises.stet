// The promises that no longer fit: instalments that a plan runs late, or can't run at all.
import json { Json }
import time { Date }
import ./calendar { Calendar }
import ./commitment { Point, Window }
import ./planner { first_issue_from, last_issue_by, Plan }
import ./running_list { Item, Obstacle }
import ./units { Title }

pub type Outcome = runs_late | expires | not_planned

// Why it isn't in the last issue that would have been in time. With `backlog`, an earlier
// instalment was ahead of it.
pub type Reason = no_issue | backlog | spacing | material | no_room

pub data BrokenPromise is Json {
  commitment: Text,
  title: Title,
  instalment: Int,
  // this instalment, and those after it that miss their time and aren't planned either
  count: Int = 1,
  due: Point,
  latest: Point,
  outcome: Outcome,
  runs_on: Date? = none,
  reason: Reason,
}

// Covers every instalment whose last chance to be in time is no later than the plan's last issue.
pub fn find(calendar: Calendar, plan: Plan) -> List<BrokenPromise> {
  obstacles = obstacles_in(plan)
  running_late(calendar, plan, obstacles) + left_out(calendar, plan, obstacles)
}

fn running_late(calendar: Calendar, plan: Plan, obstacles: Obstacles) -> List<BrokenPromise> {
  var broken = List<BrokenPromise>()
  for planned in plan.issues {
    issue = planned.list.issue
    for item in planned.list.items {
      Item { commitment, title, instalment, due, latest, .. } = item
      if not latest.is_passed_by(issue) { continue }

      reason = explain(calendar, obstacles, commitment, instalment, Window { due, latest })
      broken.push(BrokenPromise {
        commitment,
        title,
        instalment,
        due,
        latest,
        outcome: :runs_late,
        runs_on: issue.date,
        reason,
      })
    }
  }

  broken
}

fn left_out(calendar: Calendar, plan: Plan, obstacles: Obstacles) -> List<BrokenPromise> {
  first_unplanned = calendar.coming(plan.issues.size + 1)[plan.issues.size]
  plan.afterward.filter_map((id, commitment) => {
    window = try commitment.window()
    count = commitment.count_late_by(first_unplanned)
    if count == 0 { return none }

    instalment = commitment.next_instalment()
    BrokenPromise {
      commitment: id,
      title: commitment.terms.title,
      instalment,
      count,
      due: window.due,
      latest: window.latest,
      outcome: if commitment.cadence is :notice(_) { :expires } else { :not_planned },
      reason: explain(calendar, obstacles, id, instalment, window),
    }
  })
}

// By commitment, instalment and issue number.
type Obstacles = Map<(Text, Int, Int), Obstacle>

fn obstacles_in(plan: Plan) -> Obstacles {
  var obstacles: Obstacles = Map()
  for planned in plan.issues {
    for held in planned.postponed {
      obstacles[(held.commitment, held.instalment, planned.list.issue.number)] = held.reason
    }
  }

  obstacles
}

fn explain(
  calendar: Calendar,
  obstacles: Obstacles,
  id: Str,
  instalment: Int,
  window: Window,
) -> Reason {
  first_chance = max(first_issue_from(calendar, window.due), calendar.published.size + 1)
  last_chance = last_issue_by(calendar, window.latest)
  if last_chance < first_chance { return :no_issue }

  match obstacles.get((id, instalment, last_chance)) {
    none => :backlog
    some(:spacing) => :spacing
    some(:material) => :material
    some(:no_room) => :no_room
    some(:not_due) => panic("only what's due is postponed")
  }
}
