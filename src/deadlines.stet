// What the writers still have to hand in, and by when.
import json { Json }
import time { Date, epoch_day }
import ./calendar { Calendar, Issue }
import ./commitment { Commitment, Material }
import ./planner { Plan }
import ./running_list { Item }
import ./units { add_days, Title, Words }

pub data Deadline is Json {
  deadline: Date,
  writer: Text,
  commitment: Text,
  title: Title,
  instalment: Int,
  words: Words,
  runs_on: Date,
  material: Material?,
}

const most_issues_ahead = 120

// Those that fall by the date of the last issue in view, even if they're for a later one.
pub fn in_view(
  calendar: Calendar,
  commitments: Map<Text, Commitment>,
  issue_count: Size,
) -> List<Deadline> {
  require 1 <= issue_count <= most_issues_ahead

  coming = calendar.coming(most_issues_ahead)
  through = coming[issue_count - 1].date
  plan = planner.plan(calendar, commitments, count_to_plan(coming, commitments, through))
  find(plan, commitments, through)
}

// An issue's list doesn't depend on how far the plan goes, so the plan can stop once the issues are
// too far off to have a deadline by that date.
fn count_to_plan(coming: [Issue], commitments: Map<Text, Commitment>, through: Date) -> Size {
  claim result <= coming.size
  claim every issue in coming[result..] {
    every _, commitment in commitments { not is_needed_by(through, commitment, issue) }
  }

  var longest_lead = 0
  for _, commitment in commitments { longest_lead = max(longest_lead, commitment.terms.lead_days) }
  prove every _, commitment in commitments { commitment.terms.lead_days <= longest_lead }
  furthest = add_days(through, longest_lead)
  last = coming.find_last_where(issue => issue.date <= furthest) else return 0
  last + 1
}

spec fn is_needed_by(date: Date, commitment: Commitment, issue: Issue) -> Bool {
  epoch_day(issue.date) - commitment.terms.lead_days <= epoch_day(date)
}

// Soonest first, and in a tie the earlier issue's. `commitments` are those that the plan was made
// from.
fn find(plan: Plan, commitments: Map<Text, Commitment>, through: Date) -> List<Deadline> {
  claim every at in 1..result.size {
    (earlier, later) = (result[at - 1], result[at])
    earlier.deadline < later.deadline
      or (earlier.deadline == later.deadline and earlier.runs_on <= later.runs_on)
  }

  // Each planned instalment that its writer has to hand in by then has a deadline, and nothing else
  // has.
  claim every planned in plan.issues {
    every item in planned.list.items {
      if awaits_writer(item, commitments)
          and commitments.get(item.commitment) is some(commitment)
          and is_needed_by(through, commitment, planned.list.issue) {
        any entry in result { entry.is_for(item, planned.list.issue, commitments) }
      }
    }
  }

  claim every entry in result { entry.is_in(plan, commitments) and entry.deadline <= through }

  var deadlines = List<Deadline>()
  for planned in plan.issues {
    issue = planned.list.issue
    for item in planned.list.items {
      commitment = commitments.get(item.commitment) else panic("the plan was made from these")
      writer = commitment.terms.writer else continue
      material = commitment.material.get(item.instalment)
      deadline = commitment.terms.deadline_for(issue)
      if material is some(:ready) or deadline > through { continue }

      deadlines.push(Deadline {
        deadline,
        writer,
        commitment: item.commitment,
        title: item.title,
        instalment: item.instalment,
        words: item.words,
        runs_on: issue.date,
        material,
      })
    }
  }

  deadlines.sort_by(entry => (entry.deadline, entry.runs_on))
  deadlines
}

spec fn awaits_writer(item: Item, commitments: Map<Text, Commitment>) -> Bool {
  commitments.get(item.commitment) is some(commitment)
    and commitment.terms.writer is not none
    and commitment.material.get(item.instalment) is not some(:ready)
}

spec fn Deadline.is_for(
  self,
  item: Item,
  issue: Issue,
  commitments: Map<Text, Commitment>,
) -> Bool {
  commitments.get(item.commitment) is some(commitment)
    and @commitment == item.commitment
    and @instalment == item.instalment
    and commitment.terms.writer == @writer
    and @runs_on == issue.date
    and epoch_day(@deadline) + commitment.terms.lead_days == epoch_day(issue.date)
}

spec fn Deadline.is_in(self, plan: Plan, commitments: Map<Text, Commitment>) -> Bool {
  any planned in plan.issues {
    any item in planned.list.items {
      awaits_writer(item, commitments) and @is_for(item, planned.list.issue, commitments)
    }
  }
}

// No writer is given a deadline that has passed, or one before the day that they expect to make.
pub proof fn deadlines_can_be_met(
  calendar: Calendar,
  commitments: Map<Text, Commitment>,
  issue_count: Size,
  through: Date,
) {
  require planner.plan(calendar, commitments, issue_count) returns _

  spec plan = planner.plan(calendar, commitments, issue_count)
  claim every entry in find(plan, commitments, through) {
    entry.can_be_met(commitments, calendar.today)
  }

  prove every planned in plan.issues {
    every item in planned.list.items {
      commitments.get(item.commitment) is some(commitment)
        and commitment.can_supply(item.instalment, planned.list.issue, calendar.today)
    }
  }
}

spec fn Deadline.can_be_met(self, commitments: Map<Text, Commitment>, today: Date) -> Bool {
  commitments.get(@commitment) is some(commitment)
    and @deadline >= today
    and not (commitment.material.get(@instalment) is some(:expected(day)) and day > @deadline)
}
