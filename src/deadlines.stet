// What the writers still have to hand in for a plan, and by when.
import json { Json }
import time { Date, epoch_day }
import ./calendar { Calendar, Issue }
import ./commitment { Commitment, Material }
import ./planner { Plan }
import ./running_list { Item }
import ./units { Title, Words }

pub data Deadline is Json {
  deadline: Date,
  writer: Text,
  commitment: Text,
  title: Title,
  instalment: Int,
  words: Words,
  runs_on: Date,
  material: Material?,
}

// Soonest first. `commitments` are those that the plan was made from.
pub fn find(plan: Plan, commitments: Map<Text, Commitment>) -> List<Deadline> {
  claim every at in 1..result.size { result[at - 1].deadline <= result[at].deadline }

  // Each planned instalment that waits for its writer has a deadline, and nothing else has.
  claim every planned in plan.issues {
    every item in planned.list.items {
      if awaits_writer(item, commitments) {
        any entry in result { entry.is_for(item, planned.list.issue, commitments) }
      }
    }
  }

  claim every entry in result { entry.is_in(plan, commitments) }

  var deadlines = List<Deadline>()
  for planned in plan.issues {
    issue = planned.list.issue
    for item in planned.list.items {
      commitment = commitments.get(item.commitment) else panic("the plan was made from these")
      writer = commitment.terms.writer else continue
      material = commitment.material.get(item.instalment)
      if material is some(:ready) { continue }

      deadlines.push(Deadline {
        deadline: commitment.terms.deadline_for(issue),
        writer,
        commitment: item.commitment,
        title: item.title,
        instalment: item.instalment,
        words: item.words,
        runs_on: issue.date,
        material,
      })
    }
  }

  deadlines.sort_by(entry => entry.deadline)
  deadlines
}

spec fn awaits_writer(item: Item, commitments: Map<Text, Commitment>) -> Bool {
  commitments.get(item.commitment) is some(commitment)
    and commitment.terms.writer is not none
    and commitment.material.get(item.instalment) is not some(:ready)
}

spec fn Deadline.is_for(
  self,
  item: Item,
  issue: Issue,
  commitments: Map<Text, Commitment>,
) -> Bool {
  commitments.get(item.commitment) is some(commitment)
    and @commitment == item.commitment
    and @instalment == item.instalment
    and commitment.terms.writer == @writer
    and @runs_on == issue.date
    and epoch_day(@deadline) + commitment.terms.lead_days == epoch_day(issue.date)
}

spec fn Deadline.is_in(self, plan: Plan, commitments: Map<Text, Commitment>) -> Bool {
  any planned in plan.issues {
    any item in planned.list.items {
      awaits_writer(item, commitments) and @is_for(item, planned.list.issue, commitments)
    }
  }
}

// No writer is given a deadline that has passed, or one before the day that they expect to make.
pub proof fn deadlines_can_be_met(
  calendar: Calendar,
  commitments: Map<Text, Commitment>,
  issue_count: Size,
) {
  require planner.plan(calendar, commitments, issue_count) returns _

  spec plan = planner.plan(calendar, commitments, issue_count)
  claim every entry in find(plan, commitments) { entry.can_be_met(commitments, calendar.today) }

  prove every planned in plan.issues {
    every item in planned.list.items {
      commitments.get(item.commitment) is some(commitment)
        and commitment.can_supply(item.instalment, planned.list.issue, calendar.today)
    }
  }
}

spec fn Deadline.can_be_met(self, commitments: Map<Text, Commitment>, today: Date) -> Bool {
  commitments.get(@commitment) is some(commitment)
    and @deadline >= today
    and not (commitment.material.get(@instalment) is some(:expected(day)) and day > @deadline)
}
