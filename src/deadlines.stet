// What the writers still have to hand in for a plan, and by when.
import json { Json }
import time { Date }
import ./commitment { Commitment, Material }
import ./planner { Plan }
import ./units { Title, Words }

pub data Deadline is Json {
  deadline: Date,
  writer: Text,
  commitment: Text,
  title: Title,
  instalment: Int,
  words: Words,
  runs_on: Date,
  material: Material?,
}

// Soonest first. `commitments` are those that the plan was made from.
pub fn find(plan: Plan, commitments: Map<Text, Commitment>) -> List<Deadline> {
  var deadlines = List<Deadline>()
  for planned in plan.issues {
    issue = planned.list.issue
    for item in planned.list.items {
      commitment = commitments.get(item.commitment) else panic("the plan was made from these")
      writer = commitment.terms.writer else continue
      material = commitment.material.get(item.instalment)
      if material is some(:ready) { continue }

      deadlines.push(Deadline {
        deadline: commitment.terms.deadline_for(issue),
        writer,
        commitment: item.commitment,
        title: item.title,
        instalment: item.instalment,
        words: item.words,
        runs_on: issue.date,
        material,
      })
    }
  }

  deadlines.sort_by(entry => entry.deadline)
  deadlines
}
