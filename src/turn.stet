// What a plan owes one commitment in one issue. Only claims use this, so none of it is compiled.
import time { Date }
import ./calendar { Issue }
import ./commitment { Commitment }
import ./planner { PlannedIssue }

// A commitment as it was given to the planner, and how far the plan has taken it.
pub spec data Turn { id: Text, commitment: Commitment, instalment: Int, last_run: Issue? }

pub spec fn Turn.first(id: Text, commitment: Commitment) -> Turn {
  Turn { id, commitment, instalment: commitment.next_instalment(), last_run: commitment.last_run }
}

// Only an issue that carries a commitment moves it on to its next instalment.
pub spec fn Turn.after(issues: [PlannedIssue], id: Text, commitment: Commitment) -> Turn {
  claim result.id == id and identical(result.commitment, commitment)
  claim result.instalment >= commitment.next_instalment()
  claim not commitment.waivers.covers(result.instalment)

  last = issues.last() else return Turn.first(id, commitment)
  Turn.after(issues[..issues.size - 1], id, commitment).next(last)
}

pub spec fn Turn.next(self, planned: PlannedIssue) -> Turn {
  if not planned.carries(@id) { return self }
  Turn { ..self, instalment: @commitment.waivers.after(@instalment), last_run: planned.list.issue }
}

// If the instalment is due, it's either in the issue or postponed, once. Otherwise it's neither.
pub spec fn Turn.is_accounted_for(self, planned: PlannedIssue) -> Bool {
  planned.mentions(@id)
    == if @commitment.wants_place(@instalment, planned.list.issue) { 1 } else { 0 }
}

// However long it has waited, it's shown with its own number and its original due point.
pub spec fn Turn.keeps_due_point(self, planned: PlannedIssue) -> Bool {
  cadence = @commitment.cadence
  runs_as_promised = every item in planned.list.items {
    if item.commitment == @id {
      item.instalment == @instalment and item.is_instalment_of(@commitment)
    }
  }

  runs_as_promised and every held in planned.postponed {
    if held.commitment == @id {
      held.instalment == @instalment and cadence.reading(held.due) == cadence.due(@instalment)
    }
  }
}

// It runs only if its spacing and its material allow, and is postponed only for a reason that's
// true. So `no_room` means that it wouldn't fit in the finished issue.
pub spec fn Turn.is_decided_fairly(self, planned: PlannedIssue, today: Date) -> Bool {
  PlannedIssue { list, postponed } = planned
  is_spaced = @commitment.terms.spacing.allows(@last_run, list.issue)
  is_supplied = @commitment.can_supply(@instalment, list.issue, today)
  may_run = every item in list.items {
    if item.commitment == @id { is_spaced and is_supplied }
  }

  may_run and every held in postponed {
    if held.commitment == @id {
      match held.reason {
        :not_due => false
        :spacing => not is_spaced
        :material => not is_supplied
        :no_room => list.words + @commitment.terms.words > list.issue.word_limit
      }
    }
  }
}

pub spec fn Turn.is_honored(self, planned: PlannedIssue, today: Date) -> Bool {
  opaque

  @is_accounted_for(planned) and @keeps_due_point(planned) and @is_decided_fairly(planned, today)
}

// Whether the planner's working copy of the commitment has got just this far.
pub spec fn Turn.is_reached_by(self, working: Commitment?) -> Bool {
  working is some(commitment)
    and commitment.continues(@commitment)
    and commitment.next_instalment() == @instalment
    and commitment.last_run == @last_run
}

// What's true of a working copy's first turn is true of the turn that it has reached.
pub proof fn working_copy_stands_in(
  turn: Turn,
  working: Commitment,
  planned: PlannedIssue,
  today: Date,
) {
  require turn.is_reached_by(working)

  spec first = Turn.first(turn.id, working)
  claim if first.is_honored(planned, today) { turn.is_honored(planned, today) }
  claim every later: Commitment? {
    if first.next(planned).is_reached_by(later) { turn.next(planned).is_reached_by(later) }
  }
}

// The issues run each instalment that isn't waived, up to the one whose turn is next, and no other.
pub proof fn instalments_run_in_order(
  issues: [PlannedIssue],
  id: Text,
  commitment: Commitment,
  today: Date,
  instalment: Int,
) {
  require every at, planned in issues {
    Turn.after(issues[..at], id, commitment).is_honored(planned, today)
  }

  claim issues.any(planned => planned.runs(id, instalment))
    == (commitment.next_instalment() <= instalment < Turn.after(issues, id, commitment).instalment
      and not commitment.waivers.covers(instalment))
  claim every planned in issues {
    every item in planned.list.items {
      if item.commitment == id {
        commitment.owes(item.instalment) and item.is_instalment_of(commitment)
      }
    }
  }

  if issues.size > 0 {
    instalments_run_in_order(issues[..issues.size - 1], id, commitment, today, instalment)
  }
}
