import ./commitment { Commitment }
import ./model
import ./samples { every_issues, monday_calendar, notice, promise, skipped, twice_a_month, waiving }
import ./terms { Spacing }

// What's broken over three issues, as instalment, count, outcome and reason.
fn broken(commitment: Commitment, calendar: Calendar) -> List<(Int, Int, Outcome, Reason)> {
  plan = planner.plan(calendar, Map.of_pairs([("a", commitment)]), 3)
  find(calendar, plan).map(found => (found.instalment, found.count, found.outcome, found.reason))
}

test "a notice expires when its only issue is skipped" {
  fair = promise(notice(5, 10))
  expect broken(fair, monday_calendar()) == []
  expect broken(fair, monday_calendar([(8, skipped)])) == [(1, 1, :expires, :no_issue)]
}

test "an instalment isn't late until it's past its allowed delay" {
  calendar = monday_calendar([(15, skipped)])
  expect broken(promise(twice_a_month(), delay: 7), calendar) == []
  expect broken(promise(twice_a_month(), delay: 6), calendar) == [(2, 1, :runs_late, :no_issue)]
}

test "what never fits is counted as far as the plan goes" {
  expect broken(promise(every_issues(1), words: 1001, delay: 1), monday_calendar())
    == [(1, 2, :not_planned, :no_room)]
  expect broken(promise(notice(1, 21), words: 1001), monday_calendar())
    == [(1, 1, :expires, :no_room)]
  expect broken(promise(notice(1, 22), words: 1001), monday_calendar()) == []
}

test "spacing that's wider than the cadence builds a backlog" {
  column = promise(every_issues(1), spacing: Spacing { issues: 2 })
  expect broken(column, monday_calendar())
    == [(2, 1, :runs_late, :spacing), (3, 1, :not_planned, :backlog)]
}

test "a count stops at a waived instalment" {
  column = promise(every_issues(1), words: 1001)
  expect broken(waiving(column, [(2, 2)]), monday_calendar())
    == [(1, 1, :not_planned, :no_room), (3, 1, :not_planned, :backlog)]
  expect broken(waiving(column, [(1, 1), (4, 9)]), monday_calendar())
    == [(2, 2, :not_planned, :no_room)]
}

test "the broken promises and their reasons agree with a plain model" (seed: u32) {
  world = model.random_world(seed, size: each(6, 30))
  calendar = world.calendar()
  plan = planner.plan(calendar, world.commitments(), model.issue_count)
  expect find(calendar, plan).sorted_by(found => found.commitment[..]) == world.broken_promises()
}
