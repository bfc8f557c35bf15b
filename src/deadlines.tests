import random
import ./calendar { Calendar }
import ./model
import ./samples { every_issues, march, monday_calendar, promise, skipped, special }

// A column for every other issue from the second, which Bo hands in three days ahead.
fn column() -> Commitment {
  var commitment = promise(every_issues(2, from: 2))
  commitment.terms.writer = "bo"
  commitment.terms.lead_days = 3
  commitment
}

// What's owed over four issues, as an instalment and its deadline's day of the month.
fn owed(commitment: Commitment, calendar: Calendar) -> List<(Int, Int)> {
  commitments: Map<Text, Commitment> = Map.of_pairs([("a", commitment)])
  in_view(calendar, commitments, 4).map(entry => (entry.instalment, Int(entry.deadline.day)))
}

test "a skipped issue puts deadlines back, and a special edition brings them forward" {
  expect owed(column(), monday_calendar()) == [(1, 5), (2, 19)]
  expect owed(column(), monday_calendar([(8, skipped)])) == [(1, 12), (2, 26)]
  expect owed(column(), monday_calendar([(4, special)])) == [(1, 1), (2, 12)]
}

test "a writer who misses a deadline, or expects to, gets the next issue's" {
  expect owed(column(), monday_calendar(published: [1], today: 5)) == [(1, 5), (2, 19)]
  expect owed(column(), monday_calendar(published: [1], today: 6)) == [(1, 12), (2, 19)]

  var delayed = column()
  delayed.material[1] = :expected(march(6))
  expect owed(delayed, monday_calendar()) == [(1, 12), (2, 19)]
}

test "the deadlines agree with a plain model" (seed: u32) {
  world = model.random_world(seed)
  found = in_view(world.calendar(), world.commitments(), model.issue_count)
  expect found.map(entry => (entry.deadline, entry.runs_on)).is_sorted()
  expect found.sorted_by(entry => entry.commitment[..]) == world.deadlines()
}

test "stopping the plan early gives the same deadlines as planning 120 issues" (seed: u32) {
  world = model.random_world(seed)
  var commitments = world.commitments(), rng = random.new(seed)
  for _, edit commitment in commitments {
    commitment.terms.lead_days = rng.below(1 + rng.below(1001))
  }

  (calendar, issue_count) = (world.calendar(), 1 + rng.below(60))
  through = calendar.coming(issue_count)[issue_count - 1].date
  expect in_view(calendar, commitments, issue_count)
    == find(planner.plan(calendar, commitments, 120), commitments, through)
}
