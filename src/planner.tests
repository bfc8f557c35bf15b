import ./calendar { Adjustment }
import ./model { Filled }
import ./samples {
  every_issues, march, monday_calendar, notice, promise, skipped, special, twice_a_month,
}
import ./terms { Spacing }

// Each issue's day of the month, and the ids of its items in order, as in "1:a,b 8:".
fn planned_ids(calendar: Calendar, commitments: [(Text, Commitment)], issue_count: Size) -> Text {
  plan(calendar, Map.of_pairs(commitments), issue_count).issues
    .map(planned => {
      ids = planned.list.items.map(item => item.commitment)
      "{planned.list.issue.date.day}:{ids.join(",")}"
    })
    .join(" ")
}

fn column_and_sponsor() -> List<(Text, Commitment)> {
  [("column", promise(every_issues(3, from: 3))), ("ad", promise(twice_a_month(), delay: 7))]
}

test "a skipped issue advances the sponsor's clock, and not the column's" {
  expect planned_ids(monday_calendar(), column_and_sponsor(), 4) == "1:ad 8: 15:column,ad 22:"
  expect planned_ids(monday_calendar([(8, skipped)]), column_and_sponsor(), 3)
    == "1:ad 15:ad 22:column"
}

test "a special edition advances the column's clock, and not the sponsor's" {
  expect planned_ids(monday_calendar([(4, special)]), column_and_sponsor(), 4)
    == "1:ad 4: 8:column 15:ad"
}

test "when space is short, what can wait longest gives way and keeps its due point" {
  commitments: List<(Text, Commitment)> = [
    ("essay", promise(every_issues(3), words: 600, delay: 2)),
    ("ad", promise(twice_a_month(), words: 600, delay: 7)),
  ]
  expect planned_ids(monday_calendar(), commitments, 4) == "1:ad 8:essay 15:ad 22:essay"

  issues = plan(monday_calendar(), Map.of_pairs(commitments), 2).issues
  expect issues[0].postponed
    == [Postponed { commitment: "essay", instalment: 1, due: :issue(1), reason: :no_room }]
  expect issues[1].list.items[0].due == :issue(1)
}

test "skipping a notice's last issue brings the notice forward" {
  commitments: List<(Text, Commitment)> = [
    ("essay", promise(every_issues(9), words: 600)),
    ("fair", promise(notice(1, 10), words: 600)),
  ]
  expect planned_ids(monday_calendar(), commitments, 2) == "1:essay 8:fair"
  expect planned_ids(monday_calendar([(8, skipped)]), commitments, 2) == "1:fair 15:essay"
}

test "a notice that lasts for centuries waits only if one of those issues is big enough" {
  commitments: List<(Text, Commitment)> = [
    ("essay", promise(every_issues(9), words: 600)),
    ("fair", promise(notice(1, 350_000), words: 1500)),
  ]
  roomy = Adjustment { word_limit: 2000 }
  expect planned_ids(monday_calendar([(1, roomy)]), commitments, 2) == "1:fair 8:essay"
  expect planned_ids(monday_calendar([(1, roomy), (349_994, roomy)]), commitments, 2)
    == "1:essay 8:"
  expect planned_ids(monday_calendar([(1, roomy), (350_001, roomy)]), commitments, 2)
    == "1:fair 8:essay"
}

test "an issue is filled to the word, with a short item after one that didn't fit" {
  commitments: List<(Text, Commitment)> = [
    ("a", promise(notice(1, 1), words: 600)),
    ("b", promise(notice(1, 1), words: 401)),
    ("c", promise(notice(1, 1), words: 400)),
  ]
  expect planned_ids(monday_calendar(), commitments, 2) == "1:a,c 8:"
}

test "of two with the same last issue, the one that has waited longer goes first" {
  commitments: List<(Text, Commitment)> = [
    ("newer", promise(every_issues(9, from: 2), delay: 1)),
    ("older", promise(every_issues(9, from: 1), delay: 2)),
  ]
  expect planned_ids(monday_calendar(published: [1]), commitments, 1) == "8:older,newer"
}

test "missed instalments are made up one at a time, as far apart as their spacing asks" {
  ad = promise(twice_a_month(), spacing: Spacing { issues: 2 })
  expect planned_ids(monday_calendar(today: 15), [("ad", ad)], 3) == "15:ad 22: 29:ad"
}

test "material is counted on until its deadline, and after that only if it's ready" {
  var essay = promise(every_issues(9))
  essay.terms.writer = "bo"
  essay.terms.lead_days = 3
  expect planned_ids(monday_calendar(today: 5), [("essay", essay)], 2) == "8:essay 15:"
  expect planned_ids(monday_calendar(today: 6), [("essay", essay)], 2) == "8: 15:essay"

  essay.material[1] = :expected(march(5))
  expect planned_ids(monday_calendar(today: 2), [("essay", essay)], 2) == "8:essay 15:"
  essay.material[1] = :expected(march(6))
  expect planned_ids(monday_calendar(today: 2), [("essay", essay)], 2) == "8: 15:essay"
  essay.material[1] = :ready
  expect planned_ids(monday_calendar(today: 8), [("essay", essay)], 2) == "8:essay 15:"
}

test "the running lists and what's postponed agree with a plain model" (seed: u32) {
  world = model.random_world(seed, size: each(6, 30))
  issues = plan(world.calendar(), world.commitments(), model.issue_count).issues
  expect world.plan() == issues.map(planned => Filled {
    issue: planned.list.issue,
    items: planned.list.items,
    postponed: planned.postponed,
  })
}

// Whether one of these issues is both in time for the next instalment and big enough for it.
fn has_chance_in(issues: [Issue], commitment: Commitment) -> Bool {
  window = commitment.window() else return false
  issues.any(issue => {
    issue.word_limit >= commitment.terms.words and not window.latest.is_passed_by(issue)
  })
}

test "nothing loses its last chance to something that had another" (seed: u32) {
  world = model.random_world(seed, size: each(6, 30))
  calendar = world.calendar()
  coming = calendar.coming(40)
  var commitments = world.commitments()
  for at, planned in plan(calendar, commitments, model.issue_count).issues {
    PlannedIssue { list, postponed } = planned
    later = coming[at + 1..]
    cannot_wait = list.items.filter(item => not has_chance_in(later, commitments[item.commitment]))
    room = list.issue.word_limit - cannot_wait.sum(item => item.words)
    for held in postponed.filter(entry => entry.reason is :no_room) {
      commitment = commitments[held.commitment]
      expect commitment.terms.words > room or has_chance_in(later, commitment)
    }

    for item in list.items { commitments[item.commitment].run_in(list.issue) }
  }
}

// Commitments that count issues are left out, since even the smallest issue moves their clock.
test "a special edition that's too small for anything doesn't change an earlier issue" (seed: u32) {
  var world = model.random_world(seed, size: 12)
  world.features.retain(feature => feature.kind is not :by_issues)
  expected = plan(world.calendar(), world.commitments(), 1).issues[0].list
  for day in world.coming()[0].day + 1..45 {
    if world.calendar().is_scheduled(march(day)) { continue }

    world.adjustments[day] = Adjustment { is_special: true, word_limit: 99 }
    expect plan(world.calendar(), world.commitments(), 1).issues[0].list == expected
  }
}
