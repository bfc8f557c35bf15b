import ./cadence { End }
import ./samples { every_issues, issue_on, march, notice, promise, twice_a_month, waiving }
import ./terms { Spacing }

test "running late doesn't move the due points that follow" {
  var column = promise(every_issues(3, from: 2), delay: 1)
  expect column.window() == Window { due: :issue(2), latest: :issue(3) }
  column.run_in(issue_on(4, day: 22))
  expect column.window() == Window { due: :issue(5), latest: :issue(6) }

  var sponsor = promise(twice_a_month(), delay: 7)
  sponsor.run_in(issue_on(4, day: 22))
  expect sponsor.window() == Window { due: :date(march(15)), latest: :date(march(22)) }
}

test "a notice is due from its first day through its last, and runs once" {
  var fair = promise(notice(8, 15))
  day = each(7, 8, 15, 16)
  expect fair.is_due_in(issue_on(1, day)) == (day == 8 or day == 15)
  fair.run_in(issue_on(1, day: 8))
  expect not fair.is_due_in(issue_on(2, day))
}

test "both spacing rules have to be met, from the issue in which it really ran" {
  var column = promise(every_issues(1), spacing: Spacing { issues: 2, days: 10 })
  expect not column.is_too_soon_for(issue_on(1, day: 1))
  column.run_in(issue_on(3, day: 10))
  expect column.is_too_soon_for(issue_on(4, day: 20))
  expect column.is_too_soon_for(issue_on(5, day: 19))
  expect not column.is_too_soon_for(issue_on(5, day: 20))
}

test "a waiver can be undone until a later instalment runs" {
  var column = waiving(promise(every_issues(2)), [(2, 3), (4, 4)])
  column.run_in(issue_on(1, day: 1))
  expect column.next_instalment() == 5 and column.window()?.due == :issue(9)

  expect not column.undo_waiver(3)
  expect column.undo_waiver(4)
  expect column.next_instalment() == 4 and column.window()?.due == :issue(7)

  column.run_in(issue_on(7, day: 43))
  expect column.undo_waiver(2) fails :overtaken
  expect column.waive(Waiver { first: 2, last: 3 }) fails :waived
  expect column.waive(Waiver { first: 2, last: 4 }) fails :has_run
}

test "a waived instalment is made good by an end in runs, and not by one at a point" {
  var column = waiving(promise(every_issues(1)), [(2, 2), (9, 9)])
  (end, owed) = each((End.runs(3), 3), (End.issue(3), 2), (End.issue(2), 1))
  column.set_end(end)
  for run in 0..owed {
    expect column.count_owed() == owed - run and column.is_due_in(issue_on(20 + run, day: 1))
    column.run_in(issue_on(20 + run, day: 1))
  }

  expect column.count_owed() == 0 and column.window() is none
}

test "a corrected notice is just as if it had been entered with that date" {
  var fair = promise(notice(8, 15))
  day = each(8, 14, 15, 300)
  fair.set_expiry(march(day))
  expect fair == promise(notice(8, day))
}

test "a notice that has run can't expire before its issue, and isn't owed again" {
  var fair = promise(notice(1, 15))
  fair.run_in(issue_on(2, day: 8))
  expect fair.set_expiry(march(7)) fails :has_run
  expect fair.cadence == notice(1, 15)

  day = each(8, 30)
  fair.set_expiry(march(day))
  expect fair.cadence == notice(1, day) and fair.has_run_all(Stretch { first: 1, count: 1 })
  expect fair.count_owed() == 0 and fair.window() is none
}
