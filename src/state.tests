// These tests break the store's rules on purpose. The routes never do, so nothing else would notice
// if a rule were weakened or removed.
import ./allowance { Allowance }
import ./calendar { Issue }
import ./samples {
  every_issues, issue_on, march, mondays, notice, promise, skipped, waiving, weekly_on,
}

// Ann edits the newsletter "n", and Bo contributes to it.
fn sample_state() -> State {
  var state = State {}
  state.newsletters.put("n", Private("n", mondays()))
  state.adjustments.put(("n", march(8)), Private("n", skipped))
  state.commitments.put(("n", "c"), Private("n", promise(every_issues(3))))
  state.set_role("n", "ann", :editor)
  state.set_role("n", "bo", :contributor)
  state
}

fn is_allowed(user_id: Str, make_edit: fn(edit State)) -> Bool {
  is_allowed_from(sample_state(), user_id, make_edit)
}

fn is_allowed_from(before: State, user_id: Str, make_edit: fn(edit State)) -> Bool {
  var after = copy before, tx = saved_state.fake_tx(user_id, Moment.epoch())
  make_edit(edit after)
  saved_state.run_rules(before, after, edit tx)
  tx.broken_rule is none
}

test "a row belongs to the newsletter in its key" {
  expect is_allowed("ann", state => state.newsletters.put("m", Private("m", mondays())))
  expect not is_allowed("ann", state => state.newsletters.put("m", Private("n", mondays())))

  owner = each("n", "m")
  is_true = owner == "n"
  (commitment, list) = (promise(every_issues(1)), RunningList(issue_on(1, day: 1)))
  key = ("n", march(1))
  expect is_true == is_allowed("ann", state => state.adjustments.put(key, Private(owner, skipped)))
  expect is_true == is_allowed("ann", state => state.published.put(key, Private(owner, list)))
  expect is_true
    == is_allowed("ann", state => state.commitments.put(("n", "d"), Private(owner, commitment)))
}

test "only its editors change a newsletter" {
  user = each("ann", "bo", "cy")
  is_editor = user == "ann"
  expect is_allowed(user, state => state.newsletters.remove("n")) == is_editor
  expect is_allowed(user, state => state.set_role("n", "bo", :editor)) == is_editor
  expect is_allowed(user, state => state.commitments.remove(("n", "c"))) == is_editor
  expect is_allowed(user, state => state.adjustments.remove(("n", march(8)))) == is_editor
}

test "a contributor can change only the material of what they write" {
  writer = each("bo", "cy")
  var before = sample_state(), commitment = promise(every_issues(3))
  commitment.terms.writer = writer
  before.commitments.put(("n", "c"), Private("n", commitment))

  is_lengthened = each(false, true)
  commitment.material[1] = :ready
  if is_lengthened { commitment.terms.words = 900 }

  user = each("bo", "cy")  // Cy has left the newsletter.
  expect is_allowed_from(
    before,
    user,
    state => state.commitments.put(("n", "c"), Private("n", commitment)),
  ) == (user == "bo" and writer == "bo" and not is_lengthened)
}

test "a writer can't waive or end what they write" {
  var before = sample_state(), commitment = promise(every_issues(3))
  commitment.terms.writer = "bo"
  before.commitments.put(("n", "c"), Private("n", commitment))

  if each(false, true) {
    commitment = waiving(commitment, [(2, 2)])
  } else {
    commitment.set_end(:runs(1))
  }

  (user, row) = (each("ann", "bo"), Private("n", commitment))
  expect is_allowed_from(before, user, state => state.commitments.put(("n", "c"), row))
    == (user == "ann")
}

test "an expected date can't be kept for another writer" {
  var before = sample_state(), commitment = promise(every_issues(3))
  commitment.terms.writer = "bo"
  commitment.material[1] = :expected(march(20))
  before.commitments.put(("n", "c"), Private("n", commitment))

  writer = each("bo", "ann")
  commitment.terms.writer = writer
  row = Private("n", commitment)
  expect is_allowed_from(before, "ann", state => state.commitments.put(("n", "c"), row))
    == (writer == "bo")
}

test "a new rhythm can't take over a cancelled special edition" {
  var before = sample_state()
  (day, is_special, is_skipped) = (each(10, 11, 15), each(false, true), each(false, true))
  before.adjustments.put(("n", march(day)), Private("n", Adjustment { is_special, is_skipped }))
  row = Private("n", weekly_on([1, 3]))
  expect is_allowed_from(before, "ann", state => state.newsletters.put("n", row))
    == not (day == 10 and is_special and is_skipped)
}

// Saves the issue under its date, and counts its items.
fn save_issue(edit state: State, list: RunningList) {
  state.published.put(("n", list.issue.date), Private("n", list))
  tally = state.tally("n")
      .plus(list.items.size, Moment.epoch(), Allowance { items_per_day: 10 }) catch _ {
    panic("these tests publish only a few items")
  }

  state.tallies.put("n", tally)
}

// Runs the sample's commitment in issue 1, and saves either or both of the rows that this changes.
fn publish(edit state: State, saves_issue: Bool = true, saves_commitment: Bool = true) {
  var list = RunningList(issue_on(1, day: 1)), commitment = promise(every_issues(3))
  expect list.add("c", edit commitment, has_material: true) is none
  if saves_issue { save_issue(edit state, list) }
  if saves_commitment { state.commitments.put(("n", "c"), Private("n", commitment)) }
}

fn publish_empty(edit state: State, number: Int, day: Int) {
  state.published.put(("n", march(day)), Private("n", RunningList(issue_on(number, day))))
}

test "a commitment moves on exactly when an editor publishes it" {
  expect is_allowed("ann", state => publish(edit state))
  expect not is_allowed("bo", state => publish(edit state))
  expect not is_allowed("ann", state => publish(edit state, saves_issue: false))
  expect not is_allowed("ann", state => publish(edit state, saves_commitment: false))

  rescheduled = Private("n", promise(every_issues(3, from: 2)))
  expect not is_allowed("ann", state => state.commitments.put(("n", "c"), rescheduled))
}

test "a published issue's items have to be counted" {
  expect not is_allowed("ann", state => {
    publish(edit state)
    state.tallies.remove("n")
  })
}

test "an instalment can't run twice, in one issue or in two" {
  expect not is_allowed("ann", state => {
    publish(edit state, saves_issue: false)
    var list = RunningList(issue_on(1, day: 1))
    for _ in 0..2 {
      var stale = promise(every_issues(3))
      expect list.add("c", edit stale, has_material: true) is none
    }

    save_issue(edit state, list)
  })

  var before = sample_state()
  var again = RunningList(issue_on(2, day: 15))
  var stale = promise(every_issues(3))
  publish(edit before)
  expect again.add("c", edit stale, has_material: true) is none
  expect not is_allowed_from(before, "ann", state => save_issue(edit state, again))
}

test "an instalment that's waived or past the end can't be published" {
  var ended = promise(every_issues(3, from: 2))
  ended.set_end(:issue(1))
  owed = promise(every_issues(3, from: 2))
  stored = each(owed, ended, waiving(owed, [(1, 1)]))
  var before = sample_state(), has_run = copy owed
  before.commitments.put(("n", "c"), Private("n", stored))
  has_run.run_in(issue_on(1, day: 1))
  expect (stored == owed) == is_allowed_from(before, "ann", state => {
    publish(edit state, saves_commitment: false)
    state.commitments.put(("n", "c"), Private("n", has_run))
  })
}

test "a published instalment can't turn into a waived one" {
  var before = sample_state()
  publish(edit before)
  waived = each(1, 2)
  var rebuilt = waiving(promise(every_issues(3)), [(waived, waived)])
  rebuilt.run_in(issue_on(1, day: 1))
  row = Private("n", rebuilt)
  expect is_allowed_from(before, "ann", state => state.commitments.put(("n", "c"), row))
    == (waived == 2)
}

test "a published issue takes the next number, and isn't skipped" {
  expect is_allowed("ann", state => publish_empty(edit state, 1, day: 15))
  expect not is_allowed("ann", state => publish_empty(edit state, 2, day: 15))
  expect not is_allowed("ann", state => publish_empty(edit state, 1, day: 8))
  expect not is_allowed("ann", state => for day in [1, 15] { publish_empty(edit state, 1, day) })
}

test "an issue can't be dated before its newsletter's latest" {
  var before = sample_state()
  publish_empty(edit before, 1, day: 15)
  before.published.put(("o", march(29)), Private("o", RunningList(issue_on(1, day: 29))))
  day = each(14, 16)
  expect is_allowed_from(before, "ann", state => publish_empty(edit state, 2, day)) == (day == 16)
}

test "a published issue has its own date, and that date's word limit" {
  var before = sample_state()
  before.adjustments.put(("n", march(15)), Private("n", Adjustment { word_limit: 400 }))
  (day, dated, word_limit) = (each(1, 15), each(1, 15), each(400, 1000))
  row = Private("n", RunningList(Issue { ..issue_on(1, dated), word_limit }))
  expect is_allowed_from(before, "ann", state => state.published.put(("n", march(day)), row))
    == (dated == day and word_limit == if day == 15 { 400 } else { 1000 })
}

test "a published issue can't carry a notice that has expired" {
  var before = sample_state(), fair = promise(notice(1, 15)), stand_in = promise(every_issues(1))
  before.commitments.put(("n", "c"), Private("n", fair))
  day = each(15, 16)
  var list = RunningList(issue_on(1, day))
  expect list.add("c", edit stand_in, has_material: true) is none
  fair.run_in(list.issue)
  expect (day == 15) == is_allowed_from(before, "ann", state => {
    state.commitments.put(("n", "c"), Private("n", fair))
    save_issue(edit state, list)
  })
}

test "an editor can change a notice's expiry, and nothing else of its cadence" {
  var before = sample_state(), fair = promise(notice(1, 15))
  fair.terms.writer = "bo"
  before.commitments.put(("n", "c"), Private("n", fair))

  (cadence, keeps_due_point) = each(
    (notice(1, 8), true),
    (notice(1, 22), true),
    (notice(2, 15), false),
    (every_issues(1), false),
  )

  (user, row) = (each("ann", "bo"), Private("n", Commitment(fair.terms, cadence)))
  expect is_allowed_from(before, user, state => state.commitments.put(("n", "c"), row))
    == (user == "ann" and keeps_due_point)
}

test "a published notice can't be made to expire before its issue" {
  day = each(14, 15, 16)
  var before = sample_state(), fair = promise(notice(1, 22)), rebuilt = promise(notice(1, day))
  fair.run_in(issue_on(1, day: 15))
  rebuilt.run_in(issue_on(1, day: 15))
  before.commitments.put(("n", "c"), Private("n", fair))
  row = Private("n", rebuilt)
  expect is_allowed_from(before, "ann", state => state.commitments.put(("n", "c"), row))
    == (day >= 15)
}

fn delete_sample(edit state: State) {
  var tx = saved_state.fake_tx("ann", Moment.epoch())
  state.remove_newsletter(edit tx, "n")
  state.remove_deleted_issues(edit tx, "n")
}

test "a published issue stays as it is until its newsletter is deleted" {
  var before = sample_state()
  publish(edit before)
  expect not is_allowed_from(before, "ann", state => publish_empty(edit state, 1, day: 1))
  expect not is_allowed_from(before, "ann", state => state.published.remove(("n", march(1))))
  expect is_allowed_from(before, "ann", state => delete_sample(edit state))
}

test "one change removes at most 50 issues" {
  var before = State {}
  count = each(50, 51)
  for number in 1..=count { publish_empty(edit before, number, day: number) }
  expect (count == 50)
    == is_allowed_from(before, "", state => _ = state.published.remove_range(:under("n")))
}

test "a member is in at most 100 newsletters" {
  count = each(100, 101)
  expect (count == 100) == is_allowed("ann", state => {
    for i in 1..count { state.set_role("n{i}", "ann", :editor) }
  })
}

test "a newsletter has at most 1,000 people" {
  count = each(1000, 1001)
  expect (count == 1000) == is_allowed("ann", state => {
    for i in 2..count { state.set_role("n", "writer {i}", :contributor) }
  })
}

test "a newsletter has at most 1,000 adjustments" {
  count = each(1000, 1001)
  expect (count == 1000) == is_allowed("ann", state => {
    for i in 1..count {
      state.adjustments.put(("n", march(8 + i)), Private("n", skipped))
    }
  })
}

test "a newsletter has at most 1,000 commitments" {
  count = each(1000, 1001)
  row = Private("n", promise(every_issues(1)))
  expect (count == 1000) == is_allowed("ann", state => {
    for i in 1..count { state.commitments.put(("n", "{i}"), row) }
  })
}

test "a newsletter has at most 20,000 published issues" {
  var before = sample_state()
  count = each(20_000, 20_001)
  for number in 1..count { publish_empty(edit before, number, day: 8 + number) }
  expect (count == 20_000)
    == is_allowed_from(before, "ann", state => publish_empty(edit state, count, day: 8 + count))
}

test "removing a newsletter leaves none of its rows" {
  var state = sample_state()
  publish(edit state)
  delete_sample(edit state)
  expect state.newsletters.size() == 0 and state.roles.size() == 0 and state.published.size() == 0
  expect state.adjustments.size() == 0 and state.commitments.size() == 0
  expect state.tallies.size() == 0 and state.deletions.size() == 0
}
