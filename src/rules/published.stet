// The rules about published issues.
part of state

fn keeps_history(before: State, after: State) -> Bool {
  after.published.all_changes(before.published, ((id, _), old_row, new_row) => {
    old_row is none or (new_row is none and not after.newsletters.has(id))
  })
}

fn removes_one_batch_at_most(before: State, after: State) -> Bool {
  before.published.size() - after.published.size() <= most_issues_removed
}

fn adds_an_issue(before: State, after: State) -> Bool {
  not after.published.all_changes(before.published, (_, _, row) => row is none)
}

// Whether each issue that was saved passes as `rule(newsletter_id, date, list)`.
fn all_new_issues(before: State, after: State, rule: fn(Str, Date, RunningList) -> Bool) -> Bool {
  after.published.all_changes(before.published, ((id, date), _, row) => {
    stored = row else return true
    rule(id, date, open(stored))
  })
}

fn follows_calendar(before: State, after: State) -> Bool {
  all_new_issues(before, after, (id, date, list) => {
    list.issue.date == date and before.limit_on(id, date) == list.issue.word_limit
  })
}

// Returns none if that date's issue is skipped.
fn State.limit_on(self, newsletter_id: Str, date: Date) -> Int? {
  usual = open(try @newsletters.get(newsletter_id)).word_limit
  stored = @adjustments.get((newsletter_id, date)) else return usual
  adjustment = open(stored)
  if adjustment.is_skipped { none } else { adjustment.word_limit else usual }
}

fn takes_next_number(before: State, after: State) -> Bool {
  all_new_issues(before, after, (id, _, list) => {
    number = list.issue.number
    number == before.published.count_under(id) + 1 and number == after.published.count_under(id)
  })
}

fn is_in_date_order(before: State, after: State) -> Bool {
  all_new_issues(before, after, (id, date, _) => {
    after.published.all().under(id).after((id, date)).count() == 0
  })
}

fn uses_up_instalments(before: State, after: State) -> Bool {
  all_new_issues(before, after, (id, _, list) => {
    has_no_repeats(list.items.map(item => item.commitment)) and list.items.all(item => {
      key: (Text, Text) = (id, item.commitment)
      uses_up(before.commitments.get(key), after.commitments.get(key), item.instalment)
    })
  })
}

fn has_no_repeats(ids: [Text]) -> Bool { Set.of(ids).size == ids.size }

fn uses_up(old_row: Private<Commitment>?, new_row: Private<Commitment>?, instalment: Int) -> Bool {
  test_edit(old_row, new_row, (was, now) => {
    was.next_instalment() == instalment
      and was.is_owed(instalment)
      and now.next_instalment() > instalment
      and now.runs == was.runs + 1
  }) else false
}

fn has_no_expired_notice(before: State, after: State) -> Bool {
  all_new_issues(before, after, (id, date, list) => {
    list.items.all(item => not before.has_expired(id, item.commitment, date))
  })
}

fn State.has_expired(self, newsletter_id: Str, commitment_id: Str, date: Date) -> Bool {
  stored = @commitments.get((newsletter_id, commitment_id)) else return false
  open(stored).cadence is :notice(notice) and notice.expires < date
}

fn is_tallied(before: State, after: State, now: Moment) -> Bool {
  all_new_issues(before, after, (id, _, list) => {
    after.tally(id).items_at(now) == before.tally(id).items_at(now) + list.items.size
  })
}
