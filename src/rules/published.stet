// The rules about published issues.
part of state

fn keeps_history(before: State, after: State) -> Bool {
  after.published.all_changes(before.published, ((id, _), old_row, new_row) => {
    old_row is none or (new_row is none and not after.newsletters.has(id))
  })
}

fn removes_one_batch_at_most(before: State, after: State) -> Bool {
  before.published.size() - after.published.size() <= most_issues_removed
}

fn adds_an_issue(before: State, after: State) -> Bool {
  not after.published.all_changes(before.published, (_, _, row) => row is none)
}

fn follows_calendar(before: State, after: State) -> Bool {
  after.published.all_changes(before.published, ((id, date), _, row) => {
    stored = row else return true
    issue = open(stored).issue
    issue.date == date and before.limit_on(id, date) == issue.word_limit
  })
}

// Returns none if that date's issue is skipped.
fn State.limit_on(self, newsletter_id: Str, date: Date) -> Int? {
  usual = open(try @newsletters.get(newsletter_id)).word_limit
  stored = @adjustments.get((newsletter_id, date)) else return usual
  adjustment = open(stored)
  if adjustment.is_skipped { none } else { adjustment.word_limit else usual }
}

fn takes_next_number(before: State, after: State) -> Bool {
  after.published.all_changes(before.published, ((id, _), _, row) => {
    stored = row else return true
    number = open(stored).issue.number
    number == before.published.count_under(id) + 1 and number == after.published.count_under(id)
  })
}

fn is_in_date_order(before: State, after: State) -> Bool {
  after.published.all_changes(before.published, ((id, date), _, row) => {
    row is none or after.published.all().under(id).after((id, date)).count() == 0
  })
}

fn uses_up_instalments(before: State, after: State) -> Bool {
  after.published.all_changes(before.published, ((id, _), _, row) => {
    stored = row else return true
    items = open(stored).items
    has_no_repeats(items.map(item => item.commitment)) and items.all(item => {
      key: (Text, Text) = (id, item.commitment)
      uses_up(before.commitments.get(key), after.commitments.get(key), item.instalment)
    })
  })
}

fn has_no_repeats(ids: [Text]) -> Bool { Set.of(ids).size == ids.size }

fn uses_up(old_row: Private<Commitment>?, new_row: Private<Commitment>?, instalment: Int) -> Bool {
  (some(old_stored), some(new_stored)) = (old_row, new_row) else return false
  (was, now) = (open(old_stored), open(new_stored))
  was.next_instalment() == instalment
    and was.is_owed(instalment)
    and now.next_instalment() > instalment
    and now.runs == was.runs + 1
}

fn has_no_expired_notice(before: State, after: State) -> Bool {
  after.published.all_changes(before.published, ((id, date), _, row) => {
    stored = row else return true
    open(stored).items.all(item => not before.has_expired(id, item.commitment, date))
  })
}

fn State.has_expired(self, newsletter_id: Str, commitment_id: Str, date: Date) -> Bool {
  stored = @commitments.get((newsletter_id, commitment_id)) else return false
  open(stored).cadence is :notice(notice) and notice.expires < date
}

fn is_tallied(before: State, after: State, now: Moment) -> Bool {
  after.published.all_changes(before.published, ((id, _), _, row) => {
    stored = row else return true
    after.tally(id).items_at(now) == before.tally(id).items_at(now) + open(stored).items.size
  })
}
