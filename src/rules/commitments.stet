// The rules about how a commitment may change.
part of state

fn keeps_due_points(before: State, after: State) -> Bool {
  after.commitments.all_changes(before.commitments, (key, old_row, new_row) => {
    (some(old_stored), some(new_stored)) = (old_row, new_row) else return true
    (was, now) = (open(old_stored), open(new_stored))
    now.cadence.differs_only_in_expiry(was.cadence)
      and (now.runs == was.runs
        or (now.runs == was.runs + 1 and after.has_published(key, now, was.next_instalment())))
  })
}

// Whether the commitment's latest run is in a published issue, as this instalment.
fn State.has_published(self, key: (Text, Text), commitment: Commitment, instalment: Int) -> Bool {
  (newsletter_id, commitment_id) = key
  issue = commitment.last_run else return false
  is_listed = @published.read((newsletter_id, issue.date), row => {
    row.read(private_rows.read_as(newsletter_id)) is some(list)
      and list.items.any(item => item.commitment == commitment_id and item.instalment == instalment)
  })

  is_listed == true
}

fn keeps_published_instalments(before: State, after: State) -> Bool {
  after.commitments.all_changes(before.commitments, (_, old_row, new_row) => {
    (some(old_stored), some(new_stored)) = (old_row, new_row) else return true
    has_every_run(open(old_stored), open(new_stored))
  })
}

fn has_every_run(was: Commitment, now: Commitment) -> Bool {
  claim result == every instalment: Int { not was.has_run(instalment) or now.has_run(instalment) }

  published = was.waivers.kept_stretches(1, was.next_instalment() - 1)
  published.all(stretch => now.has_run_all(stretch))
}

fn keeps_expiry_after_run(before: State, after: State) -> Bool {
  after.commitments.all_changes(before.commitments, (_, old_row, new_row) => {
    (some(old_stored), some(new_stored)) = (old_row, new_row) else return true
    now = open(new_stored)
    (:notice(notice), some(issue)) = (now.cadence, now.last_run) else return true
    now.cadence == open(old_stored).cadence or issue.date <= notice.expires
  })
}

fn passes_on_no_delay(before: State, after: State) -> Bool {
  after.commitments.all_changes(before.commitments, (_, old_row, new_row) => {
    (some(old_stored), some(new_stored)) = (old_row, new_row) else return true
    now = open(new_stored)
    now.terms.writer == open(old_stored).terms.writer
      or not now.material.any((_, report) => report is :expected(_))
  })
}
