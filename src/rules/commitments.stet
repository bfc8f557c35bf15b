// The rules about how a commitment may change.
part of state

fn keeps_due_points(before: State, after: State) -> Bool {
  all_edits(before.commitments, after.commitments, (_, was, now) => {
    now.cadence.differs_only_in_expiry(was.cadence)
  })
}

fn counts_only_published_runs(before: State, after: State) -> Bool {
  all_edits(before.commitments, after.commitments, (key, was, now) => {
    now.runs == was.runs
      or (now.runs == was.runs + 1 and after.has_published(key, now, was.next_instalment()))
  })
}

// Whether the commitment's latest run is in a published issue, as this instalment.
fn State.has_published(self, key: (Text, Text), commitment: Commitment, instalment: Int) -> Bool {
  (newsletter_id, commitment_id) = key
  issue = commitment.last_run else return false
  is_listed = @published.read((newsletter_id, issue.date), row => {
    row.read(private_rows.read_as(newsletter_id)) is some(list)
      and list.items.any(item => item.commitment == commitment_id and item.instalment == instalment)
  })

  is_listed == true
}

fn keeps_published_instalments(before: State, after: State) -> Bool {
  all_edits(before.commitments, after.commitments, (_, was, now) => has_every_run(was, now))
}

fn has_every_run(was: Commitment, now: Commitment) -> Bool {
  claim result == every instalment: Int { not was.has_run(instalment) or now.has_run(instalment) }

  published = was.waivers.kept_stretches(1, was.next_instalment() - 1)
  published.all(stretch => now.has_run_all(stretch))
}

fn keeps_expiry_after_run(before: State, after: State) -> Bool {
  all_edits(before.commitments, after.commitments, (_, was, now) => {
    (:notice(notice), some(issue)) = (now.cadence, now.last_run) else return true
    now.cadence == was.cadence or issue.date <= notice.expires
  })
}

fn passes_on_no_delay(before: State, after: State) -> Bool {
  all_edits(before.commitments, after.commitments, (_, was, now) => {
    now.terms.writer == was.terms.writer
      or not now.material.any((_, report) => report is :expected(_))
  })
}
