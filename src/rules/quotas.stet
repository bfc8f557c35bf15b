// The limits on how much is stored.
part of state

// A request may break these. They have messages, so it gets 409 with that text.
fn guard_quotas(before: State, after: State, edit tx: Tx) {
  tx.guard_rule(
    "the quota of newsletters",
    after.roles.all_changes(before.roles, ((_, member), _, _) => {
      after.roles.count_by(it => it.member, member) <= 100
    }),
    message: "A member can be in at most 100 newsletters.",
  )

  tx.guard_rule(
    "the quota of people",
    after.roles.all_changes(before.roles, ((id, _), _, _) => after.roles.count_under(id) <= 1000),
    message: "A newsletter can have at most 1,000 people.",
  )

  tx.guard_rule(
    "the quota of adjustments",
    after.adjustments.all_new_values(
      before.adjustments,
      row => row.owner,
      id => after.adjustments.count_under(id) <= 1000,
    ),
    message: "At most 1,000 unpublished issues can be skipped, resized or added.",
  )

  tx.guard_rule(
    "the quota of commitments",
    after.commitments.all_new_values(
      before.commitments,
      row => row.owner,
      id => after.commitments.count_under(id) <= 1000,
    ),
    message: "A newsletter can have at most 1,000 commitments. Withdraw those that are finished.",
  )

  tx.guard_rule(
    "the quota of waivers",
    after.commitments.all_changes(before.commitments, (_, _, row) => {
      stored = row else return true
      open(stored).waivers.list.size <= 200
    }),
    message: "A commitment can have at most 200 waivers.",
  )

  tx.guard_rule(
    "the quota of reports",
    after.commitments.all_changes(before.commitments, (_, _, row) => {
      stored = row else return true
      open(stored).material.size <= 1000
    }),
    message: "A commitment can have at most 1,000 reports.",
  )

  tx.guard_rule(
    "the quota of published issues",
    after.published.all_new_values(
      before.published,
      row => row.owner,
      id => after.published.count_under(id) <= 20_000,
    ),
    message: "A newsletter can have at most 20,000 published issues.",
  )
}
