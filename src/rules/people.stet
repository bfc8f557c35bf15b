// The rules about who may change a newsletter, and that it keeps an editor.
part of state

fn has_true_owners(before: State, after: State) -> Bool {
  // A new table won't compile until it's listed here.
  State { newsletters, adjustments, commitments, published, tallies: _, roles: _, deletions: _ } =
    after
  newsletters.all_changes(before.newsletters, (id, _, row) => belongs_to(row, id))
    and adjustments.all_changes(before.adjustments, ((id, _), _, row) => belongs_to(row, id))
    and commitments.all_changes(before.commitments, ((id, _), _, row) => belongs_to(row, id))
    and published.all_changes(before.published, ((id, _), _, row) => belongs_to(row, id))
}

fn belongs_to<T>(row: Private<T>?, newsletter_id: Str) -> Bool {
  if row is some(stored) { stored.owner == newsletter_id } else { true }
}

fn is_permitted(before: State, after: State, user: Str) -> Bool {
  // A new table won't compile until it's listed here.
  State { newsletters, adjustments, commitments, published, tallies, roles, deletions } = after
  newsletters.all_changes(before.newsletters, (id, _, _) => before.lets_edit(id, user))
    and adjustments.all_changes(before.adjustments, ((id, _), _, _) => before.lets_edit(id, user))
    and commitments.all_changes(before.commitments, ((id, _), old_row, new_row) => {
      before.lets_edit(id, user)
        or (before.role(id, user) is not none and is_writers_report(old_row, new_row, user))
    })
    and published.all_changes(before.published, ((id, _), _, _) => before.lets_edit(id, user))
    and tallies.all_changes(before.tallies, (id, _, _) => before.lets_edit(id, user))
    and deletions.all_changes(before.deletions, (id, _, _) => before.lets_edit(id, user))
    and roles.all_changes(before.roles, ((id, member), _, role) => {
      is_leaving = member == user and role is none
      is_leaving or before.lets_edit(id, user)
    })
}

// A newsletter that doesn't exist is open to the member who is starting it, and to the job that
// clears up after it.
fn State.lets_edit(self, newsletter_id: Str, member_id: Str) -> Bool {
  @role(newsletter_id, member_id) is some(:editor) or not @newsletters.has(newsletter_id)
}

fn is_writers_report(
  old_row: Private<Commitment>?,
  new_row: Private<Commitment>?,
  member_id: Str,
) -> Bool {
  test_edit(old_row, new_row, (was, now) => {
    was.terms.writer == member_id and was.differs_only_in_material(now)
  }) else false
}

// A contributor can still go while the last editor's closed account waits to be cleared away.
fn keeps_an_editor(before: State, after: State, accounts: Members) -> Bool {
  after.roles.all_changes(before.roles, ((id, _), old_role, _) => {
    if not after.newsletters.has(id) { return true }
    if old_role is some(:editor) {
      after.has_active_editor(id, accounts)
    } else {
      after.has_editor(id)
    }
  })
}

fn State.has_editor(self, newsletter_id: Str) -> Bool {
  @people_of(newsletter_id).any(((_, role)) => role is :editor)
}
