// The stored tables and their upkeep. Rows are kept in memory, and each change is synced to a log
// on disk before its response is sent. The rules that every change has to pass are in rules/.
import json { Json }
import time { Date }
import server/members { Members }
import server/private_rows { Private }
import server/saved_state { Tx }
import server/store
import ./allowance { Tally }
import ./calendar { Adjustment }
import ./commitment { Commitment }
import ./newsletter { Newsletter }
import ./rhythm { Rhythm }
import ./running_list { RunningList }

part rules/all, rules/rows
part rules/people, rules/published, rules/commitments, rules/rhythm, rules/quotas

pub type Role = editor | contributor
pub Role is Json

data RoleIndexes { member: store.Index<Text> }

RoleIndexes is store.Indexes<(Text, Text), Role> {
  fn add_keys(edit self, key: (Text, Text), _role: Role) { @member.add(key.1) }
}

data DeletionIndexes { next_batch: store.Due }

DeletionIndexes is store.Indexes<Text, Moment> {
  fn add_keys(edit self, _id: Text, next_batch: Moment) { @next_batch.add(next_batch) }
}

// Each key begins with a newsletter's id, which is also the owner of the `Private` row.
pub type State {
  pub newsletters: store.Table<Text, Private<Newsletter>> = store.Table(),
  pub adjustments: store.Table<(Text, Date), Private<Adjustment>> = store.Table(),
  pub commitments: store.Table<(Text, Text), Private<Commitment>> = store.Table(),
  pub published: store.Table<(Text, Date), Private<RunningList>> = store.Table(),
  pub tallies: store.Table<Text, Tally> = store.Table(),
  roles: store.Table<(Text, Text), Role, store.InMemory, RoleIndexes> = store.Table(),

  // Deleted newsletters whose issues are still being removed, and when the next batch is due.
  deletions: store.Table<Text, Moment, store.InMemory, DeletionIndexes> = store.Table(),
}

pub State is store.Tables

pub const database = saved_state.Database<State>.new()

// Other writers wait for a change, and an issue can have 1,000 items.
const most_issues_removed = 50

pub fn State.role(self, newsletter_id: Str, member_id: Str) -> Role? {
  @roles.get((newsletter_id, member_id))
}

pub fn State.set_role(edit self, newsletter_id: Str, member_id: Str, role: Role) {
  @roles.put((newsletter_id, member_id), role)
}

pub fn State.remove_role(edit self, edit tx: Tx, newsletter_id: Str, member_id: Str) {
  @roles.remove((newsletter_id, member_id))
  tx.withhold_stored_responses(member_id)  // or a repeated request would still show them its rows
}

pub fn State.tally(self, newsletter_id: Str) -> Tally { @tallies.get(newsletter_id) else Tally() }

// Each person's member id and role.
pub fn State.people_of(self, newsletter_id: Str) -> List<(Text, Role)> {
  @roles.all().under(newsletter_id).to_list().map(((key, role)) => (key.1, role))
}

// A closed account keeps its roles until `leave_one_newsletter` gets to them, but no longer counts.
fn State.has_active_editor(self, newsletter_id: Str, accounts: Members) -> Bool {
  @people_of(newsletter_id)
    .any(((member_id, role)) => role is :editor and accounts.get(member_id) is not none)
}

// The ids of the newsletters in which this member has a role.
pub fn State.newsletters_of(self, member_id: Str) -> List<Text> {
  @roles.all_with_key(it => it.member, member_id).keys().map(key => key.0)
}

// Nobody can reach its published issues after this, and `remove_deleted_issues` clears them away.
pub fn State.remove_newsletter(edit self, edit tx: Tx, id: Str) {
  // A new table won't compile until it's listed here.
  State {
    newsletters: _,
    adjustments: _,
    commitments: _,
    published: _,
    tallies: _,
    roles: _,
    deletions: _,
  } = self

  @newsletters.remove(id)
  @tallies.remove(id)
  _ = @adjustments.remove_range(:under(id))
  _ = @commitments.remove_range(:under(id))
  for (member_id, _) in @people_of(id) { @remove_role(edit tx, id, member_id) }
  @deletions.put(id, tx.now)
  tx.allow_when_full()  // It adds a row, but this is how a full store gets its room back.
}

pub fn State.deletion_times(self) -> store.Times<Text> { @deletions.times(it => it.next_batch) }

// Removes the next batch of a deleted newsletter's issues.
pub fn State.remove_deleted_issues(edit self, edit tx: Tx, id: Str) {
  due = @deletions.get(id) else panic("a row that's due is there")
  if @newsletters.has(id) { panic("a deleted newsletter's id isn't used again") }

  removed = @published.remove_range(:under(id), limit: most_issues_removed)
  if removed.size < most_issues_removed {
    @deletions.remove(id)
  } else {
    @deletions.put(id, due + 1ms)
  }

  tx.allow_when_full()
}

// Takes a member whose account is closed out of one newsletter, and deletes it if they were its
// last editor. Returns false once they're in none.
pub fn State.leave_one_newsletter(edit self, edit tx: Tx, _member_id: Str) -> Bool {
  ids = @newsletters_of(tx.user_id)
  id = ids.first() else return false
  was_editor = @role(id, tx.user_id) is some(:editor)
  @remove_role(edit tx, id, tx.user_id)
  if was_editor and not @has_active_editor(id, tx.members) { @remove_newsletter(edit tx, id) }
  true
}
