// The stored data, and the rules that it follows. Rows are kept in memory, and each change is
// synced to a log on disk before its response is sent.
import json { Json }
import time { Date }
import server/members { Members }
import server/private_rows { Private }
import server/saved_state { Tx }
import server/store
import ./allowance { Tally }
import ./calendar { Adjustment }
import ./commitment { Commitment }
import ./newsletter { Newsletter }
import ./rhythm { Rhythm }
import ./running_list { RunningList }

pub type Role = editor | contributor
pub Role is Json

data RoleIndexes { member: store.Index<Text> }

RoleIndexes is store.Indexes<(Text, Text), Role> {
  fn add_keys(edit self, key: (Text, Text), _role: Role) { @member.add(key.1) }
}

data DeletionIndexes { next_batch: store.Due }

DeletionIndexes is store.Indexes<Text, Moment> {
  fn add_keys(edit self, _id: Text, next_batch: Moment) { @next_batch.add(next_batch) }
}

// Each key begins with a newsletter's id, which is also the owner of the `Private` row.
pub type State {
  pub newsletters: store.Table<Text, Private<Newsletter>> = store.Table(),
  pub adjustments: store.Table<(Text, Date), Private<Adjustment>> = store.Table(),
  pub commitments: store.Table<(Text, Text), Private<Commitment>> = store.Table(),
  pub published: store.Table<(Text, Date), Private<RunningList>> = store.Table(),
  pub tallies: store.Table<Text, Tally> = store.Table(),
  roles: store.Table<(Text, Text), Role, store.InMemory, RoleIndexes> = store.Table(),

  // Deleted newsletters whose issues are still being removed, and when the next batch is due.
  deletions: store.Table<Text, Moment, store.InMemory, DeletionIndexes> = store.Table(),
}

pub State is store.Tables

pub const database = saved_state.Database<State>.new()

// Other writers wait for a change, and an issue can have 1,000 items.
const most_issues_removed = 50

pub fn State.role(self, newsletter_id: Str, member_id: Str) -> Role? {
  @roles.get((newsletter_id, member_id))
}

pub fn State.set_role(edit self, newsletter_id: Str, member_id: Str, role: Role) {
  @roles.put((newsletter_id, member_id), role)
}

pub fn State.remove_role(edit self, edit tx: Tx, newsletter_id: Str, member_id: Str) {
  @roles.remove((newsletter_id, member_id))
  tx.withhold_stored_responses(member_id)  // or a repeated request would still show them its rows
}

pub fn State.tally(self, newsletter_id: Str) -> Tally { @tallies.get(newsletter_id) else Tally() }

// Each person's member id and role.
pub fn State.people_of(self, newsletter_id: Str) -> List<(Text, Role)> {
  @roles.all().under(newsletter_id).to_list().map(((key, role)) => (key.1, role))
}

fn State.has_editor(self, newsletter_id: Str) -> Bool {
  @people_of(newsletter_id).any(((_, role)) => role is :editor)
}

// A closed account keeps its roles until `leave_one_newsletter` gets to them, but no longer counts.
fn State.has_active_editor(self, newsletter_id: Str, accounts: Members) -> Bool {
  @people_of(newsletter_id)
    .any(((member_id, role)) => role is :editor and accounts.get(member_id) is not none)
}

// The ids of the newsletters in which this member has a role.
pub fn State.newsletters_of(self, member_id: Str) -> List<Text> {
  @roles.all_with_key(it => it.member, member_id).keys().map(key => key.0)
}

// Nobody can reach its published issues after this, and `remove_deleted_issues` clears them away.
pub fn State.remove_newsletter(edit self, edit tx: Tx, id: Str) {
  // A new table won't compile until it's listed here.
  State {
    newsletters: _,
    adjustments: _,
    commitments: _,
    published: _,
    tallies: _,
    roles: _,
    deletions: _,
  } = self

  @newsletters.remove(id)
  @tallies.remove(id)
  _ = @adjustments.remove_range(:under(id))
  _ = @commitments.remove_range(:under(id))
  for (member_id, _) in @people_of(id) { @remove_role(edit tx, id, member_id) }
  @deletions.put(id, tx.now)
  tx.allow_when_full()  // It adds a row, but this is how a full store gets its room back.
}

pub fn State.deletion_times(self) -> store.Times<Text> { @deletions.times(it => it.next_batch) }

// Removes the next batch of a deleted newsletter's issues.
pub fn State.remove_deleted_issues(edit self, edit tx: Tx, id: Str) {
  due = @deletions.get(id) else panic("a row that's due is there")
  if @newsletters.has(id) { panic("a deleted newsletter's id isn't used again") }

  removed = @published.remove_range(:under(id), limit: most_issues_removed)
  if removed.size < most_issues_removed {
    @deletions.remove(id)
  } else {
    @deletions.put(id, due + 1ms)
  }

  tx.allow_when_full()
}

// Takes a member whose account is closed out of one newsletter, and deletes it if they were its
// last editor. Returns false once they're in none.
pub fn State.leave_one_newsletter(edit self, edit tx: Tx, _member_id: Str) -> Bool {
  ids = @newsletters_of(tx.user_id)
  id = ids.first() else return false
  was_editor = @role(id, tx.user_id) is some(:editor)
  @remove_role(edit tx, id, tx.user_id)
  if was_editor and not @has_active_editor(id, tx.members) { @remove_newsletter(edit tx, id) }
  true
}

pub State is saved_state.Stored {
  keeps_members = true

  // This runs after every change. If a rule is broken, nothing is saved. One that has a
  // `proved require` is also proved for every route and job.
  fn rules(before: State, after: State, edit tx: Tx) {
    kept_owners =
      tx.keeps_rule("a row belongs to the newsletter in its key", has_true_owners(before, after))
    proved require kept_owners

    kept_access =
      tx.keeps_rule("only its editors change a newsletter", is_permitted(before, after, tx.user_id))
    proved require kept_access

    kept_history = tx.keeps_rule("a published issue never changes", keeps_history(before, after))
    proved require kept_history

    // The next six rules are about new issues, and would slow the removal of a batch.
    adds_none = after.published.all_changes(before.published, (_, _, row) => row is none)
    kept_calendar = tx.keeps_rule(
      "a published issue isn't skipped, and has its date's word limit",
      adds_none or follows_calendar(before, after),
    )
    proved require kept_calendar

    kept_numbers = tx.keeps_rule(
      "a published issue takes the next number",
      adds_none or is_numbered(before, after),
    )
    proved require kept_numbers

    tx.guard_rule("issues are published in date order", adds_none or is_latest(before, after))

    kept_runs = tx.keeps_rule(
      "an issue carries only next owed instalments, and uses them up",
      adds_none or runs_once(before, after),
    )
    proved require kept_runs

    kept_notices =
      tx.keeps_rule("a published issue has no expired notice", adds_none or is_fresh(before, after))
    proved require kept_notices

    kept_tallies = tx.keeps_rule(
      "published items count against the day's allowance",
      adds_none or is_tallied(before, after, tx.now),
    )
    proved require kept_tallies

    kept_due_points = tx.keeps_rule(
      "no due point moves, and an instalment runs only in a published issue",
      keeps_due_points(before, after),
    )
    proved require kept_due_points

    kept_published = tx.keeps_rule(
      "a published instalment is never waived or owed again",
      keeps_runs(before, after),
    )
    proved require kept_published

    kept_expiries = tx.keeps_rule(
      "a notice isn't made to expire before the issue that carried it",
      expires_after_runs(before, after),
    )
    proved require kept_expiries

    kept_new_issues = tx.keeps_rule(
      "a new rhythm's issues inherit no cancellation",
      inherits_no_cancellation(before, after),
    )
    proved require kept_new_issues

    tx.guard_rule("a new writer inherits no delay", passes_on_no_delay(before, after))

    removed = before.published.size() - after.published.size()
    tx.guard_rule("issues are removed a batch at a time", removed <= most_issues_removed)

    guard_quotas(before, after, edit tx)

    // A contributor can still go while the last editor's closed account waits to be cleared away.
    keeps_editor = after.roles.all_changes(before.roles, ((id, _), old_role, _) => {
      if not after.newsletters.has(id) { return true }
      if old_role is some(:editor) {
        after.has_active_editor(id, tx.members)
      } else {
        after.has_editor(id)
      }
    })

    tx.guard_rule("an editor stays", keeps_editor, message: "A newsletter needs an editor.")
  }
}

fn has_true_owners(before: State, after: State) -> Bool {
  // A new table won't compile until it's listed here.
  State { newsletters, adjustments, commitments, published, tallies: _, roles: _, deletions: _ } =
    after
  newsletters.all_changes(before.newsletters, (id, _, row) => belongs_to(row, id))
    and adjustments.all_changes(before.adjustments, ((id, _), _, row) => belongs_to(row, id))
    and commitments.all_changes(before.commitments, ((id, _), _, row) => belongs_to(row, id))
    and published.all_changes(before.published, ((id, _), _, row) => belongs_to(row, id))
}

fn is_permitted(before: State, after: State, user: Str) -> Bool {
  // A new table won't compile until it's listed here.
  State { newsletters, adjustments, commitments, published, tallies, roles, deletions } = after
  newsletters.all_changes(before.newsletters, (id, _, _) => before.lets_edit(id, user))
    and adjustments.all_changes(before.adjustments, ((id, _), _, _) => before.lets_edit(id, user))
    and commitments.all_changes(before.commitments, ((id, _), old_row, new_row) => {
      before.lets_edit(id, user)
        or (before.role(id, user) is not none and is_writers_report(old_row, new_row, user))
    })
    and published.all_changes(before.published, ((id, _), _, _) => before.lets_edit(id, user))
    and tallies.all_changes(before.tallies, (id, _, _) => before.lets_edit(id, user))
    and deletions.all_changes(before.deletions, (id, _, _) => before.lets_edit(id, user))
    and roles.all_changes(before.roles, ((id, member), _, role) => {
      is_leaving = member == user and role is none
      is_leaving or before.lets_edit(id, user)
    })
}

fn belongs_to<T>(row: Private<T>?, newsletter_id: Str) -> Bool {
  if row is some(stored) { stored.owner == newsletter_id } else { true }
}

// A newsletter that doesn't exist is open to the member who is starting it, and to the job that
// clears up after it.
fn State.lets_edit(self, newsletter_id: Str, member_id: Str) -> Bool {
  @role(newsletter_id, member_id) is some(:editor) or not @newsletters.has(newsletter_id)
}

fn is_writers_report(
  old_row: Private<Commitment>?,
  new_row: Private<Commitment>?,
  member_id: Str,
) -> Bool {
  (some(old_stored), some(new_stored)) = (old_row, new_row) else return false
  was = open(old_stored)
  was.terms.writer == member_id and was.differs_only_in_material(open(new_stored))
}

fn keeps_history(before: State, after: State) -> Bool {
  after.published.all_changes(before.published, ((id, _), old_row, new_row) => {
    old_row is none or (new_row is none and not after.newsletters.has(id))
  })
}

fn follows_calendar(before: State, after: State) -> Bool {
  after.published.all_changes(before.published, ((id, date), _, row) => {
    stored = row else return true
    issue = open(stored).issue
    issue.date == date and before.limit_on(id, date) == issue.word_limit
  })
}

fn is_numbered(before: State, after: State) -> Bool {
  after.published.all_changes(before.published, ((id, _), _, row) => {
    stored = row else return true
    number = open(stored).issue.number
    number == before.published.count_under(id) + 1 and number == after.published.count_under(id)
  })
}

fn is_latest(before: State, after: State) -> Bool {
  after.published.all_changes(before.published, ((id, date), _, row) => {
    row is none or after.published.all().under(id).after((id, date)).count() == 0
  })
}

fn runs_once(before: State, after: State) -> Bool {
  after.published.all_changes(before.published, ((id, _), _, row) => {
    stored = row else return true
    items = open(stored).items
    has_no_repeats(items.map(item => item.commitment)) and items.all(item => {
      key: (Text, Text) = (id, item.commitment)
      uses_up(before.commitments.get(key), after.commitments.get(key), item.instalment)
    })
  })
}

fn uses_up(old_row: Private<Commitment>?, new_row: Private<Commitment>?, instalment: Int) -> Bool {
  (some(old_stored), some(new_stored)) = (old_row, new_row) else return false
  (was, now) = (open(old_stored), open(new_stored))
  was.next_instalment() == instalment
    and was.is_owed(instalment)
    and now.next_instalment() > instalment
    and now.runs == was.runs + 1
}

fn is_fresh(before: State, after: State) -> Bool {
  after.published.all_changes(before.published, ((id, date), _, row) => {
    stored = row else return true
    open(stored).items.all(item => not before.has_expired(id, item.commitment, date))
  })
}

fn is_tallied(before: State, after: State, now: Moment) -> Bool {
  after.published.all_changes(before.published, ((id, _), _, row) => {
    stored = row else return true
    after.tally(id).items_at(now) == before.tally(id).items_at(now) + open(stored).items.size
  })
}

fn keeps_due_points(before: State, after: State) -> Bool {
  after.commitments.all_changes(before.commitments, (key, old_row, new_row) => {
    (some(old_stored), some(new_stored)) = (old_row, new_row) else return true
    (was, now) = (open(old_stored), open(new_stored))
    now.cadence.differs_only_in_expiry(was.cadence)
      and (now.runs == was.runs
        or (now.runs == was.runs + 1 and after.has_published(key, now, was.next_instalment())))
  })
}

fn keeps_runs(before: State, after: State) -> Bool {
  after.commitments.all_changes(before.commitments, (_, old_row, new_row) => {
    (some(old_stored), some(new_stored)) = (old_row, new_row) else return true
    has_every_run(open(old_stored), open(new_stored))
  })
}

fn has_every_run(was: Commitment, now: Commitment) -> Bool {
  claim result == every instalment: Int { not was.has_run(instalment) or now.has_run(instalment) }

  published = was.waivers.kept_stretches(1, was.next_instalment() - 1)
  published.all(stretch => now.has_run_all(stretch))
}

fn expires_after_runs(before: State, after: State) -> Bool {
  after.commitments.all_changes(before.commitments, (_, old_row, new_row) => {
    (some(old_stored), some(new_stored)) = (old_row, new_row) else return true
    now = open(new_stored)
    (:notice(notice), some(issue)) = (now.cadence, now.last_run) else return true
    now.cadence == open(old_stored).cadence or issue.date <= notice.expires
  })
}

// A regular issue that a change brings to a special edition's date isn't skipped on its account.
fn inherits_no_cancellation(before: State, after: State) -> Bool {
  claim result or any id: Text {
    before.rhythm(id) is some(was) and after.rhythm(id) is some(now) and any date: Date {
      after.adjustment(id, date).is_cancelled_special()
        and now.falls_on(date)
        and not was.falls_on(date)
    }
  }

  after.newsletters.all_changes(before.newsletters, (id, old_row, new_row) => {
    (some(old_stored), some(new_stored)) = (old_row, new_row) else return true
    (was, now) = (open(old_stored).rhythm, open(new_stored).rhythm)
    after.cancelled_specials(id).all(date => was.has(date) or not now.has(date))
  })
}

fn State.cancelled_specials(self, newsletter_id: Str) -> List<Date> {
  claim every date in result { @adjustment(newsletter_id, date).is_cancelled_special() }

  rows = @adjustments.all().under(newsletter_id).to_list()
  prove every (key, row) in rows {
    key.0 == newsletter_id and identical(@adjustments.row(key), some(row))
  }

  rows.filter(((_, row)) => open(row).is_cancelled_special()).map(((key, _)) => key.1)
}

fn passes_on_no_delay(before: State, after: State) -> Bool {
  after.commitments.all_changes(before.commitments, (_, old_row, new_row) => {
    (some(old_stored), some(new_stored)) = (old_row, new_row) else return true
    now = open(new_stored)
    now.terms.writer == open(old_stored).terms.writer
      or not now.material.any((_, report) => report is :expected(_))
  })
}

// The rules look at every newsletter's rows. A claim in main.stet keeps other code from using this.
fn open<T: Copy>(row: Private<T>) -> T {
  row.read(private_rows.read_as(row.owner)) else panic("a row's owner can read it")
}

pub spec fn State.commitment(self, newsletter_id: Str, commitment_id: Str) -> Commitment? {
  stored = @commitments.row((newsletter_id, commitment_id)) else return none
  open(stored)
}

pub spec fn State.adjustment(self, newsletter_id: Str, date: Date) -> Adjustment {
  stored = @adjustments.row((newsletter_id, date)) else return Adjustment {}
  open(stored)
}

pub spec fn State.rhythm(self, newsletter_id: Str) -> Rhythm? {
  stored = @newsletters.row(newsletter_id) else return none
  open(stored).rhythm
}

pub spec fn State.word_limit(self, newsletter_id: Str, date: Date) -> Int? {
  stored = @newsletters.row(newsletter_id) else return none
  @adjustment(newsletter_id, date).word_limit else open(stored).word_limit
}

// Returns none if that date's issue is skipped.
fn State.limit_on(self, newsletter_id: Str, date: Date) -> Int? {
  usual = open(try @newsletters.get(newsletter_id)).word_limit
  stored = @adjustments.get((newsletter_id, date)) else return usual
  adjustment = open(stored)
  if adjustment.is_skipped { none } else { adjustment.word_limit else usual }
}

fn has_no_repeats(ids: [Text]) -> Bool { Set.of(ids).size == ids.size }

fn State.has_expired(self, newsletter_id: Str, commitment_id: Str, date: Date) -> Bool {
  stored = @commitments.get((newsletter_id, commitment_id)) else return false
  open(stored).cadence is :notice(notice) and notice.expires < date
}

// Whether the commitment's latest run is in a published issue, as this instalment.
fn State.has_published(self, key: (Text, Text), commitment: Commitment, instalment: Int) -> Bool {
  (newsletter_id, commitment_id) = key
  issue = commitment.last_run else return false
  is_listed = @published.read((newsletter_id, issue.date), row => {
    row.read(private_rows.read_as(newsletter_id)) is some(list)
      and list.items.any(item => item.commitment == commitment_id and item.instalment == instalment)
  })

  is_listed == true
}

// A request may break these. They have messages, so it gets 409 with that text.
fn guard_quotas(before: State, after: State, edit tx: Tx) {
  tx.guard_rule(
    "the quota of newsletters",
    after.roles.all_changes(before.roles, ((_, member), _, _) => {
      after.roles.count_by(it => it.member, member) <= 100
    }),
    message: "A member can be in at most 100 newsletters.",
  )

  tx.guard_rule(
    "the quota of people",
    after.roles.all_changes(before.roles, ((id, _), _, _) => after.roles.count_under(id) <= 1000),
    message: "A newsletter can have at most 1,000 people.",
  )

  tx.guard_rule(
    "the quota of adjustments",
    after.adjustments.all_new_values(
      before.adjustments,
      row => row.owner,
      id => after.adjustments.count_under(id) <= 1000,
    ),
    message: "At most 1,000 unpublished issues can be skipped, resized or added.",
  )

  tx.guard_rule(
    "the quota of commitments",
    after.commitments.all_new_values(
      before.commitments,
      row => row.owner,
      id => after.commitments.count_under(id) <= 1000,
    ),
    message: "A newsletter can have at most 1,000 commitments. Withdraw those that are finished.",
  )

  tx.guard_rule(
    "the quota of waivers",
    after.commitments.all_changes(before.commitments, (_, _, row) => {
      stored = row else return true
      open(stored).waivers.list.size <= 200
    }),
    message: "A commitment can have at most 200 waivers.",
  )

  tx.guard_rule(
    "the quota of reports",
    after.commitments.all_changes(before.commitments, (_, _, row) => {
      stored = row else return true
      open(stored).material.size <= 1000
    }),
    message: "A commitment can have at most 1,000 reports.",
  )

  tx.guard_rule(
    "the quota of published issues",
    after.published.all_new_values(
      before.published,
      row => row.owner,
      id => after.published.count_under(id) <= 20_000,
    ),
    message: "A newsletter can have at most 20,000 published issues.",
  )
}
