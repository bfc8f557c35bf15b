// How the rules, and claims about the store, look inside its private rows.
part of state

// The rules look at every newsletter's rows. A claim in main.stet keeps other code from using this.
fn open<T>(row: Private<T>) -> read T {
  row.read(private_rows.read_as(row.owner)) else panic("a row's owner can read it")
}

// What `test` says of a row as it was and as it is now, or none if it was added or removed.
fn test_edit<T>(old_row: Private<T>?, new_row: Private<T>?, test: fn(T, T) -> Bool) -> Bool? {
  (some(was), some(now)) = (old_row, new_row) else return none
  test(open(was), open(now))
}

// Whether each row that was edited, and not added or removed, passes as `rule(key, was, now)`.
fn all_edits<K: Key + Copy + store.SavedKey, T: Copy + Owned + Equal + store.Row>(
  before: store.Table<K, Private<T>>,
  after: store.Table<K, Private<T>>,
  rule: fn(K, T, T) -> Bool,
) -> Bool {
  after.all_changes(before, (key, old_row, new_row) => {
    test_edit(old_row, new_row, (was, now) => rule(key, was, now)) else true
  })
}

pub spec fn State.commitment(self, newsletter_id: Str, commitment_id: Str) -> Commitment? {
  stored = @commitments.row((newsletter_id, commitment_id)) else return none
  open(stored)
}

pub spec fn State.adjustment(self, newsletter_id: Str, date: Date) -> Adjustment {
  stored = @adjustments.row((newsletter_id, date)) else return Adjustment {}
  open(stored)
}

pub spec fn State.rhythm(self, newsletter_id: Str) -> Rhythm? {
  stored = @newsletters.row(newsletter_id) else return none
  open(stored).rhythm
}

pub spec fn State.word_limit(self, newsletter_id: Str, date: Date) -> Int? {
  stored = @newsletters.row(newsletter_id) else return none
  @adjustment(newsletter_id, date).word_limit else open(stored).word_limit
}
