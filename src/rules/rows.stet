// How the rules, and claims about the store, look inside its private rows.
part of state

// The rules look at every newsletter's rows. A claim in main.stet keeps other code from using this.
fn open<T: Copy>(row: Private<T>) -> T {
  row.read(private_rows.read_as(row.owner)) else panic("a row's owner can read it")
}

pub spec fn State.commitment(self, newsletter_id: Str, commitment_id: Str) -> Commitment? {
  stored = @commitments.row((newsletter_id, commitment_id)) else return none
  open(stored)
}

pub spec fn State.adjustment(self, newsletter_id: Str, date: Date) -> Adjustment {
  stored = @adjustments.row((newsletter_id, date)) else return Adjustment {}
  open(stored)
}

pub spec fn State.rhythm(self, newsletter_id: Str) -> Rhythm? {
  stored = @newsletters.row(newsletter_id) else return none
  open(stored).rhythm
}

pub spec fn State.word_limit(self, newsletter_id: Str, date: Date) -> Int? {
  stored = @newsletters.row(newsletter_id) else return none
  @adjustment(newsletter_id, date).word_limit else open(stored).word_limit
}
