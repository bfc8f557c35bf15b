// Who may do what. Handlers look inside rows only through a Viewer, and don't test the caller
// themselves. All of a newsletter's people may read all of it.
import error
import time { Date }
import server/http { SignedIn }
import server/private_rows { Private, Reader }
import server/saved_state { Tx }
import server/store
import ./calendar { Calendar }
import ./commitment { Commitment }
import ./newsletter { Newsletter }
import ./state { Role, State }

// One of a newsletter's people. The fields are private, so that handlers can't test a role.
pub check Viewer { reader: Reader, member_id: Text, role: Role }

// To an outsider, a newsletter doesn't exist.
pub fn viewer_for(state: State, caller: SignedIn<Text>, newsletter_id: Str) -> Viewer {
  claim succeeds == (state.role(newsletter_id, caller.id) is not none)
  claim if succeeds { result.reader.owner == newsletter_id }
  claim if fails refusal { identical(refusal, error.not_found()) }

  admit(state, caller.id, newsletter_id)
}

// The same, for whoever is making a change. The store's rules know them by `tx.user_id`.
pub fn author_for(state: State, tx: Tx, newsletter_id: Str) -> Viewer {
  claim succeeds == (state.role(newsletter_id, tx.user_id) is not none)
  claim if succeeds { result.reader.owner == newsletter_id }
  claim if fails refusal { identical(refusal, error.not_found()) }

  admit(state, tx.user_id, newsletter_id)
}

fn admit(state: State, member_id: Str, newsletter_id: Str) -> Viewer {
  role = error.found(state.role(newsletter_id, member_id))
  Viewer { reader: private_rows.read_as(newsletter_id), member_id, role }
}

pub fn editor_for(state: State, tx: Tx, newsletter_id: Str) -> Viewer {
  claim succeeds == (state.role(newsletter_id, tx.user_id) is some(:editor))

  viewer = author_for(state, tx, newsletter_id)
  if viewer.role is not :editor { fail error.forbidden("only an editor may do that") }
  viewer
}

// A contributor acts only for themselves, and an editor for anyone.
pub fn Viewer.permit_acting_for(self, member_id: Str) {
  claim succeeds == (@role is :editor or @member_id == member_id)

  if @role is :contributor and @member_id != member_id {
    fail error.forbidden("only an editor may do that for someone else")
  }
}

pub fn Viewer.newsletter_id(self) -> Str { @reader.owner }

// Opens a row that was found under the viewer's newsletter.
pub fn Viewer.open<T: Copy>(self, row: Private<T>) -> T {
  row.read(@reader) else panic("a row belongs to the newsletter in its key")
}

// Opens all of the newsletter's rows in a table, by the second part of their keys.
fn Viewer.open_all<K: Key + Copy + store.SavedKey, T: Copy + Owned + store.Row>(
  self,
  table: store.Table<(Text, K), Private<T>>,
) -> Map<K, T> {
  spec id = @newsletter_id()
  claim every part: K { result.has(part) == (table.row((id, part)) is not none) }
  claim every part, value in result {
    table.row((id, part)) is some(row) and identical(row.read(@reader), some(value))
  }

  rows = table.all().under(@newsletter_id()).to_list()
  opened = Map.of(rows, ((key, row)) => (key.1, @open(row)))
  prove every (key, row) in rows { key.0 == id and identical(table.row(key), some(row)) }
  prove every part: K { opened.has(part) == rows.any(((key, _)) => key.1 == part) }
  prove every part, value in opened {
    any (key, row) in rows { key.1 == part and identical(row.read(@reader), some(value)) }
  }

  opened
}

pub fn Viewer.newsletter(self, state: State) -> Newsletter {
  @open(state.newsletters.get(@newsletter_id()) else panic("roles go with their newsletter"))
}

pub fn Viewer.calendar(self, state: State, now: Moment) -> Calendar {
  spec id = @newsletter_id()
  claim result.published.size == state.published.count_in(:under(id))
  claim every date: Date { result.adjustment(date) == state.adjustment(id, date) }
  claim every date: Date { state.word_limit(id, date) == result.limit_on(date) }

  newsletter = @newsletter(state)
  adjustments = @open_all(state.adjustments)
  published = state.published.all().under(@newsletter_id()).keys().map(key => key.1)
  Calendar(newsletter, adjustments, published, newsletter.date_at(now))
}

// The newsletter's commitments by id, in the order in which they were entered.
pub fn Viewer.commitments(self, state: State) -> Map<Text, Commitment> {
  claim every id: Text { result.get(id) == state.commitment(@newsletter_id(), id) }

  @open_all(state.commitments)
}

pub fn Viewer.commitment(self, state: State, id: Str) -> Commitment {
  @open(error.found(state.commitments.get((@newsletter_id(), id))))
}
