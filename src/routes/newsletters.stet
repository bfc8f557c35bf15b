// Starting a newsletter, and changing its settings.
import format { Flat }
import json { Json }
import time { Date }
import server/http { Created, Reply, Request, Response, SignedIn }
import server/jobs
import server/private_rows { Private }
import server/verbs { Verbs }
import /src/access { Viewer }
import /src/calendar { Adjustment }
import /src/newsletter { Newsletter, TimeZone }
import /src/rhythm { Rhythm }
import /src/state { database, State }
import /src/units { Title, Words }

pub fn add_routes(edit router: http.Router<Text>) {
  // allow(mass-assignment): every field of a Newsletter is a setting for its editors to choose.
  router.write("POST /newsletters", create)
  router.read("GET /newsletters", list)
  router.read("GET /newsletters/:id", show)
  router.write("PATCH /newsletters/:id", change)
  router.write("DELETE /newsletters/:id", delete)
  router.background(
    () => jobs.when_due(database, State.deletion_times, State.remove_deleted_issues)
  )
}

data NewsletterView is Json { id: Text, settings: Flat<Newsletter> }
data NewsletterList is Json { newsletters: List<NewsletterView> }

fn create(caller: SignedIn<Text>, request: Request, settings: Newsletter) -> Response {
  database.write(request, caller, (state, tx) => {
    id = tx.new_id()
    state.newsletters.insert(id, Private(id, settings))
    state.set_role(id, tx.user_id, :editor)
    Created(NewsletterView { id, settings: Flat(settings) }).respond()
  })
}

fn list(caller: SignedIn<Text>, request: Request) -> NewsletterList {
  database.read(request, state => {
    NewsletterList {
      newsletters: state.newsletters_of(caller.id).map(id => view(state, caller, id)),
    }
  })
}

fn show(caller: SignedIn<Text>, request: Request, id: Str) -> NewsletterView {
  database.read(request, state => view(state, caller, id))
}

fn view(state: State, caller: SignedIn<Text>, id: Str) -> NewsletterView {
  NewsletterView { id, settings: Flat(access.viewer_for(state, caller, id).newsletter(state)) }
}

// An http.Patch would merge a new rhythm into the old one, and so couldn't change its kind.
data Changes { name: Title?, rhythm: Rhythm?, word_limit: Words?, time_zone: TimeZone? }
Changes is Json { null_is_none = false }

fn change(caller: SignedIn<Text>, request: Request, id: Str, sent: Changes) -> Response {
  database.write(request, caller, (state, tx) => {
    editor = access.editor_for(state, tx, id)
    current = editor.newsletter(state)
    settings = Newsletter {
      name: sent.name else current.name,
      rhythm: sent.rhythm else current.rhythm,
      word_limit: sent.word_limit else current.word_limit,
      time_zone: sent.time_zone else current.time_zone,
    }

    forget_cancelled_specials(edit state, editor, was: current.rhythm, now: settings.rhythm)
    state.newsletters.put(id, Private(id, settings))
    http.json_of(200, NewsletterView { id, settings: Flat(settings) })
  })
}

// Cancelling one leaves a skip on its date, which isn't meant for a regular issue that moves there.
fn forget_cancelled_specials(edit state: State, editor: Viewer, was: Rhythm, now: Rhythm) {
  spec id = editor.newsletter_id()
  claim every key: (Text, Date) {
    if key.0 == id and is_forgotten((old state).adjustment(id, key.1), key.1, was, now) {
      state.adjustments.row(key) is none
    } else {
      identical(state.adjustments.row(key), (old state).adjustments.row(key))
    }
  }

  rows = state.adjustments.all().under(editor.newsletter_id()).to_list()
  prove every (key, row) in rows {
    key.0 == id and identical(state.adjustments.row(key), some(row))
  }

  prove every key: (Text, Date) {
    if key.0 == id and state.adjustments.row(key) is not none { rows.any(entry => entry.0 == key) }
  }

  for at, (key, row) in rows {
    invariant every other: (Text, Date) {
      if rows[..at].any(entry => entry.0 == other)
          and is_forgotten((old state).adjustment(id, other.1), other.1, was, now) {
        state.adjustments.row(other) is none
      } else {
        identical(state.adjustments.row(other), (old state).adjustments.row(other))
      }
    }

    adjustment = editor.open(row)
    if adjustment.is_cancelled_special() and now.has(key.1) and not was.has(key.1) {
      state.adjustments.remove(key)
    }
  }
}

spec fn is_forgotten(adjustment: Adjustment, date: Date, was: Rhythm, now: Rhythm) -> Bool {
  adjustment.is_special and adjustment.is_skipped and now.falls_on(date) and not was.falls_on(date)
}

fn delete(caller: SignedIn<Text>, request: Request, id: Str) -> Response {
  database.write(request, caller, (state, tx) => {
    _ = access.editor_for(state, tx, id)
    state.remove_newsletter(edit tx, id)
    http.empty(204)
  })
}
