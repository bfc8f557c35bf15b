// Starting a newsletter, and changing its settings.
import format { Flat }
import json { Json }
import server/http { Created, Reply, Request, Response, SignedIn }
import server/jobs
import server/private_rows { Private }
import server/verbs { Verbs }
import /src/access
import /src/newsletter { Newsletter, TimeZone }
import /src/rhythm { Rhythm }
import /src/state { database, State }
import /src/units { Title, Words }

pub fn add_routes(edit router: http.Router<Text>) {
  // allow(mass-assignment): every field of a Newsletter is a setting for its editors to choose.
  router.write("POST /newsletters", create)
  router.read("GET /newsletters", list)
  router.read("GET /newsletters/:id", show)
  router.write("PATCH /newsletters/:id", change)
  router.write("DELETE /newsletters/:id", delete)
  router.background(
    () => jobs.when_due(database, State.deletion_times, State.remove_deleted_issues)
  )
}

data NewsletterView is Json { id: Text, settings: Flat<Newsletter> }
data NewsletterList is Json { newsletters: List<NewsletterView> }

fn create(caller: SignedIn<Text>, request: Request, settings: Newsletter) -> Response {
  database.write(request, caller, (state, tx) => {
    id = tx.new_id()
    state.newsletters.insert(id, Private(id, settings))
    state.set_role(id, tx.user_id, :editor)
    Created(NewsletterView { id, settings: Flat(settings) }).respond()
  })
}

fn list(caller: SignedIn<Text>, request: Request) -> NewsletterList {
  database.read(request, state => {
    NewsletterList {
      newsletters: state.newsletters_of(caller.id).map(id => view(state, caller, id)),
    }
  })
}

fn show(caller: SignedIn<Text>, request: Request, id: Str) -> NewsletterView {
  database.read(request, state => view(state, caller, id))
}

fn view(state: State, caller: SignedIn<Text>, id: Str) -> NewsletterView {
  NewsletterView { id, settings: Flat(access.viewer_for(state, caller, id).newsletter(state)) }
}

// An http.Patch would merge a new rhythm into the old one, and so couldn't change its kind.
data Changes { name: Title?, rhythm: Rhythm?, word_limit: Words?, time_zone: TimeZone? }
Changes is Json { null_is_none = false }

fn change(caller: SignedIn<Text>, request: Request, id: Str, sent: Changes) -> Response {
  database.write(request, caller, (state, tx) => {
    current = access.editor_for(state, tx, id).newsletter(state)
    settings = Newsletter {
      name: sent.name else current.name,
      rhythm: sent.rhythm else current.rhythm,
      word_limit: sent.word_limit else current.word_limit,
      time_zone: sent.time_zone else current.time_zone,
    }

    state.newsletters.put(id, Private(id, settings))
    http.json_of(200, NewsletterView { id, settings: Flat(settings) })
  })
}

fn delete(caller: SignedIn<Text>, request: Request, id: Str) -> Response {
  database.write(request, caller, (state, tx) => {
    _ = access.editor_for(state, tx, id)
    state.remove_newsletter(edit tx, id)
    http.empty(204)
  })
}
