// Starting a newsletter, and changing its settings.
import format
import json { Json }
import server/http { Created, Reply, Request, Response, SignedIn }
import server/private_rows { Private }
import server/verbs { Verbs }
import /src/newsletter { Newsletter }
import /src/state { database }

pub fn add_routes(edit router: http.Router<Text>) { router.write("POST /newsletters", create) }

data NewsletterView is Json { id: Text, settings: format.Flat<Newsletter> }

// allow(mass-assignment): every field of a Newsletter is a setting for its editors to choose.
fn create(caller: SignedIn<Text>, request: Request, settings: Newsletter) -> Response {
  database.write(request, caller, (state, tx) => {
    id = tx.new_id()
    state.newsletters.insert(id, Private(id, settings))
    Created(NewsletterView { id, settings: format.Flat(settings) }).respond()
  })
}
