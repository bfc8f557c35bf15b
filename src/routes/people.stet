// A newsletter's editors and contributors.
import error
import json { Json }
import server/http { Request, Response, SignedIn }
import server/verbs { Verbs }
import /src/access
import /src/state { database, Role }

pub fn add_routes(edit router: http.Router<Text>) {
  router.read("GET /newsletters/:id/people", list)
  router.write("PUT /newsletters/:id/people/:member", appoint)
  router.write("DELETE /newsletters/:id/people/:member", remove)
}

data Person is Json { id: Text, name: Text, role: Role }
data People is Json { people: List<Person> }

fn list(caller: SignedIn<Text>, request: Request, id: Str) -> People {
  roles = database.read(request, state => {
    _ = access.viewer_for(state, caller, id)
    state.people_of(id)
  })

  // A closed account keeps its roles for a moment, until they're cleaned up in the background.
  accounts = database.members()
  people = roles.filter_map(((member, role)) => Person {
    id: member,
    name: try accounts.get(member)?.name,
    role,
  })

  People { people }
}

data Appointment is Json { role: Role }

fn appoint(
  caller: SignedIn<Text>,
  request: Request,
  id: Str,
  member: Str,
  sent: Appointment,
) -> Response {
  database.write(request, caller, (state, tx) => {
    _ = access.editor_for(state, tx, id)
    account = error.found(tx.members.get(member))
    state.set_role(id, member, sent.role)
    http.json_of(200, Person { id: member, name: account.name, role: sent.role })
  })
}

fn remove(caller: SignedIn<Text>, request: Request, id: Str, member: Str) -> Response {
  database.write(request, caller, (state, tx) => {
    access.author_for(state, tx, id).permit_acting_for(member)
    _ = error.found(state.role(id, member))
    state.remove_role(edit tx, id, member)
    http.empty(204)
  })
}
