// Entering commitments, showing them, changing their terms, end or expiry, and withdrawing them.
import error
import format { Flat }
import json { Json }
import server/http { Created, Reply, Request, Response, SignedIn }
import server/private_rows { Private }
import server/verbs { Verbs }
import /src/access
import /src/cadence { Cadence, can_end, End }
import /src/commitment { Commitment }
import /src/state { database, State }
import /src/terms { Terms }
import /src/units { Day }
import ./commitment_replies { CommitmentView, refusal, view }

pub fn add_routes(edit router: http.Router<Text>) {
  // allow(mass-assignment): the terms, the cadence and the end are all the editor's to choose.
  router.write("POST /newsletters/:id/commitments", create)

  // With every waiver and report that they can hold, the list is 140 MB of JSON.
  router.with(
    http.Options { memory: 1 << 30 },
    group => group.read("GET /newsletters/:id/commitments", list),
  )
  router.read("GET /newsletters/:id/commitments/:commitment_id", show)
  router.write("PATCH /newsletters/:id/commitments/:commitment_id", change)
  router.write("DELETE /newsletters/:id/commitments/:commitment_id", withdraw)
}

data NewCommitment is Json { terms: Flat<Terms>, cadence: Cadence, ends: End? }

fn create(caller: SignedIn<Text>, request: Request, id: Str, sent: NewCommitment) -> Response {
  database.write(request, caller, (state, tx) => {
    _ = access.editor_for(state, tx, id)
    var commitment = Commitment(sent.terms.value, sent.cadence)
    check_delay(commitment)
    check_writer(state, id, commitment.terms)
    apply_sent_end(edit commitment, sent.ends)

    commitment_id = tx.new_id()
    state.commitments.insert((id, commitment_id), Private(id, commitment))
    Created(view(commitment_id, commitment)).respond()
  })
}

data CommitmentList is Json { commitments: List<CommitmentView> }

fn list(caller: SignedIn<Text>, request: Request, id: Str) -> Response {
  database.read(request, state => {
    commitments = access.viewer_for(state, caller, id).commitments(state)
    views = commitments.map((key, commitment) => view(key, commitment))

    // A long list is slow to encode, and other requests are served while that's done in here.
    http.json_of(200, CommitmentList { commitments: views })
  })
}

fn show(caller: SignedIn<Text>, request: Request, id: Str, commitment_id: Str) -> CommitmentView {
  database.read(request, state => {
    view(commitment_id, access.viewer_for(state, caller, id).commitment(state, commitment_id))
  })
}

// A patch would merge a new end into the old one, and so couldn't change its kind. So it's applied
// to no end, and `ends` stays none unless it's sent.
data Changes is Json {
  terms: Flat<Terms>,
  ends: End?? = none,
  expires: Day?? = none,  // A null is refused, so it has to be told from no date.
}

fn change(
  caller: SignedIn<Text>,
  request: Request,
  id: Str,
  commitment_id: Str,
  patch: http.Patch<Changes>,
) -> Response {
  database.write(request, caller, (state, tx) => {
    var commitment = access.editor_for(state, tx, id).commitment(state, commitment_id)

    // allow(mass-assignment): editors may change all of the terms.
    changes = patch.applied_to(Changes { terms: Flat(commitment.terms) })
    terms = changes.terms.value
    if terms.writer != commitment.terms.writer { check_writer(state, id, terms) }
    commitment.change_terms(terms)
    check_delay(commitment)
    if changes.expires is some(expires) { apply_sent_expiry(edit commitment, expires) }
    if changes.ends is some(ends) { apply_sent_end(edit commitment, ends) }

    state.commitments.put((id, commitment_id), Private(id, commitment))
    http.json_of(200, view(commitment_id, commitment))
  })
}

fn withdraw(caller: SignedIn<Text>, request: Request, id: Str, commitment_id: Str) -> Response {
  database.write(request, caller, (state, tx) => {
    _ = access.editor_for(state, tx, id).commitment(state, commitment_id)
    state.commitments.remove((id, commitment_id))
    http.empty(204)
  })
}

fn apply_sent_end(edit commitment: Commitment, ends: End?) {
  if ends is some(end) and not can_end(commitment.cadence, end) {
    fail error.with_field(
      error.bad_request("is only for a recurring commitment, in runs or on its own clock"),
      "ends",
    )
  }

  commitment.set_end(ends) catch conflict {
    fail error.with_field(refusal(conflict, "would cut off a published instalment"), "ends")
  }
}

fn apply_sent_expiry(edit commitment: Commitment, sent: Day?) {
  expires = error.check_field("expires", sent, "must be a date")
  :notice(notice) = commitment.cadence
    else fail error.with_field(error.bad_request("is only for a notice"), "expires")
  if expires < notice.from {
    fail error.with_field(error.bad_request("can't be before the notice starts"), "expires")
  }

  commitment.set_expiry(expires) catch conflict {
    fail error.with_field(
      refusal(conflict, "can't be before the issue that carried the notice"),
      "expires",
    )
  }
}

fn check_writer(state: State, newsletter_id: Str, terms: Terms) {
  if terms.writer is some(writer) and state.role(newsletter_id, writer) is none {
    fail error.with_field(error.bad_request("isn't one of the newsletter's people"), "writer")
  }
}

fn check_delay(commitment: Commitment) {
  if commitment.cadence is :notice(_) and commitment.terms.allowed_delay != 0 {
    fail error.with_field(
      error.bad_request("a notice can wait only until it expires"),
      "allowed_delay",
    )
  }
}
