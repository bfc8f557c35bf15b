// Waiving a commitment's instalments, by their numbers or as a pause, and undoing that.
import error
import json { Json }
import server/http { Created, Reply, Request, Response, SignedIn }
import server/private_rows { Private }
import server/verbs { Verbs }
import /src/access
import /src/cadence { Cadence }
import /src/point { GivenPoint }
import /src/state { database }
import /src/units { Title }
import /src/waivers { Waiver }
import ./commitment_replies { instalment_refusal, view }

pub fn add_routes(edit router: http.Router<Text>) {
  router.write("POST /newsletters/:id/commitments/:commitment_id/waivers", create)
  router.write("DELETE /newsletters/:id/commitments/:commitment_id/waivers/:first", undo)
}

data NewWaiver is Json {
  first: Int?,
  last: Int?,
  from: GivenPoint?,
  through: GivenPoint?,
  note: Title?,
}

// The first and last instalments that it asks for.
fn NewWaiver.range_in(self, cadence: Cadence) -> (Int, Int) {
  match (@first, @last, @from, @through) {
    (some(first), last, none, none) => (first, last else first)
    (none, none, some(from), some(through)) => cadence.due_between(from, through)
      else fail error.bad_request("a pause has to be on the commitment's own clock")
    else => fail error.bad_request("give either first and perhaps last, or from and through")
  }
}

fn NewWaiver.waiver_for(self, cadence: Cadence) -> Waiver {
  (first, last) = @range_in(cadence)
  error.check(first <= last, "it's backwards, or covers no instalment")
  error.check(
    first >= 1 and last <= cadence.last_waivable(),
    "it reaches an instalment that isn't due by the year 2999 or issue 1,000,000",
  )

  Waiver { first, last, note: @note }
}

fn create(
  caller: SignedIn<Text>,
  request: Request,
  id: Str,
  commitment_id: Str,
  sent: NewWaiver,
) -> Response {
  database.write(request, caller, (state, tx) => {
    var commitment = access.editor_for(state, tx, id).commitment(state, commitment_id)
    waiver = sent.waiver_for(commitment.cadence)
    commitment.waive(waiver) catch conflict { fail instalment_refusal(conflict) }

    state.commitments.put((id, commitment_id), Private(id, commitment))
    Created(view(commitment_id, commitment)).respond()
  })
}

fn undo(
  caller: SignedIn<Text>,
  request: Request,
  id: Str,
  commitment_id: Str,
  first: Int,
) -> Response {
  database.write(request, caller, (state, tx) => {
    var commitment = access.editor_for(state, tx, id).commitment(state, commitment_id)
    was_found = commitment.undo_waiver(first) catch conflict { fail instalment_refusal(conflict) }
    if not was_found {
      fail error.not_found("no waiver begins with that instalment")
    }

    state.commitments.put((id, commitment_id), Private(id, commitment))
    http.empty(204)
  })
}
