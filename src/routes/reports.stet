// A writer's report that an instalment's material is ready, or when it's expected.
import error
import json { Json }
import server/http { Request, Response, SignedIn }
import server/private_rows { Private }
import server/verbs { Verbs }
import /src/access
import /src/commitment { Commitment, Material }
import /src/state { database }
import ./commitment_replies { instalment_refusal, view }

pub fn add_routes(edit router: http.Router<Text>) {
  // allow(mass-assignment): a report is all the writer's to give.
  router.write("PUT /newsletters/:id/commitments/:commitment_id/instalments/:number", report)
}

data Report is Json { material: Material }

// How many owed instalments ahead a writer can report.
const most_reported = 100

fn report(
  caller: SignedIn<Text>,
  request: Request,
  id: Str,
  commitment_id: Str,
  number: Int,
  sent: Report,
) -> Response {
  database.write(request, caller, (state, tx) => {
    viewer = access.author_for(state, tx, id)
    var commitment = viewer.commitment(state, commitment_id)
    writer = commitment.terms.writer
      else fail error.conflict("it has no writer, so it's always ready", code: "no_writer")
    viewer.permit_acting_for(writer)

    check_reportable(commitment, number)
    commitment.material[number] = sent.material
    state.commitments.put((id, commitment_id), Private(id, commitment))
    http.json_of(200, view(commitment_id, commitment))
  })
}

fn check_reportable(commitment: Commitment, number: Int) {
  if commitment.waivers.has(number) { fail instalment_refusal(:waived) }
  if 1 <= number < commitment.next_instalment() { fail instalment_refusal(:has_run) }
  if not commitment.is_owed(number) or commitment.count_owed_through(number) > most_reported {
    fail error.not_found("there's no such instalment coming up")
  }
}
