// What the routes for commitments, waivers and reports send back: the commitment, or a conflict.
import error
import format { Flat }
import json { Json }
import /src/cadence { Cadence, End }
import /src/calendar { Issue }
import /src/commitment { Commitment, Conflict, Material }
import /src/point { Point }
import /src/terms { Terms }
import /src/waivers { Waiver }

internal data NextInstalment { instalment: Int, due: Point, latest: Point }
internal data Reported { instalment: Int, material: Material }

internal data CommitmentView is Json {
  id: Text,
  terms: Flat<Terms>,
  cadence: Cadence,
  ends: End?,
  waivers: List<Waiver>,
  runs: Int,
  owed: Int?,
  last_run: Issue?,
  next: NextInstalment?,
  reported: List<Reported>,
}

internal fn view(id: Str, commitment: Commitment) -> CommitmentView {
  instalment = commitment.next_instalment()
  CommitmentView {
    id,
    terms: Flat(commitment.terms),
    cadence: commitment.cadence,
    ends: commitment.ends,
    waivers: commitment.waivers.list.value,
    runs: commitment.runs,
    owed: commitment.count_owed(),
    last_run: commitment.last_run,
    next: commitment.window()
      .map(window => NextInstalment { instalment, due: window.due, latest: window.latest }),
    reported: commitment.material
      .map((number, material) => Reported { instalment: number, material })
      .filter(reported => commitment.is_owed(reported.instalment))
      .sorted_by(reported => reported.instalment),
  }
}

// A conflict's name is its error code.
internal fn refusal(conflict: Conflict, take why: error.Sentence) -> error.Error {
  error.conflict(why, code: "{conflict}")
}

// For a request that names an instalment.
internal fn instalment_refusal(conflict: Conflict) -> error.Error {
  refusal(conflict, match conflict {
    :has_run => "that instalment has run"
    :waived => "that instalment is waived"
    :overtaken => "a later instalment has run"
  })
}
