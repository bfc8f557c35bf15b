// The coming issues: listing them, skipping or resizing one, and adding a special edition.
import error
import json { Json }
import time { Date }
import server/http { Created, Reply, Request, Response, SignedIn }
import server/private_rows { Private }
import server/verbs { Verbs }
import /src/access
import /src/calendar { Adjustment, Calendar, Issue }
import /src/state { database }
import /src/units { Day, Words }

pub fn add_routes(edit router: http.Router<Text>) {
  router.read("GET /newsletters/:id/issues", list)
  router.write("POST /newsletters/:id/issues", add_special)
  router.write("PATCH /newsletters/:id/issues/:date", change)
}

pub type IssueCount = Int where 1 <= it <= 60

// How many issues to look ahead.
pub data Horizon is http.Query { issues: IssueCount = 8 }

data IssueList is Json { issues: List<Issue>, skipped: List<Date> }

fn list(caller: SignedIn<Text>, request: Request, id: Str, horizon: Horizon) -> IssueList {
  now = Clock.now()
  database.read(request, state => {
    calendar = access.viewer_for(state, caller, id).calendar(state, now)
    IssueList { issues: calendar.coming(horizon.issues), skipped: calendar.skipped() }
  })
}

data AdjustmentView is Json { date: Date, is_special: Bool, is_skipped: Bool, word_limit: Words? }

fn view(date: Date, adjustment: Adjustment) -> AdjustmentView {
  Adjustment { is_special, is_skipped, word_limit } = adjustment
  AdjustmentView { date, is_special, is_skipped, word_limit }
}

data SpecialEdition is Json { date: Day, word_limit: Words? }

fn add_special(
  caller: SignedIn<Text>,
  request: Request,
  id: Str,
  sent: SpecialEdition,
) -> Response {
  database.write(request, caller, (state, tx) => {
    calendar = access.editor_for(state, tx, id).calendar(state, tx.now)
    check_open(calendar, sent.date)
    if calendar.is_scheduled(sent.date) {
      fail error.conflict("that date already has an issue", code: "date_taken")
    }

    adjustment = Adjustment { is_special: true, word_limit: sent.word_limit }
    state.adjustments.put((id, sent.date), Private(id, adjustment))
    Created(view(sent.date, adjustment)).respond()
  })
}

data IssueSettings is Json { is_skipped: Bool, word_limit: Words? }

fn change(
  caller: SignedIn<Text>,
  request: Request,
  id: Str,
  date: Day,
  patch: http.Patch<IssueSettings>,
) -> Response {
  database.write(request, caller, (state, tx) => {
    calendar = access.editor_for(state, tx, id).calendar(state, tx.now)
    check_open(calendar, date)
    if not calendar.is_scheduled(date) { fail error.not_found("that date has no issue") }

    Adjustment { is_special, is_skipped, word_limit } = calendar.adjustment(date)
    sent = patch.applied_to(IssueSettings { is_skipped, word_limit })
    adjustment = Adjustment { is_special, is_skipped: sent.is_skipped, word_limit: sent.word_limit }
    if adjustment == Adjustment {} {
      state.adjustments.remove((id, date))  // so that a restored issue doesn't use up the quota
    } else {
      state.adjustments.put((id, date), Private(id, adjustment))
    }

    http.json_of(200, view(date, adjustment))
  })
}

pub fn check_open(calendar: Calendar, date: Date) {
  if calendar.is_closed(date) {
    fail error.conflict("an issue was published on or after that date", code: "date_closed")
  }
}
