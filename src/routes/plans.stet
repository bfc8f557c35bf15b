// The plan for the coming issues, which is worked out afresh for each request.
import format { Flat }
import json { Json }
import time { Date }
import server/http { Request, Response, SignedIn }
import server/verbs { Verbs }
import /src/access
import /src/broken_promises { BrokenPromise }
import /src/calendar { Issue }
import /src/deadlines { Deadline }
import /src/planner { PlannedIssue, Postponed }
import /src/running_list { Item }
import /src/state { database }
import ./issues { Horizon }

pub fn add_routes(edit router: http.Router<Text>) {
  // Each waiver can add a broken promise, so the largest plan is 190 MB of JSON. The longest list
  // of deadlines is 75 MB, and comes from a plan of 120 issues.
  router.with(http.Options { memory: 1 << 30 }, group => {
    group.read("GET /newsletters/:id/plan", show)
    group.read("GET /newsletters/:id/deadlines", list_deadlines)
  })
}

data IssueView { issue: Flat<Issue>, words: Int, items: List<Item>, postponed: List<Postponed> }

fn view(planned: PlannedIssue) -> IssueView {
  PlannedIssue { list, postponed } = planned
  IssueView { issue: Flat(list.issue), words: list.words, items: list.items, postponed }
}

data PlanView is Json { today: Date, issues: List<IssueView>, broken_promises: List<BrokenPromise> }

fn show(caller: SignedIn<Text>, request: Request, id: Str, horizon: Horizon) -> Response {
  now = Clock.now()
  database.read(request, state => {
    viewer = access.viewer_for(state, caller, id)
    calendar = viewer.calendar(state, now)
    plan = planner.plan(calendar, viewer.commitments(state), horizon.issues)

    // A large plan is slow to encode, and other requests are served while that's done in here.
    http.json_of(200, PlanView {
      today: calendar.today,
      issues: plan.issues.map(view),
      broken_promises: broken_promises.find(calendar, plan),
    })
  })
}

data DeadlineList is Json { deadlines: List<Deadline> }

fn list_deadlines(caller: SignedIn<Text>, request: Request, id: Str, horizon: Horizon) -> Response {
  now = Clock.now()
  database.read(request, state => {
    viewer = access.viewer_for(state, caller, id)
    owed = deadlines.in_view(viewer.calendar(state, now), viewer.commitments(state), horizon.issues)
    http.json_of(200, DeadlineList { deadlines: owed })
  })
}
