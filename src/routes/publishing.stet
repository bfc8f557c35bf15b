// Recording that an issue went out, which is the only thing that runs an instalment.
import error
import format { Flat }
import json { Json }
import settings
import time { Date }
import server/http { Created, Reply, Request, Response, SignedIn }
import server/private_rows { Private }
import server/verbs { Verbs }
import /src/access { Viewer }
import /src/allowance { Allowance }
import /src/calendar { Calendar, Issue }
import /src/commitment { Commitment }
import /src/planner
import /src/running_list { Item, Obstacle, RunningList }
import /src/state { database, State }
import /src/units { Day }
import ./issues { check_open }

pub fn add_routes(edit router: http.Router<Text>) {
  router.write("POST /newsletters/:id/published", publish)
  router.read("GET /newsletters/:id/published", history)
}

data PublishedView is Json { issue: Flat<Issue>, words: Int, items: List<Item> }

fn view(list: RunningList) -> PublishedView {
  PublishedView { issue: Flat(list.issue), words: list.words, items: list.items }
}

// Without `commitments`, the issue carries what the plan gives it.
data Publication { date: Day, commitments: List<Text>?, skip_unrecorded: Bool = false }
Publication is Json { null_is_none = false }

fn publish(caller: SignedIn<Text>, request: Request, id: Str, sent: Publication) -> Response {
  daily = settings.Given<Allowance>.get()
  database.write(request, caller, (state, tx) => {
    editor = access.editor_for(state, tx, id)
    list = compose(edit state, editor, sent, tx.now)
    state.tallies.put(id, state.tally(id).plus(list.items.size, tx.now, daily))
    state.published.insert((id, sent.date), Private(id, list))
    drop_adjustments(edit state, id, through: sent.date)
    Created(view(list)).respond()
  })
}

// Works out what the issue carries, and moves those commitments on.
fn compose(edit state: State, editor: Viewer, sent: Publication, now: Moment) -> RunningList {
  spec id = editor.newsletter_id()
  claim if succeeds {
    result.issue.date == sent.date and comes_next(old state, id, result.issue)
  }

  claim if succeeds {
    Set.of(result.items.map(item => item.commitment)).size == result.items.size
  }

  claim if succeeds { has_run_just(old state, state, id, result) }

  calendar = editor.calendar(state, now)
  issue = issue_to_publish(calendar, sent.date, sent.skip_unrecorded)
  chosen = sent.commitments else planned_for(sent.date, calendar, editor.commitments(state))
  error.check(Set.of(chosen).size == chosen.size, "a commitment is listed twice")
  run_all(edit state, editor, chosen, issue)
}

spec fn comes_next(state: State, id: Str, issue: Issue) -> Bool {
  issue.number == state.published.count_in(:under(id)) + 1
    and not state.adjustment(id, issue.date).is_skipped
    and state.word_limit(id, issue.date) == issue.word_limit
}

// Moves each chosen commitment on by one instalment, and returns those as the issue's list.
fn run_all(edit state: State, editor: Viewer, chosen: [Text], issue: Issue) -> RunningList {
  proved require every later in 0..chosen.size { not chosen[..later].has(chosen[later]) }
  claim if succeeds {
    result.issue == issue and result.items.map(item => item.commitment) == chosen
  }

  claim if succeeds {
    has_run_just(old state, state, editor.newsletter_id(), result)
  }

  id = editor.newsletter_id()
  var list = RunningList(issue)
  for at, commitment_id in chosen {
    invariant list.issue == issue and list.items.map(item => item.commitment) == chosen[..at]
    invariant has_run_just(old state, state, id, list)

    prove every item in list.items { item.commitment != commitment_id }
    var commitment = editor.commitment(state, commitment_id) catch e { fail for_item(e, at) }
    instalment = commitment.next_instalment()

    // Material that's only expected will do for a plan, but not for an issue that goes out.
    obstacle = list.add(commitment_id, edit commitment, has_material: commitment.is_ready())
    if obstacle is some(found) { fail for_item(refusal(found), at) }

    // This is left out of `add`, since a plan would repeat it for every item.
    commitment.material.retain((number, _) => number > instalment)
    state.commitments.put((id, commitment_id), Private(id, commitment))
  }

  list
}

// The list's commitments have each run once, and no other has changed.
spec fn has_run_just(before: State, after: State, id: Str, list: RunningList) -> Bool {
  list.items.all(item => has_run(before, after, id, item, list.issue)) and every key: (Text, Text) {
    identical(after.commitments.row(key), before.commitments.row(key))
      or (key.0 == id
        and list.items.any(item => item.commitment == key.1)
        and after.commitments.row(key)?.owner == id)
  }
}

spec fn has_run(before: State, after: State, id: Str, item: Item, issue: Issue) -> Bool {
  before.commitment(id, item.commitment) is some(was)
    and after.commitment(id, item.commitment) is some(now)
    and not was.has_expired_by(issue.date)
    and was.wants_place(item.instalment, issue)
    and was.terms.spacing.allows(was.last_run, issue)
    and (was.terms.writer is none or was.material.get(item.instalment) is some(:ready))
    and item.is_instalment_of(was)
    and was.next_instalment() == item.instalment
    and was.owes(item.instalment)
    and now.next_instalment() > item.instalment
    and now.runs == was.runs + 1
    and now.waivers == was.waivers
    and now.cadence == was.cadence
    and now.last_run == issue
}

// Dates that are closed no longer use up the quota.
fn drop_adjustments(edit state: State, id: Str, through: Date) {
  claim every key: (Text, Date) {
    identical(state.adjustments.row(key), (old state).adjustments.row(key))
      or (key.0 == id and state.adjustments.row(key) is none)
  }

  for key in state.adjustments.all().under(id).through((id, through)).keys() {
    state.adjustments.remove(key)
  }
}

// That's the next coming issue, or one whose date passed before anyone recorded it.
fn issue_to_publish(calendar: Calendar, date: Date, skip_unrecorded: Bool) -> Issue {
  claim if succeeds {
    calendar.is_scheduled(date) and not (calendar.published.last() is some(last) and date <= last)
  }

  claim if succeeds {
    every coming: Date {
      if calendar.has_issue_coming(coming) { date <= coming }
    }
  }

  // Publishing closes every earlier date for good.
  claim if succeeds and not skip_unrecorded {
    every missed: Date {
      if calendar.has_issue_unrecorded(missed) { date <= missed }
    }
  }

  check_open(calendar, date)
  if not calendar.is_scheduled(date) { fail error.not_found("that date has no issue") }
  if calendar.adjustment(date).is_skipped {
    fail error.conflict("that issue is skipped", code: "skipped")
  }

  if date > calendar.coming(1)[0].date {
    fail error.conflict("publish or skip the issues before it first", code: "out_of_order")
  }

  if not skip_unrecorded and calendar.first_unrecorded() is some(missed) and missed < date {
    fail error.conflict("record or skip the issue of {in_digits(missed)} first", code: "unrecorded")
  }

  calendar.issue(calendar.published.size + 1, date)
}

// As YYYY-MM-DD. An error's message can hold numbers, but not a Date or padded text.
fn in_digits(date: Date) -> error.Sentence {
  Date { year, month, day } = date
  "{year}-{month / 10}{month % 10}-{day / 10}{day % 10}"
}

fn planned_for(date: Date, calendar: Calendar, commitments: Map<Text, Commitment>) -> List<Text> {
  if date < calendar.today {
    fail error.conflict("a past issue has no plan, so list its commitments", code: "no_plan")
  }

  planner.plan(calendar, commitments, 1).issues[0].list.items.map(item => item.commitment)
}

fn for_item(take e: error.Error, at: Int) -> error.Error {
  error.with_field(e, "commitments[{at}]")
}

fn refusal(obstacle: Obstacle) -> error.Error {
  match obstacle {
    :not_due => error.conflict("isn't due in this issue, or has expired", code: "not_due")
    :spacing => error.conflict("ran too recently", code: "spacing")
    :material => error.conflict("has no material ready", code: "material")
    :no_room => error.conflict("would take the issue over its word limit", code: "no_room")
  }
}

type PageSize = Int where 1 <= it <= 50
data Wanted is http.Query { from: Text = "", limit: PageSize = 20 }
data History is Json { issues: List<PublishedView>, next: Text? }

// Newest first.
fn history(caller: SignedIn<Text>, request: Request, id: Str, wanted: Wanted) -> Response {
  database.read(request, state => {
    viewer = access.viewer_for(state, caller, id)
    rows = state.published.all().under(id).reversed()
    page = rows.page(wanted.from, wanted.limit, (_, row) => view(viewer.open(row)))
    http.json_of(200, History { issues: page.items, next: page.next })
  })
}
