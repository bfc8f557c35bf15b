// Checks the built server for what a simulation can't show: real sockets, files and sizes.
import exec
import json { Json }
import time { Date }
import web
import ./built_server {
  centuries_behind, column, fill, Identified, in_every_issue, most_commitments, publish,
  start_daily,
}

const most_adjustments = 1000

fn main() {
  var server = built_server.start(log: :inherit)
  api = built_server.sign_up()
  check_most_deadlines(api)

  id = start_largest_newsletter(api)
  check_largest_plan(api, id)
  issue = publish_full_issue(api, id)

  _ = exec.stop(server, :kill, 0s)
  server = built_server.start(log: :inherit)
  check_issue_is_kept(api, id, issue)
  check_allowance_is_kept(api, id)
  built_server.stop_cleanly(server)
}

data Deadline { instalment: Int }
data Owed is Json { deadlines: List<Deadline> }

// Every commitment has a deadline in view for each of the next 120 issues.
fn check_most_deadlines(api: web.Client) {
  id = start_daily(api)
  writer = api.get_json<Identified>("/me").id
  _ = fill(api, id, column(in_every_issue).put("writer", writer).put("lead_days", 1000))

  reply = api.request("/newsletters/{id}/deadlines", web.Request { max_body: 1 << 27 })
  listed = json.decode<Owed>(reply.body).deadlines.size
  if listed != 120 * most_commitments { panic("{listed} deadlines are listed") }
}

// Fills a newsletter's quotas of commitments and resized special editions, and returns its id.
fn start_largest_newsletter(api: web.Client) -> Text {
  id = api.post_json<Identified>(
    "/newsletters",
    `{"name":"Big","word_limit":1000000,"rhythm":{"days":{"every":1000,"from":"2999-12-31"}}}`,
  ).id

  // An issue that's skipped and then restored takes none of the quota.
  for is_skipped in [true, false] {
    body = json.object().put("is_skipped", is_skipped).finish()
    _ = api.request("/newsletters/{id}/issues/2999-12-31", web.Request {
      method: "PATCH",
      body: :json(body),
    })
  }

  for number in 1..=most_adjustments {
    special = json.object().put("date", special_date(number)).put("word_limit", 1_000_000).finish()
    _ = api.post("/newsletters/{id}/issues", :json(special))
  }

  _ = fill(api, id, column(centuries_behind, words: 1000))
  id
}

// The date of that newsletter's special edition with this number.
fn special_date(number: Int) -> Date {
  Date.of(2900, 1, 1)?.plus_months(number - 1) else panic("that's under a century")
}

// Every commitment runs late in every issue.
fn check_largest_plan(api: web.Client, id: Str) {
  reply = api.request("/newsletters/{id}/plan?issues=60", web.Request { max_body: 1 << 27 })
  plan = json.parse(reply.body)
  for at in 0..60 {
    issue = plan.at("issues").item(at)
    if issue.at("date").text() != "{special_date(at + 1)}" { panic("an issue has the wrong date") }
    if issue.at("words").int() != 1_000_000 { panic("an issue isn't full") }
  }

  if not plan.at("broken_promises").item(59_999).has_value() { panic("a late item isn't reported") }
}

data Item { commitment: Text, title: Text }
data Published is Json { number: Int, items: List<Item> }
data History is Json { issues: List<Published> }

fn publish_full_issue(api: web.Client, id: Str) -> Published {
  issue = json.decode<Published>(publish(api, id, special_date(1)).body)
  if issue.items.size != most_commitments { panic("the published issue isn't full") }
  issue
}

fn check_issue_is_kept(api: web.Client, id: Str, issue: Published) {
  history = api.get_json<History>("/newsletters/{id}/published")
  if history.issues != [issue] { panic("the issue is lost") }
}

// A day allows ten full issues, and the one from before the restart still counts.
fn check_allowance_is_kept(api: web.Client, id: Str) {
  for number in 2..=11 {
    status = publish(api, id, special_date(number)).status
    if status != if number <= 10 { 201 } else { 429 } {
      panic("full issue {number} of the day got status {status}")
    }
  }
}
