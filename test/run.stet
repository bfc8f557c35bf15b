// Checks the built server for what a simulation can't show: real sockets, files and sizes. It runs
// in an empty folder, with the program's path in PROGRAM, a free port in PORT and its address in
// URL.
import exec
import json { Json }
import settings
import time
import unix
import web

data Login is Json { name: Text, password: Text }
data Joined is Json { id: Text, token: Text }
data Saved is Json { id: Text }
data Item { commitment: Text, title: Text }
data Published is Json { number: Int, items: List<Item> }
data History is Json { issues: List<Published> }
data Deadline { instalment: Int }
data Owed is Json { deadlines: List<Deadline> }

const quota = 1000

// Starts the server, and waits until it says that it's ready.
fn start() -> exec.Child {
  program = settings.program("PROGRAM") else panic("PROGRAM isn't set")
  options = exec.Start { output: :pipe, error: :inherit, overrides: exec.any_environment() }
  :started(server) = exec.start(program, options) else panic("the server didn't start")
  if Exec.stream(server, :output)?.next() is none { panic("the server didn't start") }
  server
}

// Fills a newsletter's quotas of commitments and resized special editions, and returns its id.
fn start_largest_newsletter(api: web.Client) -> Text {
  id = api.post_json<Saved>(
    "/newsletters",
    `{"name":"Big","word_limit":1000000,"rhythm":{"days":{"every":1000,"from":"2999-12-31"}}}`,
  ).id

  daily = json.object().object("days", json.object().put("every", 1).put("from", "2000-01-01"))
  commitment = json.object()
    .put("title", "a".repeat(200))
    .put("words", 1000)
    .object("cadence", json.object().object("dates", daily))
    .finish()

  // An issue that's skipped and then restored takes none of the quota.
  for is_skipped in [true, false] {
    body = json.object().put("is_skipped", is_skipped).finish()
    _ = api.request("/newsletters/{id}/issues/2999-12-31", web.Request {
      method: "PATCH",
      body: :json(body),
    })
  }

  for i in 0..quota {
    date = time.Date.of(2900 + i / 12, 1 + i % 12, 1) else panic("every month has a first day")
    special = json.object().put("date", "{date}").put("word_limit", 1_000_000).finish()
    _ = api.post("/newsletters/{id}/issues", :json(special))
    _ = api.post("/newsletters/{id}/commitments", :json(commitment))
  }

  id
}

// Every commitment has a deadline in view for each of the next 120 issues.
fn check_most_deadlines(api: web.Client, writer: Str) {
  daily = `{"name":"Ahead","word_limit":1000,"rhythm":{"days":{"every":1,"from":"2900-01-01"}}}`
  id = api.post_json<Saved>("/newsletters", daily).id
  cadence = json.object().object("issues", json.object().put("every", 1).put("from", 1))
  column = json.object()
    .put("title", "\"".repeat(200))  // A quote takes two bytes of JSON.
    .put("words", 1)
    .put("writer", writer)
    .put("lead_days", 1000)
    .object("cadence", cadence)
    .finish()
  for _ in 0..quota { _ = api.post("/newsletters/{id}/commitments", :json(column)) }

  reply = api.request("/newsletters/{id}/deadlines", web.Request { max_body: 1 << 27 })
  listed = json.decode<Owed>(reply.body).deadlines.size
  if listed != 120 * quota { panic("{listed} deadlines are listed") }
}

fn main() {
  url = settings.url("URL") else panic("URL isn't set")
  var api = web.Client { site: web.site(url) }, server = start()
  login = Login { name: "ann", password: "a long password" }
  ann = api.post_json<Joined>("/join", json.encode(login))
  api.auth = web.bearer_from_secret(copy ann.token, url)
  check_most_deadlines(api, writer: ann.id)
  id = start_largest_newsletter(api)

  // Every commitment is years behind, so each runs late in every issue.
  plan = json.parse(
    api.request("/newsletters/{id}/plan?issues=60", web.Request { max_body: 1 << 27 }).body
  )
  if plan.at("issues").item(59).at("words").int() != 1_000_000 {
    panic("the last issue isn't full")
  }

  if not plan.at("broken_promises").item(59_999).has_value() { panic("a late item isn't reported") }

  first_date = plan.at("issues").item(0).at("date").text()
  issue = api.post_json<Published>(
    "/newsletters/{id}/published",
    json.object().put("date", first_date).finish(),
  )
  if issue.items.size != quota { panic("the published issue isn't full") }

  // The issue is really on the disk.
  _ = exec.stop(server, :kill, 0s)
  server = start()
  if api.get_json<History>("/newsletters/{id}/published").issues != [issue] {
    panic("the issue is lost")
  }

  // Each of these small requests stores 400 KB, so they can't go on, even after a restart.
  for earlier in 1..=10 {
    body = json.object().put("date", plan.at("issues").item(earlier).at("date").text()).finish()
    call = web.Request { method: "POST", body: :json(body) }
    :response(reply) = api.send("/newsletters/{id}/published", call) else panic("there's no reply")
    if reply.status != if earlier < 10 { 201 } else { 429 } {
      panic("full issue {earlier + 1} of the day got status {reply.status}")
    }
  }

  // On Windows, :term is a kill.
  stopped = exec.stop(server, :term, 10s)
  if stopped is not :exited(0) and Process.system() is not :windows {
    panic("the server didn't stop cleanly")
  }
}
