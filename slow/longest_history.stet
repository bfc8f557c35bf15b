// Publishes a long history and a heavy one on the built server, and deletes each. That takes
// minutes and 4 GB of memory, so it's run by hand, as AGENTS.md says.
import exec
import json { Json }
import settings
import time
import web

data Joined is Json { token: Text }
data Saved is Json { id: Text }

const most_published = 20_000

// Returns the id of a daily that carries this many columns in every issue.
fn start_daily(api: web.Client, columns: Int) -> Text {
  daily = `{"name":"Old","word_limit":1000,"rhythm":{"days":{"every":1,"from":"2900-01-01"}}}`
  id = api.post_json<Saved>("/newsletters", daily).id
  column = `{"title":"TITLE","words":1,"cadence":{"issues":{"every":1,"from":1}}}`.replace(
    "TITLE",
    "a".repeat(200),
  )
  for _ in 0..columns { _ = api.post("/newsletters/{id}/commitments", :json(column)) }
  id
}

// The body that publishes the daily's next issue, after that many earlier ones.
fn publication(earlier: Int) -> Text {
  date = time.Date.of(2900, 1, 1)?.plus_days(earlier) else panic("that's only 55 years")
  json.object().put("date", "{date}").finish()
}

fn check_longest_history(api: web.Client) {
  id = start_daily(api, columns: 10)
  for earlier in 0..=most_published {
    body = publication(earlier)
    call = web.Request { method: "POST", body: :json(body) }
    :response(reply) = api.send("/newsletters/{id}/published", call) else panic("there's no reply")
    if reply.status != if earlier < most_published { 201 } else { 409 } {
      panic("issue {earlier + 1} got status {reply.status}")
    }
  }

  next = json.parse(api.get("/newsletters/{id}/plan").body).at("issues").item(0)
  if next.at("items").item(0).at("instalment").int() != most_published + 1 {
    panic("the refused issue moved a commitment on")
  }

  _ = api.request("/newsletters/{id}", web.Request { method: "DELETE" })
}

// This is more than one change has the time to remove.
fn check_heavy_history(api: web.Client) {
  id = start_daily(api, columns: 1000)
  for earlier in 0..9000 {
    _ = api.post("/newsletters/{id}/published", :json(publication(earlier)))
  }

  _ = api.request("/newsletters/{id}", web.Request { method: "DELETE" })
}

fn main() {
  program = settings.program("PROGRAM") else panic("PROGRAM isn't set")
  url = settings.url("URL") else panic("URL isn't set")
  options = exec.Start {
    output: :pipe,
    settings: [exec.EnvVar { name: "ITEMS_PER_DAY", value: "20000000" }],
    overrides: exec.any_environment(),
  }

  :started(server) = exec.start(program, options) else panic("the server didn't start")
  if Exec.stream(server, :output)?.next() is none { panic("the server didn't start") }

  var api = web.Client { site: web.site(url) }
  token = api.post_json<Joined>("/join", `{"name":"ann","password":"a long password"}`).token
  api.auth = web.bearer_from_secret(copy token, url)
  check_longest_history(api)
  check_heavy_history(api)
  _ = exec.stop(server, :term, 10s)
}
