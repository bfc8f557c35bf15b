// Fills a newsletter's commitments with waivers on the built server, and then plans, lists and
// publishes them. That takes minutes, so it's run by hand, as AGENTS.md says.
import exec
import json { Json }
import settings
import web

data Joined is Json { token: Text }
data Saved is Json { id: Text }
data Numbered { instalment: Int }
data Plan is Json { broken_promises: List<Numbered> }
data Listed is Json { commitments: List<Saved> }
data Published is Json { items: List<Numbered> }

const most_commitments = 1000
const most_waivers = 200

// Returns the id of a daily whose commitments are centuries behind, with every other instalment
// waived at first.
fn start_daily(api: web.Client) -> Text {
  daily = `{"name":"Big","word_limit":1000,"rhythm":{"days":{"every":1,"from":"2900-01-01"}}}`
  id = api.post_json<Saved>("/newsletters", daily).id
  longest = "\"".repeat(200)  // A quote takes two bytes of JSON.
  rhythm = json.object().object("days", json.object().put("every", 1).put("from", "2000-01-01"))
  column = json.object()
    .put("title", longest)
    .put("words", 1)
    .object("cadence", json.object().object("dates", rhythm))
    .finish()
  for _ in 0..most_commitments {
    commitment_id = api.post_json<Saved>("/newsletters/{id}/commitments", column).id
    for number in 1..=most_waivers {
      waiver = json.object().put("first", 2 * number).put("note", longest).finish()
      _ = api.post("/newsletters/{id}/commitments/{commitment_id}/waivers", :json(waiver))
    }
  }

  id
}

fn main() {
  program = settings.program("PROGRAM") else panic("PROGRAM isn't set")
  url = settings.url("URL") else panic("URL isn't set")
  options = exec.Start { output: :pipe, overrides: exec.any_environment() }
  :started(server) = exec.start(program, options) else panic("the server didn't start")
  if Exec.stream(server, :output)?.next() is none { panic("the server didn't start") }

  var api = web.Client { site: web.site(url) }
  token = api.post_json<Joined>("/join", `{"name":"ann","password":"a long password"}`).token
  api.auth = web.bearer_from_secret(copy token, url)
  id = start_daily(api)

  // Each has one broken promise before each of its waivers, and one after the last.
  large = web.Request { max_body: 1 << 28 }
  plan = json.decode<Plan>(api.request("/newsletters/{id}/plan?issues=60", large).body)
  if plan.broken_promises.size != most_commitments * (most_waivers + 1) {
    panic("the plan has {plan.broken_promises.size} broken promises")
  }

  listed = json.decode<Listed>(api.request("/newsletters/{id}/commitments", large).body)
  if listed.commitments.size != most_commitments { panic("a commitment isn't listed") }

  issue = api.post_json<Published>("/newsletters/{id}/published", `{"date":"2900-01-01"}`)
  if issue.items.size != most_commitments { panic("the published issue isn't full") }
  _ = exec.stop(server, :term, 10s)
}
