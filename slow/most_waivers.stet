// Fills a newsletter's commitments with waivers on the built server, and then plans, lists and
// publishes them. That takes minutes, so it's run by hand, as AGENTS.md says.
import json { Json }
import web
import /test/built_server {
  centuries_behind, column, daily_date, fill, Identified, longest_title, most_commitments, publish,
  start_daily,
}

data Numbered { instalment: Int }
data Plan is Json { broken_promises: List<Numbered> }
data Listed is Json { commitments: List<Identified> }
data Published is Json { items: List<Numbered> }

const most_waivers = 200

fn main() {
  server = built_server.start()
  api = built_server.sign_up()
  id = start_with_most_waivers(api)
  check_plan(api, id)
  check_list(api, id)
  check_publishing(api, id)
  built_server.stop_cleanly(server)
}

// Returns the id of a daily whose commitments each have every other instalment waived at first.
fn start_with_most_waivers(api: web.Client) -> Text {
  id = start_daily(api)
  for commitment_id in fill(api, id, column(centuries_behind)) {
    for number in 1..=most_waivers {
      waiver = json.object().put("first", 2 * number).put("note", longest_title).finish()
      _ = api.post("/newsletters/{id}/commitments/{commitment_id}/waivers", :json(waiver))
    }
  }

  id
}

// Each commitment has one broken promise before each of its waivers, and one after the last.
fn check_plan(api: web.Client, id: Str) {
  reply = api.request("/newsletters/{id}/plan?issues=60", web.Request { max_body: 1 << 28 })
  count = json.decode<Plan>(reply.body).broken_promises.size
  if count != most_commitments * (most_waivers + 1) {
    panic("the plan has {count} broken promises")
  }
}

fn check_list(api: web.Client, id: Str) {
  reply = api.request("/newsletters/{id}/commitments", web.Request { max_body: 1 << 28 })
  listed = json.decode<Listed>(reply.body)
  if listed.commitments.size != most_commitments { panic("a commitment isn't listed") }
}

fn check_publishing(api: web.Client, id: Str) {
  issue = json.decode<Published>(publish(api, id, daily_date(1)).body)
  if issue.items.size != most_commitments { panic("the published issue isn't full") }
}
