// Publishes a long history and a heavy one on the built server, and deletes each. That takes
// minutes and 4 GB of memory, so it's run by hand, as AGENTS.md says.
import exec
import json
import web
import /test/built_server { column, daily_date, fill, in_every_issue, publish, start_daily }

const most_published = 20_000

fn main() {
  server = built_server.start([exec.EnvVar { name: "ITEMS_PER_DAY", value: "20000000" }])
  api = built_server.sign_up()
  check_longest_history(api)
  check_heavy_history(api)
  built_server.stop_cleanly(server)
}

// Returns the id of a daily that has published that many issues, each with that many columns.
fn start_history(api: web.Client, issues: Int, columns: Size) -> Text {
  id = start_daily(api)
  _ = fill(api, id, column(in_every_issue), columns)
  for number in 1..=issues {
    status = publish(api, id, daily_date(number)).status
    if status != 201 { panic("issue {number} got status {status}") }
  }

  id
}

fn check_longest_history(api: web.Client) {
  id = start_history(api, issues: most_published, columns: 10)
  status = publish(api, id, daily_date(most_published + 1)).status
  if status != 409 { panic("the issue past the quota got status {status}") }

  next = json.parse(api.get("/newsletters/{id}/plan").body).at("issues").item(0)
  if next.at("items").item(0).at("instalment").int() != most_published + 1 {
    panic("the refused issue moved a commitment on")
  }

  _ = api.request("/newsletters/{id}", web.Request { method: "DELETE" })
}

// This is more than one change has the time to remove.
fn check_heavy_history(api: web.Client) {
  id = start_history(api, issues: 9000, columns: 1000)
  _ = api.request("/newsletters/{id}", web.Request { method: "DELETE" })
}
