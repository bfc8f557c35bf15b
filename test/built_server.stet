// What the scripts in test/ and slow/ share: starting the built server, signing up and filling a
// newsletter. They need the program's path in PROGRAM, a free port in PORT and its address in URL.
import exec
import json { Json }
import settings
import time { Date }
import unix
import web

pub const most_commitments = 1000

// A quote takes two bytes of JSON, so no title or note is longer in a reply.
pub const longest_title = "\"".repeat(200)

// Waits until the server says that it's ready.
pub fn start(variables: List<exec.EnvVar> = [], take log: exec.Stdio = :discard) -> exec.Child {
  program = settings.program("PROGRAM") else panic("PROGRAM isn't set")
  options = exec.Start {
    output: :pipe,
    error: log,
    settings: variables,
    overrides: exec.any_environment(),
  }

  :started(server) = exec.start(program, options) else panic("the server didn't start")
  if Exec.stream(server, :output)?.next() is none { panic("the server didn't start") }
  server
}

pub fn stop_cleanly(take server: exec.Child) {
  // On Windows, :term is a kill.
  stopped = exec.stop(server, :term, 10s)
  if stopped is not :exited(0) and Process.system() is not :windows {
    panic("the server didn't stop cleanly")
  }
}

data Joined is Json { token: Text }

// Returns a client that's signed in as a new member.
pub fn sign_up() -> web.Client {
  url = settings.url("URL") else panic("URL isn't set")
  var api = web.Client { site: web.site(url) }
  token = api.post_json<Joined>("/join", `{"name":"ann","password":"a long password"}`).token
  api.auth = web.bearer_from_secret(copy token, url)
  api
}

pub data Identified is Json { id: Text }

// Returns the id of a newsletter that comes out every day from 2900-01-01, with room for a word
// from each of its commitments.
pub fn start_daily(api: web.Client) -> Text {
  daily = `{"name":"Daily","word_limit":1000,"rhythm":{"days":{"every":1,"from":"2900-01-01"}}}`
  api.post_json<Identified>("/newsletters", daily).id
}

// The date of that daily's issue with this number.
pub fn daily_date(number: Int) -> Date {
  Date.of(2900, 1, 1)?.plus_days(number - 1) else panic("no script goes that far")
}

pub const in_every_issue = `{"issues":{"every":1,"from":1}}`
pub const centuries_behind = `{"dates":{"days":{"every":1,"from":"2000-01-01"}}}`

// The body that enters a commitment, to which more terms can be added.
pub fn column(cadence: Str, words: Int = 1) -> json.Writer {
  json.object().put("title", longest_title).put("words", words).raw("cadence", cadence)
}

// Enters that many copies of a commitment, and returns their ids.
pub fn fill(
  api: web.Client,
  newsletter_id: Str,
  take commitment: json.Writer,
  count: Size = most_commitments,
) -> List<Text> {
  body = commitment.finish()
  List.filled_by(
    count,
    _ => api.post_json<Identified>("/newsletters/{newsletter_id}/commitments", body).id,
  )
}

// Publishes that date's issue as it's planned, and returns the reply, even if it's a refusal.
pub fn publish(api: web.Client, newsletter_id: Str, date: Date) -> web.Response {
  body = json.object().put("date", date).finish()
  call = web.Request { method: "POST", body: :json(body) }
  :response(reply) =
    api.send("/newsletters/{newsletter_id}/published", call) else panic("there's no reply")
  reply
}
