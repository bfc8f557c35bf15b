// Helpers for the tests that run the real server on a simulated network, disk and clock. Each scene
// begins on Monday 2027-03-01.
import json
import server/scenarios { Reply, TestClient, anonymous, as_user, move_clock }
import ./cadence { Cadence, End }
import ./main
import ./rhythm { Rhythm }
import ./samples { every_issues, monthly_from, notice_between, weekly_from }
import ./terms { Spacing }

pub fn with_server(scene: fn()) { scenarios.run(main.main, scene) }

pub fn sign_up(name: Str) -> TestClient {
  as_user(name).with_login(anonymous().post("/join", "name={name}&password={name}+password", :form))
}

pub fn log_in(name: Str) -> TestClient {
  as_user(name)
    .with_login(anonymous().post("/login", "name={name}&password={name}+password", :form))
}

// A day of April 2030, whose Mondays are the 1st, 8th, 15th, 22nd and 29th.
pub fn april(day: Int) -> Text { "2030-04-{day.zero_pad(2)}" }

// Sets the clock back to Friday 2027-01-08. This has to be a scene's first step.
pub fn go_back_to_january_8() { move_clock(scenarios.day * -52) }

// The body that starts a newsletter of 1,000 words.
pub fn settings_with(rhythm: Rhythm) -> Text {
  json.object().put("name", "The Weekly").put("word_limit", 1000).put("rhythm", rhythm).finish()
}

// Returns the new newsletter's path.
pub fn start_newsletter(editor: TestClient, rhythm: Rhythm = weekly_from("2027-03-01")) -> Text {
  "/newsletters/{editor.post("/newsletters", settings_with(rhythm)).text_at("id")}"
}

pub fn set_rhythm(editor: TestClient, newsletter: Str, rhythm: Rhythm) -> Reply {
  editor.patch(newsletter, json.object().put("rhythm", rhythm).finish())
}

pub fn skip(editor: TestClient, newsletter: Str, date: Str) -> Reply {
  editor.patch("{newsletter}/issues/{date}", `{"is_skipped":true}`)
}

pub fn resize(editor: TestClient, newsletter: Str, date: Str, word_limit: Int) -> Reply {
  editor.patch("{newsletter}/issues/{date}", json.object().put("word_limit", word_limit).finish())
}

pub fn id_of(member: TestClient) -> Text { member.get("/me").text_at("id") }

// Returns the person's path.
pub fn add_person(editor: TestClient, newsletter: Str, person: TestClient, role: Str) -> Text {
  path = "{newsletter}/people/{id_of(person)}"
  expect editor.put(path, json.object().put("role", role).finish()).status() == 200
  path
}

// One field of each item in a reply's list, as text.
pub fn pluck(reply: Reply, list: Str, field: Str) -> List<Text> {
  List.filled_by(reply.int_at("{list}.size"), at => reply.text_at("{list}.{at}.{field}"))
}

// The body that enters a commitment. What's none isn't sent, so the server's defaults are tested.
pub data Entry is json.Json {
  title: Text,
  words: Int = 100,
  cadence: Cadence,
  ends: End? = none,
  allowed_delay: Int? = none,
  spacing: Spacing? = none,
  writer: Text? = none,
  lead_days: Int? = none,
}

pub const garden_column = Entry {
  title: "Garden",
  words: 600,
  cadence: every_issues(3, from: 3),
  allowed_delay: 1,
}

pub const letter = Entry { title: "Letter", words: 200, cadence: every_issues(1) }

pub const sponsor = Entry {
  title: "Sponsor",
  words: 200,
  cadence: :dates(monthly_from("2027-03-01", on: [1, 15])),
  allowed_delay: 7,
}

pub const weekly_ad = Entry { title: "Ad", cadence: :dates(weekly_from("2027-03-01")) }

pub const book_fair = Entry {
  title: "Fair",
  words: 300,
  cadence: notice_between("2027-03-05", "2027-03-10"),
}

// Returns the new commitment's path.
pub fn enter(editor: TestClient, newsletter: Str, entry: Entry) -> Text {
  entered = editor.post("{newsletter}/commitments", json.encode(entry))
  "{newsletter}/commitments/{entered.text_at("id")}"
}

// Enters a column for every issue, which the writer has to hand in that many days ahead.
pub fn commission(editor: TestClient, newsletter: Str, writer: TestClient, lead_days: Int) -> Text {
  enter(editor, newsletter, Entry {
    title: "By {writer.name}",
    words: 300,
    cadence: every_issues(1),
    writer: id_of(writer),
    lead_days,
  })
}

// Enters a notice whose writer is the editor.
pub fn commission_notice(
  editor: TestClient,
  newsletter: Str,
  title: Str,
  from: Str,
  expires: Str,
  lead_days: Int = 0,
) -> Text {
  cadence = notice_between(from, expires)
  enter(editor, newsletter, Entry { title, cadence, writer: id_of(editor), lead_days })
}

pub fn publish_plan(editor: TestClient, newsletter: Str, date: Str) -> Reply {
  editor.post("{newsletter}/published", json.object().put("date", date).finish())
}

// Each commitment is given by its path or its id.
pub fn publish_chosen(
  editor: TestClient,
  newsletter: Str,
  date: Str,
  commitments: [Text],
) -> Reply {
  ids: List<Text> = commitments.map(path => copy path.trim_prefix("{newsletter}/commitments/"))
  editor.post(
    "{newsletter}/published",
    json.object().put("date", date).put("commitments", ids).finish(),
  )
}

pub const ready = `{"material":"ready"}`

pub fn waive(editor: TestClient, commitment: Str, first: Int, last: Int) -> Reply {
  editor.post("{commitment}/waivers", json.object().put("first", first).put("last", last).finish())
}

// A plan in one line: each issue's day and its instalments, and then each broken promise, as in
// "01:Ad#1,Fair#1 15:Ad#2 22: | Ad#2 runs_late no_issue | Essay#1-3 not_planned no_room".
pub fn outline(client: TestClient, newsletter: Str, issues: Int = 4) -> Text {
  plan = client.get("{newsletter}/plan?issues={issues}")
  running = List.filled_by(issues, at => outline_issue(plan, "issues.{at}"))
  broken = List.filled_by(
    plan.int_at("broken_promises.size"),
    at => outline_broken_promise(plan, "broken_promises.{at}"),
  )
  ([running.join(" ")] + broken).join(" | ")
}

fn outline_issue(plan: Reply, issue: Str) -> Text {
  items = List.filled_by(
    plan.int_at("{issue}.items.size"),
    at => name_instalment(plan, "{issue}.items.{at}"),
  )
  "{plan.text_at("{issue}.date").last_bytes(2)}:{items.join(",")}"
}

fn outline_broken_promise(plan: Reply, broken: Str) -> Text {
  (first, count) = (plan.int_at("{broken}.instalment"), plan.int_at("{broken}.count"))
  through = if count == 1 { "" } else { "-{first + count - 1}" }
  (outcome, reason) = (plan.text_at("{broken}.outcome"), plan.text_at("{broken}.reason"))
  "{name_instalment(plan, broken)}{through} {outcome} {reason}"
}

fn name_instalment(plan: Reply, place: Str) -> Text {
  "{plan.text_at("{place}.title")}#{plan.int_at("{place}.instalment")}"
}

// The status, the error and any field, as in "409 not_due commitments[0]".
pub fn refusal_in(reply: Reply) -> Text {
  field = if reply.contains(`"field"`) { " " + reply.text_at("field") } else { "" }
  "{reply.status()} {reply.text_at("error")}{field}"
}
