import json
import time { Date }
import server/scenarios { TestClient, day, kill, start, wait }
import /src/calendar { Issue }
import /src/samples { weekly_from }
import /src/scenes {
  april, pluck, resize, set_rhythm, sign_up, skip, start_newsletter, with_server,
}

with scenarios

fn next_dates(client: TestClient, path: Str) -> List<Text> {
  pluck(client.get("{path}/issues?issues=2"), "issues", "date")
}

test "an editor skips an issue, restores it and changes its limit" {
  with_server(() => {
    ann = sign_up("ann")
    path = start_newsletter(ann)
    expect skip(ann, path, "2027-03-08").status() == 200
    expect next_dates(ann, path) == ["2027-03-01", "2027-03-15"]
    expect ann.get("{path}/issues").json_at("skipped") == `["2027-03-08"]`

    second = "{path}/issues/2027-03-08"
    expect ann.patch(second, `{"is_skipped":false,"word_limit":400}`).status() == 200
    expect pluck(ann.get("{path}/issues?issues=3"), "issues", "word_limit")
      == ["1000", "400", "1000"]
    expect ann.patch(second, `{"word_limit":null}`).status() == 200
    expect ann.get("{path}/issues").int_at("issues.1.word_limit") == 1000
    expect skip(ann, path, "2027-03-09").status() == 404
  })
}

test "a special edition needs a free date, and outlasts a change of rhythm" {
  with_server(() => {
    ann = sign_up("ann")
    path = start_newsletter(ann)
    expect ann.post("{path}/issues", `{"date":"2027-03-08"}`).text_at("error") == "date_taken"
    expect ann.post("{path}/issues", `{"date":"2027-03-04"}`).status() == 201
    expect next_dates(ann, path) == ["2027-03-01", "2027-03-04"]
    expect ann.patch(path, `{"rhythm":{"monthly":{"on":[20],"from":"2027-03-01"}}}`).status() == 200
    expect next_dates(ann, path) == ["2027-03-04", "2027-03-20"]
  })
}

test "an issue stops being listed once its date has passed" {
  with_server(() => {
    ann = sign_up("ann")
    path = start_newsletter(ann)
    wait(day)
    expect next_dates(ann, path) == ["2027-03-08", "2027-03-15"]
  })
}

// The next issues' days and limits, with a star on a special edition, and then the skipped days.
fn coming_issues(client: TestClient, path: Str, issue_count: Int = 3) -> Text {
  reply = client.get("{path}/issues?issues={issue_count}")
  issues = json.decode<List<Issue>>(reply.json_at("issues"))
    .map(issue => "{issue.date.day}{if issue.is_special { "*" } else { "" }}:{issue.word_limit}")
  skipped = json.decode<List<Date>>(reply.json_at("skipped")).map(date => date.day)
  "{issues.join(" ")} {skipped}"
}

test "a cancelled special edition is forgotten when the rhythm moves onto its date" {
  with_server(() => {
    ann = sign_up("ann")
    path = start_newsletter(ann)
    for cancelled in ["2027-03-10", "2027-03-11"] {
      body = json.object().put("date", cancelled).put("word_limit", 100).finish()
      expect ann.post("{path}/issues", body).status() == 201
      expect skip(ann, path, cancelled).status() == 200
    }

    expect set_rhythm(ann, path, weekly_from("2027-03-01", on: [3])).status() == 200
    expect coming_issues(ann, path) == "3:1000 10:1000 17:1000 [11]"
    kill()
    start([])
    expect coming_issues(ann, path) == "3:1000 10:1000 17:1000 [11]"
  })
}

test "a special edition on a date that the rhythm already had stays skipped" {
  with_server(() => {
    ann = sign_up("ann")
    path = start_newsletter(ann)
    expect ann.post("{path}/issues", `{"date":"2027-03-10","word_limit":100}`).status() == 201
    expect skip(ann, path, "2027-03-08").status() == 200
    expect set_rhythm(ann, path, weekly_from("2027-03-01", on: [1, 3])).status() == 200
    expect coming_issues(ann, path) == "1:1000 3:1000 10*:100 [8]"

    expect skip(ann, path, "2027-03-10").status() == 200
    expect set_rhythm(ann, path, weekly_from("2027-03-01", on: [1, 3, 5])).status() == 200
    expect coming_issues(ann, path, issue_count: 4) == "1:1000 3:1000 5:1000 12:1000 [8, 10]"
  })
}

test "a skip and a limit apply again when the rhythm returns to their dates" {
  with_server(() => {
    ann = sign_up("ann")
    path = start_newsletter(ann)
    expect skip(ann, path, "2027-03-08").status() == 200
    expect resize(ann, path, "2027-03-15", word_limit: 300).status() == 200
    expect set_rhythm(ann, path, weekly_from("2027-03-01", on: [3])).status() == 200
    expect set_rhythm(ann, path, weekly_from("2027-03-01", on: [1])).status() == 200
    expect coming_issues(ann, path) == "1:1000 15:300 22:1000 [8]"
  })
}

test "a special edition replaces a skip and a limit whose date has lost its issue" {
  with_server(() => {
    ann = sign_up("ann")
    path = start_newsletter(ann, weekly_from(april(1)))
    expect skip(ann, path, april(8)).status() == 200
    expect resize(ann, path, april(8), word_limit: 300).status() == 200
    expect set_rhythm(ann, path, weekly_from(april(1), on: [3])).status() == 200
    expect coming_issues(ann, path) == "3:1000 10:1000 17:1000 []"
    expect ann.patch("{path}/issues/{april(8)}", `{"is_skipped":false}`).status() == 404

    expect ann.post("{path}/issues", `{"date":"2030-04-08"}`).status() == 201
    expect set_rhythm(ann, path, weekly_from(april(1))).status() == 200
    expect coming_issues(ann, path) == "1:1000 8*:1000 15:1000 []"
  })
}
