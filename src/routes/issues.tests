import json
import time { Date }
import server/scenarios { TestClient, day, kill, start, wait }
import /src/calendar { Issue }
import /src/samples { march }
import /src/scenes { pluck, sign_up, start_weekly, with_server }

with scenarios

fn next_dates(client: TestClient, path: Str) -> List<Text> {
  pluck(client.get("{path}/issues?issues=2"), "issues", "date")
}

test "an editor skips an issue, restores it and changes its limit" {
  with_server(() => {
    ann = sign_up("ann")
    path = start_weekly(ann)
    second = "{path}/issues/2027-03-08"
    expect ann.patch(second, `{"is_skipped":true}`).status() == 200
    expect next_dates(ann, path) == ["2027-03-01", "2027-03-15"]
    expect ann.get("{path}/issues").json_at("skipped") == `["2027-03-08"]`

    expect ann.patch(second, `{"is_skipped":false,"word_limit":400}`).status() == 200
    expect pluck(ann.get("{path}/issues?issues=3"), "issues", "word_limit")
      == ["1000", "400", "1000"]
    expect ann.patch(second, `{"word_limit":null}`).status() == 200
    expect ann.get("{path}/issues").int_at("issues.1.word_limit") == 1000
    expect ann.patch("{path}/issues/2027-03-09", `{"is_skipped":true}`).status() == 404
  })
}

test "a special edition needs a free date, and outlasts a change of rhythm" {
  with_server(() => {
    ann = sign_up("ann")
    path = start_weekly(ann)
    expect ann.post("{path}/issues", `{"date":"2027-03-08"}`).text_at("error") == "date_taken"
    expect ann.post("{path}/issues", `{"date":"2027-03-04"}`).status() == 201
    expect next_dates(ann, path) == ["2027-03-01", "2027-03-04"]
    expect ann.patch(path, `{"rhythm":{"monthly":{"on":[20],"from":"2027-03-01"}}}`).status() == 200
    expect next_dates(ann, path) == ["2027-03-04", "2027-03-20"]
  })
}

test "an issue stops being listed once its date has passed" {
  with_server(() => {
    ann = sign_up("ann")
    path = start_weekly(ann)
    wait(day)
    expect next_dates(ann, path) == ["2027-03-08", "2027-03-15"]
  })
}

fn set_weekdays(editor: TestClient, path: Str, on: List<Int>) {
  rhythm = json.object().object("weekly", json.object().put("on", on).put("from", march(1)))
  expect editor.patch(path, json.object().object("rhythm", rhythm).finish()).status() == 200
}

fn skip(editor: TestClient, path: Str, day_of_march: Int) {
  expect editor.patch("{path}/issues/{march(day_of_march)}", `{"is_skipped":true}`).status() == 200
}

// The next issues' days and limits, with a star on a special edition, and then the skipped days.
fn outline(client: TestClient, path: Str, issue_count: Int = 3) -> Text {
  reply = client.get("{path}/issues?issues={issue_count}")
  issues = json.decode<List<Issue>>(reply.json_at("issues"))
    .map(issue => "{issue.date.day}{if issue.is_special { "*" } else { "" }}:{issue.word_limit}")
  skipped = json.decode<List<Date>>(reply.json_at("skipped")).map(date => date.day)
  "{issues.join(" ")} {skipped}"
}

test "a cancelled special edition is forgotten when the rhythm moves onto its date" {
  with_server(() => {
    ann = sign_up("ann")
    path = start_weekly(ann)
    for cancelled in [10, 11] {
      body = json.object().put("date", march(cancelled)).put("word_limit", 100).finish()
      expect ann.post("{path}/issues", body).status() == 201
      skip(ann, path, cancelled)
    }

    set_weekdays(ann, path, [3])
    expect outline(ann, path) == "3:1000 10:1000 17:1000 [11]"
    kill()
    start([])
    expect outline(ann, path) == "3:1000 10:1000 17:1000 [11]"
  })
}

test "a special edition on a date that the rhythm already had stays skipped" {
  with_server(() => {
    ann = sign_up("ann")
    path = start_weekly(ann)
    expect ann.post("{path}/issues", `{"date":"2027-03-10","word_limit":100}`).status() == 201
    skip(ann, path, 8)
    set_weekdays(ann, path, [1, 3])
    expect outline(ann, path) == "1:1000 3:1000 10*:100 [8]"

    skip(ann, path, 10)
    set_weekdays(ann, path, [1, 3, 5])
    expect outline(ann, path, issue_count: 4) == "1:1000 3:1000 5:1000 12:1000 [8, 10]"
  })
}

test "a skip and a limit apply again when the rhythm returns to their dates" {
  with_server(() => {
    ann = sign_up("ann")
    path = start_weekly(ann)
    skip(ann, path, 8)
    expect ann.patch("{path}/issues/2027-03-15", `{"word_limit":300}`).status() == 200
    set_weekdays(ann, path, [3])
    set_weekdays(ann, path, [1])
    expect outline(ann, path) == "1:1000 15:300 22:1000 [8]"
  })
}
