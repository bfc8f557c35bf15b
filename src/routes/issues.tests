import server/scenarios { TestClient, day, wait }
import /src/scenes { pluck, sign_up, start_weekly, with_server }

with scenarios

fn next_dates(client: TestClient, path: Str) -> List<Text> {
  pluck(client.get("{path}/issues?issues=2"), "issues", "date")
}

test "an editor skips an issue, restores it and changes its limit" {
  with_server(() => {
    ann = sign_up("ann")
    path = start_weekly(ann)
    second = "{path}/issues/2027-03-08"
    expect ann.patch(second, `{"is_skipped":true}`).status() == 200
    expect next_dates(ann, path) == ["2027-03-01", "2027-03-15"]
    expect ann.get("{path}/issues").json_at("skipped") == `["2027-03-08"]`

    expect ann.patch(second, `{"is_skipped":false,"word_limit":400}`).status() == 200
    expect pluck(ann.get("{path}/issues?issues=3"), "issues", "word_limit")
      == ["1000", "400", "1000"]
    expect ann.patch(second, `{"word_limit":null}`).status() == 200
    expect ann.get("{path}/issues").int_at("issues.1.word_limit") == 1000
    expect ann.patch("{path}/issues/2027-03-09", `{"is_skipped":true}`).status() == 404
  })
}

test "a special edition needs a free date, and outlasts a change of rhythm" {
  with_server(() => {
    ann = sign_up("ann")
    path = start_weekly(ann)
    expect ann.post("{path}/issues", `{"date":"2027-03-08"}`).text_at("error") == "date_taken"
    expect ann.post("{path}/issues", `{"date":"2027-03-04"}`).status() == 201
    expect next_dates(ann, path) == ["2027-03-01", "2027-03-04"]
    expect ann.patch(path, `{"rhythm":{"monthly":{"on":[20],"from":"2027-03-01"}}}`).status() == 200
    expect next_dates(ann, path) == ["2027-03-04", "2027-03-20"]
  })
}

test "an issue stops being listed once its date has passed" {
  with_server(() => {
    ann = sign_up("ann")
    path = start_weekly(ann)
    wait(day)
    expect next_dates(ann, path) == ["2027-03-08", "2027-03-15"]
  })
}
