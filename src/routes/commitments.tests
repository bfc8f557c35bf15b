import server/scenarios
import /src/scenes {
  book_fair, enter, pluck, garden_column, sign_up, sponsor, start_weekly, with_server,
}

with scenarios

test "an editor enters commitments and withdraws one" {
  with_server(() => {
    ann = sign_up("ann")
    path = start_weekly(ann)
    entered = [garden_column, sponsor, book_fair].map(body => enter(ann, path, body))
    expect ann.get(entered[1]).json_at("next")
      == `{"instalment":1,"due":{"date":"2027-03-01"},"latest":{"date":"2027-03-08"}}`
    expect ann.delete(entered[1]).status() == 204 and ann.get(entered[1]).status() == 404
    expect pluck(ann.get("{path}/commitments"), "commitments", "title") == ["Garden", "Fair"]
  })
}

test "terms can be changed, but a due point can't" {
  with_server(() => {
    ann = sign_up("ann")
    garden = enter(ann, start_weekly(ann), garden_column)
    changed = ann.patch(garden, `{"allowed_delay":2}`)
    expect changed.int_at("words") == 600
    expect changed.int_at("next.due.issue") == 3 and changed.int_at("next.latest.issue") == 5
    expect ann.patch(garden, `{"cadence":{"issues":{"every":3,"from":9}}}`).status() == 400
  })
}

test "terms that make no sense are refused" {
  with_server(() => {
    ann = sign_up("ann")
    path = start_weekly(ann)
    for body in [
      garden_column.replace(`"every":3`, `"every":0`),
      garden_column.replace("600", "-1"),
      garden_column.replace("allowed_delay", "misspelled_delay"),
      book_fair.replace("2027-03-10", "2027-02-10"),
      book_fair.replace("2027-03-10", "9999-12-31"),
      book_fair.replace(`"words"`, `"allowed_delay":3,"words"`),
    ] {
      expect ann.post("{path}/commitments", body).status() == 400
    }
  })
}
