import server/scenarios
import /src/scenes {
  add_person, book_fair, commission, enter, id_of, pluck, garden_column, publish_plan, ready,
  sign_up, sponsor, start_weekly, with_server,
}

with scenarios

test "an editor enters commitments and withdraws one" {
  with_server(() => {
    ann = sign_up("ann")
    path = start_weekly(ann)
    entered = [garden_column, sponsor, book_fair].map(body => enter(ann, path, body))
    expect ann.get(entered[1]).json_at("next")
      == `{"instalment":1,"due":{"date":"2027-03-01"},"latest":{"date":"2027-03-08"}}`
    expect ann.delete(entered[1]).status() == 204 and ann.get(entered[1]).status() == 404
    expect pluck(ann.get("{path}/commitments"), "commitments", "title") == ["Garden", "Fair"]
  })
}

test "terms can be changed, but a due point can't" {
  with_server(() => {
    ann = sign_up("ann")
    garden = enter(ann, start_weekly(ann), garden_column)
    changed = ann.patch(garden, `{"allowed_delay":2}`)
    expect changed.int_at("words") == 600
    expect changed.int_at("next.due.issue") == 3 and changed.int_at("next.latest.issue") == 5
    expect ann.patch(garden, `{"cadence":{"issues":{"every":3,"from":9}}}`).status() == 400
  })
}

test "terms that make no sense are refused" {
  with_server(() => {
    ann = sign_up("ann")
    path = start_weekly(ann)
    for body in [
      garden_column.replace(`"every":3`, `"every":0`),
      garden_column.replace("600", "-1"),
      garden_column.replace("allowed_delay", "misspelled_delay"),
      book_fair.replace("2027-03-10", "2027-02-10"),
      book_fair.replace("2027-03-10", "9999-12-31"),
      book_fair.replace(`"words"`, `"allowed_delay":3,"words"`),
    ] {
      expect ann.post("{path}/commitments", body).status() == 400
    }
  })
}

test "only its writer or an editor reports on an instalment, which can't go out until it's ready" {
  with_server(() => {
    (ann, bo, cy) = (sign_up("ann"), sign_up("bo"), sign_up("cy"))
    path = start_weekly(ann)
    for person in [bo, cy] { _ = add_person(ann, path, person, "contributor") }
    column = commission(ann, path, bo, lead_days: 0)
    first = "{column}/instalments/1"

    expect cy.put(first, ready).status() == 403
    expect bo.put(first, `{"material":{"expected":"2027-03-01"}}`).status() == 200
    expect ann.put("{column}/instalments/2", ready).status() == 200
    expect publish_plan(ann, path, "2027-03-01").text_at("error") == "material"

    expect bo.put(first, ready).status() == 200
    expect publish_plan(bo, path, "2027-03-01").status() == 403
    expect publish_plan(ann, path, "2027-03-01").int_at("words") == 300
    expect bo.get(column).json_at("reported") == `[{"instalment":2,"material":"ready"}]`
    expect bo.put(first, ready).text_at("error") == "has_run"
    for number in [0, 102] {
      expect bo.put("{column}/instalments/{number}", ready).status() == 404
    }
  })
}

test "a writer who has left keeps their commitments, but can't be given more" {
  with_server(() => {
    (ann, bo) = (sign_up("ann"), sign_up("bo"))
    path = start_weekly(ann)
    seat = add_person(ann, path, bo, "contributor")
    column = commission(ann, path, bo, lead_days: 0)
    expect ann.delete(seat).status() == 204

    expect bo.put("{column}/instalments/1", ready).status() == 404
    expect ann.patch(column, `{"words":250}`).status() == 200
    to_bo = json.object().put("writer", id_of(bo)).finish()
    expect ann.patch(enter(ann, path, sponsor), to_bo).text_at("field") == "writer"
  })
}

test "a new writer isn't held to the old one's delay, and what's ready stays ready" {
  with_server(() => {
    (ann, bo, cy) = (sign_up("ann"), sign_up("bo"), sign_up("cy"))
    path = start_weekly(ann)
    for person in [bo, cy] { _ = add_person(ann, path, person, "contributor") }
    column = commission(ann, path, bo, lead_days: 0)
    expect bo.put("{column}/instalments/1", `{"material":{"expected":"2027-12-01"}}`).status()
      == 200
    expect bo.put("{column}/instalments/2", ready).status() == 200
    owed = "{path}/deadlines?issues=3"
    expect ann.patch(column, `{"words":250}`).status() == 200
    expect cy.get(owed).int_at("deadlines.size") == 0

    expect ann.patch(column, json.object().put("writer", id_of(cy)).finish()).status() == 200
    expect pluck(cy.get(owed), "deadlines", "deadline") == ["2027-03-01", "2027-03-15"]
  })
}
