import json
import server/scenarios
import /src/samples { every_issues, weekly_from }
import /src/scenes {
  add_person, april, commission, enter, Entry, id_of, outline, pluck, publish_chosen, publish_plan,
  ready, refusal_in, sign_up, sponsor, start_newsletter, waive, with_server,
}

with scenarios

test "only its writer or an editor reports on an instalment, which can't go out until it's ready" {
  with_server(() => {
    (ann, bo, cy) = (sign_up("ann"), sign_up("bo"), sign_up("cy"))
    path = start_newsletter(ann)
    for person in [bo, cy] { _ = add_person(ann, path, person, "contributor") }
    column = commission(ann, path, bo, lead_days: 0)
    first = "{column}/instalments/1"

    expect cy.put(first, ready).status() == 403
    expect bo.put(first, `{"material":{"expected":"2027-03-01"}}`).status() == 200
    expect ann.put("{column}/instalments/2", ready).status() == 200
    expect publish_plan(ann, path, "2027-03-01").text_at("error") == "material"

    expect bo.put(first, ready).status() == 200
    expect publish_plan(bo, path, "2027-03-01").status() == 403
    expect publish_plan(ann, path, "2027-03-01").int_at("words") == 300
    expect bo.get(column).json_at("reported") == `[{"instalment":2,"material":"ready"}]`
    expect bo.put(first, ready).text_at("error") == "has_run"
    for number in [0, 102] {
      expect bo.put("{column}/instalments/{number}", ready).status() == 404
    }
  })
}

test "a writer who has left keeps their commitments, but can't be given more" {
  with_server(() => {
    (ann, bo) = (sign_up("ann"), sign_up("bo"))
    path = start_newsletter(ann)
    seat = add_person(ann, path, bo, "contributor")
    column = commission(ann, path, bo, lead_days: 0)
    expect ann.delete(seat).status() == 204

    expect bo.put("{column}/instalments/1", ready).status() == 404
    expect ann.patch(column, `{"words":250}`).status() == 200
    to_bo = json.object().put("writer", id_of(bo)).finish()
    expect ann.patch(enter(ann, path, sponsor), to_bo).text_at("field") == "writer"
  })
}

test "a new writer isn't held to the old one's delay, and what's ready stays ready" {
  with_server(() => {
    (ann, bo, cy) = (sign_up("ann"), sign_up("bo"), sign_up("cy"))
    path = start_newsletter(ann)
    for person in [bo, cy] { _ = add_person(ann, path, person, "contributor") }
    column = commission(ann, path, bo, lead_days: 0)
    expect bo.put("{column}/instalments/1", `{"material":{"expected":"2027-12-01"}}`).status()
      == 200
    expect bo.put("{column}/instalments/2", ready).status() == 200
    owed = "{path}/deadlines?issues=3"
    expect ann.patch(column, `{"words":250}`).status() == 200
    expect cy.get(owed).int_at("deadlines.size") == 0

    expect ann.patch(column, json.object().put("writer", id_of(cy)).finish()).status() == 200
    expect pluck(cy.get(owed), "deadlines", "deadline") == ["2027-03-01", "2027-03-15"]
  })
}

test "taking the writer away drops their delay, and nobody can then report" {
  with_server(() => {
    (ann, bo, cy) = (sign_up("ann"), sign_up("bo"), sign_up("cy"))
    path = start_newsletter(ann, weekly_from(april(1)))
    _ = add_person(ann, path, bo, "contributor")
    garden =
      enter(ann, path, Entry { title: "Garden", cadence: every_issues(1), writer: id_of(bo) })
    first = "{garden}/instalments/1"
    expect bo.put(first, `{"material":{"expected":"2030-04-20"}}`).status() == 200
    expect bo.put("{garden}/instalments/2", ready).status() == 200
    expect outline(ann, path)
      == "01: 08: 15: 22:Garden#1 | Garden#1 runs_late material | Garden#2-4 not_planned backlog"

    expect pluck(ann.patch(garden, `{"writer":null}`), "reported", "instalment") == ["2"]
    expect outline(ann, path) == "01:Garden#1 08:Garden#2 15:Garden#3 22:Garden#4"
    expect ann.get("{path}/deadlines").json_at("deadlines") == "[]"
    for person in [ann, bo] {
      expect refusal_in(person.put(first, ready)) == "409 no_writer"
    }

    expect cy.put(first, ready).status() == 404
  })
}

test "a writer owes nothing past the end, and their report returns if it's lifted" {
  with_server(() => {
    (ann, bo) = (sign_up("ann"), sign_up("bo"))
    path = start_newsletter(ann)
    _ = add_person(ann, path, bo, "contributor")
    column = commission(ann, path, bo, lead_days: 0)
    for number in [1, 2] {
      expect bo.put("{column}/instalments/{number}", ready).status() == 200
    }

    once = `{"ends":{"runs":1}}`
    expect bo.patch(column, once).status() == 403
    expect pluck(ann.patch(column, once), "reported", "instalment") == ["1"]
    expect bo.get("{path}/deadlines").json_at("deadlines") == "[]"

    expect waive(ann, column, 500, 500).status() == 201
    expect bo.put("{column}/instalments/500", ready).text_at("error") == "waived"
    expect bo.put("{column}/instalments/2", ready).status() == 404
    expect pluck(ann.patch(column, `{"ends":{"runs":2}}`), "reported", "instalment") == ["1", "2"]

    for date in ["2027-03-01", "2027-03-08"] {
      expect publish_plan(ann, path, date).int_at("items.size") == 1
    }

    expect publish_chosen(ann, path, "2027-03-15", [column]).text_at("error") == "not_due"
  })
}
