import json
import server/scenarios
import /src/samples { notice_between, weekly_from }
import /src/scenes {
  april, book_fair, enter, Entry, garden_column, id_of, letter, outline, pluck, publish_chosen,
  publish_plan, refusal_in, sign_up, skip, sponsor, start_newsletter, waive, weekly_ad, with_server,
}

with scenarios

test "an editor enters commitments and withdraws one" {
  with_server(() => {
    ann = sign_up("ann")
    path = start_newsletter(ann)
    entered = [garden_column, sponsor, book_fair].map(entry => enter(ann, path, entry))
    expect ann.get(entered[1]).json_at("next")
      == `{"instalment":1,"due":{"date":"2027-03-01"},"latest":{"date":"2027-03-08"}}`
    expect ann.delete(entered[1]).status() == 204 and ann.get(entered[1]).status() == 404
    expect pluck(ann.get("{path}/commitments"), "commitments", "title") == ["Garden", "Fair"]
  })
}

// An Entry is written with the server's own types, so other tests wouldn't notice a renamed field.
test "each kind of cadence and spacing is read as README.md spells it" {
  with_server(() => {
    ann = sign_up("ann")
    path = start_newsletter(ann)
    for cadence in [
      `{"issues":{"every":3,"from":3}}`,
      `{"dates":{"days":{"every":14,"from":"2027-03-01"}}}`,
      `{"dates":{"weekly":{"on":[2,5],"from":"2027-03-01"}}}`,
      `{"dates":{"monthly":{"on":[1,15],"from":"2027-03-01"}}}`,
      `{"notice":{"from":"2027-03-05","expires":"2027-03-10"}}`,
    ] {
      body = `{"title":"A","words":1,"spacing":{"days":14},"cadence":` + cadence + "}"
      entered = ann.post("{path}/commitments", body)
      expect entered.json_at("cadence") == cadence
      expect entered.json_at("spacing") == `{"issues":0,"days":14}`
    }
  })
}

test "terms can be changed, but a due point can't" {
  with_server(() => {
    ann = sign_up("ann")
    garden = enter(ann, start_newsletter(ann), garden_column)
    changed = ann.patch(garden, `{"allowed_delay":2}`)
    expect changed.int_at("words") == 600
    expect changed.int_at("next.due.issue") == 3 and changed.int_at("next.latest.issue") == 5
    expect ann.patch(garden, `{"cadence":{"issues":{"every":3,"from":9}}}`).status() == 400
  })
}

test "terms that make no sense are refused" {
  with_server(() => {
    ann = sign_up("ann")
    path = start_newsletter(ann)
    for body in [
      `{"title":"A","words":1,"cadence":{"issues":{"every":0,"from":3}}}`,
      `{"title":"A","words":-1,"cadence":{"issues":{"every":3,"from":3}}}`,
      `{"title":"A","words":1,"misspelled_delay":1,"cadence":{"issues":{"every":3,"from":3}}}`,
      `{"title":"A","words":1,"cadence":{"notice":{"from":"2027-03-05","expires":"2027-02-10"}}}`,
      `{"title":"A","words":1,"cadence":{"notice":{"from":"2027-03-05","expires":"9999-12-31"}}}`,
      json.encode(Entry { ..book_fair, allowed_delay: 3 }),
    ] {
      expect ann.post("{path}/commitments", body).status() == 400
    }
  })
}

test "a change is blamed for its writer, then its delay, then its expiry and then its end" {
  with_server(() => {
    (ann, cy) = (sign_up("ann"), sign_up("cy"))
    path = start_newsletter(ann, weekly_from(april(1)))
    fair = enter(ann, path, Entry { title: "Fair", cadence: notice_between(april(2), april(10)) })
    before = ann.get(fair)
    all_four = json.object()
      .raw("ends", `{"runs":1}`)
      .put("expires", april(1))
      .put("allowed_delay", 3)
      .put("writer", id_of(cy))
    expect refusal_in(ann.patch(fair, all_four.finish())) == "400 bad_request writer"
    for (body, field) in [
      (`{"ends":{"runs":1},"expires":"2030-04-01","allowed_delay":3}`, "allowed_delay"),
      (`{"ends":{"runs":1},"expires":"2030-04-01"}`, "expires"),
      (`{"ends":{"runs":1}}`, "ends"),
    ] {
      expect refusal_in(ann.patch(fair, body)) == "400 bad_request {field}"
    }

    expect ann.get(fair).body == before.body
  })
}

test "a sponsor's waived ad is made good at the end, unless it ends on a date" {
  with_server(() => {
    ann = sign_up("ann")
    path = start_newsletter(ann)
    ad = enter(ann, path, Entry { ..weekly_ad, ends: :runs(3) })
    expect skip(ann, path, "2027-03-08").status() == 200
    expect outline(ann, path)
      == "01:Ad#1 15:Ad#2 22:Ad#3 29: | Ad#2 runs_late no_issue | Ad#3 runs_late backlog"

    expect waive(ann, ad, 2, 2).int_at("owed") == 3
    expect outline(ann, path) == "01:Ad#1 15:Ad#3 22:Ad#4 29:"

    expect ann.patch(ad, `{"ends":{"date":"2027-03-15"}}`).int_at("owed") == 2
    expect outline(ann, path) == "01:Ad#1 15:Ad#3 22: 29:"

    for date in ["2027-03-01", "2027-03-15"] {
      expect publish_plan(ann, path, date).status() == 201
    }

    ended = ann.get(ad)
    expect ended.int_at("runs") == 2 and ended.int_at("owed") == 0
    expect not ended.body.contains(`"next"`)
    expect publish_chosen(ann, path, "2027-03-22", [ad]).text_at("error") == "not_due"
    for body in [`{"ends":{"runs":1}}`, `{"words":5,"ends":{"date":"2027-03-14"}}`] {
      refused = ann.patch(ad, body)
      expect refused.status() == 409 and refused.text_at("error") == "has_run"
    }

    expect ann.get(ad).body == ended.body
    expect not ann.patch(ad, `{"ends":null}`).body.contains(`"ends"`)
    expect outline(ann, path) == "22:Ad#4 29:Ad#5 05:Ad#6 12:Ad#7"
  })
}

test "what's owed by an end may still run after it" {
  with_server(() => {
    ann = sign_up("ann")
    path = start_newsletter(ann)
    column = enter(ann, path, Entry { ..letter, words: 1200 })
    expect waive(ann, column, 2, 2).status() == 201
    expect pluck(ann.get("{path}/plan?issues=4"), "issues", "postponed.0.instalment")
      == ["1", "1", "1", "1"]
    expect outline(ann, path)
      == "01: 08: 15: 22: | Letter#1 not_planned no_room | Letter#3-4 not_planned backlog"

    expect ann.patch(column, `{"ends":{"issue":3}}`).status() == 200
    expect outline(ann, path)
      == "01: 08: 15: 22: | Letter#1 not_planned no_room | Letter#3 not_planned backlog"

    for date in ["2027-03-01", "2027-03-08", "2027-03-15"] {
      expect publish_chosen(ann, path, date, []).status() == 201
    }

    expect ann.patch(column, `{"words":200}`).json_at("ends") == `{"issue":3}`
    expect outline(ann, path)
      == "22:Letter#1 29:Letter#3 05: 12:"
        + " | Letter#1 runs_late no_issue | Letter#3 runs_late no_issue"
  })
}

test "an end has to be in range, and suit its commitment" {
  with_server(() => {
    ann = sign_up("ann")
    path = start_newsletter(ann)
    for (entry, end) in [
      (book_fair, `{"runs":1}`),
      (book_fair, `{"date":"2027-03-10"}`),
      (letter, `{"date":"2027-03-10"}`),
      (letter, `{"runs":0}`),
      (letter, `{"runs":1000001}`),
      (letter, `{"issue":0}`),
      (letter, `{"runs":2,"issue":2}`),
      (letter, `{}`),
      (weekly_ad, `{"issue":3}`),
      (weekly_ad, `{"date":"3000-01-01"}`),
    ] {
      body = json.object()
        .put("title", entry.title)
        .put("words", entry.words)
        .put("cadence", entry.cadence)
        .raw("ends", end)
      expect ann.post("{path}/commitments", body.finish()).status() == 400
      expect ann.patch(enter(ann, path, entry), `{"ends":` + end + "}").status() == 400
    }

    // Its last instalment is due long after the last date that can be written.
    ad = enter(ann, path, Entry { ..weekly_ad, ends: :runs(1_000_000) })
    expect ann.get(ad).int_at("owed") == 1_000_000 and ann.get("{path}/plan").status() == 200
    expect ann.patch(ad, `{"ends":{"date":"2000-01-01"}}`).int_at("owed") == 0
  })
}
