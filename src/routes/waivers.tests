import json
import tasks
import server/scenarios { TestClient, kill, start }
import /src/point { Point }
import /src/terms { Spacing }
import /src/samples { date, every_days, every_issues, march, notice_between, weekly_from }
import /src/scenes {
  add_person, april, book_fair, commission, enter, Entry, id_of, letter, outline, pluck,
  publish_chosen, publish_plan, ready, sign_up, skip, start_newsletter, waive, weekly_ad,
  with_server,
}

with scenarios

const daily_tip = Entry {
  title: "Tip",
  words: 50,
  cadence: :dates(every_days(1, from: "2000-01-01")),
}

fn pause(editor: TestClient, commitment: Str, from: Point, through: Point) -> scenarios.Reply {
  editor.post(
    "{commitment}/waivers",
    json.object().put("from", from).put("through", through).finish(),
  )
}

test "waiving a missed instalment lets a column catch up, and can be undone until the next runs" {
  with_server(() => {
    ann = sign_up("ann")
    path = start_newsletter(ann)
    column = enter(ann, path, letter)
    expect publish_chosen(ann, path, "2027-03-01", []).status() == 201
    expect ann.get("{path}/plan?issues=4").int_at("broken_promises.size") == 5
    behind = ann.get("{path}/plan").body

    no_room = `{"first":1,"note":"No room"}`
    reply = ann.post("{column}/waivers", no_room)
    expect reply.status() == 201
    expect reply.json_at("waivers") == `[{"first":1,"last":1,"note":"No room"}]`
    expect reply.int_at("runs") == 0 and not reply.body.contains(`"owed"`)
    expect reply.int_at("next.instalment") == 2 and reply.int_at("next.due.issue") == 2
    expect outline(ann, path) == "08:Letter#2 15:Letter#3 22:Letter#4 29:Letter#5"

    expect ann.delete("{column}/waivers/2").status() == 404
    expect ann.delete("{column}/waivers/1").status() == 204
    expect ann.get("{path}/plan").body == behind

    expect ann.post("{column}/waivers", no_room).status() == 201
    expect publish_plan(ann, path, "2027-03-08").int_at("items.0.instalment") == 2
    for (refused, code) in [
      (ann.delete("{column}/waivers/1"), "overtaken"),
      (waive(ann, column, 1, 1), "waived"),
      (waive(ann, column, 1, 3), "has_run"),
    ] {
      expect refused.status() == 409 and refused.text_at("error") == code
    }

    kill()
    start([])
    saved = ann.get(column)
    expect saved.int_at("runs") == 1 and saved.int_at("next.instalment") == 3
    expect saved.json_at("waivers") == reply.json_at("waivers")
  })
}

test "a pause waives what's due in it, and spacing counts from the last real run" {
  with_server(() => {
    ann = sign_up("ann")
    path = start_newsletter(ann)
    ad = enter(ann, path, Entry { ..weekly_ad, spacing: Spacing { days: 14 } })
    expect pause(ann, ad, :date(march(2)), :date(march(15))).json_at("waivers")
      == `[{"first":2,"last":3}]`
    expect outline(ann, path) == "01:Ad#1 08: 15: 22:Ad#4"
    expect pluck(ann.get("{path}/plan?issues=4"), "issues", "postponed.size")
      == ["0", "0", "0", "0"]
    expect pause(ann, ad, :date(march(23)), :date(march(28))).status() == 400
    expect pause(ann, ad, :issue(5), :issue(6)).status() == 400
  })
}

test "a skipped issue leaves a paused column's clock alone" {
  with_server(() => {
    ann = sign_up("ann")
    path = start_newsletter(ann)
    garden = enter(ann, path, Entry { title: "Garden", words: 600, cadence: every_issues(2) })
    expect pause(ann, garden, :issue(1), :issue(2)).json_at("waivers") == `[{"first":1,"last":1}]`
    expect outline(ann, path) == "01: 08: 15:Garden#2 22:"

    expect skip(ann, path, "2027-03-08").status() == 200
    expect outline(ann, path) == "01: 15: 22:Garden#2 29:"
    expect ann.get("{path}/plan").int_at("issues.2.items.0.due.issue") == 3
  })
}

test "an overdue instalment runs during a pause, and what's waived is made good after it" {
  with_server(() => {
    ann = sign_up("ann")
    rhythm = weekly_from(april(1))
    path = start_newsletter(ann, rhythm)
    ad = enter(ann, path, Entry { title: "Ad", cadence: :dates(rhythm), ends: :runs(2) })
    expect skip(ann, path, april(1)).status() == 200
    paused = pause(ann, ad, :date(date(april(8))), :date(date(april(22))))
    expect paused.json_at("waivers") == `[{"first":2,"last":4}]` and paused.int_at("owed") == 2
    made_good = "08:Ad#1 15: 22: 29:Ad#5 | Ad#1 runs_late no_issue"
    expect outline(ann, path) == made_good

    expect ann.patch(ad, `{"ends":{"date":"2030-04-28"}}`).int_at("owed") == 1
    expect outline(ann, path) == "08:Ad#1 15: 22: 29: | Ad#1 runs_late no_issue"
    expect ann.patch(ad, `{"ends":{"date":"2030-04-29"}}`).int_at("owed") == 2
    expect outline(ann, path) == made_good
  })
}

test "a pause can last a thousand years" {
  with_server(() => {
    ann = sign_up("ann")
    path = start_newsletter(ann)
    tip = enter(ann, path, daily_tip)
    paused = pause(ann, tip, :date(date("2000-01-01")), :date(date("2999-12-31")))
    expect paused.json_at("waivers") == `[{"first":1,"last":365243}]`
    expect paused.text_at("next.due.date") == "3000-01-01"
    expect outline(ann, path) == "01: 08: 15: 22:"
    expect waive(ann, tip, 365_244, 365_244).status() == 400
  })
}

test "a report is set aside while its instalment is waived, and comes back with it" {
  with_server(() => {
    (ann, bo) = (sign_up("ann"), sign_up("bo"))
    path = start_newsletter(ann)
    _ = add_person(ann, path, bo, "contributor")
    column = commission(ann, path, bo, lead_days: 2)
    expect bo.put("{column}/instalments/1", ready).status() == 200
    expect waive(bo, column, 1, 1).status() == 403

    expect waive(ann, column, 1, 1).json_at("reported") == "[]"
    expect outline(ann, path) == "01: 08:By bo#2 15:By bo#3 22:By bo#4"
    owed = bo.get("{path}/deadlines?issues=4")
    expect pluck(owed, "deadlines", "instalment") == ["2", "3", "4"]
    expect pluck(owed, "deadlines", "deadline") == ["2027-03-06", "2027-03-13", "2027-03-20"]
    expect bo.put("{column}/instalments/1", ready).text_at("error") == "waived"
    expect bo.put("{column}/instalments/101", ready).status() == 200
    for number in [102, Int.max_value(), Int.min_value()] {
      expect bo.put("{column}/instalments/{number}", ready).status() == 404
    }

    expect bo.delete("{column}/waivers/1").status() == 403
    expect ann.delete("{column}/waivers/1").status() == 204
    expect pluck(bo.get(column), "reported", "instalment") == ["1", "101"]
    expect publish_plan(ann, path, "2027-03-01").int_at("items.0.instalment") == 1
  })
}

test "reports that are set aside count toward the 1,000, until a later instalment is published" {
  set_time_limit(120s)
  with_server(() => {
    ann = sign_up("ann")
    path = start_newsletter(ann)
    tip = enter(ann, path, daily_tip)
    expect ann.patch(tip, json.object().put("writer", id_of(ann)).finish()).status() == 200
    for number in 1..=1000 {
      expect ann.put("{tip}/instalments/{number}", ready).status() == 200
      if number % 100 == 0 and number < 1000 {
        expect waive(ann, tip, number - 99, number).status() == 201
      }
    }

    expect waive(ann, tip, 901, 998).int_at("reported.size") == 2
    expect ann.put("{tip}/instalments/1001", ready).status() == 409
    expect ann.put("{tip}/instalments/1000", ready).status() == 200

    expect publish_plan(ann, path, "2027-03-01").int_at("items.0.instalment") == 999
    for number in 1001..1100 {
      expect ann.put("{tip}/instalments/{number}", ready).int_at("reported.size") == number - 999
    }
  })
}

test "a notice can be waived, even once it has expired" {
  with_server(() => {
    ann = sign_up("ann")
    path = start_newsletter(ann)
    cadence =
      each(notice_between("2027-03-02", "2027-03-05"), notice_between("2027-02-02", "2027-02-05"))
    fair = enter(ann, path, Entry { ..book_fair, cadence })
    expect outline(ann, path) == "01: 08: 15: 22: | Fair#1 expires no_issue"
    expect ann.get(fair).int_at("owed") == 1
    expect waive(ann, fair, 1, 2).status() == 400
    expect pause(ann, fair, :date(march(3)), :date(march(5))).status() == 400

    expect waive(ann, fair, 1, 1).status() == 201
    listed = ann.get("{path}/commitments")
    expect listed.int_at("commitments.0.owed") == 0 and not listed.body.contains(`"next"`)
    expect outline(ann, path) == "01: 08: 15: 22:"
  })
}

test "a waiver that makes no sense is refused, before any conflict" {
  with_server(() => {
    ann = sign_up("ann")
    path = start_newsletter(ann)
    column = enter(ann, path, letter)
    expect publish_plan(ann, path, "2027-03-01").status() == 201
    for body in [
      `{}`,
      `{"last":2}`,
      `{"first":0,"last":2}`,
      `{"first":3,"last":2}`,
      `{"first":1,"last":1000001}`,
      `{"first":-9223372036854775808,"last":9223372036854775807}`,
      `{"from":{"issue":1}}`,
      `{"first":1,"through":{"issue":2}}`,
      `{"last":2,"from":{"issue":1},"through":{"issue":2}}`,
      `{"from":{"issue":2},"through":{"issue":1}}`,
      `{"from":{"issue":0},"through":{"issue":2}}`,
      `{"from":{"issue":1},"through":{"issue":1000001}}`,
      `{"from":{"issue":1},"through":{"date":"2027-03-08"}}`,
      `{"first":2,"note":" "}`,
      `{"first":2,"note":"two\nlines"}`,
    ] {
      expect ann.post("{column}/waivers", body).status() == 400
    }

    expect waive(ann, column, 2, 1_000_000).int_at("next.due.issue") == 1_000_001
  })
}

test "a commitment holds at most 200 waivers" {
  with_server(() => {
    ann = sign_up("ann")
    column = enter(ann, start_newsletter(ann), letter)
    for number in 1..=201 {
      expect waive(ann, column, number, number).status() == if number <= 200 { 201 } else { 409 }
    }

    expect waive(ann, column, 7, 7).text_at("error") == "waived"
    expect ann.delete("{column}/waivers/7").status() == 204
    expect waive(ann, column, 201, 201).int_at("next.instalment") == 7
  })
}

test "an instalment that's published and waived twice, all at once, ends up just one of those" {
  with_server(() => {
    ann = sign_up("ann")
    path = start_newsletter(ann)
    column = enter(ann, path, letter)
    statuses = simulate(only: [], () => tasks.map_index(3, i => {
      if i == 0 {
        return publish_chosen(ann, path, "2027-03-01", [column]).status()
      }

      waive(ann, column, 1, 1).status()
    }))

    expect statuses.sorted() == [201, 409, 409]
    (saved, runs) = (ann.get(column), if statuses[0] == 201 { 1 } else { 0 })
    expect saved.int_at("runs") == runs and saved.int_at("waivers.size") == 1 - runs
    expect saved.int_at("next.instalment") == 2
  })
}
