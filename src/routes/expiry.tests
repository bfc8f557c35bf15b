// Correcting the day that a notice expires. Each Int that stands for a date is a day of April 2030,
// whose Mondays are the 1st, 8th, 15th, 22nd and 29th.
import json
import tasks
import server/scenarios { Reply, TestClient, kill, start }
import /src/samples { every_issues, notice_between, weekly_from }
import /src/scenes {
  add_person, april, enter, Entry, id_of, outline, pluck, publish_chosen, publish_plan, sign_up,
  start_newsletter, waive, weekly_ad, with_server,
}

with scenarios

const garden = Entry { title: "Garden", words: 600, cadence: every_issues(3) }

fn fair_between(from: Int, expires: Int) -> Entry {
  Entry { title: "Fair", words: 500, cadence: notice_between(april(from), april(expires)) }
}

fn correct(client: TestClient, notice: Str, day: Int) -> Reply {
  client.patch(notice, json.object().put("expires", april(day)).finish())
}

fn plan_of(client: TestClient, newsletter: Str) -> Reply {
  client.get("{newsletter}/plan?issues=3")
}

test "a notice is planned once its date reaches an issue, and keeps that date after a restart" {
  with_server(() => {
    ann = sign_up("ann")
    path = start_newsletter(ann, weekly_from(april(1)))
    fair = enter(ann, path, fair_between(2, 5))
    expect outline(ann, path, issues: 3) == "01: 08: 15: | Fair#1 expires no_issue"

    expect correct(ann, fair, 7).status() == 200
    expect outline(ann, path, issues: 3) == "01: 08: 15: | Fair#1 expires no_issue"
    expect plan_of(ann, path).text_at("broken_promises.0.latest.date") == april(7)

    expect correct(ann, fair, 8).status() == 200
    expect outline(ann, path, issues: 3) == "01: 08:Fair#1 15:"
    plan = plan_of(ann, path)
    expect plan.text_at("issues.1.items.0.due.date") == april(2)

    kill()
    start([])
    expect plan_of(ann, path).body == plan.body
    cadence = `{"notice":{"from":"2030-04-02","expires":"2030-04-08"}}`
    expect ann.get(fair).json_at("cadence") == cadence
    expect ann.patch(fair, `{"words":400}`).json_at("cadence") == cadence
  })
}

test "a notice that's cut short becomes more urgent, until its date is put back" {
  with_server(() => {
    ann = sign_up("ann")
    path = start_newsletter(ann, weekly_from(april(1)))
    _ = enter(ann, path, garden)
    fair = enter(ann, path, fair_between(1, 16))
    expect outline(ann, path, issues: 3) == "01:Garden#1 08:Fair#1 15:"
    before = plan_of(ann, path)

    expect correct(ann, fair, 5).status() == 200
    expect outline(ann, path, issues: 3) == "01:Fair#1 08:Garden#1 15: | Garden#1 runs_late no_room"

    expect correct(ann, fair, 16).status() == 200
    expect plan_of(ann, path).body == before.body
  })
}

test "only an editor can extend a notice for a late writer, whose report is kept" {
  with_server(() => {
    (ann, bo) = (sign_up("ann"), sign_up("bo"))
    path = start_newsletter(ann, weekly_from(april(1)))
    _ = add_person(ann, path, bo, "contributor")
    fair = enter(ann, path, Entry { ..fair_between(2, 10), writer: id_of(bo), lead_days: 2 })
    expect bo.put("{fair}/instalments/1", `{"material":{"expected":"2030-04-12"}}`).status() == 200
    expect outline(ann, path, issues: 3) == "01: 08: 15: | Fair#1 expires material"
    owed = "{path}/deadlines?issues=3"
    expect bo.get(owed).json_at("deadlines") == "[]"

    expect correct(bo, fair, 16).status() == 403
    corrected = correct(ann, fair, 16)
    expect corrected.status() == 200
    expect corrected.text_at("reported.0.material.expected") == april(12)
    expect outline(ann, path, issues: 3) == "01: 08: 15:Fair#1"
    expect pluck(plan_of(ann, path), "issues.1.postponed", "reason") == ["material"]
    deadlines = bo.get(owed)
    expect pluck(deadlines, "deadlines", "deadline") == [april(13)]

    expect correct(ann, fair, 10).status() == 200 and bo.get(owed).json_at("deadlines") == "[]"
    expect correct(ann, fair, 16).status() == 200 and bo.get(owed).body == deadlines.body
  })
}

test "a waived notice stays waived, and has its new date once that's undone" {
  with_server(() => {
    ann = sign_up("ann")
    path = start_newsletter(ann, weekly_from(april(1)))
    fair = enter(ann, path, fair_between(2, 5))
    expect waive(ann, fair, 1, 1).status() == 201

    corrected = correct(ann, fair, 20)
    expect corrected.json_at("waivers") == `[{"first":1,"last":1}]`
    expect corrected.int_at("owed") == 0 and outline(ann, path, issues: 3) == "01: 08: 15:"

    expect ann.delete("{fair}/waivers/1").status() == 204
    expect outline(ann, path, issues: 3) == "01: 08:Fair#1 15:"
  })
}

test "extending a published notice changes no issue, and doesn't run it again" {
  with_server(() => {
    ann = sign_up("ann")
    path = start_newsletter(ann, weekly_from(april(1)))
    fair = enter(ann, path, fair_between(1, 10))
    expect pluck(publish_plan(ann, path, april(1)), "items", "title") == ["Fair"]

    corrected = correct(ann, fair, 30)
    expect corrected.text_at("cadence.notice.expires") == april(30)
    expect corrected.int_at("runs") == 1 and corrected.int_at("owed") == 0
    expect not corrected.body.contains(`"next"`)
    expect outline(ann, path, issues: 3) == "08: 15: 22:"

    again = publish_chosen(ann, path, april(8), [fair])
    expect again.status() == 409 and again.text_at("error") == "not_due"
    expect ann.get("{path}/published").text_at("issues.0.items.0.latest.date") == april(10)
  })
}

test "a date that makes no sense is refused, with the rest of its PATCH" {
  with_server(() => {
    ann = sign_up("ann")
    path = start_newsletter(ann, weekly_from(april(1)))
    (column, fair) = (enter(ann, path, garden), enter(ann, path, fair_between(2, 10)))
    before = ann.get("{path}/commitments")
    for (commitment, expires) in [
      (column, `"2030-04-10"`),
      (column, "null"),
      (fair, `"2030-04-01"`),
      (fair, "null"),
      (fair, `"3000-01-01"`),
      (fair, `"1999-12-31"`),
      (fair, `"2030-04-31"`),
      (fair, "10"),
      (fair, `{}`),
    ] {
      refused = ann.patch(commitment, `{"expires":` + expires + `,"words":100}`)
      expect refused.status() == 400 and refused.text_at("field") == "expires"
    }

    for body in [json.encode(fair_between(2, 16)), `{"expires":"2030-04-16","ends":{"runs":1}}`] {
      expect ann.patch(fair, body).status() == 400
    }

    expect ann.get("{path}/commitments").body == before.body
    expect outline(ann, path, issues: 3) == "01:Garden#1 08:Fair#1 15:"

    expect ann.patch(fair, `{"expires":"2030-04-02","words":100}`).int_at("words") == 100
    expect outline(ann, path, issues: 3) == "01:Garden#1 08: 15: | Fair#1 expires no_issue"
    expect correct(ann, enter(ann, path, weekly_ad), 10).text_at("field") == "expires"
  })
}

test "a notice's date can be anywhere from the past to the year 2999" {
  with_server(() => {
    ann = sign_up("ann")
    path = start_newsletter(ann, weekly_from(april(1)))
    cadence = notice_between("2000-04-02", "2000-04-05")
    fair = enter(ann, path, Entry { title: "Fair", words: 500, cadence })
    expect ann.patch(fair, `{"expires":"2999-12-31"}`).status() == 200
    expect outline(ann, path, issues: 3) == "01:Fair#1 08: 15:"

    expect ann.patch(fair, `{"expires":"2000-04-02"}`).status() == 200
    expect outline(ann, path, issues: 3) == "01: 08: 15: | Fair#1 expires no_issue"
    expect publish_chosen(ann, path, april(1), [fair]).text_at("error") == "not_due"
  })
}

test "a published notice can be cut short as far as its issue, and no further" {
  with_server(() => {
    ann = sign_up("ann")
    path = start_newsletter(ann, weekly_from(april(1)))
    fair = enter(ann, path, fair_between(2, 10))
    for day in [1, 8] { expect publish_plan(ann, path, april(day)).status() == 201 }
    before = ann.get(fair)

    refused = ann.patch(fair, `{"expires":"2030-04-07","words":100}`)
    expect refused.status() == 409 and refused.text_at("error") == "has_run"
    expect refused.text_at("field") == "expires"
    expect correct(ann, fair, 1).status() == 400
    expect ann.get(fair).body == before.body
    expect correct(ann, fair, 8).status() == 200
  })
}

test "a notice that's published and cut short at once ends up just one of those" {
  with_server(() => {
    ann = sign_up("ann")
    path = start_newsletter(ann, weekly_from(april(1)))
    fair = enter(ann, path, fair_between(2, 10))
    expect publish_plan(ann, path, april(1)).status() == 201
    statuses = simulate(only: [], () => tasks.map_index(2, i => {
      if i == 0 { return publish_chosen(ann, path, april(8), [fair]).status() }

      correct(ann, fair, 7).status()
    }))

    saved = ann.get(fair)
    outcome = (statuses, saved.int_at("runs"), saved.text_at("cadence.notice.expires"))
    expect outcome == ([201, 409], 1, april(10)) or outcome == ([409, 200], 0, april(7))
  })
}
