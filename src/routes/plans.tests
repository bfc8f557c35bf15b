import server/scenarios { day, wait }
import /src/scenes {
  add_person, book_fair, commission, enter, garden_column, id_of, pluck, ready, sign_up, sponsor,
  start_weekly, with_server,
}

with scenarios

test "the plan follows a skipped issue, and then a special edition" {
  with_server(() => {
    ann = sign_up("ann")
    path = start_weekly(ann)
    for body in [garden_column, sponsor, book_fair] { _ = enter(ann, path, body) }

    var plan = ann.get("{path}/plan")
    expect pluck(plan, "issues.1.items", "title") == ["Fair"]
    expect pluck(plan, "issues.2.items", "title") == ["Garden", "Sponsor"]
    expect plan.int_at("issues.2.words") == 800 and plan.int_at("broken_promises.size") == 0

    _ = ann.patch("{path}/issues/2027-03-08", `{"is_skipped":true}`)
    plan = ann.get("{path}/plan?issues=3")
    expect pluck(plan, "issues", "date") == ["2027-03-01", "2027-03-15", "2027-03-22"]
    expect pluck(plan, "issues", "items.0.title") == ["Sponsor", "Sponsor", "Garden"]
    expect pluck(plan, "broken_promises", "title") == ["Fair"]

    _ = ann.post("{path}/issues", `{"date":"2027-03-10","word_limit":300}`)
    plan = ann.get("{path}/plan?issues=3")
    expect pluck(plan, "issues", "items.0.title") == ["Sponsor", "Fair", "Garden"]
    expect plan.int_at("broken_promises.size") == 0
  })
}

test "a notice that goes stale unpublished leaves the plan, and is reported" {
  with_server(() => {
    ann = sign_up("ann")
    path = start_weekly(ann)
    _ = enter(ann, path, book_fair)
    wait(day * 10)
    plan = ann.get("{path}/plan?issues=2")
    expect pluck(plan, "issues", "words") == ["0", "0"]
    expect pluck(plan, "broken_promises", "outcome") == ["expires"]
  })
}

test "a notice expires by the date in the newsletter's time zone" {
  with_server(() => {
    ann = sign_up("ann")
    path = start_weekly(ann)
    _ = enter(ann, path, book_fair.replace("2027-03-10", "2027-03-08"))
    wait(day * 7 + 8h)  // It's still March 8 in UTC, and already the 9th in Tokyo.
    expect pluck(ann.get("{path}/plan"), "issues.0.items", "title") == ["Fair"]

    expect ann.patch(path, `{"time_zone":"Asia/Tokyo"}`).status() == 200
    plan = ann.get("{path}/plan")
    expect plan.text_at("today") == "2027-03-09" and plan.int_at("issues.0.items.size") == 0
    expect pluck(plan, "broken_promises", "outcome") == ["expires"]
  })
}

test "writers' deadlines follow the plan, and end when the material is ready" {
  with_server(() => {
    (ann, bo) = (sign_up("ann"), sign_up("bo"))
    path = start_weekly(ann)
    _ = add_person(ann, path, bo, "contributor")
    _ = enter(ann, path, sponsor)
    column = commission(ann, path, bo, lead_days: 3)
    owed = "{path}/deadlines?issues=3"

    // It's too late for today's issue.
    expect pluck(bo.get(owed), "deadlines", "deadline") == ["2027-03-05", "2027-03-12"]
    expect bo.get(owed).text_at("deadlines.0.writer") == id_of(bo)
    expect bo.get("{path}/plan").text_at("broken_promises.0.reason") == "material"

    _ = bo.put("{column}/instalments/1", ready)
    expect pluck(bo.get(owed), "deadlines", "instalment") == ["2", "3"]
    expect bo.get("{path}/plan").int_at("broken_promises.size") == 0

    _ = ann.patch("{path}/issues/2027-03-08", `{"is_skipped":true}`)
    _ = commission(ann, path, ann, lead_days: 11)
    expect pluck(bo.get(owed), "deadlines", "deadline")
      == ["2027-03-04", "2027-03-11", "2027-03-12", "2027-03-19"]
  })
}
