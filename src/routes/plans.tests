import server/scenarios { day, wait }
import /src/samples { every_issues, monthly_from, notice, notice_between }
import /src/scenes {
  book_fair, enter, Entry, garden_column, outline, pluck, publish_plan, resize, sign_up, skip,
  sponsor, start_newsletter, with_server,
}

with scenarios

test "the plan follows a skipped issue, and then a special edition" {
  with_server(() => {
    ann = sign_up("ann")
    path = start_newsletter(ann)
    for entry in [garden_column, sponsor, book_fair] { _ = enter(ann, path, entry) }

    var plan = ann.get("{path}/plan")
    expect pluck(plan, "issues.1.items", "title") == ["Fair"]
    expect pluck(plan, "issues.2.items", "title") == ["Garden", "Sponsor"]
    expect plan.int_at("issues.2.words") == 800 and plan.int_at("broken_promises.size") == 0

    _ = skip(ann, path, "2027-03-08")
    plan = ann.get("{path}/plan?issues=3")
    expect pluck(plan, "issues", "date") == ["2027-03-01", "2027-03-15", "2027-03-22"]
    expect pluck(plan, "issues", "items.0.title") == ["Sponsor", "Sponsor", "Garden"]
    expect pluck(plan, "broken_promises", "title") == ["Fair"]

    _ = ann.post("{path}/issues", `{"date":"2027-03-10","word_limit":300}`)
    plan = ann.get("{path}/plan?issues=3")
    expect pluck(plan, "issues", "items.0.title") == ["Sponsor", "Fair", "Garden"]
    expect plan.int_at("broken_promises.size") == 0
  })
}

test "a notice that goes stale unpublished leaves the plan, and is reported" {
  with_server(() => {
    ann = sign_up("ann")
    path = start_newsletter(ann)
    _ = enter(ann, path, book_fair)
    wait(day * 10)
    plan = ann.get("{path}/plan?issues=2")
    expect pluck(plan, "issues", "words") == ["0", "0"]
    expect pluck(plan, "broken_promises", "outcome") == ["expires"]
  })
}

test "a notice expires by the date in the newsletter's time zone" {
  with_server(() => {
    ann = sign_up("ann")
    path = start_newsletter(ann)
    _ = enter(ann, path, Entry { ..book_fair, cadence: notice_between("2027-03-05", "2027-03-08") })
    wait(day * 7 + 8h)  // It's still March 8 in UTC, and already the 9th in Tokyo.
    expect pluck(ann.get("{path}/plan"), "issues.0.items", "title") == ["Fair"]

    expect ann.patch(path, `{"time_zone":"Asia/Tokyo"}`).status() == 200
    plan = ann.get("{path}/plan")
    expect plan.text_at("today") == "2027-03-09" and plan.int_at("issues.0.items.size") == 0
    expect pluck(plan, "broken_promises", "outcome") == ["expires"]
  })
}

test "a notice waits for a special edition only if that's big enough for it" {
  with_server(() => {
    ann = sign_up("ann")
    path = start_newsletter(ann)
    _ = enter(ann, path, Entry { title: "Garden", words: 600, cadence: every_issues(3) })
    _ = enter(ann, path, Entry { title: "Fair", words: 500, cadence: notice(1, 5) })
    expect ann.post("{path}/issues", `{"date":"2027-03-03","word_limit":100}`).status() == 201
    expect outline(ann, path, issues: 3) == "01:Fair#1 03: 08:Garden#1 | Garden#1 runs_late no_room"

    expect resize(ann, path, "2027-03-03", word_limit: 499).status() == 200
    expect outline(ann, path, issues: 3) == "01:Fair#1 03: 08:Garden#1 | Garden#1 runs_late no_room"
    expect resize(ann, path, "2027-03-03", word_limit: 500).status() == 200
    expect outline(ann, path, issues: 3) == "01:Garden#1 03:Fair#1 08:"
  })
}

test "small issues past the end of the plan count, and so they do for publishing" {
  with_server(() => {
    ann = sign_up("ann")
    path = start_newsletter(ann)
    _ = enter(ann, path, Entry { title: "Garden", words: 600, cadence: every_issues(3) })
    _ = enter(ann, path, Entry { title: "Fair", words: 500, cadence: notice(1, 16) })
    for small in ["2027-03-08", "2027-03-15"] {
      expect resize(ann, path, small, word_limit: 300).status() == 200
    }

    expect outline(ann, path, issues: 1) == "01:Fair#1 | Garden#1 not_planned no_room"

    plan = ann.get("{path}/plan?issues=1")
    expect pluck(plan, "issues.0.postponed", "reason") == ["no_room"]
    expect plan.text_at("issues.0.postponed.0.commitment")
      == plan.text_at("broken_promises.0.commitment")
    expect pluck(publish_plan(ann, path, "2027-03-01"), "items", "title") == ["Fair"]
  })
}

test "a sponsor doesn't wait for a special edition that's too small for it" {
  with_server(() => {
    ann = sign_up("ann")
    path = start_newsletter(ann)
    _ = enter(ann, path, Entry {
      title: "Garden",
      words: 500,
      cadence: every_issues(3),
      allowed_delay: 1,
    })

    _ = enter(ann, path, Entry {
      title: "Sponsor",
      words: 600,
      cadence: :dates(monthly_from("2027-03-01", on: [1])),
      allowed_delay: 3,
    })

    expect ann.post("{path}/issues", `{"date":"2027-03-03","word_limit":500}`).status() == 201
    expect outline(ann, path, issues: 3) == "01:Sponsor#1 03:Garden#1 08:"
  })
}

test "a column doesn't wait for a regular issue that's too small for it" {
  with_server(() => {
    ann = sign_up("ann")
    path = start_newsletter(ann)
    _ = enter(ann, path, Entry {
      title: "Recipe",
      words: 500,
      cadence: every_issues(3),
      allowed_delay: 1,
    })

    _ = enter(ann, path, Entry {
      title: "Garden",
      words: 600,
      cadence: every_issues(3),
      allowed_delay: 1,
    })

    expect resize(ann, path, "2027-03-08", word_limit: 500).status() == 200
    expect outline(ann, path, issues: 3) == "01:Garden#1 08:Recipe#1 15:"
  })
}
