import json
import tasks
import server/scenarios { day, wait }
import /src/samples { every_days, every_issues, march, notice_between, weekly_from }
import /src/scenes {
  add_person, april, book_fair, commission, commission_notice, enter, Entry, garden_column,
  go_back_to_january_8, id_of, letter, pluck, publish_chosen, publish_plan, ready, refusal_in,
  resize, set_rhythm, sign_up, skip, sponsor, start_newsletter, with_server,
}

with scenarios

test "publishing the plan moves its items on, and closes the date" {
  with_server(() => {
    ann = sign_up("ann")
    path = start_newsletter(ann)
    ad = enter(ann, path, sponsor)
    expect publish_plan(ann, path, "2027-03-08").text_at("error") == "out_of_order"
    expect pluck(publish_plan(ann, path, "2027-03-01"), "items", "title") == ["Sponsor"]
    expect ann.get(ad).text_at("next.due.date") == "2027-03-15"

    expect skip(ann, path, "2027-03-01").text_at("error") == "date_closed"
    expect ann.post("{path}/issues", `{"date":"2027-02-27"}`).text_at("error") == "date_closed"
    expect skip(ann, path, "2027-03-08").status() == 200
    expect publish_plan(ann, path, "2027-03-08").text_at("error") == "skipped"
    expect publish_plan(ann, path, "2027-03-15").int_at("number") == 2

    expect ann.delete(ad).status() == 204
    expect pluck(ann.get("{path}/published"), "issues", "items.0.instalment") == ["2", "1"]
    expect ann.delete(path).status() == 204
  })
}

test "a page of published issues goes on from the last, even if another is published meanwhile" {
  with_server(() => {
    ann = sign_up("ann")
    path = start_newsletter(ann, weekly_from(april(1)))
    for monday in [1, 8, 15] {
      expect publish_plan(ann, path, april(monday)).status() == 201
    }

    newest = ann.get("{path}/published?limit=2")
    expect pluck(newest, "issues", "number") == ["3", "2"]

    expect publish_plan(ann, path, april(22)).status() == 201
    oldest = ann.get("{path}/published?limit=2&from={newest.text_at("next")}")
    expect pluck(oldest, "issues", "number") == ["1"] and not oldest.body.contains(`"next"`)
    for limit in [0, 51] {
      expect ann.get("{path}/published?limit={limit}").status() == 400
    }
  })
}

test "an item that the editor leaves out keeps its due point until it runs" {
  with_server(() => {
    ann = sign_up("ann")
    path = start_newsletter(ann)
    ad = enter(ann, path, sponsor)
    for date in ["2027-03-01", "2027-03-08"] {
      expect publish_chosen(ann, path, date, []).status() == 201
      expect ann.get(ad).text_at("next.due.date") == "2027-03-01"
    }

    expect pluck(ann.get("{path}/plan"), "broken_promises", "runs_on") == ["2027-03-15"]
    expect publish_plan(ann, path, "2027-03-15").text_at("items.0.due.date") == "2027-03-01"
    expect ann.get(ad).text_at("next.due.date") == "2027-03-15"
  })
}

test "an editor's own list is held to the plan's rules, and a refusal changes nothing" {
  with_server(() => {
    ann = sign_up("ann")
    path = start_newsletter(ann)
    ad = enter(ann, path, sponsor)
    long_ad = enter(ann, path, Entry { ..sponsor, words: 801 })
    stale =
      enter(ann, path, Entry { ..book_fair, cadence: notice_between("2027-02-05", "2027-02-10") })
    garden = enter(ann, path, garden_column)
    for (second, code) in [
      (long_ad, "no_room"),
      (stale, "not_due"),
      (garden, "not_due"),
      (ad, "bad_request"),
    ] {
      expect publish_chosen(ann, path, "2027-03-01", [ad, second]).text_at("error") == code
    }

    expect ann.get(ad).int_at("next.instalment") == 1
  })
}

test "an issue can be recorded after its date, by listing what it carried" {
  with_server(() => {
    ann = sign_up("ann")
    path = start_newsletter(ann)
    fair = enter(ann, path, book_fair)
    wait(day * 11)
    expect skip(ann, path, "2027-03-01").status() == 200
    expect publish_plan(ann, path, "2027-03-08").text_at("error") == "no_plan"
    expect publish_chosen(ann, path, "2027-03-08", [fair]).int_at("number") == 1
    expect ann.get("{path}/plan").int_at("broken_promises.size") == 0
  })
}

test "a past issue is held to today's word limit, unless it has its own" {
  with_server(() => {
    go_back_to_january_8()
    ann = sign_up("ann")
    path = start_newsletter(ann, every_days(7, from: "2027-01-04"))
    essay = enter(ann, path, Entry { title: "Essay", words: 900, cadence: every_issues(1) })
    expect ann.patch(path, `{"word_limit":800}`).status() == 200
    expect refusal_in(publish_chosen(ann, path, "2027-01-04", [essay]))
      == "409 no_room commitments[0]"

    expect resize(ann, path, "2027-01-04", word_limit: 900).status() == 200
    issue = publish_chosen(ann, path, "2027-01-04", [essay])
    expect issue.int_at("number") == 1 and issue.int_at("word_limit") == 900
    coming = ann.get("{path}/issues")
    expect coming.text_at("issues.0.date") == "2027-01-11"
    expect coming.int_at("issues.0.word_limit") == 800
  })
}

test "issues are published in date order, and only on dates that have one" {
  with_server(() => {
    ann = sign_up("ann")
    path = start_newsletter(ann)
    wait(day * 11)
    expect publish_chosen(ann, path, "2027-03-09", []).status() == 404
    second = `{"date":"2027-03-08","commitments":[],"skip_unrecorded":true}`
    expect ann.post("{path}/published", second).status() == 201
    for date in ["2027-03-01", "2027-03-08"] {
      expect publish_chosen(ann, path, date, []).text_at("error") == "date_closed"
    }
  })
}

fn is_unrecorded(reply: scenarios.Reply, date: Str) -> Bool {
  reply.status() == 409
    and reply.text_at("error") == "unrecorded"
    and reply.text_at("message").contains(date)
}

test "an issue that nobody recorded has to be recorded or skipped before a later one" {
  with_server(() => {
    go_back_to_january_8()
    ann = sign_up("ann")
    path = start_newsletter(ann, weekly_from("2026-12-28"))
    ad = enter(ann, path, Entry { title: "Ad", cadence: :dates(weekly_from("2026-12-28")) })
    expect ann.get("{path}/plan").text_at("today") == "2027-01-08"

    expect is_unrecorded(publish_plan(ann, path, "2027-01-11"), "2026-12-28")
    expect is_unrecorded(publish_chosen(ann, path, "2027-01-04", [ad]), "2026-12-28")
    expect is_unrecorded(publish_plan(ann, path, "2027-01-04"), "2026-12-28")
    expect publish_chosen(ann, path, "2026-12-28", [ad]).int_at("number") == 1
    expect is_unrecorded(publish_plan(ann, path, "2027-01-11"), "2027-01-04")

    expect skip(ann, path, "2027-01-04").status() == 200
    issue = publish_plan(ann, path, "2027-01-11")
    expect issue.int_at("number") == 2 and pluck(issue, "items", "instalment") == ["2"]
  })
}

test "an editor can ask to pass over unrecorded issues, which lifts no other refusal" {
  with_server(() => {
    go_back_to_january_8()
    ann = sign_up("ann")
    path = start_newsletter(ann, weekly_from("2026-12-28"))
    ad = enter(ann, path, Entry { title: "Ad", cadence: :dates(weekly_from("2026-12-28")) })
    expect ann.get("{path}/plan").text_at("today") == "2027-01-08"

    published = "{path}/published"
    expect is_unrecorded(ann.post(published, `{"date":"2027-01-11"}`), "2026-12-28")
    expect is_unrecorded(
      ann.post(published, `{"date":"2027-01-11","skip_unrecorded":false}`),
      "2026-12-28",
    )
    for (body, code) in [
      (`{"date":"2027-01-18"}`, "out_of_order"),
      (`{"date":"2027-01-18","skip_unrecorded":true}`, "out_of_order"),
      (`{"date":"2027-01-04","skip_unrecorded":true}`, "no_plan"),
      (`{"date":"2027-01-11","skip_unrecorded":null}`, "bad_request"),
    ] {
      expect ann.post(published, body).text_at("error") == code
    }

    issue = ann.post(published, `{"date":"2027-01-11","skip_unrecorded":true}`)
    expect issue.int_at("number") == 1 and pluck(issue, "items", "instalment") == ["1"]
    expect publish_chosen(ann, path, "2027-01-04", [ad]).text_at("error") == "date_closed"
  })
}

test "an issue is unrecorded once its day is over in the newsletter's time zone" {
  with_server(() => {
    ann = sign_up("ann")
    path = start_newsletter(ann)
    wait(8h)  // It's still March 1 in UTC, and already the 2nd in Tokyo.
    expect publish_plan(ann, path, "2027-03-08").text_at("error") == "out_of_order"
    expect ann.patch(path, `{"time_zone":"Asia/Tokyo"}`).status() == 200
    expect is_unrecorded(publish_plan(ann, path, "2027-03-08"), "2027-03-01")
  })
}

test "a special edition can be unrecorded too, even from before the rhythm began" {
  with_server(() => {
    ann = sign_up("ann")
    path = start_newsletter(ann)
    expect ann.post("{path}/issues", `{"date":"2000-01-01"}`).status() == 201
    expect is_unrecorded(publish_plan(ann, path, "2027-03-01"), "2000-01-01")
    expect skip(ann, path, "2000-01-01").status() == 200
    expect publish_plan(ann, path, "2027-03-01").status() == 201
  })
}

test "unrecorded issues go by the rhythm as it is now" {
  with_server(() => {
    go_back_to_january_8()
    ann = sign_up("ann")
    path = start_newsletter(ann, weekly_from("2026-12-28"))
    expect publish_chosen(ann, path, "2026-12-28", []).status() == 201
    expect set_rhythm(ann, path, weekly_from("2026-12-28", on: [3])).status() == 200
    for wednesday in ["2026-12-30", "2027-01-06"] {
      expect is_unrecorded(publish_plan(ann, path, "2027-01-13"), wednesday)
      expect skip(ann, path, wednesday).status() == 200
    }

    expect publish_chosen(ann, path, "2027-01-04", []).status() == 404
    expect ann.post("{path}/issues", `{"date":"2027-01-04"}`).status() == 201
    expect publish_chosen(ann, path, "2027-01-04", []).int_at("number") == 2
    expect publish_plan(ann, path, "2027-01-13").int_at("number") == 3
  })
}

test "an editor's own list keeps an item apart from its last published run" {
  with_server(() => {
    ann = sign_up("ann")
    path = start_newsletter(ann)
    column = enter(ann, path, Entry { ..garden_column, cadence: every_issues(1) })
    expect ann.patch(column, `{"spacing":{"days":8}}`).status() == 200
    expect publish_chosen(ann, path, "2027-03-01", [column]).status() == 201
    expect publish_chosen(ann, path, "2027-03-08", [column]).text_at("error") == "spacing"
    expect ann.patch(column, `{"spacing":{"days":7}}`).status() == 200
    expect publish_chosen(ann, path, "2027-03-08", [column]).status() == 201
  })
}

test "what isn't due is refused for that, and not for its material" {
  with_server(() => {
    ann = sign_up("ann")
    path = start_newsletter(ann, weekly_from(april(1)))
    fair = commission_notice(ann, path, "Fair", april(1), april(30))
    expect ann.put("{fair}/instalments/1", ready).status() == 200
    expect publish_chosen(ann, path, april(1), [fair]).status() == 201

    expired = commission_notice(ann, path, "Fete", "2030-03-01", "2030-03-05")
    column = enter(ann, path, Entry { ..letter, cadence: every_issues(1, from: 5) })
    expect ann.patch(column, json.object().put("writer", id_of(ann)).finish()).status() == 200
    for listed in [fair, expired, column] {
      expect refusal_in(publish_chosen(ann, path, april(8), [listed]))
        == "409 not_due commitments[0]"
    }
  })
}

test "spacing is blamed before material, and material before room" {
  with_server(() => {
    ann = sign_up("ann")
    path = start_newsletter(ann, weekly_from(april(1)))
    garden = commission(ann, path, ann, lead_days: 0)
    expect ann.patch(garden, `{"words":100,"spacing":{"issues":2}}`).status() == 200
    expect ann.put("{garden}/instalments/1", ready).status() == 200
    expect publish_chosen(ann, path, april(1), [garden]).status() == 201
    expect refusal_in(publish_chosen(ann, path, april(8), [garden])) == "409 spacing commitments[0]"

    essay = commission(ann, path, ann, lead_days: 0)
    expect ann.patch(essay, `{"words":1200}`).status() == 200
    expect refusal_in(publish_chosen(ann, path, april(8), [essay])) == "409 material commitments[0]"
    expect ann.put("{essay}/instalments/1", ready).status() == 200
    expect refusal_in(publish_chosen(ann, path, april(8), [essay])) == "409 no_room commitments[0]"
  })
}

test "a listed item that's gone is named, but not to an outsider" {
  with_server(() => {
    (ann, bo) = (sign_up("ann"), sign_up("bo"))
    (path, other) =
      (start_newsletter(ann, weekly_from(april(1))), start_newsletter(ann, weekly_from(april(1))))
    (a, b) = (enter(ann, path, letter), enter(ann, path, letter))
    expect ann.delete(b).status() == 204
    foreign = ann.get(enter(ann, other, letter)).text_at("id")
    lists: List<(List<Text>, Int)> = [
      ([a, b], 1),
      ([foreign, a], 0),
      (["nonsense", b], 0),
      ([a, ""], 1),
    ]
    for (listed, at) in lists {
      expect refusal_in(publish_chosen(ann, path, april(1), listed))
        == "404 not_found commitments[{at}]"
      expect refusal_in(publish_chosen(bo, path, april(1), listed)) == "404 not_found"
    }

    replies = [b, foreign, "nonsense"].map(gone => publish_chosen(ann, path, april(1), [gone]).body)
    expect Set.of(replies).size == 1

    issue = publish_chosen(ann, path, april(1), [a])
    expect issue.int_at("number") == 1 and pluck(issue, "items", "instalment") == ["1"]
  })
}

test "a wrong date is blamed before a repeated id, and that before an id that's gone" {
  with_server(() => {
    ann = sign_up("ann")
    path = start_newsletter(ann, weekly_from(april(1)))
    a = enter(ann, path, Entry { title: "A", cadence: every_issues(1) })
    b = enter(ann, path, Entry { title: "B", cadence: every_issues(1) })
    expect ann.delete(b).status() == 204

    listed = [b, a, a]
    expect refusal_in(publish_chosen(ann, path, april(1), listed)) == "400 bad_request"
    expect refusal_in(publish_chosen(ann, path, april(8), listed)) == "409 out_of_order"
    expect skip(ann, path, april(8)).status() == 200
    expect refusal_in(publish_chosen(ann, path, april(8), listed)) == "409 skipped"
  })
}

test "of a skip and two publications at once, just one succeeds" {
  with_server(() => {
    ann = sign_up("ann")
    path = start_newsletter(ann)
    ad = enter(ann, path, sponsor)
    statuses = simulate(only: [], () => tasks.map_index(3, i => {
      if i == 0 { return skip(ann, path, "2027-03-01").status() }

      publish_plan(ann, path, "2027-03-01").status()
    }))

    was_skipped = statuses[0] == 200
    expect statuses.sorted() == [if was_skipped { 200 } else { 201 }, 409, 409]
    expect ann.get(ad).int_at("next.instalment") == if was_skipped { 1 } else { 2 }
  })
}

test "whatever fails, an acknowledged issue is kept and a retry doesn't run anything twice" {
  with_server(() => {
    ann = sign_up("ann")
    path = start_newsletter(ann)
    ad = enter(ann, path, sponsor)
    retrying = ann.with_header("idempotency-key", "first issue")
    reply = simulate(() => publish_plan(retrying, path, "2027-03-01"))

    saved = ann.get("{path}/published").int_at("issues.size")
    expect ann.get(ad).int_at("next.instalment") == saved + 1
    if reply.end is :status(201) { expect saved == 1 }

    expect publish_plan(retrying, path, "2027-03-01").status() == 201
    expect ann.get(ad).int_at("next.instalment") == 2
  })
}

test "editors share a newsletter's daily allowance, and go on when it says to retry" {
  set_time_limit(120s)
  with_server(() => {
    (ann, bo) = (sign_up("ann"), sign_up("bo"))
    (path, other) = (start_newsletter(ann), start_newsletter(ann))
    _ = add_person(ann, path, bo, "editor")
    brief = Entry { title: "Brief", words: 1, cadence: every_issues(1) }
    briefs = List.filled_by(100, _ => enter(ann, path, brief))
    for week in 0..100 {
      expect publish_plan(ann, path, "{march(1 + 7 * week)}").status() == 201
    }

    next = "{march(701)}"
    refused = publish_plan(bo, path, next)
    expect refused.status() == 429 and ann.get(briefs[0]).int_at("next.instalment") == 101
    _ = enter(ann, other, brief)
    expect publish_plan(ann, other, "2027-03-01").status() == 201

    wait(
      Duration.from_seconds(refused.header("retry-after").to_int() else panic("it's in seconds"))
    )
    expect publish_plan(bo, path, next).int_at("items.size") == 100
  })
}
