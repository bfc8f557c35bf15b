// Tests of the server as a whole: access, crashes and generated requests.
import server/access_test { Customer }
import server/request_search
import server/scenarios { anonymous, day, wait }
import server/two_worlds
import ./samples { every_days, monthly_from, weekly_from }
import ./scenes {
  add_person, book_fair, commission, enter, Entry, garden_column, id_of, log_in, publish_chosen,
  publish_plan, ready, settings_with, sign_up, skip, sponsor, start_newsletter, waive, with_server,
}

// The next tests find each route by themselves, and copy the requests that are sent here.
fn set_up_customer(name: Str) -> Customer {
  (editor, writer, spare) = (sign_up(name), sign_up("{name}-writer"), sign_up("{name}-spare"))
  path = start_newsletter(editor)
  _ = add_person(editor, path, writer, "contributor")
  spare_seat = add_person(editor, path, spare, "editor")
  for rhythm in [monthly_from("2027-03-01", on: [1, 4]), weekly_from("2027-03-01", on: [1, 4])] {
    settings = settings_with(rhythm)
    expect editor.post("/newsletters", settings).status() == 201
    expect editor.patch(path, settings).status() == 200
  }

  twice_a_week = Entry { ..sponsor, cadence: :dates(weekly_from("2027-03-01", on: [1, 5])) }
  fortnightly = Entry { ..sponsor, cadence: :dates(every_days(14, from: "2027-03-01")) }

  // The access test tries each cadence with the first one's terms, and a notice can't have a delay.
  for entry in [book_fair, garden_column, sponsor, twice_a_week, fortnightly] {
    _ = enter(editor, path, Entry { ..entry, title: name + entry.title })
  }

  expect editor.post("{path}/issues", `{"date":"2027-03-10","word_limit":500}`).status() == 201
  expect skip(editor, path, "2027-03-15").status() == 200

  column = commission(editor, path, writer, lead_days: 2)
  expect writer.put("{column}/instalments/1", ready).status() == 200
  expect writer.put("{column}/instalments/2", `{"material":{"expected":"2027-03-05"}}`).status()
    == 200
  expect waive(editor, column, 3, 4).status() == 201
  ad = enter(editor, path, sponsor)
  for (paused, body) in [
    (column, `{"from":{"issue":6},"through":{"issue":7}}`),
    (ad, `{"from":{"date":"2027-04-01"},"through":{"date":"2027-04-30"},"note":"Closed"}`),
  ] {
    expect editor.post("{paused}/waivers", body).status() == 201
  }

  expect editor.patch(column, `{"ends":{"runs":6}}`).status() == 200
  expect editor.patch(enter(editor, path, book_fair), `{"expires":"2027-03-17"}`).status() == 200
  chosen = [column, ad]
  expect publish_chosen(editor, path, "2027-03-01", chosen).status() == 201

  second_login = log_in(name)
  reports = "/newsletters/:id/commitments/:commitment_id/instalments/:number"
  Customer {
    people: [editor, writer],
    refused: [(writer, "POST PUT PATCH DELETE /newsletters/:id/* except {reports}")],
    leavers: [
      (spare, editor.new_request("DELETE", spare_seat, "")),
      (second_login, second_login.new_request("POST", "/logout", "")),
    ],
  }
}

// This fails if one customer can see or change another's data.
test "each route keeps customers apart" with scenarios {
  set_time_limit(5m)

  // A member hands out their id so that the editor of any newsletter can add them.
  access_test.run(with_server, set_up_customer, [
    :shared_input("PUT /newsletters/:id/people/:member", "member"),
  ])
}

// This sends thousands of generated requests, and fails if one breaks a rule of the store, causes
// a panic or gets a 500.
test "no sequence of requests breaks a rule" (seed: request_search.Seed) with scenarios {
  set_time_limit(5m)
  request_search.run(with_server, seed, set_up_customer)
}

// This runs in two worlds, and Ann starts her newsletter in only one. Then Bo and a guest try every
// route, and the test fails if they're sent anything different.
test "nobody else can tell that Ann has a newsletter" with scenarios {
  set_time_limit(5m)
  two_worlds.run(with_server, worlds => {
    (ann, bo, cy) = (sign_up("ann"), sign_up("bo"), sign_up("cy"))
    own = start_newsletter(bo)
    _ = enter(bo, own, sponsor)
    outsiders = [bo, anonymous()]
    secret = worlds.secretly(owner: ann, outsiders, () => {
      started = ann.post("/newsletters", settings_with(weekly_from("2027-03-01")))
      path = "/newsletters/{started.text_at("id")}"
      _ = add_person(ann, path, cy, "contributor")
      _ = enter(ann, path, sponsor)
      expect publish_plan(ann, path, "2027-03-01").status() == 201
      started
    })

    // Removing someone takes two ids that agree, which the test can't make up. Cy writes for both.
    expect bo.delete(add_person(bo, own, cy, "contributor")).status() == 204
    for outsider in outsiders {
      _ = outsider.delete("/newsletters/{secret.text_at("id")}/people/{id_of(cy)}")
    }
  })
}

test "an old session needs the password to delete the account" with scenarios {
  with_server(() => {
    ann = sign_up("ann")
    wait(day)
    expect ann.delete("/me").status() == 403
    expect ann.call("DELETE", "/me", `{"password":"ann password"}`).status() == 204
  })
}
