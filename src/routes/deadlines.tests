// The writers' deadlines: how they follow the plan, and which of them are listed.
import random
import server/scenarios { TestClient }
import /src/samples { every_days, march }
import /src/scenes {
  add_person, april, commission, commission_notice, enter, id_of, pluck, ready, sign_up, skip,
  sponsor, start_newsletter, with_server,
}

with scenarios

test "writers' deadlines follow the plan, and end when the material is ready" {
  with_server(() => {
    (ann, bo) = (sign_up("ann"), sign_up("bo"))
    path = start_newsletter(ann)
    _ = add_person(ann, path, bo, "contributor")
    _ = enter(ann, path, sponsor)
    column = commission(ann, path, bo, lead_days: 3)
    owed = "{path}/deadlines?issues=3"

    // It's too late for today's issue.
    expect pluck(bo.get(owed), "deadlines", "deadline") == ["2027-03-05", "2027-03-12"]
    expect bo.get(owed).text_at("deadlines.0.writer") == id_of(bo)
    expect bo.get("{path}/plan").text_at("broken_promises.0.reason") == "material"

    _ = bo.put("{column}/instalments/1", ready)
    expect pluck(bo.get(owed), "deadlines", "instalment") == ["2", "3"]
    expect bo.get("{path}/plan").int_at("broken_promises.size") == 0

    _ = skip(ann, path, "2027-03-08")
    _ = commission(ann, path, ann, lead_days: 11)  // The 18th is for the 29th, which isn't in view.
    expect pluck(bo.get(owed), "deadlines", "deadline")
      == ["2027-03-04", "2027-03-11", "2027-03-12", "2027-03-18", "2027-03-19"]
  })
}

// Each deadline's title, its date and its issue's date.
fn listed(client: TestClient, newsletter: Str, query: Str = "") -> List<(Text, Text, Text)> {
  reply = client.get("{newsletter}/deadlines{query}")
  (dates, issues) = (pluck(reply, "deadlines", "deadline"), pluck(reply, "deadlines", "runs_on"))
  titles = pluck(reply, "deadlines", "title")
  List.filled_by(titles.size, at => (titles[at], dates[at], issues[at]))
}

test "a deadline in view is listed even if its issue isn't, and the earlier issue wins a tie" {
  with_server(() => {
    ann = sign_up("ann")
    path = start_newsletter(ann, every_days(1, from: april(1)))
    fair = commission_notice(ann, path, "Fair", april(11), april(11), lead_days: 10)
    _ = commission_notice(ann, path, "Fete", april(18), april(18), lead_days: 10)
    _ = commission_notice(ann, path, "Gala", april(19), april(19), lead_days: 10)
    _ = commission_notice(ann, path, "Quiz", april(8), april(8))
    owed: List<(Text, Text, Text)> = [
      ("Fair", april(1), april(11)),
      ("Quiz", april(8), april(8)),
      ("Fete", april(8), april(18)),
      ("Gala", april(9), april(19)),
    ]

    expect listed(ann, path) == owed[..3]
    expect listed(ann, path, "?issues=9") == owed
    expect listed(ann, path, "?issues=1") == owed[..1]
    expect ann.put("{fair}/instalments/1", ready).status() == 200
    expect listed(ann, path, "?issues=1").is_empty()
  })
}

test "the deadlines look 120 issues ahead, and no further" {
  with_server(() => {
    ann = sign_up("ann")
    path = start_newsletter(ann, every_days(1, from: april(1)))
    _ = commission_notice(ann, path, "Fair", "2030-07-29", "2030-07-29", lead_days: 119)
    _ = commission_notice(ann, path, "Fete", "2030-07-30", "2030-07-30", lead_days: 120)
    for query in ["", "?issues=60"] {
      expect listed(ann, path, query) == [("Fair", april(1), "2030-07-29")]
    }

    expect ann.get("{path}/deadlines?issues=61").status() == 400
  })
}

// Each notice is for one issue alone, and they all fit. Its issue is often near the 120th, and its
// deadline near the last issue in view. Days count from today, which is day 1 of March.
test "just the deadlines in view for the next 120 issues are listed, in order" (seed: u32) {
  with_server(() => {
    var rng = random.new(seed), owed = List<(Text, Text, Text)>()
    (every, first_day, in_view) = (1 + rng.below(7), 1 + rng.below(10), 1 + rng.below(60))
    last_in_view = first_day + (in_view - 1) * every
    ann = sign_up("ann")
    path = start_newsletter(ann, every_days(every, from: "{march(first_day)}"))
    for at in 0..1 + rng.below(10) {
      number = if rng.below(3) == 0 { 119 + rng.below(4) } else { 1 + rng.below(125) }
      day = first_day + (number - 1) * every
      wanted = if rng.below(2) == 0 { last_in_view - 1 + rng.below(3) } else { rng.below(day + 1) }
      deadline = min(wanted, day)
      date = "{march(day)}"
      _ = commission_notice(ann, path, "{at}", date, date, lead_days: day - deadline)
      if number <= 120 and 1 <= deadline <= last_in_view {
        owed.push(("{at}", "{march(deadline)}", date))
      }
    }

    expect listed(ann, path, "?issues={in_view}")
      == owed.sorted_by(((_, deadline, runs_on)) => (deadline[..], runs_on[..]))
  })
}
