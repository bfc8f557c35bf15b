import json
import server/scenarios { anonymous, becomes_true, kill, set_disk_fault, start, stored_rows, wait }
import /src/samples { march, weekly_from }
import /src/scenes { enter, publish_plan, sign_up, sponsor, start_newsletter, with_server }

with scenarios

test "a member starts a newsletter" {
  with_server(() => {
    weekly =
      `{"name":"The Weekly","word_limit":1000,"rhythm":{"weekly":{"on":[1],"from":"2027-03-01"}}}`
    created = sign_up("ann").post("/newsletters", weekly)
    expect created.status() == 201 and created.text_at("time_zone") == "UTC"
    expect anonymous().post("/newsletters", weekly).status() == 401
  })
}

test "bad settings are refused" {
  with_server(() => {
    ann = sign_up("ann")
    for (settings, field) in [
      (json.object().put("name", " ").put("word_limit", 1000), "name"),
      (json.object().put("name", "Two\nlines").put("word_limit", 1000), "name"),
      (json.object().put("name", "News").put("word_limit", 0), "word_limit"),
      (
        json.object().put("name", "News").put("word_limit", 1000).put("time_zone", "Mars"),
        "time_zone",
      ),
    ] {
      reply = ann.post("/newsletters", settings.put("rhythm", weekly_from("2027-03-01")).finish())
      expect reply.status() == 400 and reply.text_at("field") == field
    }
  })
}

test "an editor changes a newsletter and deletes it, and an outsider can't find it" {
  with_server(() => {
    (ann, cy) = (sign_up("ann"), sign_up("cy"))
    path = start_newsletter(ann)
    expect ann.patch(path, `{"word_limit":700}`).text_at("name") == "The Weekly"
    expect ann.get("/newsletters").int_at("newsletters.0.word_limit") == 700
    expect cy.get(path).status() == 404 and cy.delete(path).status() == 404
    retrying = ann.with_header("idempotency-key", "the end")
    for _ in 0..2 {
      expect retrying.delete(path).status() == 204 and ann.get(path).status() == 404
    }
  })
}

test "however a newsletter ends, all of its rows go and no other's do, even across a crash" {
  (closes_account, issue_count) = (each(false, true), each(0, 50, 101))
  with_server(() => {
    (ann, bo) = (sign_up("ann"), sign_up("bo"))
    (path, other) = (start_newsletter(ann), start_newsletter(bo))
    id = ann.get(path).text_at("id")
    _ = enter(ann, path, sponsor)
    expect ann.post("{path}/issues", `{"date":"2040-01-01"}`).status() == 201
    expect publish_plan(bo, other, "2027-03-01").status() == 201
    for week in 0..issue_count {
      expect publish_plan(ann, path, "{march(1 + 7 * week)}").status() == 201
    }

    expect has_rows(id)
    expect ann.delete(if closes_account { "/me" } else { path }).status() == 204
    kill()
    start([])
    expect becomes_true(1m, () => not has_rows(id))
    expect bo.get("{other}/published").int_at("issues.size") == 1
  })
}

test "a deletion that the disk refuses loses nothing, and works once there's room" {
  with_server(() => {
    ann = sign_up("ann")
    path = start_newsletter(ann)
    id = ann.get(path).text_at("id")
    expect publish_plan(ann, path, "2027-03-01").status() == 201

    set_disk_fault(:full)
    expect ann.delete(path).status() == 507
    set_disk_fault(:ok)
    wait(1m)
    expect ann.get("{path}/published").int_at("issues.size") == 1

    expect ann.delete(path).status() == 204
    expect becomes_true(1m, () => not has_rows(id))
  })
}

fn has_rows(newsletter_id: Str) -> Bool {
  stored_rows().any(row => row.key.contains(newsletter_id))
}
