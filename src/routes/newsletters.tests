import server/scenarios { anonymous }
import /src/scenes { sign_up, start_weekly, weekly, with_server }

with scenarios

test "a member starts a newsletter" {
  with_server(() => {
    created = sign_up("ann").post("/newsletters", weekly)
    expect created.status() == 201 and created.text_at("time_zone") == "UTC"
    expect anonymous().post("/newsletters", weekly).status() == 401
  })
}

test "bad settings are refused" {
  with_server(() => {
    ann = sign_up("ann")
    for (good, bad, field) in [
      ("The Weekly", " ", "name"),
      ("The Weekly", `Two\nlines`, "name"),
      ("1000", "0", "word_limit"),
      ("1000", `1000,"time_zone":"Mars"`, "time_zone"),
    ] {
      reply = ann.post("/newsletters", weekly.replace(good, bad))
      expect reply.status() == 400 and reply.text_at("field") == field
    }
  })
}

test "an editor changes a newsletter and deletes it, and an outsider can't find it" {
  with_server(() => {
    (ann, cy) = (sign_up("ann"), sign_up("cy"))
    path = start_weekly(ann)
    expect ann.patch(path, `{"word_limit":700}`).text_at("name") == "The Weekly"
    expect ann.get("/newsletters").int_at("newsletters.0.word_limit") == 700
    expect cy.get(path).status() == 404 and cy.delete(path).status() == 404
    expect ann.delete(path).status() == 204 and ann.get(path).status() == 404
  })
}
