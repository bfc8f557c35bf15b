import server/scenarios { anonymous }
import /src/scenes { sign_up, weekly, with_server }

with scenarios

test "a member starts a newsletter" {
  with_server(() => {
    created = sign_up("ann").post("/newsletters", weekly)
    expect created.status() == 201 and created.text_at("time_zone") == "UTC"
    expect anonymous().post("/newsletters", weekly).status() == 401
  })
}

test "bad settings are refused" {
  with_server(() => {
    ann = sign_up("ann")
    for (good, bad, field) in [
      ("The Weekly", " ", "name"),
      ("1000", "0", "word_limit"),
      ("1000", `1000,"time_zone":"Mars"`, "time_zone"),
    ] {
      reply = ann.post("/newsletters", weekly.replace(good, bad))
      expect reply.status() == 400 and reply.text_at("field") == field
    }
  })
}
