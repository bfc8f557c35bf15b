import json
import random
import tasks
import server/scenarios { wait }
import /src/samples { weekly_from }
import /src/scenes {
  add_person, april, commission, id_of, publish_plan, ready, sign_up, start_newsletter, with_server,
}
import /src/state { Role }

with scenarios

test "a contributor reads a newsletter until they leave, and can't change it" {
  with_server(() => {
    (ann, bo) = (sign_up("ann"), sign_up("bo"))
    path = start_newsletter(ann)
    seat = add_person(ann, path, bo, "contributor")
    expect bo.get("{path}/people").int_at("people.size") == 2
    expect bo.patch(path, `{"word_limit":5}`).status() == 403
    expect bo.put(seat, `{"role":"editor"}`).status() == 403
    expect bo.delete("{path}/people/{id_of(ann)}").status() == 403
    expect bo.delete(seat).status() == 204 and bo.get(path).status() == 404
    expect ann.put("{path}/people/nobody", `{"role":"editor"}`).status() == 404
  })
}

test "when both editors leave at once, one has to stay" {
  with_server(() => {
    editors = [sign_up("ann"), sign_up("bo")]
    path = start_newsletter(editors[0])
    seats = editors.map(editor => add_person(editors[0], path, editor, "editor"))
    statuses =
      simulate(only: [], () => tasks.map_index(2, i => editors[i].delete(seats[i]).status()))
    expect statuses.sorted() == [204, 409]
  })
}

test "closing an account deletes just the newsletters that it leaves without an editor" {
  with_server(() => {
    (ann, bo) = (sign_up("ann"), sign_up("bo"))
    (alone, together) = (start_newsletter(ann), start_newsletter(ann))
    _ = add_person(ann, alone, bo, "contributor")
    _ = add_person(ann, together, bo, "editor")
    expect ann.delete("/me").status() == 204
    wait(1m)
    expect bo.get(alone).status() == 404
    expect bo.get("{together}/people").int_at("people.size") == 1
    expect bo.delete("{together}/people/{id_of(bo)}").status() == 409
  })
}

test "an editor can't leave or step down just after the other has closed their account" {
  (steps_down, others) = (each(false, true), each(0, 99))
  with_server(() => {
    (ann, bo, cy) = (sign_up("ann"), sign_up("bo"), sign_up("cy"))
    for _ in 0..others { _ = start_newsletter(ann, weekly_from(april(1))) }
    path = start_newsletter(ann, weekly_from(april(1)))
    seat = add_person(ann, path, bo, "editor")
    _ = add_person(ann, path, cy, "contributor")
    expect publish_plan(ann, path, april(1)).status() == 201

    expect ann.delete("/me").status() == 204
    reply = if steps_down { bo.put(seat, `{"role":"contributor"}`) } else { bo.delete(seat) }
    expect reply.status() == 409 and reply.contains("A newsletter needs an editor")
    wait(1m)
    for reader in [bo, cy] {
      expect reader.get("{path}/published").text_at("issues.0.date") == april(1)
    }
  })
}

test "an editor who names a successor can leave just after the other has closed their account" {
  with_server(() => {
    (ann, bo, cy) = (sign_up("ann"), sign_up("bo"), sign_up("cy"))
    path = start_newsletter(ann, weekly_from(april(1)))
    seat = add_person(ann, path, bo, "editor")
    successor = add_person(ann, path, cy, "contributor")
    expect publish_plan(ann, path, april(1)).status() == 201

    expect ann.delete("/me").status() == 204
    expect bo.put(successor, `{"role":"editor"}`).status() == 200
    expect bo.delete(seat).status() == 204
    wait(1m)
    expect cy.get("{path}/published").text_at("issues.0.date") == april(1)
  })
}

test "a contributor can leave just after the last editor has closed their account" {
  with_server(() => {
    (ann, bo) = (sign_up("ann"), sign_up("bo"))
    path = start_newsletter(ann)
    seat = add_person(ann, path, bo, "contributor")
    expect ann.delete("/me").status() == 204
    expect bo.delete(seat).status() == 204
  })
}

// Nothing waits between these requests, so they arrive before a closed account is cleared away.
test "a newsletter goes only when its last editor closes their account" (seed: u32) {
  with_server(() => {
    people = ["ann", "bo", "cy", "di"].map(name => sign_up(name))
    path = start_newsletter(people[0])
    seats = people.map(person => add_person(people[0], path, person, "editor"))

    // The roles of those who are in the newsletter and have an account, by their place in `people`.
    var roles = Map.of([0, 1, 2, 3], at => (at, Role.editor)), rng = random.new(seed)
    for _ in 0..12 {
      editors = roles.keys().filter(at => roles[at] is :editor)
      actor = rng.choice(editors) else break
      if rng.below(4) == 0 {
        expect people[actor].delete("/me").status() == 204
        roles.retain((at, _) => at != actor)
        continue
      }

      target = roles.keys()[rng.below(roles.size)]
      role: Role? = if rng.below(3) == 0 { none } else { Role.all[rng.below(2)] }
      reply = match role {
        some(given) => people[actor].put(seats[target], json.object().put("role", given).finish())
        none => people[actor].delete(seats[target])
      }

      if editors == [target] and role is not some(:editor) {
        expect reply.status() == 409
      } else if role is some(given) {
        expect reply.status() == 200
        roles[target] = given
      } else {
        expect reply.status() == 204
        roles.retain((at, _) => at != target)
      }
    }

    wait(1m)
    is_kept = roles.any((_, role) => role is :editor)
    for at, _ in roles {
      expect people[at].get(path).status() == if is_kept { 200 } else { 404 }
    }
  })
}

test "when one editor leaves as the other closes their account, it goes only if he left first" {
  with_server(() => {
    (ann, bo, cy) = (sign_up("ann"), sign_up("bo"), sign_up("cy"))
    path = start_newsletter(ann)
    seat = add_person(ann, path, bo, "editor")
    _ = add_person(ann, path, cy, "contributor")
    statuses = simulate(only: [], () => tasks.map_index(2, i => {
      if i == 0 { ann.delete("/me").status() } else { bo.delete(seat).status() }
    }))

    wait(1m)
    expect statuses + [cy.get(path).status()] is [204, 204, 404] | [204, 409, 200]
  })
}

type Parting = is_dismissed | leaves | newsletter_is_deleted | last_editor_closes_account

test "a repeated request shows nothing of a newsletter that its sender has lost" {
  parting = each(Parting.all)
  with_server(() => {
    (ann, bo) = (sign_up("ann"), sign_up("bo"))
    path = start_newsletter(ann)
    seat = add_person(ann, path, bo, "contributor")
    first = "{commission(ann, path, bo, lead_days: 0)}/instalments/1"
    retrying = bo.with_header("idempotency-key", "first report")
    for _ in 0..2 {
      expect retrying.put(first, ready).text_at("title") == "By bo"
    }

    reply = match parting {
      :is_dismissed => ann.delete(seat)
      :leaves => bo.delete(seat)
      :newsletter_is_deleted => ann.delete(path)
      :last_editor_closes_account => ann.delete("/me")
    }

    expect reply.status() == 204
    wait(1m)
    repeat = retrying.put(first, ready)
    expect repeat.status() == 409 and not repeat.contains("By bo")
  })
}
