// Adding and removing members, and signing in.
import server/scenarios { anonymous, start, wait }
import ./helpers {
  add_member, counts_in, id_of, log_in, make_attempt, new_member, r1, send, usual_win, with_server,
  with_team,
}

test "designers add and remove people of a lower role" with scenarios {
  with_server(() => {
    (dee, ann) = (new_member("dee", "designer"), new_member("ann", "tester"))
    expect add_member(ann, "bo", "tester").status() == 403
    expect add_member(dee, "bo", "admin").status() == 403
    expect add_member(dee, "bo", "designer").status() == 403
    expect add_member(dee, "ann", "tester").status() == 409

    people = dee.get("/members")
    expect people.int_at("items.size") == 3 and people.text_at("items.2.role") == "tester"
    expect dee.delete("/members/{people.text_at("items.0.id")}").status() == 403
    expect dee.delete("/members/{people.text_at("items.2.id")}").status() == 204
    expect ann.get("/members").status() == 401
  })
}

test "someone who's removed and added again is another player" with scenarios {
  with_team((dee, _, bob, _) => {
    first = make_attempt(bob, "p quit")
    expect dee.delete("/members/{id_of(dee, "bob")}").status() == 204
    new_bob = new_member("bob", "tester")
    _ = make_attempt(new_bob, "w win")
    expect counts_in(dee.get(r1), "attempts players players_lost") == [2, 2, 1]
    expect new_bob.get("/attempts/{first}").status() == 404
  })
}

fn restart_with_admin(name: Str) {
  start(["ADMIN_NAME={name}", "ADMIN_PASSWORD={name} password"])
}

test "a new admin removes the one who has left" with scenarios {
  with_team((dee, _, _, _) => {
    boss = log_in("boss")
    _ = make_attempt(boss, usual_win)
    summary = dee.get(r1).body
    restart_with_admin("chief")
    chief = log_in("chief")
    (old_admin, new_admin) = ("/members/{id_of(dee, "boss")}", "/members/{id_of(dee, "chief")}")
    expect boss.delete(new_admin).status() == 403 and dee.delete(old_admin).status() == 403
    expect chief.delete(new_admin).status() == 403
    expect chief.delete(old_admin).status() == 204

    for name in ["chief", "boss", "chief"] {
      expect boss.get("/members").status() == 401
      expect anonymous().post("/login", `{"name":"boss","password":"boss password"}`).status()
        == 401
      expect dee.get(r1).body == summary and chief.delete(old_admin).status() == 404
      restart_with_admin(name)
    }
  })
}

test "only an admin whom the latest start named removes admins, and never themselves"
    with scenarios {
  set_time_limit(5m)
  admins = ["boss", "chief", "head@studio.example"]
  named = each("boss", "Chief", "head@studio.example", "dee", "ann", "")
  with_team((dee, _, _, _) => {
    for name in admins[1..] + [named] { restart_with_admin(name) }

    for name in admins[..] + ["dee", "ann"] {
      caller = log_in(name)
      for other in admins {
        if name == named.lower_ascii() and other != name { continue }
        expect caller.delete("/members/{id_of(dee, other)}").status() == 403
      }
    }

    if not admins.has(named.lower_ascii()) { return }
    remover = log_in(named.lower_ascii())
    for other in admins.filter(name => name != named.lower_ascii()) {
      expect remover.delete("/members/{id_of(dee, other)}").status() == 204
    }
  })
}

test "a member changes the password that they were given" with scenarios {
  with_server(() => {
    ann = new_member("ann", "tester")
    change = `{"old_password":"ann password","new_password":"only ann knows"}`
    expect ann.put("/me/password", change).status() == 200
    expect anonymous().post("/login", `{"name":"ann","password":"ann password"}`).status() == 401
    expect anonymous().post("/login", `{"name":"ann","password":"only ann knows"}`).status() == 200
  })
}

test "a member's 21st sign-in ends their least recently used token" with scenarios {
  with_team((dee, _, _, cat) => {
    attempt = make_attempt(cat, "a")
    later = List.filled_by(20, _ => log_in("cat"))
    expect send(cat, attempt, 1, "b", from: "a").status() == 401
    expect dee.get("/attempts/{attempt}").int_at("event_count") == 1

    reply = send(later[0], attempt, 1, "b", from: "a")
    expect reply.status() == 200
    expect reply.text_at("outcome") == "playing" and reply.int_at("event_count") == 2
  })
}

test "a token ends after 30 days, even if it's in use" with scenarios {
  set_time_limit(5m)
  with_server(() => {
    ann = new_member("ann", "tester")
    wait(29 * 24h)
    expect ann.get("/attempts").status() == 200
    wait(25h)
    expect ann.get("/attempts").status() == 401 and log_in("ann").get("/attempts").status() == 200
  })
}
