// These tests run the real server on a simulated network, disk and clock.
import json
import server/scenarios { Reply, TestClient, anonymous, as_user, kill, start }

const r1 = "/levels/twelve/revisions/r1"
const r2 = "/levels/twelve/revisions/r2"
const four_moves = `{"start":"s","intended_moves":4}`

fn with_server(scenario: fn()) {
  scenarios.run(main, settings: ["ADMIN_NAME=boss", "ADMIN_PASSWORD=boss password"], scenario)
}

fn log_in(name: Str) -> TestClient {
  login = json.object().put("name", name).put("password", "{name} password").finish()
  as_user(name).with_login(anonymous().post("/login", login))
}

fn add_member(adder: TestClient, name: Str, role: Str) -> Reply {
  member = json.object().put("name", name).put("password", "{name} password").put("role", role)
  adder.post("/members", member.finish())
}

fn new_member(name: Str, role: Str) -> TestClient {
  expect add_member(log_in("boss"), name, role).status() == 201
  log_in(name)
}

test "designers add and remove people, up to their own rank" with scenarios {
  with_server(() => {
    (dee, ann) = (new_member("dee", "designer"), new_member("ann", "tester"))
    expect add_member(ann, "bo", "tester").status() == 403
    expect add_member(dee, "bo", "admin").status() == 403
    expect add_member(dee, "ann", "tester").status() == 409

    people = dee.get("/members")
    expect people.int_at("items.size") == 3 and people.text_at("items.2.role") == "tester"
    expect dee.delete("/members/{people.text_at("items.0.id")}").status() == 403
    expect dee.delete("/members/{people.text_at("items.2.id")}").status() == 204
    expect ann.get("/members").status() == 401
  })
}

test "a member changes the password that they were given" with scenarios {
  with_server(() => {
    ann = new_member("ann", "tester")
    change = `{"old_password":"ann password","new_password":"only ann knows"}`
    expect ann.put("/me/password", change).status() == 200
    expect anonymous().post("/login", `{"name":"ann","password":"ann password"}`).status() == 401
    expect anonymous().post("/login", `{"name":"ann","password":"only ann knows"}`).status() == 200
  })
}

test "revisions are listed in pages, for designers only" with scenarios {
  with_server(() => {
    (dee, ann) = (new_member("dee", "designer"), new_member("ann", "tester"))
    for path in [r1, r2] { expect dee.put(path, four_moves).status() == 201 }
    expect ann.put(r1, four_moves).status() == 403 and ann.get("/levels").status() == 403

    second = dee.get("/levels?from={dee.get("/levels?limit=1").text_at("next")}")
    expect second.text_at("items.0.revision") == "r2" and second.json_at("next") == "null"
  })
}

test "a revision is declared, outlasts a kill, and can be corrected" with scenarios {
  with_server(() => {
    boss = log_in("boss")
    expect anonymous().put(r1, four_moves).status() == 401
    expect boss.put(r1, four_moves).status() == 201

    kill()
    start([])
    corrected = boss.put(r1, `{"start":"s","intended_moves":5}`)
    expect corrected.status() == 200
    expect corrected.body == `{"level":"twelve","revision":"r1","start":"s","intended_moves":5}`
  })
}

test "a revision needs a plain name, a start and a length" with scenarios {
  with_server(() => {
    boss = log_in("boss")
    expect boss.put("/levels/a%20b/revisions/r1", four_moves).status() == 404
    expect boss.put(r1, `{"start":"","intended_moves":4}`).status() == 400
    expect boss.put(r1, `{"start":"s","intended_moves":0}`).status() == 400
  })
}
