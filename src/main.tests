// These tests run the real server on a simulated network, disk and clock.
import server/scenarios { TestClient, anonymous, as_user, kill, start }

const r1 = "/levels/twelve/revisions/r1"
const four_moves = `{"start":"s","intended_moves":4}`

fn with_server(scenario: fn()) {
  scenarios.run(main, settings: ["ADMIN_NAME=boss", "ADMIN_PASSWORD=boss password"], scenario)
}

fn log_in(name: Str) -> TestClient {
  as_user(name)
    .with_login(anonymous().post("/login", "name={name}&password={name}+password", :form))
}

test "a revision is declared, outlasts a kill, and can be corrected" with scenarios {
  with_server(() => {
    boss = log_in("boss")
    expect anonymous().put(r1, four_moves).status() == 401
    expect boss.put(r1, four_moves).status() == 201

    kill()
    start([])
    corrected = boss.put(r1, `{"start":"s","intended_moves":5}`)
    expect corrected.status() == 200
    expect corrected.body == `{"level":"twelve","revision":"r1","start":"s","intended_moves":5}`
  })
}

test "a revision needs a plain name, a start and a length" with scenarios {
  with_server(() => {
    boss = log_in("boss")
    expect boss.put("/levels/a%20b/revisions/r1", four_moves).status() == 404
    expect boss.put(r1, `{"start":"","intended_moves":4}`).status() == 400
    expect boss.put(r1, `{"start":"s","intended_moves":0}`).status() == 400
  })
}
