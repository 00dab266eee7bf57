// What the scenes share. A scene runs the real server on a simulated network, disk and clock.
// Attempts go by their ids, and their events are written as scripts (see ../scripts.tests).
import json
import server/scenarios { anonymous, as_user, Reply, TestClient }
import ../main
import ../play { Event }
import ../scripts { Action, events_of }

pub const r1 = "/levels/twelve/revisions/r1"
pub const r2 = "/levels/twelve/revisions/r2"
pub const reasons_path = "{r1}/reasons"
pub const four_moves = `{"start":"s","intended_moves":4}`
pub const usual_win = "a b w win"

pub fn with_server(scenario: fn()) {
  scenarios.run(main.main, settings: ["ADMIN_NAME=boss", "ADMIN_PASSWORD=boss password"], scenario)
}

// Starts a server on which level twelve has two revisions.
pub fn with_level(scenario: fn()) {
  with_server(() => {
    boss = log_in("boss")
    for path in [r1, r2] { expect boss.put(path, four_moves).status() == 201 }
    scenario()
  })
}

// Gives the scenario a designer, Dee, and three testers, Ann, Bob and Cat.
pub fn with_team(scenario: fn(TestClient, TestClient, TestClient, TestClient)) {
  with_level(() => {
    testers = ["ann", "bob", "cat"].map(name => new_member(name, "tester"))
    scenario(new_member("dee", "designer"), testers[0], testers[1], testers[2])
  })
}

pub fn log_in(name: Str) -> TestClient {
  login = json.object().put("name", name).put("password", "{name} password").finish()
  as_user(name).with_login(anonymous().post("/login", login))
}

pub fn add_member(adder: TestClient, name: Str, role: Str) -> Reply {
  member = json.object().put("name", name).put("password", "{name} password").put("role", role)
  adder.post("/members", member.finish())
}

pub fn new_member(name: Str, role: Str) -> TestClient {
  expect add_member(log_in("boss"), name, role).status() == 201
  log_in(name)
}

// `viewer` has to be a designer or an admin.
pub fn id_of(viewer: TestClient, name: Str) -> Text {
  people = viewer.get("/members")
  rows(people, "id")[rows(people, "name").find(name) else panic("{name} is a member")]
}

// Begins an attempt, and returns its id.
pub fn begin(player: TestClient, revision: Str = "r1", level: Str = "twelve") -> Text {
  body = json.object().put("level", level).put("revision", revision).finish()
  reply = player.post("/attempts", body)
  expect reply.status() == 201
  reply.text_at("id")
}

pub fn send_events(player: TestClient, attempt: Str, offset: Int, events: [Event]) -> Reply {
  batch = json.object().put("offset", offset).put("events", copy events)
  player.post("/attempts/{attempt}/events", batch.finish())
}

// Sends a script's events as one batch. The player is in the state `from`.
pub fn send(player: TestClient, attempt: Str, offset: Int, script: Str, from: Str = "s") -> Reply {
  send_events(player, attempt, offset, events_of(script, from))
}

// Makes an attempt of a script, which may be empty, and returns its id.
pub fn make_attempt(player: TestClient, script: Str, revision: Str = "r1") -> Text {
  attempt = begin(player, revision)
  if not script.is_blank() { expect send(player, attempt, 0, script).status() == 200 }
  attempt
}

pub const summary_counts = "attempts won gave_up playing cut_off players players_lost"
pub const turn_fields = "before after attempts times mean_wander longest_wander gave_up"
pub const counted_lists = ["states", "moves", "wrong-turns", "traps", "give-ups", "reasons"]

pub fn counts_in(summary: Reply, names: Str = summary_counts) -> List<Int> {
  names.words().map(name => summary.int_at(name))
}

// Each item of a list in the reply, as these fields without quotes.
pub fn rows(reply: Reply, fields: Str, list: Str = "items") -> List<Text> {
  List.filled_by(Size(reply.int_at("{list}.size")), i => {
    fields.words().map(field => reply.json_at("{list}.{i}.{field}")).join(" ").replace(`"`, "")
  })
}

// The rows of r1's reasons, each with its fields in order and then its examples, as attempt@event.
pub fn reason_rows(designer: TestClient, query: Str = "") -> List<Text> {
  page = designer.get("{reasons_path}{query}")
  var listed = rows(page, "kind before state distance attempts gave_up players players_lost")
  for i in 0..listed.size {
    for example in rows(page, "attempt event", "items.{i}.examples") {
      listed[i].add(" {example.replace(" ", "@")}")
    }
  }

  listed
}

// For generated scripts that are short enough to play in a scene.
pub type Actions = List<Action> where it.size <= 8
