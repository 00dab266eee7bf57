// The summary, the states, the moves, the solution and the give-ups.
import json
import tasks
import server/scenarios { kill, start, TestClient, wait }
import ../play { Event, Move }
import ../scripts { events_of }
import ./helpers {
  begin, four_moves, log_in, make_attempt, new_member, r1, r2, reasons_path, rows, send,
  send_events, with_level,
}

test "a solution merges testers' moves, but never another revision's or level's" with scenarios {
  with_level(() => {
    (boss, ann, bo) = (log_in("boss"), new_member("ann", "tester"), new_member("bo", "tester"))
    _ = make_attempt(ann, "a b c d win")
    for script in ["c pit quit", "a"] { _ = make_attempt(bo, script) }

    // These have the same state IDs, and names that begin like r1's.
    for (level, revision) in [("twelve", "r10"), ("twelve-b", "r1")] {
      expect boss.put("/levels/{level}/revisions/{revision}", four_moves).status() == 201
      expect send(bo, begin(bo, revision, level), 0, "d pit win").status() == 200
    }

    expect boss.get("{r1}/solution").body
      == `{"state":"s","status":"solvable","distance":2,"path":["s","c","d"]}`
    expect boss.get("{r1}/solution?state=pit").body
      == `{"state":"pit","status":"unproven","distance":null,"path":null}`
    expect boss.get(r1).body
      == `{"start":"s","intended_moves":4,"status":"solvable","shortest_moves":2,`
        + `"attempts":3,"won":1,"gave_up":1,"playing":1,"cut_off":0,"players":2,"players_lost":1}`
    expect boss.get(r2).text_at("status") == "unproven" and boss.get(r2).int_at("cut_off") == 0
    expect boss.get("/levels/twelve/revisions/r3").status() == 404
    expect ann.get(r1).status() == 403 and ann.get("{r1}/solution").status() == 403
  })
}

test "the graph lists each state with its distance, and each move" with scenarios {
  with_level(() => {
    (boss, ann) = (log_in("boss"), new_member("ann", "tester"))
    for script in ["pit undo:s pit restart a win", "pit quit"] { _ = make_attempt(ann, script) }
    states = boss.get("{r1}/states")
    expect rows(states, "state") == ["s", "pit", "a"]
    expect states.int_at("items.0.distance") == 1 and states.int_at("items.2.wins") == 1
    expect states.json_at("items.1")
      == `{"state":"pit","status":"unproven","distance":null,"attempts":2,"visits":3,`
        + `"undos":1,"restarts":1,"wins":0,"gave_up":1}`

    expect boss.get("{r1}/moves?limit=1").body
      == `{"items":[{"before":"s","after":"pit","attempts":2,"times":3}],"next":"1"}`
    expect rows(boss.get("{r1}/moves?from=1"), "after") == ["a"]
  })
}

test "give-ups count quits and silence, commonest first" with scenarios {
  with_level(() => {
    (boss, ann) = (log_in("boss"), new_member("ann", "tester"))
    for script in ["a quit", "b", "a b", "c win"] { _ = make_attempt(ann, script) }
    expect rows(boss.get("{r1}/give-ups"), "state") == ["a"]

    wait(30m)
    expect rows(boss.get("{r1}/give-ups"), "state gave_up") == ["b 2", "a 1"]
  })
}

test "testers who play at the same time are all merged" with scenarios {
  with_level(() => {
    testers = [new_member("ann", "tester"), new_member("bo", "tester")]
    _ = simulate(only: [], () => tasks.map_index(2, i => make_attempt(testers[i], "a b{i} win")))
    expect rows(log_in("boss").get("{r1}/moves"), "attempts") == ["2", "1", "1"]
  })
}

// Each slot has one attempt at a time. The first two are at r1, and the third is at r2.
type Slot = Int where 0 <= it <= 2
type Word = a | b | c | undo | restart | win
type Step = send(Slot, Word, Word) | send_twice(Slot, Word) | discard(Slot) | crash
type Steps = List<Step> where it.size <= 12
data ModelAttempt { id: Text, revision: Text, script: Text = "" }

fn script_of(words: [Word]) -> Text {
  words.map(word => if word is :undo { "undo:b " } else { "{word.name} " }).join("")
}

fn send_more(player: TestClient, edit attempt: ModelAttempt, words: [Word], times: Int) {
  script = attempt.script + script_of(words)
  (events, offset) = (events_of(script), events_of(attempt.script).size)
  is_good = not events[..events.size - 1].any(event => event is :win(_))
  for _ in 0..times {
    reply = send_events(player, attempt.id, offset, events[offset..])
    expect reply.status() == if is_good { 200 } else { 409 }
  }

  if is_good { attempt.script = script }
}

// The fewest moves that win from `from`, by trying every recorded move in each round.
fn fewest_moves(events: [Event], from: Str) -> Int? {
  var reached: List<Text> = [from]
  for moves in 0..4 {
    if events.any(event => event is :win(win) and reached.has(win.state)) { return moves }
    reached = events.filter_map(event => match event {
      :move(move) if reached.has(move.before) => some(Text(move.after))
      else => none
    })
  }

  none
}

fn expect_reports_of(events: [Event], boss: TestClient, revision: Str) {
  moves = boss.get("{revision}/moves")
  var listed = 0
  for i in 0..moves.int_at("items.size") {
    (before, after) = (moves.text_at("items.{i}.before"), moves.text_at("items.{i}.after"))
    times = events.count(event => event == :move(Move { before, after }))
    expect times > 0 and moves.int_at("items.{i}.times") == times
    listed += times
  }

  expect listed == events.count(event => event is :move(_))

  for state in ["s", "a", "b", "c"] {
    (solution, fewest) =
      (boss.get("{revision}/solution?state={state}"), fewest_moves(events, state))
    expect solution.json_at("distance") == json.encode(fewest)
    expect solution.text_at("status") == if fewest is none { "unproven" } else { "solvable" }
  }

  fewest = fewest_moves(events, "s")
  expect boss.get(revision).json_at("shortest_moves") == json.encode(fewest)
  expect rows(boss.get("{revision}/shortcuts"), "moves").first()?.to_int() == fewest
}

test "reports agree with a plain list of the accepted events" (steps: Steps) with scenarios {
  set_time_limit(5m)
  with_level(() => {
    (boss, ann) = (log_in("boss"), new_member("ann", "tester"))
    var slots =
      ["r1", "r1", "r2"].map(revision => ModelAttempt { id: begin(ann, revision), revision })
    for step in steps {
      match step {
        :send(slot, first, second) => send_more(ann, edit slots[slot], [first, second], 1)
        :send_twice(slot, word) => send_more(ann, edit slots[slot], [word], 2)
        :discard(slot) => {
          expect boss.delete("/attempts/{slots[slot].id}").status() == 204
          revision = slots[slot].revision
          slots[slot] = ModelAttempt { id: begin(ann, revision), revision }
        }
        :crash => {
          kill()
          start([])
        }
      }
    }

    expect_reports_of(events_of(slots[0].script) + events_of(slots[1].script), boss, r1)
    expect_reports_of(events_of(slots[2].script), boss, r2)

    wait(30m)
    gave_up = slots[..2].count(attempt => not attempt.script.contains("win"))
    expect boss.get(r1).int_at("gave_up") == gave_up
    expect rows(boss.get(reasons_path), "gave_up")
        .sum(count => count.to_int() else panic("a count"))
      == gave_up
  })
}
