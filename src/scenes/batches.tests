// Which batches of events are accepted, and that those are kept.
import json
import tasks
import server/scenarios { kill, start, wait }
import ../scripts { events_of, generated_script }
import ./helpers {
  Actions, begin, counted_lists, counts_in, log_in, make_attempt, new_member, r1, reason_rows, rows,
  send, send_events, with_level, with_team,
}

test "events are read back as they were sent, even after a kill" with scenarios {
  with_level(() => {
    ann = new_member("ann", "tester")
    attempt = begin(ann)
    first = `{"type":"move","before":"s","after":"a"},{"type":"undo","before":"a","after":"s"}`
    second =
      `{"type":"restart"},{"type":"move","before":"s","after":"b"},{"type":"win","state":"b"}`
    expect ann.post("/attempts/{attempt}/events", `{"offset":0,"events":[` + first + "]}").status()
      == 200
    expect ann.post("/attempts/{attempt}/events", `{"offset":2,"events":[` + second + "]}").status()
      == 200

    kill()
    start([])
    expect ann.get("/attempts/{attempt}/events").json_at("events") == "[{first},{second}]"
    shown = ann.get("/attempts/{attempt}")
    expect shown.text_at("outcome") == "won" and shown.int_at("event_count") == 5
  })
}

test "a batch that doesn't follow on is refused whole, and a retry changes nothing" with scenarios {
  with_level(() => {
    ann = new_member("ann", "tester")
    attempt = begin(ann)
    expect send(ann, attempt, 0, "").status() == 400
    expect send(ann, attempt, 1, "a").text_at("error") == "wrong_offset"
    expect send(ann, attempt, 0, "b", from: "a").text_at("error") == "wrong_state"
    expect send(ann, attempt, 0, "a win b").text_at("error") == "already_over"
    expect ann.get("/attempts/{attempt}/events").int_at("events.size") == 0

    for _ in 0..2 {
      expect send(ann, attempt, 0, "a undo:s").int_at("event_count") == 2
    }

    expect send(ann, attempt, 0, "b undo:s").text_at("error") == "wrong_offset"
    for _ in 0..2 {
      expect send(ann, attempt, 2, "quit").int_at("event_count") == 3
    }
  })
}

test "a state ID has at most 128 bytes, however few characters those are" with scenarios {
  with_team((_, ann, _, _) => {
    (attempt, longest) = (begin(ann), "é".repeat(64))

    // No Event can hold the longer ID, so this batch is written out.
    too_long = `{"offset":0,"events":[{"type":"move","before":"s","after":"a"},`
      + `{"type":"move","before":"a","after":"`
      + longest
      + `x"}]}`
    expect ann.post("/attempts/{attempt}/events", too_long).status() == 400
    expect ann.get("/attempts/{attempt}/events").json_at("events") == "[]"

    reply = send(ann, attempt, 0, "a {longest}")
    expect reply.status() == 200 and reply.int_at("event_count") == 2
  })
}

test "a batch of over 1 MiB leaves a give-up, until it's sent in parts" with scenarios {
  set_time_limit(5m)
  with_team((_, ann, _, _) => {
    attempt = make_attempt(ann, "c")
    states = List.filled_by(4_000, i => "{i}".pad_start(128, 'x'))
    events = events_of("{states.join(" ")} win", from: "c")
    refusal = send_events(ann, attempt, 1, events)
    expect refusal.status() == 413 and refusal.text_at("error") == "too_large"
    shown = ann.get("/attempts/{attempt}")
    expect shown.text_at("outcome") == "playing" and shown.int_at("event_count") == 1
    wait(31m)
    expect ann.get("/attempts/{attempt}").text_at("outcome") == "gave_up"

    first = send_events(ann, attempt, 1, events[..2_000])
    expect first.status() == 200 and first.text_at("outcome") == "playing"
    rest = send_events(ann, attempt, 2_001, events[2_000..])
    expect rest.status() == 200
    expect rest.text_at("outcome") == "won" and rest.int_at("event_count") == 4_002
  })
}

test "when two batches race for one offset, only one is kept" with scenarios {
  with_level(() => {
    ann = new_member("ann", "tester")
    attempt = begin(ann)
    statuses = simulate(
      only: [],
      () => tasks.map_index(2, i => send(ann, attempt, 0, "a{i} restart").status()),
    )
    expect statuses.has(200) and statuses.has(409)
    expect ann.get("/attempts/{attempt}/events").int_at("events.size") == 2
  })
}

test "whatever fails, accepted events are kept, and a retry doesn't count them twice"
    with scenarios {
  set_time_limit(5m)
  with_level(() => {
    players = [new_member("ann", "tester"), new_member("bo", "tester")]
    attempts = players.map(player => begin(player))
    replies = simulate(() => tasks.map_index(2, i => send(players[i], attempts[i], 0, "a undo:s")))

    for i, player in players {
      if replies[i].end is :status(200) {
        expect player.get("/attempts/{attempts[i]}/events").int_at("events.size") == 2
      }

      expect send(player, attempts[i], 0, "a undo:s").int_at("event_count") == 2
      expect player.get("/attempts/{attempts[i]}/events").int_at("events.size") == 2
    }
  })
}

test "one quit may follow a win, in the same batch or the next" with scenarios {
  with_team((dee, ann, bob, _) => {
    (anns, bobs) = (make_attempt(ann, "a"), make_attempt(bob, "a w win"))
    for _ in 0..2 {
      for reply in [send(ann, anns, 1, "w win quit", from: "a"), send(bob, bobs, 3, "quit")] {
        expect reply.status() == 200
        expect reply.text_at("outcome") == "won" and reply.int_at("event_count") == 4
      }
    }

    kill()
    start([])
    wait(31m)
    expect ann.get("/attempts/{anns}/events").json_at("events")
      == json.encode(events_of("a w win quit"))
    expect counts_in(dee.get(r1)) == [2, 2, 0, 0, 0, 2, 0]
    expect rows(dee.get("{r1}/states"), "state wins gave_up") == ["s 0 0", "a 0 0", "w 2 0"]
    expect dee.get("{r1}/give-ups").json_at("items") == "[]" and reason_rows(dee).is_empty()
    expect send(bob, bobs, 4, "quit").text_at("error") == "already_over"

    attempt = begin(ann)
    for script in ["w win restart", "quit quit", "w win quit quit"] {
      expect send(ann, attempt, 0, script).text_at("error") == "already_over"
    }

    expect ann.get("/attempts/{attempt}/events").json_at("events") == "[]"
  })
}

// The batches that a build sends after a win.
type LateWord = quit | restart | win | move
type LateBatch = List<LateWord> where 1 <= it.size <= 2
type Afterward = List<LateBatch> where it.size <= 3

test "whatever a winner's build sends next, and whether it fits, no report changes" (
  actions: Actions,
  afterward: Afterward,
  has_room: Bool,
) with scenarios {
  set_time_limit(5m)
  with_level(() => {
    (boss, ann) = (log_in("boss"), new_member("ann", "tester"))
    attempt = make_attempt(ann, generated_script(actions, :won))
    won_at = ann.get("/attempts/{attempt}").int_at("event_count")
    if not has_room { _ = make_attempt(ann, "restart ".repeat(50_000 - won_at)) }

    wait(30m)
    paths = [r1, "{r1}/shortcuts"] + counted_lists.map(list => "{r1}/{list}")
    before = paths.map(path => boss.get(path).body)
    var kept = won_at
    for script in afterward.map(words => words.map(word => word.name).join(" ")) + ["quit"] {
      reply = send(ann, attempt, kept, script)
      if script != "quit" or kept > won_at {
        expect reply.text_at("error") == "already_over"
      } else if has_room {
        kept += 1
        expect reply.int_at("event_count") == kept
      } else {
        expect reply.text_at("error") == "player_full"
      }
    }

    wait(30m)
    expect ann.get("/attempts/{attempt}").text_at("outcome") == "won"
    expect paths.map(path => boss.get(path).body) == before
  })
}
