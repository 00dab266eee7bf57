// Attempts whose events there's no room for, first under a quota and then on a full disk.
import tasks
import server/scenarios { kill, start, TestClient, wait }
import ../play { Outcome }
import ../scripts { ending_of }
import ./helpers {
  begin, counts_in, log_in, make_attempt, new_member, r1, reason_rows, rows, send, usual_win,
  with_level, with_team,
}

// Checks each place that shows or counts the outcomes of r1's attempts, which are all `player`'s.
// `outcomes` has the newest first.
fn expect_outcomes(player: TestClient, boss: TestClient, outcomes: [Outcome]) {
  names = outcomes.map(outcome => Text(outcome.name))
  for viewer in [player, boss] {
    listed = viewer.get("/attempts")
    expect rows(listed, "outcome") == names
    expect rows(listed, "id").map(id => viewer.get("/attempts/{id}").text_at("outcome")) == names
  }

  id = player.get("/attempts").text_at("items.0.player")
  for summary in [boss.get(r1), boss.get("{r1}?player={id}")] {
    expect summary.int_at("attempts") == outcomes.size
    for counted in Outcome.all {
      expect summary.int_at(counted.name) == outcomes.count(outcome => outcome == counted)
    }
  }
}

test "an attempt is cut off from a quota's refusal until new events are accepted" with scenarios {
  with_level(() => {
    (boss, ann) = (log_in("boss"), new_member("ann", "tester"))
    _ = make_attempt(ann, "restart ".repeat(49_997) + "quit")
    attempt = begin(ann)
    expect send(ann, attempt, 0, "a w win").text_at("error") == "player_full"
    expect_outcomes(ann, boss, [:cut_off, :gave_up])
    wait(31m)
    expect_outcomes(ann, boss, [:cut_off, :gave_up])
    kill()
    start([])
    expect_outcomes(ann, boss, [:cut_off, :gave_up])

    expect send(ann, attempt, 0, "a").text_at("outcome") == "playing"
    expect send(ann, attempt, 1, "w win", from: "a").text_at("error") == "player_full"
    expect send(ann, attempt, 0, "a").text_at("outcome") == "cut_off"
    expect send(ann, attempt, 1, "y", from: "x").text_at("error") == "wrong_state"
    expect_outcomes(ann, boss, [:cut_off, :gave_up])
    expect boss.get("{r1}/moves").json_at("items")
      == `[{"before":"s","after":"a","attempts":1,"times":1}]`
    expect rows(boss.get("{r1}/give-ups"), "state gave_up") == ["s 1"]

    expect send(ann, attempt, 1, "quit").text_at("outcome") == "gave_up"
    expect send(ann, attempt, 2, "quit").text_at("error") == "already_over"
    expect_outcomes(ann, boss, [:gave_up, :gave_up])
  })
}

test "a winner whose events there was no room for hasn't given up, even after a kill"
    with scenarios {
  with_level(() => {
    (boss, ann) = (log_in("boss"), new_member("ann", "tester"))
    _ = make_attempt(ann, "restart ".repeat(49_998) + "a win")
    expect send(ann, begin(ann), 0, "a win").text_at("error") == "player_full"

    kill()
    start([])
    wait(30m)
    expect boss.get("{r1}/give-ups").json_at("items") == "[]"
  })
}

test "a win stands though there's no room for the quit after it" with scenarios {
  with_team((dee, ann, _, _) => {
    attempt = make_attempt(ann, "restart ".repeat(49_998) + "w win")
    expect send(ann, attempt, 50_000, "quit").text_at("error") == "player_full"
    expect_outcomes(ann, dee, [:won])
  })
}

test "a win that's refused along with its quit is accepted without it" with scenarios {
  with_team((_, ann, _, _) => {
    attempt = make_attempt(ann, "restart ".repeat(49_998))
    refusal = send(ann, attempt, 49_998, "w win quit")
    expect refusal.status() == 409 and refusal.text_at("error") == "player_full"
    shown = ann.get("/attempts/{attempt}")
    expect shown.text_at("outcome") == "cut_off" and shown.int_at("event_count") == 49_998

    reply = send(ann, attempt, 49_998, "w win")
    expect reply.status() == 200
    expect reply.text_at("outcome") == "won" and reply.int_at("event_count") == 50_000
  })
}

test "an attempt that was cut off has no reason" with scenarios {
  with_team((dee, ann, _, _) => {
    _ = make_attempt(dee, usual_win)
    (first, second) =
      (make_attempt(ann, "restart ".repeat(49_997) + "quit"), make_attempt(ann, "a pit"))
    refusal = send(ann, second, 2, "quit")
    expect refusal.status() == 409 and refusal.text_at("error") == "player_full"

    only_row = "never_moved null s 3 3 1 1 1 {first}@null"
    expect reason_rows(dee) == [only_row]
    wait(31m)
    expect reason_rows(dee) == [only_row]
  })
}

test "a player whom a full revision cut off goes on once there's room" with scenarios {
  set_time_limit(5m)
  with_level(() => {
    boss = log_in("boss")
    for i in 0..10 {
      _ = make_attempt(new_member("tester{i}", "tester"), "restart ".repeat(49_999) + "win")
    }

    (last, attempt) = (boss.get("/attempts").text_at("items.0.id"), begin(boss))
    retrier = boss.with_header("idempotency-key", "first-batch")
    expect send(retrier, attempt, 0, "a").text_at("error") == "revision_full"
    wait(30m)
    expect boss.get("/attempts/{attempt}").text_at("outcome") == "cut_off"

    expect boss.delete("/attempts/{last}").status() == 204
    expect send(retrier, attempt, 0, "a").status() == 200
    wait(30m)
    expect boss.get("/attempts/{attempt}").text_at("outcome") == "gave_up"
  })
}

test "a batch that fits leaves nobody cut off, though it races with one that doesn't"
    with scenarios {
  set_time_limit(5m)
  with_level(() => {
    boss = log_in("boss")
    _ = make_attempt(boss, "restart ".repeat(49_999))
    attempt = begin(boss)
    statuses = simulate(
      only: [],
      () => tasks.map_index(2, i => send(boss, attempt, 0, ["a b", "a"][i]).status()),
    )
    expect statuses == [409, 200]
    wait(30m)
    expect boss.get("/attempts/{attempt}").text_at("outcome") == "gave_up"
  })
}

// One batch, which has some moves and may then end the attempt.
type Few = Int where 0 <= it <= 4
data Stretch { moves: Few, outcome: Outcome }
type Stretches = List<Stretch> where it.size <= 4

test "a player has given up only if their last batch was kept, and wasn't a win" (
  room: Few,
  stretches: Stretches,
) with scenarios {
  set_time_limit(5m)
  with_level(() => {
    (boss, ann) = (log_in("boss"), new_member("ann", "tester"))
    _ = make_attempt(ann, "restart ".repeat(49_996 - room) + "a win")
    attempt = begin(ann)
    expect send(ann, attempt, 0, "pit deep").status() == 200

    var kept = 0, outcome = Outcome.gave_up
    for stretch in stretches {
      script = "deep ".repeat(stretch.moves) + ending_of(stretch.outcome)
      size = script.words().count()
      if size == 0 { continue }

      reply = send(ann, attempt, 2 + kept, script, from: "deep")
      if kept + size > room {
        expect reply.text_at("error") == "player_full"
        expect_outcomes(ann, boss, [:cut_off, :won])
        outcome = :cut_off
        continue
      }

      expect reply.status() == 200
      kept += size
      outcome = if stretch.outcome is :won { :won } else { :gave_up }
      if stretch.outcome is :won | :gave_up { break }
      expect_outcomes(ann, boss, [:playing, :won])
    }

    // Neither a retry nor a batch that doesn't follow on says anything of where the player is.
    expect send(ann, attempt, 0, "pit deep").status() == 200
    expect send(ann, attempt, 0, "a b c d e").text_at("error") == "wrong_offset"

    wait(30m)
    gave_up = if outcome is :gave_up { 1 } else { 0 }
    expect_outcomes(ann, boss, [outcome, :won])
    expect ann.get("/attempts/{attempt}/events").int_at("events.size") == 2 + kept
    expect boss.get("{r1}/give-ups").int_at("items.size") == gave_up
    expect boss.get("{r1}/wrong-turns").int_at("items.0.gave_up") == gave_up
  })
}

// The store keeps the space that it has reserved, as it would on a real disk.
fn fill_disk() { scenarios.main_host().edit_disk(disk => disk.free_bytes = 0) }

fn free_disk() {
  scenarios.main_host().edit_disk(disk => disk.free_bytes = 1_000_000_000)
  wait(10s)  // for the store to notice
}

test "a winner whom a full disk refuses is cut off, and wins once there's room" with scenarios {
  with_team((dee, ann, _, _) => {
    _ = make_attempt(dee, usual_win)
    attempt = make_attempt(ann, "p")
    fill_disk()
    for _ in 0..31 * 6 {
      expect send(ann, attempt, 1, "b w win", from: "p").status() == 507
      expect ann.get("/attempts/{attempt}").text_at("outcome") == "cut_off"
      wait(10s)
    }

    expect counts_in(dee.get(r1)) == [2, 1, 0, 0, 1, 2, 0] and reason_rows(dee).is_empty()
    free_disk()
    expect send(ann, attempt, 1, "b w win", from: "p").text_at("outcome") == "won"
  })
}

test "if not even a cut-off can be saved, the reply is 507 and the next try notes it"
    with scenarios {
  with_team((_, ann, _, _) => {
    attempt = make_attempt(ann, "p")
    fill_disk()
    for (fault, outcome) in [(scenarios.DiskFault.full, "playing"), (:ok, "cut_off")] {
      scenarios.set_disk_fault(fault)  // This one refuses even the reserved space.
      wait(10s)
      expect send(ann, attempt, 1, "w win", from: "p").status() == 507
      expect ann.get("/attempts/{attempt}").text_at("outcome") == outcome
    }
  })
}

test "a full disk takes no win away" with scenarios {
  with_team((dee, ann, _, _) => {
    attempt = make_attempt(ann, "w win")
    fill_disk()
    expect send(ann, attempt, 2, "quit").status() == 507
    expect_outcomes(ann, dee, [:won])
  })
}

// What a player sends after moving to "p", and their outcome if it meets a full disk.
table Sent     | offset: Int | script: Str | from: Str | outcome: Outcome {
  move         | 1           | "q"         | "p"       | :cut_off
  win          | 1           | "w win"     | "p"       | :cut_off
  quit         | 1           | "quit"      | "p"       | :cut_off
  retry        | 0           | "p"         | "s"       | :gave_up
  wrong_offset | 2           | "q"         | "p"       | :gave_up
  wrong_state  | 1           | "q"         | "z"       | :gave_up
  already_over | 1           | "quit q"    | "p"       | :gave_up
}

type Crowd = List<Sent> where 1 <= it.size <= 4

test "a full disk cuts off just those whose batches were good, though they send at once" (
  crowd: Crowd,
) with scenarios {
  set_time_limit(5m)
  with_team((dee, ann, bob, cat) => {
    people = [ann, bob, cat, ann]
    attempts = List.filled_by(crowd.size, i => make_attempt(people[i], "p"))
    fill_disk()
    replies = tasks.map_index(crowd.size, i => {
      player = people[i].with_header("idempotency-key", "batch-{i}")
      send(player, attempts[i], crowd[i].offset, crowd[i].script, crowd[i].from)
    })

    free_disk()
    kill()
    start([])
    wait(30m)
    for i, sent in crowd {
      if sent.outcome is :cut_off { expect replies[i].status() == 507 }
      shown = dee.get("/attempts/{attempts[i]}")
      expect shown.text_at("outcome") == sent.outcome.name and shown.int_at("event_count") == 1
    }
  })
}
