// Beginning, listing and discarding attempts, and who may see them.
import server/scenarios { kill, start, wait }
import ./helpers {
  begin, counts_in, log_in, make_attempt, new_member, r1, r2, send, usual_win, with_level,
  with_team,
}

test "an attempt begins at the start of a declared revision, which then can't move" with scenarios {
  with_level(() => {
    (boss, ann) = (log_in("boss"), new_member("ann", "tester"))
    expect ann.post("/attempts", `{"level":"twelve","revision":"r3"}`).status() == 404
    expect ann.get("/attempts/{begin(ann)}").text_at("state") == "s"

    expect boss.put(r1, `{"start":"t","intended_moves":4}`).status() == 409
    expect boss.put(r2, `{"start":"t","intended_moves":4}`).status() == 200
  })
}

test "an idempotency key begins one attempt for each player, even across a kill" with scenarios {
  with_team((dee, ann, bob, _) => {
    retrier = ann.with_header("idempotency-key", "sitting-1")
    attempt = begin(retrier)
    kill()
    start([])
    expect begin(retrier) == attempt
    expect begin(bob.with_header("idempotency-key", "sitting-1")) != attempt
    expect counts_in(dee.get(r1), "attempts players") == [2, 2]
  })
}

test "a silent player has given up, until they come back" with scenarios {
  with_level(() => {
    ann = new_member("ann", "tester")
    attempt = begin(ann)
    wait(31m)
    expect ann.get("/attempts/{attempt}").text_at("outcome") == "gave_up"
    expect send(ann, attempt, 0, "a").text_at("outcome") == "playing"
  })
}

test "a tester sees only their own attempts, and a designer sees everyone's" with scenarios {
  with_level(() => {
    (ann, bo) = (new_member("ann", "tester"), new_member("bo", "tester"))
    dee = new_member("dee", "designer")
    (anns, bos) = (begin(ann), begin(bo, "r2"))
    expect bo.get("/attempts/{anns}").status() == 404
      and dee.get("/attempts/{anns}").status() == 200
    expect bo.get("/attempts").json_at("items") == "[{bo.get("/attempts/{bos}").body}]"
    expect dee.get("/attempts").int_at("items.size") == 2
    expect dee.get("/attempts?level=twelve&revision=r1").json_at("items")
      == "[{ann.get("/attempts/{anns}").body}]"
    expect dee.get("/attempts?level=one").int_at("items.size") == 0
  })
}

test "nobody adds to another's attempt, and no other tester reads its events" with scenarios {
  with_level(() => {
    (boss, bo) = (log_in("boss"), new_member("bo", "tester"))
    attempt = begin(new_member("ann", "tester"))
    expect send(bo, attempt, 0, "a").status() == 404 and send(boss, attempt, 0, "a").status() == 403
    expect bo.get("/attempts/{attempt}/events").status() == 404
      and boss.get("/attempts/{attempt}/events").status() == 200
  })
}

test "the list of attempts refuses an empty player, though not an empty level" with scenarios {
  with_team((dee, ann, _, _) => {
    _ = make_attempt(ann, usual_win)
    for viewer in [dee, ann] {
      expect viewer.get("/attempts?player=").status() == 400
      expect viewer.get("/attempts?level=&revision=").int_at("items.size") == 1
    }
  })
}

test "a discarded attempt leaves the map, and a removed tester's attempts stay" with scenarios {
  with_level(() => {
    (boss, ann) = (log_in("boss"), new_member("ann", "tester"))
    _ = make_attempt(ann, "a b c d win")
    cheat = begin(ann)
    player = send(ann, cheat, 0, "a d win").text_at("player")
    expect boss.get(r1).int_at("shortest_moves") == 2

    expect ann.delete("/attempts/{cheat}").status() == 403
      and boss.delete("/attempts/{cheat}").status() == 204
    expect ann.get("/attempts/{cheat}").status() == 404
      and boss.delete("/attempts/{cheat}").status() == 404
    expect boss.delete("/members/{player}").status() == 204
    expect boss.get(r1).int_at("shortest_moves") == 4
  })
}
