// The scenes that find every route by themselves, and so cover those that are added later. Those on
// one subject are in scenes/.
import server/access_test { Customer }
import server/request_search
import server/scenarios { anonymous }
import server/two_worlds
import ./scenes/helpers { begin, id_of, log_in, new_member, send, send_events, with_level }
import ./scripts { events_of }

// Creates one tester. The tests below find each route by themselves. If one of them can't make
// a request work, send that route one here.
fn set_up_tester(name: Str) -> Customer {
  (tester, spare, boss) = (new_member(name, "tester"), log_in(name), log_in("boss"))
  for script in ["{name}-pit undo:s restart quit", "{name}-goal win", "{name}-state restart"] {
    attempt = begin(tester)
    for offset, event in events_of(script) {
      expect send_events(tester, attempt, offset, [event]).status() == 200
    }
  }

  Customer {
    people: [tester],
    leavers: [(spare, spare.new_request("POST", "/logout", ""))],
    staff: [boss],
    staff_only: ["/levels/*", "/members/*", "DELETE /attempts/:id"],
  }
}

test "each route keeps testers apart" with scenarios {
  set_time_limit(5m)
  access_test.run(with_level, set_up_tester)
}

test "no sequence of requests breaks a rule" (seed: request_search.Seed) with scenarios {
  set_time_limit(5m)
  request_search.run(with_level, seed, set_up_tester)
}

test "no other tester can tell that Ann has played" with scenarios {
  set_time_limit(5m)
  two_worlds.run(with_level, worlds => {
    (ann, bo) = (set_up_tester("ann").people[0], set_up_tester("bo").people[0])
    _ = worlds.secretly(
      owner: ann,
      outsiders: [bo, anonymous()],
      () => ann.post("/attempts", `{"level":"twelve","revision":"r1"}`),
    )
    worlds.also_get(["/attempts?player={id_of(log_in("boss"), "ann")}&limit=3"])
  })
}

test "no other tester can tell that Ann has sent events" with scenarios {
  set_time_limit(5m)
  two_worlds.run(with_level, worlds => {
    (ann, bo) = (new_member("ann", "tester"), new_member("bo", "tester"))
    (anns, bos) = (begin(ann), begin(bo))
    script = "pit undo:s pit restart door win"
    _ = worlds.secretly(owner: ann, outsiders: [bo, anonymous()], () => send(ann, anns, 0, script))

    // An offset and its events have to agree, so Bo guesses at Ann's here, and then plays them too.
    for offset in [0, 6] { _ = send(bo, anns, offset, script) }
    expect send(bo, bos, 0, script).status() == 200
    expect send(bo, begin(bo), 0, "door").status() == 200
    worlds.also_get(["/attempts?level=twelve&revision=r1", "/attempts?limit=1"])
  })
}
