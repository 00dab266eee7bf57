// Declaring and listing revisions.
import server/scenarios { anonymous, kill, start }
import ./helpers { four_moves, log_in, new_member, r1, r2, with_server }

test "a revision is declared, outlasts a kill, and can be corrected" with scenarios {
  with_server(() => {
    boss = log_in("boss")
    expect anonymous().put(r1, four_moves).status() == 401
    expect boss.put(r1, four_moves).status() == 201

    kill()
    start([])
    corrected = boss.put(r1, `{"start":"s","intended_moves":5}`)
    expect corrected.status() == 200
    expect corrected.body == `{"level":"twelve","revision":"r1","start":"s","intended_moves":5}`
  })
}

test "a revision needs a plain name, a start and a length" with scenarios {
  with_server(() => {
    boss = log_in("boss")
    expect boss.put("/levels/a%20b/revisions/r1", four_moves).status() == 404
    expect boss.put(r1, `{"start":"","intended_moves":4}`).status() == 400
    expect boss.put(r1, `{"start":"s","intended_moves":0}`).status() == 400
  })
}

test "revisions are listed in pages, for designers only" with scenarios {
  with_server(() => {
    (dee, ann) = (new_member("dee", "designer"), new_member("ann", "tester"))
    for path in [r1, r2] { expect dee.put(path, four_moves).status() == 201 }
    expect ann.put(r1, four_moves).status() == 403 and ann.get("/levels").status() == 403

    second = dee.get("/levels?from={dee.get("/levels?limit=1").text_at("next")}")
    expect second.text_at("items.0.revision") == "r2" and second.json_at("next") == "null"
  })
}
