// The list of shortcuts, its pages, and its warning that some may be missing.
import server/scenarios { TestClient }
import ./helpers { log_in, make_attempt, new_member, r1, rows, with_level, with_team }

test "a designer sees a shortcut that no one tester played" with scenarios {
  with_level(() => {
    boss = log_in("boss")
    _ = make_attempt(new_member("ann", "tester"), "a b c d win")
    expect boss.get("{r1}/shortcuts").body == `{"items":[],"next":null,"may_be_incomplete":false}`

    bo = new_member("bo", "tester")
    for script in ["x c quit", "c quit"] { _ = make_attempt(bo, script) }
    expect boss.get("{r1}/shortcuts?limit=1").body
      == `{"items":[{"moves":2,"moves_saved":2,"path":["s","c","d"]}],`
        + `"next":"1","may_be_incomplete":false}`
    expect boss.get("{r1}/shortcuts?from=1").body
      == `{"items":[{"moves":3,"moves_saved":1,"path":["s","x","c","d"]}],`
        + `"next":null,"may_be_incomplete":false}`

    expect boss.put(r1, `{"start":"s","intended_moves":2}`).status() == 200
    expect boss.get("{r1}/shortcuts").int_at("items.size") == 0
  })
}

test "a shortcut that ties with a detour has its place in the pages" with scenarios {
  with_level(() => {
    boss = log_in("boss")
    expect boss.put(r1, `{"start":"s","intended_moves":5}`).status() == 200
    for script in ["b a w win", "a b c w win"] { _ = make_attempt(boss, script) }

    first = boss.get("{r1}/shortcuts?limit=3")
    expect rows(first, "moves") == ["2", "3", "3"] and first.json_at("next") == `"3"`
    expect boss.get("{r1}/shortcuts?limit=3&from=3").body
      == `{"items":[{"moves":4,"moves_saved":1,"path":["s","a","b","c","w"]}],`
        + `"next":null,"may_be_incomplete":false}`
  })
}

const ten_moves = `{"start":"s","intended_moves":10}`
const three_ways: List<Text> = ["[s,w]", "[s,b,c,d,w]", "[s,a,b,c,d,w]"]

test "a tester's own short win is a shortcut, though no move's shortest way takes it"
    with scenarios {
  scripts: List<Text> = ["b s w win", "a b c d w win"]
  in_order = each(scripts, scripts.reversed())
  with_team((dee, ann, bob, _) => {
    expect dee.put(r1, ten_moves).status() == 200
    _ = make_attempt(ann, in_order[0])
    _ = make_attempt(bob, in_order[1])

    (whole, first) = (dee.get("{r1}/shortcuts"), dee.get("{r1}/shortcuts?limit=2"))
    expect rows(whole, "path") == three_ways and rows(first, "path") == three_ways[..2]
    expect [whole, first].all(page => page.json_at("may_be_incomplete") == "false")
    expect dee.get("{r1}/shortcuts?limit=2&from={first.text_at("next")}").body
      == `{"items":[{"moves":5,"moves_saved":5,"path":["s","a","b","c","d","w"]}],`
        + `"next":null,"may_be_incomplete":false}`

    expect dee.put(r1, `{"start":"s","intended_moves":5}`).status() == 200
    expect rows(dee.get("{r1}/shortcuts"), "path") == three_ways[..2]
  })
}

test "a win is listed once, without its restarts, undos and loops" with scenarios {
  with_team((dee, ann, bob, _) => {
    expect dee.put(r1, ten_moves).status() == 200
    _ = make_attempt(ann, "b s w win")
    _ = make_attempt(bob, "p restart a q undo:a b c b c d w win")
    expect rows(dee.get("{r1}/shortcuts"), "path") == three_ways
    _ = make_attempt(dee, "a b c d w win")
    expect rows(dee.get("{r1}/shortcuts"), "path") == three_ways
  })
}

test "a win is no shortcut if only an undo ever made one of its steps" with scenarios {
  with_team((dee, ann, bob, _) => {
    expect dee.put(r1, ten_moves).status() == 200
    _ = make_attempt(ann, "b s w win")
    _ = make_attempt(bob, "a undo:z b c d w win")
    expect rows(dee.get("{r1}/shortcuts"), "path") == three_ways[..2]
    _ = make_attempt(ann, "a z quit")
    expect rows(dee.get("{r1}/shortcuts"), "path") == three_ways[..2] + ["[s,a,z,b,c,d,w]"]
  })
}

// Has r1 won in 1 move and in 900, where 1,000 are intended. Three testers also make every move in
// a square dead-end room.
fn play_beside_a_room(boss: TestClient, side: Size) {
  expect boss.put(r1, `{"start":"s","intended_moves":1000}`).status() == 200
  long_way = List.filled_by(899, i => "p{i + 1}").join(" ")
  for script in ["w win", "{long_way} w win", "0.0 s"] { _ = make_attempt(boss, script) }

  testers = ["ann", "bo", "cy"].map(name => new_member(name, "tester"))
  for line in 0..side {
    across = List.filled_by(side, i => "{line}.{i}")
    down = List.filled_by(side, i => "{i}.{line}")
    _ = make_attempt(testers[line % 3], "{there_and_back(across)} {there_and_back(down)}")
  }
}

// An undo gets the player to the first state without recording another way in.
fn there_and_back(states: [Text]) -> Text {
  "undo:{states.join(" ")} {states.reversed()[1..].join(" ")}"
}

test "a list of shortcuts that a huge room cut short says so, even past its end" with scenarios {
  set_time_limit(5m)
  with_level(() => {
    boss = log_in("boss")
    play_beside_a_room(boss, 160)

    // This makes a shortcut of 901 moves. Nobody won by it, so it's the one that's lost.
    _ = make_attempt(boss, "p0 p1")
    page = boss.get("{r1}/shortcuts")
    expect rows(page, "moves moves_saved path.1") == ["1 999 w", "900 100 p1"]
    expect page.json_at("next") == "null" and page.json_at("may_be_incomplete") == "true"
    expect boss.get("{r1}/shortcuts?from=5").body
      == `{"items":[],"next":null,"may_be_incomplete":true}`
  })
}

test "a small room cuts nothing short, and a page that's merely full gives no warning"
    with scenarios {
  with_level(() => {
    boss = log_in("boss")
    expect boss.get("{r1}/shortcuts").body == `{"items":[],"next":null,"may_be_incomplete":false}`
    expect boss.get("{r1}/traps").body == `{"items":[],"next":null}`

    play_beside_a_room(boss, 3)
    pages = ["", "?limit=1", "?from=5"].map(query => boss.get("{r1}/shortcuts{query}"))
    expect pages.map(page => rows(page, "moves").join(" ")) == ["1 900", "1", ""]
    expect pages.map(page => page.json_at("next")) == ["null", `"1"`, "null"]
    expect pages.all(page => page.json_at("may_be_incomplete") == "false")
  })
}
