// Narrowing the reports and the list of attempts by `?player=`.
import server/scenarios { anonymous, Reply, TestClient }
import ../play { Outcome }
import ../scripts { generated_script }
import ./helpers {
  Actions, counted_lists, counts_in, four_moves, id_of, log_in, make_attempt, r1, r2, reason_rows,
  reasons_path, rows, summary_counts, turn_fields, usual_win, with_team,
}

// Has Ann make two attempts at r1 and Bob three, and returns their ids.
fn play_ann_and_bob(ann: TestClient, bob: TestClient) -> (List<Text>, List<Text>) {
  anns = ["a pit hole restart quit", usual_win].map(script => make_attempt(ann, script))
  (anns, ["a pit quit", "p q quit", usual_win].map(script => make_attempt(bob, script)))
}

test "a summary counts one player's attempts" with scenarios {
  with_team((dee, ann, bob, _) => {
    _ = play_ann_and_bob(ann, bob)
    expect counts_in(dee.get("{r1}?player={id_of(dee, "ann")}")) == [2, 1, 1, 0, 0, 1, 0]
    expect counts_in(dee.get("{r1}?player={id_of(dee, "bob")}")) == [3, 1, 2, 0, 0, 1, 0]
    expect counts_in(dee.get(r1)) == [5, 2, 3, 0, 0, 2, 0]
  })
}

test "one player's graph has only where they went" with scenarios {
  with_team((dee, ann, bob, _) => {
    _ = play_ann_and_bob(ann, bob)
    for_ann = "?player={id_of(dee, "ann")}"
    expect rows(dee.get("{r1}/moves{for_ann}"), "before after attempts times")
      == ["s a 2 2", "a pit 1 1", "pit hole 1 1", "a b 1 1", "b w 1 1"]
    expect rows(dee.get("{r1}/states{for_ann}"), "state attempts visits")
      == ["s 2 3", "a 2 2", "pit 1 1", "hole 1 1", "b 1 1", "w 1 1"]
    expect rows(dee.get("{r1}/give-ups{for_ann}"), "state gave_up") == ["s 1"]
  })
}

test "one player's wrong turns and traps have only their wanders" with scenarios {
  with_team((dee, ann, bob, _) => {
    _ = play_ann_and_bob(ann, bob)
    (for_ann, for_bob) = ("?player={id_of(dee, "ann")}", "?player={id_of(dee, "bob")}")
    expect rows(dee.get("{r1}/wrong-turns{for_ann}"), turn_fields) == ["a pit 1 1 1 1 0"]
    expect rows(dee.get("{r1}/traps{for_ann}"), turn_fields) == ["a pit 1 1 1 1 0"]
    expect rows(dee.get("{r1}/wrong-turns{for_bob}"), turn_fields)
      == ["a pit 1 1 0 0 1", "s p 1 1 1 1 1"]
    expect rows(dee.get("{r1}/traps{for_bob}"), turn_fields) == ["s p 1 1 1 1 1"]
  })
}

test "one player's reasons have only their examples, in pages" with scenarios {
  with_team((dee, ann, bob, _) => {
    (anns, bobs) = play_ann_and_bob(ann, bob)
    (for_ann, for_bob) = ("?player={id_of(dee, "ann")}", "?player={id_of(dee, "bob")}")
    expect reason_rows(dee, for_ann) == ["strayed a pit null 1 1 1 0 {anns[0]}@1"]

    first = "strayed s p null 1 1 1 0 {bobs[1]}@0"
    second = "strayed a pit null 1 1 1 0 {bobs[0]}@1"
    expect reason_rows(dee, for_bob) == [first, second]
    expect reason_rows(dee, "{for_bob}&limit=1") == [first]
    expect dee.get("{reasons_path}{for_bob}&limit=1").json_at("next") == `"1"`
    expect reason_rows(dee, "{for_bob}&from=1") == [second]
  })
}

test "a removed member's reports and attempts stay the same" with scenarios {
  with_team((dee, ann, bob, _) => {
    _ = play_ann_and_bob(ann, bob)
    id = id_of(dee, "bob")
    paths = [r1, "/attempts"] + counted_lists.map(list => "{r1}/{list}")
    queries = ["?player={id}", "?player={id}&limit=1", "?player={id}&level=one"]
    urls = paths.flat_map(path => queries.map(query => path + query))
    before = urls.map(url => dee.get(url).body)
    expect dee.delete("/members/{id}").status() == 204
    expect urls.map(url => dee.get(url).body) == before
  })
}

test "a report refuses an empty player, and whatever it refuses without one" with scenarios {
  with_team((dee, ann, bob, _) => {
    _ = play_ann_and_bob(ann, bob)
    for_ann = "?player={id_of(dee, "ann")}"
    for report in [""] + counted_lists.map(list => "/{list}") {
      expect dee.get("{r1}{report}?player=").status() == 400
      expect dee.get("/levels/twelve/revisions/r3{report}{for_ann}").status() == 404
      expect ann.get("{r1}{report}{for_ann}").status() == 403
      expect anonymous().get("{r1}{report}{for_ann}").status() == 401
    }
  })
}

test "someone with no attempts at a revision has empty reports" with scenarios {
  with_team((dee, ann, _, cat) => {
    _ = make_attempt(ann, "p quit")
    _ = make_attempt(cat, "q")
    _ = make_attempt(dee, usual_win, "r2")
    expect counts_in(dee.get("{r1}?player={id_of(dee, "ann")}")) == [1, 0, 1, 0, 0, 1, 1]
    expect counts_in(dee.get("{r1}?player={id_of(dee, "cat")}")) == [1, 0, 0, 1, 0, 1, 0]
    expect counts_in(dee.get("{r2}?player={id_of(dee, "dee")}")) == [1, 1, 0, 0, 0, 1, 0]
    for id in [id_of(dee, "dee"), "nobody"] {
      expect counts_in(dee.get("{r1}?player={id}")) == [0, 0, 0, 0, 0, 0, 0]
      for list in counted_lists {
        expect dee.get("{r1}/{list}?player={id}").body == `{"items":[],"next":null}`
      }
    }
  })
}

test "a player who never won is judged by everyone's map" with scenarios {
  with_team((dee, ann, _, _) => {
    _ = make_attempt(dee, "a x y x a b w win")
    anns = make_attempt(ann, "a x y quit")
    for_ann = "?player={id_of(dee, "ann")}"
    expect dee.get("{r1}{for_ann}").body
      == `{"start":"s","intended_moves":4,"status":"solvable","shortest_moves":3,`
        + `"attempts":1,"won":0,"gave_up":1,"playing":0,"cut_off":0,"players":1,"players_lost":1}`
    expect rows(dee.get("{r1}/states{for_ann}"), "state status distance")
      == ["s solvable 3", "a solvable 2", "x solvable 3", "y solvable 4"]
    expect rows(dee.get("{r1}/traps{for_ann}"), "before after after_status longest_wander")
      == ["a x solvable 1"]
    expect reason_rows(dee, for_ann) == ["wandering a x 3 1 1 1 1 {anns}@1"]
  })
}

test "the solution and the shortcuts ignore a player, even an empty one" with scenarios {
  with_team((dee, ann, bob, _) => {
    _ = make_attempt(ann, "p quit")
    _ = make_attempt(bob, usual_win)
    for path in ["{r1}/solution", "{r1}/shortcuts"] {
      for id in [id_of(dee, "ann"), "nobody", ""] {
        expect dee.get("{path}?player={id}").body == dee.get(path).body
      }
    }
  })
}

test "one player's attempts are listed newest first, by level and revision, in pages"
    with scenarios {
  with_team((dee, ann, bob, _) => {
    (_, bobs) = play_ann_and_bob(ann, bob)
    for_bob = "/attempts?player={id_of(dee, "bob")}"
    expect rows(dee.get(for_bob), "id") == bobs.reversed()
    expect dee.put("/levels/one/revisions/r1", four_moves).status() == 201
    for path in ["{for_bob}&level=one", "/attempts?player=nobody"] {
      expect dee.get(path).body == `{"items":[],"next":null}`
    }

    for player in [bob, ann] { _ = make_attempt(player, "quit", "r2") }
    expect rows(dee.get("{for_bob}&revision=r2"), "player") == [id_of(dee, "bob")]
    paged = "{for_bob}&level=twelve&revision=r1&limit=2"
    first = dee.get(paged)
    second = dee.get("{paged}&from={first.text_at("next")}")
    expect rows(first, "id") == [bobs[2], bobs[1]] and rows(second, "id") == [bobs[0]]
    expect second.json_at("next") == "null"
  })
}

test "a tester may ask for their own attempts, and gets none for anyone else" with scenarios {
  with_team((dee, ann, bob, _) => {
    (anns, _) = play_ann_and_bob(ann, bob)
    expect rows(ann.get("/attempts?player={id_of(dee, "ann")}"), "id") == anns.reversed()
    for id in [id_of(dee, "bob"), "nobody"] {
      expect ann.get("/attempts?player={id}&limit=1").body == `{"items":[],"next":null}`
    }
  })
}

// Three people's attempts, each of which says whose it is.
type Seat = Int where 0 <= it <= 2
type Playtest = List<(Seat, Actions, Outcome)> where it.size <= 8

// Plays those at r1, after a first win by the admin. Gives the scenario a designer, the three
// people, and the ids of all four players.
fn with_playtest(playtest: Playtest, scenario: fn(TestClient, [TestClient], [Text])) {
  with_team((dee, ann, bob, _) => {
    _ = make_attempt(log_in("boss"), "1 2 3 4 win")
    people = [ann, bob, dee]
    for (seat, actions, outcome) in playtest {
      _ = make_attempt(people[seat], generated_script(actions, outcome))
    }

    scenario(dee, people, ["ann", "bob", "dee", "boss"].map(name => id_of(dee, name)))
  })
}

// Adds up one count over several pages, for each row that `key_fields` tell apart.
fn totals(pages: [Reply], key_fields: Str, count: Str) -> Map<Text, Int> {
  var sums = Map<Text, Int>()
  for page in pages {
    for i, key in rows(page, key_fields) {
      sums.get_or_insert(key, 0) += page.int_at("items.{i}.{count}")
    }
  }

  sums
}

test "the players' reports add up to the whole revision's" (playtest: Playtest) with scenarios {
  set_time_limit(5m)
  with_playtest(playtest, (dee, _, ids) => {
    (whole, parts) = (dee.get(r1), ids.map(id => dee.get("{r1}?player={id}")))
    for count in summary_counts.words() {
      expect parts.sum(part => part.int_at(count)) == whole.int_at(count)
    }

    // The other lists and counts leave out someone who went there, but didn't give up or wander.
    for (list, key_fields, counts) in [
      ("states", "state status distance", "attempts visits undos restarts wins gave_up"),
      ("moves", "before after", "attempts times"),
      ("wrong-turns", "before after after_status", "attempts times gave_up"),
      ("give-ups", "state status distance", "gave_up"),
      ("reasons", "kind before state distance", "gave_up players players_lost"),
    ] {
      (everyones, pages) =
        (dee.get("{r1}/{list}"), ids.map(id => dee.get("{r1}/{list}?player={id}")))
      for count in counts.words() {
        expect totals(pages, key_fields, count) == totals([everyones], key_fields, count)
      }
    }
  })
}

test "Bob can play every attempt again, and nothing changes for Ann" (playtest: Playtest)
    with scenarios {
  set_time_limit(5m)
  with_playtest(playtest, (dee, people, ids) => {
    paths = [r1, "/attempts"] + counted_lists.map(list => "{r1}/{list}")
    before = paths.map(path => dee.get("{path}?player={ids[0]}").body)

    // Ann's own scripts are among them, so that he has a part in each of her rows.
    for (_, actions, outcome) in playtest {
      _ = make_attempt(people[1], generated_script(actions, outcome))
    }

    expect paths.map(path => dee.get("{path}?player={ids[0]}").body) == before
    expect dee.get("{r1}?player={ids[0]}").int_at("attempts") == playtest.count(it => it.0 == 0)
  })
}
