// Wrong turns, the wanders after them, and traps.
import server/scenarios
import ./helpers {
  id_of, log_in, make_attempt, new_member, r1, reason_rows, reasons_path, rows, turn_fields,
  usual_win, with_level, with_team,
}

test "a designer sees the common wrong turns, and the traps" with scenarios {
  with_level(() => {
    (boss, ann) = (log_in("boss"), new_member("ann", "tester"))
    for script in ["slip undo:s a win", "slip undo:s pit p q quit"] {
      _ = make_attempt(ann, script)
    }

    expect rows(boss.get("{r1}/wrong-turns"), "after") == ["slip", "pit"]
    expect boss.get("{r1}/traps").json_at("items")
      == `[{"before":"s","after":"pit","after_status":"unproven","attempts":1,"times":1,`
        + `"mean_wander":2,"longest_wander":2,"gave_up":1}]`
  })
}

test "once a shortcut is found, a step of the intended solution can take the blame" with scenarios {
  with_team((dee, ann, bob, _) => {
    _ = make_attempt(dee, "a b c w win")
    _ = make_attempt(ann, "a quit")
    expect dee.get("{r1}/wrong-turns").json_at("items") == "[]"
    expect rows(dee.get(reasons_path), "kind before state distance") == ["on_course null a 3"]

    _ = make_attempt(bob, "w win")
    expect rows(dee.get("{r1}/wrong-turns"), turn_fields) == ["s a 2 2 0 0 1"]
    expect dee.get("{r1}/traps").json_at("items") == "[]"
    expect rows(dee.get(reasons_path), "kind before state") == ["wandering s a"]
  })
}

test "an undo that goes back past a wrong turn ends its wander" with scenarios {
  with_team((dee, ann, _, _) => {
    expect dee.put(r1, `{"start":"s","intended_moves":6}`).status() == 200
    for script in ["a b c d e w win", "a b c d e x w win"] { _ = make_attempt(dee, script) }
    anns = make_attempt(ann, "a b c d e x undo:s a b c d quit")
    for (query, made, reached) in [("", 2, 3), ("?player={id_of(dee, "ann")}", 1, 1)] {
      expect rows(dee.get("{r1}/wrong-turns{query}"), turn_fields) == ["e x {made} {made} 0 0 0"]
      expect dee.get("{r1}/traps{query}").json_at("items") == "[]"
      expect reason_rows(dee, query) == ["on_course null d 2 {reached} 1 1 1 {anns}@10"]
    }
  })
}

test "an undo that leaves a wrong turn on the line is part of its wander" with scenarios {
  with_team((dee, ann, bob, _) => {
    _ = make_attempt(dee, usual_win)
    (anns, bobs) =
      (make_attempt(ann, "p q undo:s p q r undo:q quit"), make_attempt(bob, "a pit undo:z y quit"))
    expect rows(dee.get("{r1}/wrong-turns"), turn_fields) == ["s p 1 2 2 3 1", "a pit 1 1 2 2 1"]
    expect reason_rows(dee)
      == ["strayed s p null 1 1 1 1 {anns}@3", "strayed a pit null 1 1 1 1 {bobs}@1"]
  })
}
