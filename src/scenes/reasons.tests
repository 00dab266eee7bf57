// Why people gave up.
import server/scenarios { anonymous, wait }
import ./helpers {
  counts_in, make_attempt, r1, reason_rows, reasons_path, rows, send, usual_win, with_team,
}

test "a give-up is blamed on the move that strayed, by the map as it is now" with scenarios {
  with_team((dee, ann, bob, _) => {
    _ = make_attempt(dee, usual_win)
    (anns, bobs) = (make_attempt(ann, "a pit hole restart quit"), make_attempt(bob, "a pit quit"))
    expect dee.get(reasons_path).body
      == `{"items":[{"kind":"strayed","before":"a","state":"pit","distance":null,"attempts":2,`
        + `"gave_up":2,"players":2,"players_lost":2,"examples":[`
        + `{"attempt":"`
        + bobs
        + `","event":1},{"attempt":"`
        + anns
        + `","event":1}]}],"next":null}`
    expect counts_in(dee.get(r1), "players players_lost") == [3, 2]
    expect rows(dee.get("{r1}/give-ups"), "state gave_up") == ["s 1", "pit 1"]

    _ = make_attempt(ann, usual_win)
    one_row = "strayed a pit null 2 2 2 1 {bobs}@1 {anns}@1"
    expect reason_rows(dee) == [one_row]
      and counts_in(dee.get(r1), "players players_lost") == [3, 1]

    way_out = make_attempt(dee, "a pit b w win")
    expect reason_rows(dee)
      == ["wandering a pit 2 3 1 1 1 {bobs}@1", "strayed pit hole null 1 1 1 0 {anns}@2"]
    expect dee.delete("/attempts/{way_out}").status() == 204
    expect reason_rows(dee) == [one_row]

    summary = dee.get(r1).body
    expect dee.delete("/members/{dee.get("/attempts/{bobs}").text_at("player")}").status() == 204
    expect reason_rows(dee) == [one_row] and dee.get(r1).body == summary
  })
}

test "someone who could still win was wandering, or else on course" with scenarios {
  with_team((dee, ann, bob, cat) => {
    _ = make_attempt(dee, "a x y x a b w win")
    (anns, bobs) = (make_attempt(ann, "a x y quit"), make_attempt(bob, "a x y x quit"))
    cats = make_attempt(cat, "a x a b undo:a restart s quit")
    expect reason_rows(dee)
      == ["wandering a x 3 4 2 2 2 {bobs}@1 {anns}@1", "on_course null b 1 2 1 1 1 {cats}@3"]
  })
}

test "no move is blamed on a revision that nobody has won" with scenarios {
  with_team((dee, ann, bob, cat) => {
    (anns, bobs) = (make_attempt(ann, "p q restart quit"), make_attempt(bob, "quit"))
    cats = make_attempt(cat, "s restart quit")
    expect reason_rows(dee) == [
      "never_moved null s null 3 2 2 2 {cats}@null {bobs}@null",
      "no_known_way null q null 1 1 1 1 {anns}@1",
    ]
  })
}

test "only the last try is judged, and an undo is never blamed" with scenarios {
  with_team((dee, ann, bob, cat) => {
    _ = make_attempt(dee, usual_win)
    (anns, bobs) =
      (make_attempt(ann, "a pit undo:a pit quit"), make_attempt(bob, "a pit restart a quit"))
    cats = make_attempt(cat, "a undo:z y quit")
    expect reason_rows(dee) == [
      "no_known_way null y null 1 1 1 1 {cats}@2",
      "on_course null a 2 4 1 1 1 {bobs}@3",
      "strayed a pit null 2 1 1 1 {anns}@3",
    ]
  })
}

test "reasons are ranked by people and not attempts, in pages, for designers only" with scenarios {
  with_team((dee, ann, bob, cat) => {
    _ = make_attempt(dee, usual_win)
    anns = List.filled_by(4, _ => make_attempt(ann, "p quit"))
    (bobs, cats) = (make_attempt(bob, "a pit quit"), make_attempt(cat, "a pit quit"))
    first = "strayed a pit null 2 2 2 2 {cats}@1 {bobs}@1"
    second = "strayed s p null 4 4 1 1 {anns[3]}@0 {anns[2]}@0 {anns[1]}@0"
    expect reason_rows(dee) == [first, second]

    expect reason_rows(dee, "?limit=1") == [first] and reason_rows(dee, "?from=1") == [second]
    expect dee.get("{reasons_path}?limit=1").json_at("next") == `"1"`
    expect ann.get(reasons_path).status() == 403 and anonymous().get(reasons_path).status() == 401
    expect dee.get("/levels/twelve/revisions/r3/reasons").status() == 404
  })
}

test "a silent player has a reason, until they come back" with scenarios {
  with_team((dee, ann, _, _) => {
    _ = make_attempt(dee, usual_win)
    anns = make_attempt(ann, "a pit")
    expect dee.get(reasons_path).body == `{"items":[],"next":null}`
    expect counts_in(dee.get(r1), "players players_lost") == [2, 0]

    wait(31m)
    expect reason_rows(dee) == ["strayed a pit null 1 1 1 1 {anns}@1"]
    expect counts_in(dee.get(r1), "players players_lost") == [2, 1]

    expect send(ann, anns, 2, "undo:a", from: "pit").status() == 200
    expect reason_rows(dee).is_empty() and counts_in(dee.get(r1), "players players_lost") == [2, 0]
  })
}

test "examples go by when their attempts began, and count events across batches" with scenarios {
  with_team((dee, ann, bob, _) => {
    _ = make_attempt(dee, usual_win)
    (anns, bobs) = (make_attempt(ann, "a restart"), make_attempt(bob, "pit quit"))
    wait(1m)
    expect send(ann, anns, 2, "s pit quit").status() == 200
    expect reason_rows(dee) == ["strayed s pit null 2 2 2 2 {bobs}@0 {anns}@3"]
  })
}
