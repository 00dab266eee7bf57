import ./scripts { plays_of }

test "someone is lost once however often they quit, and not if they ever won" {
  plays = plays_of(["quit", "a quit", "a"], "quitter")
    + plays_of(["a win", "quit"], "early winner")
    + plays_of(["quit", "a win"], "late winner")
    + plays_of(["a"], "newcomer")
  expect everyone(plays).size == 4 and lost(plays).keys() == ["quitter"]
}

test "someone who was only cut off isn't lost" {
  expect lost(plays_of(["a"]).map(play => Play { ..play, outcome: :cut_off })).is_empty()
}
