fn moves_of(pairs: [(Str, Str)]) -> Set<Move> {
  Set.of(pairs.map(((before, after)) => Move { before, after }))
}

test "the nearest goal is found, past loops, and only in the moves' direction" {
  moves = moves_of([
    ("s", "s"),
    ("s", "a"),
    ("a", "s"),
    ("a", "b"),
    ("b", "far"),
    ("a", "near"),
    ("near", "pit"),
  ])
  distances = Distances(moves, Set.of<StateId>(["far", "near"]))
  expect distances.get("s") == 2 and distances.route("s") == ["s", "a", "near"]
  expect distances.get("far") == 0 and distances.route("far") == ["far"]
  expect distances.get("pit") is none and distances.route("pit") is none
}

test "with no goal, nothing has a distance" {
  expect Distances(moves_of([("s", "a")]), Set()).get(each("s", "a")) is none
}
