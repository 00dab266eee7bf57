import ./scripts { plays_of }

test "a state counts its visits, and what was done there" {
  states = of_states(plays_of(["a undo:s a restart a quit", "a b win", "a", "quit"]), "s")
  expect states.keys() == ["s", "a", "b"]
  expect states.map((_, state) => (state.visits.times, state.visits.attempts))
    == [(6, 4), (5, 3), (1, 1)]
  expect states.map((_, state) => (state.undos, state.restarts, state.wins, state.gave_up))
    == [(0, 0, 0, 1), (1, 1, 0, 1), (0, 0, 1, 0)]
}

test "undos and restarts aren't counted as moves" {
  moves = of_moves(plays_of(["a undo:s a restart", "a"]))
  expect moves.keys() == [Move { before: "s", after: "a" }]
  expect moves.map((_, tally) => (tally.times, tally.attempts)) == [(3, 2)]
}
