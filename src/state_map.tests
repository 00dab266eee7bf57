import ./scripts { plays_of }

test "a solution joins the moves of several attempts" {
  map = StateMap(plays_of(["a b c d win", "c quit"]))
  expect map.solution("s") == ["s", "c", "d"]
  expect map.distance("s") == 2 and map.distance("a") == 3 and map.distance("d") == 0
}

test "neither an undo nor a restart is a way out" {
  map = StateMap(plays_of(["pit {each("undo:s", "restart")} a win"]))
  expect map.status("pit") == :unproven and map.solution("pit") is none
  expect map.solution("s") == ["s", "a"]
}

test "a move counts even if someone else went the same way by an undo" {
  map = StateMap(plays_of(["pit undo:s a win", "pit s"]))
  expect map.solution("pit") == ["pit", "s", "a"]
}

test "a win that was only reached by an undo solves nothing else" {
  map = StateMap(plays_of(["a undo:b win"]))
  expect map.status("s") == :unproven and map.status("a") == :unproven and map.distance("b") == 0
}

expect StateMap([]).status("s") == :unproven
