import ./play { Outcome, Play, Win }
import ./scripts { Action, generated_plays, plays_of }

fn shortcuts_in(scripts: [Text], intended: Int, skip: Size = 0, count: Size = 100) -> List<Text> {
  find(StateMap(plays_of(scripts)), "s", intended, skip, count).map(path => path.join(" "))
}

test "a shortcut has fewer moves than intended, whatever was undone on the way" {
  expect shortcuts_in(["a b c win"], 3).is_empty()
  expect shortcuts_in(["x undo:s y restart a b c win"], 4) == ["s a b c"]
  expect shortcuts_in(["a undo:c win", "a b quit"], 4).is_empty()
  expect shortcuts_in(["win"], 1) == ["s"]
}

test "each different shortcut is listed once, shortest first" {
  scripts: List<Text> = ["a b c d goal win", "x y z other win", "p q goal", "d"]
  expect shortcuts_in(scripts, 5) == ["s d goal", "s p q goal", "s x y z other"]
  expect shortcuts_in(scripts, 5, skip: 1, count: 1) == ["s p q goal"]
  expect shortcuts_in(scripts, 5, skip: 3).is_empty()
}

test "a shortcut with a detour isn't another shortcut" {
  expect shortcuts_in(["s a x y a s a goal win"], 20) == ["s a goal"]
}

// The shortcuts of two winning attempts, played in each order. Those of equal length are sorted.
fn in_either_order(one: Str, other: Str, intended: Int) -> List<Text> {
  scripts: List<Text> = ["{one} win", "{other} win"]
  found = shortcuts_in(each(scripts, scripts.reversed()), intended)
  expect found.map(path => path.words().count()).is_sorted()
  found.sorted_by(path => (path.words().count(), path))
}

test "where ways on to a win tie, one that repeats no state is listed" {
  expect in_either_order("b a w", "a b c w", 5) == ["s a w", "s b a w", "s b c w", "s a b c w"]
  expect in_either_order("b a w", "a b c w", 4) == ["s a w", "s b a w", "s b c w"]
}

test "where ways from the start tie, one that repeats no state is listed" {
  expect in_either_order("y x w", "p x y w", 5) == ["s y w", "s p x w", "s y x w", "s p x y w"]
}

test "the tie may be some way from the move" {
  expect in_either_order("b m a w", "a b m c w", 6)
    == ["s a w", "s b m a w", "s b m c w", "s a b m c w"]
}

test "a move whose only shortest solution repeats a state has no shortcut" {
  expect in_either_order("b a w", "a b c d w", 10) == ["s a w", "s b a w", "s b c d w"]
}

// Every solution that begins with `path` and repeats no state, straight from the events.
fn all_solutions(plays: [Play], path: List<StateId>) -> List<List<StateId>> {
  here = path[path.size - 1]
  var found = List<List<StateId>>(), nexts = Set<StateId>()
  for play in plays {
    for event in play.events {
      if event == :win(Win { state: here }) { found.push_unique(path) }
      if event is :move(move) and move.before == here and not path.has(move.after) {
        nexts.add(move.after)
      }
    }
  }

  for next in nexts { found.append(all_solutions(plays, path + [next])) }
  found
}

test "shortcuts agree with a search of every path" (attempts: List<(List<Action>, Outcome)>) {
  plays = plays_of(["1 2 3 4 win"]) + generated_plays(attempts)
  map = StateMap(plays)
  solutions = all_solutions(plays, ["s"])
  for intended in 1..8 {
    short = solutions.filter(path => path.size - 1 < intended)
    found = find(map, "s", intended, 0, 1_000)
    expect found.all(path => short.has(path)) and Set.of(found).size == found.size
    expect found.map(path => path.size).is_sorted()
    expect found.first()?.size == short.map(path => path.size).min()

    // Each move of every shortest solution is shown.
    for path in short.filter(path => path.size == found[0].size) {
      for i in 1..path.size {
        expect found.any(
          shown => shown.find(path[i - 1]) is some(at) and shown.get(at + 1) == path[i]
        )
      }
    }
  }
}
