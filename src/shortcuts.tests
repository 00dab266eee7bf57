import random
import ./play { Outcome, Play, Win }
import ./scripts { Action, generated_plays, plain_line, plays_of, road_scripts }

fn shortcuts_in(scripts: [Text], intended: Int, skip: Size = 0, count: Size = 100) -> List<Text> {
  find(StateMap(plays_of(scripts)), "s", intended, skip, count).paths.map(path => path.join(" "))
}

test "a shortcut has fewer moves than intended, whatever was undone on the way" {
  expect shortcuts_in(["a b c win"], 3).is_empty()
  expect shortcuts_in(["x undo:s y restart a b c win"], 4) == ["s a b c"]
  expect shortcuts_in(["a undo:c win", "a b quit"], 4).is_empty()
  expect shortcuts_in(["win"], 1) == ["s"]
}

test "each different shortcut is listed once, shortest first" {
  scripts: List<Text> = ["a b c d goal win", "x y z other win", "p q goal", "d"]
  expect shortcuts_in(scripts, 5) == ["s d goal", "s p q goal", "s x y z other"]
  expect shortcuts_in(scripts, 5, skip: 1, count: 1) == ["s p q goal"]
  expect shortcuts_in(scripts, 5, skip: 3).is_empty()
}

test "a shortcut with a detour isn't another shortcut" {
  expect shortcuts_in(["s a x y a s a goal win"], 20) == ["s a goal"]
}

// The shortcuts of two attempts that end at "w", played in each order. Those of equal length are
// sorted. It's a third attempt that wins there, so only the search can find them.
fn in_either_order(one: Str, other: Str, intended: Int) -> List<Text> {
  scripts: List<Text> = [one, other, "undo:w win"]
  found = shortcuts_in(each(scripts, scripts.reversed()), intended)
  expect found.map(path => path.words().count()).is_sorted()
  found.sorted_by(path => (path.words().count(), path))
}

test "where ways on to a win tie, one that repeats no state is listed" {
  expect in_either_order("b a w", "a b c w", 5) == ["s a w", "s b a w", "s b c w", "s a b c w"]
  expect in_either_order("b a w", "a b c w", 4) == ["s a w", "s b a w", "s b c w"]
}

test "where ways from the start tie, one that repeats no state is listed" {
  expect in_either_order("y x w", "p x y w", 5) == ["s y w", "s p x w", "s y x w", "s p x y w"]
}

test "the tie may be some way from the move" {
  expect in_either_order("b m a w", "a b m c w", 6)
    == ["s a w", "s b m a w", "s b m c w", "s a b m c w"]
}

test "a move whose only shortest solution repeats a state has no shortcut" {
  expect in_either_order("b a w", "a b c d w", 10) == ["s a w", "s b a w", "s b c d w"]
}

test "the way to a move and the way on from it may pass each other twice" {
  scripts: List<Text> = ["a b c win", "a b c u c", "p q w win", "p q v u v q"]
  expect shortcuts_in(each(scripts, scripts.reversed()), 8).has("s a b c u v q w")
}

test "past its budget the search still settles easy ties, and at twice that the list ends" {
  hall = List.filled_by(200, i => "hall{i}").join(" ")
  easy: List<Text> = ["{hall} b a end", "{hall} a b c end", "undo:end win"]
  map = StateMap(plays_of(road_scripts(60, ["door"]) + easy))
  whole = find(map, "s", 1_000, 0, 1_000).paths
  expect whole[whole.size - 1].join(" ") == "s {hall} a b c end"
  expect find(map, "s", 1_000, 0, 1_000, budget: 300).paths == whole
  expect find(map, "s", 1_000, 0, 1_000, budget: 50).paths
    == whole.filter(path => not path.has("hall0"))
}

test "a search that's spent drops nobody's own win" {
  map = StateMap(plays_of(["w win", "a b w win", "c w quit"]))
  expect find(map, "s", 4, 0, 100, budget: 0)
    == Listing { paths: [["s", "w"], ["s", "a", "b", "w"]], may_be_incomplete: true }
}

test "a page gives no warning if it's full before the search reaches its bound" {
  map = StateMap(plays_of(road_scripts(60, ["door"])))
  cut_short = find(map, "s", 1_000, 0, 1_000, budget: 300)
  expect cut_short.may_be_incomplete
  expect find(map, "s", 1_000, 0, cut_short.paths.size, budget: 300)
    == Listing { paths: cut_short.paths, may_be_incomplete: false }
}

test "a spent budget gives no warning if no move is left to try" {
  map = StateMap(plays_of(["a w win", "b c w win"]))
  expect not find(map, "s", 3, 0, 100, budget: 0).may_be_incomplete
  expect find(map, "s", 4, 0, 100, budget: 0).may_be_incomplete
}

test "one long way round to the start doesn't hide a shortcut" {
  stroll = List.filled_by(4_600, i => "stroll{i}").join(" ")
  hall = List.filled_by(4_700, i => "hall{i}").join(" ")
  expect shortcuts_in(["w win", "{stroll} s quit", "{hall} w win"], 5_000).size == 2
}

// Every solution that begins with `path` and repeats no state, straight from the events.
fn all_solutions(plays: [Play], path: List<StateId>) -> List<List<StateId>> {
  here = path[path.size - 1]
  var found = List<List<StateId>>(), nexts = Set<StateId>()
  for play in plays {
    for event in play.events {
      if event == :win(Win { state: here }) { found.push_unique(path) }
      if event is :move(move) and move.before == here and not path.has(move.after) {
        nexts.add(move.after)
      }
    }
  }

  for next in nexts { found.append(all_solutions(plays, path + [next])) }
  found
}

// The fewest moves in a solution that makes `wanted`, whether or not it repeats a state.
fn fewest_moves_with(wanted: Move, plays: [Play]) -> Int? {
  var reached = Set.of<(StateId, Bool)>([("s", false)]), moves = 0
  loop {
    var farther = copy reached
    for (here, has_made_it) in reached {
      for play in plays {
        for event in play.events {
          if has_made_it and event is :win(win) and win.state == here { return moves }
          if event is :move(move) and move.before == here {
            farther.add((move.after, has_made_it or move == wanted))
          }
        }
      }
    }

    if farther.size == reached.size { return none }
    reached = farther
    moves += 1
  }
}

fn moves_along(path: [StateId]) -> List<Move> {
  List.filled_by(Size(path.size - 1), i => Move { before: path[i], after: path[i + 1] })
}

// Each won attempt's line without its loops, where every step that's left is a recorded move.
fn plain_wins(plays: [Play]) -> List<List<StateId>> {
  var found = List<List<StateId>>()
  for play in plays.filter(play => play.outcome is :won) {
    var path = List<StateId>()
    for state in plain_line(play.events) {
      if path.find(state) is some(place) { path.truncate(place) }
      path.push(state)
    }

    if moves_along(path).all(move => plays.any(it => it.events.has(:move(move)))) {
      found.push(path)
    }
  }

  found
}

// Compares the list with README.md's definition, for each intended length up to `longest`.
fn expect_the_defined_shortcuts(plays: List<Play>, longest: Int) {
  map = StateMap(plays)
  (solutions, wins) = (all_solutions(plays, ["s"]), plain_wins(plays))
  fewest = Map.of(map.moves.keys(), move => (move, fewest_moves_with(move, plays)))

  // For each move, those of the shortest solutions through it that repeat no state.
  var choices = Map<Move, List<List<StateId>>>()
  for path in solutions {
    for move in moves_along(path) {
      if fewest.get(move) is some(some(moves)) and moves == path.size - 1 {
        choices.get_or_insert(move, []).push(path)
      }
    }
  }

  for intended in 1..=longest {
    short = solutions.filter(path => path.size - 1 < intended)
    Listing { paths: found, may_be_incomplete } = find(map, "s", intended, 0, 1_000)
    expect not may_be_incomplete
    expect found.all(path => short.has(path)) and Set.of(found).size == found.size
    expect found.map(path => path.size).is_sorted()
    expect found.first()?.size == short.map(path => path.size).min()

    // No move is missed.
    for _, tied in choices {
      expect tied.any(path => found.has(path)) == (tied[0].size - 1 < intended)
    }

    // Nor is anyone's own win.
    for path in wins { expect found.has(path) == (path.size - 1 < intended) }

    // Nothing else is listed.
    expect found.all(path => wins.has(path) or choices.any((_, tied) => tied.has(path)))
    expect find(map, "s", intended, 0, 3).paths + find(map, "s", intended, 3, 1_000).paths == found
  }
}

test "shortcuts agree with a search of every path" (attempts: List<(List<Action>, Outcome)>) {
  expect_the_defined_shortcuts(plays_of(["1 2 3 4 win"]) + generated_plays(attempts), 7)
}

// Attempts at a level whose states are in rows. Most moves go on to the next row, so many solutions
// tie, and the rest go to any row, so the way to a move often runs into the way on from it.
fn tangled_scripts(edit rng: random.Rng) -> List<Text> {
  (rows, width) = (3 + rng.below(4), 2 + rng.below(3))
  var scripts = List<Text>()
  for _ in 0..3 + rng.below(6) {
    var script = "", row = 0
    while row < rows {
      script.add("{row}.{rng.below(width)} ")
      row = if rng.below(4) == 0 { rng.below(rows + 1) } else { row + 1 }
    }

    scripts.push(script + if rng.below(4) == 0 { "quit" } else { "win" })
  }

  scripts
}

test "shortcuts agree with that search where many solutions tie" (seed: u64) {
  var rng = random.new(seed)
  expect_the_defined_shortcuts(plays_of(tangled_scripts(edit rng)), 16)
}

test "which moves are shown doesn't depend on the order of the attempts" (seed: u64) {
  var rng = random.new(seed)
  var scripts = tangled_scripts(edit rng)
  shown = moves_shown(scripts)
  rng.shuffle(edit scripts)
  expect moves_shown(scripts) == shown
}

fn moves_shown(scripts: [Text]) -> Set<Move> {
  found = find(StateMap(plays_of(scripts)), "s", 100, 0, 1_000)
  Set.of(found.paths.flat_map(path => moves_along(path)))
}

// Compares each page under a small budget with the list that a search without a bound makes.
fn expect_no_silent_loss(scripts: [Text], count: Size, budget: Size) {
  map = StateMap(plays_of(scripts))
  whole = find(map, "s", 1_000, 0, 1_000, budget: 1 << 50).paths
  var has_warned = false
  for skip in 0..whole.size + 2 {
    page = find(map, "s", 1_000, skip, count, budget)
    if page.may_be_incomplete {
      has_warned = true
    } else {
      expect not has_warned
      expect page.paths == whole[min(skip, whole.size)..].first_items(count)
    }
  }
}

test "wherever the search stops, a page that gives no warning has lost nothing" (seed: u64) {
  var rng = random.new(seed)
  expect_no_silent_loss(tangled_scripts(edit rng), 1 + rng.below(5), rng.below(6))
}

test "wherever the search stops, the pages have everyone's own win, once and in order" (seed: u64) {
  var rng = random.new(seed)
  map = StateMap(plays_of(tangled_scripts(edit rng)))
  (count, budget) = (1 + rng.below(5), rng.below(6))
  whole = find(map, "s", 1_000, 0, 1_000, budget).paths
  for path in plain_wins(map.plays) { expect whole.count(listed => listed == path) == 1 }
  expect whole.map(path => path.size).is_sorted()
  for skip in 0..=whole.size {
    expect find(map, "s", 1_000, skip, count, budget).paths == whole[skip..].first_items(count)
  }
}

// The road with one door, and a bypass that's just as long. The move from "u" to "v" has a shortcut
// only by the bypass, which the search tries last.
fn bypass_scripts(rows: Size) -> List<Text> {
  bypass = List.filled_by(rows + 1, i => "z{i}").join(" ")
  road_scripts(rows, ["door"]) + ["undo:v {bypass} q"]
}

test "nor has one where the search may give up on a move and go on" (seed: u64) {
  var rng = random.new(seed)
  expect_no_silent_loss(bypass_scripts(8 + rng.below(8)), 1 + rng.below(50), rng.below(300))
}
