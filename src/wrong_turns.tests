import ./play { Play }
import ./scripts { Action, generated_plays, is_off_the_line, plays_of }

// Each turn's move, attempts, total wander and give-ups.
fn shown(turns: [WrongTurn]) -> List<Text> {
  turns.map(turn => {
    "{turn.move.before}>{turn.move.after} {turn.made.attempts} {turn.total_wander} {turn.gave_up}"
  })
}

test "a slip that's undone at once is a wrong turn, but no trap" {
  map = StateMap(plays_of([
    "pit p q r restart slip undo:s a win",
    "slip undo:s",
    "slip restart",
    "pit p quit",
  ]))
  expect shown(commonest(map.plays, "s", map)) == ["s>slip 3 0 0", "s>pit 2 4 1"]
  expect shown(traps(map.plays, "s", map)) == ["s>pit 2 4 1"]
  expect traps(map.plays, "s", map)[0].longest_wander == 3
    and traps(map.plays, "s", map)[0].mean_wander() == 2.0
}

test "traps are ranked by their average wander" {
  map = StateMap(plays_of(["a win", "x p q", "x p q", "y p q r"]))
  expect shown(traps(map.plays, "s", map)) == ["s>y 1 3 0", "s>x 2 4 0"]
}

test "a shortcut neither makes the intended way a trap, nor hides a trap along it" {
  map = StateMap(plays_of(["a b c d win", "d win", "a b pit p q quit"]))
  expect shown(traps(map.plays, "s", map)) == ["b>pit 1 2 1"]
}

test "bumping a wall is no wrong turn, and nor is anything on a level that nobody has won" {
  map = StateMap(plays_of([each("s s a win", "a b c quit")]))
  expect commonest(map.plays, "s", map).is_empty()
}

test "only the given attempts are counted, though another's win makes their turn wrong" {
  counted = plays_of(["pit p quit"])
  map = StateMap(plays_of(["pit p q r restart slip undo:s a win"]) + counted)
  expect shown(commonest(counted, "s", map)) == ["s>pit 1 1 1"]
}

// Follows README.md's words, by playing forward from each move.
fn plain_wanders(play: Play, map: StateMap) -> List<Wander> {
  far = 1_000_000
  var found = List<Wander>()
  for at, event in play.events {
    :move(move) = event else continue
    (before, after) = (map.distance(move.before) else far, map.distance(move.after) else far)
    if before == far or after < before or after == 0 or move.before == move.after { continue }

    var actions: Size = 0, got_out = false
    for later in at + 1..play.events.size {
      got_out = match play.events[later] {
        :move(step) | :undo(step) => step.after == move.before
          or (map.distance(step.after) else far) < after
          or is_off_the_line(play.events, at, later)
        :restart => true
        :win(_) | :quit => break
      }

      if got_out { break }
      actions += 1
    }

    found.push(Wander { at, move, actions, gave_up: not got_out and play.outcome is :gave_up })
  }

  found
}

test "the one pass agrees with playing forward" (attempts: List<(List<Action>, Outcome)>) {
  map = StateMap(plays_of(["1 2 3 4 win"]) + generated_plays(attempts))
  for play in map.plays {
    expect wanders_in(play.events, play.outcome, "s", map) == plain_wanders(play, map)
  }

  expect commonest(map.plays, "s", map).all(turn => turn.gave_up <= turn.made.attempts)
}

// Generated moves soon put every state near a win, and then an undo seldom lands farther from one.
test "so does it for every short way on from a wrong turn near the win" {
  words = ["s", "a", "c", "x", "pit", "undo:s", "undo:a", "undo:x", "undo:pit", "restart"]
  var scripts: List<Text> = ["a b c x"]
  for _ in 0..4 {
    scripts = scripts.flat_map(script => words.map(word => "{script} {word}"))
  }

  for script in scripts {
    map = StateMap(plays_of(["{script} quit", "a b c w win", "a b c x w win"]))
    play = map.plays[0]
    expect wanders_in(play.events, play.outcome, "s", map) == plain_wanders(play, map)
  }
}
