import ./play { Outcome }
import ./scripts { Action, events_of, generated_plays, is_off_the_line, plays_of }

// The reason for giving up after `script`, on a level that's won by s, a, b, w. It also has a loop
// from a through x and y, each of which is farther from the win.
fn shown(script: Str) -> Text {
  map = StateMap(plays_of(["a x y x a b w win", script]))
  Charge { reason, event } = charge(events_of(script), "s", map)
  "{reason.kind.name} {reason.before else ""}>{reason.state} {json.encode(event)}"
}

test shown {
  ""                                  => "never_moved >s null"
  "s undo:a a restart quit"           => "never_moved >s null"
  "a pit hole hole undo:a restart"    => "strayed a>pit 1"
  "a pit undo:a pit quit"             => "strayed a>pit 3"
  "pit restart a x hole undo:deep up" => "strayed x>hole 4"
  "a undo:z up"                       => "no_known_way >up 2"
  "a pit undo:a undo:pit hole"        => "no_known_way >hole 4"
  "a x"                               => "wandering a>x 1"
  "a x y x undo:a"                    => "wandering a>x 1"
  "a x restart a x a x y"             => "wandering a>x 6"
  "a x undo:y x"                      => "wandering a>x 1"
  "a x a b undo:a restart s"          => "on_course >b 3"
  "a pit restart a"                   => "on_course >a 3"
  "a pit undo:y x"                    => "on_course >x 3"
  "a b w quit"                        => "on_course >w 2"
}

test "someone who's still in an unproven state has strayed, though an undo ended their wander" {
  expect shown("undo:z undo:a pit undo:z up") == "strayed a>pit 2"
}

test "a try that was never in a solvable state has no known way, though an earlier one was" {
  plays = plays_of(["undo:a w win", "undo:a pit restart p q quit"])
  expect charge(plays[1].events, "s", StateMap(plays))
    == Charge { reason: Reason { kind: :no_known_way, before: none, state: "q" }, event: 4 }
}

// Follows README.md's words, by playing forward and judging the attempt afresh after each move.
fn plain_charge(events: [Event], map: StateMap) -> Charge {
  far = 1_000_000
  var verdict = Charge {
    reason: Reason { kind: :never_moved, before: none, state: "s" },
    event: none,
  }

  var left_by: (Int, Move)? = none, wandering_after = List<(Int, Move)>()
  for at, event in events {
    if event is :restart {
      left_by = none
      wandering_after.clear()
    }

    :move(step) | :undo(step) = event else continue
    if step.before == step.after { continue }

    (before, after) = (map.distance(step.before) else far, map.distance(step.after) else far)
    if before < far {
      left_by = if event is :move(_) { (at, step) } else { none }
    }

    wandering_after.retain(((made, turn)) => {
      step.after != turn.before
        and after >= (map.distance(turn.after) else far)
        and not is_off_the_line(events, made, at)
    })

    if event is :undo(_) { continue }
    if before < far and after >= before and after != 0 { wandering_after.push((at, step)) }

    blamed = if after == far { left_by } else { wandering_after.first() }
    kind: Kind = match (after == far, blamed) {
      (true, some(_)) => :strayed
      (true, none) => :no_known_way
      (false, some(_)) => :wandering
      (false, none) => :on_course
    }

    reason = Reason { kind, before: blamed?.1.before, state: blamed?.1.after else step.after }
    verdict = Charge { reason, event: blamed?.0 else at }
  }

  verdict
}

test "each give-up's reason agrees with playing forward" (attempts: List<(List<Action>, Outcome)>) {
  map = StateMap(plays_of(["1 2 3 4 win"]) + generated_plays(attempts))
  for play in map.plays {
    expect charge(play.events, "s", map) == plain_charge(play.events, map)
  }
}

// Generated moves soon make every state solvable. Here the map has only one attempt's to add.
test "so does the reason for every short attempt" {
  words = ["s", "a", "x", "y", "pit", "undo:a", "undo:y", "undo:pit", "restart"]
  var scripts: List<Text> = [""]
  for _ in 0..5 {
    scripts = scripts.flat_map(script => words.map(word => "{script} {word}"))
  }

  for script in scripts {
    (events, map) = (events_of(script), StateMap(plays_of(["a x y x a b w win", script])))
    expect charge(events, "s", map) == plain_charge(events, map)
  }
}
