import ./play { Move, Outcome }
import ./scripts { Action, generated_plays, plays_of }
import ./traffic
import ./wrong_turns

fn shown(plays: List<Play>) -> List<Text> {
  map = StateMap(plays_of(["a b w win"], "dee") + plays)
  ranked(map.plays, "s", map)
    .map(row => "{row.reason.kind.name} {row.reason.before else ""}>{row.reason.state}")
}

test "rows go by their players, then those who were lost, then their give-ups" {
  plays = plays_of(["z quit", "x quit", "x quit", "p quit"], "lost")
    + plays_of(["z quit", "c quit", "c quit", "c quit"], "dee")
  expect shown(plays) == ["strayed s>z", "strayed s>x", "strayed s>p", "strayed s>c"]
}

test "ties go by kind, then state, then before, in byte order" {
  scripts = ["x s x", "é", "p", "a p", "a z", "Z", "a", "undo:y z", ""]
  expect shown(plays_of(scripts.map(script => "{script} quit"))) == [
    "never_moved >s",
    "no_known_way >z",
    "on_course >a",
    "strayed s>Z",
    "strayed a>p",
    "strayed s>p",
    "strayed a>z",
    "strayed s>é",
    "wandering s>x",
  ]
}

test "only the given attempts have rows, though another's win decides their reason" {
  counted = plays_of(["a pit quit"], "ann")
  map = StateMap(plays_of(["p quit", "a pit quit", "a w win"], "bob") + counted)
  expect ranked(counted, "s", map) == [
    Row {
      reason: Reason { kind: :strayed, before: "a", state: "pit" },
      give_ups: [GiveUp { attempt: 0, event: 1 }],
      players: 1,
      players_lost: 1,
    },
  ]
}

type Person = ann | bob | cat

test "each row has the give-ups and the people that a plain count finds" (
  attempts: List<(Person, List<Action>, Outcome)>,
) {
  var plays = plays_of(["1 2 3 4 win"], "dee")
  for (person, actions, outcome) in attempts {
    plays.push(Play { ..generated_plays([(actions, outcome)])[0], player: person.name, outcome })
  }

  map = StateMap(plays)
  rows = ranked(map.plays, "s", map)
  for attempt, play in plays {
    charge = blame.charge(play.events, "s", map)
    found = rows.flat_map(row => {
      row.give_ups
        .filter(it => it.attempt == attempt)
        .map(it => Charge { reason: row.reason, event: it.event })
    })

    expect found == if play.outcome is :gave_up { [charge] } else { [] }
  }

  for row in rows {
    expect rows.count(other => other.reason == row.reason) == 1
    expect row.give_ups.map(it => it.attempt).is_sorted()
    people =
      Person.all.filter(person => row.give_ups.any(it => plays[it.attempt].player == person.name))
    winners =
      people.count(person => plays.any(it => it.player == person.name and it.outcome is :won))
    expect (row.players, row.players_lost) == (people.size, people.size - winners)
  }
}

test "a reason is something that the other reports show, at least as often" (
  attempts: List<(List<Action>, Outcome)>,
) {
  map = StateMap(plays_of(["1 2 3 4 win"]) + generated_plays(attempts))
  for Row { reason, give_ups, .. } in ranked(map.plays, "s", map) {
    made = match reason.before {
      none => traffic.of_states(map.plays, "s")[reason.state].visits
      some(before) => {
        move = Move { before, after: reason.state }
        (try wrong_turns.commonest(map.plays, "s", map).first_where(turn => turn.move == move)).made
      }
    }

    expect 0 < give_ups.size <= made.attempts
  }
}
