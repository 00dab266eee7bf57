// The moves that lead away from a win, and how long players wander after them.
//
// A player wanders until they restart, undo the wrong turn, come back to the state that they left,
// or get nearer to a win than the wrong turn put them. They needn't get as near as they were before
// it. Otherwise, once a shortcut was found, everyone who played the level as intended would seem to
// be wandering.
import ./lines
import ./play { Event, Move, Outcome, Play, StateId }
import ./state_map { StateMap }
import ./traffic { Tally }

// `gave_up` counts the attempts that were given up while still wandering.
pub data WrongTurn {
  move: Move,
  made: Tally = Tally(),
  total_wander: Size = 0,
  longest_wander: Size = 0,
  gave_up: Size = 0,
}

pub fn WrongTurn.mean_wander(self) -> F64 { F64(@total_wander) / F64(@made.times) }

// Lists the wrong turns in `plays`, beginning with the one that the most attempts made. `map` says
// which moves are wrong, and may know ways to win that `plays` never took.
pub fn commonest(plays: [Play], start: StateId, map: StateMap) -> List<WrongTurn> {
  var turns = Map<Move, WrongTurn>()
  for attempt, play in plays {
    for wander in wanders_in(play.events, play.outcome, start, map) {
      edit turn = turns.get_or_insert_by(wander.move, () => WrongTurn { move: wander.move })
      turn.made.add(attempt)
      turn.total_wander += wander.actions
      turn.longest_wander = max(turn.longest_wander, wander.actions)
      if wander.gave_up { turn.gave_up += 1 }
    }
  }

  turns.values().sorted_by(turn => (-turn.made.attempts, -turn.made.times))
}

// Lists the wrong turns after which anyone wandered, beginning with the longest on average.
pub fn traps(plays: [Play], start: StateId, map: StateMap) -> List<WrongTurn> {
  commonest(plays, start, map)
    .filter(turn => turn.total_wander > 0)
    .sorted_by(turn => -turn.mean_wander())
}

// README.md's words for a wrong turn, with NOTES.md's two exceptions. Claims use this, and the code
// uses `is_wrong_turn`, so that one slip can't change both.
pub spec fn is_defined_wrong_turn(move: Move, map: StateMap) -> Bool {
  move.after != move.before
    and map.distance(move.before) is some(before)
    and if map.distance(move.after) is some(after) { after >= before and after > 0 } else { true }
}

// Finds the earliest wrong turn that would still have a player wandering, if they gave up after
// `events`, which begin at `start`. Returns its position among those, and the move.
pub fn first_unescaped(events: [Event], start: StateId, map: StateMap) -> (Int, Move)? {
  claim if result is some((at, move)) {
    events.get(at) == :move(move) and is_defined_wrong_turn(move, map)
  }

  wanders = wanders_in(events, :gave_up, start, map)
  earliest = try wanders.first_where(wander => wander.gave_up)
  (earliest.at, earliest.move)
}

// Compares two distances to a win. Any known one is nearer than an unproven one.
fn is_nearer(distance: Size?, than: Size?) -> Bool {
  known = distance else return false
  known < (than else return true)
}

// Nobody knows the right move from an unproven state, so none from there is called wrong.
fn is_wrong_turn(move: Move, map: StateMap) -> Bool {
  // A designer is never warned off a step of a shortest solution.
  claim if map.distance(move.after) is some(left)
      and map.distance(move.before) is some(whole)
      and whole == left + 1 {
    not result
  }

  (before, after) = (map.distance(move.before), map.distance(move.after))
  before is not none and move.after != move.before and after != 0 and not is_nearer(after, before)
}

// `at` is the wrong turn's position among the events. `actions` counts the moves and undos between
// it and the way out of it.
data Wander { at: Int, move: Move, actions: Size, gave_up: Bool }

// Lists an attempt's wrong turns in the order that they were made. Wanders overlap, so going
// backward is what keeps this to one pass: it already knows where each could end.
fn wanders_in(events: [Event], outcome: Outcome, start: StateId, map: StateMap) -> List<Wander> {
  claim every wander in result {
    events.get(wander.at) == :move(wander.move) and is_defined_wrong_turn(wander.move, map)
  }

  // A wander that nothing ends runs up to this position, just past the last action. Only a win or a
  // quit can come later, and neither comes earlier, so the events of a wander are all actions.
  last_action =
    events.find_last_where(event => event is :move(_) | :undo(_) | :restart) else return []
  end = last_action + 1

  cut_at = lines.cuts(events, start)
  var found = List<Wander>(), ahead = Ahead { end }
  for at, event in reverse events {
    match event {
      :move(move) => {
        nearer = ahead.arrive(at, move.after, map.distance(move.after))
        if not is_wrong_turn(move, map) { continue }

        back = ahead.arrivals.get(move.before) else ahead.end
        way_out = min(min(nearer, back), cut_at[at] else ahead.end)
        gave_up = way_out == end and outcome is :gave_up
        found.push(Wander { at, move, actions: way_out - at - 1, gave_up })
      }
      :undo(undo) => _ = ahead.arrive(at, undo.after, map.distance(undo.after))
      :restart => ahead = Ahead { end: at }
      :win(_) | :quit => {}
    }
  }

  found.reverse()
  found
}

// What a player goes on to do before `end`, which is their next restart or the end of their
// actions. The numbers are positions among the attempt's events.
type Ahead {
  end: Int,
  arrivals: Map<StateId, Int> = Map(),  // when they next reach each state
  records: List<(Int, Size?)> = [],     // when they next set each new best distance, soonest last
}

// Adds an arrival that's earlier than all the others, and returns when the player next gets nearer
// to a win than this, or else `end`.
fn Ahead.arrive(edit self, at: Int, state: StateId, distance: Size?) -> Int {
  while @records.last() is some((_, later)) and not is_nearer(later, distance) {
    _ = @records.pop()
  }

  nearer = @records.last()?.0 else @end
  @records.push((at, distance))
  @arrivals[state] = at
  nearer
}
