// Why one attempt was given up. Most players back out before they quit, so an attempt is judged as
// it stood just after its last move.
import json { Json }
import ./play { Event, Move, StateId }
import ./state_map { StateMap }
import ./wrong_turns

// README.md explains these.
pub type Kind = never_moved | strayed | no_known_way | wandering | on_course
pub Kind is Json

// What's blamed is the move from `before` to `state`, or just the state if there's no `before`.
pub data Reason { kind: Kind, before: StateId?, state: StateId }

// `event` is the position of the move that's blamed, or of the last move if a state is.
pub data Charge { reason: Reason, event: Int? }

fn on_state(kind: Kind, state: StateId, event: Int?) -> Charge {
  Charge { reason: Reason { kind, before: none, state }, event }
}

fn on_move(kind: Kind, move: Move, event: Int) -> Charge {
  Charge { reason: Reason { kind, before: move.before, state: move.after }, event }
}

// If a move is blamed, it's a wrong turn that was made at the event named, and not as an undo or a
// restart. Nor is it a step of any shortest solution.
pub spec fn is_fair(charge: Charge, events: [Event], map: StateMap) -> Bool {
  before = charge.reason.before else return true
  move = Move { before, after: charge.reason.state }
  charge.event is some(at)
    and events.get(at) == :move(move)
    and wrong_turns.is_defined_wrong_turn(move, map)
    and not (map.distance(before) is some(whole) and map.distance(move.after) == whole - 1)
}

// Judges the events of an attempt that was given up.
pub fn charge(events: [Event], start: StateId, map: StateMap) -> Charge {
  claim is_fair(result, events, map)
  claim (result.reason.before is not none) == (result.reason.kind is :strayed | :wandering)

  last = events.find_last_where(is_move_elsewhere) else return on_state(:never_moved, start, none)
  :move(last_move) = events[last] else panic("a move elsewhere is a move")
  first = (events[..last].find_last_where(event => event is :restart) else -1) + 1
  last_try = events[first..=last]

  if map.distance(last_move.after) is not none {
    return match wrong_turns.first_unescaped(last_try, start, map) {
      some((at, turn)) => on_move(:wandering, turn, first + at)
      none => on_state(:on_course, last_move.after, last)
    }
  }

  exit = last_try.find_last_where(event => leaves_known_ways(event, map))
  if exit is some(at) and last_try[at] is :move(move) {
    on_move(:strayed, move, first + at)
  } else {
    on_state(:no_known_way, last_move.after, last)
  }
}

// A move that changes nothing, such as bumping a wall, is never the last move.
fn is_move_elsewhere(event: Event) -> Bool { event is :move(move) and move.after != move.before }

// Whether this move or undo goes from a solvable state to an unproven one.
fn leaves_known_ways(event: Event, map: StateMap) -> Bool {
  event is :move(step) | :undo(step)
    and map.distance(step.before) is not none
    and map.distance(step.after) is none
}
