// Where players went, and where they stopped.
import ./play { Move, Play, StateId }

// Counts how often something happened, and in how many attempts. Add the attempts in order.
pub type Tally {
  pub readonly times: Size = 0,
  pub readonly attempts: Size = 0,
  last_attempt: Int? = none,
}

pub fn Tally.new() -> Tally { Tally {} }

pub fn Tally.add(edit self, attempt: Int) {
  @times += 1
  if @last_attempt != attempt { @attempts += 1 }
  @last_attempt = attempt
}

// The last four count what was done in the state.
pub data StateTraffic {
  visits: Tally = Tally(),
  undos: Size = 0,
  restarts: Size = 0,
  wins: Size = 0,
  gave_up: Size = 0,
}

// Every state that anyone reached, in the order that they first appear.
pub fn of_states(plays: [Play], start: StateId) -> Map<StateId, StateTraffic> {
  var states = Map<StateId, StateTraffic>()
  for attempt, play in plays {
    var here = start
    states.get_or_insert(start, StateTraffic {}).visits.add(attempt)
    for event in play.events {
      match event {
        :move(move) => here = move.after
        :undo(undo) => {
          states[here].undos += 1
          here = undo.after
        }
        :restart => {
          states[here].restarts += 1
          here = start
        }
        :win(_) | :quit => break
      }

      states.get_or_insert(here, StateTraffic {}).visits.add(attempt)
    }

    match play.outcome {
      :won => states[here].wins += 1
      :gave_up => states[here].gave_up += 1
      :playing | :cut_off => {}
    }
  }

  states
}

// Every move that anyone made, in the order that they first appear.
pub fn of_moves(plays: [Play]) -> Map<Move, Tally> {
  var moves = Map<Move, Tally>()
  for attempt, play in plays {
    for event in play.events {
      if event is :move(move) { moves.get_or_insert(move, Tally()).add(attempt) }
    }
  }

  moves
}
