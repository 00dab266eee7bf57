// One revision's attempts, merged into a graph whose edges are their moves.
import json { Json }
import ./distances { Distances }
import ./lines { has_no_repeat }
import ./play { Event, Move, Play, StateId, Win }

pub spec fn was_recorded(event: Event, plays: [Play]) -> Bool {
  any play in plays { play.events.has(event) }
}

// A solution is a list of states. Someone made each of its steps as a move, and not as an undo or a
// restart, and someone won in its last state.
pub spec fn is_solution(path: [StateId], from: StateId, plays: [Play]) -> Bool {
  path.size > 0
    and path[0] == from
    and every i in 1..path.size {
      was_recorded(:move(Move { before: path[i - 1], after: path[i] }), plays)
    }
    and was_recorded(:win(Win { state: path[path.size - 1] }), plays)
}

// A shortcut is a solution that has fewer moves than intended, and visits no state twice.
pub spec fn is_shortcut(path: [StateId], start: StateId, intended: Size, map: StateMap) -> Bool {
  is_solution(path, start, map.plays) and path.size - 1 < intended and has_no_repeat(path)
}

pub type StateMap {
  pub readonly plays: List<Play>,
  pub readonly moves: Set<Move>,
  pub readonly to_win: Distances,
}
  claim every move: Move { @moves.has(move) == was_recorded(:move(move), @plays) }
  claim every state: StateId {
    @to_win.goals.has(state) == was_recorded(:win(Win { state }), @plays)
  }
  claim identical(@to_win.moves, @moves)

pub fn StateMap.new(take plays: List<Play>) -> StateMap {
  claim result.plays == old plays

  var moves = Set<Move>(), wins = Set<StateId>()
  for play in plays { merge(edit moves, edit wins, play.events) }

  to_win = Distances(moves, wins)
  StateMap { plays, moves, to_win }
}

fn merge(edit moves: Set<Move>, edit wins: Set<StateId>, events: [Event]) {
  claim every move: Move {
    moves.has(move) == ((old moves).has(move) or events.has(:move(move)))
  }

  claim every state: StateId {
    wins.has(state) == ((old wins).has(state) or events.has(:win(Win { state })))
  }

  for event in events {
    match event {
      :move(move) => moves.add(move)
      :win(win) => wins.add(win.state)
      :undo(_) | :restart | :quit => {}
    }
  }
}

// Returns a shortest solution from this state, if the recorded moves make any.
pub fn StateMap.solution(self, from: StateId) -> List<StateId>? {
  claim if result is some(path) { is_solution(path, from, @plays) }
  claim match (result, @distance(from)) {
    (some(path), some(distance)) => path.size == distance + 1
    (none, none) => true
    else => false
  }

  @to_win.route(from)
}

// The number of moves in that solution.
pub fn StateMap.distance(self, from: StateId) -> Size? { @to_win.get(from) }

// There's no case for "impossible", since a move that nobody has tried may still win.
pub type Status = solvable | unproven
pub Status is Json

pub fn StateMap.status(self, state: StateId) -> Status {
  claim (result is :solvable) == (@solution(state) is not none)

  if @distance(state) is none { :unproven } else { :solvable }
}

pub proof fn no_solution_is_missed(map: StateMap, from: StateId, path: [StateId]) {
  require is_solution(path, from, map.plays)
  claim map.status(from) is :solvable
  claim map.distance(from) is some(distance) and distance <= path.size - 1

  distances.no_route_is_shorter(map.to_win, from, path)
}
