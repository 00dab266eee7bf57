// The fewest moves from each state to a goal, by a breadth-first search back from the goals.
import ./play { Move, StateId }

// Whether each step of `path` is one of `moves`.
pub spec fn follows(path: [StateId], moves: Set<Move>) -> Bool {
  every i in 1..path.size { moves.has(Move { before: path[i - 1], after: path[i] }) }
}

// Whether `path` goes from `from` to one of `goals`, by `moves` alone.
pub spec fn is_route(
  path: [StateId],
  from: StateId,
  moves: Set<Move>,
  goals: Set<StateId>,
) -> Bool {
  path.size > 0 and path[0] == from and follows(path, moves) and goals.has(path[path.size - 1])
}

// How far a state is from a goal, and where to go next. A goal's `next` is itself.
data Hop { distance: Size, next: StateId }
type Hops = Map<StateId, Hop>

// Each hop is a real move that gets one nearer, so no distance is too small.
spec fn leads_to_goals(hops: Hops, moves: Set<Move>, goals: Set<StateId>) -> Bool {
  every state, hop in hops {
    if hop.distance == 0 {
      goals.has(state)
    } else {
      moves.has(Move { before: state, after: hop.next })
        and hops.get(hop.next) is some(next)
        and next.distance == hop.distance - 1
    }
  }
}

spec fn is_within(hops: Hops, state: StateId, distance: Int) -> Bool {
  hops.get(state) is some(hop) and hop.distance <= distance
}

// `move` gives no shorter way than the hops do. If no move does, no distance is too large.
spec fn allows_for(hops: Hops, move: Move) -> Bool {
  if hops.get(move.after) is some(hop) {
    is_within(hops, move.before, hop.distance + 1)
  } else {
    true
  }
}

pub type Distances {
  hops: Hops,
  pub readonly moves: ProofOnly<Set<Move>>,
  pub readonly goals: ProofOnly<Set<StateId>>,
}
  claim leads_to_goals(@hops, @moves, @goals)
  claim every goal in @goals { is_within(@hops, goal, 0) }
  claim every move in @moves { allows_for(@hops, move) }

pub fn Distances.new(moves: Set<Move>, goals: Set<StateId>) -> Distances {
  claim identical(result.moves, moves) and identical(result.goals, goals)

  sources = sources_of(moves)
  var hops = Hops(), frontier = List<StateId>(), distance: Size = 0
  for goal in goals {
    invariant is_outermost(hops, frontier, 0)

    hops[goal] = Hop { distance: 0, next: goal }
    frontier.push(goal)
  }

  while not frontier.is_empty() {
    invariant leads_to_goals(hops, moves, goals)
    invariant every goal in goals { is_within(hops, goal, 0) }
    invariant is_outermost(hops, frontier, distance)
    invariant every move in moves { frontier.has(move.after) or allows_for(hops, move) }

    var farther = List<StateId>()
    for done, state in frontier {
      invariant leads_to_goals(hops, moves, goals)
      invariant every goal in goals { is_within(hops, goal, 0) }
      invariant are_at(hops, frontier, distance) and is_outermost(hops, farther, distance + 1)
      invariant every move in moves {
        frontier[done..].has(move.after) or farther.has(move.after) or allows_for(hops, move)
      }

      befores = sources.get(state) else continue
      add_unseen(edit hops, edit farther, befores, Hop { distance: distance + 1, next: state })
    }

    frontier = farther
    distance += 1
  }

  Distances { hops, moves: proof_only(moves), goals: proof_only(goals) }
}

spec fn are_at(hops: Hops, states: [StateId], distance: Int) -> Bool {
  every state in states { hops.get(state) is some(hop) and hop.distance == distance }
}

// `ring` is the states at `distance`, and all the others are nearer.
spec fn is_outermost(hops: Hops, ring: [StateId], distance: Int) -> Bool {
  are_at(hops, ring, distance)
    and every state, hop in hops { hop.distance < distance or ring.has(state) }
}

// Gives `hop` to those of `states` that have none yet, and lists them in `added`.
fn add_unseen(edit hops: Hops, edit added: List<StateId>, states: [StateId], hop: Hop) {
  claim every state: StateId {
    if states.has(state) and not (old hops).has(state) {
      hops.get(state) == hop and added.has(state)
    } else {
      hops.get(state) == (old hops).get(state) and added.has(state) == (old added).has(state)
    }
  }

  for state in states {
    if hops.has(state) { continue }
    hops[state] = hop
    added.push(state)
  }
}

// For each state, the states from which a move leads to it.
fn sources_of(moves: Set<Move>) -> Map<StateId, List<StateId>> {
  claim every move in moves {
    result.get(move.after) is some(befores) and befores.has(move.before)
  }

  claim every after, befores in result {
    every before in befores { moves.has(Move { before, after }) }
  }

  var sources = Map<StateId, List<StateId>>()
  for move in moves { sources.get_or_insert(move.after, []).push(move.before) }
  sources
}

// Returns none if no moves lead from `state` to a goal.
pub fn Distances.get(self, state: StateId) -> Size? { @hops.get(state)?.distance }

// Each state of `path` is one nearer to a goal than the one before, so none comes twice. `last` is
// the distance of the final one.
spec fn counts_down(path: [StateId], distances: Distances, last: Int) -> Bool {
  every i, state in path {
    distances.get(state) is some(distance) and distance == last + path.size - 1 - i
  }
}

// Returns the states along a shortest way to a goal, including both ends.
pub fn Distances.route(self, from: StateId) -> List<StateId>? {
  claim (result is none) == (@get(from) is none)
  claim if result is some(path) {
    is_route(path, from, @moves, @goals)
      and @get(from) is some(distance)
      and path.size == distance + 1
  }

  claim if result is some(path) { counts_down(path, self, 0) }

  var hop = try @hops.get(from)
  var path: List<StateId> = [from]
  while hop.distance > 0 {
    invariant path.size > 0 and path[0] == from and follows(path, @moves)
    invariant @hops.get(path[path.size - 1]) == hop
    invariant @get(from) is some(distance) and path.size + hop.distance == distance + 1
    invariant counts_down(path, self, hop.distance)

    path.push(hop.next)
    hop = @hops.get(hop.next) else panic("a hop leads to another")
  }

  path
}

// A state that has a route has a distance, and no route is shorter than that.
pub proof fn no_route_is_shorter(distances: Distances, from: StateId, path: [StateId]) {
  require is_route(path, from, distances.moves, distances.goals)
  claim distances.get(from) is some(distance) and distance <= path.size - 1

  if path.size > 1 { no_route_is_shorter(distances, path[1], path[1..]) }
}

// A move's first state is at most one farther from a goal than its second.
pub proof fn one_move_farther(distances: Distances, move: Move) {
  require distances.moves.has(move)
  claim if distances.get(move.after) is some(after) {
    distances.get(move.before) is some(before) and before <= after + 1
  }
}

// Going from the start to a goal by way of `state` takes at least the start's own distance.
pub proof fn no_detour_is_shorter(
  to_start: Distances,
  to_goal: Distances,
  start: StateId,
  state: StateId,
) {
  require every goal in to_start.goals { goal == start }
  require every back in to_start.moves {
    to_goal.moves.has(Move { before: back.after, after: back.before })
  }

  claim if to_start.get(state) is some(there) and to_goal.get(state) is some(onward) {
    to_goal.get(start) is some(distance) and distance <= there + onward
  }

  decreases to_start.get(state) else 0

  if to_start.hops.get(state) is some(hop) and hop.distance > 0 {
    one_move_farther(to_goal, Move { before: hop.next, after: state })
    no_detour_is_shorter(to_start, to_goal, start, hop.next)
  }
}
