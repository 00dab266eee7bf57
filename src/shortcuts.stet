// Solutions that are shorter than the designer intended.
//
// There can be exponentially many, so this takes the shortest through each recorded move: the
// quickest way to that move, and then the quickest way on to a win.
import ./distances { Distances }
import ./play { Move, StateId }
import ./state_map { is_solution, StateMap }

// Returns up to `count` shortcuts, shortest first, after leaving out the first `skip`.
pub fn find(
  map: StateMap,
  start: StateId,
  intended: Int,
  skip: Size,
  count: Size,
) -> List<List<StateId>> {
  claim every path in result {
    is_solution(path, start, map.plays) and path.size - 1 < intended
  }

  // If the level can be won too soon, the designer is shown the quickest way.
  claim if skip == 0 and count > 0 and map.distance(start) is some(best) and best < intended {
    result.size > 0 and result[0].size == best + 1
  }

  shortest = map.solution(start) else return []
  if shortest.size - 1 >= intended or count == 0 { return [] }

  var found: List<List<StateId>> = if skip == 0 { [shortest] } else { [] }
  var passed = 1
  from_start = Distances(backward(map.moves), Set.of([start]))
  for move in candidates(map, from_start, intended) {
    if found.size == count { break }
    if passes_a_state_twice(map, from_start, move) { continue }

    path = solution_through(map, from_start, start, move) else panic("a candidate has both ways")
    if path == shortest { continue }
    if passed >= skip { found.push(path) }
    passed += 1
  }

  found
}

fn backward(moves: Set<Move>) -> Set<Move> {
  claim every move in result { moves.has(Move { before: move.after, after: move.before }) }

  var turned = Set<Move>()
  for move in moves { turned.put(Move { before: move.after, after: move.before }) }
  turned
}

fn length_through(map: StateMap, from_start: Distances, move: Move) -> Int? {
  (try from_start.get(move.before)) + 1 + (try map.distance(move.after))
}

// One move for each different solution that's short enough, in the order of their lengths.
fn candidates(map: StateMap, from_start: Distances, intended: Int) -> List<Move> {
  claim every move in result {
    map.moves.has(move)
      and length_through(map, from_start, move) is some(length)
      and length < intended
  }

  var found = List<(Int, Move)>()
  for move in map.moves {
    length = length_through(map, from_start, move) else continue

    // If this move is the quickest way to where it leads, the next move has the same solution.
    is_repeat = from_start.next(move.after) == move.before and map.distance(move.after) != 0
    if length < intended and not is_repeat { found.push((length, move)) }
  }

  found.sort_by(((length, _)) => length)
  found.map(((_, move)) => move)
}

// Such a solution is only a shorter one with a detour. Most detours are small, so this looks
// outward from the move, and seldom has to go far.
fn passes_a_state_twice(map: StateMap, from_start: Distances, move: Move) -> Bool {
  var seen = Set<StateId>(), earlier: StateId? = move.before, later: StateId? = move.after
  while earlier is not none or later is not none {
    if earlier is some(state) {
      if not seen.add(state) { return true }
      earlier = from_start.next(state)
    }

    if later is some(state) {
      if not seen.add(state) { return true }
      later = map.next(state)
    }
  }

  false
}

fn solution_through(
  map: StateMap,
  from_start: Distances,
  start: StateId,
  move: Move,
) -> List<StateId>? {
  proved require map.moves.has(move)
  proved require every goal in from_start.goals { goal == start }
  proved require every back in from_start.moves {
    map.moves.has(Move { before: back.after, after: back.before })
  }

  claim if result is some(path) { is_solution(path, start, map.plays) }
  claim if result is some(path) { length_through(map, from_start, move) == path.size - 1 }

  way_back = try from_start.route(move.before)
  way_on = try map.solution(move.after)
  way_back.reversed() + way_on
}
