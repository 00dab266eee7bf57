// Solutions that are shorter than the designer intended.
//
// There can be exponentially many, so this shows one for each recorded move: a shortest solution
// through that move, if any of the shortest visits no state twice.
import ./play { Move, StateId }
import ./shortest_ways { Id, Link, Ways }
import ./state_map { is_solution, StateMap }
import ./tie_search { Search }

spec fn has_no_repeat(path: [StateId]) -> Bool {
  every later in 0..path.size { not path[..later].has(path[later]) }
}

// Returns up to `count` shortcuts, shortest first, after leaving out the first `skip`.
pub fn find(
  map: StateMap,
  start: StateId,
  intended: Int,
  skip: Size,
  count: Size,
  budget: Size = tie_search.usual_budget,
) -> List<List<StateId>> {
  claim every path in result {
    is_solution(path, start, map.plays) and path.size - 1 < intended and has_no_repeat(path)
  }

  // If the level can be won too soon, the designer is shown the quickest way.
  claim if skip == 0 and count > 0 and map.distance(start) is some(best) and best < intended {
    result.size > 0 and result[0].size == best + 1
  }

  shortest = map.solution(start) else return []
  if shortest.size - 1 >= intended or count == 0 { return [] }

  var found = List<List<StateId>>(), passed = 1
  if skip == 0 { found.push(shortest) }

  ways = Ways(map, start, intended)
  var search = Search(budget), shown = Set<(Id, Id)>()
  for link in ways.links {
    if found.size == count or search.is_spent() { break }

    // Shortcuts come shortest first, so an earlier one with this move is a shortest through it.
    if shown.has((link.before, link.after)) or is_on(shortest, ways, link) { continue }

    ids = search.solution_through(ways, link) else continue
    for i in 1..ids.size { shown.add((ids[i - 1], ids[i])) }
    if passed >= skip { found.push(states_along(ids, ways)) }
    passed += 1
  }

  found
}

fn states_along(ids: [Id], ways: Ways) -> List<StateId> { ids.map(id => ways.nodes[id].state) }

fn is_on(shortest: [StateId], ways: Ways, link: Link) -> Bool {
  place = link.before.from_start
  shortest.get(place) == link.before.state and shortest.get(place + 1) == link.after.state
}
