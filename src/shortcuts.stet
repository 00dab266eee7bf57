// Solutions that are shorter than the designer intended.
//
// There can be exponentially many, so this shows one for each recorded move: a shortest solution
// through that move, if any of the shortest visits no state twice.
must only panic explicitly

import ./play { Move, StateId }
import ./shortest_ways { Id, is_node, Link, Ways }
import ./state_map { is_solution, StateMap }
import ./tie_search { Search }

spec fn has_no_repeat(path: [StateId]) -> Bool {
  every later in 0..path.size { not path[..later].has(path[later]) }
}

// Each path comes once, and the shortest come first.
spec fn is_in_order(paths: [List<StateId>]) -> Bool {
  every later in 0..paths.size {
    every earlier in 0..later {
      paths[earlier] != paths[later] and paths[earlier].size <= paths[later].size
    }
  }
}

// Each shortcut has its whole path, so a page of them can be far larger than the map.
pub const max_states_on_page = 1_000_000

// Unless `may_be_incomplete`, no shortcut is missing from `paths` or from those that were skipped.
pub data Listing { paths: List<List<StateId>> = [], may_be_incomplete: Bool = false }

// Returns up to `count` shortcuts, shortest first, after leaving out the first `skip`.
pub fn find(
  map: StateMap,
  start: StateId,
  intended: Size,
  skip: Size,
  count: Size,
  budget: Size = tie_search.usual_budget,
) -> Listing {
  // Nobody asks for more than a page can hold, and one to tell whether there's another page.
  proved require (count - 1) * intended <= max_states_on_page
  claim result.paths.size <= count

  claim every path in result.paths {
    is_solution(path, start, map.plays) and path.size - 1 < intended and has_no_repeat(path)
  }

  claim is_in_order(result.paths)

  // If the level can be won too soon, the designer is shown the quickest way.
  claim if skip == 0 and count > 0 and map.distance(start) is some(best) and best < intended {
    result.paths.size > 0 and result.paths[0].size == best + 1
  }

  shortest = map.solution(start) else return Listing {}
  if shortest.size - 1 >= intended or count == 0 { return Listing {} }

  var found = List<List<StateId>>(), passed = 1
  if skip == 0 { found.push(shortest) }

  ways = Ways(map, start, intended)
  var search = Search(budget), shown = Set<(Id, Id)>()
  for done, link in ways.links {
    invariant is_in_order(found)
    invariant every path in found { path == shortest or is_shown(path, ways, shown) }
    invariant every path in found {
      every later in ways.links[done..] { path.size <= later.length + 1 }
    }

    if found.size == count { break }

    // Shortcuts come shortest first, so an earlier one with this move is a shortest through it.
    if shown.has((link.before, link.after)) or is_on(shortest, ways, link) { continue }
    if search.is_spent() { return Listing { paths: found, may_be_incomplete: true } }

    ids = search.solution_through(ways, link) else continue
    show(edit shown, ids)
    if passed >= skip { found.push(states_along(ids, ways)) }
    passed += 1
  }

  Listing { paths: found, may_be_incomplete: search.has_given_up }
}

// Whether `shown` has each of the path's moves.
spec fn is_shown(path: [StateId], ways: Ways, shown: Set<(Id, Id)>) -> Bool {
  every i in 1..path.size {
    every link in ways.links {
      if makes(path, i - 1, ways, link) { shown.has((link.before, link.after)) }
    }
  }
}

spec fn makes(path: [StateId], place: Int, ways: Ways, link: Link) -> Bool {
  path.get(place) == ways.nodes.get(Int(link.before))?.state
    and path.get(place + 1) == ways.nodes.get(Int(link.after))?.state
}

fn show(edit shown: Set<(Id, Id)>, ids: [Id]) {
  claim every move in old shown { shown.has(move) }
  claim every i in 1..ids.size { shown.has((ids[i - 1], ids[i])) }

  for i in 1..ids.size { shown.add((ids[i - 1], ids[i])) }
}

fn states_along(ids: [Id], ways: Ways) -> List<StateId> {
  proved require every id in ids { is_node(ways.nodes, id) }

  ids.map(id => ways.nodes[id].state)
}

fn is_on(shortest: [StateId], ways: Ways, link: Link) -> Bool {
  proved require ways.links.has(link)

  place = link.before.from_start
  shortest.get(place) == link.before.state and shortest.get(place + 1) == link.after.state
}
