// Why a shortcut in the map is also one in its `Ways`, where the search is sure to find it.
part of shortcuts

proof fn distances_along(map: StateMap, to_start: Distances, path: [StateId], i: Int, j: Int) {
  require is_backward(to_start.moves, map.moves), follows(path, map.moves), 0 <= i <= j < path.size
  claim if to_start.get(path[i]) is some(near) {
    to_start.get(path[j]) is some(far) and far <= near + j - i
  }

  claim if map.distance(path[j]) is some(near) {
    map.distance(path[i]) is some(far) and far <= near + j - i
  }

  decreases j - i

  if i < j {
    distances_along(map, to_start, path, i, j - 1)
    distances.one_move_farther(map.to_win, Move { before: path[j - 1], after: path[j] })
    distances.one_move_farther(to_start, Move { before: path[j], after: path[j - 1] })
  }
}

// No state of a solution is farther from either end than the solution shows.
proof fn place_bounds_distances(
  map: StateMap,
  to_start: Distances,
  path: [StateId],
  place: Int,
  i: Int,
) {
  require is_backward(to_start.moves, map.moves), is_shortest_through(path, place, map, to_start)
  require follows(path, map.moves),
    to_start.get(path[0]) == 0,
    map.distance(path[path.size - 1]) == 0
  require 0 <= i < path.size
  claim is_placed(map, to_start, path, place, i)

  distances_along(map, to_start, path, 0, i)
  distances_along(map, to_start, path, i, path.size - 1)
  if i <= place {
    distances_along(map, to_start, path, i, place)
  } else {
    distances_along(map, to_start, path, place + 1, i)
  }
}

spec fn is_placed(map: StateMap, to_start: Distances, path: [StateId], place: Int, i: Int) -> Bool {
  path.get(i) is some(state)
    and to_start.get(state) is some(before)
    and map.distance(state) is some(after)
    and before <= i
    and after <= path.size - 1 - i
    and if i <= place { before == i } else { after == path.size - 1 - i }
}

// `other` stands in for a state that has no node.
spec fn id_of(ways: Ways, state: StateId, other: Id) -> Id {
  opaque

  claim every link in ways.links {
    if state_of(ways.nodes, link.before) == state or state_of(ways.nodes, link.after) == state {
      state_of(ways.nodes, result) == state
    }
  }

  ways.links.first_where(link => state_of(ways.nodes, link.before) == state)?.before
    else ways.links.first_where(link => state_of(ways.nodes, link.after) == state)?.after
    else other
}

proof fn link_has_shortcut(
  ways: Ways,
  map: StateMap,
  to_start: Distances,
  path: [StateId],
  place: Int,
  link: Link,
) {
  require are_measured(ways.nodes, map, to_start), are_distinct(ways.nodes), has_no_repeat(path)
  require 0 <= place < path.size - 1, makes(path, place, ways, link)
  require every i in 0..path.size { is_placed(map, to_start, path, place, i) }
  require every i in 1..path.size { ways.has_link(Move { before: path[i - 1], after: path[i] }) }
  claim tie_search.has_shortcut(ways, link)

  ids = path.map(state => id_of(ways, state, link.before))
  prove every i in 0..path.size { state_of(ways.nodes, ids[i]) == path[i] }

  prove every i in 1..path.size { is_kept(ways.nodes, ids[i - 1], ids[i]) }
  prove ids[place] == link.before and ids[place + 1] == link.after
  tie_search.path_is_a_shortcut(ways, ids, place, link)
}

proof fn ways_have_shortcut(
  ways: Ways,
  map: StateMap,
  start: StateId,
  to_start: Distances,
  intended: Size,
  path: [StateId],
  place: Int,
) {
  require measures_from(to_start, start, map), ways.are_all_of(map, to_start, intended)
  require is_shortcut(path, start, intended, map), is_shortest_through(path, place, map, to_start)
  claim any link in ways.links {
    makes(path, place, ways, link) and tie_search.has_shortcut(ways, link)
  }

  prove follows(path, map.moves)
  prove every i in 0..path.size { is_placed(map, to_start, path, place, i) } by {
    place_bounds_distances(map, to_start, path, place, i)
  }

  prove every i in 1..path.size { ways.has_link(Move { before: path[i - 1], after: path[i] }) } by {
    prove is_placed(map, to_start, path, place, i - 1) and is_placed(map, to_start, path, place, i)
  }

  prove ways.has_link(Move { before: path[place], after: path[place + 1] })
  prove every link in ways.links {
    if makes(path, place, ways, link) { tie_search.has_shortcut(ways, link) }
  } by {
    link_has_shortcut(ways, map, to_start, path, place, link)
  }
}

spec fn is_listed(paths: [List<StateId>], ways: Ways, move: (Id, Id)) -> Bool {
  opaque
  state_of(ways.nodes, move.0) is some(before)
    and state_of(ways.nodes, move.1) is some(after)
    and has_move(paths, before, after)
}

spec fn lists_all(paths: [List<StateId>], ways: Ways, covered: Set<(Id, Id)>) -> Bool {
  every move in covered { is_listed(paths, ways, move) }
}

proof fn path_lists_its_moves(paths: [List<StateId>], path: List<StateId>, ids: [Id], ways: Ways) {
  require are_along(path, ids, ways)
  claim every i in 1..ids.size { is_listed(paths + [path], ways, (ids[i - 1], ids[i])) }
  claim every move: (Id, Id) {
    if is_listed(paths, ways, move) { is_listed(paths + [path], ways, move) }
  }
}

// Whether each of `links` that has a shortcut is covered.
spec fn are_settled(links: [Link], ways: Ways, covered: Set<(Id, Id)>) -> Bool {
  every link in links {
    if tie_search.has_shortcut(ways, link) { covered.has((link.before, link.after)) }
  }
}

proof fn no_move_is_left_out(
  ways: Ways,
  map: StateMap,
  start: StateId,
  intended: Size,
  paths: [List<StateId>],
  covered: Set<(Id, Id)>,
) {
  claim every to_start: Distances {
    if measures_from(to_start, start, map)
        and ways.are_all_of(map, to_start, intended)
        and lists_all(paths, ways, covered)
        and are_settled(ways.links, ways, covered) {
      is_whole(paths, map, start, to_start, intended)
    }
  } by {
    prove every link in ways.links {
      if tie_search.has_shortcut(ways, link) { is_listed(paths, ways, (link.before, link.after)) }
    }

    prove every path: List<StateId> {
      every place in 0..path.size - 1 {
        if is_shortcut(path, start, intended, map)
            and is_shortest_through(path, place, map, to_start) {
          has_move(paths, path[place], path[place + 1])
        }
      }
    } by {
      ways_have_shortcut(ways, map, start, to_start, intended, path, place)
    }
  }
}

proof fn none_beats_the_shortest(map: StateMap, start: StateId, intended: Size) {
  claim every to_start: Distances {
    (map.distance(start) is some(best) and best < intended)
      or is_whole([], map, start, to_start, intended)
  }

  claim every path: List<StateId> {
    if is_shortcut(path, start, intended, map) {
      map.distance(start) is some(best) and best < path.size
    }
  }

  prove every path: List<StateId> {
    if is_shortcut(path, start, intended, map) {
      map.distance(start) is some(best) and best < path.size
    }
  } by {
    state_map.no_solution_is_missed(map, start, path)
  }
}
