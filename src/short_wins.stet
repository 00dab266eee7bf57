// The shortcuts that players won by themselves, while they wait for their places in the list.
must only panic explicitly

import sorted { SortedMap }
import ./lines
import ./play { Move, Play, StateId }
import ./shortest_ways { are_along, are_distinct, are_indexed, Id, ids_along, is_node, Ways }
import ./state_map { is_shortcut, StateMap }

// Returns the attempt's line without its loops, if it was won and that's a short enough solution.
pub fn path_of(play: Play, map: StateMap, start: StateId, intended: Size) -> List<StateId>? {
  claim if result is some(path) { is_shortcut(path, start, intended, map) }
  claim if play.outcome is :won and lines.without_loops(play.events, start) returns line {
    if is_shortcut(line, start, intended, map) { result == line }
  }

  if play.outcome is not :won { return none }
  path = lines.without_loops(play.events, start)
  if path.size - 1 >= intended or map.distance(path[path.size - 1]) != 0 { return none }
  for i in 1..path.size {
    if not map.moves.has(Move { before: path[i - 1], after: path[i] }) { return none }
  }

  path
}

// Each key is a path's size and its nodes. Those are what the search returns, so a page that skips
// many shortcuts never has to spell out their states. Wins that tie go by their nodes, and
// so not by who played first.
pub type ShortWins { waiting: SortedMap<(Size, List<Id>), ()>, pub readonly ways: ProofOnly<Ways> }
  claim @waiting.is_valid() and are_distinct(@ways.nodes)
  claim every key: (Size, List<Id>) {
    if @waiting.has(key) {
      key.0 == key.1.size and every id in key.1 { is_node(@ways.nodes, id) }
    }
  }

pub spec fn ShortWins.has(self, path: [StateId]) -> Bool {
  opaque
  any key: (Size, List<Id>) { @waiting.has(key) and are_along(path, key.1, @ways) }
}

pub spec fn ShortWins.have_at_least(self, moves: Int) -> Bool {
  every path: List<StateId> {
    if @has(path) { path.size - 1 >= moves }
  }
}

// Whether this has just the paths of `earlier` that aren't along `ids`.
pub spec fn ShortWins.is_without(self, ids: [Id], earlier: ShortWins) -> Bool {
  identical(@ways, earlier.ways) and every path: List<StateId> {
    @has(path) == (earlier.has(path) and not are_along(path, ids, @ways))
  }
}

// Has everyone's short win, once each.
pub fn ShortWins.new(
  map: StateMap,
  start: StateId,
  intended: Size,
  ways: Ways,
  ids_by_state: Map<Str, Id>,
) -> ShortWins {
  proved require are_distinct(ways.nodes) and are_indexed(ids_by_state, ways)
  claim identical(result.ways, ways)
  claim every path: List<StateId> {
    if result.has(path) { is_shortcut(path, start, intended, map) }
  }

  claim every play in map.plays {
    if play.outcome is :won and lines.without_loops(play.events, start) returns path {
      if is_shortcut(path, start, intended, map) { result.has(path) }
    }
  }

  var wins = ShortWins { waiting: SortedMap.new(), ways: proof_only(ways) }
  for play in map.plays {
    path = path_of(play, map, start, intended) else continue
    wins.add(ids_along(path, ids_by_state, ways))
  }

  wins
}

fn ShortWins.add(edit self, take ids: List<Id>) {
  proved require every id in ids { is_node(@ways.nodes, id) }
  claim identical(@ways, old @ways)
  claim every path: List<StateId> {
    @has(path) == ((old self).has(path) or are_along(path, old ids, @ways))
  }

  _ = @waiting.put((ids.size, ids), ())
}

pub fn ShortWins.remove(edit self, ids: [Id]) {
  claim @is_without(ids, old self)

  _ = @waiting.remove((ids.size, copy ids))
}

// Returns the shortest, if it has fewer than this many moves.
pub fn ShortWins.shortest_under(self, moves: Size) -> List<Id>? {
  claim if result is some(ids) {
    ids.size <= moves
      and @have_at_least(ids.size - 1)
      and every id in ids { is_node(@ways.nodes, id) }
  } else {
    @have_at_least(moves)
  }

  claim every path: List<StateId> {
    if result is some(ids) and are_along(path, ids, @ways) { @has(path) }
  }

  (size, ids) = (try @waiting.first()).key
  if size - 1 < moves { ids } else { none }
}
