// The shortcuts that players won by themselves, while they wait for their places in the list.
must only panic explicitly

import sorted { SortedMap }
import ./lines
import ./play { Move, Play, StateId }
import ./shortest_ways { Id, Ways }
import ./state_map { StateMap }

// Returns the attempt's line without its loops, if it was won and that's a short enough solution.
pub fn path_of(play: Play, map: StateMap, start: StateId, intended: Size) -> List<StateId>? {
  if play.outcome is not :won { return none }
  path = lines.without_loops(play.events, start)
  if path.size - 1 >= intended { return none }
  for i in 1..path.size {
    if not map.moves.has(Move { before: path[i - 1], after: path[i] }) { return none }
  }

  path
}

// Each key is a path's size and its nodes. Those are what the search returns, so a page that skips
// many shortcuts never has to spell out their states.
pub type ShortWins { waiting: SortedMap<(Size, List<Id>), ()> }

// Has everyone's short win but `listed`.
pub fn ShortWins.new(
  map: StateMap,
  start: StateId,
  intended: Size,
  ways: Ways,
  listed: [StateId],
) -> ShortWins {
  var id_of = Map<Str, Id>()
  for id: Id, node in ways.nodes { id_of[node.state] = id }

  var wins = ShortWins { waiting: SortedMap.new() }
  for play in map.plays {
    path = path_of(play, map, start, intended) else continue
    if path == listed { continue }
    ids = path.map(state => id_of.get(state) else panic("a shortcut's states have nodes"))
    _ = wins.waiting.put((ids.size, ids), ())
  }

  wins
}

pub fn ShortWins.remove(edit self, ids: [Id]) { _ = @waiting.remove((ids.size, copy ids)) }

// Removes and returns the shortest, if it has fewer than this many moves.
pub fn ShortWins.take_under(edit self, moves: Size) -> List<Id>? {
  first = try @waiting.first()
  if first.key.0 - 1 >= moves { return none }
  @waiting.pop_first()?.key.1
}
