// Solutions that are shorter than the designer intended.
//
// There can be exponentially many, so this shows one for each recorded move: a shortest solution
// through that move, if any of the shortest visits no state twice. It also shows each player's own.
must only panic explicitly

part proofs/gathering, proofs/shortcuts

import ./distances { Distances, follows }
import ./lines { has_no_repeat }
import ./play { Move, StateId }
import ./short_wins { ShortWins }
import ./shortest_ways {
  are_along, are_distinct, are_measured, distances_from, Id, is_backward, is_kept, is_node, Link,
  measures_from, state_of, states_along, Ways,
}
import ./state_map { is_shortcut, StateMap }
import ./tie_search { Search }

// Whether `path` gets to its move at `place` in the fewest moves, and wins in the fewest after it.
spec fn is_shortest_through(
  path: [StateId],
  place: Int,
  map: StateMap,
  to_start: Distances,
) -> Bool {
  0 <= place < path.size - 1
    and to_start.get(path[place]) is some(before)
    and map.distance(path[place + 1]) is some(after)
    and before == place
    and before + 1 + after == path.size - 1
}

spec fn has_move(paths: [List<StateId>], before: StateId, after: StateId) -> Bool {
  any path in paths {
    any i in 1..path.size { path[i - 1] == before and path[i] == after }
  }
}

// Whether every move that has a shortcut is in one of `paths`.
spec fn is_whole(
  paths: [List<StateId>],
  map: StateMap,
  start: StateId,
  to_start: Distances,
  intended: Size,
) -> Bool {
  opaque
  every path: List<StateId> {
    every place in 0..path.size - 1 {
      if is_shortcut(path, start, intended, map)
          and is_shortest_through(path, place, map, to_start) {
        has_move(paths, path[place], path[place + 1])
      }
    }
  }
}

// Each path comes once, and the shortest come first.
spec fn is_in_order(paths: [List<StateId>]) -> Bool {
  every later in 0..paths.size {
    every earlier in 0..later {
      paths[earlier] != paths[later] and paths[earlier].size <= paths[later].size
    }
  }
}

// Each shortcut has its whole path, so a page of them can be far larger than the map.
pub const max_states_on_page = 1_000_000

// Unless `may_be_incomplete`, no shortcut is missing from `paths` or from those that were skipped.
pub data Listing { paths: List<List<StateId>> = [], may_be_incomplete: Bool = false }

// Returns up to `count` shortcuts, shortest first, after leaving out the first `skip`.
pub fn find(
  map: StateMap,
  start: StateId,
  intended: Size,
  skip: Size,
  count: Size,
  budget: Size = tie_search.usual_budget,
) -> Listing {
  // Nobody asks for more than a page can hold, and one to tell whether there's another page.
  proved require (count - 1) * intended <= max_states_on_page
  claim result.paths.size <= count

  claim every path in result.paths { is_shortcut(path, start, intended, map) }
  claim is_in_order(result.paths)

  // If the level can be won too soon, the designer is shown the quickest way.
  claim if skip == 0 and count > 0 and map.distance(start) is some(best) and best < intended {
    result.paths.size > 0 and result.paths[0].size == best + 1
  }

  // A list that fits on its page, and gives no warning, leaves nothing out.
  claim if distances_from(start, map) returns to_start {
    if skip == 0 and result.paths.size < count and not result.may_be_incomplete {
      is_whole(result.paths, map, start, to_start, intended)
    }
  }

  // Warning or not, it has each winner's line without its loops, if that's a shortcut.
  claim every play in map.plays {
    if play.outcome is :won and lines.without_loops(play.events, start) returns path {
      if skip == 0 and result.paths.size < count and is_shortcut(path, start, intended, map) {
        result.paths.has(path)
      }
    }
  }

  proof none_beats_the_shortest(map, start, intended)
  shortest = map.solution(start) else return Listing {}
  if shortest.size - 1 >= intended or count == 0 { return Listing {} }

  ways = Ways(map, start, intended)
  var found = Gathering(shortest, ShortWins(map, start, intended, ways, shortest), skip)
  var search = Search(budget), shown = Set<(Id, Id)>(), has_stopped = false
  spec at_first = found
  for done, link in ways.links {
    invariant identical(found.wins.ways, ways) and found.paths.size <= count
    invariant if ways.links.get(done) is some(next) {
      are_behind(found.paths, next.length, ways, shortest, shown)
    }

    invariant search.is_sound(ways)
    invariant found.has_only_shortcuts(start, intended, map)
    invariant skip > 0 or (found.has_kept(at_first) and lists_all(found.paths, ways, shown))
    invariant search.has_given_up or are_settled(ways.links[..done], ways, shortest, shown)

    // A win waits until the search is past its length, and so can't find it too.
    found.add_wins(link.length, count, ways)
    prove are_behind(found.paths, link.length, ways, shortest, shown)
    prove if ways.links.get(done + 1) is some(next) { link.length <= next.length }
    if found.paths.size == count { break }

    // Shortcuts come shortest first, so an earlier one with this move is a shortest through it.
    if shown.has((link.before, link.after)) or is_on(shortest, ways, link) { continue }
    if search.is_spent() {
      has_stopped = true
      break
    }

    ids = search.solution_through(ways, link) else continue
    spec path = states_along(ids, ways)
    prove is_shortcut(path, start, intended, map)
    proof path_is_new(found.paths, path, link, ways, shortest, shown)
    proof path_lists_its_moves(found.paths, path, ids, ways)
    spec shown_before = shown
    show(edit shown, ids)
    prove is_shown(path, ways, shown)
    proof paths_stay_behind(found.paths, link.length, ways, shortest, shown_before, shown)
    found.add(ids, ways)
    prove are_behind(found.paths, link.length, ways, shortest, shown)
  }

  found.add_wins(intended, count, ways)
  prove skip > 0 or (found.has_kept(at_first) and found.paths.first() == shortest)
  proof no_move_is_left_out(ways, map, start, intended, found.paths, shown)
  Listing { paths: found.paths, may_be_incomplete: has_stopped or search.has_given_up }
}

// A page's paths so far, and the wins that haven't yet been added or skipped.
type Gathering { paths: List<List<StateId>>, to_skip: Size, wins: ShortWins }
  claim is_in_order(@paths) and come_before(@paths, @wins)

fn Gathering.new(shortest: List<StateId>, take wins: ShortWins, skip: Size) -> Gathering {
  proved require come_before([shortest], wins)

  if skip == 0 { return Gathering { paths: [shortest], to_skip: 0, wins } }
  Gathering { paths: [], to_skip: skip - 1, wins }
}

// Adds or skips the list's next path.
fn Gathering.add(edit self, ids: [Id], ways: Ways) {
  proved require identical(@wins.ways, ways) and every id in ids { is_node(ways.nodes, id) }
  proved require every path in @paths { path.size <= ids.size and not are_along(path, ids, ways) }
  proved require @wins.have_at_least(ids.size - 1)
  claim @wins.is_without(ids, old @wins) and @goes_on_from(old self)
  claim @paths
    == if old @to_skip == 0 { old @paths + [states_along(ids, ways)] } else { old @paths }

  @wins.remove(ids)
  if @to_skip == 0 { @paths.push(states_along(ids, ways)) } else { @to_skip -= 1 }
}

// Adds or skips the wins that have fewer than this many moves, until there are `count` paths.
fn Gathering.add_wins(edit self, moves: Size, count: Size, ways: Ways) {
  proved require identical(@wins.ways, ways) and @paths.size <= count
  claim identical(@wins.ways, ways) and @paths.size <= count
  claim @goes_on_from(old self) and @only_added_wins(old self, moves)
  claim @paths.size == count or @wins.have_at_least(moves)
  claim every shown: Set<(Id, Id)> {
    if lists_all(old @paths, ways, shown) { lists_all(@paths, ways, shown) }
  }

  while @paths.size < count {
    ids = @wins.shortest_under(moves) else return
    spec path = states_along(ids, ways)
    prove @wins.has(path)
    @add(ids, ways)
  }
}

// Whether `shown` has each of the path's moves.
spec fn is_shown(path: [StateId], ways: Ways, shown: Set<(Id, Id)>) -> Bool {
  every i in 1..path.size {
    every link in ways.links {
      if makes(path, i - 1, ways, link) { shown.has((link.before, link.after)) }
    }
  }
}

spec fn makes(path: [StateId], place: Int, ways: Ways, link: Link) -> Bool {
  path.get(place) == state_of(ways.nodes, link.before)
    and path.get(place + 1) == state_of(ways.nodes, link.after)
}

fn show(edit shown: Set<(Id, Id)>, ids: [Id]) {
  claim every move in old shown { shown.has(move) }
  claim every i in 1..ids.size { shown.has((ids[i - 1], ids[i])) }
  claim every move in shown {
    (old shown).has(move) or any i in 1..ids.size { move == (ids[i - 1], ids[i]) }
  }

  for i in 1..ids.size { shown.add((ids[i - 1], ids[i])) }
}

fn is_on(shortest: [StateId], ways: Ways, link: Link) -> Bool {
  proved require ways.links.has(link)

  place = link.before.from_start
  shortest.get(place) == link.before.state and shortest.get(place + 1) == link.after.state
}
