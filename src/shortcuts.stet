// Solutions that are shorter than the designer intended.
//
// There can be exponentially many, so the list is merged from three sources. It goes by length, and
// paths of one length come in this order:
//
// 1. The solution that `…/solution` shows. The search can't be left to find it, since it may have
//    no moves, the search may give up, and of several that tie it may choose another.
// 2. For each recorded move that no earlier path makes, a shortest solution through it that visits
//    no state twice, if tie_search finds one. These go in the order of `Ways.links`.
// 3. The players' own short wins that aren't yet listed, in the order that `ShortWins` keeps.
must only panic explicitly

part proofs/gathering, proofs/shortcuts

import ./distances { Distances, follows }
import ./lines { has_no_repeat }
import ./play { Move, StateId }
import ./short_wins { ShortWins }
import ./shortest_ways {
  are_along, are_distinct, are_measured, distances_from, Id, ids_along, is_backward, is_kept,
  is_node, Link, measures_from, state_of, states_along, Ways,
}
import ./state_map { is_shortcut, StateMap }
import ./tie_search { Search }

// Whether `path` gets to its move at `place` in the fewest moves, and wins in the fewest after it.
spec fn is_shortest_through(
  path: [StateId],
  place: Int,
  map: StateMap,
  to_start: Distances,
) -> Bool {
  0 <= place < path.size - 1
    and to_start.get(path[place]) is some(before)
    and map.distance(path[place + 1]) is some(after)
    and before == place
    and before + 1 + after == path.size - 1
}

spec fn has_move(paths: [List<StateId>], before: StateId, after: StateId) -> Bool {
  any path in paths {
    any i in 1..path.size { path[i - 1] == before and path[i] == after }
  }
}

// Whether every move that has a shortcut is in one of `paths`.
spec fn is_whole(
  paths: [List<StateId>],
  map: StateMap,
  start: StateId,
  to_start: Distances,
  intended: Size,
) -> Bool {
  opaque
  every path: List<StateId> {
    every place in 0..path.size - 1 {
      if is_shortcut(path, start, intended, map)
          and is_shortest_through(path, place, map, to_start) {
        has_move(paths, path[place], path[place + 1])
      }
    }
  }
}

// Each path comes once, and the shortest come first.
spec fn is_in_order(paths: [List<StateId>]) -> Bool {
  every later in 0..paths.size {
    every earlier in 0..later {
      paths[earlier] != paths[later] and paths[earlier].size <= paths[later].size
    }
  }
}

// Each shortcut has its whole path, so a page of them can be far larger than the map.
pub const max_states_on_page = 1_000_000

// Unless `may_be_incomplete`, no shortcut is missing from `paths` or from those that were skipped.
pub data Listing { paths: List<List<StateId>> = [], may_be_incomplete: Bool = false }

// Returns up to `count` shortcuts, shortest first, after leaving out the first `skip`.
pub fn find(
  map: StateMap,
  start: StateId,
  intended: Size,
  skip: Size,
  count: Size,
  budget: Size = tie_search.usual_budget,
) -> Listing {
  // Nobody asks for more than a page can hold, and one to tell whether there's another page.
  proved require (count - 1) * intended <= max_states_on_page
  claim result.paths.size <= count

  claim every path in result.paths { is_shortcut(path, start, intended, map) }
  claim is_in_order(result.paths)

  // If the level can be won too soon, the designer is shown the quickest way.
  claim if skip == 0 and count > 0 and map.distance(start) is some(best) and best < intended {
    result.paths.size > 0 and result.paths[0].size == best + 1
  }

  // A list that fits on its page, and gives no warning, leaves nothing out.
  claim if distances_from(start, map) returns to_start {
    if skip == 0 and result.paths.size < count and not result.may_be_incomplete {
      is_whole(result.paths, map, start, to_start, intended)
    }
  }

  // Warning or not, it has each winner's line without its loops, if that's a shortcut.
  claim every play in map.plays {
    if play.outcome is :won and lines.without_loops(play.events, start) returns path {
      if skip == 0 and result.paths.size < count and is_shortcut(path, start, intended, map) {
        result.paths.has(path)
      }
    }
  }

  proof none_beats_the_shortest(map, start, intended)
  shortest = map.solution(start) else return Listing {}
  if shortest.size - 1 >= intended or count == 0 { return Listing {} }

  ways = Ways(map, start, intended)
  ids_by_state = ways.ids_by_state()
  var list = Gathering { to_skip: skip, wins: ShortWins(map, start, intended, ways, ids_by_state) }
  spec at_first = list

  // The shortest solution goes first. It's added like any path, so no other source repeats it.
  list.add(ids_along(shortest, ids_by_state, ways), ways)

  var search = Search(budget), has_stopped = false
  for done, link in ways.links {
    invariant identical(list.wins.ways, ways) and list.paths.size <= count
    invariant list.has_only_shortcuts(start, intended, map) and search.is_sound(ways)
    invariant if ways.links.get(done) is some(next) { list.has_at_most(next.length) }
    invariant skip > 0 or (list.has_kept(at_first) and list.paths.first() == shortest)
    invariant search.has_given_up or are_settled(ways.links[..done], ways, list.covered)

    // A win waits until the search is past its length, and so can't find it too.
    list.add_wins(link.length, count, ways)
    if list.paths.size == count { break }

    if list.covers(link) { continue }
    if search.is_spent() {
      has_stopped = true
      break
    }

    ids = search.solution_through(ways, link) else continue
    prove is_shortcut(states_along(ids, ways), start, intended, map)
    proof path_is_new(list, ids, link, ways)
    list.add(ids, ways)
  }

  list.add_wins(intended, count, ways)
  prove skip > 0 or list.has_kept(at_first)
  proof no_move_is_left_out(ways, map, start, intended, list.paths, list.covered)
  Listing { paths: list.paths, may_be_incomplete: has_stopped or search.has_given_up }
}

// The list so far. Paths that come before the page are worked out too, but only counted.
type Gathering {
  paths: List<List<StateId>> = [],  // those on the page
  to_skip: Size,
  covered: Set<(Id, Id)> = Set(),  // the moves of every path so far, even one that was skipped
  wins: ShortWins,                 // those that are still to come
}
  claim is_in_order(@paths) and come_before(@paths, @wins)
  claim every path in @paths { is_covered(path, @wins.ways, @covered) }

// Whether a path so far makes this move. The shortest come first, so that's the move's shortcut.
fn Gathering.covers(self, link: Link) -> Bool { @covered.has((link.before, link.after)) }

// Adds or skips the list's next path, from whichever source. A win by that path no longer waits.
fn Gathering.add(edit self, ids: [Id], ways: Ways) {
  proved require identical(@wins.ways, ways) and every id in ids { is_node(ways.nodes, id) }
  proved require every path in @paths { path.size <= ids.size and not are_along(path, ids, ways) }
  proved require @wins.have_at_least(ids.size - 1)
  claim @wins.is_without(ids, old @wins) and @goes_on_from(old self)
  claim every i in 1..ids.size { @covered.has((ids[i - 1], ids[i])) }
  claim @paths
    == if old @to_skip == 0 { old @paths + [states_along(ids, ways)] } else { old @paths }

  spec path = states_along(ids, ways)
  proof path_lists_its_moves(@paths, path, ids, ways)
  @wins.remove(ids)
  add_moves(edit @covered, ids)
  prove is_covered(path, ways, @covered)
  if @to_skip == 0 { @paths.push(states_along(ids, ways)) } else { @to_skip -= 1 }
}

// Adds or skips the wins that have fewer than this many moves, until there are `count` paths.
fn Gathering.add_wins(edit self, moves: Size, count: Size, ways: Ways) {
  proved require identical(@wins.ways, ways) and @paths.size <= count
  claim identical(@wins.ways, ways) and @paths.size <= count
  claim @goes_on_from(old self) and @only_added_wins(old self, moves)
  claim @paths.size == count or @wins.have_at_least(moves)

  while @paths.size < count {
    ids = @wins.shortest_under(moves) else return
    spec path = states_along(ids, ways)
    prove @wins.has(path)
    @add(ids, ways)
  }
}

fn add_moves(edit moves: Set<(Id, Id)>, ids: [Id]) {
  claim every move in old moves { moves.has(move) }
  claim every i in 1..ids.size { moves.has((ids[i - 1], ids[i])) }
  claim every move in moves {
    (old moves).has(move) or any i in 1..ids.size { move == (ids[i - 1], ids[i]) }
  }

  for i in 1..ids.size { moves.add((ids[i - 1], ids[i])) }
}
