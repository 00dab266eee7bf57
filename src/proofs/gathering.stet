// What stays true as the three sources of shortcuts are merged into one list.
part of shortcuts

// Whether each win that's waiting could be listed after `paths`.
spec fn come_before(paths: [List<StateId>], wins: ShortWins) -> Bool {
  opaque
  every waiting: List<StateId> {
    if wins.has(waiting) {
      every path in paths { path != waiting and path.size <= waiting.size }
    }
  }
}

spec fn makes(path: [StateId], place: Int, ways: Ways, link: Link) -> Bool {
  path.get(place) == state_of(ways.nodes, link.before)
    and path.get(place + 1) == state_of(ways.nodes, link.after)
}

// Whether `covered` has each of the path's moves.
spec fn is_covered(path: [StateId], ways: Ways, covered: Set<(Id, Id)>) -> Bool {
  every i in 1..path.size {
    every link in ways.links {
      if makes(path, i - 1, ways, link) { covered.has((link.before, link.after)) }
    }
  }
}

// A path that makes a move which isn't yet covered can't be in the list already.
proof fn path_is_new(list: Gathering, ids: [Id], link: Link, ways: Ways) {
  require identical(list.wins.ways, ways), ways.links.has(link), not list.covers(link)
  require ids.get(shortest_ways.from_start(ways.nodes, link.before)) == link.before
  require ids.get(shortest_ways.from_start(ways.nodes, link.before) + 1) == link.after
  claim every path in list.paths { not are_along(path, ids, ways) }
}

spec fn Gathering.has_at_most(self, moves: Int) -> Bool {
  every path in @paths { path.size - 1 <= moves }
}

spec fn Gathering.has_only_shortcuts(self, start: StateId, intended: Size, map: StateMap) -> Bool {
  every path in @paths { is_shortcut(path, start, intended, map) } and every path: List<StateId> {
    if @wins.has(path) { is_shortcut(path, start, intended, map) }
  }
}

// Whether this skips nothing, so that its paths have each covered move, and it has lost none of the
// wins that `first` had.
spec fn Gathering.has_kept(self, first: Gathering) -> Bool {
  opaque
  @to_skip == 0 and lists_all(@paths, @wins.ways, @covered) and every path: List<StateId> {
    if first.wins.has(path) { @paths.has(path) or @wins.has(path) }
  }
}

spec fn Gathering.goes_on_from(self, earlier: Gathering) -> Bool {
  earlier.paths.is_prefix_of(@paths)
    and every move in earlier.covered { @covered.has(move) }
    and every first: Gathering {
      if earlier.has_kept(first) { @has_kept(first) }
    }
}

// Whether each new path was one of `earlier`'s wins, with fewer than this many moves.
spec fn Gathering.only_added_wins(self, earlier: Gathering, moves: Int) -> Bool {
  every path in @paths {
    earlier.paths.has(path) or (earlier.wins.has(path) and path.size <= moves)
  }
    and every path: List<StateId> {
      if @wins.has(path) { earlier.wins.has(path) }
    }
}
