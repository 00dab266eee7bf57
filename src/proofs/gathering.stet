// What stays true as the search's paths and the players' wins are merged into one list.
part of shortcuts

// Whether each win that's waiting could be listed after `paths`.
spec fn come_before(paths: [List<StateId>], wins: ShortWins) -> Bool {
  opaque
  every waiting: List<StateId> {
    if wins.has(waiting) {
      every path in paths { path != waiting and path.size <= waiting.size }
    }
  }
}

// Whether a path of this many moves could be listed after `paths`, if it has a move that's neither
// in `shown` nor on `shortest`.
spec fn are_behind(
  paths: [List<StateId>],
  moves: Int,
  ways: Ways,
  shortest: [StateId],
  shown: Set<(Id, Id)>,
) -> Bool {
  opaque
  every path in paths {
    path.size <= moves + 1
      and (path.size <= moves or path == shortest or is_shown(path, ways, shown))
  }
}

proof fn path_is_new(
  paths: [List<StateId>],
  path: List<StateId>,
  link: Link,
  ways: Ways,
  shortest: [StateId],
  shown: Set<(Id, Id)>,
) {
  require are_behind(paths, link.length, ways, shortest, shown), path.size == link.length + 1
  require ways.links.has(link), not shown.has((link.before, link.after))
  require makes(path, shortest_ways.from_start(ways.nodes, link.before), ways, link)
  require not makes(shortest, shortest_ways.from_start(ways.nodes, link.before), ways, link)
  claim not paths.has(path)
}

proof fn paths_stay_behind(
  paths: [List<StateId>],
  moves: Int,
  ways: Ways,
  shortest: [StateId],
  shown: Set<(Id, Id)>,
  more: Set<(Id, Id)>,
) {
  require are_behind(paths, moves, ways, shortest, shown), every move in shown { more.has(move) }
  claim are_behind(paths, moves, ways, shortest, more)
}

spec fn Gathering.has_only_shortcuts(self, start: StateId, intended: Size, map: StateMap) -> Bool {
  every path in @paths { is_shortcut(path, start, intended, map) } and every path: List<StateId> {
    if @wins.has(path) { is_shortcut(path, start, intended, map) }
  }
}

// Whether this skips nothing, and has lost none of the paths or wins that `first` had.
spec fn Gathering.has_kept(self, first: Gathering) -> Bool {
  opaque
  @to_skip == 0 and first.paths.is_prefix_of(@paths) and every path: List<StateId> {
    if first.wins.has(path) { @paths.has(path) or @wins.has(path) }
  }
}

spec fn Gathering.goes_on_from(self, earlier: Gathering) -> Bool {
  earlier.paths.is_prefix_of(@paths) and every first: Gathering {
    if earlier.has_kept(first) { @has_kept(first) }
  }
}

// Whether each new path was one of `earlier`'s wins, with fewer than this many moves.
spec fn Gathering.only_added_wins(self, earlier: Gathering, moves: Int) -> Bool {
  every path in @paths {
    earlier.paths.has(path) or (earlier.wins.has(path) and path.size <= moves)
  }
    and every path: List<StateId> {
      if @wins.has(path) { earlier.wins.has(path) }
    }
}
