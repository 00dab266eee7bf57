// Why the search only ever finds solutions that visit no state twice.
//
// `is_under_way` is true on the way outward, and `is_finished` on the way back from a success.
part of tie_search

spec fn place_of_on(ways: Ways, path: [Id], ends: Ends) -> Int {
  path.size - 1 - to_win(ways.nodes, ends.on)
}

// The last state of the part that still has to be reached from the start.
spec fn innermost(ends: Ends) -> Id {
  match ends.gap {
    :closed => ends.back
    :opening(to) | :closing(_, to) => to
  }
}

spec fn lies_behind(ways: Ways, one: Id, other: Id) -> Bool {
  length(ways.nodes, one) == length(ways.nodes, other)
    and from_start(ways.nodes, one) < from_start(ways.nodes, other)
}

// From the place `first` on, the path has part of a shortest way from the start to `last`.
spec fn leads_to(ways: Ways, path: [Id], first: Int, last: Id) -> Bool {
  end = from_start(ways.nodes, last)
  0 <= first <= end < path.size
    and path[end] == last
    and every i in first..=end {
      is_node(ways.nodes, path[i])
        and from_start(ways.nodes, path[i]) == i
        and length(ways.nodes, path[i]) <= length(ways.nodes, last)
    }
    and every i in first + 1..=end { is_move(ways.nodes, ways.moves, path[i - 1], path[i]) }
}

// The path ends with a shortest way from `on` to a win.
spec fn wins_from(ways: Ways, path: [Id], on: Id) -> Bool {
  first = path.size - 1 - to_win(ways.nodes, on)
  0 <= first
    and path[first] == on
    and every i in first..path.size {
      is_node(ways.nodes, path[i])
        and to_win(ways.nodes, path[i]) == path.size - 1 - i
        and length(ways.nodes, path[i]) <= length(ways.nodes, on)
    }
    and every i in first + 1..path.size { is_move(ways.nodes, ways.moves, path[i - 1], path[i]) }
}

// The same as `leads_to`, by states that the way on from `on` doesn't visit.
spec fn leads_clear_to(ways: Ways, path: [Id], first: Int, last: Id, on: Id) -> Bool {
  leads_to(ways, path, first, last)
    and to_win(ways.nodes, on) < path.size
    and every i in first..=from_start(ways.nodes, last) {
      every j in path.size - 1 - to_win(ways.nodes, on)..path.size { path[i] != path[j] }
    }
}

// The path still has the way that opened the gap.
spec fn crosses(ways: Ways, path: [Id], back: Id, to: Id) -> Bool {
  next = from_start(ways.nodes, back) + 1
  leads_to(ways, path, next, to)
    and is_move(ways.nodes, ways.moves, back, path[next])
    and length(ways.nodes, back) <= length(ways.nodes, to)
}

spec fn is_under_way(ways: Ways, path: [Id], ends: Ends) -> Bool {
  (nodes, back, on) = (ways.nodes, ends.back, ends.on)
  start_is_shortest(nodes)
    and is_node(nodes, back)
    and is_node(nodes, on)
    and from_start(nodes, innermost(ends)) < place_of_on(ways, path, ends)
    and match ends.gap {
      :closed => true
      :opening(to) => crosses(ways, path, back, to)
        and lies_behind(ways, on, back)
        and length(nodes, back) == length(nodes, to)
      :closing(from, to) => crosses(ways, path, back, to)
        and is_node(nodes, from)
        and length(nodes, on) <= length(nodes, to)
        and (length(nodes, on) < length(nodes, to) or not lies_behind(ways, on, back))
        and length(nodes, from) <= length(nodes, to)
        and (length(nodes, from) < length(nodes, to)
          or from_start(nodes, back) < from_start(nodes, from))
    }
}

spec fn is_finished(ways: Ways, path: [Id], ends: Ends) -> Bool {
  wins_from(ways, path, ends.on) and match ends.gap {
    :closed => leads_clear_to(ways, path, 0, ends.back, ends.on)
    :opening(to) => leads_clear_to(ways, path, 0, to, ends.on)
    :closing(from, to) => leads_clear_to(ways, path, 0, ends.back, ends.on)
      and leads_clear_to(ways, path, from_start(ways.nodes, from), to, ends.on)
      and path[from_start(ways.nodes, from)] == from
      and length(ways.nodes, from) == length(ways.nodes, to)
  }
}

// Nothing between the ends is overwritten, except for a gap that has been closed.
spec fn keeps_the_middle(ways: Ways, before: [Id], after: [Id], ends: Ends, is_done: Bool) -> Bool {
  last_written = from_start(ways.nodes, if is_done { innermost(ends) } else { ends.back })
  after.size == before.size
    and every i in last_written + 1..place_of_on(ways, before, ends) { after[i] == before[i] }
}

// The state that `step` leaves is in its place, and is out of the other half's reach, or in a gap.
spec fn is_safe(ways: Ways, path: [Id], ends: Ends, step: Step) -> Bool {
  (nodes, back, on) = (ways.nodes, ends.back, ends.on)
  back != on and match step {
    :back => path.get(from_start(nodes, back)) == back
      and ends.gap is :closed
      and (to_win(nodes, on) == 0 or length(nodes, on) < length(nodes, back))
    :on => path.get(place_of_on(ways, path, ends)) == on
      and length(nodes, on) >= length(nodes, back)
      and not lies_behind(ways, on, back)
      and (ends.gap is :closed or (ends.gap is :closing(from, _) and lies_behind(ways, on, from)))
    :open(to) => path.get(from_start(nodes, back)) == back
      and ends.gap is not :closing(_, _)
      and to == innermost(ends)
      and lies_behind(ways, on, back)
      and length(nodes, back) == length(nodes, to)
    :close(to) => ends.gap is :closing(from, _)
      and to == innermost(ends)
      and from != on
      and lies_behind(ways, from, to)
      and not lies_behind(ways, on, from)
  }
}

spec fn is_choice(ways: Ways, ends: Ends, step: Step, next: Id) -> Bool {
  match step {
    :back | :open(_) => leads_back(ways.nodes, ways.moves, ends.back, next)
    :on => leads_on(ways.nodes, ways.moves, ends.on, next)
    :close(_) => ends.gap is :closing(from, _)
      and is_move(ways.nodes, ways.moves, from, next)
      and length(ways.nodes, next) <= length(ways.nodes, from)
      and (length(ways.nodes, next) < length(ways.nodes, from)
        or from_start(ways.nodes, next) == from_start(ways.nodes, from) + 1)
  }
}

spec fn stepped(ways: Ways, ends: Ends, step: Step, next: Id) -> Ends {
  match step {
    :back => Ends { ..ends, back: next }
    :on => Ends { ..ends, on: next }
    :open(to) if lies_behind(ways, ends.on, next) => Ends { ..ends, back: next, gap: :opening(to) }
    :open(to) => Ends { ..ends, back: next, gap: :closing(ends.back, to) }
    :close(to) => Ends { ..ends, gap: :closing(next, to) }
  }
}

// A step that closes a gap only writes the state that it left once it has succeeded.
spec fn settled(ways: Ways, path: [Id], ends: Ends, step: Step) -> [Id] {
  if step is :close(_)
      and ends.gap is :closing(from, _)
      and from_start(ways.nodes, from) < path.size {
    path.with_item_at(from_start(ways.nodes, from), from)
  } else {
    path
  }
}

proof fn step_is_taken_back(
  ways: Ways,
  before: [Id],
  path: [Id],
  ends: Ends,
  step: Step,
  next: Id,
) {
  require is_under_way(ways, before, ends), is_safe(ways, before, ends, step)
  require is_choice(ways, ends, step, next)
  require keeps_the_middle(ways, before, path, stepped(ways, ends, step, next), false)
  claim keeps_the_middle(ways, before, path, ends, false)
  claim is_under_way(ways, path, ends)
  claim is_safe(ways, path, ends, step)
}

proof fn step_is_kept(ways: Ways, before: [Id], path: [Id], ends: Ends, step: Step, next: Id) {
  require is_under_way(ways, before, ends), is_safe(ways, before, ends, step)
  require is_choice(ways, ends, step, next)
  require keeps_the_middle(ways, before, path, stepped(ways, ends, step, next), true)
  require is_finished(ways, path, stepped(ways, ends, step, next))
  claim keeps_the_middle(ways, before, path, ends, true)
  claim is_finished(ways, settled(ways, path, ends, step), ends)
}
