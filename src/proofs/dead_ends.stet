// Why the search misses no shortcut until it gives up.
//
// From ends that lie on a shortcut, one of the choices leads to other ends that do. So those never
// become a dead end.
part of tie_search

// Giving up leaves false dead ends behind, so the search must never forget that it did.
spec fn Search.stays_sound(self, earlier: Search, ways: Ways) -> Bool {
  @is_sound(ways) and (@has_given_up or not earlier.has_given_up)
}

// Whether `id` is in its place on the way to the move that's made at `place`.
spec fn is_on_way_in(ways: Ways, path: [Id], place: Int, id: Id) -> Bool {
  from_start(ways.nodes, id) <= place and path.get(from_start(ways.nodes, id)) == id
}

spec fn lies_on(ways: Ways, shortcut: Shortcut, ends: Ends) -> Bool {
  (path, place) = (shortcut.path, shortcut.place)
  is_simple_and_shortest(ways, path, place)
    and is_on_way_in(ways, path, place, ends.back)
    and place < place_of_on(ways, path, ends)
    and path.get(place_of_on(ways, path, ends)) == ends.on
    and match ends.gap {
      :closed => true
      :opening(to) => is_on_way_in(ways, path, place, to)
      :closing(from, to) => is_on_way_in(ways, path, place, from)
        and is_on_way_in(ways, path, place, to)
        and (from == to or lies_behind(ways, from, to))
    }
}

spec fn can_finish(ways: Ways, ends: Ends) -> Bool {
  opaque
  any shortcut: Shortcut { lies_on(ways, shortcut, ends) }
}

proof fn ends_can_finish(ways: Ways, shortcut: Shortcut, ends: Ends) {
  require lies_on(ways, shortcut, ends)
  claim can_finish(ways, ends)
}

pub proof fn path_is_a_shortcut(ways: Ways, path: [Id], place: Int, link: Link) {
  require is_simple_and_shortest(ways, path, place),
    path[place] == link.before,
    path[place + 1] == link.after
  claim has_shortcut(ways, link)
}

proof fn length_rises_inward(ways: Ways, path: [Id], place: Int, i: Int, j: Int) {
  require is_simple_and_shortest(ways, path, place), 0 <= i <= j <= place
  claim length(ways.nodes, path[i]) <= length(ways.nodes, path[j])
  decreases j - i

  if i < j { length_rises_inward(ways, path, place, i, j - 1) }
}

// The choice that works is the shortcut's own next state, in the direction of the step.
proof fn shortcut_goes_on(ways: Ways, so_far: [Id], ends: Ends, step: Step, shortcut: Shortcut) {
  require is_under_way(ways, so_far, ends),
    is_safe(ways, so_far, ends, step),
    has_room(ways, ends, step)
  require lies_on(ways, shortcut, ends)
  claim any next in all_choices(ways, ends, step) {
    can_finish(ways, stepped(ways, ends, step, next))
  }

  (path, place) = (shortcut.path, shortcut.place)
  match step {
    :back | :open(_) => {
      at = from_start(ways.nodes, ends.back)
      prove is_kept(ways.nodes, path[at - 1], path[at])
    }
    :on => {
      at = place_of_on(ways, path, ends)
      prove all_choices(ways, ends, step).has(path[at + 1])
    }
    :close(to) => if ends.gap is :closing(from, _) {
      at = from_start(ways.nodes, from)
      length_rises_inward(ways, path, place, at, at + 1)
      length_rises_inward(ways, path, place, at + 1, from_start(ways.nodes, to))
      prove is_kept(ways.nodes, path[at], path[at + 1])
      prove all_choices(ways, ends, step).has(path[at + 1])
      ends_can_finish(ways, shortcut, stepped(ways, ends, step, path[at + 1]))
    }
  }
}

// Whether the end that takes `step` has any way left to go.
spec fn has_room(ways: Ways, ends: Ends, step: Step) -> Bool {
  match step {
    :back => from_start(ways.nodes, ends.back) > 0
    :on => to_win(ways.nodes, ends.on) > 0
    :open(_) | :close(_) => true
  }
}

spec fn all_choices(ways: Ways, ends: Ends, step: Step) -> [Id] {
  match step {
    :back | :open(_) => befores(ways.nodes, ends.back)
    :on => afters(ways.nodes, ends.on)
    :close(_) => if ends.gap is :closing(from, _) { afters(ways.nodes, from) } else { [] }
  }
}

proof fn some_choice_can_finish(ways: Ways, so_far: [Id], ends: Ends, step: Step) {
  require is_under_way(ways, so_far, ends),
    is_safe(ways, so_far, ends, step),
    has_room(ways, ends, step)
  claim if can_finish(ways, ends) {
    any next in all_choices(ways, ends, step) { can_finish(ways, stepped(ways, ends, step, next)) }
  }

  prove every shortcut: Shortcut {
    if lies_on(ways, shortcut, ends) {
      any next in all_choices(ways, ends, step) {
        can_finish(ways, stepped(ways, ends, step, next))
      }
    }
  } by {
    shortcut_goes_on(ways, so_far, ends, step, shortcut)
  }
}

// Where there's only one way in to a move, the move's shortcut is also one through that way.
proof fn only_way_in_can_finish(ways: Ways, link: Link, previous: Id) {
  require ways.links.has(link), link.length == length(ways.nodes, link.before)
  require befores(ways.nodes, link.before) == [previous]
  claim if has_shortcut(ways, link) { can_finish(ways, Ends { back: previous, on: link.before }) }

  (ends, way_in) =
    (Ends { back: link.before, on: link.after }, Ends { back: previous, on: link.before })
  at = from_start(ways.nodes, link.before)
  prove every shortcut: Shortcut {
    if lies_on(ways, shortcut, ends) { can_finish(ways, way_in) }
  } by {
    // The shortcut may join these ends by other moves, so put the link in their place.
    path = shortcut.path[..at + 1] + shortcut.path[place_of_on(ways, shortcut.path, ends)..]
    ends_can_finish(ways, Shortcut { path, place: at - 1 }, way_in)
  }
}
