// Searches the shortest solutions through a move for one that visits no state twice.
//
// A solution grows outward from its move, with one end going back to the start and the other on to
// a win. Neither half can repeat a state of its own, so they only have to miss each other. Ties can
// multiply, so the search doesn't try each path. It only ever leaves a state that the other half
// can no longer reach. Then the path so far doesn't matter, just where its ends are, and a dead end
// that's found once is a dead end for every path and every move.
//
// What the other half can reach follows from `Node.length`, which never rises on the way outward.
// While it stays the same, each move leads one farther from the start.
must only panic explicitly

part proofs/dead_ends, proofs/tie_search

import ./shortest_ways {
  afters, befores, from_start, Id, is_kept, is_link, is_move, is_node, leads_back, leads_on, length,
  Link, start_is_shortest, to_win, Ways,
}

// What a solution still lacks: the way from the start to `back`, the way from `on` to a win, and
// any gap between `back` and the move.
data Ends { back: Id, on: Id, gap: Gap = :closed }

// When the ends head toward each other, neither state is safe to leave. So `back` goes past `on`
// without settling on a way, which opens a gap up to where it stood. The gap is then closed from
// its other side, which is the direction that `on` goes, so the two can walk side by side.
type Gap = closed | opening(to: Id) | closing(from: Id, to: Id)

// Which end takes a step. `open` moves `back` past `on`, and `close` moves the gap's `from`.
type Step = back | on | open(to: Id) | close(to: Id)

// The bound on the effort, which README.md gives. A step is wasted if it has to be taken back. The
// search is exact until it has wasted its budget. Then each move still gets a little, so that one
// tangle doesn't hide the easy shortcuts after it, until as much again is gone.
pub const usual_budget = 5_000_000
const allowance_past_budget = 100

// This bounds the memory. Forgetting dead ends only costs steps.
const max_dead_ends = 1_000_000

pub type Search {
  budget: Size,
  wasted: Size = 0,
  give_up_at: Int = 0,                      // what `wasted` may reach during this move
  pub readonly has_given_up: Bool = false,  // on any move so far
  dead_ends: Set<Ends> = Set(),
  path: List<Id> = [],  // Each state has a fixed place in it, so one try overwrites another.
}

pub fn Search.new(budget: Size) -> Search { Search { budget } }

pub fn Search.is_spent(self) -> Bool { @wasted >= 2 * @budget }

// Whether `path` goes from the start to a win by recorded moves, and has no state twice.
pub spec fn is_simple_solution(ways: Ways, path: [Id]) -> Bool {
  path.size > 0
    and from_start(ways.nodes, path[0]) == 0
    and to_win(ways.nodes, path[path.size - 1]) == 0
    and every id in path { is_node(ways.nodes, id) }
    and every i in 1..path.size { is_move(ways.nodes, ways.moves, path[i - 1], path[i]) }
    and every j in 0..path.size {
      every i in 0..j { path[i] != path[j] }
    }
}

// A path, and the place in it from which one of its moves is made.
pub spec data Shortcut { path: List<Id>, place: Int }

// Whether `path` takes a shortest way to its move at `place`, and a shortest way on to a win, and
// has no state twice. If that move is a link, the path is short enough, and so is its shortcut.
pub spec fn is_simple_and_shortest(ways: Ways, path: [Id], place: Int) -> Bool {
  0 <= place < path.size - 1
    and every i in 0..=place { from_start(ways.nodes, path[i]) == i }
    and every i in place + 1..path.size { to_win(ways.nodes, path[i]) == path.size - 1 - i }
    and every i in 1..path.size { is_kept(ways.nodes, path[i - 1], path[i]) }
    and every j in 0..path.size {
      every i in 0..j { path[i] != path[j] }
    }
}

pub spec fn has_shortcut(ways: Ways, link: Link) -> Bool {
  can_finish(ways, Ends { back: link.before, on: link.after })
}

// Until the search gives up, whatever it takes for a dead end really is one.
pub spec fn Search.is_sound(self, ways: Ways) -> Bool {
  @has_given_up or every ends in @dead_ends { not can_finish(ways, ends) }
}

// Returns none if all the shortest solutions through `link` repeat a state, or if it gives up.
pub fn Search.solution_through(edit self, ways: Ways, link: Link) -> List<Id>? {
  proved require ways.links.has(link) and start_is_shortest(ways.nodes) and @is_sound(ways)
  claim if result is some(path) {
    is_simple_solution(ways, path) and path.size == link.length + 1
  }

  claim if result is some(path) {
    place = from_start(ways.nodes, link.before)
    path[place] == link.before and path[place + 1] == link.after
  }

  claim @stays_sound(old self, ways)
  claim if has_shortcut(ways, link) { result is not none or @has_given_up }

  ends = Ends { back: link.before, on: link.after }
  if @follows_a_dead_end(ways, link) {
    proof only_way_in_can_finish(ways, link, befores(ways.nodes, link.before)[0])
    @add_dead_end(ends)
    return none
  }

  @give_up_at = max(@budget, @wasted + allowance_past_budget)
  @path.truncate(link.length + 1)
  @path.grow_to(link.length + 1, link.after)
  if not @finish(ways, ends) { return none }

  @path
}

// Whether each shortest solution through `link` is also one through an earlier move that has no
// shortcut. This keeps each move of a long way round from walking the rest of it again.
fn Search.follows_a_dead_end(self, ways: Ways, link: Link) -> Bool {
  proved require is_node(ways.nodes, link.before)

  [previous] = link.before.befores else return false
  link.length == link.before.length() and @dead_ends.has(Ends { back: previous, on: link.before })
}

fn Search.add_dead_end(edit self, ends: Ends) {
  if @dead_ends.size == max_dead_ends { @dead_ends.clear() }
  @dead_ends.add(ends)
}

// Fills in the rest of the path, and returns false if that can't be done.
// allow(may-not-terminate): each call takes a step along the path, and only a gap is crossed twice.
fn Search.finish(edit self, ways: Ways, ends: Ends) -> Bool {
  proved require is_under_way(ways, @path, ends) and @is_sound(ways)
  claim keeps_the_middle(ways, old @path, @path, ends, result)
  claim if result { is_finished(ways, @path, ends) }
  claim @stays_sound(old self, ways)
  claim if can_finish(ways, ends) { result or @has_given_up }

  (back, on) = (ends.back, ends.on)
  if back == on or @dead_ends.has(ends) { return false }

  @path[back.from_start] = back
  @path[@path.size - 1 - on.to_win] = on
  is_done = match ends.gap {
    :opening(to) => @try_each(ways, ends, :open(to), back.befores)
    :closing(from, to) => @close_gap(ways, ends, from, to)
    :closed if is_behind(ways, on, back) => @try_each(ways, ends, :open(back), back.befores)
    :closed if on.to_win > 0 and on.length() >= back.length() =>
      @try_each(ways, ends, :on, on.afters)
    :closed => back.from_start == 0 or @try_each(ways, ends, :back, back.befores)
  }

  if not is_done { @add_dead_end(ends) }
  is_done
}

fn Search.try_each(edit self, ways: Ways, ends: Ends, step: Step, choices: [Id]) -> Bool {
  proved require is_under_way(ways, @path, ends) and is_safe(ways, @path, ends, step)
  proved require has_room(ways, ends, step) and @is_sound(ways)
  proved require every next in choices { is_choice(ways, ends, step, next) }
  claim keeps_the_middle(ways, old @path, @path, ends, result)
  claim if result { is_finished(ways, settled(ways, @path, ends, step), ends) }
  claim @stays_sound(old self, ways)
  claim if can_finish(ways, ends) and choices == all_choices(ways, ends, step) {
    result or @has_given_up
  }

  proof some_choice_can_finish(ways, @path, ends, step)
  for done, next in choices {
    invariant is_under_way(ways, @path, ends) and is_safe(ways, @path, ends, step)
    invariant @has_given_up
      or every tried in choices[..done] { not can_finish(ways, stepped(ways, ends, step, tried)) }

    if @wasted >= @give_up_at {
      @has_given_up = true
      break
    }

    spec before = @path
    farther = ends.after(ways, step, next)
    if @finish(ways, farther) {
      proof step_is_kept(ways, before, @path, ends, step, next)
      return true
    }

    proof step_is_taken_back(ways, before, @path, ends, step, next)
    @wasted += 1
  }

  false
}

fn Ends.after(self, ways: Ways, step: Step, next: Id) -> Ends {
  proved require is_node(ways.nodes, @on) and is_node(ways.nodes, next)
  claim result == stepped(ways, self, step, next)

  match step {
    :back => Ends { ..self, back: next }
    :on => Ends { ..self, on: next }
    :open(to) if is_behind(ways, @on, next) => Ends { ..self, back: next, gap: :opening(to) }
    :open(to) => Ends { ..self, back: next, gap: :closing(@back, to) }
    :close(to) => Ends { ..self, gap: :closing(next, to) }
  }
}

// Whichever of `from` and `on` is behind takes the next step.
fn Search.close_gap(edit self, ways: Ways, ends: Ends, from: Id, to: Id) -> Bool {
  proved require ends.gap == :closing(from, to) and ends.back != ends.on and @is_sound(ways)
  proved require is_under_way(ways, @path, ends)
    and @path[place_of_on(ways, @path, ends)] == ends.on
  claim keeps_the_middle(ways, old @path, @path, ends, result)
  claim if result { is_finished(ways, @path, ends) }
  claim @stays_sound(old self, ways)
  claim if can_finish(ways, ends) { result or @has_given_up }

  if from == ends.on or (from != to and not is_behind(ways, from, to)) { return false }
  if is_behind(ways, ends.on, from) { return @try_each(ways, ends, :on, ends.on.afters) }
  if from == to { return @finish(ways, Ends { ..ends, gap: :closed }) }

  // The way that opened the gap is sure to lead across, so it's kept in the path, and tried first.
  place = from.from_start
  is_done = (@path[place] == from and @try_each(ways, ends, :close(to), [@path[place + 1]]))
    or @try_each(ways, ends, :close(to), from.afters)
  if is_done { @path[place] = from }
  is_done
}

// Whether `one` could come before `other` in a solution that's a shortest through each of them.
fn is_behind(ways: Ways, one: Id, other: Id) -> Bool {
  proved require is_node(ways.nodes, one) and is_node(ways.nodes, other)

  one.length() == other.length() and one.from_start < other.from_start
}
