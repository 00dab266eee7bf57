// Searches the shortest solutions through a move for one that visits no state twice.
//
// A solution grows outward from its move, with one end going back to the start and the other on to
// a win. Neither half can repeat a state of its own, so they only have to miss each other. Ties can
// multiply, so the search doesn't try each path. It only ever leaves a state that the other half
// can no longer reach. Then the path so far doesn't matter, just where its ends are, and a dead end
// that's found once is a dead end for every path and every move.
//
// What the other half can reach follows from `Node.length`, which never rises on the way outward.
// While it stays the same, each move leads one farther from the start.
import ./shortest_ways { Id, Link, Ways }

// What a solution still lacks: the way from the start to `back`, the way from `on` to a win, and
// any gap between `back` and the move.
data Ends { back: Id, on: Id, gap: Gap = :closed }

// When the ends head toward each other, neither state is safe to leave. So `back` goes past `on`
// without settling on a way, which opens a gap up to where it stood. The gap is then closed from
// its other side, which is the direction that `on` goes, so the two can walk side by side.
type Gap = closed | opening(to: Id) | closing(from: Id, to: Id)

// The bound on the effort, which README.md gives. A step is wasted if it has to be taken back. The
// search is exact until it has wasted its budget. Then each move still gets a little, so that one
// tangle doesn't hide the easy shortcuts after it, until as much again is gone.
pub const usual_budget = 5_000_000
const allowance_past_budget = 100

// This bounds the memory. Forgetting dead ends only costs steps.
const max_dead_ends = 1_000_000

pub type Search {
  budget: Size,
  wasted: Size = 0,
  give_up_at: Size = 0,  // what `wasted` may reach during this move
  dead_ends: Set<Ends> = Set(),
  path: List<Id> = [],  // Each state has a fixed place in it, so one try overwrites another.
}

pub fn Search.new(budget: Size) -> Search { Search { budget } }

pub fn Search.is_spent(self) -> Bool { @wasted >= 2 * @budget }

// Returns none if all the shortest solutions through `link` repeat a state, or if it gives up.
pub fn Search.solution_through(edit self, ways: Ways, link: Link) -> List<Id>? {
  @give_up_at = max(@budget, @wasted + allowance_past_budget)
  @path.truncate(link.length + 1)
  @path.grow_to(link.length + 1, link.after)
  if @finish(ways, Ends { back: link.before, on: link.after }) { @path } else { none }
}

// Fills in the rest of the path, and returns false if that can't be done.
// allow(may-not-terminate): each call takes a step along the path, and only a gap is crossed twice.
fn Search.finish(edit self, ways: Ways, ends: Ends) -> Bool {
  (back, on) = (ends.back, ends.on)
  if back == on or @dead_ends.has(ends) { return false }

  @path[back.from_start] = back
  @path[@path.size - 1 - on.to_win] = on
  is_finished = match ends.gap {
    :opening(to) => @open_gap(ways, ends, to)
    :closing(from, to) => @close_gap(ways, ends, from, to)
    :closed if is_behind(ways, on, back) => @open_gap(ways, ends, back)
    :closed if on.to_win > 0 and on.length() >= back.length() =>
      @try_each(ways, on.afters, next => Ends { back, on: next })
    :closed =>
      back.from_start == 0 or @try_each(ways, back.befores, next => Ends { back: next, on })
  }

  if not is_finished {
    if @dead_ends.size == max_dead_ends { @dead_ends.clear() }
    @dead_ends.add(ends)
  }

  is_finished
}

fn Search.try_each(edit self, ways: Ways, choices: [Id], step_to: fn(Id) -> Ends) -> Bool {
  for next in choices {
    if @wasted >= @give_up_at { break }
    if @finish(ways, step_to(next)) { return true }
    @wasted += 1
  }

  false
}

fn Search.open_gap(edit self, ways: Ways, ends: Ends, to: Id) -> Bool {
  @try_each(ways, ends.back.befores, next => Ends {
    back: next,
    on: ends.on,
    gap: if is_behind(ways, ends.on, next) { :opening(to) } else { :closing(ends.back, to) },
  })
}

// Whichever of `from` and `on` is behind takes the next step.
fn Search.close_gap(edit self, ways: Ways, ends: Ends, from: Id, to: Id) -> Bool {
  if from == ends.on or (from != to and not is_behind(ways, from, to)) { return false }
  if is_behind(ways, ends.on, from) {
    return @try_each(ways, ends.on.afters, next => Ends { ..ends, on: next })
  }

  if from == to { return @finish(ways, Ends { ..ends, gap: :closed }) }

  // The way that opened the gap is sure to lead across, so it's kept in the path, and tried first.
  place = from.from_start
  is_finished = (@path[place] == from
      and @try_each(ways, [@path[place + 1]], next => Ends { ..ends, gap: :closing(next, to) }))
    or @try_each(ways, from.afters, next => Ends { ..ends, gap: :closing(next, to) })
  if is_finished { @path[place] = from }
  is_finished
}

// Whether `one` could come before `other` in a solution that's a shortest through each of them.
fn is_behind(ways: Ways, one: Id, other: Id) -> Bool {
  one.length() == other.length() and one.from_start < other.from_start
}
