// Searches the shortest solutions through a move for one that visits no state twice.
//
// A solution grows outward from its move, with one end going back to the start and the other on to
// a win. Neither half can repeat a state of its own, so they only have to miss each other. Ties can
// multiply, so the search doesn't try each path. It only ever leaves a state that the other half
// can no longer reach. Then the path so far doesn't matter, just where its ends are, and a dead end
// that's found once is a dead end for every path and every move.
//
// What the other half can reach follows from `Node.length`, which never rises on the way outward.
// While it stays the same, each move leads one farther from the start.
import ./shortest_ways { Id, Link, Ways }

// What a solution still lacks: the way from the start to `back`, the way from `on` to a win, and
// any gap between `back` and the move.
data Ends { back: Id, on: Id, gap: Gap? = none }
data Gap { from: Id, to: Id }

// `path` is the solution being built. Each state has a fixed place in it, so one try overwrites
// another.
pub type Search { path: List<Id> = [], dead_ends: Set<Ends> = Set() }

pub fn Search.new() -> Search { Search {} }

pub fn Search.solution_through(edit self, ways: Ways, link: Link) -> List<Id>? {
  @path.truncate(link.length + 1)
  @path.grow_to(link.length + 1, link.after)
  if @finish(ways, Ends { back: link.before, on: link.after }) { @path } else { none }
}

// Fills in the rest of the path, and returns false if that can't be done.
// allow(may-not-terminate): each call takes a step along the path, and only a gap is crossed twice.
fn Search.finish(edit self, ways: Ways, ends: Ends) -> Bool {
  if is_stuck(ways, ends) or @dead_ends.has(ends) { return false }

  (back, on) = (ends.back, ends.on)
  @path[back.from_start] = back
  @path[@path.size - 1 - on.to_win] = on
  is_finished = if is_behind(ways, on, back) {
    // The ends head toward each other, so neither state is safe to leave. `back` goes past `on`
    // anyway, and the states that it crosses are a gap, to be chosen afterward.
    gap = Gap { from: back, to: ends.gap?.to else back }
    back.befores.any(next => @finish(ways, Ends { back: next, on, gap }))
  } else if ends.gap is some(gap) {
    @close_gap(ways, ends, gap)
  } else if on.to_win > 0 and on.length() >= back.length() {
    on.afters.any(next => @finish(ways, Ends { back, on: next }))
  } else {
    back.from_start == 0 or back.befores.any(next => @finish(ways, Ends { back: next, on }))
  }

  if not is_finished { @dead_ends.add(ends) }
  is_finished
}

// A gap is filled in the direction that `on` goes, side by side with it. Whichever of the two is
// behind takes the next step.
fn Search.close_gap(edit self, ways: Ways, ends: Ends, gap: Gap) -> Bool {
  if is_behind(ways, ends.on, gap.from) {
    return ends.on.afters.any(next => @finish(ways, Ends { ..ends, on: next }))
  }

  place = gap.from.from_start
  if gap.from == gap.to { return @finish(ways, Ends { ..ends, gap: none }) }

  // The way that `back` came is tried first, since it's sure to lead across.
  is_finished = @path[place] == gap.from and @finish(ways, narrowed(ends, gap, @path[place + 1]))
    or gap.from.afters.any(next => @finish(ways, narrowed(ends, gap, next)))
  if is_finished { @path[place] = gap.from }
  is_finished
}

fn narrowed(ends: Ends, gap: Gap, from: Id) -> Ends { Ends { ..ends, gap: Gap { ..gap, from } } }

// Whether the two halves have met, or the way across a gap has missed its far side.
fn is_stuck(ways: Ways, ends: Ends) -> Bool {
  if ends.on == ends.back { return true }
  gap = ends.gap else return false
  gap.from == ends.on or (gap.from != gap.to and not is_behind(ways, gap.from, gap.to))
}

// Whether `one` could come before `other` in a solution that's a shortest through each of them.
fn is_behind(ways: Ways, one: Id, other: Id) -> Bool {
  one.length() == other.length() and one.from_start < other.from_start
}
