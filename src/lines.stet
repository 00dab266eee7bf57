// An attempt's line is the way that its player has come from the start, without what they undid.
import ./play { Event, StateId }

type Line {
  states: List<Str> = [],
  counts: Map<Str, Int> = Map(),  // how often each is in `states`, so that no undo has to search it
}
  claim every state: Str { (@counts.get(state) else 0) == @states.count_of(state) }

fn Line.new(start: Str) -> Line {
  var line = Line {}
  line.add(start)
  line
}

fn Line.add(edit self, state: Str) {
  from state

  @states.push(state)
  @counts.get_or_insert(state, 0) += 1
}

fn Line.drop_last(edit self) {
  last = @states.pop() else panic("a line is only cut back to a state that it has")
  @counts.get_or_insert(last, 0) -= 1
}

// Cuts the line back to the last place where it has `state`, or adds that if there's none.
fn Line.return_to(edit self, state: Str) {
  from state

  claim if (old @states).has(state) {
    @states.is_prefix_of(old @states) and @states.last() == state
  } else {
    @states == old @states + [state]
  }

  if (@counts.get(state) else 0) == 0 { return @add(state) }
  while @states.last() != state { @drop_last() }
}

fn Line.follow(edit self, event: Event) {
  from event

  match event {
    :move(move) => @add(move.after)
    :undo(undo) => @return_to(undo.after)
    :restart => while @states.size > 1 { @drop_last() }
    :win(_) | :quit => {}
  }
}

pub spec fn has_no_repeat(path: [StateId]) -> Bool {
  every later in 0..path.size { not path[..later].has(path[later]) }
}

// Returns the line after `events`, with each loop cut out as it closes.
pub fn without_loops(events: [Event], start: StateId) -> List<StateId> {
  claim result.first() == start and has_no_repeat(result)

  var line = Line(start)
  for event in events { line.follow(event) }

  // Closing a loop does to a path just what an undo does to a line. It goes back to a state that
  // the path already has, and any other state is added.
  var path = Line(start)
  for state in line.states {
    invariant path.states.first() == start
    invariant every later in 0..path.states.size {
      not path.states[..later].has(path.states[later])
    }

    path.return_to(state)
  }

  path.states.map(state => StateId(state))
}

// For each event that added a state to the line, the position of any that cut it off again.
pub fn cuts(events: [Event], start: StateId) -> List<Int?> {
  var found = List<Int?>.filled(events.size, none)

  // `added_at` has a position for each of the line's states after the start.
  var line = Line(start), added_at = List<Int>()
  for at, event in events {
    line.follow(event)
    steps = line.states.size - 1
    if steps > added_at.size { added_at.push(at) }
    for earlier in added_at[steps..] { found[earlier] = at }
    added_at.truncate(steps)
  }

  found
}
