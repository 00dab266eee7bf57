// Loads what was played from the store: one attempt's events, or a whole revision's map.
//
// Its claims say in two ways that an event was kept. `is_filed` goes by the key of its batch, which
// is how the code finds it. `was_played` goes by the revision that its attempt was begun at, which
// is what a designer means. The two agree as long as the state `is_well_filed`.
import server/private_rows { Private }
import ./access { Viewer }
import ./play { Event, Play }
import ./state { Attempt, BatchKey, inside, RevisionKey, Role, State }
import ./state_map { StateMap, was_recorded }

spec fn is_under(key: BatchKey, revision: RevisionKey, id: Str) -> Bool {
  key.0 == revision.0 and key.1 == revision.1 and key.2 == id
}

// Whether `event` is in a batch that's filed under this revision and attempt, and that the viewer
// may read.
spec fn is_filed(
  event: Event,
  state: State,
  viewer: Viewer,
  revision: RevisionKey,
  id: Str,
) -> Bool {
  any key: BatchKey {
    is_under(key, revision, id)
      and state.batches.row(key) is some(stored)
      and viewer.read(stored) is some(batch)
      and batch.events.has(event)
  }
}

// Returns the events of an attempt that the viewer may see, in order.
pub fn events(state: State, viewer: Viewer, revision: RevisionKey, id: Str) -> List<Event> {
  // It has nothing from another attempt, and nothing that the viewer may not read.
  claim every event in result { is_filed(event, state, viewer, revision, id) }

  // And it leaves nothing out.
  claim every key: BatchKey {
    if is_under(key, revision, id) and inside(state.batches.row(key)) is some(batch) {
      every event in batch.events { result.has(event) }
    }
  }

  var found = List<Event>()
  for row in state.batches.all().under((revision.0, revision.1, id)) {
    invariant every key: BatchKey {
      if is_under(key, revision, id)
          and inside(state.batches.row(key)) is some(done)
          and not _rest.rows_left().has(key) {
        every event in done.events { found.has(event) }
      }
    }

    stored = row.value()
    batch = viewer.read(stored) else panic("a batch has the same owner as its attempt")
    found.extend(batch.events)
  }

  found
}

// Returns the events of each attempt at one revision that has any, by its id. This is one walk,
// since starting a walk can be slow, and a revision may have hundreds of thousands of attempts.
fn events_by_attempt(
  state: State,
  viewer: Viewer,
  revision: RevisionKey,
) -> Map<Text, List<Event>> {
  proved require viewer.rank >= Role.designer.rank

  // These are the claims of `events`, for every attempt at once.
  claim every id, listed in result {
    every event in listed { is_filed(event, state, viewer, revision, id) }
  }

  claim every key: BatchKey {
    if is_under(key, revision, key.2) and inside(state.batches.row(key)) is some(batch) {
      result.get(key.2) is some(listed) and every event in batch.events { listed.has(event) }
    }
  }

  var found = Map<Text, List<Event>>()
  for row in state.batches.all().under(revision) {
    invariant every key: BatchKey {
      if is_under(key, revision, key.2)
          and inside(state.batches.row(key)) is some(done)
          and not _rest.rows_left().has(key) {
        found.get(key.2) is some(listed) and every event in done.events { listed.has(event) }
      }
    }

    stored = row.value()
    batch = viewer.read(stored) else panic("a designer sees every batch")
    found.get_or_insert(row.key().2, []).extend(batch.events)
  }

  found
}

// Whether `event` was accepted for any attempt at this revision, wherever it's filed.
spec fn was_played(event: Event, state: State, revision: RevisionKey) -> Bool {
  any key: BatchKey {
    inside(state.attempts.row(key.2))?.revision == revision
      and inside(state.batches.row(key)) is some(batch)
      and batch.events.has(event)
  }
}

spec fn is_play_of(play: Play, id: Str, stored: Private<Attempt>, now: Moment) -> Bool {
  play.id == id and play.player == stored.owner and inside(stored)?.outcome(now) == play.outcome
}

// Whether there's one play for each attempt at this revision, with its id, player and outcome.
spec fn has_each_attempt(plays: [Play], state: State, revision: RevisionKey, now: Moment) -> Bool {
  attempts = state.attempts.all_with_key(it => it.revision, revision).to_list()
  plays.size == attempts.size
    and every i, play in plays { is_play_of(play, attempts[i].0, attempts[i].1, now) }
}

// Merges everyone's attempts at one revision. Each report starts from this.
pub fn map_of(state: State, viewer: Viewer, revision: RevisionKey, now: Moment) -> StateMap {
  proved require viewer.rank >= Role.designer.rank
  claim has_each_attempt(result.plays, state, revision, now)

  // The map has every event that was played on this revision, and no other.
  claim if state.is_well_filed() {
    every event: Event {
      was_recorded(event, result.plays) == was_played(event, state, revision)
    }
  }

  StateMap(plays(state, viewer, revision, now))
}

// Returns the attempts at one revision, oldest first.
fn plays(state: State, viewer: Viewer, revision: RevisionKey, now: Moment) -> List<Play> {
  proved require viewer.rank >= Role.designer.rank

  // `map_of` passes these two on. Without them, its proof is slow and unsteady.
  claim has_each_attempt(result, state, revision, now)
  claim if state.is_well_filed() {
    every event: Event {
      was_recorded(event, result) == was_played(event, state, revision)
    }
  }

  // Each has just the events that are filed under it, all of which the viewer may read. Unlike the
  // claim above, this doesn't need the state to be well filed.
  claim every play in result {
    every event: Event {
      play.events.has(event) == is_filed(event, state, viewer, revision, play.id)
    }
  }

  attempts = state.attempts.all_with_key(it => it.revision, revision).to_list()
  var filed = events_by_attempt(state, viewer, revision), found = List<Play>()
  for done, (id, stored) in attempts {
    invariant found.size == done
    invariant every i, play in found { is_play_of(play, attempts[i].0, attempts[i].1, now) }
    invariant every i in done..attempts.size {
      every event: Event {
        (filed.get(attempts[i].0) is some(listed) and listed.has(event))
          == is_filed(event, state, viewer, revision, attempts[i].0)
      }
    }

    invariant every i, play in found {
      every event: Event {
        play.events.has(event) == is_filed(event, state, viewer, revision, attempts[i].0)
      }
    }

    visible = viewer.read(stored) else panic("a designer sees every attempt")
    found.push(Play {
      id,
      player: stored.owner,
      events: filed.swap_remove(id) else [],
      outcome: visible.outcome(now),
    })
  }

  prove every (id, _) in attempts { inside(state.attempts.row(id))?.revision == revision }
  prove every id: Text {
    if inside(state.attempts.row(id))?.revision == revision { attempts.map(row => row.0).has(id) }
  }

  found
}
