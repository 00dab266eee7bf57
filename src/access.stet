// Who may see what. Handlers can look inside an attempt only through these functions.
import error
import server/http
import server/private_rows { Private }
import server/saved_state { Tx }
import ./play { Event, Play }
import ./state { Attempt, BatchKey, inside, RevisionKey, Role, State }
import ./state_map { StateMap, was_recorded }

// Who is asking. Other modules can't make a Viewer, so one can only come from a signed-in caller.
pub check Viewer { pub readonly id: Text, rank: Int }

pub fn viewer_for(caller: http.SignedIn<Text>) -> Viewer {
  claim result.id == caller.id and result.rank == caller.role

  Viewer { id: caller.id, rank: caller.role }
}

// Whoever a change is made for. A proof about the stored rules can't tell that it's the caller.
pub fn writer_for(tx: Tx) -> Viewer {
  claim result.id == tx.user_id and result.rank == tx.role

  Viewer { id: tx.user_id, rank: tx.role }
}

pub fn designer(caller: http.Staff<Text>) -> Viewer {
  require caller.role >= Role.designer.rank  // main.stet says who counts as staff.
  claim result.id == caller.id and result.rank == caller.role

  Viewer { id: caller.id, rank: caller.role }
}

// Returns none if the viewer may not see this row.
pub fn Viewer.read<T>(self, stored: Private<T>) -> read T? {
  // A tester sees their own rows and no others. A designer sees everyone's.
  claim (result is not none) == (stored.owner == @id or @rank >= Role.designer.rank)

  stored.read(private_rows.read_as(@only_player() else stored.owner))
}

// The one player whose attempts the viewer may see, or none if they may see everyone's.
pub fn Viewer.only_player(self) -> Str? {
  if @rank >= Role.designer.rank { none } else { @id }
}

// Returns an attempt's player and the attempt. One that the viewer may not see gets 404, as if it
// didn't exist.
pub fn attempt(state: State, viewer: Viewer, id: Str) -> (Text, Attempt) {
  stored = error.found(state.attempts.get(id))
  (stored.owner, error.found(viewer.read(stored)))
}

// Returns an attempt that the viewer may add to. Not even a designer may add to someone else's.
pub fn own_attempt(state: State, viewer: Viewer, id: Str) -> Attempt {
  claim if succeeds { state.attempts.row(id)?.owner == viewer.id }

  (player, found) = attempt(state, viewer, id)
  if player != viewer.id { fail error.forbidden(code: "not_your_attempt") }
  found
}

// Whether `event` is in a batch that's stored under this level and revision.
spec fn is_stored(event: Event, state: State, viewer: Viewer, revision: RevisionKey) -> Bool {
  any key: BatchKey {
    key.0 == revision.0
      and key.1 == revision.1
      and state.batches.row(key) is some(stored)
      and viewer.read(stored) is some(batch)
      and batch.events.has(event)
  }
}

spec fn is_under(key: BatchKey, revision: RevisionKey, id: Str) -> Bool {
  key.0 == revision.0 and key.1 == revision.1 and key.2 == id
}

// Whether `event` is in a batch that's filed under this revision and attempt.
spec fn is_filed(event: Event, state: State, revision: RevisionKey, id: Str) -> Bool {
  any key: BatchKey {
    is_under(key, revision, id)
      and inside(state.batches.row(key)) is some(batch)
      and batch.events.has(event)
  }
}

// Returns the events of an attempt that the viewer may see, in order.
pub fn events(state: State, viewer: Viewer, revision: RevisionKey, id: Str) -> List<Event> {
  claim every event in result { is_stored(event, state, viewer, revision) }
  claim every event in result { is_filed(event, state, revision, id) }
  claim every key: BatchKey {
    if is_under(key, revision, id) and inside(state.batches.row(key)) is some(batch) {
      every event in batch.events { result.has(event) }
    }
  }

  var found = List<Event>()
  for row in state.batches.all().under((revision.0, revision.1, id)) {
    invariant every key: BatchKey {
      if is_under(key, revision, id)
          and inside(state.batches.row(key)) is some(done)
          and not _rest.rows_left().has(key) {
        every event in done.events { found.has(event) }
      }
    }

    stored = row.value()
    batch = viewer.read(stored) else panic("a batch has the same owner as its attempt")
    found.extend(batch.events)
  }

  found
}

// Returns the events of each attempt at one revision that has any, by its id. This is one walk,
// since starting a walk can be slow, and a revision may have hundreds of thousands of attempts.
fn events_by_attempt(
  state: State,
  viewer: Viewer,
  revision: RevisionKey,
) -> Map<Text, List<Event>> {
  proved require viewer.rank >= Role.designer.rank
  claim every id, listed in result {
    every event in listed { is_filed(event, state, revision, id) }
  }

  claim every key: BatchKey {
    if is_under(key, revision, key.2) and inside(state.batches.row(key)) is some(batch) {
      result.get(key.2) is some(listed) and every event in batch.events { listed.has(event) }
    }
  }

  var found = Map<Text, List<Event>>()
  for row in state.batches.all().under(revision) {
    invariant every key: BatchKey {
      if is_under(key, revision, key.2)
          and inside(state.batches.row(key)) is some(done)
          and not _rest.rows_left().has(key) {
        found.get(key.2) is some(listed) and every event in done.events { listed.has(event) }
      }
    }

    stored = row.value()
    batch = viewer.read(stored) else panic("a designer sees every batch")
    found.get_or_insert(row.key().2, []).extend(batch.events)
  }

  found
}

// Whether `event` was accepted for any attempt at this revision, wherever it's filed.
spec fn was_played(event: Event, state: State, revision: RevisionKey) -> Bool {
  any key: BatchKey {
    inside(state.attempts.row(key.2))?.revision == revision
      and inside(state.batches.row(key)) is some(batch)
      and batch.events.has(event)
  }
}

spec fn is_play_of(play: Play, id: Str, stored: Private<Attempt>, now: Moment) -> Bool {
  play.id == id and play.player == stored.owner and inside(stored)?.outcome(now) == play.outcome
}

// Whether there's one play for each attempt at this revision, with its id, player and outcome.
spec fn has_each_attempt(plays: [Play], state: State, revision: RevisionKey, now: Moment) -> Bool {
  attempts = state.attempts.all_with_key(it => it.revision, revision).to_list()
  plays.size == attempts.size
    and every i, play in plays { is_play_of(play, attempts[i].0, attempts[i].1, now) }
}

// Merges everyone's attempts at one revision. Each report starts from this.
pub fn map_of(state: State, viewer: Viewer, revision: RevisionKey, now: Moment) -> StateMap {
  proved require viewer.rank >= Role.designer.rank

  // The map has every event that was played on this revision, and no other.
  claim if state.is_well_filed() {
    every event: Event {
      was_recorded(event, result.plays) == was_played(event, state, revision)
    }
  }

  claim has_each_attempt(result.plays, state, revision, now)

  StateMap(plays(state, viewer, revision, now))
}

// Returns the attempts at one revision, oldest first.
fn plays(state: State, viewer: Viewer, revision: RevisionKey, now: Moment) -> List<Play> {
  proved require viewer.rank >= Role.designer.rank
  claim every play in result {
    every event in play.events { is_stored(event, state, viewer, revision) }
  }

  claim if state.is_well_filed() {
    every event: Event {
      was_recorded(event, result) == was_played(event, state, revision)
    }
  }

  claim has_each_attempt(result, state, revision, now)

  attempts = state.attempts.all_with_key(it => it.revision, revision).to_list()
  var filed = events_by_attempt(state, viewer, revision), found = List<Play>()
  for done, (id, stored) in attempts {
    invariant found.size == done
    invariant every i, play in found { is_play_of(play, attempts[i].0, attempts[i].1, now) }
    invariant every i in done..attempts.size {
      every event: Event {
        (filed.get(attempts[i].0) is some(listed) and listed.has(event))
          == is_filed(event, state, revision, attempts[i].0)
      }
    }

    invariant every i, play in found {
      every event: Event {
        play.events.has(event) == is_filed(event, state, revision, attempts[i].0)
      }
    }

    visible = viewer.read(stored) else panic("a designer sees every attempt")
    found.push(Play {
      id,
      player: stored.owner,
      events: filed.swap_remove(id) else [],
      outcome: visible.outcome(now),
    })
  }

  prove every (id, _) in attempts { inside(state.attempts.row(id))?.revision == revision }
  prove every id: Text {
    if inside(state.attempts.row(id))?.revision == revision { attempts.map(row => row.0).has(id) }
  }

  found
}
