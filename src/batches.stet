// What a batch of events does to its attempt, and when it's refused.
part proofs/privacy

import error
import json { Json }
import server/private_rows { Private }
import ./access { Viewer }
import ./play { Event, Progress, StateId }
import ./quotas
import ./state { Attempt, Batch, BatchKey, inside, State }

// `offset` is how many of the attempt's events came before these. It shows up a batch that was lost
// or is sent again, even one that ends in the state where it began.
pub data NewEvents is Json { offset: Size, events: List<Event> }

// Saves a batch, unless it's a retry, and returns its attempt as it then stands.
pub fn record(edit state: State, player: Viewer, id: Str, new: NewEvents, now: Moment) -> Attempt {
  // Events that are accepted are stored as they were sent, under their attempt's revision.
  claim if succeeds {
    inside((old state).attempts.row(id))?.revision is some((level, revision))
      and inside(state.batches.row((level, revision, id, new.offset)))?.events == new.events
  }

  claim if succeeds and (old state).is_well_filed() { state.is_well_filed() }
  claim if succeeds { state.keeps_wins(old state) }

  var attempt = access.own_attempt(state, player, id)
  prove inside(state.attempts.row(id)) == attempt
  key: BatchKey = (attempt.revision.0, attempt.revision.1, id, new.offset)
  batch = Private(player.id, Batch { events: new.events })
  is_retry = state.batches.get(key) == batch
  if is_retry { return attempt }

  advance(edit attempt.progress, start_of(state, attempt), new)
  attempt.last_heard_at = now
  attempt.is_cut_off = false
  state.attempts.put(id, Private(player.id, attempt))
  state.batches.insert(key, batch)
  prove inside(state.attempts.row(id))?.revision == inside((old state).attempts.row(id))?.revision
  quotas.enforce(state, player.id, attempt.revision)
  attempt
}

// Notes that there was no room for a batch, unless it doesn't follow on. Another may have been
// saved since, and a 507 doesn't show that this one was good.
//
// This marks a won attempt too, if the batch was the quit after its win. That does no harm, since
// `Attempt.outcome` only heeds the mark while an attempt is being played.
pub fn cut_off(edit state: State, player: Viewer, id: Str, new: NewEvents) {
  claim if succeeds and (old state).is_well_filed() { state.is_well_filed() }
  claim if succeeds { state.keeps_wins(old state) }

  attempt = access.own_attempt(state, player, id)
  if attempt.is_cut_off { return }

  var progress = copy attempt.progress
  advance(edit progress, start_of(state, attempt), new) catch _ { return }
  state.attempts.put(id, Private(player.id, Attempt { ..attempt, is_cut_off: true }))
}

fn start_of(state: State, attempt: Attempt) -> StateId {
  state.revisions.get(attempt.revision)?.start else panic("a played revision is kept")
}

fn advance(edit progress: Progress, start: StateId, new: NewEvents) {
  claim if (old progress).outcome is :won { progress.outcome is :won }

  if new.offset != progress.event_count {
    fail error.conflict("the attempt has {progress.event_count} events", code: "wrong_offset")
  }

  for index, event in new.events {
    progress.apply(start, event) catch refusal {
      fail match refusal {
        :already_over =>
          error.conflict("events[{index}] comes after the attempt's end", code: "already_over")
        :wrong_state =>
          error.conflict("events[{index}] isn't from the player's state", code: "wrong_state")
      }
    }
  }
}
