// The routes for players' attempts, which game builds call.
part proofs/privacy

import error
import json { Json }
import server/http { Request, Response, SignedIn, Staff }
import server/private_rows { Private }
import server/verbs { Verbs }
import ./access { Viewer }
import ./paging { Page, Wanted }
import ./play { Event, Outcome, Progress, StateId }
import ./player_filter { Whose }
import ./state { Attempt, Batch, BatchKey, database, inside, Name, RevisionKey, State }

pub fn add_routes(edit router: http.Router<Text>) {
  router.write("POST /attempts", begin)
  router.read("GET /attempts", list)
  router.read("GET /attempts/:id", show)
  router.write("DELETE /attempts/:id", discard)
  router.read("GET /attempts/:id/events", show_events)
  router.with(http.Options { max_body: 1 << 20 }, group => {
    group.write("POST /attempts/:id/events", add_events)
  })
}

data AttemptReply is Json {
  id: Text,
  player: Text,
  level: Text,
  revision: Text,
  state: Text,
  outcome: Outcome,
  event_count: Int,
  started_at: Moment,
  last_heard_at: Moment,
}

fn describe(id: Str, player: Str, attempt: Attempt, now: Moment) -> AttemptReply {
  AttemptReply {
    id,
    player,
    level: attempt.revision.0,
    revision: attempt.revision.1,
    state: attempt.progress.state,
    outcome: attempt.outcome(now),
    event_count: attempt.progress.event_count,
    started_at: attempt.started_at,
    last_heard_at: attempt.last_heard_at,
  }
}

data NewAttempt is Json { level: Name, revision: Name }

fn begin(caller: SignedIn<Text>, request: Request, new: NewAttempt) -> Response {
  database.write(request, caller, (state, tx) => {
    revision: RevisionKey = (new.level, new.revision)
    progress = Progress { state: error.found(state.revisions.get(revision)).start }
    attempt = Attempt { revision, progress, started_at: tx.now, last_heard_at: tx.now }
    id = tx.new_id()
    state.attempts.insert(id, Private(tx.user_id, attempt))
    http.json_of(201, describe(id, tx.user_id, attempt, tx.now))
  })
}

data Filter is http.Query { level: Name?, revision: Name? }

fn Filter.keeps(self, attempt: Attempt) -> Bool {
  (level, revision) = attempt.revision
  (@level is none or @level == level) and (@revision is none or @revision == revision)
}

// Lists the newest first.
fn list(
  caller: SignedIn<Text>,
  request: Request,
  filter: Filter,
  whose: Whose,
  wanted: Wanted,
) -> Page<AttemptReply> {
  now = Clock.now()
  database.read(request, state => {
    viewer = access.viewer_for(caller)

    // A tester's own attempts are the only ones walked for them, whoever they ask about.
    page = match viewer.only_player() else whose.player {
      some(player) => state.attempts
        .all_with_key(it => it.player, player)
        .reversed()
        .page(
          wanted.from,
          wanted.limit,
          (id, row) => list_item(viewer, filter, whose, id, row, now),
        )
      none => state.attempts.all()
        .reversed()
        .page(
          wanted.from,
          wanted.limit,
          (id, row) => list_item(viewer, filter, whose, id, row, now),
        )
    }

    Page { items: page.items, next: page.next }
  })
}

fn list_item(
  viewer: Viewer,
  filter: Filter,
  whose: Whose,
  id: Str,
  stored: Private<Attempt>,
  now: Moment,
) -> AttemptReply? {
  if not whose.includes(stored.owner) { return none }
  attempt = try viewer.read(stored)
  if filter.keeps(attempt) { describe(id, stored.owner, attempt, now) } else { none }
}

fn show(caller: SignedIn<Text>, request: Request, id: Str) -> AttemptReply {
  now = Clock.now()
  database.read(request, state => {
    (player, attempt) = access.attempt(state, access.viewer_for(caller), id)
    describe(id, player, attempt, now)
  })
}

// One false move from a broken build or a cheat would otherwise spoil a revision's map for good.
fn discard(caller: Staff<Text>, request: Request, id: Str) -> Response {
  database.write(request, caller, (state, _) => {
    (_, attempt) = access.attempt(state, access.designer(caller), id)
    state.attempts.remove(id)
    _ = state.batches.remove_range(:under((attempt.revision.0, attempt.revision.1, id)))
    http.empty(204)
  })
}

data EventsReply is Json { events: List<Event> }

fn show_events(caller: SignedIn<Text>, request: Request, id: Str) -> EventsReply {
  database.read(request, state => {
    viewer = access.viewer_for(caller)
    (_, attempt) = access.attempt(state, viewer, id)
    EventsReply { events: access.events(state, viewer, attempt.revision, id) }
  })
}

// `offset` is how many of the attempt's events came before these. It shows up a batch that was lost
// or is sent again, even one that ends in the state where it began.
data NewEvents is Json { offset: Size, events: List<Event> }

fn add_events(caller: SignedIn<Text>, request: Request, id: Str, new: NewEvents) -> Response {
  error.check(not new.events.is_empty(), "a batch needs at least one event")
  database.write(request, caller, (state, tx) => {
    attempt = record(edit state, access.writer_for(tx), id, new, tx.now)
    http.json_of(200, describe(id, tx.user_id, attempt, tx.now))
  }) catch refusal {
    // A write that's refused saves nothing, so this takes a change of its own.
    is_server_full = refusal.status == 507
    if is_server_full or refusal.client_code() is "player_full" | "revision_full" {
      database.change(caller, (state, tx) => {
        tx.allow_when_full()
        cut_off(edit state, access.writer_for(tx), id, new)
      }) catch failure {
        if not is_server_full { fail failure }
      }
    }

    fail refusal
  }
}

// Notes that there was no room for a batch, unless it doesn't follow on. Another may have been
// saved since, and a 507 doesn't show that this one was good.
fn cut_off(edit state: State, player: Viewer, id: Str, new: NewEvents) {
  claim if succeeds and (old state).is_well_filed() { state.is_well_filed() }
  claim if succeeds { state.keeps_wins(old state) }

  attempt = access.own_attempt(state, player, id)
  if attempt.is_cut_off { return }

  var progress = copy attempt.progress
  advance(edit progress, start_of(state, attempt), new) catch _ { return }
  state.attempts.put(id, Private(player.id, Attempt { ..attempt, is_cut_off: true }))
}

// Saves a batch, unless it's a retry, and returns its attempt as it then stands.
fn record(edit state: State, player: Viewer, id: Str, new: NewEvents, now: Moment) -> Attempt {
  // Events that are accepted are stored as they were sent, under their attempt's revision.
  claim if succeeds {
    inside((old state).attempts.row(id))?.revision is some((level, revision))
      and inside(state.batches.row((level, revision, id, new.offset)))?.events == new.events
  }

  claim if succeeds and (old state).is_well_filed() { state.is_well_filed() }
  claim if succeeds { state.keeps_wins(old state) }

  var attempt = access.own_attempt(state, player, id)
  prove inside(state.attempts.row(id)) == attempt
  key: BatchKey = (attempt.revision.0, attempt.revision.1, id, new.offset)
  batch = Private(player.id, Batch { events: new.events })
  is_retry = state.batches.get(key) == batch
  if is_retry { return attempt }

  advance(edit attempt.progress, start_of(state, attempt), new)
  attempt.last_heard_at = now
  attempt.is_cut_off = false
  state.attempts.put(id, Private(player.id, attempt))
  state.batches.insert(key, batch)
  prove inside(state.attempts.row(id))?.revision == inside((old state).attempts.row(id))?.revision
  check_quotas(state, player.id, attempt.revision)
  attempt
}

fn start_of(state: State, attempt: Attempt) -> StateId {
  state.revisions.get(attempt.revision)?.start else panic("a played revision is kept")
}

fn advance(edit progress: Progress, start: StateId, new: NewEvents) {
  claim if (old progress).outcome is :won { progress.outcome is :won }

  if new.offset != progress.event_count {
    fail error.conflict("the attempt has {progress.event_count} events", code: "wrong_offset")
  }

  for index, event in new.events {
    progress.apply(start, event) catch refusal {
      fail match refusal {
        :already_over =>
          error.conflict("events[{index}] comes after the attempt's end", code: "already_over")
        :wrong_state =>
          error.conflict("events[{index}] isn't from the player's state", code: "wrong_state")
      }
    }
  }
}

// A report holds all of a revision's events in memory, and one player mustn't use up that room.
const max_events_on_revision = 500_000
const max_events_of_player = 50_000

type Quota = of_player | of_revision

// `on_revision` is everyone's events, including the player's.
fn exceeded_quota(of_player: Size, on_revision: Size) -> Quota? {
  claim (result is none) == (of_player <= 50_000 and on_revision <= 500_000)

  // This refusal tells a tester something about the others, so it never comes sooner than it must.
  claim if result is some(:of_revision) { on_revision - of_player > 450_000 }

  if of_player > max_events_of_player { return :of_player }
  if on_revision > max_events_on_revision { :of_revision } else { none }
}

fn check_quotas(state: State, player: Str, revision: RevisionKey) {
  of_player = state.attempts.sum_by(it => it.player_on_revision, (player, revision.0, revision.1))
  on_revision = state.attempts.sum_by(it => it.revision, revision)
  quota = exceeded_quota(of_player, on_revision) else return
  fail match quota {
    :of_player => error.conflict("you have too many events on this revision", code: "player_full")
    :of_revision => error.conflict("this revision has too many events", code: "revision_full")
  }
}
