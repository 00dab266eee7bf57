// The routes for players' attempts, which game builds call.
import error
import json { Json }
import server/http { Request, Response, SignedIn, Staff }
import server/private_rows { Private }
import server/store
import server/verbs { Verbs }
import ./access { Viewer }
import ./batches { NewEvents }
import ./history
import ./paging { Page, Wanted }
import ./play { Event, Outcome, Progress }
import ./player_filter { Whose }
import ./quotas
import ./state { Attempt, database, Name, RevisionKey }

pub fn add_routes(edit router: http.Router<Text>) {
  router.write("POST /attempts", begin)
  router.read("GET /attempts", list)
  router.read("GET /attempts/:id", show)
  router.write("DELETE /attempts/:id", discard)
  router.read("GET /attempts/:id/events", show_events)
  router.with(http.Options { max_body: 1 << 20 }, group => {
    group.write("POST /attempts/:id/events", add_events)
  })
}

data AttemptReply is Json {
  id: Text,
  player: Text,
  level: Text,
  revision: Text,
  state: Text,
  outcome: Outcome,
  event_count: Int,
  started_at: Moment,
  last_heard_at: Moment,
}

fn describe(id: Str, player: Str, attempt: Attempt, now: Moment) -> AttemptReply {
  AttemptReply {
    id,
    player,
    level: attempt.revision.0,
    revision: attempt.revision.1,
    state: attempt.progress.state,
    outcome: attempt.outcome(now),
    event_count: attempt.progress.event_count,
    started_at: attempt.started_at,
    last_heard_at: attempt.last_heard_at,
  }
}

data NewAttempt is Json { level: Name, revision: Name }

fn begin(caller: SignedIn<Text>, request: Request, new: NewAttempt) -> Response {
  database.write(request, caller, (state, tx) => {
    revision: RevisionKey = (new.level, new.revision)
    progress = Progress { state: error.found(state.revisions.get(revision)).start }
    attempt = Attempt { revision, progress, started_at: tx.now, last_heard_at: tx.now }
    id = tx.new_id()
    state.attempts.insert(id, Private(tx.user_id, attempt))
    http.json_of(201, describe(id, tx.user_id, attempt, tx.now))
  })
}

data Filter is http.Query { level: Name?, revision: Name? }

fn Filter.keeps(self, attempt: Attempt) -> Bool {
  (level, revision) = attempt.revision
  (@level is none or @level == level) and (@revision is none or @revision == revision)
}

fn list(
  caller: SignedIn<Text>,
  request: Request,
  filter: Filter,
  whose: Whose,
  wanted: Wanted,
) -> Page<AttemptReply> {
  now = Clock.now()
  database.read(request, state => {
    asked = ListRequest { viewer: access.viewer_for(caller), filter, whose, wanted, now }

    // A tester's own attempts are the only ones walked for them, whoever they ask about.
    match asked.viewer.only_player() else whose.player {
      some(player) => asked.page_of(state.attempts.all_with_key(it => it.player, player))
      none => asked.page_of(state.attempts.all())
    }
  })
}

type ListRequest { viewer: Viewer, filter: Filter, whose: Whose, wanted: Wanted, now: Moment }

// Lists the newest first. It's generic because a walk's type says whether it goes by an index.
fn ListRequest.page_of<Order: store.Order<Text, Private<Attempt>, store.InMemory>>(
  self,
  take rows: store.Iter<Text, Private<Attempt>, store.InMemory, Order>,
) -> Page<AttemptReply> {
  require not rows.has_started

  page = rows.reversed().page(@wanted.from, @wanted.limit, (id, stored) => {
    if not @whose.includes(stored.owner) { return none }
    attempt = try @viewer.read(stored)
    if @filter.keeps(attempt) { describe(id, stored.owner, attempt, @now) } else { none }
  })

  Page { items: page.items, next: page.next }
}

fn show(caller: SignedIn<Text>, request: Request, id: Str) -> AttemptReply {
  now = Clock.now()
  database.read(request, state => {
    (player, attempt) = access.attempt(state, access.viewer_for(caller), id)
    describe(id, player, attempt, now)
  })
}

// One false move from a broken build or a cheat would otherwise spoil a revision's map for good.
fn discard(caller: Staff<Text>, request: Request, id: Str) -> Response {
  database.write(request, caller, (state, _) => {
    (_, attempt) = access.attempt(state, access.designer(caller), id)
    state.attempts.remove(id)
    _ = state.batches.remove_range(:under((attempt.revision.0, attempt.revision.1, id)))
    http.empty(204)
  })
}

data EventsReply is Json { events: List<Event> }

fn show_events(caller: SignedIn<Text>, request: Request, id: Str) -> EventsReply {
  database.read(request, state => {
    viewer = access.viewer_for(caller)
    (_, attempt) = access.attempt(state, viewer, id)
    EventsReply { events: history.events(state, viewer, attempt.revision, id) }
  })
}

fn add_events(caller: SignedIn<Text>, request: Request, id: Str, new: NewEvents) -> Response {
  error.check(not new.events.is_empty(), "a batch needs at least one event")
  save_batch(caller, request, id, new) catch refusal {
    if quotas.is_refusal(refusal) { save_cut_off(caller, id, new) }
    if refusal.status == 507 { try_to_save_cut_off(caller, id, new) }
    fail refusal
  }
}

fn save_batch(caller: SignedIn<Text>, request: Request, id: Str, new: NewEvents) -> Response {
  database.write(request, caller, (state, tx) => {
    attempt = batches.record(edit state, access.writer_for(tx), id, new, tx.now)
    http.json_of(200, describe(id, tx.user_id, attempt, tx.now))
  })
}

// A write that's refused saves nothing, so the cut-off takes a change of its own. If that fails
// after a quota's refusal, the build is sent the failure. A 409 would tell it not to try again, and
// silence would then make a give-up.
fn save_cut_off(caller: SignedIn<Text>, id: Str, new: NewEvents) {
  database.change(caller, (state, tx) => {
    tx.allow_when_full()  // A server that had no room for the batch may use its reserve for this.
    batches.cut_off(edit state, access.writer_for(tx), id, new)
  })
}

// A full server may refuse even the cut-off. Its 507 already tells the build to send the batch
// again, which tries this again too, so a second failure has nothing to add.
fn try_to_save_cut_off(caller: SignedIn<Text>, id: Str, new: NewEvents) {
  save_cut_off(caller, id, new) catch _ {}
}
