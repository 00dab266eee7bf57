// The routes for players' attempts, which game builds call.
import error
import json { Json }
import server/http { Request, Response, SignedIn }
import server/private_rows { Private }
import server/verbs { Verbs }
import ./access { Viewer }
import ./paging { Page, Wanted }
import ./play { Outcome, Progress }
import ./state { Attempt, database, Name, RevisionKey }

pub fn add_routes(edit router: http.Router<Text>) {
  router.write("POST /attempts", begin)
  router.read("GET /attempts", list)
  router.read("GET /attempts/:id", show)
}

data AttemptReply is Json {
  id: Text,
  player: Text,
  level: Text,
  revision: Text,
  state: Text,
  outcome: Outcome,
  event_count: Int,
  started_at: Moment,
  last_heard_at: Moment,
}

fn describe(id: Str, player: Str, attempt: Attempt, now: Moment) -> AttemptReply {
  AttemptReply {
    id,
    player,
    level: attempt.revision.0,
    revision: attempt.revision.1,
    state: attempt.progress.state,
    outcome: attempt.outcome(now),
    event_count: attempt.progress.event_count,
    started_at: attempt.started_at,
    last_heard_at: attempt.last_heard_at,
  }
}

data NewAttempt is Json { level: Name, revision: Name }

fn begin(caller: SignedIn<Text>, request: Request, new: NewAttempt) -> Response {
  database.write(request, caller, (state, tx) => {
    revision: RevisionKey = (new.level, new.revision)
    progress = Progress { state: error.found(state.revisions.get(revision)).start }
    attempt = Attempt { revision, progress, started_at: tx.now, last_heard_at: tx.now }
    id = tx.new_id()
    state.attempts.insert(id, Private(tx.user_id, attempt))
    http.json_of(201, describe(id, tx.user_id, attempt, tx.now))
  })
}

data Filter is http.Query { level: Name?, revision: Name? }

fn Filter.keeps(self, attempt: Attempt) -> Bool {
  (level, revision) = attempt.revision
  (@level is none or @level == level) and (@revision is none or @revision == revision)
}

// Lists the newest first.
fn list(
  caller: SignedIn<Text>,
  request: Request,
  filter: Filter,
  wanted: Wanted,
) -> Page<AttemptReply> {
  now = Clock.now()
  database.read(request, state => {
    viewer = access.viewer_for(caller)
    page = match viewer.only_player() {
      some(player) => state.attempts
        .all_with_key(it => it.player, player)
        .reversed()
        .page(wanted.from, wanted.limit, (id, row) => list_item(viewer, filter, id, row, now))
      none => state.attempts.all()
        .reversed()
        .page(wanted.from, wanted.limit, (id, row) => list_item(viewer, filter, id, row, now))
    }

    Page { items: page.items, next: page.next }
  })
}

fn list_item(
  viewer: Viewer,
  filter: Filter,
  id: Str,
  stored: Private<Attempt>,
  now: Moment,
) -> AttemptReply? {
  attempt = try viewer.read(stored)
  if filter.keeps(attempt) { describe(id, stored.owner, attempt, now) } else { none }
}

fn show(caller: SignedIn<Text>, request: Request, id: Str) -> AttemptReply {
  now = Clock.now()
  database.read(request, state => {
    (player, attempt) = access.attempt(state, access.viewer_for(caller), id)
    describe(id, player, attempt, now)
  })
}
