// What designers learn from a revision's attempts. Each request works its answer out from the
// stored events, so nothing here can be out of date.
import error
import json { Json }
import server/http { Request, Staff }
import server/verbs { Verbs }
import ./access
import ./play { StateId }
import ./state { database, Name, Revision, RevisionKey }
import ./state_map { StateMap, Status }

pub fn add_routes(edit router: http.Router<Text>) {
  // These limits leave room for a revision that's full of the longest state IDs.
  router.with(http.Options { cpu: 20s, memory: 1 << 30 }, group => {
    group.read("GET /levels/:level/revisions/:revision", show_summary)
    group.read("GET /levels/:level/revisions/:revision/solution", show_solution)
  })
}

// Merges one revision's attempts, and returns what `report` makes of them.
fn read_map<T: Copy + Owned>(
  caller: Staff<Text>,
  request: Request,
  key: RevisionKey,
  report: pure fn(Revision, StateMap) -> T fails error.Error,
) -> T {
  now = Clock.now()
  database.read(request, state => {
    design = error.found(state.revisions.get(key))
    report(design, StateMap(access.plays(state, access.designer(caller), key, now)))
  })
}

data Summary {
  start: Text,
  intended_moves: Int,
  status: Status,
  shortest_moves: Int?,
  attempts: Int,
  won: Int,
  gave_up: Int,
  playing: Int,
}

Summary is Json { writes_null = true }

fn show_summary(caller: Staff<Text>, request: Request, level: Name, revision: Name) -> Summary {
  read_map(caller, request, (level, revision), (design, map) => Summary {
    start: design.start,
    intended_moves: design.intended_moves,
    status: map.status(design.start),
    shortest_moves: map.distance(design.start),
    attempts: map.plays.size,
    won: map.plays.count(play => play.outcome is :won),
    gave_up: map.plays.count(play => play.outcome is :gave_up),
    playing: map.plays.count(play => play.outcome is :playing),
  })
}

data SolutionQuery is http.Query { state: StateId? }
data SolutionReply { state: Text, status: Status, distance: Int?, path: List<StateId>? }
SolutionReply is Json { writes_null = true }

fn show_solution(
  caller: Staff<Text>,
  request: Request,
  level: Name,
  revision: Name,
  query: SolutionQuery,
) -> SolutionReply {
  read_map(caller, request, (level, revision), (design, map) => {
    state = query.state else design.start
    SolutionReply {
      state,
      status: map.status(state),
      distance: map.distance(state),
      path: map.solution(state),
    }
  })
}
