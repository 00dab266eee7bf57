// What designers learn from a revision's attempts. Each request works its answer out from the
// stored events, so nothing here can be out of date.
import error
import json { Json }
import server/http { Request, Staff }
import server/verbs { Verbs }
import ./access
import ./blame { Kind }
import ./history
import ./paging { Page, Window }
import ./play { Move, Play, StateId }
import ./player_filter { Whose }
import ./players
import ./reasons { Row }
import ./shortcuts
import ./state { database, Name, Revision, RevisionKey }
import ./state_map { StateMap, Status }
import ./traffic { StateTraffic, Tally }
import ./wrong_turns { WrongTurn }

pub fn add_routes(edit router: http.Router<Text>) {
  // These limits leave room for a revision that's full of the longest state IDs.
  router.with(http.Options { cpu: 20s, memory: 1 << 30 }, group => {
    group.read("GET /levels/:level/revisions/:revision", show_summary)
    group.read("GET /levels/:level/revisions/:revision/solution", show_solution)
    group.read("GET /levels/:level/revisions/:revision/states", list_states)
    group.read("GET /levels/:level/revisions/:revision/give-ups", list_give_ups)
    group.read("GET /levels/:level/revisions/:revision/reasons", list_reasons)
    group.read("GET /levels/:level/revisions/:revision/moves", list_moves)
    group.read("GET /levels/:level/revisions/:revision/wrong-turns", list_wrong_turns)
    group.read("GET /levels/:level/revisions/:revision/traps", list_traps)
    group.read("GET /levels/:level/revisions/:revision/shortcuts", list_shortcuts)
  })
}

// Merges one revision's attempts, and returns what `report` makes of them.
fn read_map<T: Copy + Owned>(
  caller: Staff<Text>,
  request: Request,
  key: RevisionKey,
  report: pure fn(Revision, StateMap) -> T fails error.Error,
) -> T {
  now = Clock.now()
  database.read(request, state => {
    design = error.found(state.revisions.get(key))
    report(design, history.map_of(state, access.designer(caller), key, now))
  })
}

// The same, for a report that counts attempts. It's also given the ones to count. The map stays
// everyone's, or a state that only someone else has won from would be called unproven.
fn read_plays<T: Copy + Owned>(
  caller: Staff<Text>,
  request: Request,
  key: RevisionKey,
  whose: Whose,
  report: pure fn(Revision, [Play], StateMap) -> T fails error.Error,
) -> T {
  read_map(caller, request, key, (design, map) => match whose.player {
    some(player) => report(design, player_filter.plays_by(player, map.plays), map)
    none => report(design, map.plays, map)
  })
}

data Summary {
  start: Text,
  intended_moves: Int,
  status: Status,
  shortest_moves: Int?,
  attempts: Int,
  won: Int,
  gave_up: Int,
  playing: Int,
  cut_off: Int,
  players: Int,
  players_lost: Int,
}

Summary is Json { writes_null = true }

fn show_summary(
  caller: Staff<Text>,
  request: Request,
  level: Name,
  revision: Name,
  whose: Whose,
) -> Summary {
  read_plays(caller, request, (level, revision), whose, summarize)
}

fn summarize(design: Revision, plays: [Play], map: StateMap) -> Summary {
  claim result.won + result.gave_up + result.playing + result.cut_off == result.attempts

  // With these, player_filter.players_add_up shows that the players' summaries add up to the whole.
  claim result.attempts == plays.size
  claim result.won == plays.count(play => play.outcome == :won)
  claim result.gave_up == plays.count(play => play.outcome == :gave_up)
  claim result.playing == plays.count(play => play.outcome == :playing)
  claim result.cut_off == plays.count(play => play.outcome == :cut_off)

  Summary {
    start: design.start,
    intended_moves: design.intended_moves,
    status: map.status(design.start),
    shortest_moves: map.distance(design.start),
    attempts: plays.size,
    won: plays.count(play => play.outcome is :won),
    gave_up: plays.count(play => play.outcome is :gave_up),
    playing: plays.count(play => play.outcome is :playing),
    cut_off: plays.count(play => play.outcome is :cut_off),
    players: players.everyone(plays).size,
    players_lost: players.lost(plays).size,
  }
}

data SolutionQuery is http.Query { state: StateId? }
data SolutionReply { state: Text, status: Status, distance: Int?, path: List<StateId>? }
SolutionReply is Json { writes_null = true }

fn show_solution(
  caller: Staff<Text>,
  request: Request,
  level: Name,
  revision: Name,
  query: SolutionQuery,
) -> SolutionReply {
  read_map(caller, request, (level, revision), (design, map) => {
    state = query.state else design.start
    SolutionReply {
      state,
      status: map.status(state),
      distance: map.distance(state),
      path: map.solution(state),
    }
  })
}

data StateReply {
  state: Text,
  status: Status,
  distance: Int?,
  attempts: Int,
  visits: Int,
  undos: Int,
  restarts: Int,
  wins: Int,
  gave_up: Int,
}

StateReply is Json { writes_null = true }

fn describe_state(map: StateMap, state: StateId, seen: StateTraffic) -> StateReply {
  StateReply {
    state,
    status: map.status(state),
    distance: map.distance(state),
    attempts: seen.visits.attempts,
    visits: seen.visits.times,
    undos: seen.undos,
    restarts: seen.restarts,
    wins: seen.wins,
    gave_up: seen.gave_up,
  }
}

fn list_states(
  caller: Staff<Text>,
  request: Request,
  level: Name,
  revision: Name,
  whose: Whose,
  window: Window,
) -> Page<StateReply> {
  read_plays(caller, request, (level, revision), whose, (design, plays, map) => {
    states = traffic.of_states(plays, design.start).entry_list()
    window.page(states, entry => describe_state(map, entry.key, entry.value))
  })
}

fn list_give_ups(
  caller: Staff<Text>,
  request: Request,
  level: Name,
  revision: Name,
  whose: Whose,
  window: Window,
) -> Page<StateReply> {
  read_plays(caller, request, (level, revision), whose, (design, plays, map) => {
    states = traffic.of_states(plays, design.start).filter((_, seen) => seen.gave_up > 0)
    commonest_first = states.entry_list().sorted_by(entry => -entry.value.gave_up)
    window.page(commonest_first, entry => describe_state(map, entry.key, entry.value))
  })
}

data Example { attempt: Text, event: Int? }
Example is Json { writes_null = true }

data ReasonReply {
  kind: Kind,
  before: Text?,
  state: Text,
  distance: Int?,
  attempts: Int,
  gave_up: Int,
  players: Int,
  players_lost: Int,
  examples: List<Example>,
}

ReasonReply is Json { writes_null = true }

fn describe_reason(plays: [Play], map: StateMap, row: Row, traffic_there: Tally) -> ReasonReply {
  newest = row.give_ups.last_items(3).reversed()
  ReasonReply {
    kind: row.reason.kind,
    before: row.reason.before,
    state: row.reason.state,
    distance: map.distance(row.reason.state),
    attempts: traffic_there.attempts,
    gave_up: row.give_ups.size,
    players: row.players,
    players_lost: row.players_lost,
    examples: newest.map(it => Example { attempt: plays[it.attempt].id, event: it.event }),
  }
}

fn list_reasons(
  caller: Staff<Text>,
  request: Request,
  level: Name,
  revision: Name,
  whose: Whose,
  window: Window,
) -> Page<ReasonReply> {
  read_plays(caller, request, (level, revision), whose, (design, plays, map) => {
    rows = reasons.ranked(plays, design.start, map)
    (states, moves) = (traffic.of_states(plays, design.start), traffic.of_moves(plays))
    window.page(rows, row => describe_reason(plays, map, row, match row.reason.before {
      some(before) => moves[Move { before, after: row.reason.state }]
      none => states[row.reason.state].visits
    }))
  })
}

data MoveReply is Json { before: Text, after: Text, attempts: Int, times: Int }

fn list_moves(
  caller: Staff<Text>,
  request: Request,
  level: Name,
  revision: Name,
  whose: Whose,
  window: Window,
) -> Page<MoveReply> {
  read_plays(caller, request, (level, revision), whose, (_, plays, _) => {
    window.page(traffic.of_moves(plays).entry_list(), entry => MoveReply {
      before: entry.key.before,
      after: entry.key.after,
      attempts: entry.value.attempts,
      times: entry.value.times,
    })
  })
}

data TurnReply is Json {
  before: Text,
  after: Text,
  after_status: Status,
  attempts: Int,
  times: Int,
  mean_wander: F64,
  longest_wander: Int,
  gave_up: Int,
}

fn describe_turn(map: StateMap, turn: WrongTurn) -> TurnReply {
  TurnReply {
    before: turn.move.before,
    after: turn.move.after,
    after_status: map.status(turn.move.after),
    attempts: turn.made.attempts,
    times: turn.made.times,
    mean_wander: turn.mean_wander(),
    longest_wander: turn.longest_wander,
    gave_up: turn.gave_up,
  }
}

fn list_wrong_turns(
  caller: Staff<Text>,
  request: Request,
  level: Name,
  revision: Name,
  whose: Whose,
  window: Window,
) -> Page<TurnReply> {
  read_plays(caller, request, (level, revision), whose, (design, plays, map) => {
    window.page(wrong_turns.commonest(plays, design.start, map), turn => describe_turn(map, turn))
  })
}

fn list_traps(
  caller: Staff<Text>,
  request: Request,
  level: Name,
  revision: Name,
  whose: Whose,
  window: Window,
) -> Page<TurnReply> {
  read_plays(caller, request, (level, revision), whose, (design, plays, map) => {
    window.page(wrong_turns.traps(plays, design.start, map), turn => describe_turn(map, turn))
  })
}

data ShortcutReply is Json { moves: Int, moves_saved: Int, path: List<StateId> }
data ShortcutsPage { items: List<ShortcutReply>, next: Text?, may_be_incomplete: Bool }
ShortcutsPage is Json { writes_null = true }

fn list_shortcuts(
  caller: Staff<Text>,
  request: Request,
  level: Name,
  revision: Name,
  wanted: Window,
) -> ShortcutsPage {
  read_map(caller, request, (level, revision), (design, map) => {
    room = shortcuts.max_states_on_page / design.intended_moves
    window = Window { ..wanted, limit: min(wanted.limit, room) }
    found = shortcuts.find(map, design.start, design.intended_moves, window.from, window.limit + 1)
    Page { items, next } = window.page_of_rest(found.paths, path => {
      moves = path.size - 1
      ShortcutReply { moves, moves_saved: design.intended_moves - moves, path }
    })

    ShortcutsPage { items, next, may_be_incomplete: found.may_be_incomplete }
  })
}
