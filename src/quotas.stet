// How many events a revision takes, from one player and in all.
import error
import ./state { RevisionKey, State }

// A report holds all of a revision's events in memory, and one player mustn't use up that room.
const max_events_on_revision = 500_000
const max_events_of_player = 50_000

// Each case's name is the code of its refusal.
type Quota = player_full | revision_full

// `on_revision` is everyone's events, including the player's.
fn exceeded_quota(of_player: Size, on_revision: Size) -> Quota? {
  claim (result is none) == (of_player <= 50_000 and on_revision <= 500_000)

  // This refusal tells a tester something about the others, so it never comes sooner than it must.
  claim if result is some(:revision_full) { on_revision - of_player > 450_000 }

  if of_player > max_events_of_player { return :player_full }
  if on_revision > max_events_on_revision { :revision_full } else { none }
}

// Fails if the events that are stored, including a new batch's, are over a quota.
pub fn enforce(state: State, player: Str, revision: RevisionKey) {
  of_player = state.attempts.sum_by(it => it.player_on_revision, (player, revision.0, revision.1))
  on_revision = state.attempts.sum_by(it => it.revision, revision)
  quota = exceeded_quota(of_player, on_revision) else return
  fail match quota {
    :player_full => error.conflict("you have too many events on this revision", code: "{quota}")
    :revision_full => error.conflict("this revision has too many events", code: "{quota}")
  }
}

// Whether `enforce` made this refusal.
pub fn is_refusal(refusal: error.Error) -> Bool {
  Quota.from_name(refusal.client_code()) is not none
}
