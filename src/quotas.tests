import server/private_rows { Private }
import ./play { Progress }
import ./state { Attempt }

// Stores only the count of the attempt's events. Its id is the number of attempts before it.
pub fn add_attempt(edit state: State, player: Str, revision: RevisionKey, event_count: Size) {
  attempt = Attempt {
    revision,
    progress: Progress { state: "s", event_count },
    started_at: Moment.epoch(),
    last_heard_at: Moment.epoch(),
  }

  state.attempts.insert("{state.attempts.size()}", Private(player, attempt))
}

test "a revision takes 50,000 events from a player, and 500,000 in all" {
  var state = State {}
  full: RevisionKey = ("twelve", "r1")
  add_attempt(edit state, "0", ("twelve", "r2"), 1)
  for i in 0..20 { add_attempt(edit state, "{i % 10}", full, 25_000) }
  enforce(state, "0", full)

  add_attempt(edit state, "0", full, 1)
  expect enforce(state, "0", full) fails error.Error { code: "player_full", .. }
  expect enforce(state, "1", full) fails error.Error { code: "revision_full", .. }
  enforce(state, "0", ("twelve", "r2"))
}
