// These tests break each rule in `State.rules` on purpose. The routes never do, so nothing else
// would notice if a rule were weakened or removed.

fn sample_state() -> State {
  var state = State {}
  state.revisions.put(("twelve", "r1"), Revision { start: "s", intended_moves: 4 })
  put_attempt(edit state, "1", "ann")
  put_batch(edit state, 0, "ann", :restart)
  state
}

fn put_batch(edit state: State, offset: Int, player: Str, event: Event) {
  state.batches.put(("twelve", "r1", "1", offset), Private(player, Batch { events: [event] }))
}

fn put_attempt(edit state: State, id: Str, player: Str) {
  attempt = Attempt {
    revision: ("twelve", "r1"),
    progress: Progress { state: "s" },
    started_at: Moment.epoch(),
    last_heard_at: Moment.epoch(),
  }

  state.attempts.put(id, Private(player, attempt))
}

fn remove_attempt(edit state: State) {
  state.attempts.remove("1")
  state.batches.remove(("twelve", "r1", "1", 0))
}

// Returns whether the rules let this member make this edit to the sample. Only "dee" is a designer.
fn is_allowed(user_id: Str, make_edit: fn(edit State)) -> Bool {
  before = sample_state()
  role = if user_id == "dee" { 1 } else { 0 }
  var after = copy before, tx = saved_state.fake_tx(user_id, Moment.epoch(), role)
  make_edit(edit after)
  saved_state.run_rules(before, after, edit tx)
  tx.broken_rule is none
}

test "only a designer changes a revision" {
  revision = Revision { start: "s", intended_moves: 9 }
  key: RevisionKey = ("twelve", each("r1", "r2"))
  expect is_allowed("dee", state => state.revisions.put(key, revision))
  expect not is_allowed("ann", state => state.revisions.put(key, revision))
}

test "a revision that has been played keeps its start" {
  revision = Revision { start: "t", intended_moves: 4 }
  expect not is_allowed("dee", state => state.revisions.put(("twelve", "r1"), revision))
  expect not is_allowed("dee", state => state.revisions.remove(("twelve", "r1")))
}

test "only its player writes an attempt, and only a designer removes it" {
  expect is_allowed("dee", remove_attempt) and not is_allowed("ann", remove_attempt)
  other = each("bo", "dee")
  expect is_allowed(other, state => put_attempt(edit state, "2", other))
  expect not is_allowed(other, state => put_attempt(edit state, "2", "ann"))
  expect not is_allowed(other, state => put_attempt(edit state, "1", other))
}

test "a player has at most 20,000 attempts" {
  expect is_allowed("ann", state => for i in 2..=20_000 { put_attempt(edit state, "{i}", "ann") })
  expect not is_allowed(
    "ann",
    state => for i in 2..=20_001 { put_attempt(edit state, "{i}", "ann") },
  )
}

test "events are added by their player, and kept as long as their attempt" {
  expect not is_allowed(each("ann", "dee"), state => state.batches.remove(("twelve", "r1", "1", 0)))
  expect is_allowed("ann", state => put_batch(edit state, 1, "ann", :quit))
  expect not is_allowed("ann", state => put_batch(edit state, 0, "ann", :quit))
  expect not is_allowed("ann", state => put_batch(edit state, 1, "bo", :quit))
  other = each("bo", "dee")
  expect not is_allowed(other, state => put_batch(edit state, 1, other, :quit))
}
