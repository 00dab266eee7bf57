// These tests break each rule in `State.rules` on purpose. The routes never do, so nothing else
// would notice if a rule were weakened or removed.

fn sample_state() -> State {
  var state = State {}
  state.revisions.put(("twelve", "r1"), Revision { start: "s", intended_moves: 4 })
  state
}

// Returns whether the rules let this member make this edit to the sample. Only "dee" is a designer.
fn is_allowed(user_id: Str, make_edit: fn(edit State)) -> Bool {
  before = sample_state()
  role = if user_id == "dee" { 1 } else { 0 }
  var after = copy before, tx = saved_state.fake_tx(user_id, Moment.epoch(), role)
  make_edit(edit after)
  saved_state.run_rules(before, after, edit tx)
  tx.broken_rule is none
}

test "only a designer changes a revision" {
  revision = Revision { start: "s", intended_moves: 9 }
  key: RevisionKey = ("twelve", each("r1", "r2"))
  expect is_allowed("dee", state => state.revisions.put(key, revision))
  expect not is_allowed("ann", state => state.revisions.put(key, revision))
}
