import server/saved_state
import ./quotas { add_attempt }
import ./scripts { events_of }
import ./state { Revision, RevisionKey }

// What Bo is told when he sends a script to his attempt, after `own` events of his and `others` of
// other people's. Only their counts are stored, which is how this gets near the limits.
fn answer_to_bo(script: Str, offset: Size, own: Size, others: Size) -> Text {
  var state = State {}
  revision: RevisionKey = ("twelve", "r1")
  state.revisions.put(revision, Revision { start: "s", intended_moves: 4 })
  add_attempt(edit state, "bo", revision, 0)
  add_attempt(edit state, "bo", revision, own)
  add_attempt(edit state, "ann", ("twelve", "r2"), 500_000)
  for i in 0..10 {
    add_attempt(edit state, "other{i}", revision, (others + i) / 10)
  }

  bo = access.writer_for(saved_state.fake_tx("bo", Moment.epoch()))
  now = Moment.epoch()
  match answer_to(state, bo, "0", NewEvents { offset, events: events_of(script) }, now) {
    :accepted(attempt) => "200 {attempt}"
    :refused(refusal) => "{refusal.status} {refusal.client_code()}: {refusal.public_message()}"
  }
}

test "other people's counts change an answer only where a good batch would overfill the revision" {
  (script, offset) = each<(Str, Size)>(("a win", 0), ("a win", 1), ("win a", 0))
  own = each<Size>(0, 49_998, 49_999)
  others = each<Size>(1, 450_000, 450_001, 499_998, 499_999)

  alone = answer_to_bo(script, offset, own, 0)
  is_good = script == "a win" and offset == 0 and own + 2 <= 50_000
  expect alone.starts_with("200") == is_good
  if is_good and others + own + 2 > 500_000 {
    // It says nothing of how many there are, or whose.
    expect answer_to_bo(script, offset, own, others)
      == "409 revision_full: this revision has too many events"
  } else {
    expect answer_to_bo(script, offset, own, others) == alone
  }
}

test "a refusal cuts nobody off if a later batch has been saved since, or its own was bad" {
  var state = State {}
  state.revisions.put(("twelve", "r1"), Revision { start: "s", intended_moves: 4 })
  add_attempt(edit state, "bo", ("twelve", "r1"), 2)
  (bo, offset) = (access.writer_for(saved_state.fake_tx("bo", Moment.epoch())), each<Size>(1, 2))
  script = each("a win", "win a")
  cut_off(edit state, bo, "0", NewEvents { offset, events: events_of(script) })
  expect access.own_attempt(state, bo, "0").is_cut_off == (offset == 2 and script == "a win")
}
