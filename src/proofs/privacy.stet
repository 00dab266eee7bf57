// Proves that a player can't find out what other people's events were by sending their own. Nothing
// but tests calls this code.
part of batches

type Answer = accepted(Attempt) | refused(error.Error)

fn answer_to(take state: State, player: Viewer, id: Str, new: NewEvents, now: Moment) -> Answer {
  // allow(lost-edit): only the answer is compared.
  :accepted(record(edit state, player, id, new, now) catch refusal { return :refused(refusal) })
}

// Adding, changing or removing a batch of someone else's attempt makes no difference to the answer,
// even if that's a refusal. This leaves the attempts' counts alone, which `revision_full` reads.
pub fn hidden_events_change_no_answer(
  take state: State,
  player: Viewer,
  id: Str,
  new: NewEvents,
  now: Moment,
  key: BatchKey,
  take hidden: Private<Batch>?,
) -> ProofOnly<Bool> fails nothing {
  claim result

  if state.attempts.get(key.2)?.owner == player.id { return proof_only(true) }

  before = answer_to(copy state, player, id, new, now)
  if hidden is some(batch) { state.batches.put(key, batch) } else { state.batches.remove(key) }
  after = answer_to(state, player, id, new, now)
  proof_only(identical(before, after))
}
