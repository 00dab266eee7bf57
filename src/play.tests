fn progress_after(events: [Event]) -> Progress {
  var progress = Progress { state: "s" }
  for event in events { progress.apply("s", event) }
  progress
}

const to_a = Event.move(Move { before: "s", after: "a" })
const undo_a = Event.undo(Move { before: "a", after: "s" })
const win_at_a = Event.win(Win { state: "a" })

test "moves, undos and restarts change the state" {
  expect progress_after([to_a]) == Progress { state: "a", event_count: 1 }
  expect progress_after([to_a, undo_a]) == Progress { state: "s", event_count: 2 }
  expect progress_after([to_a, :restart]) == Progress { state: "s", event_count: 2 }
}

test "an event has to happen where the player is" {
  expect progress_after([to_a, to_a]) fails :wrong_state
  expect progress_after([undo_a]) fails :wrong_state
  expect progress_after([win_at_a]) fails :wrong_state
}

test "a win or a quit ends the attempt" {
  expect progress_after([to_a, win_at_a]).outcome == :won
  expect progress_after([to_a, :quit]).outcome == :gave_up
  expect progress_after([to_a, win_at_a, :restart]) fails :already_over
  expect progress_after([:quit, :restart]) fails :already_over
}

test "a winner may quit once, and has still won" {
  expect progress_after([to_a, win_at_a, :quit]).outcome == :won
  expect progress_after([to_a, win_at_a, :quit, each<Event>(:quit, :restart)]) fails :already_over
  expect progress_after([:quit, :quit]) fails :already_over
}

test "half an hour of silence counts as giving up, unless they won" {
  expect progress_after([to_a]).outcome_after(30m - 1ms) == :playing
  expect progress_after([to_a]).outcome_after(30m) == :gave_up
  expect progress_after([to_a, win_at_a]).outcome_after(24h) == :won
  expect progress_after([to_a]).outcome_after(0s - 1h) == :playing  // The clock was set back.
}
