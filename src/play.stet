// What a game build reports about one attempt at a level.
import json { Json }

// The game's own name for a position, such as a hash of the board. It's only compared.
pub type StateId = Text where 1 <= it.size <= 128

pub data Move { before: StateId, after: StateId }
pub data Win { state: StateId }

// An undo may lead to any state, since some games undo several moves at once, or have pieces that
// an undo leaves where they are.
pub type Event = move(Move) | undo(Move) | restart | win(Win) | quit
pub Event is Json { tag = :member("type") }

pub type Outcome = playing | won | gave_up | cut_off
pub Outcome is Json

// An attempt as the reports see it.
pub data Play { id: Text, player: Text, events: List<Event>, outcome: Outcome }

// Where an attempt's events have left it. No event cuts it off, so `Attempt.outcome` adds that.
pub data Progress {
  state: StateId,
  outcome: Outcome = :playing,
  event_count: Size = 0,
  has_quit_after_win: Bool = false,
}

pub type Refusal = already_over | wrong_state

// Takes the next event of an attempt at a level that begins at `start`.
pub fn Progress.apply(edit self, start: StateId, event: Event) {
  claim if fails { self == old self }
  claim if old @outcome is not :playing {
    succeeds == (old @outcome is :won and event is :quit and not old @has_quit_after_win)
      and @outcome == old @outcome
      and @state == old @state
      and (fails or @has_quit_after_win)
  }

  claim if succeeds { @event_count == old @event_count + 1 }
  claim if succeeds {
    (@outcome is :won) == (old @outcome is :won or (event is :win(win) and win.state == old @state))
  }

  // A build may send a quit whenever it closes.
  is_closing = @outcome is :won and event is :quit and not @has_quit_after_win
  if @outcome is not :playing and not is_closing { fail Refusal.already_over }
  if not event.can_happen_in(@state) { fail Refusal.wrong_state }

  match event {
    :move(move) | :undo(move) => @state = move.after
    :restart => @state = start
    :win(_) => @outcome = :won
    :quit if is_closing => @has_quit_after_win = true
    :quit => @outcome = :gave_up
  }

  @event_count += 1
}

fn Event.can_happen_in(self, state: StateId) -> Bool {
  match self {
    :move(move) | :undo(move) => move.before == state
    :win(win) => win.state == state
    :restart | :quit => true
  }
}

const patience = 30m

// Most people who give up just close the game, so silence counts too. That isn't saved, since they
// may come back.
pub fn Progress.outcome_after(self, silence: Duration) -> Outcome {
  if @outcome is :playing and silence >= patience { :gave_up } else { @outcome }
}
