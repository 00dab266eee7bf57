// The stored data, and the rules that every change to it follows.
import server/private_rows { Private }
import server/saved_state { Tx }
import server/store
import ./play { Event, Outcome, Progress, StateId }

// `rank` is the role as server/members stores it. Each role includes those of lower rank.
pub table Role | rank: Int {
  tester       | 0
  designer     | 1
  admin        | 2
}

// The name of a level or a revision, which can go in a path as it is.
pub type Name = Text
  where is_name(it), "must be 1 to 64 letters, digits, '-', '_' or '.', and not begin with '.'"

fn is_name(text: Str) -> Bool {
  1 <= text.size <= 64
    and not text.starts_with(".")
    and text.bytes.all(byte => byte.is_letter() or byte.is_digit() or byte is '-' | '_' | '.')
}

// A level's name, and then its revision's.
pub type RevisionKey = (Text, Text)

pub type IntendedMoves = Int where 1 <= it <= 10_000
pub data Revision { start: StateId, intended_moves: IntendedMoves }

// One sitting at one revision. Its player is the owner of its `Private` row.
pub data Attempt {
  revision: RevisionKey,
  progress: Progress,
  started_at: Moment,
  last_heard_at: Moment,
  is_cut_off: Bool = false,  // There was no room for what came next, even if that was after a win.
}

pub fn Attempt.outcome(self, now: Moment) -> Outcome {
  // Neither silence nor a lack of room takes a win away.
  claim (result is :won) == (@progress.outcome is :won)

  // A player who was cut off went on from their last known state, so they didn't give up there.
  if @is_cut_off and @progress.outcome is :playing { return :cut_off }
  @progress.outcome_after(now - @last_heard_at)
}

// The last two also add up the events, for the quotas.
pub data AttemptIndexes {
  player: store.Index<Text>,
  revision: store.Index<RevisionKey>,
  player_on_revision: store.Index<(Text, Text, Text)>,
}

pub AttemptIndexes is store.Indexes<Text, Private<Attempt>> {
  fn add_keys(edit self, _id: Text, stored: Private<Attempt>) {
    attempt = stored.read_for_index(@revision)
    (level, revision) = attempt.revision
    @player.add(stored.owner)
    @revision.add_amount(attempt.revision, attempt.progress.event_count)
    @player_on_revision.add_amount((stored.owner, level, revision), attempt.progress.event_count)
  }
}

// The events that came in one request.
pub data Batch { events: List<Event> }

// A level, a revision, an attempt's id, and how many of that attempt's events came before the
// batch. So one walk reads a revision's events in order, and meets no other revision's.
pub type BatchKey = (Text, Text, Text, Int)

pub type State {
  pub revisions: store.Table<RevisionKey, Revision> = store.Table(),
  pub attempts: store.Table<Text, Private<Attempt>, store.InMemory, AttemptIndexes> = store.Table(),
  pub batches: store.Table<BatchKey, Private<Batch>, store.OnDisk> = store.Table(),
}

pub State is store.Tables

// What's in a row, whoever owns it. Only a claim can ask.
pub spec fn inside<T>(stored: Private<T>?) -> T? {
  row = try stored
  row.read(private_rows.read_as(row.owner))
}

// Each batch belongs to an attempt, has that attempt's player, and is filed under its revision.
pub spec fn State.is_well_filed(self) -> Bool {
  every key: BatchKey {
    if @batches.row(key) is some(batch) {
      @attempts.row(key.2)?.owner == batch.owner
        and inside(@attempts.row(key.2)) is some(attempt)
        and attempt.revision.0 == key.0
        and attempt.revision.1 == key.1
    }
  }
}

pub proof fn a_new_state_is_well_filed() { claim State {}.is_well_filed() }

// Each attempt that was won in `earlier` still is, unless it has been discarded.
pub spec fn State.keeps_wins(self, earlier: State) -> Bool {
  every id: Text {
    if inside(earlier.attempts.row(id)) is some(was) and inside(@attempts.row(id)) is some(now) {
      was.progress.outcome is not :won or now.progress.outcome is :won
    }
  }
}

pub const database = saved_state.Database<State>.new()

pub State is saved_state.Stored {
  keeps_members = true

  // This runs after every change. If a rule is broken, nothing is saved.
  fn rules(before: State, after: State, edit tx: Tx) {
    // A new table won't compile until it's listed here.
    State { revisions, attempts, batches } = after

    is_designer = tx.role >= Role.designer.rank
    by_designer = revisions.all_changes(before.revisions, (_, _, _) => is_designer)
    tx.guard_rule("only a designer changes a revision", by_designer)

    start_is_kept = revisions.all_changes(before.revisions, (key, old_row, new_row) => {
      old_row?.start == new_row?.start or attempts.count_by(it => it.revision, key) == 0
    })

    tx.guard_rule(
      "a revision that has been played keeps its start",
      start_is_kept,
      message: "This revision has attempts, so declare a new one to change its start.",
    )

    removed_by_designer =
      attempts.all_changes(before.attempts, (_, _, new_row) => new_row is not none or is_designer)
    tx.guard_rule("only a designer removes an attempt", removed_by_designer)

    own_attempts = attempts.all_changes(before.attempts, (_, old_row, new_row) => {
      written = new_row else return true
      written.owner == tx.user_id and (old_row is none or old_row?.owner == tx.user_id)
    })

    kept_own_attempts = tx.keeps_rule("only its player writes an attempt", own_attempts)
    proved require kept_own_attempts

    only_added = batches.all_changes(before.batches, ((_, _, id, _), old_row, new_row) => {
      written = new_row else return not attempts.has(id)
      old_row is none and written.owner == tx.user_id and attempts.get(id)?.owner == tx.user_id
    })

    kept_events = tx.keeps_rule(
      "events are added by their player, and kept as long as their attempt",
      only_added,
    )
    proved require kept_events

    tx.guard_rule(
      "a player has at most 20,000 attempts",
      attempts.count_by(it => it.player, tx.user_id) <= 20_000,
      message: "You have too many attempts.",
    )

    // These are proved of every route, and never run. Only state.tests skips the proof.
    if not tx.skips_proof {
      proved require if before.is_well_filed() { after.is_well_filed() }
      proved require after.keeps_wins(before)
    }
  }
}
