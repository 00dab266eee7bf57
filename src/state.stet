// The stored data, and the rules that every change to it follows.
import server/saved_state { Tx }
import server/store
import ./play { StateId }

// `rank` is the role as server/members stores it. Each role includes those of lower rank.
pub table Role | rank: Int {
  tester       | 0
  designer     | 1
  admin        | 2
}

// The name of a level or a revision, which can go in a path as it is.
pub type Name = Text
  where is_name(it), "must be 1 to 64 letters, digits, '-', '_' or '.', and not begin with '.'"

fn is_name(text: Str) -> Bool {
  1 <= text.size <= 64
    and not text.starts_with(".")
    and text.bytes.all(byte => byte.is_letter() or byte.is_digit() or byte is '-' | '_' | '.')
}

// A level's name, and then its revision's.
pub type RevisionKey = (Text, Text)

pub type IntendedMoves = Int where 1 <= it <= 10_000
pub data Revision { start: StateId, intended_moves: IntendedMoves }

pub type State { pub revisions: store.Table<RevisionKey, Revision> = store.Table() }
pub State is store.Tables

pub const database = saved_state.Database<State>.new()

pub State is saved_state.Stored {
  keeps_members = true

  // This runs after every change. If a rule is broken, nothing is saved.
  fn rules(before: State, after: State, edit tx: Tx) {
    State { revisions } = after  // A new table won't compile until it's listed here.

    by_designer =
      revisions.all_changes(before.revisions, (_, _, _) => tx.role >= Role.designer.rank)
    tx.guard_rule("only a designer changes a revision", by_designer)
  }
}
