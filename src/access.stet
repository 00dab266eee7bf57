// Who may see what. Handlers can look inside an attempt only through these functions.
import error
import server/http
import server/private_rows { Private }
import server/saved_state { Tx }
import ./state { Attempt, Role, State }

// Who is asking. Other modules can't make a Viewer, so one can only come from a signed-in caller.
pub check Viewer { pub readonly id: Text, pub readonly rank: Int }

pub fn viewer_for(caller: http.SignedIn<Text>) -> Viewer {
  claim result.id == caller.id and result.rank == caller.role

  Viewer { id: caller.id, rank: caller.role }
}

// Whoever a change is made for. A proof about the stored rules can't tell that it's the caller.
pub fn writer_for(tx: Tx) -> Viewer {
  claim result.id == tx.user_id and result.rank == tx.role

  Viewer { id: tx.user_id, rank: tx.role }
}

pub fn designer(caller: http.Staff<Text>) -> Viewer {
  require caller.role >= Role.designer.rank  // main.stet says who counts as staff.
  claim result.id == caller.id and result.rank == caller.role

  Viewer { id: caller.id, rank: caller.role }
}

// Returns none if the viewer may not see this row.
pub fn Viewer.read<T>(self, stored: Private<T>) -> read T? {
  // A tester sees their own rows and no others. A designer sees everyone's.
  claim (result is not none) == (stored.owner == @id or @rank >= Role.designer.rank)

  stored.read(private_rows.read_as(@only_player() else stored.owner))
}

// The one player whose attempts the viewer may see, or none if they may see everyone's.
pub fn Viewer.only_player(self) -> Str? {
  if @rank >= Role.designer.rank { none } else { @id }
}

// Returns an attempt's player and the attempt. One that the viewer may not see gets 404, as if it
// didn't exist.
pub fn attempt(state: State, viewer: Viewer, id: Str) -> (Text, Attempt) {
  stored = error.found(state.attempts.get(id))
  (stored.owner, error.found(viewer.read(stored)))
}

// Returns an attempt that the viewer may add to. Not even a designer may add to someone else's.
pub fn own_attempt(state: State, viewer: Viewer, id: Str) -> Attempt {
  claim if succeeds { state.attempts.row(id)?.owner == viewer.id }

  (player, found) = attempt(state, viewer, id)
  if player != viewer.id { fail error.forbidden(code: "not_your_attempt") }
  found
}
