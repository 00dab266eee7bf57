// Who may see what. Handlers can look inside an attempt only through these functions.
import error
import server/http
import server/private_rows { Private }
import ./state { Attempt, Role, State }

// Who is asking. The fields are private, so a Viewer can only come from a signed-in caller.
pub check Viewer { id: Text, rank: Int }

pub fn viewer_for(caller: http.SignedIn<Text>) -> Viewer {
  claim result.id == caller.id and result.rank == caller.role

  Viewer { id: caller.id, rank: caller.role }
}

// Returns none if the viewer may not see this row.
pub fn Viewer.read<T>(self, stored: Private<T>) -> read T? {
  // A tester sees their own rows and no others. A designer sees everyone's.
  claim (result is not none) == (stored.owner == @id or @rank >= Role.designer.rank)

  stored.read(private_rows.read_as(@only_player() else stored.owner))
}

// The one player whose attempts the viewer may see, or none if they may see everyone's.
pub fn Viewer.only_player(self) -> Str? {
  if @rank >= Role.designer.rank { none } else { @id }
}

// An attempt that the viewer may not see gets 404, as if it didn't exist.
pub fn attempt(state: State, viewer: Viewer, id: Str) -> (Text, Attempt) {
  stored = error.found(state.attempts.get(id))
  (stored.owner, error.found(viewer.read(stored)))
}
