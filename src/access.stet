// Who may do what. Handlers look inside rows only through these functions, and don't test the
// caller themselves. A member may add, read and delete their own runs, and nobody else's.

import error
import server/http
import server/private_rows { Private, Reader }
import server/saved_state { Tx }
import ./state { Run, State }

// Who is asking. The field is private, so that handlers can't test a role or read a row themselves.
pub check Viewer { reader: Reader }

pub fn viewer_for(caller: http.SignedIn<Text>) -> Viewer {
  claim result.reader.owner == caller.id

  Viewer { reader: private_rows.read_as(caller.id) }
}

// Who a change is for, which a handler can't set. Use this inside a change, so that a proof of the
// rules knows it too.
pub fn writer_for(tx: Tx) -> Viewer {
  claim result.reader.owner == tx.user_id

  Viewer { reader: private_rows.read_as(tx.user_id) }
}

// The member whose rows the viewer works with.
pub fn Viewer.owner(self) -> Str { @reader.owner }

// The key of one of those rows.
pub fn Viewer.key(self, id: Str) -> (Text, Text) { (@owner(), id) }

// Returns none if the viewer may not see this run.
pub fn read_run(viewer: Viewer, stored: Private<Run>) -> Run? {
  claim if result is not none { stored.owner == viewer.reader.owner }

  stored.read(viewer.reader)
}

// Someone else's run gets 404, as if it didn't exist.
pub fn run(state: State, viewer: Viewer, id: Str) -> Run {
  stored = error.found(state.runs.get(viewer.key(id)))
  error.found(read_run(viewer, stored))
}
