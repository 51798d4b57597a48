// Who may do what. Handlers look inside rows only through these functions, and don't test the
// caller themselves. A member may add, read and delete their own runs, and nobody else's.

import error
import server/http
import server/private_rows { Private, Reader }
import server/saved_state { Tx }
import ./state { Run, State }

// Who is asking. The field is private, so that handlers can't test a role or read a row themselves.
pub check Viewer { reader: Reader }

pub fn viewer_for(caller: http.SignedIn<Text>) -> Viewer {
  claim result.reader.owner == caller.id

  Viewer { reader: private_rows.read_as(caller.id) }
}

// Who a change is for, which a handler can't set. Use this inside a change, so that a proof of the
// rules knows it too.
pub fn writer_for(tx: Tx) -> Viewer {
  claim result.reader.owner == tx.user_id

  Viewer { reader: private_rows.read_as(tx.user_id) }
}

// The member whose rows the viewer works with.
pub fn Viewer.owner(self) -> Str { @reader.owner }

// The key of one of those rows.
pub fn Viewer.key(self, id: Str) -> (Text, Text) { (@owner(), id) }

// Returns none if the viewer may not see this run.
pub fn read_run(viewer: Viewer, stored: Private<Run>) -> Run? {
  claim (result is not none) == (stored.owner == viewer.reader.owner)

  stored.read(viewer.reader)
}

// The viewer's run with this id, if they have one.
pub spec fn Viewer.own_run(self, state: State, id: Str) -> Run? {
  stored = try state.runs.row((@reader.owner, id))
  stored.read(@reader)
}

// Someone else's run gets 404, as if it didn't exist.
pub fn run(state: State, viewer: Viewer, id: Str) -> Run {
  claim succeeds == (viewer.own_run(state, id) is not none)
  claim if succeeds { viewer.own_run(state, id) == result }

  stored = error.found(state.runs.get(viewer.key(id)))
  error.found(read_run(viewer, stored))
}

type Answer = found(Run) | refused(error.Error)

fn answer(state: State, viewer: Viewer, id: Str) -> Answer {
  :found(run(state, viewer, id) catch refusal { return :refused(refusal) })
}

// Adding, replacing or removing another member's run makes no difference to what the viewer gets
// for any id, whether that's a run or a refusal. Nothing calls this: it's here to be proved.
pub fn others_runs_change_no_answer(
  edit state: State,
  viewer: Viewer,
  id: Str,
  other_key: (Text, Text),
  other_run: Private<Run>?,
) -> ProofOnly<Bool> fails nothing {
  claim result

  if other_key.0 == viewer.reader.owner { return proof_only(true) }
  before = answer(state, viewer, id)
  if other_run is some(row) { state.runs.put(other_key, row) } else { state.runs.remove(other_key) }
  proof_only(identical(before, answer(state, viewer, id)))
}
