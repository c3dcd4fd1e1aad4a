// Who may do what. Handlers look inside rows only through these functions, and don't test the
// caller themselves.
//
// A member may do anything with their own rows, and nothing with anyone else's.

import error
import server/http
import server/private_rows { Private, Reader }
import server/saved_state { Tx }
import ./state { Baseline, Contents, RowKey, State, Submission }

// Who is asking. The field is private, so that handlers can't test a role or read a row themselves.
pub check Viewer { reader: Reader }

pub fn viewer_for(caller: http.SignedIn<Text>) -> Viewer {
  claim result.reader.owner == caller.id

  Viewer { reader: private_rows.read_as(caller.id) }
}

// Who a change is for, which a handler can't set. Use this inside a change, so that a proof of the
// rules knows it too.
pub fn writer_for(tx: Tx) -> Viewer {
  claim result.reader.owner == tx.user_id

  Viewer { reader: private_rows.read_as(tx.user_id) }
}

// The member whose rows the viewer works with. To list them, use `all().under(viewer.member())`.
pub fn Viewer.member(self) -> Str { @reader.owner }

// The key of one of those rows.
pub fn Viewer.key(self, id: Str) -> RowKey { (@member(), id) }

// Returns none if the viewer may not see this row.
pub fn open<T: Copy + Owned>(viewer: Viewer, stored: Private<T>) -> T? {
  claim if result is not none { stored.owner == viewer.reader.owner }

  stored.read(viewer.reader)
}

// Someone else's submission gets 404, as if it didn't exist.
pub fn submission(state: State, viewer: Viewer, id: Str) -> Submission {
  error.found(open(viewer, error.found(state.submissions.get(viewer.key(id)))))
}

pub fn contents(state: State, viewer: Viewer, id: Str) -> Contents {
  error.found(open(viewer, error.found(state.contents.get(viewer.key(id)))))
}

pub fn baseline(state: State, viewer: Viewer, project: Str) -> Baseline? {
  open(viewer, try state.baselines.get(viewer.key(project)))
}
