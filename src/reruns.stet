// Finds the submission that a rerun gets back, so that a duplicate isn't saved.
import ./access { Viewer }
import ./state { Contents, State, Submission }

pub data Original { id: Text, submission: Submission }

// The viewer's newest submission that this one would duplicate, if it were saved.
pub fn original_of(
  state: State,
  viewer: Viewer,
  submission: Submission,
  contents: Contents,
) -> Original? {
  commit = try submission.commit

  // Most commits are new, and thousands of earlier ones may have had the same program.
  if state.submissions.count_by(it => it.commit, (viewer.member(), commit)) == 0 { return none }

  // One commit may have 1 GiB of programs, which is too much to read.
  alike = state.contents.all_with_key(it => it.digest, (viewer.member(), contents.digest()))
  for (_, id) in alike.reversed().keys() {
    if duplicates(state, viewer, id, submission, contents) {
      return Original { id, submission: access.submission(state, viewer, id) }
    }
  }

  none
}

// Whether this submission has nothing to add to the one with that id. The same program isn't
// enough, since other reports or races may be new now that the baseline has moved, or a later
// release of the checker may find others.
pub fn duplicates(
  state: State,
  viewer: Viewer,
  id: Str,
  submission: Submission,
  contents: Contents,
) -> Bool {
  earlier = access.submission(state, viewer, id)
  earlier
      == Submission { ..submission, submitted_at: earlier.submitted_at, baseline: earlier.baseline }
    and access.contents(state, viewer, id) == contents
}
