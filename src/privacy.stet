// Proves that what a member looks up doesn't depend on anyone else's rows. Nothing calls this code.
// - It trusts each handler to pass the real caller as the viewer.
// - It leaves out the list of submissions, the indexes that say which ones a rerun may duplicate,
//   the quotas and timing. src/scenes/customers.tests tries the first two.
import error
import ./access { Viewer }
import ./baselines { Comparison }
import ./findings { Findings }
import ./reruns
import ./state { Baseline, Contents, RowKey, State, Submission }

// Each way that a route looks up a row. Add a case for each new one.
pub type Lookup =
  | submission(Text)
  | contents(Text)
  | baseline(Text)
  | comparison(Text, Findings)
  | duplicate(Text, Submission, Contents)

type Answer =
  | submission(Submission)
  | contents(Contents)
  | baseline(Baseline?)
  | comparison(Comparison)
  | duplicate(Bool)
  | refused(error.Error)

fn look_up(state: State, viewer: Viewer, lookup: Lookup) -> Answer {
  match lookup {
    :submission(id) => :submission(access.submission(state, viewer, id))
    :contents(id) => :contents(access.contents(state, viewer, id))
    :baseline(project) => :baseline(access.baseline(state, viewer, project))
    :comparison(project, findings) =>
      :comparison(baselines.compare(state, viewer, project, findings))
    :duplicate(id, submission, contents) =>
      :duplicate(reruns.duplicates(state, viewer, id, submission, contents))
  }
}

fn answer_to(state: State, viewer: Viewer, lookup: Lookup) -> Answer {
  look_up(state, viewer, lookup) catch refusal { :refused(refusal) }
}

// Whether one of the viewer's rows is different in the two states.
spec fn differ_for(viewer: Viewer, one: State, other: State) -> Bool {
  any id: Text {
    key = (viewer.member(), id)
    not identical(one.submissions.row(key), other.submissions.row(key))
      or not identical(one.contents.row(key), other.contents.row(key))
      or not identical(one.baselines.row(key), other.baselines.row(key))
  }
}

// Two states that have the same rows for the viewer give them the same answer or the same refusal,
// whatever other members have in each.
pub fn others_change_no_answer(
  one: State,
  other: State,
  viewer: Viewer,
  lookup: Lookup,
) -> ProofOnly<Bool> fails nothing {
  claim result

  (first, second) = (answer_to(one, viewer, lookup), answer_to(other, viewer, lookup))
  proof_only(differ_for(viewer, one, other) or identical(first, second))
}
