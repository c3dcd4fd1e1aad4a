// What has to be true of a submission when it's saved. `State.rules` has it proved for every route.
// It doesn't run, since other writers would wait while it went through all the names again.
import ./access { Viewer }
import ./state { Contents, RowKey, State, Submission }

// Each submission that a change adds is judged by the baseline that its project had until then.
pub spec fn are_right(before: State, after: State, viewer: Viewer) -> Bool {
  every key: RowKey {
    if before.submissions.row(key) is none and after.submissions.row(key) is some(row) {
      access.open(viewer, row) is some(submission)
        and contents_at(after, viewer, key) is some(contents)
        and counts_match(submission, contents)
        and follows_baseline(submission, contents, before, viewer)
    }
  }
}

spec fn contents_at(state: State, viewer: Viewer, key: RowKey) -> Contents? {
  access.open(viewer, try state.contents.row(key))
}

spec fn counts_match(submission: Submission, contents: Contents) -> Bool {
  submission.source_bytes == contents.source.size
    and submission.report_count == contents.reported.size
    and submission.new_report_count == contents.new.size
}

spec fn follows_baseline(
  submission: Submission,
  contents: Contents,
  state: State,
  viewer: Viewer,
) -> Bool {
  row = state.baselines.row((viewer.member(), submission.project))
  if row is some(stored) and access.open(viewer, stored) is some(baseline) {
    submission.baseline == baseline.submission
      and contents_at(state, viewer, (viewer.member(), baseline.submission)) is some(accepted)
      and is_judged(submission, contents, accepted.reported)
  } else {
    submission.baseline is none and is_judged(submission, contents, [])
  }
}

spec fn is_judged(submission: Submission, contents: Contents, accepted: [Text]) -> Bool {
  contents.new == new_names(contents.reported, accepted)
    // No build passes with a report that nobody accepted, or fails without one.
    and submission.has_passed() == accepts_all(accepted, contents.reported)
}

pub spec fn new_names(reported: [Text], accepted: [Text]) -> [Text] {
  opaque

  claim (result.size == 0) == accepts_all(accepted, reported)

  reported.filter(name => not accepted.has(name))
}

spec fn accepts_all(accepted: [Text], reported: [Text]) -> Bool {
  opaque
  every name in reported { accepted.has(name) }
}

pub proof fn new_names_select_themselves(reported: [Text], accepted: [Text], new: Set<Text>) {
  require every name in reported { new.has(name) == new_names(reported, accepted).has(name) }
  claim reported.filter(name => new.has(name)) == new_names(reported, accepted)

  prove new_names(reported, accepted) == reported.filter(name => not accepted.has(name))
}
