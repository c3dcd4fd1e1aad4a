// What has to be true of a submission when it's saved, which `State.rules` has proved for every
// route, and when it's given back. It doesn't run, since other writers would wait while it went
// through all the names again.
import ./access { Viewer }
import ./findings { races_just, reports_just }
import ./race_names { RaceNames }
import ./state { Contents, RowKey, State, Submission }

// Each submission that a change adds is judged by the baseline that its project had until then.
pub spec fn are_right(before: State, after: State, viewer: Viewer) -> Bool {
  every key: RowKey {
    if before.submissions.row(key) is none and after.submissions.row(key) is some(row) {
      access.open(viewer, row) is some(submission)
        and contents_at(after, viewer, key) is some(contents)
        and counts_match(submission, contents)
        and follows_baseline(submission, contents, before, viewer)
    }
  }
}

// The viewer has this submission, of this source, and its verdict is the one that the source would
// get now. It may name an earlier baseline.
pub spec fn still_stands(
  state: State,
  viewer: Viewer,
  id: Text,
  submission: Submission,
  source: [u8],
) -> Bool {
  baseline = baseline_of(state, viewer, submission.project)
  state.submissions.row((viewer.member(), id)) is some(row)
    and access.open(viewer, row) == submission
    and contents_at(state, viewer, (viewer.member(), id)) is some(contents)
    and contents.source == source
    and reports_just(source, contents.reported)
    and races_just(source, contents.races)
    and counts_match(submission, contents)
    and follows_baseline(Submission { ..submission, baseline }, contents, state, viewer)
}

// The contents mark as new just the reports and races that this baseline doesn't have.
pub spec fn is_compared_with(
  baseline: Text?,
  contents: Contents,
  state: State,
  viewer: Viewer,
) -> Bool {
  match baseline {
    none => marks_new(contents, [], RaceNames {})
    some(id) => contents_at(state, viewer, (viewer.member(), id)) is some(accepted)
      and marks_new(contents, accepted.reported, accepted.races)
  }
}

pub spec fn baseline_of(state: State, viewer: Viewer, project: Text) -> Text? {
  access.open(viewer, try state.baselines.row((viewer.member(), project)))?.submission
}

spec fn contents_at(state: State, viewer: Viewer, key: RowKey) -> Contents? {
  access.open(viewer, try state.contents.row(key))
}

spec fn counts_match(submission: Submission, contents: Contents) -> Bool {
  submission.source_bytes == contents.source.size
    and submission.report_count == contents.reported.size
    and submission.new_report_count == contents.new.size
    and submission.race_count == contents.races.entries.size
    and submission.new_race_count == contents.new_races.size
}

spec fn follows_baseline(
  submission: Submission,
  contents: Contents,
  state: State,
  viewer: Viewer,
) -> Bool {
  row = state.baselines.row((viewer.member(), submission.project))
  if row is some(stored) and access.open(viewer, stored) is some(baseline) {
    submission.baseline == baseline.submission
      and contents_at(state, viewer, (viewer.member(), baseline.submission)) is some(accepted)
      and is_judged(submission, contents, accepted.reported, accepted.races)
  } else {
    submission.baseline is none and is_judged(submission, contents, [], RaceNames {})
  }
}

spec fn is_judged(
  submission: Submission,
  contents: Contents,
  accepted: [Text],
  accepted_races: RaceNames,
) -> Bool {
  marks_new(contents, accepted, accepted_races)
    // No build passes with a report or a race that nobody accepted, or fails without one.
    and submission.has_passed()
      == (accepts_all(accepted, contents.reported)
        and accepts_all_races(accepted_races, contents.races))
}

spec fn marks_new(contents: Contents, accepted: [Text], accepted_races: RaceNames) -> Bool {
  contents.new == new_names(contents.reported, accepted)
    and are_new_races(contents.new_races, contents.races, accepted_races)
}

pub spec fn new_names(reported: [Text], accepted: [Text]) -> [Text] {
  opaque

  claim (result.size == 0) == accepts_all(accepted, reported)

  reported.filter(name => not accepted.has(name))
}

spec fn accepts_all(accepted: [Text], reported: [Text]) -> Bool {
  opaque
  every name in reported { accepted.has(name) }
}

// `new` has the index of each race whose name wasn't accepted, once.
pub spec fn are_new_races(new: [Size], races: RaceNames, accepted: RaceNames) -> Bool {
  opaque

  claim if result { (new.size == 0) == accepts_all_races(accepted, races) }

  names = races.spelled()
  prove if new.size > 0 and new[0] < names.size { new.has(new[0]) and names.has(names[new[0]]) }
  (every j in 0..new.size {
    every i in 0..j { new[i] < new[j] }
  })
    and (every index in new { index < names.size })
    and every index, name in names { new.has(index) == not accepted.spelled().has(name) }
}

spec fn accepts_all_races(accepted: RaceNames, races: RaceNames) -> Bool {
  opaque
  every name in races.spelled() { accepted.spelled().has(name) }
}

pub proof fn new_names_select_themselves(reported: [Text], accepted: [Text], new: Set<Text>) {
  require every name in reported { new.has(name) == new_names(reported, accepted).has(name) }
  claim reported.filter(name => new.has(name)) == new_names(reported, accepted)

  prove new_names(reported, accepted) == reported.filter(name => not accepted.has(name))
}
