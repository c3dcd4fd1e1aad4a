// These tests break each rule in `State.rules` on purpose. The routes never do, so nothing else
// would notice if a rule were weakened or removed.
import ./reruns

// Returns the first rule that `user_id` breaks by this edit, starting from a State in which Ann has
// one submission. A bad edit often breaks several, so the tests say which they expect.
fn broken_rule(user_id: Str, make_edit: fn(edit State)) -> Text? {
  var before = State {}
  add_submission(edit before, "ann", 0)
  broken_rule_from(before, user_id, make_edit)
}

fn broken_rule_from(before: State, user_id: Str, make_edit: fn(edit State)) -> Text? {
  var after = copy before, tx = saved_state.fake_tx(user_id, Moment.epoch())
  make_edit(edit after)
  saved_state.run_rules(before, after, edit tx)
  tx.broken_rule.map(rule => "{rule.text()}")
}

fn is_allowed(user_id: Str, make_edit: fn(edit State)) -> Bool {
  broken_rule(user_id, make_edit) is none
}

fn sample() -> Submission {
  Submission {
    project: "pump",
    commit: none,
    submitted_at: Moment.epoch(),
    source_bytes: 1,
    report_count: 0,
    baseline: none,
    new_report_count: 0,
  }
}

fn add_submission(edit state: State, owner: Str, number: Int) {
  state.submissions.put((owner, "{number}"), Private(owner, sample()))
  state.contents.put((owner, "{number}"), Private(owner, Contents {
    source: [],
    reported: [],
    new: [],
  }))
}

fn add_baseline(edit state: State, owner: Str) {
  state.baselines.put((owner, "pump"), Private(owner, Baseline { submission: "0" }))
}

test "a member can change only their own rows" {
  rule = "a member can change only their own rows"
  expect is_allowed("ann", state => state.remove_submission(("ann", "0")))
  expect broken_rule("bo", state => state.remove_submission(("ann", "0"))) == rule
  expect broken_rule("bo", state => add_submission(edit state, "ann", 1)) == rule
  expect broken_rule("ann", state => state.submissions.put(("ann", "0"), Private("bo", sample())))
    == rule
  contents = Private("ann", Contents { source: [1], reported: [], new: [] })
  expect broken_rule("bo", state => state.contents.put(("ann", "0"), contents)) == rule
  expect is_allowed("ann", state => add_baseline(edit state, "ann"))
  expect broken_rule("bo", state => add_baseline(edit state, "ann")) == rule
}

test "a submission and its contents are saved and removed together" {
  rule = "a submission and its contents are saved and removed together"
  expect broken_rule("ann", state => state.submissions.remove(("ann", "0"))) == rule
  expect broken_rule("ann", state => state.contents.remove(("ann", "0"))) == rule
}

test "a submission is never edited" {
  rule = "a submission is never edited"
  submission = Private("ann", Submission { ..sample(), new_report_count: 1 })
  expect broken_rule("ann", state => state.submissions.put(("ann", "0"), submission)) == rule
  contents = Private("ann", Contents { source: [], reported: ["log"], new: [] })
  expect broken_rule("ann", state => state.contents.put(("ann", "0"), contents)) == rule
}

test "a baseline is a submission to the same project" {
  (project, submission) = each(("fan", "0"), ("pump", "1"))
  baseline = Private("ann", Baseline { submission })
  expect broken_rule("ann", state => state.baselines.put(("ann", project), baseline))
    == "a baseline is a submission to the same project"
}

test "submitting moves no baseline" {
  broken = broken_rule("ann", state => {
    add_submission(edit state, "ann", 1)
    add_baseline(edit state, "ann")
  })

  expect broken == "submitting moves no baseline"
}

test "a baseline's submission isn't removed" {
  expect not is_allowed("ann", state => {
    add_baseline(edit state, "ann")
    state.remove_submission(("ann", "0"))
  })

  var before = State {}
  add_submission(edit before, "ann", 0)
  add_baseline(edit before, "ann")
  expect broken_rule_from(before, "ann", state => state.remove_submission(("ann", "0")))
    == "This submission is its project's baseline. Move or delete the baseline first."
}

test "a member keeps at most 1 GiB of source" {
  source_bytes = each(1 << 30, (1 << 30) - 1)
  is_kept = is_allowed("ann", state => {
    add_submission(edit state, "ann", 1)
    state.submissions.put(("ann", "1"), Private("ann", Submission { ..sample(), source_bytes }))
  })

  expect is_kept == (source_bytes < 1 << 30)  // Her first submission has one byte.
}

test "a member has at most 10,000 submissions" {
  expect is_allowed("ann", state => for i in 1..10_000 { add_submission(edit state, "ann", i) })
  expect not is_allowed("ann", state => for i in 1..10_001 { add_submission(edit state, "ann", i) })
}

test "a removed member's rows are deleted, and nobody else's are" {
  var state = State {}, tx = saved_state.fake_tx("ann", Moment.epoch())
  for owner in ["ann", "bo"] {
    add_submission(edit state, owner, 0)
    add_baseline(edit state, owner)
  }

  for number in 1..20 { add_submission(edit state, "ann", number) }
  while state.remove_member(edit tx, "ann") {}
  expect state.submissions.all().keys() == [("bo", "0")]
  expect state.contents.all().keys() == [("bo", "0")]
  expect state.baselines.all().keys() == [("bo", "pump")]
}

// Otherwise submitting again would be no cure for `checker_changed`. No route can show this, since
// it takes two releases.
test "a submission isn't given back if the checker now finds other reports or races" {
  viewer = access.writer_for(saved_state.fake_tx("ann", Moment.epoch()))
  submission = Submission { ..sample(), commit: "c1" }
  saved = Contents { source: [1], reported: ["log"], new: [] }
  var state = State {}
  state.submissions.put(("ann", "0"), Private("ann", submission))
  state.contents.put(("ann", "0"), Private("ann", saved))
  expect reruns.original_of(state, viewer, submission, saved)?.id == "0"

  races = RaceNames {
    names: ["x", "log"],
    entries: [race_names.Entry { variable: 0, inside: 1, kind: :write }],
  }

  found = each(Contents { ..saved, reported: ["send"] }, Contents { ..saved, races })
  expect reruns.original_of(state, viewer, submission, found) is none
}
