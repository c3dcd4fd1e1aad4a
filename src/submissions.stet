// The routes for submitting programs, and for looking at past submissions.
import error
import json { Json }
import server/http { Created, Reply, Request, Response, SignedIn }
import server/rules
import server/saved_state { Tx }
import server/verbs { Verbs }
import ./access { Viewer }
import ./baselines { Comparison }
import ./findings { Findings }
import ./paging { Wanted }
import ./program { Refusal }
import ./race_reports
import ./reports
import ./reruns
import ./state { Commit, Contents, database, ProjectName, State, Submission }
import ./verdicts

const max_source_bytes = 4 << 20
const page_bytes = 8 << 20

pub fn add_routes(edit router: http.Router<Text>) {
  router.read("GET /submissions", list)
  router.read("GET /submissions/:id", show)
  router.write("DELETE /submissions/:id", delete)

  // Compressing a full page may take longer than the usual limit.
  router.with(http.Options { cpu: 2s }, group => {
    group.read("GET /submissions/:id/reports", show_reports)
    group.read("GET /submissions/:id/races", show_races)
  })

  router.with(http.Options { max_body: max_source_bytes }, group => {
    group.write("POST /submissions", submit)
  })
}

// Responses have their own type, so that a field added to the stored row isn't sent by accident.
data Summary {
  id: Text,
  project: Text,
  commit: Text?,
  submitted_at: Moment,
  baseline: Text?,
  report_count: Int,
  new_report_count: Int,
  race_count: Int,
  new_race_count: Int,
  passed: Bool,
}

Summary is Json { writes_null = true }

fn summary_of(id: Str, submission: Submission) -> Summary {
  claim result.id == id and result.project == submission.project
  claim result.commit == submission.commit
  claim result.passed == submission.has_passed() and result.baseline == submission.baseline
  claim result.report_count == submission.report_count
  claim result.new_report_count == submission.new_report_count
  claim result.race_count == submission.race_count
  claim result.new_race_count == submission.new_race_count

  Summary {
    id,
    project: submission.project,
    commit: submission.commit,
    submitted_at: submission.submitted_at,
    baseline: submission.baseline,
    report_count: submission.report_count,
    new_report_count: submission.new_report_count,
    race_count: submission.race_count,
    new_race_count: submission.new_race_count,
    passed: submission.has_passed(),
  }
}

// The server's usual error, with a line.
data Refused is Json { error: Text, message: Text, line: Int }

fn refusal_response(refusal: Refusal) -> Response {
  Refusal { fault, line, detail } = refusal
  http.json(422, json.encode(Refused { error: fault.name, message: "line {line}: {detail}", line }))
}

type Outcome = analyzed(Findings) | refused(Refusal)

fn outcome_of(source: [u8]) -> Outcome {
  :analyzed(Findings.of(source) catch refusal { return :refused(refusal) })
}

data Origin is http.Query { project: ProjectName, commit: Commit? }

fn submit(caller: SignedIn<Text>, request: Request, origin: Origin, body: http.Body) -> Response {
  findings = match request.compute(() => outcome_of(body.bytes)) {
    :analyzed(found) => found
    :refused(refusal) => return refusal_response(refusal)
  }

  // A stored reply would have the verdict of the baseline as it was.
  database.write(request, rules.caller(caller).ignore_idempotency_key(), (state, tx) => {
    match save_or_give_back(edit state, edit tx, access.writer_for(tx), origin, findings) {
      :saved(id, submission) => Created(summary_of(id, submission)).respond()
      :given_back(id, submission) => http.json_of(200, summary_of(id, submission))
    }
  })
}

type Submitted = saved(Text, Submission) | given_back(Text, Submission)

// This is one change, so that only one of several identical requests is saved.
fn save_or_give_back(
  edit state: State,
  edit tx: Tx,
  viewer: Viewer,
  origin: Origin,
  findings: Findings,
) -> Submitted {
  claim if succeeds and result is :given_back(id, submission) {
    identical(state, old state)
      and origin.commit is not none
      and submission.commit == origin.commit
      and submission.project == origin.project
      and verdicts.still_stands(old state, viewer, id, submission, findings.source)
  }

  Comparison { baseline, contents } = baselines.compare(state, viewer, origin.project, findings)
  submission = Submission {
    project: origin.project,
    commit: origin.commit,
    submitted_at: tx.now,
    source_bytes: contents.source.size,
    report_count: contents.reported.size,
    baseline,
    new_report_count: contents.new.size,
    race_count: contents.races.entries.size,
    new_race_count: contents.new_races.size,
  }

  if reruns.original_of(state, viewer, submission, contents) is some(original) {
    return :given_back(original.id, original.submission)
  }

  id = tx.new_id()
  state.add_submission(viewer, id, submission, contents)
  :saved(id, submission)
}

fn show(caller: SignedIn<Text>, request: Request, id: Str) -> Summary {
  database.read(
    request,
    state => summary_of(id, access.submission(state, access.viewer_for(caller), id)),
  )
}

fn delete(caller: SignedIn<Text>, request: Request, id: Str) -> Response {
  database.write(request, caller, (state, tx) => {
    viewer = access.writer_for(tx)
    _ = access.submission(state, viewer, id)  // This fails unless the viewer has such a submission.
    state.remove_submission(viewer.key(id))
    http.empty(204)
  })
}

fn show_reports(caller: SignedIn<Text>, request: Request, id: Str, wanted: Wanted) -> Response {
  show_page(caller, request, id, "reports", saved => reports.saved_page(saved, wanted, page_bytes))
}

fn show_races(caller: SignedIn<Text>, request: Request, id: Str, wanted: Wanted) -> Response {
  show_page(
    caller,
    request,
    id,
    "races",
    saved => race_reports.saved_page(saved, wanted, page_bytes),
  )
}

// `page_of` returns the page's JSON, or none if the checker no longer finds what was saved.
fn show_page(
  caller: SignedIn<Text>,
  request: Request,
  id: Str,
  what: Literal,
  page_of: fn(Contents) -> Text?,
) -> Response {
  contents = database.read(request, state => access.contents(state, access.viewer_for(caller), id))
  text = request.compute(() => page_of(contents)) else fail error.conflict(
    "The checker has changed since this was submitted, and gives other {what}. Submit it again.",
    code: "checker_changed",
  )

  http.json(200, text)
}

type PageSize = Int where 1 <= it <= 200
data ListQuery is http.Query { project: ProjectName?, from: Text = "", limit: PageSize = 50 }

data Summaries { submissions: List<Summary>, next: Text? }
Summaries is Json { writes_null = true }

// The newest come first.
fn list(caller: SignedIn<Text>, request: Request, query: ListQuery) -> Summaries {
  database.read(request, state => {
    viewer = access.viewer_for(caller)
    rows = state.submissions.all().under(viewer.member()).reversed()
    page = rows.page(query.from, query.limit, ((_, id), stored) => {
      submission = try access.open(viewer, stored)
      is_wanted = query.project is none or query.project == submission.project
      if is_wanted { summary_of(id, submission) } else { none }
    })

    Summaries { submissions: page.items, next: page.next }
  })
}
