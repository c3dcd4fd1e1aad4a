// The routes for submitting programs.
import json { Json }
import server/http { Created, Reply, Request, Response, SignedIn }
import server/private_rows { Private }
import server/verbs { Verbs }
import ./access
import ./state { Commit, database, ProjectName, Submission }

const max_source_bytes = 4 << 20

pub fn add_routes(edit router: http.Router<Text>) {
  router.with(http.Options { max_body: max_source_bytes }, group => {
    group.write("POST /submissions", submit)
  })
}

// Responses have their own type, so that a field added to the stored row isn't sent by accident.
data Summary { id: Text, project: Text, commit: Text?, submitted_at: Moment }
Summary is Json { writes_null = true }

fn summary_of(id: Str, submission: Submission) -> Summary {
  Submission { project, commit, submitted_at, .. } = submission
  Summary { id, project, commit, submitted_at }
}

data Origin is http.Query { project: ProjectName, commit: Commit? }

fn submit(caller: SignedIn<Text>, request: Request, origin: Origin, body: http.Body) -> Response {
  database.write(request, caller, (state, tx) => {
    viewer = access.writer_for(tx)
    id = tx.new_id()
    submission = Submission {
      project: origin.project,
      commit: origin.commit,
      submitted_at: tx.now,
      source_bytes: body.bytes.size,
    }

    state.submissions.insert(viewer.key(id), Private(tx.user_id, submission))
    Created(summary_of(id, submission)).respond()
  })
}
