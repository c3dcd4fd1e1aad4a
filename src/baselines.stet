// A project's baseline is the submission whose reports and races have been accepted. Submitting
// never moves it, so a build that failed fails again when it's rerun.
import error
import json { Json }
import server/http { Request, Response, SignedIn }
import server/private_rows { Private }
import server/verbs { Verbs }
import ./access { Viewer }
import ./findings { Findings }
import ./race_names { RaceNames }
import ./state { Baseline, Contents, database, ProjectName, State }
import ./verdicts

pub fn add_routes(edit router: http.Router<Text>) {
  router.read("GET /baselines/:project", show)
  router.write("PUT /baselines/:project", set)
  router.write("DELETE /baselines/:project", clear)
}

// `baseline` is the submission that was compared with. `contents` has what was found, and says
// which of that is new.
pub data Comparison { baseline: Text?, contents: Contents }

pub fn compare(state: State, viewer: Viewer, project: Str, findings: Findings) -> Comparison {
  claim if succeeds {
    result.contents.source == findings.source
      and result.contents.reported == findings.reported
      and result.contents.races == findings.races
  }

  claim if succeeds {
    result.baseline == verdicts.baseline_of(state, viewer, project)
      and verdicts.is_compared_with(result.baseline, result.contents, state, viewer)
  }

  Findings { source, reported, races } = findings
  baseline = access.baseline(state, viewer, project).map(it => copy it.submission)
  (new, new_races) = match baseline {
    none => (copy reported, races.new_since(RaceNames {}))
    some(id) => {
      accepted = access.contents(state, viewer, id)
      (not_accepted(reported, accepted.reported), races.new_since(accepted.races))
    }
  }

  Comparison { baseline, contents: Contents { source, reported, new, races, new_races } }
}

fn not_accepted(reported: [Text], accepted: [Text]) -> List<Text> {
  claim result == verdicts.new_names(reported, accepted)

  known = Set.of(accepted)
  reported.filter(name => not known.has(name))
}

data Chosen is Json { submission: Text }

fn show(caller: SignedIn<Text>, request: Request, project: ProjectName) -> Chosen {
  database.read(request, state => {
    baseline = error.found(access.baseline(state, access.viewer_for(caller), project))
    Chosen { submission: baseline.submission }
  })
}

fn set(caller: SignedIn<Text>, request: Request, project: ProjectName, chosen: Chosen) -> Response {
  database.write(request, caller, (state, tx) => {
    viewer = access.writer_for(tx)
    if access.submission(state, viewer, chosen.submission).project != project {
      fail error.conflict("That submission is for another project.", code: "other_project")
    }

    baseline = Baseline { submission: chosen.submission }
    state.baselines.put(viewer.key(project), Private(tx.user_id, baseline))
    http.json_of(200, chosen)
  })
}

fn clear(caller: SignedIn<Text>, request: Request, project: ProjectName) -> Response {
  database.write(request, caller, (state, tx) => {
    viewer = access.writer_for(tx)
    _ = error.found(access.baseline(state, viewer, project))
    state.baselines.remove(viewer.key(project))
    http.empty(204)
  })
}
