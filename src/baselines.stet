// A project's baseline is the submission whose reports and races have been accepted. Submitting
// never moves it, so a build that failed fails again when it's rerun.
import error
import json { Json }
import server/http { Request, Response, SignedIn }
import server/private_rows { Private }
import server/verbs { Verbs }
import ./access { Viewer }
import ./race_names { RaceNames }
import ./state { Baseline, database, ProjectName, State }
import ./verdicts

pub fn add_routes(edit router: http.Router<Text>) {
  router.read("GET /baselines/:project", show)
  router.write("PUT /baselines/:project", set)
  router.write("DELETE /baselines/:project", clear)
}

// `baseline` is the submission that was compared with, `new` has the functions that it didn't
// report, and `new_races` has the indexes of the races that it didn't have.
pub data Comparison { baseline: Text?, new: List<Text>, new_races: List<Size> }

pub fn compare(
  state: State,
  viewer: Viewer,
  project: Str,
  reported: [Text],
  races: RaceNames,
) -> Comparison {
  claim if succeeds and result.baseline is none { result.new == verdicts.new_names(reported, []) }

  baseline = access.baseline(state, viewer, project) else return Comparison {
    baseline: none,
    new: reported,
    new_races: races.new_since(RaceNames {}),
  }

  accepted = access.contents(state, viewer, baseline.submission)
  Comparison {
    baseline: baseline.submission,
    new: not_accepted(reported, accepted.reported),
    new_races: races.new_since(accepted.races),
  }
}

fn not_accepted(reported: [Text], accepted: [Text]) -> List<Text> {
  claim every name: Text {
    result.has(name) == (reported.has(name) and not accepted.has(name))
  }

  claim result == verdicts.new_names(reported, accepted)

  known = Set.of(accepted)
  reported.filter(name => not known.has(name))
}

data Chosen is Json { submission: Text }

fn show(caller: SignedIn<Text>, request: Request, project: ProjectName) -> Chosen {
  database.read(request, state => {
    baseline = error.found(access.baseline(state, access.viewer_for(caller), project))
    Chosen { submission: baseline.submission }
  })
}

fn set(caller: SignedIn<Text>, request: Request, project: ProjectName, chosen: Chosen) -> Response {
  database.write(request, caller, (state, tx) => {
    viewer = access.writer_for(tx)
    if access.submission(state, viewer, chosen.submission).project != project {
      fail error.conflict("That submission is for another project.", code: "other_project")
    }

    baseline = Baseline { submission: chosen.submission }
    state.baselines.put(viewer.key(project), Private(tx.user_id, baseline))
    http.json_of(200, chosen)
  })
}

fn clear(caller: SignedIn<Text>, request: Request, project: ProjectName) -> Response {
  database.write(request, caller, (state, tx) => {
    viewer = access.writer_for(tx)
    _ = error.found(access.baseline(state, viewer, project))
    state.baselines.remove(viewer.key(project))
    http.empty(204)
  })
}
