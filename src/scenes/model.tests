// Compares random sequences of requests with a plain model of baselines and reruns.
import json
import server/scenarios { kill, Reply, start, TestClient }
import ../main { with_server }
import ./clients { accept, listed_ids, sign_up, submit, with_idempotency_key }
import ./programs { racing, sharing }
import ./replies { id_of, is_saved, passed, race_counts, reported_in, variables_in }

with scenarios

type Project = pump | fan
data Shared { has_log: Bool, has_send: Bool, has_head: Bool, has_tail: Bool }

type CommitName = c1 | c2
data Build { project: Project, commit: CommitName?, parts: Shared }

// The model takes no notice of an idempotency key.
type IdempotencyKey = k1 | k2
data Sent { build: Build, key: IdempotencyKey? }

// A `u8` picks one of the submissions so far, even if it has been deleted.
type Action = submit(Sent) | rerun(u8) | accept(Project, u8) | clear(Project) | delete(u8) | crash
type Actions = List<Action> where it.size <= 20

// The functions that are reported and the variables that race, and those of each that are new.
data Verdict {
  names: List<Text>,
  new: List<Text>,
  variables: List<Text>,
  new_variables: List<Text>,
}

data Kept { id: Text, build: Build, summary: Text, verdict: Verdict }

type Model {
  ids: List<Text> = [],
  requests: List<Sent> = [],
  kept: List<Kept> = [],
  baselines: Map<Project, Kept> = Map(),
}

fn Model.pick(self, number: u8) -> Text {
  if @ids.is_empty() { "none" } else { @ids[Int(number) % @ids.size] }
}

fn Model.act(edit self, client: TestClient, action: Action) {
  match action {
    :submit(sent) => @send(client, sent)
    :rerun(number) => @send(client, copy @requests[Int(number) % @requests.size])
    :accept(project, number) => @set_baseline(client, project, @pick(number))
    :clear(project) => @clear_baseline(client, project)
    :delete(number) => @delete(client, @pick(number))
    :crash => {
      kill()
      start([])
    }
  }
}

// What this build should be told now.
fn Model.verdict_for(self, build: Build) -> Verdict {
  var names = List<Text>(), variables = List<Text>()
  if build.parts.has_log { names.push("log") }
  if build.parts.has_send { names.push("send") }
  if build.parts.has_head { variables.push("head") }
  if build.parts.has_tail { variables.push("tail") }

  accepted = @baselines.get(build.project)?.verdict
  new = names.filter(name => accepted?.names.has(name) != true)
  new_variables = variables.filter(name => accepted?.variables.has(name) != true)
  Verdict { names, new, variables, new_variables }
}

fn Model.send(edit self, client: TestClient, sent: Sent) {
  Sent { build, key } = sent
  verdict = @verdict_for(build)
  source = sharing(verdict.names) + racing(verdict.variables)
  sender = key.map(it => with_idempotency_key(client, it.name)) else client
  reply = submit(sender, source, build.commit.map(it => it.name), build.project.name)

  original = @kept.last_where(it => it.build == build and it.verdict == verdict)
  if build.commit is not none and original is some(earlier) {
    expect reply.status() == 200 and reply.body == earlier.summary
    return
  }

  expect_saved(reply, verdict, @baselines.get(build.project)?.id)
  @ids.push(id_of(reply))
  @requests.push(sent)
  @kept.push(Kept { id: id_of(reply), build, summary: reply.body, verdict })
}

fn expect_saved(reply: Reply, verdict: Verdict, baseline: Text?) {
  Verdict { names, new, variables, new_variables } = verdict
  expect is_saved(reply) and passed(reply) == (new.is_empty() and new_variables.is_empty())
  expect race_counts(reply) == (variables.size, new_variables.size)
  expect reply.int_at("report_count") == names.size
  expect reply.int_at("new_report_count") == new.size
  expect reply.json_at("baseline") == (baseline.map(id => json.quote(id)) else "null")
}

fn Model.set_baseline(edit self, client: TestClient, project: Project, id: Str) {
  reply = client.put("/baselines/{project.name}", json.object().put("submission", id).finish())
  match @kept.first_where(it => it.id == id) {
    none => expect reply.status() == 404
    some(chosen) if chosen.build.project != project => expect reply.status() == 409
    some(chosen) => {
      expect reply.status() == 200
      @baselines[project] = chosen
    }
  }
}

fn Model.clear_baseline(edit self, client: TestClient, project: Project) {
  expected = if @baselines.swap_remove(project) is none { 404 } else { 204 }
  expect client.delete("/baselines/{project.name}").status() == expected
}

fn Model.delete(edit self, client: TestClient, id: Str) {
  status = client.delete("/submissions/{id}").status()
  if @baselines.any((_, baseline) => baseline.id == id) {
    expect status == 409
  } else {
    expect status == if @kept.any(it => it.id == id) { 204 } else { 404 }
    @kept.retain(it => it.id != id)
  }
}

test "verdicts, baselines and reports agree with a plain model" (actions: Actions) {
  with_server(() => {
    ann = sign_up("ann")
    var model = Model {}

    // Starting with a baseline makes the interesting cases common.
    parts = Shared { has_log: true, has_send: false, has_head: false, has_tail: true }
    model.act(ann, :submit(Sent { build: Build { project: :pump, commit: :c1, parts }, key: :k1 }))
    model.act(ann, :accept(:pump, 0))
    for action in actions { model.act(ann, action) }

    expect listed_ids(ann) == model.kept.map(it => copy it.id).reversed()
    for Kept { id, summary, verdict, .. } in model.kept {
      Verdict { names, new, variables, new_variables } = verdict
      expect ann.get("/submissions/{id}").body == summary
      expect reported_in(ann.get("/submissions/{id}/reports")) == names
      expect reported_in(ann.get("/submissions/{id}/reports?only_new=true")) == new
      expect variables_in(ann.get("/submissions/{id}/races")) == variables
      expect variables_in(ann.get("/submissions/{id}/races?only_new=true")) == new_variables
    }
  })
}
