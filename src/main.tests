// These tests run the real server on a simulated network, disk and clock.
import gzip
import json
import tasks
import time
import server/access_test { Customer }
import server/request_search
import server/scenarios {
  Reply, TestClient, anonymous, as_user, count_files_containing, day, kill, move_clock, start, wait,
}
import server/two_worlds

with scenarios

fn with_server(scenario: fn()) { scenarios.run(main, scenario) }

fn sign_up(name: Str) -> TestClient {
  as_user(name).with_login(anonymous().post("/join", "name={name}&password={name}+password", :form))
}

fn log_in(name: Str) -> TestClient {
  as_user(name)
    .with_login(anonymous().post("/login", "name={name}&password={name}+password", :form))
}

// Posts a program. A `commit` or a `project` that's none is left out of the query.
fn submit(client: TestClient, source: [u8], commit: Str? = none, project: Str? = "pump") -> Reply {
  path = "/submissions"
    + (project.map(name => "?project={name}") else "")
    + (commit.map(name => "&commit={name}") else "")
  text = source.utf8() else return client.call_with_bytes("POST", path, source)
  client.post(path, text, :text)
}

const safe_program = "handler timer priority 1 \{ }"

// A program in which these functions are reported.
fn sharing(functions: [Text]) -> Text {
  calls = functions.map(name => "call {name}").join(" ")
  definitions = functions.map(name => "function {name} \{ }").join("\n")
  "handler timer priority 1 \{ {calls} }\nhandler uart priority 2 \{ {calls} }\n{definitions}"
}

// More of a program, with a race on each of these variables.
fn racing(variables: [Text]) -> Text {
  writes = variables.map(name => "write {name}").join(" ")
  definitions = variables.map(name => "variable {name}").join("\n")
  "\nhandler adc priority 1 \{ {writes} }\nhandler dma priority 2 \{ {writes} }\n{definitions}"
}

test "a submission's reports are counted, and it can be looked up" {
  with_server(() => {
    ann = sign_up("ann")
    reply = submit(ann, sharing(["log", "send"]), commit: "9f2c")
    expect reply.status() == 201 and reply.int_at("report_count") == 2
    expect reply.text_at("project") == "pump" and reply.text_at("commit") == "9f2c"
    expect ann.get("/submissions/{id_of(reply)}").body == reply.body
    expect sign_up("bo").get("/submissions/{id_of(reply)}").status() == 404
  })
}

test "a submission's reports have a path from each handler, even after a crash" {
  with_server(() => {
    ann = sign_up("ann")
    id = id_of(submit(ann, sharing(["log"])))
    kill()
    start([])
    expect ann.get("/submissions/{id}/reports").body
      == [
        `{"reports":[{"function":"log","line":3,"is_new":true,`,
        `"preempted":{"handler":"timer","priority":1,"path":[{"call":"log","line":1}]},`,
        `"preempting":{"handler":"uart","priority":2,"path":[{"call":"log","line":2}]}}],`,
        `"next":null}`,
      ].join("")
    expect sign_up("bo").get("/submissions/{id}/reports").status() == 404
  })
}

test "long reports are compressed for a client that accepts it" {
  with_server(() => {
    ann = sign_up("ann")
    id = id_of(submit(ann, sharing(List.filled_by(200, n => "f{n}"))))
    plain = ann.get("/submissions/{id}/reports")
    expect plain.int_at("reports.size") == 200

    packed = ann.with_header("accept-encoding", "gzip").get("/submissions/{id}/reports")
    expect packed.header("content-encoding") == "gzip"
    expect packed.bytes().size < plain.bytes().size / 10
    expect gzip.decompress(packed.bytes(), max_output: 1 << 20) == plain.bytes()
  })
}

test "an unmatched unmask is refused with its line, and nothing is saved" {
  with_server(() => {
    ann = sign_up("ann")
    reply = submit(ann, sharing(["log"]) + "\nhandler dma priority 3 \{\n  unmask\n}")
    expect reply.status() == 422 and reply.text_at("error") == "unmatched_unmask"
    expect reply.int_at("line") == 5 and reply.text_at("message").starts_with("line 5: ")
    expect listed_ids(ann).size == 0
  })
}

test "a byte that isn't UTF-8 may be in a comment, and nowhere else" {
  with_server(() => {
    ann = sign_up("ann")
    expect submit(ann, concat([safe_program, "# ", [0xb5]])).status() == 201
    expect submit(ann, concat([safe_program, "\n", [0xb5]])).int_at("line") == 2
  })
}

test "submissions are listed newest first, in pages, and by project" {
  with_server(() => {
    ann = sign_up("ann")
    ids = ["pump", "fan", "pump"].map(name => id_of(submit(ann, safe_program, project: name)))
    expect ann.get("/submissions").text_at("submissions.1.id") == ids[1]
    first = ann.get("/submissions?project=pump&limit=1")
    expect first.text_at("submissions.0.id") == ids[2]
    second = ann.get("/submissions?project=pump&from={first.text_at("next")}")
    expect second.int_at("submissions.size") == 1 and second.text_at("submissions.0.id") == ids[0]
  })
}

test "a submission needs a member and a project's name" {
  with_server(() => {
    expect submit(anonymous(), safe_program).status() == 401
    project: Str? = each(none, "", "a%2Fb", "..")
    expect submit(sign_up("ann"), safe_program, project: project).status() == 400
  })
}

fn accept(client: TestClient, submission: Reply) -> Reply {
  client.put("/baselines/pump", json.object().put("submission", id_of(submission)).finish())
}

fn passed(submission: Reply) -> Bool { submission.json_at("passed") == "true" }

test "a build with a new report keeps failing until it's accepted" {
  with_server(() => {
    ann = sign_up("ann")
    script = new_script(ann)
    expect passed(submit(script, safe_program))
    first = submit(script, sharing(["log"]))
    expect not passed(first) and first.json_at("baseline") == "null"
    expect not passed(submit(script, sharing(["log"])))

    expect accept(script, first).status() == 200
    expect ann.get("/baselines/pump").text_at("submission") == id_of(first)
    moved = submit(script, "# Every line has moved.\n" + sharing(["log"]))
    expect passed(moved) and moved.text_at("baseline") == id_of(first)

    // One report is fixed and another appears, so their number is the same.
    swapped = submit(script, sharing(["send"]))
    expect not passed(swapped) and swapped.int_at("new_report_count") == 1

    added = id_of(submit(script, sharing(["log", "send"])))
    new = script.get("/submissions/{added}/reports?only_new=true")
    expect new.int_at("reports.size") == 1 and new.text_at("reports.0.function") == "send"
    expect script.get("/submissions/{added}/reports").json_at("reports.0.is_new") == "false"

    // A verdict isn't changed afterward.
    expect not passed(ann.get("/submissions/{id_of(first)}"))

    expect ann.delete("/baselines/pump").status() == 204
    expect ann.get("/baselines/pump").status() == 404
    expect not passed(submit(script, sharing(["log"])))
  })
}

// A program with one race and no reports, unless the bodies are changed.
fn counter(timer: Str = "call tick", uart: Str = "read count") -> Text {
  """
    variable count
    handler timer priority 1 \{ {timer} }
    handler uart priority 2 \{ {uart} }
    function tick \{ write count }
    """
}

fn race_counts(submission: Reply) -> (Int, Int) {
  (submission.int_at("race_count"), submission.int_at("new_race_count"))
}

fn races_of(client: TestClient, submission: Reply, query: Str = "") -> Reply {
  client.get("/submissions/{id_of(submission)}/races{query}")
}

test "a race has a path to each of its accesses, for its owner and their keys alone" {
  with_server(() => {
    ann = sign_up("ann")
    submission = submit(ann, counter(uart: each("read count", "mask read count unmask")))
    expected = [
      `{"races":[{"variable":"count","is_new":true,`,
      `"preempted":{"handler":"timer","priority":1,"path":[{"call":"tick","line":2}],`,
      `"inside":"tick","access":"write","line":4},`,
      `"preempting":{"handler":"uart","priority":2,"path":[],`,
      `"inside":"uart","access":"read","line":3}}],"next":null}`,
    ].join("")

    expect races_of(ann, submission).body == expected
    expect races_of(new_script(ann), submission).body == expected
    expect races_of(sign_up("bo"), submission).status() == 404
  })
}

test "a long list of races is compressed for a client that accepts it" {
  with_server(() => {
    ann = sign_up("ann")
    handlers = List.filled_by(201, n => "handler h{n} priority {n} \{ write x }")
    submission = submit(ann, "variable x " + handlers.join("\n"))
    plain = races_of(ann, submission)
    expect plain.int_at("races.size") == 200

    packed = races_of(ann.with_header("accept-encoding", "gzip"), submission)
    expect packed.header("content-encoding") == "gzip"
    expect gzip.decompress(packed.bytes(), max_output: 1 << 20) == plain.bytes()
  })
}

test "a build with a new race keeps failing until it's fixed or accepted" {
  with_server(() => {
    ann = sign_up("ann")
    first = submit(ann, counter())
    expect first.int_at("report_count") == 0 and race_counts(first) == (1, 1) and not passed(first)
    expect not passed(submit(ann, counter()))
    fixed = submit(ann, counter(timer: "mask call tick unmask"))
    expect race_counts(fixed) == (0, 0) and passed(fixed)

    expect accept(ann, first).status() == 200
    moved = submit(ann, "\n" + counter())
    expect race_counts(moved) == (1, 0) and passed(moved)
    expect races_of(ann, moved).json_at("races.0.is_new") == "false"

    source = counter(timer: "call tick write count")
    added = submit(ann, source)
    expect race_counts(added) == (2, 1) and not passed(added)
    kill()
    start([])
    again = submit(ann, source)
    expect race_counts(again) == (2, 1) and not passed(again)
    expect ann.get("/submissions").json_at("submissions.1") == added.body

    new = races_of(ann, added, "?only_new=true")
    expect new.int_at("races.size") == 1 and new.text_at("races.0.preempted.inside") == "timer"
    expect new.text_at("races.0.preempted.access") == "write"
    expect races_of(ann, added, "?from=1").text_at("races.0.preempted.inside") == "tick"
  })
}

fn with_saved_data(gzipped: [(Str, [u8])], autostart: Bool = true, scenario: fn()) {
  files = gzipped.map(
    ((name, packed)) => (
      "data/{name.trim_suffix(".gz")}",
      gzip.decompress(packed, max_output: 1 << 20),
    )
  )
  scenarios.run(main, autostart, files: files.map(file => (file.0[..], file.1[..])), scenario)
}

// The data folder that the last release without races left, gzipped and without its spare room. Ann
// had made this API key, submitted the program below with it, and made that her baseline. A scene
// can't check a real password hash, so she doesn't log in.
const before_races = embed "../test/before_races/"
const before_races_api_key = "key_27fc07ee09355a863a10374d16141cba"

test "what was saved before there were races still works, and has none" {
  source =
    `handler a priority 1 { call write } handler b priority 2 { call write } function write { }`
  with_saved_data(before_races, () => {
    script = script_with(before_races_api_key)
    id = script.get("/baselines/pump").text_at("submission")
    saved = script.get("/submissions/{id}")
    expect saved.int_at("report_count") == 1 and race_counts(saved) == (0, 0) and not passed(saved)
    expect reported_in(script.get("/submissions/{id}/reports")) == ["write"]
    expect races_of(script, saved).body == `{"races":[],"next":null}`

    expect passed(submit(script, source))
    added = submit(script, source + racing(["head"]))
    expect added.int_at("new_report_count") == 0 and race_counts(added) == (1, 1)
  })
}

fn with_idempotency_key(client: TestClient, key: Str) -> TestClient {
  client.with_header("idempotency-key", key)
}

fn is_saved(submission: Reply) -> Bool { submission.status() == 201 }

fn gives_back(rerun: Reply, original: Reply) -> Bool {
  rerun.status() == 200 and rerun.body == original.body
}

fn id_of(reply: Reply) -> Text { reply.text_at("id") }

fn listed_ids(client: TestClient) -> List<Text> { ids_in(client.get("/submissions")) }

test "a rerun gets the earlier submission back, with any key and after a restart" {
  with_server(() => {
    ann = sign_up("ann")
    script = new_script(ann)
    first = submit(script, counter(), commit: "c1")
    expect is_saved(first) and first.int_at("new_race_count") == 1 and not passed(first)

    wait(1m)
    expect gives_back(submit(script, counter(), commit: "c1"), first)
    expect gives_back(submit(new_script(ann), counter(), commit: "c1"), first)
    kill()
    start([])
    expect gives_back(submit(ann, counter(), commit: "c1"), first)
    expect listed_ids(ann) == [id_of(first)]
  })
}

test "another commit, project or member isn't a rerun, and a rerun keeps its place in the list" {
  with_server(() => {
    ann = sign_up("ann")
    (first, second) = (submit(ann, counter(), commit: "c1"), submit(ann, counter(), commit: "c2"))
    expect is_saved(first)
      and is_saved(second)
      and gives_back(submit(ann, counter(), commit: "c1"), first)
    expect listed_ids(ann) == [id_of(second), id_of(first)]
    expect is_saved(submit(ann, counter(), commit: "c1", project: "valve"))
    expect is_saved(submit(sign_up("bo"), counter(), commit: "c1"))
  })
}

test "another program isn't a rerun, even if only a comment differs" {
  (one, other) =
    each((counter(), counter() + "\n# again"), (counter() + "\n# one", counter() + "\n# two"))

  with_server(() => {
    ann = sign_up("ann")
    (first, second) = (submit(ann, one, commit: "c1"), submit(ann, other, commit: "c1"))
    expect is_saved(first) and is_saved(second)
    expect gives_back(submit(ann, one, commit: "c1"), first)
      and gives_back(submit(ann, other, commit: "c1"), second)
  })
}

test "a submission with no commit is never a rerun" {
  with_server(() => {
    ann = sign_up("ann")
    replies = [
      submit(ann, counter()),
      submit(ann, counter()),
      submit(ann, counter(), commit: ""),
      submit(ann, counter(), commit: ""),
    ]
    expect replies.all(is_saved) and listed_ids(ann) == replies.map(id_of).reversed()
  })
}

test "a deleted submission isn't given back" {
  with_server(() => {
    ann = sign_up("ann")
    first = submit(ann, counter(), commit: "c1")
    expect is_saved(first) and ann.delete("/submissions/{id_of(first)}").status() == 204
    again = submit(ann, counter(), commit: "c1")
    expect is_saved(again) and id_of(again) != id_of(first)
  })
}

test "when identical submissions arrive at once, one is saved and the others get it back" {
  with_server(() => {
    ann = sign_up("ann")
    replies =
      simulate(only: [], () => tasks.map_index(8, _ => submit(ann, counter(), commit: "c1")))
    saved = replies.filter(is_saved)
    expect saved.size == 1 and replies.count(reply => gives_back(reply, saved[0])) == 7
    expect listed_ids(ann) == [id_of(saved[0])]
  })
}

// test/run.stet fills the other quota, of 1 GiB.
test "a rerun gets its submission back when the quota is full" {
  set_time_limit(5m)
  with_server(() => {
    ann = sign_up("ann")
    first = submit(ann, counter(), commit: "c1")
    for _ in 1..10_000 { expect is_saved(submit(ann, counter())) }
    expect gives_back(submit(ann, counter(), commit: "c1"), first)
    expect submit(ann, counter(), commit: "c2").status() == 409
  })
}

// The data folder that the last release to save reruns left, made as `before_races` was. This API
// key had submitted `counter()` twice, as commit c1.
const before_reruns = embed "../test/before_reruns/"
const before_reruns_api_key = "key_7c825e56272d0cf88cbb547e686cadca"

test "of the duplicates that an earlier release saved, a rerun gets the newest that's left" {
  with_saved_data(before_reruns, () => {
    script = script_with(before_reruns_api_key)
    ids = listed_ids(script)
    expect ids.size == 2
    (newer, older) = (script.get("/submissions/{ids[0]}"), script.get("/submissions/{ids[1]}"))
    expect newer.text_at("submitted_at") > older.text_at("submitted_at")

    expect gives_back(submit(script, counter(), commit: "c1"), newer) and listed_ids(script) == ids
    expect script.delete("/submissions/{id_of(newer)}").status() == 204
    expect gives_back(submit(script, counter(), commit: "c1"), older)
  })
}

test "a rerun passes once it's accepted, and fails again once it no longer is" {
  source = each(sharing(["log"]), counter())
  with_server(() => {
    ann = sign_up("ann")
    failed = submit(ann, source, commit: "c1")
    expect accept(ann, failed).status() == 200
    accepted = submit(ann, source, commit: "c1")
    expect is_saved(accepted) and passed(accepted)
    expect gives_back(submit(ann, source, commit: "c1"), accepted)
    expect passed(submit(ann, source, commit: "c2"))

    expect ann.delete("/baselines/pump").status() == 204
    expect gives_back(submit(ann, source, commit: "c1"), failed)
    again = submit(ann, source, commit: "c2")
    expect is_saved(again) and not passed(again)
  })
}

test "after the baseline has moved, a rerun is saved only if other reports or races are new" {
  (both, one, other) = each(
    (sharing(["log", "send"]), sharing(["log"]), sharing(["send"])),
    (racing(["head", "tail"]), racing(["head"]), racing(["tail"])),
  )

  with_server(() => {
    ann = sign_up("ann")
    expect accept(ann, submit(ann, one)).status() == 200
    first = submit(ann, both, commit: "c1")
    expect accept(ann, submit(ann, one)).status() == 200
    expect gives_back(submit(ann, both, commit: "c1"), first)
    expect accept(ann, submit(ann, other)).status() == 200
    expect is_saved(submit(ann, both, commit: "c1"))
  })
}

const mark = "\u{feff}"

test "files that each begin with a byte order mark can be joined" {
  with_server(() => {
    ann = sign_up("ann")
    joined = submit(ann, "{each("", mark)}variable a{each("\n", "\r\n")}{mark}{counter()}")
    expect is_saved(joined) and race_counts(joined) == (1, 1)
    page = races_of(ann, joined)
    expect page.text_at("races.0.preempted.access") == "write"
    expect page.int_at("races.0.preempted.line") == 5
    expect page.text_at("races.0.preempting.access") == "read"
    expect page.int_at("races.0.preempting.line") == 4
  })
}

test "a byte order mark may be between any two words, but not inside one" {
  source = each("{mark}{mark}{counter()}{mark}", "function f \{ }{mark}{counter()}")
  with_server(() => {
    ann = sign_up("ann")
    reply = submit(ann, source)
    expect is_saved(reply) and race_counts(reply) == (1, 1)
    split = submit(ann, counter().replace("timer", "ti{mark}mer"))
    expect split.status() == 422 and split.text_at("error") == "bad_syntax"
    expect split.int_at("line") == 2
  })
}

test "a misused variable is refused with its line" {
  (source, code, line) = each(
    (counter(uart: "read tick"), "unknown_variable", 3),
    (counter(uart: "call count"), "unknown_function", 3),
    (counter() + "\nvariable tick", "duplicate_name", 5),
  )

  with_server(() => {
    reply = submit(sign_up("ann"), source)
    expect reply.status() == 422 and reply.text_at("error") == code and reply.int_at("line") == line
  })
}

test "a baseline belongs to one project of one member" {
  with_server(() => {
    (ann, bo) = (sign_up("ann"), sign_up("bo"))
    pump = submit(ann, sharing(["log"]))
    expect accept(ann, pump).status() == 200
    fan = submit(ann, sharing(["log"]), project: "fan")
    expect not passed(fan) and accept(ann, fan).status() == 409
    expect accept(bo, pump).status() == 404 and not passed(submit(bo, sharing(["log"])))
  })
}

type Project = pump | fan
data Shared { has_log: Bool, has_send: Bool, has_head: Bool, has_tail: Bool }

type CommitName = c1 | c2
data Build { project: Project, commit: CommitName?, parts: Shared }

// The model takes no notice of an idempotency key.
type IdempotencyKey = k1 | k2
data Sent { build: Build, key: IdempotencyKey? }

// A `u8` picks one of the submissions so far, even if it has been deleted.
type Action = submit(Sent) | rerun(u8) | accept(Project, u8) | clear(Project) | delete(u8) | crash
type Actions = List<Action> where it.size <= 20

// The functions that are reported and the variables that race, and those of each that are new.
data Verdict {
  names: List<Text>,
  new: List<Text>,
  variables: List<Text>,
  new_variables: List<Text>,
}

data Kept { id: Text, build: Build, summary: Text, verdict: Verdict }

type Model {
  ids: List<Text> = [],
  requests: List<Sent> = [],
  kept: List<Kept> = [],
  baselines: Map<Project, Kept> = Map(),
}

fn Model.pick(self, number: u8) -> Text {
  if @ids.is_empty() { "none" } else { @ids[Int(number) % @ids.size] }
}

fn Model.act(edit self, client: TestClient, action: Action) {
  match action {
    :submit(sent) => @send(client, sent)
    :rerun(number) => @send(client, copy @requests[Int(number) % @requests.size])
    :accept(project, number) => @set_baseline(client, project, @pick(number))
    :clear(project) => @clear_baseline(client, project)
    :delete(number) => @delete(client, @pick(number))
    :crash => {
      kill()
      start([])
    }
  }
}

// What this build should be told now.
fn Model.verdict_for(self, build: Build) -> Verdict {
  var names = List<Text>(), variables = List<Text>()
  if build.parts.has_log { names.push("log") }
  if build.parts.has_send { names.push("send") }
  if build.parts.has_head { variables.push("head") }
  if build.parts.has_tail { variables.push("tail") }

  accepted = @baselines.get(build.project)?.verdict
  new = names.filter(name => accepted?.names.has(name) != true)
  new_variables = variables.filter(name => accepted?.variables.has(name) != true)
  Verdict { names, new, variables, new_variables }
}

fn Model.send(edit self, client: TestClient, sent: Sent) {
  Sent { build, key } = sent
  verdict = @verdict_for(build)
  source = sharing(verdict.names) + racing(verdict.variables)
  sender = key.map(it => with_idempotency_key(client, it.name)) else client
  reply = submit(sender, source, build.commit.map(it => it.name), build.project.name)

  original = @kept.last_where(it => it.build == build and it.verdict == verdict)
  if build.commit is not none and original is some(earlier) {
    expect reply.status() == 200 and reply.body == earlier.summary
    return
  }

  expect_saved(reply, verdict, @baselines.get(build.project)?.id)
  @ids.push(id_of(reply))
  @requests.push(sent)
  @kept.push(Kept { id: id_of(reply), build, summary: reply.body, verdict })
}

fn expect_saved(reply: Reply, verdict: Verdict, baseline: Text?) {
  Verdict { names, new, variables, new_variables } = verdict
  expect is_saved(reply) and passed(reply) == (new.is_empty() and new_variables.is_empty())
  expect race_counts(reply) == (variables.size, new_variables.size)
  expect reply.int_at("report_count") == names.size
  expect reply.int_at("new_report_count") == new.size
  expect reply.json_at("baseline") == (baseline.map(id => json.quote(id)) else "null")
}

fn Model.set_baseline(edit self, client: TestClient, project: Project, id: Str) {
  reply = client.put("/baselines/{project.name}", json.object().put("submission", id).finish())
  match @kept.first_where(it => it.id == id) {
    none => expect reply.status() == 404
    some(chosen) if chosen.build.project != project => expect reply.status() == 409
    some(chosen) => {
      expect reply.status() == 200
      @baselines[project] = chosen
    }
  }
}

fn Model.clear_baseline(edit self, client: TestClient, project: Project) {
  expected = if @baselines.swap_remove(project) is none { 404 } else { 204 }
  expect client.delete("/baselines/{project.name}").status() == expected
}

fn Model.delete(edit self, client: TestClient, id: Str) {
  status = client.delete("/submissions/{id}").status()
  if @baselines.any((_, baseline) => baseline.id == id) {
    expect status == 409
  } else {
    expect status == if @kept.any(it => it.id == id) { 204 } else { 404 }
    @kept.retain(it => it.id != id)
  }
}

fn reported_in(page: Reply) -> List<Text> {
  List.filled_by(page.int_at("reports.size"), i => page.text_at("reports.{i}.function"))
}

fn variables_in(page: Reply) -> List<Text> {
  List.filled_by(page.int_at("races.size"), i => page.text_at("races.{i}.variable"))
}

test "verdicts, baselines and reports agree with a plain model" (actions: Actions) {
  with_server(() => {
    ann = sign_up("ann")
    var model = Model {}

    // Starting with a baseline makes the interesting cases common.
    parts = Shared { has_log: true, has_send: false, has_head: false, has_tail: true }
    model.act(ann, :submit(Sent { build: Build { project: :pump, commit: :c1, parts }, key: :k1 }))
    model.act(ann, :accept(:pump, 0))
    for action in actions { model.act(ann, action) }

    expect listed_ids(ann) == model.kept.map(it => copy it.id).reversed()
    for Kept { id, summary, verdict, .. } in model.kept {
      Verdict { names, new, variables, new_variables } = verdict
      expect ann.get("/submissions/{id}").body == summary
      expect reported_in(ann.get("/submissions/{id}/reports")) == names
      expect reported_in(ann.get("/submissions/{id}/reports?only_new=true")) == new
      expect variables_in(ann.get("/submissions/{id}/races")) == variables
      expect variables_in(ann.get("/submissions/{id}/races?only_new=true")) == new_variables
    }
  })
}

test "a submission that races with a new baseline is judged by the one that it names" {
  source = each(sharing(["log"]), counter())
  with_server(() => {
    ann = sign_up("ann")
    first = submit(ann, source)
    replies = simulate(only: [], () => {
      tasks.map_index(3, i => if i == 1 { accept(ann, first) } else { submit(ann, source) })
    })

    for reply in [replies[0], replies[2]] {
      expect passed(reply) == (reply.json_at("baseline") != "null")
    }
  })
}

test "a rerun that races with a deletion gets the submission back, or is saved anew" {
  with_server(() => {
    ann = sign_up("ann")
    first = submit(ann, counter(), commit: "c1")
    replies = simulate(only: [], () => tasks.map_index(2, i => {
      if i == 0 {
        ann.delete("/submissions/{id_of(first)}")
      } else {
        submit(ann, counter(), commit: "c1")
      }
    }))

    expect replies[0].status() == 204
    if is_saved(replies[1]) {
      expect listed_ids(ann) == [id_of(replies[1])]
    } else {
      expect gives_back(replies[1], first) and listed_ids(ann).is_empty()
    }
  })
}

test "a submission can be deleted, unless it's a baseline" {
  with_server(() => {
    ann = sign_up("ann")
    first = submit(ann, sharing(["log"]))
    path = "/submissions/{id_of(first)}"
    expect accept(ann, first).status() == 200
    expect ann.delete(path).status() == 409

    expect accept(ann, submit(ann, safe_program)).status() == 200
    expect ann.delete(path).status() == 204
    expect ann.get(path).status() == 404 and ann.get("{path}/reports").status() == 404
  })
}

test "when one request deletes a submission and another accepts it, only one succeeds" {
  with_server(() => {
    ann = sign_up("ann")
    first = submit(ann, sharing(["log"]))
    statuses = simulate(only: [], () => tasks.map_index(2, i => {
      if i == 0 {
        ann.delete("/submissions/{id_of(first)}").status()
      } else {
        accept(ann, first).status()
      }
    }))

    expect statuses == [204, 404] or statuses == [409, 200]
    expect passed(submit(ann, sharing(["log"]))) == (statuses[1] == 200)
  })
}

fn new_api_key(owner: TestClient) -> Reply {
  owner.post("/keys", "label={owner.name}+ci&password={owner.name}+password", :form)
}

fn script_with(api_key: Str) -> TestClient {
  as_user("script").with_header("authorization", "Bearer {api_key}")
}

// A build script that has a new API key of this member's.
fn new_script(owner: TestClient) -> TestClient { script_with(new_api_key(owner).text_at("key")) }

test "a build script submits with a key, until it's revoked" {
  with_server(() => {
    ann = sign_up("ann")
    key = new_api_key(ann)
    script = script_with(key.text_at("key"))
    id = id_of(submit(script, sharing(["log"])))
    expect script.get("/submissions/{id}/reports").int_at("reports.size") == 1
    expect ann.get("/submissions").text_at("submissions.0.id") == id

    listed = ann.get("/keys")
    expect listed.text_at("keys.0.label") == "ann ci" and not listed.contains(key.text_at("key"))
    expect sign_up("bo").delete("/keys/{id_of(key)}").status() == 404
    expect ann.delete("/keys/{id_of(key)}").status() == 204
    expect submit(script, safe_program).status() == 401
  })
}

test "making a key takes the password, and a key can't manage the account" {
  with_server(() => {
    ann = sign_up("ann")
    expect ann.post("/keys", "label=ci", :form).status() == 403
    key = new_api_key(ann)
    script = script_with(key.text_at("key"))
    expect script.post("/keys", "label=more&password=ann+password", :form).status() == 401
    expect script.get("/keys").status() == 401
    expect script.delete("/keys/{id_of(key)}").status() == 401
    expect script.call("DELETE", "/me", `{"password":"ann password"}`).status() == 401
  })
}

// This runs many times, each with a different fault: a crash, a power loss, a full disk or a failed
// sync.
test "whatever fails, an acknowledged submission is kept and a retry doesn't save it twice" {
  with_server(() => {
    ann = sign_up("ann")
    replies = simulate(() => tasks.map_index(3, i => submit(ann, sharing(["log"]), commit: "c{i}")))
    for reply in replies {
      if reply.end is :status(201) {
        expect ann.get("/submissions/{id_of(reply)}").body == reply.body
        expect ann.get("/submissions/{id_of(reply)}/reports").int_at("reports.size") == 1
      }
    }

    retries = tasks.map_index(3, i => submit(ann, sharing(["log"]), commit: "c{i}"))
    for i, retry in retries {
      if replies[i].end is :status(201) {
        expect gives_back(retry, replies[i])
      } else {
        expect retry.status() is 200 | 201  // Only the reply may have been lost.
      }
    }

    expect listed_ids(ann).size == 3
  })
}

test "whatever fails, a rerun is saved once, and what it gets back is kept" {
  with_server(() => {
    ann = sign_up("ann")
    replies = simulate(() => tasks.map_index(3, _ => submit(ann, counter(), commit: "c1")))
    last = submit(ann, counter(), commit: "c1")
    expect listed_ids(ann) == [id_of(last)]
    for reply in replies {
      if reply.end is :status(200 | 201) { expect gives_back(last, reply) }
    }
  })
}

test "a build that repeats its idempotency key fails once its race is no longer accepted" {
  with_server(() => {
    ann = sign_up("ann")
    expect accept(ann, submit(ann, counter(), commit: "c0")).status() == 200
    first = submit(with_idempotency_key(ann, "c1"), counter(), commit: "c1")
    expect is_saved(first)
      and passed(first)
      and gives_back(submit(with_idempotency_key(ann, "c1"), counter(), commit: "c1"), first)

    expect ann.delete("/baselines/pump").status() == 204
    if each(false, true) {
      expect ann.delete("/submissions/{id_of(first)}").status() == 204
    }

    again = submit(with_idempotency_key(ann, "c1"), counter(), commit: "c1")
    expect is_saved(again) and id_of(again) != id_of(first)
    expect race_counts(again) == (1, 1) and not passed(again)
  })
}

test "a build that repeats its idempotency key passes once it's accepted, and may send anything" {
  with_server(() => {
    ann = sign_up("ann")
    failed = submit(with_idempotency_key(ann, "c1"), counter(), commit: "c1")
    expect is_saved(failed) and not passed(failed) and accept(ann, failed).status() == 200
    again = submit(with_idempotency_key(ann, "c1"), counter(), commit: "c1")
    expect is_saved(again) and id_of(again) != id_of(failed) and passed(again)

    fixed =
      submit(with_idempotency_key(ann, "c1"), counter(timer: "mask call tick unmask"), commit: "c1")
    expect is_saved(fixed) and race_counts(fixed) == (0, 0)
    (one, other) = (
      submit(with_idempotency_key(ann, "k"), counter()),
      submit(with_idempotency_key(ann, "k"), counter()),
    )
    expect is_saved(one) and is_saved(other) and id_of(one) != id_of(other)
  })
}

test "no idempotency key gets a submission refused, even an odd one or another route's" {
  key = each("", "two words", "é", "k".repeat(5_000), "taken")
  with_server(() => {
    ann = sign_up("ann")
    expect accept(with_idempotency_key(ann, "taken"), submit(ann, counter(), commit: "c0")).status()
      == 200
    first = submit(with_idempotency_key(ann, key), counter(), commit: "c1")
    expect is_saved(first)
      and passed(first)
      and gives_back(submit(with_idempotency_key(ann, key), counter(), commit: "c1"), first)
  })
}

test "the other routes don't do a write again for the same idempotency key" {
  with_server(() => {
    ann = sign_up("ann")
    first = submit(ann, counter(), commit: "c1")
    expect accept(with_idempotency_key(ann, "1"), first).status() == 200
    for _ in 0..2 {
      expect with_idempotency_key(ann, "2").delete("/baselines/pump").status() == 204
    }

    expect accept(with_idempotency_key(ann, "1"), first).status() == 200
    expect ann.get("/baselines/pump").status() == 404

    path = "/submissions/{id_of(first)}"
    expect with_idempotency_key(ann, "1").delete(path).text_at("error") == "key_reused"
    for _ in 0..2 {
      expect with_idempotency_key(ann, "3").delete(path).status() == 204
    }
  })
}

// The data folder that the last release to store a submission's reply left, made as `before_races`
// was. This API key had made `counter()` the baseline as commit c0, and then passed it as commit
// c1, with the idempotency key c1.
const stored_reply = embed "../test/stored_reply/"
const stored_reply_api_key = "key_45ea09332c2f204c744e218e1d48acd6"

test "a reply that an earlier release stored for an idempotency key isn't sent again" {
  with_saved_data(stored_reply, autostart: false, () => {
    // A reply is only stored for a day.
    an_hour_later = time.parse("2027-01-07T20:00:00Z") else panic("that's a time")
    move_clock(an_hour_later - Clock.now())
    start([])
    script = script_with(stored_reply_api_key)
    expect script.delete("/baselines/pump").status() == 204
    again = submit(with_idempotency_key(script, "c1"), counter(), commit: "c1")
    expect is_saved(again) and not passed(again)
  })
}

// The tests that use this find each route by themselves, and copy these requests.
fn set_up_customer(name: Str) -> Customer {
  (owner, spare) = (sign_up(name), log_in(name))
  source = sharing(["{name}_log"]) + racing(["{name}_count"])
  submission = submit(owner, source, commit: name)
  expect accept(owner, submission).status() == 200
  expect submit(owner, source).status() == 201
  (key, spare_key) = (new_api_key(owner), new_api_key(owner))
  Customer {
    people: [owner, script_with(key.text_at("key"))],
    leavers: [
      (spare, spare.new_request("POST", "/logout", "")),
      (
        script_with(spare_key.text_at("key")),
        owner.new_request("DELETE", "/keys/{id_of(spare_key)}", ""),
      ),
    ],
  }
}

test "each route keeps customers apart" {
  set_time_limit(5m)
  access_test.run(with_server, set_up_customer)
}

// This fails if a generated request breaks a rule in state.stet, causes a panic or gets a 500.
test "no sequence of requests breaks a rule" (seed: request_search.Seed) {
  request_search.run(with_server, seed, set_up_customer)
}

// This runs in two worlds, and Ann submits her program in only one.
test "nobody else can tell that Ann has submitted a program" {
  two_worlds.run(with_server, worlds => {
    (ann, bo) = (set_up_customer("ann").people[0], set_up_customer("bo").people[0])
    _ = worlds.secretly(owner: ann, outsiders: [bo, anonymous()], () => submit(ann, sharing([
      "secret",
    ])))
  })
}

test "nobody else can tell that Ann has built the same commit and program as they do" {
  two_worlds.run(with_server, worlds => {
    (ann, bo) = (set_up_customer("ann").people[0], set_up_customer("bo").people[0])
    expect is_saved(submit(bo, safe_program, commit: "c1"))
    _ = worlds.secretly(
      owner: ann,
      outsiders: [bo, anonymous()],
      () => submit(ann, counter(), commit: "c1"),
    )
    first = submit(bo, counter(), commit: "c1")
    expect is_saved(first) and gives_back(submit(bo, counter(), commit: "c1"), first)
  })
}

// Bo has a project of the same name, so his verdicts would show it if Ann's baseline counted.
test "nobody else can tell which reports Ann has accepted" {
  two_worlds.run(with_server, worlds => {
    (ann, bo) = (set_up_customer("ann").people[0], set_up_customer("bo").people[0])
    chosen = submit(ann, sharing(["log"]) + racing(["head"]))
    _ = worlds.secretly(owner: ann, outsiders: [bo, anonymous()], () => accept(ann, chosen))
    expect not passed(submit(bo, sharing(["log"]))) and not passed(submit(bo, racing(["head"])))
  })
}

test "a deleted program leaves the files within a day, alone or with its account" {
  with_server(() => {
    ann = sign_up("ann")
    id = id_of(submit(ann, counter() + "# a trade secret"))
    wait(day)
    expect count_files_containing("a trade secret") > 0

    path = each("/submissions/{id}", "/me")
    expect ann.call("DELETE", path, `{"password":"ann password"}`).status() == 204
    wait(day)
    expect count_files_containing("a trade secret") == 0
  })
}

test "an old session needs the password to delete the account" {
  with_server(() => {
    ann = sign_up("ann")
    wait(day)
    expect ann.delete("/me").status() == 403
    expect ann.call("DELETE", "/me", `{"password":"ann password"}`).status() == 204
  })
}

fn expect_refusal(source: Str, code: Str, message: Str) {
  with_server(() => {
    reply = submit(sign_up("ann"), source)
    expect reply.status() == 422 and reply.text_at("error") == code
    expect reply.text_at("message") == message
  })
}

test "an unmatched unmask's message says where its path starts" {
  (body, origin) = each(("", "unlock"), ("call unlock", "h"))
  expect_refusal(
    "handler h priority 1 \{ {body} }\nfunction unlock \{ unmask }",
    "unmatched_unmask",
    "line 2: this unmask has no matching mask before it, on a path from `{origin}`",
  )
}

test "an unbalanced recursion's message says which way it's unbalanced" {
  (handler, function, rule) = each(
    ("call r", "mask call r", "has to unmask all that it masks"),
    ("mask call r", "unmask mask call r", "can't unmask what its caller masked"),
  )

  expect_refusal(
    "handler h priority 1 \{ {handler} }\nfunction r \{ {function} }",
    "unbalanced_recursion",
    "line 2: `r` is recursive, so it {rule}",
  )
}

test "the message for a program that's too deep gives the limit" {
  var source = "handler h priority 1 \{ call m30 }\nfunction m0 \{ mask }\n"
  for n in 1..=30 {
    source.add("function m{n} \{ call m{n - 1} call m{n - 1} }\n")
  }

  expect_refusal(
    source,
    "nested_too_deeply",
    "line 32: masks or unmasks nest more than 1,000,000,000 deep",
  )
}

// Both of its functions are reported.
const logger = """
  handler timer priority 1 \{ call log }
  handler uart priority 2 \{ call log }
  function log \{ call put }
  function put \{ }
  """

test "a page of reports starts at the routine that `from` counts to" {
  with_server(() => {
    ann = sign_up("ann")
    path = "/submissions/{id_of(submit(ann, logger))}/reports"
    pages = [2, 3, 4].map(from => ann.get("{path}?from={from}"))
    expect pages.map(reported_in) == [["log", "put"], ["put"], []]
    expect pages.all(page => page.json_at("next") == "null")
    expect ann.get("{path}?from=-1").status() == 400
  })
}

test "an accepted report stays accepted when another handler joins it" {
  with_server(() => {
    ann = sign_up("ann")
    expect accept(ann, submit(ann, logger)).status() == 200
    joined = submit(ann, logger + "\nhandler dma priority 3 \{ call put }")
    expect is_saved(joined) and passed(joined)
    expect joined.int_at("report_count") == 2 and joined.int_at("new_report_count") == 0

    page = ann.get("/submissions/{id_of(joined)}/reports")
    expect reported_in(page) == ["log", "put"] and page.json_at("reports.1.is_new") == "false"
    expect page.text_at("reports.1.preempting.handler") == "dma"
  })
}

test "a project's name, a commit and a program each have a limit in bytes" {
  with_server(() => {
    ann = sign_up("ann")
    expect is_saved(submit(ann, logger, project: "p".repeat(100)))
    expect submit(ann, logger, project: "p".repeat(101)).status() == 400

    commit = "é".repeat(100).percent_encode()
    expect is_saved(submit(ann, logger, commit: commit))
    expect submit(ann, logger, commit: commit + "x").status() == 400

    too_large = submit(ann, logger.pad_end(4_194_305))
    expect too_large.status() == 413 and too_large.text_at("error") == "too_large"
    expect listed_ids(ann).size == 2
  })
}

fn ids_in(page: Reply) -> List<Text> {
  List.filled_by(page.int_at("submissions.size"), i => page.text_at("submissions.{i}.id"))
}

test "a page of the list has 50 submissions, unless it asks for 1 to 200" {
  with_server(() => {
    ann = sign_up("ann")
    ids = List.filled_by(51, _ => id_of(submit(ann, logger))).reversed()
    first = ann.get("/submissions")
    expect ids_in(first) == ids[..50]
    last = ann.get("/submissions?from={first.text_at("next")}")
    expect ids_in(last) == ids[50..] and last.json_at("next") == "null"

    expect ids_in(ann.get("/submissions?limit=200")) == ids
    for limit in [0, 201] { expect ann.get("/submissions?limit={limit}").status() == 400 }
  })
}

test "a key outlasts the session that made it, but not its account" {
  with_server(() => {
    ann = sign_up("ann")
    script = new_script(ann)
    id = id_of(submit(script, logger))
    expect ann.post("/logout", "").status() == 204
    expect ann.get("/submissions").status() == 401
    expect script.get("/submissions/{id}").status() == 200

    expect log_in("ann").delete("/me").status() == 204
    expect submit(script, logger).status() == 401
  })
}
