// Checks the built server, for what a simulation can't show: real sockets and files, and real
// sizes. It runs in an empty folder, with the program's path in PROGRAM and its address in URL.
import exec
import json { Json }
import settings
import unix
import web

data Login is Json { name: Text, password: Text }
data Joined is Json { token: Text }
data NewKey is Json { label: Text, password: Text }
data Key is Json { key: Text }
data Summary is Json { id: Text, report_count: Int, passed: Bool }
data Refused is Json { error: Text }
data Step { call: Text }
data Witness { path: List<Step> }
data Report { function: Text, preempted: Witness, preempting: Witness }
data Page is Json { reports: List<Report>, next: Int? }

const password = "a long password"
const max_source_bytes = 4 << 20
const chain_length = 140_000

// The largest program allowed, as one chain of calls that both handlers go down.
fn longest_chain() -> Text {
  var source = `handler low priority 1 { call f1 } handler high priority 2 { call f1 }`
  for n in 1..chain_length { source.add("function f{n}\{call f{n + 1}}\n") }
  source.add("function f{chain_length}\{}")
  source + " ".repeat(max_source_bytes - source.size)
}

// A recursion as large as is allowed, whose search takes every round.
fn largest_recursion() -> Text {
  start = "handler h priority 1 \{ {"mask ".repeat(100)} call f } function g \{ }"
    + "function f \{ unmask call f mask "
  start + "call g ".repeat((max_source_bytes - start.size - 1) / 7) + "}"
}

// The slowest refusal, which is the same but with every function in the recursion.
fn widest_recursion() -> Text {
  var source =
    "handler h priority 1 \{ {"mask ".repeat(100)} call f } function f \{ unmask call f mask "
  var callees = ""
  for n in 0..110_000 {
    source.add("call g{n} ")
    callees.add("function g{n}\{call f}")
  }

  source + "}" + callees
}

// The code that the server refuses a program with, which only the response's body has.
fn refusal_code(api: web.Client, source: Str) -> Text {
  request = web.Request { method: "POST", body: :bytes("text/plain", copy source.bytes) }
  :response(reply) = api.send("/submissions?project=pump", request) else panic("no response came")
  if reply.status != 422 { panic("the program wasn't refused") }
  json.decode<Refused>(reply.body).error
}

fn submit(api: web.Client, source: Str) -> Summary {
  reply = api.post("/submissions?project=pump", :bytes("text/plain", copy source.bytes))
  json.decode<Summary>(reply.body)
}

// Checks that a page has the reports of `first` and the functions after it, with their whole paths.
fn check_page(page: Page, first: Int) {
  if page.reports.is_empty() { panic("a page is empty") }
  for offset, report in page.reports {
    n = first + offset
    is_whole = [report.preempted.path, report.preempting.path].all(
      path => path.size == n and path[n - 1].call == "f{n}"
    )
    if report.function != "f{n}" or not is_whole { panic("the report of f{n} is wrong") }
  }
}

// Starts the server, and waits until it says that it's ready.
fn start() -> exec.Child {
  program = settings.program("PROGRAM") else panic("PROGRAM isn't set")
  options = exec.Start { output: :pipe, error: :inherit, overrides: exec.any_environment() }
  :started(server) = exec.start(program, options) else panic("the server didn't start")
  if Exec.stream(server, :output)?.next() is none { panic("the server didn't start") }
  server
}

fn main() {
  url = settings.url("URL") else panic("URL isn't set")
  var api = web.Client { site: web.site(url) }, server = start()
  login = Login { name: "ann", password }
  token = api.post_json<Joined>("/join", json.encode(login)).token
  api.auth = web.bearer_from_secret(copy token, url)
  key = api.post_json<Key>("/keys", json.encode(NewKey { label: "ci", password })).key
  api.auth = web.bearer_from_secret(copy key, url)

  summary = submit(api, longest_chain())
  if summary.passed or summary.report_count != chain_length { panic("a function wasn't reported") }

  // The submission is really on the disk.
  _ = exec.stop(server, :kill, 0s)
  server = start()
  first = api.get_json<Page>("/submissions/{summary.id}/reports")
  check_page(first, 1)
  next = first.next else panic("the reports should fill many pages")
  check_page(
    api.get_json<Page>("/submissions/{summary.id}/reports?from={next}"),
    first.reports.size + 1,
  )

  // Two handlers come before the functions, so this starts at the last one.
  last = api.get_json<Page>("/submissions/{summary.id}/reports?from={chain_length + 1}")
  check_page(last, chain_length)
  if last.next is not none { panic("there's a page after the last") }

  // The largest submission can be a baseline, and can be judged by one.
  chosen = json.object().put("submission", summary.id).finish()
  _ = api.request("/baselines/pump", web.Request {
    method: "PUT",
    body: :bytes("application/json", copy chosen.bytes),
  })

  if not submit(api, longest_chain()).passed { panic("an accepted report is still new") }
  for source in [largest_recursion(), widest_recursion()] {
    if refusal_code(api, source) != "unbalanced_recursion" { panic("the refusal is wrong") }
  }

  // On Windows, :term is a kill.
  stopped = exec.stop(server, :term, 10s)
  if stopped is not :exited(0) and Process.system() is not :windows {
    panic("the server didn't stop cleanly")
  }
}
