// Checks the built server, for what a simulation can't show: real sockets and files, and real
// sizes. It runs in an empty folder, with the program's path in PROGRAM and its address in URL.
import exec
import json { Json }
import settings
import unix
import web

data Login is Json { name: Text, password: Text }
data Joined is Json { token: Text }
data NewKey is Json { label: Text, password: Text }
data Key is Json { key: Text }
data Summary is Json { id: Text, report_count: Int, race_count: Int, passed: Bool }
data Refused is Json { error: Text }
data Step { call: Text }
data Witness { path: List<Step> }
data Report { function: Text, preempted: Witness, preempting: Witness }
data Page is Json { reports: List<Report>, next: Int? }
data Side { inside: Text, path: List<Step> }
data Race { variable: Text, preempted: Side }
data RacePage is Json { races: List<Race>, next: Int? }

const password = "a long password"
const max_source_bytes = 4 << 20
const chain_length = 140_000

// The largest program allowed, as one chain of calls that both handlers go down.
fn longest_chain() -> Text {
  var source = `handler low priority 1 { call f1 } handler high priority 2 { call f1 }`
  for n in 1..chain_length { source.add("function f{n}\{call f{n + 1}}\n") }
  source.add("function f{chain_length}\{}")
  source + " ".repeat(max_source_bytes - source.size)
}

// A recursion as large as is allowed, whose search takes every round.
fn largest_recursion() -> Text {
  start = "handler h priority 1 \{ {"mask ".repeat(100)} call f } function g \{ }"
    + "function f \{ unmask call f mask "
  start + "call g ".repeat((max_source_bytes - start.size - 1) / 7) + "}"
}

// The slowest refusal, which is the same but with every function in the recursion.
fn widest_recursion() -> Text {
  var source =
    "handler h priority 1 \{ {"mask ".repeat(100)} call f } function f \{ unmask call f mask "
  var callees = ""
  for n in 0..110_000 {
    source.add("call g{n} ")
    callees.add("function g{n}\{call f}")
  }

  source + "}" + callees
}

// Masks double at each of as many levels as can fit, and the handler runs out before it gets to
// them.
fn deepest_masks() -> Text {
  levels = 100_000
  var source = "handler h priority 1 \{ call f{levels} } function f0 \{ unmask mask mask }"
  for n in 1..=levels { source.add("function f{n}\{call f{n - 1} call f{n - 1}}") }
  source.pad_end(max_source_bytes)
}

// As many byte order marks as can fit.
fn most_marks() -> Text {
  handler = `handler h priority 1 { }`
  "\u{feff}".repeat((max_source_bytes - handler.size) / 3) + handler
}

// A program, how many races it has, and the last of them.
data Racy { source: Text, count: Int, variable: Text, inside: Text, calls: Int = 0 }

// About as many races as can fit: each handler reads and writes every variable of one letter.
fn most_races() -> Racy {
  letters = "abcdefghijklmnopqrstuvwxyzABCDEFGHIJKLMNOPQRSTUVWXYZ_".char_list()
  body = letters.map(name => "read {name} write {name}").join(" ")
  var source = letters.map(name => "variable {name} ").join("") + "handler top priority 2\{{body}}"
  for n in 0..5_100 { source.add("handler h{n} priority 1\{{body}}") }
  Racy { source, count: 5_100 * 2 * letters.size, variable: "_", inside: "h5099" }
}

// Writing out the handler's name for each of its races would take 100 GB.
fn races_in_a_long_name() -> Racy {
  (names, inside) = (List.filled_by(50_000, n => "v{n}"), "n".repeat(2_000_000))
  body = names.map(name => "write {name}").join(" ")
  source = names.map(name => "variable {name} ").join("")
    + "handler top priority 2\{{body}} handler {inside} priority 1\{{body}}"
  Racy { source, count: names.size, variable: "v49999", inside }
}

// Every access conflicts with every other, and their paths add up to billions of calls.
fn longest_racing_chain() -> Racy {
  count = 115_000
  var source = `variable x handler low priority 1 { call f1 } handler high priority 2 { call f1 }`
  for n in 1..count { source.add("function f{n}\{write x call f{n + 1}}") }
  source.add("function f{count}\{write x}")
  Racy { source, count, variable: "x", inside: "f{count}", calls: count }
}

// Starts the server, and waits until it says that it's ready.
fn start() -> exec.Child {
  program = settings.program("PROGRAM") else panic("PROGRAM isn't set")
  options = exec.Start { output: :pipe, error: :inherit, overrides: exec.any_environment() }
  :started(server) = exec.start(program, options) else panic("the server didn't start")
  if Exec.stream(server, :output)?.next() is none { panic("the server didn't start") }
  server
}

// Returns a client that has the session of a new member.
fn sign_up(name: Str) -> web.Client {
  url = settings.url("URL") else panic("URL isn't set")
  var api = web.Client { site: web.site(url) }
  token = api.post_json<Joined>("/join", json.encode(Login { name, password })).token
  api.auth = web.bearer_from_secret(copy token, url)
  api
}

// Returns a client that has a new key of this member's.
fn script_of(take api: web.Client) -> web.Client {
  url = settings.url("URL") else panic("URL isn't set")
  key = api.post_json<Key>("/keys", json.encode(NewKey { label: "ci", password })).key
  api.auth = web.bearer_from_secret(copy key, url)
  api
}

// A refusal has its error's code.
type Answer = saved(Summary) | given_back(Summary) | refused(Text) | over_quota

// Posts a program, which has to get its answer within a few seconds.
fn submit(api: web.Client, source: Str, commit: Str? = none) -> Answer {
  request = web.Request { method: "POST", body: :bytes("text/plain", copy source.bytes) }
  started = Clock.monotonic()
  sent = if commit is some(name) {
    api.send("/submissions?project=pump&commit={name}", request)
  } else {
    api.send("/submissions?project=pump", request)
  }

  :response(reply) = sent else panic("no response came")
  if Clock.monotonic() - started > 5s { panic("a verdict took more than a few seconds") }
  match reply.status {
    201 => :saved(json.decode<Summary>(reply.body))
    200 => :given_back(json.decode<Summary>(reply.body))
    422 => :refused(json.decode<Refused>(reply.body).error)
    409 => :over_quota
    else => panic("a submission got an unexpected status")
  }
}

fn Answer.saved_summary(self) -> Summary {
  :saved(summary) = self else panic("a program wasn't saved")
  summary
}

fn accept(api: web.Client, summary: Summary) {
  chosen = json.object().put("submission", summary.id).finish()
  _ = api.request("/baselines/pump", web.Request {
    method: "PUT",
    body: :bytes("application/json", copy chosen.bytes),
  })
}

// Checks that a page has the reports of `first` and the functions after it, with their whole paths.
fn check_page(page: Page, first: Int) {
  if page.reports.is_empty() { panic("a page is empty") }
  for offset, report in page.reports {
    n = first + offset
    is_whole = [report.preempted.path, report.preempting.path].all(
      path => path.size == n and path[n - 1].call == "f{n}"
    )
    if report.function != "f{n}" or not is_whole { panic("the report of f{n} is wrong") }
  }
}

// Checks that the program fails, and returns its submission.
fn check_longest_chain_fails(api: web.Client) -> Summary {
  summary = submit(api, longest_chain()).saved_summary()
  if summary.passed or summary.report_count != chain_length { panic("a function wasn't reported") }
  summary
}

fn check_pages_of_longest_chain(api: web.Client, summary: Summary) {
  first = api.get_json<Page>("/submissions/{summary.id}/reports")
  check_page(first, 1)
  next = first.next else panic("the reports should fill many pages")
  second = api.get_json<Page>("/submissions/{summary.id}/reports?from={next}")
  check_page(second, first.reports.size + 1)

  // Two handlers come before the functions, so this starts at the last one.
  last = api.get_json<Page>("/submissions/{summary.id}/reports?from={chain_length + 1}")
  check_page(last, chain_length)
  if last.next is not none { panic("there's a page after the last") }
}

// The largest submission can be a baseline, and can be judged by one.
fn check_longest_chain_as_baseline(api: web.Client, summary: Summary) {
  accept(api, summary)
  again = submit(api, longest_chain()).saved_summary()
  if not again.passed { panic("an accepted report is still new") }
}

fn check_refusal(api: web.Client, source: Str, code: Str) {
  if submit(api, source) != :refused(code) { panic("the refusal is wrong") }
}

fn check_byte_order_marks(api: web.Client) {
  summary = submit(api, most_marks()).saved_summary()
  if not summary.passed { panic("a byte order mark isn't a space") }
}

// Checks that the program fails, that its races can be read, and that it passes once it's accepted.
fn check_races(api: web.Client, racy: Racy) {
  summary = submit(api, racy.source).saved_summary()
  if summary.passed or summary.race_count != racy.count { panic("a race wasn't counted") }
  first = api.get_json<RacePage>("/submissions/{summary.id}/races")
  if first.next != first.races.size { panic("the races should fill many pages") }

  page = api.get_json<RacePage>("/submissions/{summary.id}/races?from={racy.count - 1}")
  [last] = page.races else panic("the last page should have one race")
  is_right = last.variable == racy.variable
    and last.preempted.inside == racy.inside
    and last.preempted.path.size == racy.calls
  if not is_right or page.next is not none { panic("the last race is wrong") }

  accept(api, summary)
  again = submit(api, racy.source).saved_summary()
  new = api.get_json<RacePage>("/submissions/{again.id}/races?only_new=true")
  if not again.passed or not new.races.is_empty() { panic("an accepted race is still new") }
}

// Fills a new member's quota with programs that only their last bytes tell apart, all of one
// commit, and reruns the oldest. That one has the most races, so it's the slowest to compare.
fn check_reruns(api: web.Client) {
  oldest = most_races().source.pad_end(max_source_bytes)
  first = submit(api, oldest, commit: "c1").saved_summary()

  start = `handler h priority 1 { } #`.pad_end(max_source_bytes - 3)
  for n in 1..256 {
    _ = submit(api, start + n.zero_pad(3), commit: "c1").saved_summary()
  }

  if submit(api, oldest, commit: "c1") != :given_back(first) {
    panic("the rerun wasn't given back")
  }

  for (commit, source) in [("c2", copy oldest), ("c1", start + "256")] {
    if submit(api, source, commit) is not :over_quota { panic("the quota should be full") }
  }
}

fn check_clean_stop(server: exec.Child) {
  // On Windows, :term is a kill.
  stopped = exec.stop(server, :term, 10s)
  if stopped is not :exited(0) and Process.system() is not :windows {
    panic("the server didn't stop cleanly")
  }
}

fn main() {
  var server = start()
  api = script_of(sign_up("ann"))
  chain = check_longest_chain_fails(api)

  // After this, the submission can only come from the disk.
  _ = exec.stop(server, :kill, 0s)
  server = start()
  check_pages_of_longest_chain(api, chain)
  check_longest_chain_as_baseline(api, chain)

  check_refusal(api, largest_recursion(), "unbalanced_recursion")
  check_refusal(api, widest_recursion(), "unbalanced_recursion")
  check_refusal(api, deepest_masks(), "unmatched_unmask")
  check_byte_order_marks(api)

  check_races(api, most_races())
  check_races(api, races_in_a_long_name())
  check_races(api, longest_racing_chain())

  check_reruns(sign_up("bo"))
  check_clean_stop(server)
}
