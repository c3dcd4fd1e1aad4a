// Reports as a build script sees them, with names and lines in place of indexes.
import json { Json }
import server/http
import ./analysis { Analysis, Hazard }
import ./findings { reports_just }
import ./masks { Followed }
import ./state { Contents }
import ./verdicts
import ./witnesses { path_bytes, shows, Witness }

pub data Report is Json {
  function: Text,
  line: Int,
  is_new: Bool,
  preempted: Witness,
  preempting: Witness,
}

// `next` is the `from` of the next page, if there is one.
pub data Page { reports: List<Report>, next: Int? }
pub Page is Json { writes_null = true }

// `from` is the index of the routine to start at, or of the race.
pub data Wanted is http.Query { from: Size = 0, only_new: Bool = false }

// The report names the function, and shows the best hazard in it, each path on its own side.
pub spec fn is_report_of(
  report: Report,
  followed: Followed,
  new: Set<Text>,
  function: Int,
) -> Bool {
  followed.program.routines.get(function) is some(routine)
    and report.function == routine.name
    and report.line == routine.line
    and report.is_new == new.has(routine.name)
    and any hazard: Hazard {
      analysis.is_hazard(followed, function, hazard.preempted, hazard.preempting)
        and analysis.is_best(followed, function, hazard.preempted, hazard.preempting)
        and shows(report.preempted, followed, hazard.preempted, function)
        and shows(report.preempting, followed, hazard.preempting, function)
    }
}

// The functions whose reports a script is owed, from one routine on.
pub spec fn owed(found: Analysis, new: Set<Text>, only_new: Bool, from: Int) -> [Int] {
  range_list(from, found.followed.program.routines.size)
    .filter(index => is_owed(found, new, only_new, index))
}

pub spec fn is_owed(found: Analysis, new: Set<Text>, only_new: Bool, index: Int) -> Bool {
  found.followed.program.routines.get(index) is some(routine)
    and found.is_reported(index)
    and (not only_new or new.has(routine.name))
}

proof fn owed_from(found: Analysis, new: Set<Text>, only_new: Bool, index: Int) {
  require index < found.followed.program.routines.size

  spec rest = owed(found, new, only_new, index + 1)
  claim owed(found, new, only_new, index)
    == if is_owed(found, new, only_new, index) { [index] + rest } else { rest }

  size = found.followed.program.routines.size
  prove range_list(index, size) == [index] + range_list(index + 1, size)
}

// The page starts on what's owed, and `next` leads to just the rest. Only the last page can be
// empty, so a script that follows `next` gets each report once, and comes to an end.
pub spec fn is_page(page: Page, found: Analysis, new: Set<Text>, wanted: Wanted) -> Bool {
  functions = owed(found, new, wanted.only_new, wanted.from)
  page.reports.size <= functions.size
    and (every i, report in page.reports {
      is_report_of(report, found.followed, new, functions[i])
    })
    and match page.next {
      none => page.reports.size == functions.size
      some(next) => 0 < page.reports.size < functions.size
        and owed(found, new, wanted.only_new, next) == functions[page.reports.size..]
    }
}

spec fn owed_names(found: Analysis, new: Set<Text>, only_new: Bool, from: Int) -> [Text] {
  owed(found, new, only_new, from).map(index => analysis.name_of(found.followed, index))
}

proof fn only_new_is_a_filter(found: Analysis, new: Set<Text>, from: Int) {
  decreases max(found.followed.program.routines.size - from, 0)
  claim owed_names(found, new, true, from)
    == owed_names(found, new, false, from).filter(name => new.has(name))

  if from < found.followed.program.routines.size {
    owed_from(found, new, true, from)
    owed_from(found, new, false, from)
    only_new_is_a_filter(found, new, from + 1)
  }
}

// The JSON of a page of a saved submission's reports. They're worked out again from its source, so
// a later release might find others than were saved. Then this returns none, since they would
// contradict the submission's verdict.
pub fn saved_page(contents: Contents, wanted: Wanted, max_bytes: Size) -> Text? {
  claim if reports_just(contents.source, contents.reported) { result is not none }
  claim if result is some(text) {
    any sent: Page {
      json.spells(text, sent)
        and is_page(sent, analysis.analyze(contents.source), Set.of(contents.new), wanted)
    }
  }

  // The pages hold just the reports that were counted, or just the new ones that it was judged by.
  claim if result is not none {
    (found, new) = (analysis.analyze(contents.source), Set.of(contents.new))
    owed_names(found, new, only_new: false, from: 0) == contents.reported
      and every accepted: List<Text> {
        if contents.new == verdicts.new_names(contents.reported, accepted) {
          owed_names(found, new, only_new: true, from: 0) == contents.new
        }
      }
  }

  found = analysis.analyze(contents.source) catch _ { return none }
  if found.reported_names() != contents.reported { return none }
  new = Set.of(contents.new)
  proof only_new_is_a_filter(found, new, 0)
  prove owed_names(found, new, false, 0) == contents.reported
  prove every accepted: List<Text> {
    if contents.new == verdicts.new_names(contents.reported, accepted) {
      contents.reported.filter(name => new.has(name)) == contents.new
    }
  } by {
    verdicts.new_names_select_themselves(contents.reported, accepted, new)
  }

  json.encode(page(found, new, wanted, max_bytes))
}

// Reports come in the order of the source, and `new` names those that are new. Together they can
// grow with the square of a program's size, so a page ends once it has about `max_bytes`.
pub fn page(found: Analysis, new: Set<Text>, wanted: Wanted, max_bytes: Size) -> Page {
  claim is_page(result, found, new, wanted)

  spec functions = owed(found, new, wanted.only_new, wanted.from)
  routines = found.followed.program.routines
  var reports = List<Report>(), bytes = 0
  for index in wanted.from..routines.size {
    invariant owed(found, new, wanted.only_new, index) == functions[reports.size..]
    invariant every i, report in reports { is_report_of(report, found.followed, new, functions[i]) }
    invariant reports.size > 0 or bytes == 0

    proof owed_from(found, new, wanted.only_new, index)
    if not found.is_reported(index) { continue }
    if wanted.only_new and not new.has(routines[index].name) { continue }
    if bytes > max_bytes { return Page { reports, next: index } }

    report = report_of(found, new, index)
    bytes += report.rough_bytes()
    reports.push(report)
  }

  Page { reports, next: none }
}

fn report_of(found: Analysis, new: Set<Text>, function: Size) -> Report {
  claim is_report_of(result, found.followed, new, function)

  routine = found.followed.program.routines[function]
  hazard = found.hazard(function) else panic("a reported function has a hazard")
  Report {
    function: routine.name,
    line: routine.line,
    is_new: new.has(routine.name),
    preempted: Witness.of(found.followed, hazard.preempted),
    preempting: Witness.of(found.followed, hazard.preempting),
  }
}

// What a report's JSON takes apart from its names and steps: 66 for its own keys and punctuation,
// 36 for each witness's, and 2 for digits.
const report_bytes = 140

// About how long its JSON is.
fn Report.rough_bytes(self) -> Int {
  report_bytes + @function.size + side_bytes(@preempted) + side_bytes(@preempting)
}

fn side_bytes(side: Witness) -> Int { side.handler.size + path_bytes(side.path) }
