// Reports as a build script sees them, with names and lines in place of indexes.
import json { Json }
import ./analysis { Analysis, Hazard }
import ./findings { reports_just }
import ./masks { Followed }
import ./paging { Listing, owed, Wanted }
import ./state { Contents }
import ./verdicts
import ./witnesses { path_bytes, shows, Witness }

pub data Report is Json {
  function: Text,
  line: Int,
  is_new: Bool,
  preempted: Witness,
  preempting: Witness,
}

// `next` is the `from` of the next page, if there is one.
pub data Page { reports: List<Report>, next: Int? }
pub Page is Json { writes_null = true }

// The report names the function, and shows the best hazard in it, each path on its own side.
pub spec fn is_report_of(
  report: Report,
  followed: Followed,
  new: Set<Text>,
  function: Int,
) -> Bool {
  followed.program.routines.get(function) is some(routine)
    and report.function == routine.name
    and report.line == routine.line
    and report.is_new == new.has(routine.name)
    and any hazard: Hazard {
      analysis.is_hazard(followed, function, hazard.preempted, hazard.preempting)
        and analysis.is_best(followed, function, hazard.preempted, hazard.preempting)
        and shows(report.preempted, followed, hazard.preempted, function)
        and shows(report.preempting, followed, hazard.preempting, function)
    }
}

// Reports go by the index of their function among the routines. `new` names those that are new.
data Reports { found: read Analysis, new: read Set<Text> }

Reports is Listing {
  Item = Report

  spec fn end(self) -> Int { @found.followed.program.routines.size }

  spec fn owes(self, index: Int, only_new: Bool) -> Bool {
    @found.followed.program.routines.get(index) is some(routine)
      and @found.is_reported(index)
      and (not only_new or @new.has(routine.name))
  }

  spec fn is_item(self, item: Report, index: Int) -> Bool {
    is_report_of(item, @found.followed, @new, index)
  }

  fn size(self) -> Size { @found.followed.program.routines.size }

  fn lists(self, index: Size, only_new: Bool) -> Bool {
    @found.is_reported(index)
      and (not only_new or @new.has(@found.followed.program.routines[index].name))
  }

  fn item(self, index: Size) -> Report { report_of(@found, @new, index) }

  fn rough_bytes(self, item: Report) -> Int {
    report_bytes + item.function.size + side_bytes(item.preempted) + side_bytes(item.preempting)
  }
}

spec fn is_page(page: Page, found: Analysis, new: Set<Text>, wanted: Wanted) -> Bool {
  paging.is_page(page.reports, page.next, Reports { found, new }, wanted)
}

pub fn page(found: Analysis, new: Set<Text>, wanted: Wanted, max_bytes: Size) -> Page {
  claim is_page(result, found, new, wanted)

  (reports, next) = paging.page(Reports { found, new }, wanted, max_bytes)
  Page { reports, next }
}

spec fn owed_names(found: Analysis, new: Set<Text>, only_new: Bool, from: Int) -> [Text] {
  owed(Reports { found, new }, only_new, from).map(index => analysis.name_of(found.followed, index))
}

proof fn only_new_is_a_filter(found: Analysis, new: Set<Text>, from: Int) {
  decreases max(found.followed.program.routines.size - from, 0)
  claim owed_names(found, new, true, from)
    == owed_names(found, new, false, from).filter(name => new.has(name))

  if from < found.followed.program.routines.size {
    paging.owed_from(Reports { found, new }, true, from)
    paging.owed_from(Reports { found, new }, false, from)
    only_new_is_a_filter(found, new, from + 1)
  }
}

// The JSON of a page of a saved submission's reports. They're worked out again from its source, so
// a later release might find others than were saved. Then this returns none, since they would
// contradict the submission's verdict.
pub fn saved_page(contents: Contents, wanted: Wanted, max_bytes: Size) -> Text? {
  claim if reports_just(contents.source, contents.reported) { result is not none }
  claim if result is some(text) {
    any sent: Page {
      json.spells(text, sent)
        and is_page(sent, analysis.analyze(contents.source), Set.of(contents.new), wanted)
    }
  }

  // The pages hold just the reports that were counted, or just the new ones that it was judged by.
  claim if result is not none {
    (found, new) = (analysis.analyze(contents.source), Set.of(contents.new))
    owed_names(found, new, only_new: false, from: 0) == contents.reported
      and every accepted: List<Text> {
        if contents.new == verdicts.new_names(contents.reported, accepted) {
          owed_names(found, new, only_new: true, from: 0) == contents.new
        }
      }
  }

  found = analysis.analyze(contents.source) catch _ { return none }
  if found.reported_names() != contents.reported { return none }
  new = Set.of(contents.new)
  proof only_new_is_a_filter(found, new, 0)
  prove owed_names(found, new, false, 0) == contents.reported
  prove every accepted: List<Text> {
    if contents.new == verdicts.new_names(contents.reported, accepted) {
      contents.reported.filter(name => new.has(name)) == contents.new
    }
  } by {
    verdicts.new_names_select_themselves(contents.reported, accepted, new)
  }

  json.encode(page(found, new, wanted, max_bytes))
}

fn report_of(found: Analysis, new: Set<Text>, function: Size) -> Report {
  claim is_report_of(result, found.followed, new, function)

  routine = found.followed.program.routines[function]
  hazard = found.hazard(function) else panic("a reported function has a hazard")
  Report {
    function: routine.name,
    line: routine.line,
    is_new: new.has(routine.name),
    preempted: Witness.of(found.followed, hazard.preempted),
    preempting: Witness.of(found.followed, hazard.preempting),
  }
}

// What a report's JSON takes apart from its names and steps: 66 for its own keys and punctuation,
// 36 for each witness's, and 2 for digits.
const report_bytes = 140

fn side_bytes(side: Witness) -> Int { side.handler.size + path_bytes(side.path) }
