// Reports as a build script sees them, with names and lines in place of indexes.
import json { Json }
import server/http
import ./analysis { Analysis }
import ./call_paths { Path }
import ./masks { Followed }
import ./reach

// A call of this function, on this line.
pub data Step { call: Text, line: Int }
pub data Witness { handler: Text, priority: Int, path: List<Step> }

pub data Report is Json {
  function: Text,
  line: Int,
  is_new: Bool,
  preempted: Witness,
  preempting: Witness,
}

// `next` is the `from` of the next page, if there is one.
pub data Page { reports: List<Report>, next: Int? }
pub Page is Json { writes_null = true }

// `from` is the index of the routine to start at.
pub data Wanted is http.Query { from: Size = 0, only_new: Bool = false }

// Reports come in the order of the source, and `new` names those that are new. Together they can
// grow with the square of a program's size, so a page ends once it has about `max_bytes`.
pub fn page(found: Analysis, new: Set<Text>, wanted: Wanted, max_bytes: Size) -> Page {
  routines = found.followed.program.routines
  var reports = List<Report>(), bytes = 0
  for index in wanted.from..routines.size {
    is_new = new.has(routines[index].name)
    if not found.is_reported(index) or (wanted.only_new and not is_new) { continue }
    if bytes > max_bytes { return Page { reports, next: index } }

    hazard = found.hazard(index) else panic("a reported function has a hazard")
    report = Report {
      function: routines[index].name,
      line: routines[index].line,
      is_new,
      preempted: witness(found.followed, hazard.preempted),
      preempting: witness(found.followed, hazard.preempting),
    }

    bytes += report.function.size + report.preempted.rough_bytes() + report.preempting.rough_bytes()
    reports.push(report)
  }

  Page { reports, next: none }
}

fn witness(followed: Followed, path: Path) -> Witness {
  routines = followed.program.routines
  steps = path.calls.map(site => {
    statement = routines[site.routine].body[site.at]
    :call(callee) = statement.action else panic("a path is made of calls")
    Step { call: routines[callee].name, line: statement.line }
  })

  priority = reach.priority_of(followed, path.handler)
  Witness { handler: routines[path.handler].name, priority, path: steps }
}

// About how long its JSON is.
fn Witness.rough_bytes(self) -> Int { 70 + @handler.size + @path.sum(step => 25 + step.call.size) }
