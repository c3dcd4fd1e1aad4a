// A handler's call path as a build script sees it, in a report or in a race.
import ./call_paths { Path }
import ./masks { Followed }
import ./reach

// A call of this function, on this line.
pub data Step { call: Text, line: Int }
pub data Witness { handler: Text, priority: Int, path: List<Step> }

// The witness gives the path's handler and priority, and for each call its line and what it enters.
pub spec fn shows(witness: Witness, followed: Followed, path: Path, end: Int) -> Bool {
  routines = followed.program.routines
  routines.get(path.handler)?.name == witness.handler
    and routines.get(path.handler)?.priority == witness.priority
    and witness.path.size == path.calls.size
    and every i, site in path.calls {
      routines.get(site.routine)?.body.get(site.at)?.line == witness.path[i].line
        and routines.get(call_paths.routine_after(path.calls, i + 1, end))?.name
          == witness.path[i].call
    }
}

pub fn Witness.of(followed: Followed, path: Path) -> Witness {
  claim every end: Size {
    if call_paths.leads_to(followed, path.handler, path.calls, end) {
      shows(result, followed, path, end)
    }
  }

  routines = followed.program.routines
  steps = path.calls.map(site => {
    statement = routines[site.routine].body[site.at]
    :call(callee) = statement.action else panic("a path is made of calls")
    Step { call: routines[callee].name, line: statement.line }
  })

  priority = reach.priority_of(followed, path.handler)
  Witness { handler: routines[path.handler].name, priority, path: steps }
}

// What a step's JSON takes apart from its name: 20 for `{"call":"","line":},` and 5 for the line.
const step_bytes = 25

// About how long the path's JSON is. This decides where a page ends.
pub fn path_bytes(path: [Step]) -> Int { path.sum(step => step_bytes + step.call.size) }
