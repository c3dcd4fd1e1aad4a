// Finds, for every routine at once, the handler that best plays one role in a preemption, and a
// shortest path from it. It visits each statement once, however many handlers there are.
import ./call_paths { Path, Site }
import ./masks { Followed }

pub type Role =
  | preempted   // The lowest-priority handler that gets there with no mask to spare.
  | preempting  // The highest-priority handler that gets there at all.

// How a routine was reached. `from` is the call to it, which the handler itself doesn't have.
pub data Visit { handler: Size, from: Site? }

pub type Reach { pub readonly visits: List<Visit?> }

pub fn search(followed: Followed, role: Role) -> Reach {
  routines = followed.program.routines
  var handlers = List<Size>()
  for index, routine in routines {
    if routine.priority is not none { handlers.push(index) }
  }

  // The best handler goes first, so whoever reaches a routine first keeps it.
  var visits: List<Visit?> = List.filled(routines.size, none)
  for handler in handlers.sorted_by(handler => rank(followed, role, handler)) {
    if visits[handler] is none { visit_from(handler, followed, role, edit visits) }
  }

  Reach { visits }
}

pub fn priority_of(followed: Followed, handler: Size) -> Int {
  followed.program.routines[handler].priority else panic("only a handler starts a path")
}

// A handler with a lower rank plays the role better.
fn rank(followed: Followed, role: Role, handler: Size) -> Int {
  match role {
    :preempted => priority_of(followed, handler)
    :preempting => -priority_of(followed, handler)
  }
}

// A breadth-first search of what no earlier handler has reached.
fn visit_from(handler: Size, followed: Followed, role: Role, edit visits: List<Visit?>) {
  visits[handler] = Visit { handler, from: none }
  var queue: List<Size> = [handler], next = 0
  while next < queue.size {
    routine = queue[next]
    for at in 0..followed.program.routines[routine].body.size {
      site = Site { routine, at }
      if step_from(site, followed, role) is some(callee) and visits[callee] is none {
        visits[callee] = Visit { handler, from: site }
        queue.push(callee)
      }
    }

    next += 1
  }
}

// The function that the search goes on to from this statement, if any.
//
// A routine is never entered at less than the depth that it needs. If it's entered deeper, it has a
// mask to spare, which nothing that it calls will unmask. So the search for a preempted handler
// follows only the calls that enter a function at exactly the depth that it needs.
fn step_from(site: Site, followed: Followed, role: Role) -> Size? {
  :call(callee) = followed.program.routines[site.routine].body[site.at].action else return none
  depth = followed.effects[site.routine].needs + followed.depths[site.routine][site.at]
  if role is :preempting or depth == followed.effects[callee].needs { callee } else { none }
}

// Returns none if the search didn't reach the routine.
pub fn Reach.path_to(self, routine: Size) -> Path? {
  var visit = try @visits[routine], calls = List<Site>()
  while visit.from is some(site) {
    calls.push(site)
    visit = @visits[site.routine] else panic("a caller is visited before its callee")
  }

  calls.reverse()
  Path { handler: visit.handler, calls }
}
