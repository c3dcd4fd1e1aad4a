// Finds, for every routine at once, the handler that best plays one role in a preemption, and a
// shortest path from it. It visits each statement once, however many handlers there are.
import ./call_paths {
  depth_after, depth_before, is_call, is_handler, leads_to, needs, Path, priority, routine_after,
  Site,
}
import ./masks { Followed }

pub type Role =
  | preempted   // The lowest-priority handler that gets there with no mask to spare.
  | preempting  // The highest-priority handler that gets there at all.

// How a routine was reached. `from` is the call to it, which the handler itself doesn't have.
pub data Visit { handler: Size, from: Site? }

pub type Reach { pub readonly visits: List<Visit?> }

// Whether the search for this role goes along a call.
pub spec fn follows(followed: Followed, role: Role, site: Site, callee: Int) -> Bool {
  is_call(followed, site, callee)
    and (role is :preempting
      or needs(followed, site.routine) + depth_before(followed, site) == needs(followed, callee))
}

// Each visit is to a handler, or comes by a call from a routine that the same handler visited.
pub spec fn is_sound(visits: [Visit?], followed: Followed, role: Role) -> Bool {
  visits.size == followed.program.routines.size and every routine in 0..visits.size {
    if visits[routine] is some(visit) {
      is_handler(followed, visit.handler) and match visit.from {
        none => visit.handler == routine
        some(site) =>
          follows(followed, role, site, routine) and visits[site.routine]?.handler == visit.handler
      }
    }
  }
}

pub fn search(followed: Followed, role: Role) -> Reach {
  claim is_sound(result.visits, followed, role)

  routines = followed.program.routines
  var handlers = List<Size>()
  for index, routine in routines {
    invariant every handler in handlers { is_handler(followed, handler) }

    if routine.priority is not none { handlers.push(index) }
  }

  // The best handler goes first, so whoever reaches a routine first keeps it.
  var visits: List<Visit?> = List.filled(routines.size, none)
  for handler in handlers.sorted_by(handler => rank(followed, role, handler)) {
    invariant is_sound(visits, followed, role)

    if visits[handler] is none { visit_from(handler, followed, role, edit visits) }
  }

  Reach { visits }
}

pub fn priority_of(followed: Followed, handler: Size) -> Int {
  followed.program.routines[handler].priority else panic("only a handler starts a path")
}

// A handler with a lower rank plays the role better.
fn rank(followed: Followed, role: Role, handler: Size) -> Int {
  match role {
    :preempted => priority_of(followed, handler)
    :preempting => -priority_of(followed, handler)
  }
}

// A breadth-first search of what no earlier handler has reached.
fn visit_from(handler: Size, followed: Followed, role: Role, edit visits: List<Visit?>) {
  proved require is_sound(visits, followed, role)
  proved require is_handler(followed, handler) and visits[handler] is none
  claim is_sound(visits, followed, role)

  visits[handler] = Visit { handler, from: none }
  var queue: List<Size> = [handler], next = 0
  while next < queue.size {
    invariant is_sound(visits, followed, role)
    invariant every queued in queue { queued < visits.size and visits[queued]?.handler == handler }

    routine = queue[next]
    for at in 0..followed.program.routines[routine].body.size {
      invariant is_sound(visits, followed, role)
      invariant every queued in queue {
        queued < visits.size and visits[queued]?.handler == handler
      }

      invariant visits[routine]?.handler == handler

      site = Site { routine, at }
      if step_from(site, followed, role) is some(callee) and visits[callee] is none {
        visits[callee] = Visit { handler, from: site }
        queue.push(callee)
      }
    }

    next += 1
  }
}

// The function that the search goes on to from this statement, if any.
//
// A routine is never entered at less than the depth that it needs. If it's entered deeper, it has a
// mask to spare, which nothing that it calls will unmask. So the search for a preempted handler
// follows only the calls that enter a function at exactly the depth that it needs.
fn step_from(site: Site, followed: Followed, role: Role) -> Size? {
  :call(callee) = followed.program.routines[site.routine].body[site.at].action else return none
  depth = followed.effects[site.routine].needs + followed.depths[site.routine][site.at]
  if role is :preempting or depth == followed.effects[callee].needs { callee } else { none }
}

// Whether these are the calls that the visits record, on the way to `end`.
pub spec fn is_trail(visits: [Visit?], calls: [Site], end: Int) -> Bool {
  visits.get(routine_after(calls, 0, end)) is some(some(first))
    and first.from is none
    and every i in 0..calls.size {
      visits.get(routine_after(calls, i + 1, end)) is some(some(visit)) and visit.from == calls[i]
    }
}

pub proof fn trail_is_a_path(
  visits: [Visit?],
  followed: Followed,
  role: Role,
  calls: [Site],
  end: Int,
) {
  require is_sound(visits, followed, role), is_trail(visits, calls, end)
  claim visits.get(end) is some(some(visit)) and leads_to(followed, visit.handler, calls, end)
  claim if role is :preempted { depth_after(followed, calls) == needs(followed, end) }

  if calls.last() is some(last) {
    trail_is_a_path(visits, followed, role, calls[..calls.size - 1], last.routine)
  }
}

// Returns none if the search didn't reach the routine.
pub fn Reach.path_to(self, routine: Size) -> Path? {
  claim (result is none) == (@visits[routine] is none)
  claim if result is some(path) {
    is_trail(@visits, path.calls, routine) and @visits[routine]?.handler == path.handler
  }

  end = try @visits[routine]
  var visit = end, calls = List<Site>()
  while visit.from is some(site) {
    invariant @visits.get(calls.last()?.routine else routine) == some(some(visit))
    invariant every i in 0..calls.size {
      @visits.get(if i == 0 { routine } else { calls[i - 1].routine }) is some(some(entered))
        and entered.from == calls[i]
    }

    calls.push(site)
    visit = @visits[site.routine] else panic("a caller is visited before its callee")
  }

  calls.reverse()
  Path { handler: end.handler, calls }
}
