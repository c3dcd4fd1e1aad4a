// Finds, for every routine at once, the handler that best plays one role in a preemption, and a
// shortest path from it. It visits each statement once, however many handlers there are.
import ./call_paths {
  depth_after, depth_before, is_call, is_handler, leads_to, needs, Path, priority, routine_after,
  Site,
}
import ./masks { Followed }

pub type Role =
  | preempted   // The lowest-priority handler that gets there with no mask to spare.
  | preempting  // The highest-priority handler that gets there at all.

// How a routine was reached. `from` is the call to it, which the handler itself doesn't have, and
// `length` counts the calls on the way.
pub data Visit { handler: Size, from: Site?, length: Size }

pub type Reach { pub readonly visits: List<Visit?> }

// Whether the search for this role goes along a call.
pub spec fn follows(followed: Followed, role: Role, site: Site, callee: Int) -> Bool {
  is_call(followed, site, callee)
    and (role is :preempting
      or needs(followed, site.routine) + depth_before(followed, site) == needs(followed, callee))
}

// Each visit is to a handler, or comes by a call from a routine that the same handler visited.
pub spec fn is_sound(visits: [Visit?], followed: Followed, role: Role) -> Bool {
  visits.size == followed.program.routines.size and every routine in 0..visits.size {
    if visits[routine] is some(visit) {
      is_handler(followed, visit.handler) and match visit.from {
        none => visit.handler == routine and visit.length == 0
        some(site) => follows(followed, role, site, routine)
          and visits[site.routine] is some(caller)
          and caller.handler == visit.handler
          and caller.length + 1 == visit.length
      }
    }
  }
}

// Whether a handler plays the role better than its rival. A tie goes to the first in the source.
pub spec fn beats(followed: Followed, role: Role, handler: Int, rival: Int) -> Bool {
  if priority(followed, handler) == priority(followed, rival) { return handler < rival }
  match role {
    :preempted => priority(followed, handler) < priority(followed, rival)
    :preempting => priority(followed, handler) > priority(followed, rival)
  }
}

// Whether a routine was visited by `rival` in at most `length` calls, or by a handler that beats
// it.
pub spec fn is_covered(
  visits: [Visit?],
  followed: Followed,
  role: Role,
  routine: Int,
  rival: Int,
  length: Int,
) -> Bool {
  visits.get(routine) is some(some(visit))
    and (beats(followed, role, visit.handler, rival)
      or (visit.handler == rival and visit.length <= length))
}

// The search has gone along each call from a visited routine, apart from those that are pending.
pub spec fn is_closed(visits: [Visit?], followed: Followed, role: Role, pending: [Size]) -> Bool {
  every site: Site, callee: Size {
    if follows(followed, role, site, callee) and visits.get(site.routine) is some(some(visit)) {
      pending.has(site.routine)
        or is_covered(visits, followed, role, callee, visit.handler, visit.length + 1)
    }
  }
}

pub spec fn is_complete(visits: [Visit?], followed: Followed, role: Role) -> Bool {
  is_closed(visits, followed, role, []) and every handler in 0..followed.program.routines.size {
    if is_handler(followed, handler) { is_covered(visits, followed, role, handler, handler, 0) }
  }
}

// Each visit so far is by a handler that beats this one.
spec fn is_next(visits: [Visit?], followed: Followed, role: Role, handler: Int) -> Bool {
  every routine in 0..visits.size {
    if visits[routine] is some(visit) { beats(followed, role, visit.handler, handler) }
  }
}

// The same, apart from the visits that this handler has made in at most `length` calls.
spec fn is_within(
  visits: [Visit?],
  followed: Followed,
  role: Role,
  handler: Int,
  length: Int,
) -> Bool {
  every routine in 0..visits.size {
    visits[routine] is none or is_covered(visits, followed, role, routine, handler, length)
  }
}

spec fn length_at(visits: [Visit?], routine: Int) -> Int {
  if visits.get(routine) is some(some(visit)) { visit.length } else { 0 }
}

spec fn keeps(before: [Visit?], after: [Visit?]) -> Bool {
  after.size == before.size and every routine in 0..before.size {
    before[routine] is none or after[routine] == before[routine]
  }
}

pub fn search(followed: Followed, role: Role) -> Reach {
  claim is_sound(result.visits, followed, role)
  claim is_complete(result.visits, followed, role)

  routines = followed.program.routines
  var handlers = List<Size>()
  for index, routine in routines {
    invariant every j in 0..handlers.size {
      every i in 0..j { handlers[i] < handlers[j] }
    }

    invariant every done in 0..index {
      if is_handler(followed, done) { handlers.has(done) }
    }

    if routine.priority is not none { handlers.push(index) }
  }

  // The best handler goes first, so whoever reaches a routine first keeps it.
  var visits: List<Visit?> = List.filled(routines.size, none)
  handlers.sort_by(handler => rank(followed, role, handler))
  prove every j in 0..handlers.size {
    every i in 0..j { beats(followed, role, handlers[i], handlers[j]) }
  }

  for turn, handler in handlers {
    invariant every done in handlers[..turn] { is_covered(visits, followed, role, done, done, 0) }
    invariant turn == handlers.size or is_next(visits, followed, role, handlers[turn])

    if visits[handler] is none { visit_from(handler, followed, role, edit visits) }
  }

  Reach { visits }
}

pub fn priority_of(followed: Followed, handler: Size) -> Int {
  followed.program.routines[handler].priority else panic("only a handler starts a path")
}

// A handler with a lower rank plays the role better.
fn rank(followed: Followed, role: Role, handler: Size) -> Int {
  match role {
    :preempted => priority_of(followed, handler)
    :preempting => -priority_of(followed, handler)
  }
}

// A breadth-first search of what no earlier handler has reached.
fn visit_from(handler: Size, followed: Followed, role: Role, edit visits: List<Visit?>) {
  proved require is_sound(visits, followed, role)
  proved require is_handler(followed, handler) and visits[handler] is none
  proved require is_closed(visits, followed, role, []) and is_next(visits, followed, role, handler)
  claim is_sound(visits, followed, role) and is_closed(visits, followed, role, [])
  claim keeps(old visits, visits) and is_covered(visits, followed, role, handler, handler, 0)
  claim every routine in 0..visits.size {
    if visits[routine] is some(visit) {
      visit.handler == handler or beats(followed, role, visit.handler, handler)
    }
  }

  visits[handler] = Visit { handler, from: none, length: 0 }
  var queue: List<Size> = [handler], next = 0
  while next < queue.size {
    // Only the routines that are still queued may have calls that haven't been followed.
    invariant is_closed(visits, followed, role, queue[next..])

    // No visit is more than one call longer than the next in the queue, so none can be shortened.
    invariant next == queue.size
      or is_within(visits, followed, role, handler, length_at(visits, queue[next]) + 1)

    routine = queue[next]
    length = (visits[routine] else panic("a routine is visited before it's queued")).length + 1
    for at in 0..followed.program.routines[routine].body.size {
      invariant every queued in queue {
        queued < visits.size and visits[queued]?.handler == handler
      }

      invariant is_closed(visits, followed, role, queue[next..])
      invariant is_within(visits, followed, role, handler, length) and keeps(old visits, visits)
      invariant next < queue.size
        and queue[next] == routine
        and length_at(visits, routine) + 1 == length
      invariant every j in 0..queue.size {
        every i in 0..j { length_at(visits, queue[i]) <= length_at(visits, queue[j]) }
      }

      invariant every done in 0..at {
        if followed.program.routines[routine].body[done].action is :call(callee)
            and follows(followed, role, Site { routine, at: done }, callee) {
          visits[callee] is not none
        }
      }

      site = Site { routine, at }
      if step_from(site, followed, role) is some(callee) and visits[callee] is none {
        visits[callee] = Visit { handler, from: site, length }
        queue.push(callee)
      }
    }

    next += 1
  }
}

// The function that the search goes on to from this statement, if any.
//
// A routine is never entered at less than the depth that it needs. If it's entered deeper, it has a
// mask to spare, which nothing that it calls will unmask. So the search for a preempted handler
// follows only the calls that enter a function at exactly the depth that it needs.
fn step_from(site: Site, followed: Followed, role: Role) -> Size? {
  :call(callee) = followed.program.routines[site.routine].body[site.at].action else return none
  depth = followed.effects[site.routine].needs + followed.depths[site.routine][site.at]
  if role is :preempting or depth == followed.effects[callee].needs { callee } else { none }
}

// The search misses no path: a preempted handler's if it has no mask to spare, or any other's.
pub proof fn path_is_covered(
  visits: [Visit?],
  followed: Followed,
  role: Role,
  handler: Int,
  calls: [Site],
  end: Int,
) {
  require is_complete(visits, followed, role), leads_to(followed, handler, calls, end)
  require role is :preempting or depth_after(followed, calls) == needs(followed, end)
  claim is_covered(visits, followed, role, end, handler, calls.size)

  if calls.last() is some(last) {
    call_paths.needs_are_met(followed, handler, calls[..calls.size - 1], last.routine)
    path_is_covered(visits, followed, role, handler, calls[..calls.size - 1], last.routine)
  }
}

// Whether these are the calls that the visits record, on the way to `end`.
pub spec fn is_trail(visits: [Visit?], calls: [Site], end: Int) -> Bool {
  visits.get(routine_after(calls, 0, end)) is some(some(first))
    and first.from is none
    and every i in 0..calls.size {
      visits.get(routine_after(calls, i + 1, end)) is some(some(visit)) and visit.from == calls[i]
    }
}

pub proof fn trail_is_a_path(
  visits: [Visit?],
  followed: Followed,
  role: Role,
  calls: [Site],
  end: Int,
) {
  require is_sound(visits, followed, role), is_trail(visits, calls, end)
  claim visits.get(end) is some(some(visit))
    and leads_to(followed, visit.handler, calls, end)
    and visit.length == calls.size
  claim if role is :preempted { depth_after(followed, calls) == needs(followed, end) }

  if calls.last() is some(last) {
    trail_is_a_path(visits, followed, role, calls[..calls.size - 1], last.routine)
  }
}

// Returns none if the search didn't reach the routine.
pub fn Reach.path_to(self, routine: Size) -> Path? {
  claim (result is none) == (@visits[routine] is none)
  claim if result is some(path) {
    is_trail(@visits, path.calls, routine) and @visits[routine]?.handler == path.handler
  }

  end = try @visits[routine]
  var visit = end, calls = List<Site>()
  while visit.from is some(site) {
    invariant @visits.get(calls.last()?.routine else routine) == some(some(visit))

    calls.push(site)
    visit = @visits[site.routine] else panic("a caller is visited before its callee")
  }

  calls.reverse()
  Path { handler: end.handler, calls }
}
