// Call paths, and the terms that claims about them use. Nothing here knows how paths are found.
import ./masks { Followed }

// A statement: its routine, and its index in that routine's body.
pub data Site { routine: Size, at: Size }

// The calls that lead from a handler to a routine, in the order that they're made.
pub data Path { handler: Size, calls: List<Site> }

pub spec fn is_handler(followed: Followed, routine: Int) -> Bool {
  followed.program.routines.get(routine)?.priority is not none
}

pub spec fn priority(followed: Followed, handler: Int) -> Int {
  followed.program.routines.get(handler)?.priority else 0
}

pub spec fn is_call(followed: Followed, site: Site, callee: Int) -> Bool {
  site.routine < followed.program.routines.size
    and site.at < followed.program.routines[site.routine].body.size
    and followed.program.routines[site.routine].body[site.at].action is :call(called)
    and called == callee
}

// The routine that a path is in once it has made its first `count` calls.
pub spec fn routine_after(calls: [Site], count: Int, end: Int) -> Int {
  if 0 <= count < calls.size { calls[count].routine } else { end }
}

// Whether these are real calls, which start in a handler, follow on from each other and enter
// `end`.
pub spec fn leads_to(followed: Followed, handler: Int, calls: [Site], end: Int) -> Bool {
  is_handler(followed, handler)
    and routine_after(calls, 0, end) == handler
    and every i in 0..calls.size {
      is_call(followed, calls[i], routine_after(calls, i + 1, end))
    }
}

// The masks less the unmasks that a routine and its earlier callees have run before a statement.
pub spec fn depth_before(followed: Followed, site: Site) -> Int {
  followed.depths.get(site.routine)?.get(site.at) else 0
}

// The mask depth at the end of a path. Interrupts are unmasked if it's 0.
pub spec fn depth_after(followed: Followed, calls: [Site]) -> Int {
  calls.sum(site => depth_before(followed, site))
}

pub spec fn needs(followed: Followed, routine: Int) -> Int {
  followed.effects.get(routine)?.needs else 0
}

pub proof fn needs_are_met(followed: Followed, handler: Int, calls: [Site], end: Int) {
  require leads_to(followed, handler, calls, end)
  claim depth_after(followed, calls) >= needs(followed, end) >= 0

  if calls.last() is some(last) {
    needs_are_met(followed, handler, calls[..calls.size - 1], last.routine)
  }
}

// In a program that was accepted, no path from a handler comes to an unmask with nothing masked.
pub proof fn every_unmask_is_matched(followed: Followed, handler: Int, calls: [Site], site: Site) {
  require leads_to(followed, handler, calls, site.routine)
  require followed.program.routines.get(site.routine)?.body.get(site.at)?.action == :unmask
  claim depth_after(followed, calls) + depth_before(followed, site) >= 1

  needs_are_met(followed, handler, calls, site.routine)
}
