// What a race is, in the terms that claims use. Nothing here knows how races are found.
import ./call_paths { depth_after, depth_before, leads_to, priority, Site }
import ./masks { Followed }
import ./program { Access, Program }
import ./races { Side }

pub spec fn access_at(program: Program, site: Site) -> Access? {
  action = program.routines.get(site.routine)?.body.get(site.at)?.action
  if action is some(:access(access)) { access } else { none }
}

pub spec fn conflict(one: Access, other: Access) -> Bool {
  one.variable == other.variable and (one.kind is :write or other.kind is :write)
}

pub spec fn is_real(followed: Followed, side: Side) -> Bool {
  leads_to(followed, side.path.handler, side.path.calls, side.site.routine)
}

// Both paths lead to conflicting accesses, the first is unmasked at its access, and the second is
// from a handler of strictly higher priority.
pub spec fn is_race(followed: Followed, low: Side, high: Side) -> Bool {
  is_real(followed, low)
    and is_real(followed, high)
    and access_at(followed.program, low.site) is some(one)
    and access_at(followed.program, high.site) is some(other)
    and conflict(one, other)
    and depth_after(followed, low.path.calls) + depth_before(followed, low.site) == 0
    and priority(followed, low.path.handler) < priority(followed, high.path.handler)
}

// Of all the races in which this access is preempted, this one has the handlers of lowest and
// highest priority. A tie goes to the handler that's first in the source, then to the first access
// and then to a shortest path.
pub spec fn is_best(followed: Followed, low: Side, high: Side) -> Bool {
  every other_low: Side, other_high: Side {
    if other_low.site == low.site and is_race(followed, other_low, other_high) {
      is_as_low(followed, low, other_low) and is_as_high(followed, high, other_high)
    }
  }
}

pub spec fn is_as_low(followed: Followed, side: Side, other: Side) -> Bool {
  (priority(followed, side.path.handler), side.path.handler, side.path.calls.size)
    <= (priority(followed, other.path.handler), other.path.handler, other.path.calls.size)
}

pub spec fn is_as_high(followed: Followed, side: Side, other: Side) -> Bool {
  (
    -priority(followed, side.path.handler),
    side.path.handler,
    side.site.routine,
    side.site.at,
    side.path.calls.size,
  )
    <= (
      -priority(followed, other.path.handler),
      other.path.handler,
      other.site.routine,
      other.site.at,
      other.path.calls.size,
    )
}

pub spec fn comes_before(one: Site, other: Site) -> Bool {
  (one.routine, one.at) < (other.routine, other.at)
}

// They have the same variable, body and kind of access.
pub spec fn are_alike(program: Program, one: Site, other: Site) -> Bool {
  one.routine == other.routine and access_at(program, one) == access_at(program, other)
}

// The accesses are in the order of the source, and no two are alike.
pub spec fn is_each_once(program: Program, sites: [Site]) -> Bool {
  every j in 0..sites.size {
    every i in 0..j {
      comes_before(sites[i], sites[j]) and not are_alike(program, sites[i], sites[j])
    }
  }
}

// The list has this access, or an earlier one that's like it.
pub spec fn covers(program: Program, sites: [Site], site: Site) -> Bool {
  any listed in sites { are_alike(program, listed, site) and listed.at <= site.at }
}
