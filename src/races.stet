// Decides which accesses race. It uses the two searches that find the reported functions, so it
// looks at each access a fixed number of times, however many others conflict with it.
import ./analysis { Analysis }
import ./call_paths { depth_before, needs, Path, priority, Site }
import ./program { Access, Kind, Program }
import ./race_rules { access_at, comes_before, conflict, covers, is_each_once, is_race }
import ./reach { priority_of }

// An access, and the calls that lead a handler to the body that it's in.
pub data Side { path: Path, site: Site }

// One handler may be at an access when the other makes a conflicting one.
pub data Race { preempted: Side, preempting: Side }

pub type Races {
  pub readonly analysis: Analysis,
  // The preempted access of each race that's listed, in the order of the source.
  pub readonly sites: List<Site>,
  rivals: Map<Access, Rival>,
}
  claim are_real(@rivals, @analysis) and miss_none(@rivals, @analysis)
  claim every site in @sites { is_exposed(@analysis, @rivals, site) }
  claim is_each_once(@analysis.followed.program, @sites)
  claim every site: Site {
    if is_exposed(@analysis, @rivals, site) { covers(@analysis.followed.program, @sites, site) }
  }

// Of the accesses that conflict with some access, the one that its race names, and the handler that
// reaches it.
data Rival { handler: Size, site: Site }

data Located { site: Site, access: Access }

pub fn Races.of(take analysis: Analysis) -> Races {
  claim result.analysis == old analysis

  spec program = analysis.followed.program
  accesses = accesses_in(analysis.followed.program)
  rivals = rivals_among(accesses, analysis)
  var sites = List<Site>(), listed = Set<(Size, Access)>()
  for index, Located { site, access } in accesses {
    invariant every done in sites { is_exposed(analysis, rivals, done) }
    invariant every done in sites {
      index == accesses.size or comes_before(done, accesses[index].site)
    }

    invariant every done in sites {
      access_at(program, done) is some(made) and listed.has((done.routine, made))
    }

    invariant every key in listed {
      any done in sites { done.routine == key.0 and access_at(program, done) == key.1 }
    }

    invariant is_each_once(program, sites)
    invariant every done in 0..index {
      if is_exposed(analysis, rivals, accesses[done].site) {
        covers(program, sites, accesses[done].site)
      }
    }

    prove is_outranked(analysis, site, rivals.get(access)) == is_exposed(analysis, rivals, site)
    if is_outranked(analysis, site, rivals.get(access)) and listed.add((site.routine, access)) {
      sites.push(site)
    }
  }

  Races { analysis, sites, rivals }
}

// Each of the program's accesses, in the order of the source.
spec fn are_accesses(accesses: [Located], program: Program) -> Bool {
  are_in_order(accesses, program) and every site: Site {
    if access_at(program, site) is some(access) { accesses.has(Located { site, access }) }
  }
}

spec fn are_in_order(accesses: [Located], program: Program) -> Bool {
  (every located in accesses { access_at(program, located.site) == located.access })
    and every j in 0..accesses.size {
      every i in 0..j { comes_before(accesses[i].site, accesses[j].site) }
    }
}

fn accesses_in(program: Program) -> List<Located> {
  claim are_accesses(result, program)

  var accesses = List<Located>()
  for index, routine in program.routines {
    invariant are_in_order(accesses, program)

    for at, statement in routine.body {
      invariant every done in accesses { (done.site.routine, done.site.at) < (index, at) }
      invariant every site: Site {
        if (site.routine, site.at) < (index, at) and access_at(program, site) is some(access) {
          accesses.has(Located { site, access })
        }
      }

      :access(access) = statement.action else continue
      accesses.push(Located { site: Site { routine: index, at }, access })
    }
  }

  accesses
}

// The rival's access conflicts with this one, and its handler is the highest that reaches it.
spec fn is_rival(rival: Rival, access: Access, analysis: Analysis) -> Bool {
  access_at(analysis.followed.program, rival.site) is some(other)
    and conflict(access, other)
    and analysis.preempting.visits.get(rival.site.routine) is some(some(visit))
    and visit.handler == rival.handler
}

spec fn are_real(rivals: Map<Access, Rival>, analysis: Analysis) -> Bool {
  every access: Access {
    if rivals.get(access) is some(rival) { is_rival(rival, access, analysis) }
  }
}

// The access's rival is this one or a better one.
spec fn is_matched(
  rivals: Map<Access, Rival>,
  access: Access,
  other: Rival,
  analysis: Analysis,
) -> Bool {
  rivals.get(access) is some(rival)
    and (
      -priority(analysis.followed, rival.handler),
      rival.handler,
      rival.site.routine,
      rival.site.at,
    )
      <= (
        -priority(analysis.followed, other.handler),
        other.handler,
        other.site.routine,
        other.site.at,
      )
}

spec fn miss_none(rivals: Map<Access, Rival>, analysis: Analysis) -> Bool {
  every access: Access, rival: Rival {
    if is_rival(rival, access, analysis) { is_matched(rivals, access, rival, analysis) }
  }
}

// A routine's visit is by the highest handler that reaches it. So the highest one that reaches any
// conflicting access has visited all of those that it reaches.
fn rivals_among(accesses: [Located], analysis: Analysis) -> Map<Access, Rival> {
  proved require are_accesses(accesses, analysis.followed.program)
  claim are_real(result, analysis) and miss_none(result, analysis)

  var rivals = Map<Access, Rival>()
  for index, Located { site, access } in accesses {
    invariant every other: Access, rival: Rival {
      if is_rival(rival, other, analysis)
          and (index == accesses.size or comes_before(rival.site, accesses[index].site)) {
        is_matched(rivals, other, rival, analysis)
      }
    }

    visit = analysis.preempting.visits[site.routine] else continue
    rival = Rival { handler: visit.handler, site }
    offer(edit rivals, Access { ..access, kind: :write }, rival, analysis)
    if access.kind is :write {
      offer(edit rivals, Access { ..access, kind: :read }, rival, analysis)
    }
  }

  rivals
}

// Makes this the access's rival, unless it has a better one.
fn offer(edit rivals: Map<Access, Rival>, access: Access, rival: Rival, analysis: Analysis) {
  proved require are_real(rivals, analysis) and is_rival(rival, access, analysis)
  claim are_real(rivals, analysis) and is_matched(rivals, access, rival, analysis)
  claim every key: Access, other: Rival {
    if is_matched(old rivals, key, other, analysis) { is_matched(rivals, key, other, analysis) }
  }

  if rivals.get(access) is some(known) and rank(analysis, known) <= rank(analysis, rival) { return }
  rivals[access] = rival
}

// The highest handler comes first, and a tie goes by the order of the source.
fn rank(analysis: Analysis, rival: Rival) -> (Int, Size, Size, Size) {
  (-priority_of(analysis.followed, rival.handler), rival.handler, rival.site.routine, rival.site.at)
}

// The searches found that this access races.
spec fn is_exposed(analysis: Analysis, rivals: Map<Access, Rival>, site: Site) -> Bool {
  followed = analysis.followed
  access_at(followed.program, site) is some(access)
    and rivals.get(access) is some(high)
    and analysis.preempted.visits.get(site.routine) is some(some(low))
    and needs(followed, site.routine) + depth_before(followed, site) == 0
    and priority(followed, low.handler) < priority(followed, high.handler)
}

// Whether a handler of lower priority than the rival's reaches this statement unmasked.
fn is_outranked(analysis: Analysis, site: Site, rival: Rival?) -> Bool {
  followed = analysis.followed
  low = analysis.preempted.visits[site.routine] else return false
  high = rival else return false

  // That visit enters the routine with just the masks that it needs, and no path has fewer.
  followed.effects[site.routine].needs + followed.depths[site.routine][site.at] == 0
    and priority_of(followed, low.handler) < priority_of(followed, high.handler)
}

// No race is missed, whichever two paths make it.
pub proof fn every_race_is_listed(found: Races, low: Side, high: Side) {
  require is_race(found.analysis.followed, low, high)
  claim covers(found.analysis.followed.program, found.sites, low.site)

  both_are_covered(found, low, high)
}

// The searches came to both of a race's accesses, by its handlers or by better ones.
spec fn are_covered(found: Races, low: Side, high: Side) -> Bool {
  Analysis { followed, preempted, preempting } = found.analysis
  needs(followed, low.site.routine) + depth_before(followed, low.site) == 0
    and reach.is_covered(
      preempted.visits, followed, :preempted, low.site.routine, low.path.handler,
      low.path.calls.size,
    )
    and reach.is_covered(
      preempting.visits, followed, :preempting, high.site.routine, high.path.handler,
      high.path.calls.size,
    )
    and access_at(followed.program, low.site) is some(access)
    and preempting.visits.get(high.site.routine) is some(some(visit))
    and is_matched(
      found.rivals,
      access,
      Rival { handler: visit.handler, site: high.site },
      found.analysis,
    )
}

proof fn both_are_covered(found: Races, low: Side, high: Side) {
  require is_race(found.analysis.followed, low, high)
  claim are_covered(found, low, high)

  Analysis { followed, preempted, preempting } = found.analysis
  call_paths.needs_are_met(followed, low.path.handler, low.path.calls, low.site.routine)
  reach.path_is_covered(
    preempted.visits, followed, :preempted, low.path.handler, low.path.calls, low.site.routine,
  )
  reach.path_is_covered(
    preempting.visits, followed, :preempting, high.path.handler, high.path.calls, high.site.routine,
  )
}

pub fn access_of(program: Program, site: Site) -> Access {
  claim access_at(program, site) == result

  :access(access) =
    program.routines[site.routine].body[site.at].action else panic("a race is between accesses")
  access
}

// The race at `sites[index]`. Its paths can be as long as the program, so they're only built here.
pub fn Races.race(self, index: Size) -> Race {
  claim @sites.get(index) == result.preempted.site
  claim is_race(@analysis.followed, result.preempted, result.preempting)
  claim race_rules.is_best(@analysis.followed, result.preempted, result.preempting)

  // No handler preempts itself.
  claim result.preempted.path.handler != result.preempting.path.handler

  spec followed = @analysis.followed
  site = @sites[index]
  rival = @rivals.get(access_of(@analysis.followed.program, site))
    else panic("an access that races has a rival")
  low = @analysis.preempted.path_to(site.routine) else panic("an access that races is reached")
  high = @analysis.preempting.path_to(rival.site.routine) else panic("a rival is reached")
  proof reach.trail_is_a_path(
    @analysis.preempted.visits, followed, :preempted, low.calls, site.routine,
  )
  proof reach.trail_is_a_path(
    @analysis.preempting.visits, followed, :preempting, high.calls, rival.site.routine,
  )
  prove is_exposed(@analysis, @rivals, site)
  prove every other_low: Side, other_high: Side {
    if is_race(followed, other_low, other_high) { are_covered(self, other_low, other_high) }
  } by {
    both_are_covered(self, other_low, other_high)
  }

  Race { preempted: Side { path: low, site }, preempting: Side { path: high, site: rival.site } }
}
