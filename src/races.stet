// Decides which accesses race. It uses the two searches that find the reported functions, so it
// looks at each access a fixed number of times, however many others conflict with it.
import ./analysis { Analysis }
import ./call_paths { Path, Site }
import ./program { Access, Kind, Program }
import ./reach { priority_of }

// An access, and the calls that lead a handler to the body that it's in.
pub data Side { path: Path, site: Site }

// One handler may be at an access when the other makes a conflicting one.
pub data Race { preempted: Side, preempting: Side }

pub type Races {
  pub readonly analysis: Analysis,
  // The preempted access of each race that's listed, in the order of the source.
  pub readonly sites: List<Site>,
  rivals: Map<Access, Rival>,
}

// Of the accesses that conflict with some access, the one that its race names, and the handler that
// reaches it.
data Rival { handler: Size, site: Site }

data Located { site: Site, access: Access }

pub fn Races.of(take analysis: Analysis) -> Races {
  accesses = accesses_in(analysis.followed.program)
  rivals = rivals_among(accesses, analysis)
  var sites = List<Site>(), listed = Set<(Size, Access)>()
  for Located { site, access } in accesses {
    if is_outranked(analysis, site, rivals.get(access)) and listed.add((site.routine, access)) {
      sites.push(site)
    }
  }

  Races { analysis, sites, rivals }
}

// In the order of the source.
fn accesses_in(program: Program) -> List<Located> {
  var accesses = List<Located>()
  for index, routine in program.routines {
    for at, statement in routine.body {
      :access(access) = statement.action else continue
      accesses.push(Located { site: Site { routine: index, at }, access })
    }
  }

  accesses
}

// A routine's visit is by the highest handler that reaches it. So the highest one that reaches any
// conflicting access has visited all of those that it reaches.
fn rivals_among(accesses: [Located], analysis: Analysis) -> Map<Access, Rival> {
  var rivals = Map<Access, Rival>()
  for Located { site, access } in accesses {
    visit = analysis.preempting.visits[site.routine] else continue
    rival = Rival { handler: visit.handler, site }
    offer(edit rivals, Access { ..access, kind: :write }, rival, analysis)
    if access.kind is :write {
      offer(edit rivals, Access { ..access, kind: :read }, rival, analysis)
    }
  }

  rivals
}

// Rivals are offered in the order of the source, so each handler's first is the one that stays.
fn offer(edit rivals: Map<Access, Rival>, access: Access, rival: Rival, analysis: Analysis) {
  if rivals.get(access) is some(known) and rank(analysis, known) <= rank(analysis, rival) { return }
  rivals[access] = rival
}

fn rank(analysis: Analysis, rival: Rival) -> (Int, Size) {
  (-priority_of(analysis.followed, rival.handler), rival.handler)
}

// Whether a handler of lower priority than the rival's reaches this statement unmasked.
fn is_outranked(analysis: Analysis, site: Site, rival: Rival?) -> Bool {
  followed = analysis.followed
  low = analysis.preempted.visits[site.routine] else return false
  high = rival else return false

  // That visit enters the routine with just the masks that it needs, and no path has fewer.
  followed.effects[site.routine].needs + followed.depths[site.routine][site.at] == 0
    and priority_of(followed, low.handler) < priority_of(followed, high.handler)
}

pub fn access_of(program: Program, site: Site) -> Access {
  :access(access) =
    program.routines[site.routine].body[site.at].action else panic("a race is between accesses")
  access
}

// The race at `sites[index]`. Its paths can be as long as the program, so they're only built here.
pub fn Races.race(self, index: Size) -> Race {
  site = @sites[index]
  rival = @rivals.get(access_of(@analysis.followed.program, site))
    else panic("an access that races has a rival")
  low = @analysis.preempted.path_to(site.routine) else panic("an access that races is reached")
  high = @analysis.preempting.path_to(rival.site.routine) else panic("a rival is reached")
  Race { preempted: Side { path: low, site }, preempting: Side { path: high, site: rival.site } }
}
