// Decides which functions are reported.
import ./call_paths { depth_after, leads_to, Path, priority }
import ./masks { Followed }
import ./reach { priority_of, Reach }
import ./syntax

pub type Analysis {
  pub readonly followed: Followed,
  pub readonly preempted: Reach,
  pub readonly preempting: Reach,
}
  claim reach.is_sound(@preempted.visits, @followed, :preempted)
  claim reach.is_sound(@preempting.visits, @followed, :preempting)
  claim reach.is_complete(@preempted.visits, @followed, :preempted)
  claim reach.is_complete(@preempting.visits, @followed, :preempting)

// Why a function is reported: one handler may be inside it when the other enters it.
pub data Hazard { preempted: Path, preempting: Path }

// The spec's rule. Both paths lead to the function, the first gets there with interrupts unmasked,
// and the second is from a handler of strictly higher priority.
pub spec fn is_hazard(followed: Followed, function: Int, low: Path, high: Path) -> Bool {
  leads_to(followed, low.handler, low.calls, function)
    and leads_to(followed, high.handler, high.calls, function)
    and depth_after(followed, low.calls) == 0
    and priority(followed, low.handler) < priority(followed, high.handler)
}

// Of all the paths that make a hazard of the function, these are from the handlers of lowest and
// highest priority. A tie goes to the one that's first in the source, and then to a shortest path.
pub spec fn is_best(followed: Followed, function: Int, low: Path, high: Path) -> Bool {
  every other_low: Path, other_high: Path {
    if is_hazard(followed, function, other_low, other_high) {
      (priority(followed, low.handler), low.handler, low.calls.size)
          <= (priority(followed, other_low.handler), other_low.handler, other_low.calls.size)
        and (-priority(followed, high.handler), high.handler, high.calls.size)
          <= (-priority(followed, other_high.handler), other_high.handler, other_high.calls.size)
    }
  }
}

pub fn analyze(source: [u8]) -> Analysis {
  Analysis(masks.follow(syntax.parse(source.utf8_lossy())))
}

fn Analysis.new(take followed: Followed) -> Analysis {
  claim result.followed == old followed

  preempted = reach.search(followed, :preempted)
  preempting = reach.search(followed, :preempting)
  Analysis { followed, preempted, preempting }
}

// If any two handlers make a hazard of a function, then so do the lowest and the highest.
pub fn Analysis.is_reported(self, function: Size) -> Bool {
  low = @preempted.visits[function] else return false
  high = @preempting.visits[function] else return false

  // A function that needs a mask is only ever entered with one.
  @followed.effects[function].needs == 0
    and priority_of(@followed, low.handler) < priority_of(@followed, high.handler)
}

// No hazard is missed, whichever two paths make it.
pub proof fn every_hazard_is_reported(analysis: Analysis, function: Size, low: Path, high: Path) {
  require is_hazard(analysis.followed, function, low, high)
  claim analysis.is_reported(function)

  both_are_covered(analysis, function, low, high)
}

proof fn both_are_covered(analysis: Analysis, function: Size, low: Path, high: Path) {
  require is_hazard(analysis.followed, function, low, high)
  claim call_paths.needs(analysis.followed, function) == 0
  claim reach.is_covered(
    analysis.preempted.visits, analysis.followed, :preempted, function, low.handler, low.calls.size,
  )
  claim reach.is_covered(
    analysis.preempting.visits, analysis.followed, :preempting, function, high.handler,
    high.calls.size,
  )

  followed = analysis.followed
  call_paths.needs_are_met(followed, low.handler, low.calls, function)
  reach.path_is_covered(
    analysis.preempted.visits, followed, :preempted, low.handler, low.calls, function,
  )
  reach.path_is_covered(
    analysis.preempting.visits, followed, :preempting, high.handler, high.calls, function,
  )
}

// Returns none if the function isn't reported. The paths can be as long as the program, so they're
// only built here.
pub fn Analysis.hazard(self, function: Size) -> Hazard? {
  claim (result is not none) == @is_reported(function)
  claim if result is some(found) {
    is_hazard(@followed, function, found.preempted, found.preempting)
  }

  claim if result is some(found) {
    is_best(@followed, function, found.preempted, found.preempting)
  }

  // No handler preempts itself.
  claim if result is some(found) { found.preempted.handler != found.preempting.handler }

  if not @is_reported(function) { return none }
  preempted = try @preempted.path_to(function)
  preempting = try @preempting.path_to(function)
  proof reach.trail_is_a_path(@preempted.visits, @followed, :preempted, preempted.calls, function)
  proof reach.trail_is_a_path(
    @preempting.visits, @followed, :preempting, preempting.calls, function,
  )
  prove every low: Path, high: Path {
    if is_hazard(@followed, function, low, high) {
      reach.is_covered(
        @preempted.visits, @followed, :preempted, function, low.handler, low.calls.size,
      )
        and reach.is_covered(
          @preempting.visits, @followed, :preempting, function, high.handler, high.calls.size,
        )
    }
  } by {
    both_are_covered(self, function, low, high)
  }

  Hazard { preempted, preempting }
}

pub spec fn name_of(followed: Followed, routine: Int) -> Text {
  followed.program.routines.get(routine)?.name else ""
}

// In the order of the source.
pub fn Analysis.reported_names(self) -> List<Text> {
  spec routines = @followed.program.routines
  claim result == range_list(0, routines.size)
    .filter(index => @is_reported(index))
    .map(index => name_of(@followed, index))

  var names = List<Text>()
  for index, routine in @followed.program.routines {
    if @is_reported(index) { names.push(routine.name) }
  }

  names
}
