// Decides which functions are reported.
import ./call_paths { Path }
import ./masks { Followed }
import ./reach { priority_of, Reach }
import ./syntax

pub type Analysis { pub readonly followed: Followed, preempted: Reach, preempting: Reach }

// Why a function is reported: one handler may be inside it when the other enters it.
pub data Hazard { preempted: Path, preempting: Path }

pub fn analyze(source: Str) -> Analysis { Analysis(masks.follow(syntax.parse(source))) }

fn Analysis.new(take followed: Followed) -> Analysis {
  preempted = reach.search(followed, :preempted)
  preempting = reach.search(followed, :preempting)
  Analysis { followed, preempted, preempting }
}

// If any two handlers make a hazard of a function, then so do the lowest and the highest.
pub fn Analysis.is_reported(self, function: Size) -> Bool {
  low = @preempted.visits[function] else return false
  high = @preempting.visits[function] else return false

  // A function that needs a mask is only ever entered with one.
  @followed.effects[function].needs == 0
    and priority_of(@followed, low.handler) < priority_of(@followed, high.handler)
}

// Returns none if the function isn't reported. The paths can be as long as the program, so they're
// only built here.
pub fn Analysis.hazard(self, function: Size) -> Hazard? {
  if not @is_reported(function) { return none }
  Hazard {
    preempted: try @preempted.path_to(function),
    preempting: try @preempting.path_to(function),
  }
}

// In the order of the source.
pub fn Analysis.reported_names(self) -> List<Text> {
  var names = List<Text>()
  for index, routine in @followed.program.routines {
    if @is_reported(index) { names.push(routine.name) }
  }

  names
}
