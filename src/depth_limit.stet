// The limit on the mask depth, and the search for an unmatched unmask in a program that passes it.
import ./blame { countless }
import ./call_graph { CallGraph }
import ./faults { are_at_most, are_shifts, body_of, is_earned }
import ./program { Program, Refusal }
import ./walks { Effect, effect_of, shifts_of, Walk }

// Each level of calls can double the depth, so a short program could overflow it.
const max_depth = 1_000_000_000

// Refuses a routine whose walk goes past the limit.
pub fn check(program: Program, index: Size, walk: Walk) {
  spec body = body_of(program, index)
  proved require walk.depths.size == body.size + 1
  claim succeeds == every at in 1..walk.depths.size { -max_depth <= walk.depths[at] <= max_depth }
  claim if fails refusal {
    refusal.fault is :nested_too_deeply and any at, statement in body {
      statement.line == refusal.line and not (-max_depth <= walk.depths[at + 1] <= max_depth)
    }
  }

  at = walk.depths[1..].find_where(depth => depth.abs() > max_depth) else return
  fail Refusal {
    fault: :nested_too_deeply,
    line: program.routines[index].body[at].line,
    detail: "masks or unmasks nest more than {max_depth.with_commas()} deep",
  }
}

// Looks for an unmatched unmask in a program that's too deep, since that's the fault to name first.
// It counts once for each path to it, so it may even be what passes the limit.
pub fn find_unmatched(program: Program, calls: CallGraph) -> Refusal? {
  proved require calls.fits(program)
  claim every shifts: List<Int> {
    if result is some(refusal) and are_shifts(shifts, program, calls.is_recursive) {
      is_earned(refusal, program, calls.is_recursive, shifts)
    }
  }

  effects = overestimate(program, calls)
  spec upper = shifts_of(effects)
  var needs = effects.map(effect => effect.needs)
  for index, is_recursive in calls.is_recursive {
    if not is_recursive { continue }
    own = overestimate_body(program, index, effects)

    // A mask that a recursion leaves on is in no effect, and might match any unmask. So none can be
    // blamed.
    if own.shift > 0 { return none }
    needs[index] = own.needs
  }

  stray = try blame.find_unmatched(program, calls, effects, needs)
  prove every shifts: List<Int> {
    if are_shifts(shifts, program, calls.is_recursive) {
      is_earned(stray, program, calls.is_recursive, shifts)
    }
  } by {
    faults.stays_unmatched(stray, program, calls.is_recursive, shifts, upper)
  }

  stray
}

// The real shifts may be too large to work out. With these, no routine is taken to leave fewer
// masks on than it does, so a path that runs out of masks by them really does.
fn overestimate(program: Program, calls: CallGraph) -> List<Effect> {
  proved require calls.fits(program)
  claim result.size == program.routines.size
  claim every shifts: List<Int> {
    if are_shifts(shifts, program, calls.is_recursive) { are_at_most(shifts, shifts_of(result)) }
  }

  var effects = calls.is_recursive.map(is_recursive => Effect {
    shift: if is_recursive { 0 } else { countless },
  })

  for index in calls.components.order {
    invariant every shifts: List<Int> {
      if are_shifts(shifts, program, calls.is_recursive) { are_at_most(shifts, shifts_of(effects)) }
    }

    if calls.is_recursive[index] { continue }
    effect = overestimate_body(program, index, effects)
    prove every shifts: List<Int> {
      if are_shifts(shifts, program, calls.is_recursive) { shifts[index] <= effect.shift }
    }

    effects[index] = effect
  }

  effects
}

// What a routine's body does at most, with a shift that's within the limit or is `countless`.
fn overestimate_body(program: Program, index: Size, effects: [Effect]) -> Effect {
  claim result.shift == countless
    or faults.depth_at_end(program, shifts_of(effects), index) <= result.shift

  var depth = 0, needs = 0
  for done, statement in program.routines[index].body {
    invariant depth == faults.depth_at(program, shifts_of(effects), index, done)

    effect = effect_of(statement.action, effects)
    needs = max(needs, effect.needs - depth)
    if effect.shift == countless { return Effect { needs, shift: countless } }
    depth += effect.shift
  }

  Effect { needs, shift: if depth > max_depth { countless } else { max(depth, -max_depth) } }
}
