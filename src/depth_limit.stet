// The limit on the mask depth, and the search for an unmatched unmask in a program that passes it.
import ./blame
import ./call_graph { CallGraph }
import ./faults { are_at_most, are_shifts, body_of, is_earned }
import ./program { Program, Refusal, Statement }
import ./walks { adds_up, describes, Effect, effect_of, is_walk, shift_of, shifts_of, Walk, Walked }

// Each level of calls can double the depth, so a short program could overflow it.
const max_depth = 1_000_000_000

// Refuses a routine whose walk goes past the limit.
pub fn check(program: Program, index: Size, walk: Walk) {
  spec body = body_of(program, index)
  proved require walk.depths.size == body.size + 1
  claim succeeds == every at in 1..walk.depths.size { -max_depth <= walk.depths[at] <= max_depth }
  claim if fails refusal {
    refusal.fault is :nested_too_deeply and any at, statement in body {
      statement.line == refusal.line and not (-max_depth <= walk.depths[at + 1] <= max_depth)
    }
  }

  at = walk.depths[1..].find_where(depth => depth.abs() > max_depth) else return
  fail Refusal {
    fault: :nested_too_deeply,
    line: program.routines[index].body[at].line,
    detail: "masks or unmasks nest more than {max_depth.with_commas()} deep",
  }
}

// Looks for an unmatched unmask in a program that's too deep, since that's the fault to name first.
// It counts once for each path to it, so it may even be what passes the limit.
pub fn find_unmatched(program: Program, calls: CallGraph) -> Refusal? {
  proved require calls.fits(program)
  claim every shifts: List<Int> {
    if result is some(refusal) and are_shifts(shifts, program, calls.is_recursive) {
      is_earned(refusal, program, calls.is_recursive, shifts)
    }
  }

  walked = overestimate(program, calls)
  spec upper = shifts_of(walked.effects)

  // A mask that a recursion leaves on is in no effect, and might match any unmask, so none can be
  // blamed. A body whose walk stopped early may leave one on too.
  for index, walk in walked.walks {
    if not calls.is_recursive[index] { continue }
    end = try walk.depths.get(program.routines[index].body.size)
    if end > 0 { return none }
    proof adds_up(walk, program, walked.effects, index, upper, body_of(program, index).size)
  }

  stray = try blame.find_unmatched(program, calls, walked)
  prove every shifts: List<Int> {
    if are_shifts(shifts, program, calls.is_recursive) {
      is_earned(stray, program, calls.is_recursive, shifts)
    }
  } by {
    faults.stays_unmatched(stray, program, calls.is_recursive, shifts, upper)
  }

  stray
}

// A shift that no real one is above, for a routine that may leave too many masks on to count.
const countless = Int.max_value()

// The real shifts may be too large to work out. With these, no routine is taken to leave fewer
// masks on than it does, so a path that runs out of masks by them really does.
fn overestimate(program: Program, calls: CallGraph) -> Walked {
  proved require calls.fits(program)
  claim result.fits(program)
  claim every shifts: List<Int> {
    if are_shifts(shifts, program, calls.is_recursive) {
      are_at_most(shifts, shifts_of(result.effects))
    }
  }

  count = program.routines.size
  var effects = calls.is_recursive.map(is_recursive => Effect {
    shift: if is_recursive { 0 } else { countless },
  })

  var walks = List.filled(count, Walk {}), is_walked = List.filled(count, false)
  for index in calls.components.order {
    invariant effects.size == count and walks.size == count and is_walked.size == count
    invariant every other in 0..count {
      if is_walked[other] {
        is_walk(walks[other], program, effects, other)
          and is_counted(body_of(program, other)[..walks[other].depths.size - 1], effects)
      } else {
        calls.is_recursive[other] or effects[other].shift == countless
      }
    }

    invariant every shifts: List<Int> {
      if are_shifts(shifts, program, calls.is_recursive) { are_at_most(shifts, shifts_of(effects)) }
    }

    if is_walked[index] { panic("a routine comes once in the order") }
    body = program.routines[index].body
    walk = walk_while_counted(body, effects)
    if not calls.is_recursive[index] {
      prove every shifts: List<Int> {
        if are_shifts(shifts, program, calls.is_recursive) and walk.depths.size > body.size {
          shifts[index] <= walk.depths[body.size]
        }
      } by {
        adds_up(walk, program, effects, index, shifts, body.size)
      }

      effects[index] = Effect {
        needs: walk.effect.needs,
        shift: upper_bound(walk.depths.get(body.size)),
      }
    }

    walks[index] = walk
    is_walked[index] = true
  }

  if is_walked.has(false) { panic("a routine was left out of the order") }
  Walked { effects, walks }
}

// The shift to go by for a body that ends at this depth, or whose end isn't known.
fn upper_bound(end: Int?) -> Int {
  if end is some(depth) and depth <= max_depth { max(depth, -max_depth) } else { countless }
}

spec fn is_counted(statements: [Statement], effects: [Effect]) -> Bool {
  every statement in statements { shift_of(statement.action, effects) != countless }
}

// Stops at the first call whose shift is `countless`, since no depth after it is known. A path can
// still run out of masks inside that call, so what it needs is counted.
fn walk_while_counted(body: [Statement], effects: [Effect]) -> Walk {
  claim 1 <= result.depths.size <= body.size + 1
  claim describes(result.effect, result.depths, body[..result.depths.size - 1], effects)
  claim is_counted(body[..result.depths.size - 1], effects)

  stop = body.find_where(it => effect_of(it.action, effects).shift == countless)
    else return Walk.of(body, effects)
  var walk = Walk.of(body[..stop], effects)
  last_needs = effect_of(body[stop].action, effects).needs - walk.effect.shift
  walk.effect.needs = max(walk.effect.needs, last_needs)
  walk
}
