// Follows the mask state through a program, and refuses one that breaks a rule about masks.
//
// Masks nest, so the state is a *depth*: the number of masks that haven't been unmasked yet.
// Interrupts are unmasked at depth 0, where each handler starts. The depth carries across calls and
// returns. What a routine does to it is the same for every caller, so each is worked out only once.
import ./blame
import ./call_graph { CallGraph }
import ./depth_limit
import ./faults { are_shifts, body_of, is_earned }
import ./program { Program, Refusal, Statement }
import ./walks { adds_up, describes, Effect, shifts_of, Walk }

// A program in which every unmask has a matching mask.
pub type Followed {
  pub readonly program: Program,
  pub readonly effects: List<Effect>,
  // For each routine, the depth before each statement and at the end, counted from its start.
  pub readonly depths: List<List<Int>>,
}
  claim @effects.size == @program.routines.size and @depths.size == @program.routines.size
  claim every index in 0..@program.routines.size {
    describes(@effects[index], @depths[index], @program.routines[index].body, @effects)
  }
  // Each handler can start unmasked.
  claim every index in 0..@program.routines.size {
    if @program.routines[index].priority is not none { @effects[index].needs == 0 }
  }

pub fn follow(take program: Program) -> Followed {
  claim if succeeds { result.program == old program }

  // A program is only refused for a fault that it has, so a valid one isn't.
  // - Which functions are recursive comes from the graph library, and is only tested.
  // - It says nothing of a program whose shifts don't fit in an Int, which is far too deep anyway.
  claim every shifts: List<Int> {
    if fails refusal and are_shifts(shifts, old program, CallGraph.of(old program).is_recursive) {
      is_earned(refusal, old program, CallGraph.of(old program).is_recursive, shifts)
    }
  }

  // An accepted program's effects are those same shifts.
  claim if succeeds {
    are_shifts(shifts_of(result.effects), old program, CallGraph.of(old program).is_recursive)
  }

  calls = CallGraph.of(program)
  walked = walk_all(program, calls) catch too_deep {
    fail depth_limit.find_unmatched(program, calls) else too_deep
  }

  check_recursion(program, calls, walked)
  Walked { effects, walks } = take walked
  var depths = List<List<Int>>()
  for index, walk in take walks {
    if walk.effect != effects[index] { panic("a call doesn't do what its callee's body does") }
    if walk.effect.needs > 0 and calls.is_start[index] {
      fail blame.unmatched_from(program, effects, index)
    }

    depths.push(walk.depths)
  }

  Followed { program, effects, depths }
}

// What a call of each routine is taken to do, and the walk of each one's body.
data Walked { effects: List<Effect>, walks: List<Walk> }

spec fn is_walk_of(walked: Walked, program: Program) -> Bool {
  walked.effects.size == program.routines.size
    and walked.walks.size == program.routines.size
    and every index, walk in walked.walks {
      describes(walk.effect, walk.depths, body_of(program, index), walked.effects)
        and walk.effect.shift == faults.depth_at_end(program, shifts_of(walked.effects), index)
    }
}

// Walks every routine, and fails at the first that's too deep. Nothing says how deep a recursion
// goes, so a call of a recursive function is taken to have no effect, and `check_recursion` refuses
// one whose body has.
fn walk_all(program: Program, calls: CallGraph) -> Walked {
  proved require calls.fits(program)
  claim if succeeds {
    is_walk_of(result, program)
      and are_shifts(shifts_of(result.effects), program, calls.is_recursive)
  }

  claim every shifts: List<Int> {
    if are_shifts(shifts, program, calls.is_recursive) {
      (if succeeds { shifts_of(result.effects) == shifts })
        and (if fails refusal { is_earned(refusal, program, calls.is_recursive, shifts) })
    }
  }

  count = program.routines.size
  var effects = List.filled(count, Effect {}), walks = List.filled(count, Walk {})
  var is_walked = List.filled(count, false)
  for index in calls.walking_order() {
    invariant every done in 0..count {
      if is_walked[done] {
        describes(walks[done].effect, walks[done].depths, body_of(program, done), effects)
          and is_ready(body_of(program, done), calls, is_walked)
          and (calls.is_recursive[done] or effects[done] == walks[done].effect)
      }
    }

    invariant every other in 0..count { not calls.is_recursive[other] or effects[other].shift == 0 }
    invariant every shifts: List<Int> {
      if are_shifts(shifts, program, calls.is_recursive) {
        every done in 0..count { not is_walked[done] or effects[done].shift == shifts[done] }
      }
    }

    body = program.routines[index].body
    is_early = body.any(
      it => it.action is :call(callee) and not calls.is_recursive[callee] and not is_walked[callee]
    )
    if is_early or is_walked[index] { panic("a routine comes once, and after its callees") }

    walk = Walk.of(body, effects)
    prove every shifts: List<Int> {
      if are_shifts(shifts, program, calls.is_recursive) {
        every at in 0..=body.size {
          walk.depths[at] == faults.depth_at(program, shifts, index, at)
        }
      }
    } by {
      adds_up(walk, program, effects, index, shifts, body.size)
    }

    depth_limit.check(program, index, walk)
    if not calls.is_recursive[index] { effects[index] = walk.effect }
    walks[index] = walk
    is_walked[index] = true
  }

  if is_walked.has(false) { panic("a routine was left out of the order") }
  prove every index in 0..count {
    walks[index].effect.shift == faults.depth_at_end(program, shifts_of(effects), index)
  } by {
    adds_up(walks[index], program, effects, index, shifts_of(effects), body_of(program, index).size)
  }

  Walked { effects, walks }
}

// The effect of each call in this body is settled.
spec fn is_ready(body: [Statement], calls: CallGraph, is_walked: [Bool]) -> Bool {
  every statement in body {
    if statement.action is :call(callee) {
      calls.is_recursive.get(callee) == true or is_walked.get(callee) == true
    }
  }
}

fn check_recursion(program: Program, calls: CallGraph, walked: Walked) {
  spec shifts = shifts_of(walked.effects)
  proved require calls.fits(program) and is_walk_of(walked, program)
  claim if succeeds {
    faults.no_recursion_leaves_a_mask(program, calls.is_recursive, shifts)
  }

  claim if fails refusal { is_earned(refusal, program, calls.is_recursive, shifts) }

  // This comes first, since a mask that a recursion leaves on may be what matches an unmask.
  for index, routine in program.routines {
    if calls.is_recursive[index] and walked.walks[index].effect.shift > 0 {
      detail = "`{routine.name}` is recursive, so it has to unmask all that it masks"
      fail Refusal { fault: :unbalanced_recursion, line: routine.line, detail }
    }
  }

  for index, routine in program.routines {
    if calls.is_recursive[index] and walked.walks[index].effect.needs > 0 {
      needs = walked.walks.map(walk => walk.effect.needs)
      fail blame.find_unmatched(program, calls, walked.effects, needs) else Refusal {
        fault: :unbalanced_recursion,
        line: blame.unmatched_from(program, walked.effects, index).line,
        detail: "`{routine.name}` is recursive, so it can't unmask what its caller masked",
      }
    }
  }
}
