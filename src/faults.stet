// What has to be wrong with a program for it to be refused, in the terms that claims use. Nothing
// here knows how faults are found.
import ./call_paths { routine_after, Site }
import ./program { Action, Program, Refusal, Statement }

// `shifts` has what a call of each routine does to the mask depth.
pub spec fn change(action: Action, shifts: [Int]) -> Int {
  match action {
    :mask => 1
    :unmask => -1
    :access(_) => 0
    :call(callee) => shifts.get(callee) else 0
  }
}

pub spec fn body_of(program: Program, routine: Int) -> [Statement] {
  if program.routines.get(routine) is some(found) { found.body } else { [] }
}

// The depth after a routine's first `count` statements, counted from its start.
pub spec fn depth_at(program: Program, shifts: [Int], routine: Int, count: Int) -> Int {
  body = body_of(program, routine)
  if 0 <= count <= body.size { body[..count].sum(it => change(it.action, shifts)) } else { 0 }
}

pub spec fn depth_at_end(program: Program, shifts: [Int], routine: Int) -> Int {
  depth_at(program, shifts, routine, body_of(program, routine).size)
}

// A call of a recursive function is taken to leave the depth alone, and any other does what its
// body does. Only one list fits that, since every cycle has a recursive function.
pub spec fn are_shifts(shifts: [Int], program: Program, is_recursive: [Bool]) -> Bool {
  shifts.size == program.routines.size and every routine, shift in shifts {
    shift
      == if is_recursive.get(routine) == true { 0 } else { depth_at_end(program, shifts, routine) }
  }
}

pub spec fn calls(body: [Statement], routine: Int) -> Bool {
  any statement in body { statement.action is :call(callee) and callee == routine }
}

// No mask comes before a handler, or before a function that nothing calls.
pub spec fn is_start(program: Program, routine: Int) -> Bool {
  program.routines.get(routine)?.priority is not none
    or not any caller in program.routines { calls(caller.body, routine) }
}

pub spec fn is_call(program: Program, site: Site, callee: Int) -> Bool {
  body_of(program, site.routine).get(site.at)?.action is some(:call(called)) and called == callee
}

pub spec data Trail { calls: List<Site> }

// These are real calls from `start` to `end`, which they enter at this depth.
pub spec fn is_way_in(
  trail: Trail,
  program: Program,
  shifts: [Int],
  start: Int,
  end: Int,
  depth: Int,
) -> Bool {
  routine_after(trail.calls, 0, end) == start
    and trail.calls.sum(site => depth_at(program, shifts, site.routine, site.at)) == depth
    and every i, site in trail.calls {
      is_call(program, site, routine_after(trail.calls, i + 1, end))
    }
}

// Running `start` from depth 0 enters `end` at this depth.
pub spec fn enters(program: Program, shifts: [Int], start: Int, end: Int, depth: Int) -> Bool {
  opaque
  any trail: Trail { is_way_in(trail, program, shifts, start, end, depth) }
}

// A plain `any depth: Int` would only cover 64 bits.
spec data Entered { depth: Int }

// Running `start` from depth 0 comes to an unmask on this line, with no mask left.
pub spec fn runs_out(program: Program, shifts: [Int], start: Int, line: Int) -> Bool {
  opaque
  any site: Site, entered: Entered {
    body_of(program, site.routine).get(site.at) == Statement { line, action: :unmask }
      and enters(program, shifts, start, site.routine, entered.depth)
      and entered.depth + depth_at(program, shifts, site.routine, site.at) <= 0
  }
}

proof fn runs_out_at(
  program: Program,
  shifts: [Int],
  start: Int,
  site: Site,
  entered: Entered,
  line: Int,
) {
  require body_of(program, site.routine).get(site.at) == Statement { line, action: :unmask }
  require enters(program, shifts, start, site.routine, entered.depth)
  require entered.depth + depth_at(program, shifts, site.routine, site.at) <= 0
  claim runs_out(program, shifts, start, line)
}

pub spec fn leaves_a_mask(program: Program, shifts: [Int], routine: Int) -> Bool {
  depth_at_end(program, shifts, routine) > 0
}

pub spec fn is_too_deep(program: Program, shifts: [Int], routine: Int, line: Int) -> Bool {
  any at, statement in body_of(program, routine) {
    depth = depth_at(program, shifts, routine, at + 1)
    statement.line == line and (depth > 1_000_000_000 or depth < -1_000_000_000)
  }
}

// The program really has the fault that the refusal names, on its line.
pub spec fn is_earned(
  refusal: Refusal,
  program: Program,
  is_recursive: [Bool],
  shifts: [Int],
) -> Bool {
  line = refusal.line
  any index, routine in program.routines {
    match refusal.fault {
      :unmatched_unmask => is_start(program, index)
        and runs_out(program, shifts, index, line)
        and no_recursion_leaves_a_mask(program, is_recursive, shifts)
      :unbalanced_recursion => is_recursive.get(index) == true
        and ((routine.line == line and leaves_a_mask(program, shifts, index))
          or runs_out(program, shifts, index, line))
      :nested_too_deeply => is_too_deep(program, shifts, index, line)
      else => false
    }
  }
}

// If one did, `shifts` would overlook a mask that might match an unmask.
pub spec fn no_recursion_leaves_a_mask(
  program: Program,
  is_recursive: [Bool],
  shifts: [Int],
) -> Bool {
  every index in 0..program.routines.size {
    if is_recursive.get(index) == true { not leaves_a_mask(program, shifts, index) }
  }
}

pub proof fn enters_itself(program: Program, shifts: [Int], start: Int) {
  claim enters(program, shifts, start, start, 0)

  prove is_way_in(Trail { calls: [] }, program, shifts, start, start, 0)
}

pub proof fn enters_callee(
  program: Program,
  shifts: [Int],
  start: Int,
  site: Site,
  callee: Int,
  depth: Int,
) {
  require enters(program, shifts, start, site.routine, depth), is_call(program, site, callee)

  spec deeper = depth + depth_at(program, shifts, site.routine, site.at)
  claim enters(program, shifts, start, callee, deeper)

  prove every trail: Trail {
    if is_way_in(trail, program, shifts, start, site.routine, depth) {
      enters(program, shifts, start, callee, deeper)
    }
  } by {
    prove is_way_in(Trail { calls: trail.calls + [site] }, program, shifts, start, callee, deeper)
  }
}

pub spec fn are_at_most(lower: [Int], upper: [Int]) -> Bool {
  lower.size == upper.size and every routine, shift in lower { shift <= upper[routine] }
}

proof fn is_no_deeper(program: Program, lower: [Int], upper: [Int], routine: Int, count: Int) {
  require are_at_most(lower, upper)
  claim depth_at(program, lower, routine, count) <= depth_at(program, upper, routine, count)
}

proof fn runs_out_too(program: Program, lower: [Int], upper: [Int], start: Int, line: Int) {
  require are_at_most(lower, upper), runs_out(program, upper, start, line)
  claim runs_out(program, lower, start, line)

  prove every site: Site, entered: Entered, trail: Trail {
    if body_of(program, site.routine).get(site.at) == Statement { line, action: :unmask }
        and is_way_in(trail, program, upper, start, site.routine, entered.depth)
        and entered.depth + depth_at(program, upper, site.routine, site.at) <= 0 {
      runs_out(program, lower, start, line)
    }
  } by {
    prove every call in trail.calls {
      depth_at(program, lower, call.routine, call.at)
        <= depth_at(program, upper, call.routine, call.at)
    } by {
      is_no_deeper(program, lower, upper, call.routine, call.at)
    }

    spec depth = trail.calls.sum(call => depth_at(program, lower, call.routine, call.at))
    runs_out_at(program, lower, start, site, Entered { depth }, line)
  }
}

// An unmask that has no mask to match still has none if calls leave fewer masks on.
pub proof fn stays_unmatched(
  refusal: Refusal,
  program: Program,
  is_recursive: [Bool],
  lower: [Int],
  upper: [Int],
) {
  require are_at_most(lower, upper), refusal.fault is :unmatched_unmask
  require is_earned(refusal, program, is_recursive, upper)
  claim is_earned(refusal, program, is_recursive, lower)

  prove every start in 0..program.routines.size {
    if runs_out(program, upper, start, refusal.line) {
      runs_out(program, lower, start, refusal.line)
    }
  } by {
    runs_out_too(program, lower, upper, start, refusal.line)
  }
}
