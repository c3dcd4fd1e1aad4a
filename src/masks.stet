// Follows the mask state through a program, and refuses an unmask that has no mask to match.
//
// Masks nest, so the state is a *depth*: the number of masks that haven't been unmasked yet.
// Interrupts are unmasked at depth 0, where each handler starts. The depth carries across calls and
// returns. What a routine does to it is the same for every caller, so each is worked out only once.
import ./call_graph { CallGraph }
import ./program { Action, Program, Refusal, Routine, Statement }

// What running a routine or a statement does to the depth.
pub data Effect {
  needs: Int = 0,  // The least depth at its start that gives each of its unmasks a mask to match.
  shift: Int = 0,  // The depth at its end, less the depth at its start.
}

// Each level of calls can double the depth, so a short program could overflow it.
const max_depth = 1_000_000_000

// A program in which every unmask has a matching mask.
pub type Followed {
  pub readonly program: Program,
  pub readonly effects: List<Effect>,
  // For each routine, the depth before each statement and at the end, counted from its start.
  pub readonly depths: List<List<Int>>,
}
  claim @effects.size == @program.routines.size and @depths.size == @program.routines.size
  claim every index in 0..@program.routines.size {
    describes(@effects[index], @depths[index], @program.routines[index].body, @effects)
  }
  // Each handler can start unmasked.
  claim every index in 0..@program.routines.size {
    if @program.routines[index].priority is not none { @effects[index].needs == 0 }
  }

// What a statement does to the depth, and the depth that it needs.
pub spec fn shift_of(action: Action, effects: [Effect]) -> Int {
  match action {
    :mask => 1
    :unmask => -1
    :call(callee) => effects.get(callee)?.shift else 0
  }
}

pub spec fn needs_of(action: Action, effects: [Effect]) -> Int {
  match action {
    :mask => 0
    :unmask => 1
    :call(callee) => effects.get(callee)?.needs else 0
  }
}

// `depths` adds up the body's statements, and none of them needs more than the routine is given.
pub spec fn describes(effect: Effect, depths: [Int], body: [Statement], effects: [Effect]) -> Bool {
  depths.size == body.size + 1
    and depths[0] == 0
    and depths[body.size] == effect.shift
    and effect.needs >= 0
    and every at in 0..body.size {
      depths[at + 1] == depths[at] + shift_of(body[at].action, effects)
        and effect.needs + depths[at] >= needs_of(body[at].action, effects)
    }
}

pub fn follow(take program: Program) -> Followed {
  claim if succeeds { result.program == old program }

  calls = CallGraph.of(program)
  effects = effects_of(program, calls)
  walks = program.routines.map(routine => walk_body(routine, effects))
  check_recursion(program, calls, effects, walks)

  var depths = List<List<Int>>()
  for index, walk in take walks {
    if walk.effect != effects[index] { panic("a routine was walked before one of its callees") }
    if walk.effect.needs > 0 and is_start(program, calls, index) {
      fail unmatched(program, effects, index, Entry { start: index, depth: 0 })
    }

    depths.push(walk.depths)
  }

  Followed { program, effects, depths }
}

// No mask comes before a handler, or before a function that nothing calls.
fn is_start(program: Program, calls: CallGraph, index: Size) -> Bool {
  program.routines[index].priority is not none or not calls.is_called[index]
}

fn effect_of(action: Action, effects: [Effect]) -> Effect {
  match action {
    :mask => Effect { shift: 1 }
    :unmask => Effect { needs: 1, shift: -1 }
    :call(callee) => effects[callee]
  }
}

data Walk { effect: Effect, depths: List<Int> }

// Works out what a routine does, given what its callees do.
fn walk_body(routine: Routine, effects: [Effect]) -> Walk {
  claim if succeeds {
    describes(result.effect, result.depths, routine.body, effects)
  }

  var depths: List<Int> = [0], depth = 0, needs = 0
  for statement in routine.body {
    effect = effect_of(statement.action, effects)
    needs = max(needs, effect.needs - depth)
    depth += effect.shift
    if depth.abs() > max_depth {
      detail = "masks or unmasks nest more than {max_depth.with_commas()} deep"
      fail Refusal { fault: :nested_too_deeply, line: statement.line, detail }
    }

    depths.push(depth)
  }

  Walk { effect: Effect { needs, shift: depth }, depths }
}

// Works out every routine's effect, callees first. Nothing says how deep a recursion goes, so a
// recursive function is taken to have no effect, and is refused later if its body has one.
fn effects_of(program: Program, calls: CallGraph) -> List<Effect> {
  claim if succeeds { result.size == program.routines.size }

  var effects = List.filled(program.routines.size, Effect {})
  for index in calls.order {
    if calls.is_recursive[index] { continue }
    effects[index] = walk_body(program.routines[index], effects).effect
  }

  effects
}

fn check_recursion(program: Program, calls: CallGraph, effects: [Effect], walks: [Walk]) {
  // These come first, since a mask that a recursion leaves on may be what matches an unmask.
  for index, routine in program.routines {
    if calls.is_recursive[index] and walks[index].effect.shift > 0 {
      detail = "`{routine.name}` is recursive, so it has to unmask all that it masks"
      fail Refusal { fault: :unbalanced_recursion, line: routine.line, detail }
    }
  }

  for index, routine in program.routines {
    if calls.is_recursive[index] and walks[index].effect.needs > 0 {
      fail find_unmatched(program, calls, effects, walks) else Refusal {
        fault: :unbalanced_recursion,
        line: unmatched_line(program, effects, index, 0),
        detail: "`{routine.name}` is recursive, so it can't unmask what its caller masked",
      }
    }
  }
}

// A routine is entered at this depth, on a path from `start`.
data Entry { start: Size, depth: Int }

// A recursion that loses one mask each time round may take a billion rounds to run out.
const max_rounds = 32

// Looks for a path that runs out of masks, in a program where a recursive function unmasks what its
// caller masked. That's refused either way, so it's safe to give up.
fn find_unmatched(
  program: Program,
  calls: CallGraph,
  effects: [Effect],
  walks: [Walk],
) -> Refusal? {
  var shallowest: List<Entry?> = List.filled(program.routines.size, none)
  for start in 0..program.routines.size {
    if is_start(program, calls, start) { shallowest[start] = Entry { start, depth: 0 } }
  }

  for _ in 0..max_rounds {
    for index in reverse calls.order {
      entry = shallowest[index] else continue
      if entry.depth < walks[index].effect.needs {
        return unmatched(program, effects, index, entry)
      }

      for at, statement in program.routines[index].body {
        :call(callee) = statement.action else continue
        depth = entry.depth + walks[index].depths[at]
        if shallowest[callee] is some(known) and known.depth <= depth { continue }
        shallowest[callee] = Entry { start: entry.start, depth }
      }
    }
  }

  none
}

// The refusal for a routine that's entered with fewer masks than it needs.
fn unmatched(program: Program, effects: [Effect], routine: Size, entry: Entry) -> Refusal {
  start = program.routines[entry.start].name
  Refusal {
    fault: :unmatched_unmask,
    line: unmatched_line(program, effects, routine, entry.depth),
    detail: "this unmask has no matching mask before it, on a path from `{start}`",
  }
}

// The line of the first unmask that has no mask to match, when `first` is run from `first_depth`.
fn unmatched_line(program: Program, effects: [Effect], first: Size, first_depth: Int) -> Int {
  var routine = first, at = 0, depth = first_depth
  loop {
    statement = program.routines[routine].body.get(at) else panic("every unmask has a match")
    effect = effect_of(statement.action, effects)
    if depth >= effect.needs {
      depth += effect.shift
      at += 1
    } else if statement.action is :call(callee) {
      routine = callee
      at = 0
    } else {
      return statement.line
    }
  }
}
