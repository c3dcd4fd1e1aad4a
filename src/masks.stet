// Follows the mask state through a program, and refuses an unmask that has no mask to match.
//
// Masks nest, so the state is a *depth*: the number of masks that haven't been unmasked yet.
// Interrupts are unmasked at depth 0, where each handler starts. The depth carries across calls and
// returns. What a routine does to it is the same for every caller, so each is worked out only once.
import graph { Graph }
import ./program { Action, Program, Refusal, Routine, Statement }

// What running a routine or a statement does to the depth.
pub data Effect {
  needs: Int = 0,  // The least depth at its start that gives each of its unmasks a mask to match.
  shift: Int = 0,  // The depth at its end, less the depth at its start.
}

// Each level of calls can double the depth, so a short program could overflow it.
const max_depth = 1_000_000_000

// A program in which every unmask has a matching mask.
pub type Followed {
  pub readonly program: Program,
  pub readonly effects: List<Effect>,
  // For each routine, the depth before each statement and at the end, counted from its start.
  pub readonly depths: List<List<Int>>,
}
  claim @effects.size == @program.routines.size and @depths.size == @program.routines.size
  claim every index in 0..@program.routines.size {
    describes(@effects[index], @depths[index], @program.routines[index].body, @effects)
  }
  // Each handler can start unmasked.
  claim every index in 0..@program.routines.size {
    if @program.routines[index].priority is not none { @effects[index].needs == 0 }
  }

// What a statement does to the depth, and the depth that it needs.
pub spec fn shift_of(action: Action, effects: [Effect]) -> Int {
  match action {
    :mask => 1
    :unmask => -1
    :call(callee) => effects.get(callee)?.shift else 0
  }
}

pub spec fn needs_of(action: Action, effects: [Effect]) -> Int {
  match action {
    :mask => 0
    :unmask => 1
    :call(callee) => effects.get(callee)?.needs else 0
  }
}

// `depths` adds up the body's statements, and none of them needs more than the routine is given.
pub spec fn describes(effect: Effect, depths: [Int], body: [Statement], effects: [Effect]) -> Bool {
  depths.size == body.size + 1
    and depths[0] == 0
    and depths[body.size] == effect.shift
    and effect.needs >= 0
    and every at in 0..body.size {
      depths[at + 1] == depths[at] + shift_of(body[at].action, effects)
        and effect.needs + depths[at] >= needs_of(body[at].action, effects)
    }
}

pub fn follow(take program: Program) -> Followed {
  claim if succeeds { result.program == old program }

  effects = effects_of(program)
  is_called = called_routines(program)
  var depths = List<List<Int>>()
  for index, routine in program.routines {
    walk = walk_body(routine, effects)
    if walk.effect != effects[index] { panic("a routine was walked before one of its callees") }

    // No mask comes before a handler, or before a function that nothing calls.
    if walk.effect.needs > 0 and (routine.priority is not none or not is_called[index]) {
      fail Refusal {
        fault: :unmatched_unmask,
        line: unmatched_line(program, effects, index),
        detail: "this unmask has no matching mask before it, on a path from `{routine.name}`",
      }
    }

    depths.push(walk.depths)
  }

  Followed { program, effects, depths }
}

fn effect_of(action: Action, effects: [Effect]) -> Effect {
  match action {
    :mask => Effect { shift: 1 }
    :unmask => Effect { needs: 1, shift: -1 }
    :call(callee) => effects[callee]
  }
}

data Walk { effect: Effect, depths: List<Int> }

// Works out what a routine does, given what its callees do.
fn walk_body(routine: Routine, effects: [Effect]) -> Walk {
  claim if succeeds {
    describes(result.effect, result.depths, routine.body, effects)
  }

  var depths: List<Int> = [0], depth = 0, needs = 0
  for statement in routine.body {
    effect = effect_of(statement.action, effects)
    needs = max(needs, effect.needs - depth)
    depth += effect.shift
    if depth.abs() > max_depth {
      detail = "masks or unmasks nest more than {max_depth.with_commas()} deep"
      fail Refusal { fault: :nested_too_deeply, line: statement.line, detail }
    }

    depths.push(depth)
  }

  Walk { effect: Effect { needs, shift: depth }, depths }
}

// Works out every routine's effect, callees first. Nothing says how deep a recursion goes, so a
// recursive function is taken to have no effect, and is refused if its body has one.
fn effects_of(program: Program) -> List<Effect> {
  claim if succeeds { result.size == program.routines.size }

  calls = call_graph(program)
  components = calls.strongly_connected_components()
  var effects = List.filled(program.routines.size, Effect {})
  for index in components.order {
    routine = program.routines[index]
    effect = walk_body(routine, effects).effect
    if not calls.is_on_cycle(components, index) {
      effects[index] = effect
    } else if effect.needs > 0 {
      fail Refusal {
        fault: :unmatched_unmask,
        line: unmatched_line(program, effects, index),
        detail: "this unmask has no matching mask in `{routine.name}`, which is recursive",
      }
    } else if effect.shift != 0 {
      detail = "`{routine.name}` is recursive, so it has to unmask all that it masks"
      fail Refusal { fault: :unbalanced_recursion, line: routine.line, detail }
    }
  }

  effects
}

fn call_graph(program: Program) -> Graph {
  Graph.of(program.routines, (edges, routine) => {
    for statement in routine.body {
      if statement.action is :call(callee) { edges.add(callee) }
    }
  })
}

fn called_routines(program: Program) -> List<Bool> {
  var is_called = List.filled(program.routines.size, false)
  for callee in call_graph(program).targets { is_called[callee] = true }
  is_called
}

// The line of the first unmask that has no mask to match, when `start` is run from depth 0.
fn unmatched_line(program: Program, effects: [Effect], start: Size) -> Int {
  var routine = start, at = 0, depth = 0
  loop {
    statement = program.routines[routine].body.get(at) else panic("every unmask has a match")
    effect = effect_of(statement.action, effects)
    if depth >= effect.needs {
      depth += effect.shift
      at += 1
    } else if statement.action is :call(callee) {
      routine = callee
      at = 0
    } else {
      return statement.line
    }
  }
}
