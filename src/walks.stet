// Adds up what the statements of one body do to the mask depth.
import ./faults { body_of, change, depth_at }
import ./program { Action, Program, Statement }

// What running a routine or a statement does to the depth.
pub data Effect {
  needs: Int = 0,  // The least depth at its start that gives each of its unmasks a mask to match.
  shift: Int = 0,  // The depth at its end, less the depth at its start.
}

// What some statements do, and the depth before each and at their end, counted from their start.
pub data Walk { effect: Effect = Effect {}, depths: List<Int> = [] }

// What a call of each routine is taken to do, and the walk of each one's body.
pub data Walked { effects: List<Effect>, walks: List<Walk> }

// What a statement does to the depth, and the depth that it needs.
pub spec fn shift_of(action: Action, effects: [Effect]) -> Int {
  match action {
    :mask => 1
    :unmask => -1
    :access(_) => 0
    :call(callee) => effects.get(callee)?.shift else 0
  }
}

pub spec fn needs_of(action: Action, effects: [Effect]) -> Int {
  match action {
    :mask | :access(_) => 0
    :unmask => 1
    :call(callee) => effects.get(callee)?.needs else 0
  }
}

// `depths` adds up the body's statements, and none of them needs more than the routine is given.
pub spec fn describes(effect: Effect, depths: [Int], body: [Statement], effects: [Effect]) -> Bool {
  depths.size == body.size + 1
    and depths[0] == 0
    and depths[body.size] == effect.shift
    and effect.needs >= 0
    and every at in 0..body.size {
      depths[at + 1] == depths[at] + shift_of(body[at].action, effects)
        and effect.needs + depths[at] >= needs_of(body[at].action, effects)
    }
}

pub spec fn shifts_of(effects: [Effect]) -> [Int] { effects.map(effect => effect.shift) }

// The walk describes the routine's body from its start, as far as it has depths.
pub spec fn is_walk(walk: Walk, program: Program, effects: [Effect], routine: Int) -> Bool {
  body = body_of(program, routine)
  1 <= walk.depths.size <= body.size + 1
    and describes(walk.effect, walk.depths, body[..walk.depths.size - 1], effects)
}

pub spec fn Walked.fits(self, program: Program) -> Bool {
  @effects.size == program.routines.size
    and @walks.size == program.routines.size
    and every routine, walk in @walks { is_walk(walk, program, @effects, routine) }
}

// For its first `count` statements, a walk has the depths that src/faults.stet defines, if it's
// right about the shifts of its calls. If it may overestimate those, it never underestimates a
// depth.
pub proof fn adds_up(
  walk: Walk,
  program: Program,
  effects: [Effect],
  routine: Int,
  shifts: [Int],
  count: Int,
) {
  require is_walk(walk, program, effects, routine), 0 <= count < walk.depths.size

  spec body = body_of(program, routine)
  claim if every it in body { change(it.action, shifts) == shift_of(it.action, effects) } {
    every at in 0..=count { depth_at(program, shifts, routine, at) == walk.depths[at] }
  }

  claim if every it in body { change(it.action, shifts) <= shift_of(it.action, effects) } {
    depth_at(program, shifts, routine, count) <= walk.depths[count]
  }

  if count > 0 { adds_up(walk, program, effects, routine, shifts, count - 1) }
}

pub fn effect_of(action: Action, effects: [Effect]) -> Effect {
  match action {
    :mask => Effect { shift: 1 }
    :unmask => Effect { needs: 1, shift: -1 }
    :access(_) => Effect {}
    :call(callee) => effects[callee]
  }
}

// Works out what these statements do, given what their callees do.
pub fn Walk.of(statements: [Statement], effects: [Effect]) -> Walk {
  claim describes(result.effect, result.depths, statements, effects)

  var depths: List<Int> = [0], depth = 0, needs = 0
  for statement in statements {
    effect = effect_of(statement.action, effects)
    needs = max(needs, effect.needs - depth)
    depth += effect.shift
    depths.push(depth)
  }

  Walk { effect: Effect { needs, shift: depth }, depths }
}
