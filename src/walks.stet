// Adds up what the statements of one body do to the mask depth.
import ./faults { body_of, change, depth_at }
import ./program { Action, Program, Statement }

// What running a routine or a statement does to the depth.
pub data Effect {
  needs: Int = 0,  // The least depth at its start that gives each of its unmasks a mask to match.
  shift: Int = 0,  // The depth at its end, less the depth at its start.
}

// What a body does, and the depth before each statement and at the end, counted from its start.
pub data Walk { effect: Effect = Effect {}, depths: List<Int> = [] }

// What a statement does to the depth, and the depth that it needs.
pub spec fn shift_of(action: Action, effects: [Effect]) -> Int {
  match action {
    :mask => 1
    :unmask => -1
    :access(_) => 0
    :call(callee) => effects.get(callee)?.shift else 0
  }
}

pub spec fn needs_of(action: Action, effects: [Effect]) -> Int {
  match action {
    :mask | :access(_) => 0
    :unmask => 1
    :call(callee) => effects.get(callee)?.needs else 0
  }
}

// `depths` adds up the body's statements, and none of them needs more than the routine is given.
pub spec fn describes(effect: Effect, depths: [Int], body: [Statement], effects: [Effect]) -> Bool {
  depths.size == body.size + 1
    and depths[0] == 0
    and depths[body.size] == effect.shift
    and effect.needs >= 0
    and every at in 0..body.size {
      depths[at + 1] == depths[at] + shift_of(body[at].action, effects)
        and effect.needs + depths[at] >= needs_of(body[at].action, effects)
    }
}

pub spec fn shifts_of(effects: [Effect]) -> [Int] { effects.map(effect => effect.shift) }

// The first `count` depths after the start are those that src/faults.stet defines, for any shifts
// that agree with the effects of the body's calls.
pub proof fn adds_up(
  walk: Walk,
  program: Program,
  effects: [Effect],
  routine: Int,
  shifts: [Int],
  count: Int,
) {
  spec body = body_of(program, routine)

  require describes(walk.effect, walk.depths, body, effects), 0 <= count <= body.size
  require every it in body { change(it.action, shifts) == shift_of(it.action, effects) }

  claim every at in 0..=count { depth_at(program, shifts, routine, at) == walk.depths[at] }

  if count > 0 { adds_up(walk, program, effects, routine, shifts, count - 1) }
}

pub fn effect_of(action: Action, effects: [Effect]) -> Effect {
  match action {
    :mask => Effect { shift: 1 }
    :unmask => Effect { needs: 1, shift: -1 }
    :access(_) => Effect {}
    :call(callee) => effects[callee]
  }
}

// Works out what a body does, given what its callees do.
pub fn Walk.of(body: [Statement], effects: [Effect]) -> Walk {
  claim describes(result.effect, result.depths, body, effects)

  var depths = List<Int>(), depth = 0, needs = 0
  depths.reserve(body.size + 1)
  depths.push(0)
  for statement in body {
    effect = effect_of(statement.action, effects)
    needs = max(needs, effect.needs - depth)
    depth += effect.shift
    depths.push(depth)
  }

  Walk { effect: Effect { needs, shift: depth }, depths }
}
