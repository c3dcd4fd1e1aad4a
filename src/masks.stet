// Follows the mask state through a program, and refuses an unmask that has no mask to match.
//
// Masks nest, so the state is a *depth*: the number of masks that haven't been unmasked yet.
// Interrupts are unmasked at depth 0, where each handler starts. The depth carries across calls and
// returns. What a routine does to it is the same for every caller, so each is worked out only once.
import ./call_graph { CallGraph }
import ./call_paths { Site }
import ./faults { are_shifts, change, depth_at, enters, is_earned, runs_out }
import ./program { Action, Program, Refusal, Statement }

// What running a routine or a statement does to the depth.
pub data Effect {
  needs: Int = 0,  // The least depth at its start that gives each of its unmasks a mask to match.
  shift: Int = 0,  // The depth at its end, less the depth at its start.
}

// Each level of calls can double the depth, so a short program could overflow it.
const max_depth = 1_000_000_000

// Stands for the shift of a routine that leaves more masks on than that. Counting fewer than there
// are would blame an unmask that has one, so no path is followed past a call of such a routine.
const countless = Int.max_value()

// A program in which every unmask has a matching mask.
pub type Followed {
  pub readonly program: Program,
  pub readonly effects: List<Effect>,
  // For each routine, the depth before each statement and at the end, counted from its start.
  pub readonly depths: List<List<Int>>,
}
  claim @effects.size == @program.routines.size and @depths.size == @program.routines.size
  claim every index in 0..@program.routines.size {
    describes(@effects[index], @depths[index], @program.routines[index].body, @effects)
  }
  // Each handler can start unmasked.
  claim every index in 0..@program.routines.size {
    if @program.routines[index].priority is not none { @effects[index].needs == 0 }
  }

// What a statement does to the depth, and the depth that it needs.
pub spec fn shift_of(action: Action, effects: [Effect]) -> Int {
  match action {
    :mask => 1
    :unmask => -1
    :access(_) => 0
    :call(callee) => effects.get(callee)?.shift else 0
  }
}

pub spec fn needs_of(action: Action, effects: [Effect]) -> Int {
  match action {
    :mask | :access(_) => 0
    :unmask => 1
    :call(callee) => effects.get(callee)?.needs else 0
  }
}

// `depths` adds up the body's statements, and none of them needs more than the routine is given.
pub spec fn describes(effect: Effect, depths: [Int], body: [Statement], effects: [Effect]) -> Bool {
  depths.size == body.size + 1
    and depths[0] == 0
    and depths[body.size] == effect.shift
    and effect.needs >= 0
    and every at in 0..body.size {
      depths[at + 1] == depths[at] + shift_of(body[at].action, effects)
        and effect.needs + depths[at] >= needs_of(body[at].action, effects)
    }
}

pub spec fn shifts_of(effects: [Effect]) -> [Int] { effects.map(effect => effect.shift) }

pub fn follow(take program: Program) -> Followed {
  claim if succeeds { result.program == old program }

  // A program is only refused for a fault that it has, so a valid one isn't.
  // - Which functions are recursive comes from the graph library, and is only tested.
  // - It says nothing of a program whose shifts don't fit in an Int, which is far too deep anyway.
  claim every shifts: List<Int> {
    if fails refusal and are_shifts(shifts, old program, CallGraph.of(old program).is_recursive) {
      is_earned(refusal, old program, CallGraph.of(old program).is_recursive, shifts)
    }
  }

  // An accepted program's effects are those same shifts.
  claim if succeeds {
    are_shifts(shifts_of(result.effects), old program, CallGraph.of(old program).is_recursive)
  }

  calls = CallGraph.of(program)
  estimate = estimate_effects(program, calls)
  effects = estimate.effects
  var walks = List<Walk>(), too_deep = copy estimate.too_deep
  for index in 0..program.routines.size {
    invariant walks.size == index and are_walks(walks, program, effects)
    invariant estimate.too_deep is none or too_deep is not none

    walk = walk_body(program, index, effects)
    too_deep = too_deep else past_limit(program, index, walk)
    walks.push(walk)
  }

  // An unmatched unmask is named first. It counts once for each path to it, so it may even be what
  // passes the limit.
  if too_deep is some(refusal) {
    if leaking_recursion(calls, walks) is not none { fail refusal }
    stray = find_unmatched(program, calls, effects, walks) else fail refusal
    prove every shifts: List<Int> {
      if are_shifts(shifts, program, calls.is_recursive) {
        is_earned(stray, program, calls.is_recursive, shifts)
      }
    } by {
      faults.stays_unmatched(stray, program, calls.is_recursive, shifts, shifts_of(effects))
    }

    fail stray
  }

  check_recursion(program, calls, effects, walks)
  var depths = List<List<Int>>()
  for index, walk in take walks {
    if walk.effect != effects[index] { panic("a routine was walked before one of its callees") }
    if walk.effect.needs > 0 and calls.is_start[index] {
      proof faults.enters_itself(program, shifts_of(effects), index)
      fail unmatched(program, effects, index, Entry { start: index, depth: 0 })
    }

    depths.push(walk.depths)
  }

  Followed { program, effects, depths }
}

fn effect_of(action: Action, effects: [Effect]) -> Effect {
  match action {
    :mask => Effect { shift: 1 }
    :unmask => Effect { needs: 1, shift: -1 }
    :access(_) => Effect {}
    :call(callee) => effects[callee]
  }
}

// A walk stops at a call whose shift is `countless`, so `depths` and `needs` only go that far.
data Walk { effect: Effect, depths: List<Int> }

// The effects and the shifts say the same of each call in this body.
spec fn agree(body: [Statement], effects: [Effect], shifts: [Int]) -> Bool {
  every statement in body {
    shift_of(statement.action, effects) == change(statement.action, shifts)
  }
}

spec fn adds_up(walk: Walk, program: Program, shifts: [Int], index: Int) -> Bool {
  walk.effect.shift == faults.depth_at_end(program, shifts, index)
    and every at, depth in walk.depths { depth == depth_at(program, shifts, index, at) }
}

// The walk is right as far as it goes.
spec fn is_walk(walk: Walk, program: Program, shifts: [Int], index: Int) -> Bool {
  (walk.effect.shift == countless
      or walk.effect.shift == faults.depth_at_end(program, shifts, index))
    and every at, depth in walk.depths { depth == depth_at(program, shifts, index, at) }
}

spec fn are_walks(walks: [Walk], program: Program, effects: [Effect]) -> Bool {
  every index, walk in walks { is_walk(walk, program, shifts_of(effects), index) }
}

// None of the walks stopped early.
spec fn are_whole(walks: [Walk], program: Program, effects: [Effect]) -> Bool {
  every index, walk in walks {
    describes(walk.effect, walk.depths, faults.body_of(program, index), effects)
      and adds_up(walk, program, shifts_of(effects), index)
  }
}

spec fn are_counted(effects: [Effect]) -> Bool {
  every effect in effects { effect.shift != countless }
}

// Works out what a routine does, given what its callees do.
fn walk_body(program: Program, index: Size, effects: [Effect]) -> Walk {
  spec body = faults.body_of(program, index)
  claim is_walk(result, program, shifts_of(effects), index)
  claim if are_counted(effects) {
    describes(result.effect, result.depths, body, effects)
      and adds_up(result, program, shifts_of(effects), index)
  }

  claim every shifts: List<Int> {
    if are_counted(effects) and agree(body, effects, shifts) {
      adds_up(result, program, shifts, index)
    }
  }

  claim every shifts: List<Int> {
    if every statement in body {
      change(statement.action, shifts) <= shift_of(statement.action, effects)
    } {
      result.effect.shift == countless
        or faults.depth_at_end(program, shifts, index) <= result.effect.shift
    }
  }

  var depths: List<Int> = [0], depth = 0, needs = 0
  for done, statement in program.routines[index].body {
    invariant depths.size == done + 1 and depths[done] == depth

    effect = effect_of(statement.action, effects)
    needs = max(needs, effect.needs - depth)
    if effect.shift == countless { return Walk { effect: Effect { ..effect, needs }, depths } }
    depth += effect.shift
    depths.push(depth)
  }

  Walk { effect: Effect { needs, shift: depth }, depths }
}

// The refusal for a walk that goes past the limit, if it does.
fn past_limit(program: Program, index: Size, walk: Walk) -> Refusal? {
  proved require walk.depths.size == faults.body_of(program, index).size + 1
  claim if result is none {
    every at in 1..walk.depths.size { -max_depth <= walk.depths[at] <= max_depth }
  }

  claim every shifts: List<Int> {
    if result is some(refusal) and adds_up(walk, program, shifts, index) {
      refusal.fault is :nested_too_deeply
        and faults.is_too_deep(program, shifts, index, refusal.line)
    }
  }

  at = try walk.depths[1..].find_where(depth => depth.abs() > max_depth)
  Refusal {
    fault: :nested_too_deeply,
    line: program.routines[index].body[at].line,
    detail: "masks or unmasks nest more than {max_depth.with_commas()} deep",
  }
}

// The effects are exact unless a routine is too deep. Then no routine is taken to leave fewer masks
// on than it does, so a path that runs out of masks by these effects really does.
data Estimate { effects: List<Effect>, too_deep: Refusal? }

// Works out every routine's effect, callees first. Nothing says how deep a recursion goes, so a
// recursive function is taken to have no effect, and is refused later if its body has one.
fn estimate_effects(program: Program, calls: CallGraph) -> Estimate {
  proved require calls.is_recursive.size == program.routines.size
  claim result.effects.size == program.routines.size
  claim result.too_deep is not none or are_counted(result.effects)
  claim every index, effect in result.effects { not calls.is_recursive[index] or effect.shift == 0 }

  claim every shifts: List<Int> {
    if are_shifts(shifts, program, calls.is_recursive) {
      match result.too_deep {
        none => shifts_of(result.effects) == shifts
        some(refusal) => is_earned(refusal, program, calls.is_recursive, shifts)
          and faults.are_at_most(shifts, shifts_of(result.effects))
      }
    }
  }

  var effects = List.filled(program.routines.size, Effect {}), is_known = copy calls.is_recursive
  var too_deep: Refusal? = none
  for index in calls.components.order {
    // So a walk can only stop early in a program that's refused anyway.
    invariant too_deep is not none or are_counted(effects)
    invariant every shifts: List<Int> {
      if are_shifts(shifts, program, calls.is_recursive) {
        match too_deep {
          none => every other, effect in effects {
            not is_known[other] or effect.shift == shifts[other]
          }
          some(refusal) => is_earned(refusal, program, calls.is_recursive, shifts)
            and every other, effect in effects {
              not is_known[other] or effect.shift >= shifts[other]
            }
        }
      }
    }

    if is_known[index] { continue }
    if program.routines[index].body.any(it => it.action is :call(callee) and not is_known[callee]) {
      panic("a routine came before one of its callees")
    }

    walk = walk_body(program, index, effects)
    too_deep = too_deep else past_limit(program, index, walk)
    Effect { needs, shift } = walk.effect
    effects[index] = Effect {
      needs,
      shift: if shift > max_depth { countless } else { max(shift, -max_depth) },
    }

    is_known[index] = true
  }

  if is_known.has(false) { panic("a routine was left out of the order") }
  Estimate { effects, too_deep }
}

// The first recursive function that leaves a mask on.
fn leaking_recursion(calls: CallGraph, walks: [Walk]) -> Size? {
  claim match result {
    some(index) =>
      index < walks.size and calls.is_recursive.get(index) == true and walks[index].effect.shift > 0
    none => every index, walk in walks {
      if calls.is_recursive.get(index) == true { walk.effect.shift <= 0 }
    }
  }

  for index, walk in walks {
    if calls.is_recursive[index] and walk.effect.shift > 0 { return index }
  }

  none
}

fn check_recursion(program: Program, calls: CallGraph, effects: [Effect], walks: [Walk]) {
  proved require calls.fits(program)
    and walks.size == program.routines.size
    and are_whole(walks, program, effects)
  claim if succeeds {
    faults.no_recursion_leaves_a_mask(program, calls.is_recursive, shifts_of(effects))
  }

  claim if fails refusal {
    is_earned(refusal, program, calls.is_recursive, shifts_of(effects))
  }

  // This comes first, since a mask that a recursion leaves on may be what matches an unmask.
  if leaking_recursion(calls, walks) is some(index) {
    routine = program.routines[index]
    detail = "`{routine.name}` is recursive, so it has to unmask all that it masks"
    fail Refusal { fault: :unbalanced_recursion, line: routine.line, detail }
  }

  for index, routine in program.routines {
    if calls.is_recursive[index] and walks[index].effect.needs > 0 {
      proof faults.enters_itself(program, shifts_of(effects), index)
      fail find_unmatched(program, calls, effects, walks) else Refusal {
        fault: :unbalanced_recursion,
        line: unmatched_line(program, effects, index, Entry { start: index, depth: 0 }),
        detail: "`{routine.name}` is recursive, so it can't unmask what its caller masked",
      }
    }
  }
}

// A routine is entered at this depth, on a path from `start`.
data Entry { start: Size, depth: Int }

spec fn are_entries(entries: [Entry?], program: Program, shifts: [Int]) -> Bool {
  every routine, slot in entries {
    if slot is some(entry) {
      entry.start < program.routines.size
        and faults.is_start(program, entry.start)
        and enters(program, shifts, entry.start, routine, entry.depth)
    }
  }
}

// Looks for a path that runs out of masks, in a program that's too deep, or where a recursive
// function unmasks what its caller masked. Those are refused either way, so it's safe to give up.
fn find_unmatched(
  program: Program,
  calls: CallGraph,
  effects: [Effect],
  walks: [Walk],
) -> Refusal? {
  proved require calls.fits(program)
    and walks.size == program.routines.size
    and are_walks(walks, program, effects)
  claim if result is some(refusal) {
    refusal.fault is :unmatched_unmask and any start in 0..program.routines.size {
      faults.is_start(program, start) and runs_out(program, shifts_of(effects), start, refusal.line)
    }
  }

  spec shifts = shifts_of(effects)
  var shallowest: List<Entry?> = List.filled(program.routines.size, none)
  for start, is_start in calls.is_start {
    proof faults.enters_itself(program, shifts, start)
    if is_start { shallowest[start] = Entry { start, depth: 0 } }
  }

  var last_round = List.filled(program.routines.size, 0)
  for component in reverse 0..calls.components.count {
    index = find_short_of_masks(
      program,
      calls,
      effects,
      walks,
      component,
      edit shallowest,
      edit last_round,
    ) else continue
    entry = shallowest[index] else panic("a routine that's short of masks was entered")
    return unmatched(program, effects, index, entry)
  }

  none
}

// A recursion that loses one mask each time round may take a billion rounds to run out.
const max_rounds = 32

data Turn { routine: Size, depth: Int }

fn Turn.is_before(self, other: Turn) -> Bool { (@depth, @routine) < (other.depth, other.routine) }

// Follows the calls that one component's routines make, until one of them is entered with fewer
// masks than it needs. The shallowest goes first, so another round is only needed after a call
// that's made with the caller's mask lifted.
fn find_short_of_masks(
  program: Program,
  calls: CallGraph,
  effects: [Effect],
  walks: [Walk],
  component: Size,
  edit shallowest: List<Entry?>,
  edit last_round: List<Int>,  // The last one in which each routine had a turn.
) -> Size? {
  spec shifts = shifts_of(effects)
  proved require walks.size == program.routines.size and are_walks(walks, program, effects)
  proved require shallowest.size == program.routines.size
    and are_entries(shallowest, program, shifts)
  claim shallowest.size == program.routines.size and are_entries(shallowest, program, shifts)

  var next_round = calls.components.members(component)
    .filter_map(routine => Turn { routine, depth: (try shallowest[routine]).depth })
  for round in 1..=max_rounds {
    if next_round.is_empty() { break }
    var turns = Heap.of(replace(edit next_round, []), Turn.is_before)
    while turns.pop(Turn.is_before) is some(turn) {
      index = turn.routine
      if last_round[index] == round { continue }
      last_round[index] = round
      entry = shallowest[index] else panic("a routine is entered before its turn")
      if entry.depth < walks[index].effect.needs { return index }

      for at, statement in program.routines[index].body {
        depth_before = walks[index].depths.get(at) else break
        :call(callee) = statement.action else continue
        proof faults.enters_callee(
          program,
          shifts,
          entry.start,
          Site { routine: index, at },
          callee,
          entry.depth,
        )
        depth = entry.depth + depth_before
        if shallowest[callee] is some(known) and known.depth <= depth { continue }
        shallowest[callee] = Entry { start: entry.start, depth }
        if calls.components.labels[callee] != component { continue }
        next = Turn { routine: callee, depth }
        if last_round[callee] == round {
          next_round.push(next)
        } else {
          turns.push(next, Turn.is_before)
        }
      }
    }
  }

  none
}

// The refusal for a routine that's entered with fewer masks than it needs.
fn unmatched(program: Program, effects: [Effect], routine: Size, entry: Entry) -> Refusal {
  proved require enters(program, shifts_of(effects), entry.start, routine, entry.depth)
  claim result.fault is :unmatched_unmask
  claim runs_out(program, shifts_of(effects), entry.start, result.line)

  start = program.routines[entry.start].name
  Refusal {
    fault: :unmatched_unmask,
    line: unmatched_line(program, effects, routine, entry),
    detail: "this unmask has no matching mask before it, on a path from `{start}`",
  }
}

// The line of the first unmask that has no mask to match, once `first` has been entered.
fn unmatched_line(program: Program, effects: [Effect], first: Size, entry: Entry) -> Int {
  proved require enters(program, shifts_of(effects), entry.start, first, entry.depth)
  claim runs_out(program, shifts_of(effects), entry.start, result)

  spec shifts = shifts_of(effects)
  var routine = first, at: Size = 0, depth = entry.depth
  loop {
    statement = program.routines[routine].body.get(at) else panic("every unmask has a match")
    spec entered = depth - depth_at(program, shifts, routine, at)
    match statement.action {
      :unmask if depth <= 0 => return statement.line
      :call(callee) if depth < effects[callee].needs => {
        proof faults.enters_callee(
          program,
          shifts,
          entry.start,
          Site { routine, at },
          callee,
          entered,
        )
        routine = callee
        at = 0
      }
      else => {
        depth += effect_of(statement.action, effects).shift
        at += 1
      }
    }
  }
}
