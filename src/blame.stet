// Finds the unmask to blame in a program that's refused. Nothing here runs for a valid program.
import ./call_graph { CallGraph }
import ./call_paths { Site }
import ./faults { depth_at, enters, is_earned, runs_out }
import ./program { Program, Refusal }
import ./walks { Effect, effect_of, shifts_of }

// Stands for the shift of a routine that may leave too many masks on to count. Counting fewer than
// there are would blame an unmask that has one, so no path is followed past a call of it.
pub const countless = Int.max_value()

// The refusal for a routine that needs a mask, when it's started with none.
pub fn unmatched_from(program: Program, effects: [Effect], start: Size) -> Refusal {
  claim result.fault is :unmatched_unmask
  claim runs_out(program, shifts_of(effects), start, result.line)

  proof faults.enters_itself(program, shifts_of(effects), start)
  unmatched(program, effects, start, Entry { start, depth: 0 })
}

// A routine is entered at this depth, on a path from `start`.
data Entry { start: Size, depth: Int }

spec fn are_entries(entries: [Entry?], program: Program, shifts: [Int]) -> Bool {
  every routine, slot in entries {
    if slot is some(entry) {
      entry.start < program.routines.size
        and faults.is_start(program, entry.start)
        and enters(program, shifts, entry.start, routine, entry.depth)
    }
  }
}

// Looks for a path that runs out of masks, in a program that's too deep, or where a recursive
// function unmasks what its caller masked. Those are refused either way, so it's safe to give up.
// `needs` has what each routine's body needs, which a recursive function's effect leaves out.
pub fn find_unmatched(
  program: Program,
  calls: CallGraph,
  effects: [Effect],
  needs: [Int],
) -> Refusal? {
  spec shifts = shifts_of(effects)
  proved require calls.fits(program)
  proved require faults.no_recursion_leaves_a_mask(program, calls.is_recursive, shifts)
  claim if result is some(refusal) {
    refusal.fault is :unmatched_unmask and is_earned(refusal, program, calls.is_recursive, shifts)
  }

  var shallowest: List<Entry?> = List.filled(program.routines.size, none)
  for start, is_start in calls.is_start {
    proof faults.enters_itself(program, shifts, start)
    if is_start { shallowest[start] = Entry { start, depth: 0 } }
  }

  var last_round = List.filled(program.routines.size, 0)
  for component in reverse 0..calls.components.count {
    index = find_short_of_masks(
      program,
      calls,
      effects,
      needs,
      component,
      edit shallowest,
      edit last_round,
    ) else continue
    entry = shallowest[index] else panic("a routine that's short of masks was entered")
    return unmatched(program, effects, index, entry)
  }

  none
}

// A recursion that loses one mask each time round may take a billion rounds to run out.
const max_rounds = 32

data Turn { routine: Size, depth: Int }

fn Turn.is_before(self, other: Turn) -> Bool { (@depth, @routine) < (other.depth, other.routine) }

// Follows the calls that one component's routines make, until one of them is entered with fewer
// masks than it needs. The shallowest goes first, so another round is only needed after a call
// that's made with the caller's mask lifted.
fn find_short_of_masks(
  program: Program,
  calls: CallGraph,
  effects: [Effect],
  needs: [Int],
  component: Size,
  edit shallowest: List<Entry?>,
  edit last_round: List<Int>,  // The last one in which each routine had a turn.
) -> Size? {
  spec shifts = shifts_of(effects)
  proved require shallowest.size == program.routines.size
    and are_entries(shallowest, program, shifts)
  claim shallowest.size == program.routines.size and are_entries(shallowest, program, shifts)

  var next_round = calls.components.members(component)
    .filter_map(routine => Turn { routine, depth: (try shallowest[routine]).depth })
  for round in 1..=max_rounds {
    if next_round.is_empty() { break }
    var turns = Heap.of(replace(edit next_round, []), Turn.is_before)
    while turns.pop(Turn.is_before) is some(turn) {
      index = turn.routine
      if last_round[index] == round { continue }
      last_round[index] = round
      entry = shallowest[index] else panic("a routine is entered before its turn")
      if entry.depth < needs[index] { return index }

      var depth = entry.depth
      for at, statement in program.routines[index].body {
        invariant depth == entry.depth + depth_at(program, shifts, index, at)

        :call(callee) = statement.action else {
          depth += effect_of(statement.action, effects).shift
          continue
        }

        spec site = Site { routine: index, at }
        proof faults.enters_callee(program, shifts, entry.start, site, callee, entry.depth)
        if shallowest[callee] is not some(known) or depth < known.depth {
          shallowest[callee] = Entry { start: entry.start, depth }
          if calls.components.labels[callee] == component {
            next = Turn { routine: callee, depth }
            if last_round[callee] == round {
              next_round.push(next)
            } else {
              turns.push(next, Turn.is_before)
            }
          }
        }

        shift = effects[callee].shift
        if shift == countless { break }
        depth += shift
      }
    }
  }

  none
}

// The refusal for a routine that's entered with fewer masks than it needs.
fn unmatched(program: Program, effects: [Effect], routine: Size, entry: Entry) -> Refusal {
  proved require enters(program, shifts_of(effects), entry.start, routine, entry.depth)
  claim result.fault is :unmatched_unmask
  claim runs_out(program, shifts_of(effects), entry.start, result.line)

  start = program.routines[entry.start].name
  Refusal {
    fault: :unmatched_unmask,
    line: unmatched_line(program, effects, routine, entry),
    detail: "this unmask has no matching mask before it, on a path from `{start}`",
  }
}

// The line of the first unmask that has no mask to match, once `first` has been entered.
fn unmatched_line(program: Program, effects: [Effect], first: Size, entry: Entry) -> Int {
  proved require enters(program, shifts_of(effects), entry.start, first, entry.depth)
  claim runs_out(program, shifts_of(effects), entry.start, result)

  spec shifts = shifts_of(effects)
  var routine = first, at: Size = 0, depth = entry.depth
  loop {
    statement = program.routines[routine].body.get(at) else panic("every unmask has a match")
    spec entered = depth - depth_at(program, shifts, routine, at)
    match statement.action {
      :unmask if depth <= 0 => return statement.line
      :call(callee) if depth < effects[callee].needs => {
        proof faults.enters_callee(
          program,
          shifts,
          entry.start,
          Site { routine, at },
          callee,
          entered,
        )
        routine = callee
        at = 0
      }
      else => {
        depth += effect_of(statement.action, effects).shift
        at += 1
      }
    }
  }
}
