// Checks refusals against a model that tries each function at each depth that it's entered at. That
// copes with recursion, and with more paths than could be run.
import random
import ../analysis
import ../program { Fault }
import ./sketches { indexes_of, line_of, Op, shuffled, Sketch, source_of, starts_of }

// A valid program with far more paths than could be run, and then one unmask is put in anywhere.
fn large_program_with_a_stray_unmask(edit rng: random.Rng, may_recurse: Bool) -> List<Sketch> {
  size = 2 + rng.below(200)
  last_recursive = if may_recurse { rng.below(size) } else { 0 }
  var sketches = List<Sketch>()
  for index in 0..size {
    var body = List<Op>()
    for callee in [index + 1, index + 1 + rng.below(2)] {
      if callee < size { body.push(:call(callee)) }
    }

    if 1 < index <= last_recursive { body.push(:call(index - 1)) }
    rng.shuffle(edit body)
    if rng.below(40) == 0 { body = [Op.mask] + body + [Op.unmask] }
    sketches.push(Sketch { priority: if index == 0 { some(1) } else { none }, body })
  }

  edit body = sketches[rng.below(size)].body
  body.insert(rng.below(body.size + 1), :unmask)
  shuffled(edit rng, sketches)
}

pub fn recursive_functions(sketches: [Sketch]) -> List<Int> {
  indexes_of(sketches).filter(index => {
    var reached: List<Int> = [index], next = 0
    while reached.get(next) is some(routine) {
      if sketches[routine].body.has(:call(index)) { return true }
      for op in sketches[routine].body {
        if op is :call(callee) { reached.push_unique(callee) }
      }

      next += 1
    }

    false
  })
}

// Unlike a Run, this goes round a recursion again whenever that enters a function at a new depth.
// A call of a recursive function returns with the depth as it was.
type Exploration {
  recursive: Set<Int>,
  ends: Map<(Int, Int), Int?> = Map(),  // How each function ended, by the depth that it started at.
  unmatched_lines: List<Int> = [],
}

// Only a recursion that keeps masking gets further than this from depth 0.
const deepest = 40

// A body that starts this deep has a mask for each unmask, unless it runs very many.
const plenty = 1000

// Returns the depth at the routine's end, or none if it runs out of masks. It stops there, so an
// unmask is never blamed for an earlier one.
fn Exploration.execute(edit self, sketches: [Sketch], routine: Int, start_depth: Int) -> Int? {
  var depth = start_depth
  for at, op in sketches[routine].body {
    match op {
      :mask => depth += 1
      :unmask if depth > 0 => depth -= 1
      :unmask => {
        @unmatched_lines.push(line_of(sketches, routine) + 1 + at)
        return none
      }
      :access(_, _) => {}
      :call(callee) if not @recursive.has(callee) => depth = try @enter(sketches, callee, depth)
      :call(callee) => if depth <= deepest { _ = @enter(sketches, callee, depth) }
    }
  }

  depth
}

// Runs a function, unless it has already been started at this depth.
fn Exploration.enter(edit self, sketches: [Sketch], function: Int, depth: Int) -> Int? {
  if @ends.get((function, depth)) is some(end) { return end }
  @ends[(function, depth)] = none
  end = @execute(sketches, function, depth)
  @ends[(function, depth)] = end
  end
}

// Every refusal that the program has earned, as a code and a line. It's valid if there's none.
pub fn faults_of(sketches: [Sketch]) -> List<(Fault, Int)> {
  recursive = Set.of(recursive_functions(sketches))
  var leaks = List<Int>(), lifts = List<Int>()
  for function in recursive {
    if Exploration { recursive }.execute(sketches, function, plenty) is some(end) and end > plenty {
      leaks.push(line_of(sketches, function))
    }

    var own = Exploration { recursive }
    _ = own.execute(sketches, function, 0)
    lifts.append(own.unmatched_lines)
  }

  // A mask that a recursion leaves on might match any unmask, so no unmask can be blamed.
  if not leaks.is_empty() { return leaks.map(line => (Fault.unbalanced_recursion, line)) }

  var whole = Exploration { recursive }
  for start in starts_of(sketches) { _ = whole.execute(sketches, start, 0) }
  if whole.unmatched_lines.is_empty() {
    lifts.map(line => (Fault.unbalanced_recursion, line))
  } else {
    whole.unmatched_lines.map(line => (Fault.unmatched_unmask, line))
  }
}

test "a large program with one stray unmask is refused where it runs out of masks" {
  set_time_limit(120s)
  may_recurse = each(false, true)
  var rng = random.new(1)
  for _ in 0..200 {
    sketches = large_program_with_a_stray_unmask(edit rng, may_recurse)
    _ = analysis.analyze(source_of(sketches)) catch refusal {
      expect faults_of(sketches).has((refusal.fault, refusal.line))
      continue
    }

    panic("the program was accepted")
  }
}
