// Compares the analysis with a slow model that just runs each handler, on random programs. The
// model shares no code with it, and each statement has a line of its own.
import random
import ./analysis
import ./call_paths { Path }

type Op = call(Int) | mask | unmask
data Sketch { priority: Int?, body: List<Op> }

const handler_count = 3
const routine_count = 8

fn random_program(edit rng: random.Rng, may_recurse: Bool) -> List<Sketch> {
  var sketches = List<Sketch>()
  for index in 0..routine_count {
    first_callee = if may_recurse { handler_count } else { max(handler_count, index + 1) }
    var body = List<Op>()
    for _ in 0..rng.below(4) {
      calls: List<Op> = if first_callee < routine_count {
        [:call(first_callee + rng.below(routine_count - first_callee))]
      } else {
        []
      }

      match rng.below(16) {
        0 | 1 => body.push(:mask)
        2 => body.push(:unmask)
        3 => body.append([Op.unmask] + calls + [Op.mask])
        4..=8 => body.append([Op.mask] + calls + [Op.unmask])
        else => body.append(calls)
      }
    }

    sketches.push(Sketch {
      priority: if index < handler_count { some(rng.below(3)) } else { none },
      body,
    })
  }

  sketches
}

fn source_of(sketches: [Sketch]) -> Text {
  var lines = List<Text>()
  for index, sketch in sketches {
    lines.push(match sketch.priority {
      some(priority) => "handler r{index} priority {priority} \{"
      none => "function r{index} \{"
    })

    for op in sketch.body {
      lines.push(match op {
        :call(callee) => "call r{callee}"
        :mask => "mask"
        :unmask => "unmask"
      })
    }

    lines.push("}")
  }

  lines.join("\n")
}

type Run {
  depth: Int = 0,
  stack: List<Int> = [],
  calls: List<(Int, Int)> = [],
  entries: List<Entry> = [],
  unmatched_line: Int? = none,
  has_recursed: Bool = false,
}

data Entry { function: Int, calls: List<(Int, Int)>, is_unmasked: Bool }

// A recursion stops when it comes back to a function that's already running.
fn Run.execute(edit self, sketches: [Sketch], routine: Int) {
  @stack.push(routine)
  for at, op in sketches[routine].body {
    match op {
      :mask => @depth += 1
      :unmask => {
        line = sketches[..routine].sum(sketch => sketch.body.size + 2) + at + 2
        if @depth == 0 and @unmatched_line is none { @unmatched_line = line }
        @depth -= 1
      }
      :call(callee) if @stack.has(callee) => @has_recursed = true
      :call(callee) => {
        @calls.push((routine, at))
        @entries.push(Entry { function: callee, calls: @calls, is_unmasked: @depth == 0 })
        @execute(sketches, callee)
        _ = @calls.pop()
      }
    }
  }

  _ = @stack.pop()
}

fn run(sketches: [Sketch], routine: Int) -> Run {
  var result = Run {}
  result.execute(sketches, routine)
  result
}

fn entry_for(path: Path, sketches: [Sketch]) -> Entry {
  calls: List<(Int, Int)> = path.calls.map(site => (Int(site.routine), Int(site.at)))
  entries = run(sketches, path.handler).entries
  entries.first_where(entry => entry.calls == calls) else panic("the handler has no such path")
}

fn priority(sketches: [Sketch], handler: Int) -> Int {
  sketches[handler].priority else panic("none")
}

fn is_hazard(sketches: [Sketch], function: Int) -> Bool {
  for low in 0..handler_count {
    for high in 0..handler_count {
      if priority(sketches, low) < priority(sketches, high)
          and run(sketches, low).entries
            .any(entry => entry.function == function and entry.is_unmasked)
          and run(sketches, high).entries.any(entry => entry.function == function) {
        return true
      }
    }
  }

  false
}

// The first unmatched unmask from a handler, or from a function that nothing calls.
fn first_unmatched_line(sketches: [Sketch]) -> Int? {
  for index in 0..routine_count {
    if sketches.any(sketch => sketch.body.has(:call(index))) { continue }
    if run(sketches, index).unmatched_line is some(line) { return line }
  }

  none
}

// Returns the number of reports, or none if the program was refused.
fn compare(sketches: [Sketch]) -> Int? {
  found = analysis.analyze(source_of(sketches)) catch refusal {
    // Recursion has refusals of its own, which masks.tests covers.
    if List.filled_by(routine_count, index => run(sketches, index)).all(it => not it.has_recursed) {
      expect refusal.fault == :unmatched_unmask and refusal.line == first_unmatched_line(sketches)
    }

    return none
  }

  expect first_unmatched_line(sketches) is none
  for function in 0..routine_count {
    expect (found.hazard(function) is not none) == is_hazard(sketches, function)
    hazard = found.hazard(function) else continue
    (low, high) = (entry_for(hazard.preempted, sketches), entry_for(hazard.preempting, sketches))
    expect low.function == function and low.is_unmasked and high.function == function
    expect priority(sketches, hazard.preempted.handler)
      < priority(sketches, hazard.preempting.handler)
  }

  found.reported_names().size
}

test "the analysis agrees with running each handler" {
  may_recurse = each(false, true)
  var rng = random.new(1), outcomes = List<Int?>()
  for _ in 0..10_000 {
    outcomes.push(compare(random_program(edit rng, may_recurse)))
  }

  // The programs aren't all of one kind.
  expect outcomes.count(it => it is none) > 300
  expect outcomes.count(it => it == 0) > 300
  expect outcomes.count(it => it is some(reports) and reports > 0) > 300
}
