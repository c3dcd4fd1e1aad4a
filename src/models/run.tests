// Checks the reports and races that a build script reads, against a slow model that just runs each
// handler of a small random program. If the program is refused, exploration.tests judges that.
import json
import random
import ../analysis
import ../paging { Wanted }
import ../program { Kind }
import ../race_reports { AccessWitness }
import ../races { Races }
import ../reports
import ../witnesses { Step, Witness }
import ./exploration { faults_of, recursive_functions }
import ./sketches {
  handler_count, indexes_of, line_of, Op, routine_count, shuffled, Sketch, source_of, starts_of,
  variable_count,
}

fn random_program(edit rng: random.Rng, may_recurse: Bool) -> List<Sketch> {
  var sketches = List<Sketch>()
  for index in 0..routine_count {
    first_callee = if may_recurse { handler_count } else { max(handler_count, index + 1) }
    var body = List<Op>()
    for _ in 0..rng.below(4) {
      calls: List<Op> = if first_callee < routine_count {
        [:call(first_callee + rng.below(routine_count - first_callee))]
      } else {
        []
      }

      match rng.below(16) {
        0 | 1 => body.push(:mask)
        2 => body.push(:unmask)
        3 => body.append([Op.unmask] + calls + [Op.mask])
        4..=8 => body.append([Op.mask] + calls + [Op.unmask])
        else => body.append(calls)
      }
    }

    sketches.push(Sketch {
      priority: if index < handler_count { some(rng.below(3)) } else { none },
      body,
    })
  }

  shuffled(edit rng, sketches)
}

// The same program, with reads and writes put in anywhere.
fn with_accesses(edit rng: random.Rng, take sketches: List<Sketch>) -> List<Sketch> {
  for _ in 0..rng.below(32) {
    edit body = sketches[rng.below(sketches.size)].body
    access = Op.access(Kind.all[rng.below(2)], rng.below(variable_count))
    body.insert(rng.below(body.size + 1), access)
  }

  sketches
}

type Run {
  witness: Witness,  // Where it started, and the calls that it's inside.
  depth: Int = 0,
  stack: List<Int> = [],
  entries: List<Entry> = [],
  touches: List<Touch> = [],
  unmatched_line: Int? = none,
}

// One way into a function.
data Entry { function: Int, witness: Witness, is_unmasked: Bool }

// One run of an access.
data Touch {
  routine: Int,
  line: Int,
  kind: Kind,
  variable: Int,
  witness: Witness,
  is_unmasked: Bool,
}

// A recursion stops when it comes back to a function that's already running.
fn Run.execute(edit self, sketches: [Sketch], routine: Int) {
  @stack.push(routine)
  for at, op in sketches[routine].body {
    line = line_of(sketches, routine) + 1 + at
    match op {
      :mask => @depth += 1
      :unmask => {
        if @depth == 0 and @unmatched_line is none { @unmatched_line = line }
        @depth -= 1
      }
      :access(kind, variable) => @touches.push(Touch {
        routine,
        line,
        kind,
        variable,
        witness: @witness,
        is_unmasked: @depth == 0,
      })
      :call(callee) if @stack.has(callee) => {}
      :call(callee) => {
        @witness.path.push(Step { call: "r{callee}", line })
        @entries.push(Entry { function: callee, witness: @witness, is_unmasked: @depth == 0 })
        @execute(sketches, callee)
        _ = @witness.path.pop()
      }
    }
  }

  _ = @stack.pop()
}

fn run(sketches: [Sketch], routine: Int) -> Run {
  priority = sketches[routine].priority else 0  // Only a handler's witnesses are looked at.
  var result = Run { witness: Witness { handler: "r{routine}", priority, path: [] } }
  result.execute(sketches, routine)
  result
}

// In the order of the source.
fn run_handlers(sketches: [Sketch]) -> List<Run> {
  handlers = indexes_of(sketches).filter(index => sketches[index].priority is not none)
  handlers.map(handler => run(sketches, handler))
}

fn first_unmatched_line(sketches: [Sketch]) -> Int? {
  starts_of(sketches).filter_map(index => run(sketches, index).unmatched_line).first()
}

// The witnesses that a report may give: the shortest ones from the first handler of this priority.
fn best_of(witnesses: [Witness], priority: Int?) -> List<Witness> {
  handler = witnesses.first_where(it => it.priority == priority)?.handler
  own = witnesses.filter(it => it.handler == handler)
  own.filter(it => own.all(other => it.path.size <= other.path.size))
}

data Expected { function: Int, preempted: List<Witness>, preempting: List<Witness> }

fn expected_reports(sketches: [Sketch]) -> List<Expected> {
  entries = run_handlers(sketches).flat_map(it => it.entries)
  var expected = List<Expected>()
  for function in 0..routine_count {
    here = entries.filter(it => it.function == function)
    (lows, highs) =
      (here.filter(it => it.is_unmasked).map(it => it.witness), here.map(it => it.witness))
    if lows.any(low => highs.any(high => low.priority < high.priority)) {
      expected.push(Expected {
        function,
        preempted: best_of(lows, lows.map(it => it.priority).min()),
        preempting: best_of(highs, highs.map(it => it.priority).max()),
      })
    }
  }

  expected
}

fn conflicts(one: Touch, other: Touch) -> Bool {
  one.variable == other.variable and (one.kind is :write or other.kind is :write)
}

// The sides that a race may give: the first access that's reached by the first handler of this
// priority, by any of the shortest paths.
fn best_sides(ways: [Touch], priority: Int?) -> List<AccessWitness> {
  handler = ways.first_where(it => it.witness.priority == priority)?.witness.handler
  own = ways.filter(it => it.witness.handler == handler)
  first = own.min_by(it => it.line) else panic("the handler reaches an access")
  witnesses = own.filter(it => it.line == first.line).map(it => it.witness)
  best_of(witnesses, priority).map(witness => AccessWitness {
    handler: witness.handler,
    priority: witness.priority,
    path: witness.path,
    inside: "r{first.routine}",
    access: first.kind,
    line: first.line,
  })
}

data ExpectedRace {
  variable: Text,
  preempted: List<AccessWitness>,
  preempting: List<AccessWitness>,
}

fn expected_races(sketches: [Sketch]) -> List<ExpectedRace> {
  touches = run_handlers(sketches).flat_map(it => it.touches)
  var expected = List<ExpectedRace>(), listed = List<(Int, Int, Kind)>()
  for line in 1..line_of(sketches, sketches.size) {
    lows = touches.filter(it => it.line == line and it.is_unmasked)
    touch = lows.first() else continue
    highs = touches.filter(it => conflicts(it, touch))
    if not lows.any(low => highs.any(high => low.witness.priority < high.witness.priority)) {
      continue
    }

    if listed.has((touch.variable, touch.routine, touch.kind)) { continue }
    listed.push((touch.variable, touch.routine, touch.kind))
    expected.push(ExpectedRace {
      variable: "v{touch.variable}",
      preempted: best_sides(lows, lows.map(it => it.witness.priority).min()),
      preempting: best_sides(highs, highs.map(it => it.witness.priority).max()),
    })
  }

  expected
}

// Follows `next` from the first page to the last, as a build script would.
fn read_pages<T: Copy>(only_new: Bool, page_at: fn(Wanted) -> (List<T>, Int?)) -> List<T> {
  var all = List<T>(), next: Int? = 0
  while next is some(from) {
    (items, after) = page_at(Wanted { from, only_new })
    all.append(items)
    next = after
  }

  all
}

// Returns every item, and then what's sent for `only_new`.
fn read_both_ways<T: Copy>(page_at: fn(Wanted) -> (List<T>, Int?)) -> (List<T>, List<T>) {
  (read_pages(only_new: false, page_at), read_pages(only_new: true, page_at))
}

// Returns the number of reports, or none if the program was refused.
fn compare_reports(edit rng: random.Rng, sketches: [Sketch]) -> Int? {
  faults = faults_of(sketches)
  found = analysis.analyze(source_of(sketches)) catch refusal {
    expect faults.has((refusal.fault, refusal.line))
    if recursive_functions(sketches).is_empty() {
      expect refusal.fault == :unmatched_unmask and refusal.line == first_unmatched_line(sketches)
    }

    return none
  }

  expect faults.is_empty() and first_unmatched_line(sketches) is none
  expected = expected_reports(sketches)
  names = expected.map(it => "r{it.function}")
  expect found.reported_names() == names

  (new, max_bytes) = (names.filter(_ => rng.below(2) == 0), rng.below(600))
  (sent, sent_as_new) = read_both_ways(wanted => {
    text = json.encode(reports.page(found, Set.of(new), wanted, max_bytes))
    page = json.decode<reports.Page>(text)
    (page.reports, page.next)
  })

  expect sent.map(report => report.function) == names
  for at, report in sent {
    expect report.line == line_of(sketches, expected[at].function)
    expect report.is_new == new.has(report.function)
    expect expected[at].preempted.has(report.preempted)
    expect expected[at].preempting.has(report.preempting)
  }

  expect sent_as_new == sent.filter(report => report.is_new)
  sent.size
}

// Returns the number of races in a random program, or none if it was refused.
fn compare_races(edit rng: random.Rng, may_recurse: Bool) -> Int? {
  plain = random_program(edit rng, may_recurse)
  sketches = with_accesses(edit rng, plain)

  // Accesses change nothing about the reports and the refusals.
  _ = try compare_reports(edit rng, sketches)

  (found, expected) = (Races.of(analysis.analyze(source_of(sketches))), expected_races(sketches))
  var new = Set<Size>()
  for index in 0..expected.size {
    if rng.below(2) == 0 { new.add(index) }
  }

  max_bytes = rng.below(900)
  (sent, sent_as_new) = read_both_ways(wanted => {
    text = json.encode(race_reports.page(found, new, wanted, max_bytes))
    page = json.decode<race_reports.Page>(text)
    (page.races, page.next)
  })

  expect sent.map(race => race.variable) == expected.map(race => race.variable)
  for at, race in sent {
    expect race.is_new == new.has(at)
    expect expected[at].preempted.has(race.preempted)
    expect expected[at].preempting.has(race.preempting)
  }

  expect sent_as_new == sent.filter(race => race.is_new)
  sent.size
}

test "the reports agree with running each handler" {
  set_time_limit(120s)
  may_recurse = each(false, true)
  var rng = random.new(1), outcomes = List<Int?>()
  for _ in 0..10_000 {
    sketches = random_program(edit rng, may_recurse)
    outcomes.push(compare_reports(edit rng, sketches))
  }

  // The programs aren't all of one kind.
  expect outcomes.count(it => it is none) > 300
  expect outcomes.count(it => it == 0) > 300
  expect outcomes.count(it => it is some(count) and count > 0) > 300
}

// `stet test --for` tries other programs with this.
test "the reports agree with running each handler, for any seed" (seed: Int, may_recurse: Bool) {
  var rng = random.new(seed)
  sketches = random_program(edit rng, may_recurse)
  _ = compare_reports(edit rng, sketches)
}

test "the races agree with running each handler" {
  set_time_limit(120s)
  may_recurse = each(false, true)
  var rng = random.new(1), outcomes = List<Int?>()
  for _ in 0..5_000 { outcomes.push(compare_races(edit rng, may_recurse)) }

  // The programs aren't all of one kind.
  expect outcomes.count(it => it == 0) > 300
  expect outcomes.count(it => it is some(count) and count > 2) > 300
}

// `stet test --for` tries other programs with this.
test "the races agree with running each handler, for any seed" (seed: Int, may_recurse: Bool) {
  var rng = random.new(seed)
  _ = compare_races(edit rng, may_recurse)
}
