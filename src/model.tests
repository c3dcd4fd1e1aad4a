// Compares what a build script reads with a slow model that just runs each handler, on random
// programs. The model shares no code with the analysis, and each statement has a line of its own.
import json
import random
import ./analysis
import ./paging { Wanted }
import ./program { Fault, Kind }
import ./race_reports { AccessWitness }
import ./races { Races }
import ./reports { Report }
import ./witnesses { Step, Witness }

type Op = call(Int) | mask | unmask | access(Kind, Int)
data Sketch { priority: Int?, body: List<Op> }

const handler_count = 3
const routine_count = 8
const variable_count = 2

fn indexes_of(sketches: [Sketch]) -> List<Int> { List.filled_by(sketches.size, index => index) }

fn random_program(edit rng: random.Rng, may_recurse: Bool) -> List<Sketch> {
  var sketches = List<Sketch>()
  for index in 0..routine_count {
    first_callee = if may_recurse { handler_count } else { max(handler_count, index + 1) }
    var body = List<Op>()
    for _ in 0..rng.below(4) {
      calls: List<Op> = if first_callee < routine_count {
        [:call(first_callee + rng.below(routine_count - first_callee))]
      } else {
        []
      }

      match rng.below(16) {
        0 | 1 => body.push(:mask)
        2 => body.push(:unmask)
        3 => body.append([Op.unmask] + calls + [Op.mask])
        4..=8 => body.append([Op.mask] + calls + [Op.unmask])
        else => body.append(calls)
      }
    }

    sketches.push(Sketch {
      priority: if index < handler_count { some(rng.below(3)) } else { none },
      body,
    })
  }

  shuffled(edit rng, sketches)
}

// The same program, with reads and writes put in anywhere.
fn with_accesses(edit rng: random.Rng, take sketches: List<Sketch>) -> List<Sketch> {
  for _ in 0..rng.below(32) {
    edit body = sketches[rng.below(sketches.size)].body
    access = Op.access(Kind.all[rng.below(2)], rng.below(variable_count))
    body.insert(rng.below(body.size + 1), access)
  }

  sketches
}

// A valid program with far more paths than could be run, and then one unmask is put in anywhere.
fn large_program_with_a_stray_unmask(edit rng: random.Rng, may_recurse: Bool) -> List<Sketch> {
  size = 2 + rng.below(200)
  last_recursive = if may_recurse { rng.below(size) } else { 0 }
  var sketches = List<Sketch>()
  for index in 0..size {
    var body = List<Op>()
    for callee in [index + 1, index + 1 + rng.below(2)] {
      if callee < size { body.push(:call(callee)) }
    }

    if 1 < index <= last_recursive { body.push(:call(index - 1)) }
    rng.shuffle(edit body)
    if rng.below(40) == 0 { body = [Op.mask] + body + [Op.unmask] }
    sketches.push(Sketch { priority: if index == 0 { some(1) } else { none }, body })
  }

  edit body = sketches[rng.below(size)].body
  body.insert(rng.below(body.size + 1), :unmask)
  shuffled(edit rng, sketches)
}

// The same program in another order, so that a handler or a callee may be anywhere in the source.
fn shuffled(edit rng: random.Rng, sketches: [Sketch]) -> List<Sketch> {
  var places = indexes_of(sketches), moved = copy sketches
  rng.shuffle(edit places)
  for index, sketch in sketches {
    moved[places[index]] = Sketch {
      priority: sketch.priority,
      body: sketch.body.map(op => if op is :call(callee) { Op.call(places[callee]) } else { op }),
    }
  }

  moved
}

fn source_of(sketches: [Sketch]) -> Text {
  var lines = List<Text>()
  for index, sketch in sketches {
    lines.push(match sketch.priority {
      some(priority) => "handler r{index} priority {priority} \{"
      none => "function r{index} \{"
    })

    for op in sketch.body {
      lines.push(match op {
        :call(callee) => "call r{callee}"
        :mask => "mask"
        :unmask => "unmask"
        :access(kind, variable) => "{kind.name} v{variable}"
      })
    }

    lines.push("}")
  }

  for variable in 0..variable_count { lines.push("variable v{variable}") }
  lines.join("\n")
}

// The line that a routine starts on. Its statements are on the lines that follow.
fn line_of(sketches: [Sketch], routine: Int) -> Int {
  1 + sketches[..routine].sum(sketch => sketch.body.size + 2)
}

type Run {
  depth: Int = 0,
  stack: List<Int> = [],
  calls: List<Step> = [],
  entries: List<Entry> = [],
  touches: List<Touch> = [],
  unmatched_line: Int? = none,
}

data Entry { function: Int, calls: List<Step>, is_unmasked: Bool }

// One run of an access.
data Touch {
  routine: Int,
  line: Int,
  kind: Kind,
  variable: Int,
  calls: List<Step>,
  is_unmasked: Bool,
}

// A recursion stops when it comes back to a function that's already running.
fn Run.execute(edit self, sketches: [Sketch], routine: Int) {
  @stack.push(routine)
  for at, op in sketches[routine].body {
    line = line_of(sketches, routine) + 1 + at
    match op {
      :mask => @depth += 1
      :unmask => {
        if @depth == 0 and @unmatched_line is none { @unmatched_line = line }
        @depth -= 1
      }
      :access(kind, variable) => @touches.push(Touch {
        routine,
        line,
        kind,
        variable,
        calls: @calls,
        is_unmasked: @depth == 0,
      })
      :call(callee) if @stack.has(callee) => {}
      :call(callee) => {
        @calls.push(Step { call: "r{callee}", line })
        @entries.push(Entry { function: callee, calls: @calls, is_unmasked: @depth == 0 })
        @execute(sketches, callee)
        _ = @calls.pop()
      }
    }
  }

  _ = @stack.pop()
}

fn run(sketches: [Sketch], routine: Int) -> Run {
  var result = Run {}
  result.execute(sketches, routine)
  result
}

// Every way that a handler enters a function, with the handlers in the order of the source.
data Arrival { function: Int, is_unmasked: Bool, witness: Witness }

fn arrivals_of(sketches: [Sketch]) -> List<Arrival> {
  var arrivals = List<Arrival>()
  for index, sketch in sketches {
    priority = sketch.priority else continue
    for Entry { function, calls, is_unmasked } in run(sketches, index).entries {
      witness = Witness { handler: "r{index}", priority, path: calls }
      arrivals.push(Arrival { function, is_unmasked, witness })
    }
  }

  arrivals
}

// The witnesses that a report may give: the shortest ones from the first handler of this priority.
fn best_of(witnesses: [Witness], priority: Int?) -> List<Witness> {
  handler = witnesses.first_where(it => it.priority == priority)?.handler
  own = witnesses.filter(it => it.handler == handler)
  own.filter(it => own.all(other => it.path.size <= other.path.size))
}

data Expected { function: Int, preempted: List<Witness>, preempting: List<Witness> }

fn expected_reports(sketches: [Sketch]) -> List<Expected> {
  arrivals = arrivals_of(sketches)
  var expected = List<Expected>()
  for function in 0..routine_count {
    here = arrivals.filter(it => it.function == function)
    (lows, highs) =
      (here.filter(it => it.is_unmasked).map(it => it.witness), here.map(it => it.witness))
    if lows.any(low => highs.any(high => low.priority < high.priority)) {
      expected.push(Expected {
        function,
        preempted: best_of(lows, lows.map(it => it.priority).min()),
        preempting: best_of(highs, highs.map(it => it.priority).max()),
      })
    }
  }

  expected
}

// Every way that a handler comes to an access, with the handlers in the order of the source.
data Reached { touch: Touch, witness: Witness }

fn reached_in(sketches: [Sketch]) -> List<Reached> {
  var reached = List<Reached>()
  for index, sketch in sketches {
    priority = sketch.priority else continue
    for touch in run(sketches, index).touches {
      reached.push(Reached {
        touch,
        witness: Witness { handler: "r{index}", priority, path: touch.calls },
      })
    }
  }

  reached
}

fn conflicts(one: Touch, other: Touch) -> Bool {
  one.variable == other.variable and (one.kind is :write or other.kind is :write)
}

// The sides that a race may give: the first access that's reached by the first handler of this
// priority, by any of the shortest paths.
fn best_sides(ways: [Reached], priority: Int?) -> List<AccessWitness> {
  handler = ways.first_where(it => it.witness.priority == priority)?.witness.handler
  own = ways.filter(it => it.witness.handler == handler)
  first = own.min_by(it => it.touch.line)?.touch else panic("the handler reaches an access")
  witnesses = own.filter(it => it.touch.line == first.line).map(it => it.witness)
  best_of(witnesses, priority).map(witness => AccessWitness {
    handler: witness.handler,
    priority: witness.priority,
    path: witness.path,
    inside: "r{first.routine}",
    access: first.kind,
    line: first.line,
  })
}

data ExpectedRace {
  variable: Text,
  preempted: List<AccessWitness>,
  preempting: List<AccessWitness>,
}

fn expected_races(sketches: [Sketch]) -> List<ExpectedRace> {
  reached = reached_in(sketches)
  var expected = List<ExpectedRace>(), listed = List<(Int, Int, Kind)>()
  for line in 1..line_of(sketches, sketches.size) {
    lows = reached.filter(it => it.touch.line == line and it.touch.is_unmasked)
    touch = lows.first()?.touch else continue
    highs = reached.filter(it => conflicts(it.touch, touch))
    if not lows.any(low => highs.any(high => low.witness.priority < high.witness.priority)) {
      continue
    }

    if listed.has((touch.variable, touch.routine, touch.kind)) { continue }
    listed.push((touch.variable, touch.routine, touch.kind))
    expected.push(ExpectedRace {
      variable: "v{touch.variable}",
      preempted: best_sides(lows, lows.map(it => it.witness.priority).min()),
      preempting: best_sides(highs, highs.map(it => it.witness.priority).max()),
    })
  }

  expected
}

// The handlers, and the functions that nothing calls.
fn starts_of(sketches: [Sketch]) -> List<Int> {
  indexes_of(sketches).filter(index => not sketches.any(sketch => sketch.body.has(:call(index))))
}

fn first_unmatched_line(sketches: [Sketch]) -> Int? {
  starts_of(sketches).filter_map(index => run(sketches, index).unmatched_line).first()
}

fn recursive_functions(sketches: [Sketch]) -> List<Int> {
  indexes_of(sketches).filter(index => {
    var reached: List<Int> = [index], next = 0
    while reached.get(next) is some(routine) {
      if sketches[routine].body.has(:call(index)) { return true }
      for op in sketches[routine].body {
        if op is :call(callee) { reached.push_unique(callee) }
      }

      next += 1
    }

    false
  })
}

// Unlike a Run, this goes round a recursion again whenever that enters a function at a new depth.
// A call of a recursive function returns with the depth as it was.
type Exploration {
  recursive: Set<Int>,
  ends: Map<(Int, Int), Int?> = Map(),  // How each function ended, by the depth that it started at.
  unmatched_lines: List<Int> = [],
}

// Only a recursion that keeps masking gets further than this from depth 0.
const deepest = 40

// A body that starts this deep has a mask for each unmask, unless it runs very many.
const plenty = 1000

// Returns the depth at the routine's end, or none if it runs out of masks. It stops there, so an
// unmask is never blamed for an earlier one.
fn Exploration.execute(edit self, sketches: [Sketch], routine: Int, start_depth: Int) -> Int? {
  var depth = start_depth
  for at, op in sketches[routine].body {
    match op {
      :mask => depth += 1
      :unmask if depth > 0 => depth -= 1
      :unmask => {
        @unmatched_lines.push(line_of(sketches, routine) + 1 + at)
        return none
      }
      :access(_, _) => {}
      :call(callee) if not @recursive.has(callee) => depth = try @enter(sketches, callee, depth)
      :call(callee) => if depth <= deepest { _ = @enter(sketches, callee, depth) }
    }
  }

  depth
}

// Runs a function, unless it has already been started at this depth.
fn Exploration.enter(edit self, sketches: [Sketch], function: Int, depth: Int) -> Int? {
  if @ends.get((function, depth)) is some(end) { return end }
  @ends[(function, depth)] = none
  end = @execute(sketches, function, depth)
  @ends[(function, depth)] = end
  end
}

// Every refusal that the program has earned, as a code and a line. It's valid if there's none.
fn faults_of(sketches: [Sketch]) -> List<(Fault, Int)> {
  recursive = Set.of(recursive_functions(sketches))
  var leaks = List<Int>(), lifts = List<Int>()
  for function in recursive {
    if Exploration { recursive }.execute(sketches, function, plenty) is some(end) and end > plenty {
      leaks.push(line_of(sketches, function))
    }

    var own = Exploration { recursive }
    _ = own.execute(sketches, function, 0)
    lifts.append(own.unmatched_lines)
  }

  // A mask that a recursion leaves on might match any unmask, so no unmask can be blamed.
  if not leaks.is_empty() { return leaks.map(line => (Fault.unbalanced_recursion, line)) }

  var whole = Exploration { recursive }
  for start in starts_of(sketches) { _ = whole.execute(sketches, start, 0) }
  if whole.unmatched_lines.is_empty() {
    lifts.map(line => (Fault.unbalanced_recursion, line))
  } else {
    whole.unmatched_lines.map(line => (Fault.unmatched_unmask, line))
  }
}

// Reads every page's JSON, as a build script would.
fn read_pages(
  found: analysis.Analysis,
  new: [Text],
  only_new: Bool,
  max_bytes: Size,
) -> List<Report> {
  var all = List<Report>(), next: Int? = 0
  while next is some(from) {
    sent = reports.page(found, Set.of(new), Wanted { from, only_new }, max_bytes)
    page = json.decode<reports.Page>(json.encode(sent))
    all.append(page.reports)
    next = page.next
  }

  all
}

// Returns the number of reports, or none if the program was refused.
fn compare(edit rng: random.Rng, sketches: [Sketch]) -> Int? {
  faults = faults_of(sketches)
  found = analysis.analyze(source_of(sketches)) catch refusal {
    expect faults.has((refusal.fault, refusal.line))
    if recursive_functions(sketches).is_empty() {
      expect refusal.fault == :unmatched_unmask and refusal.line == first_unmatched_line(sketches)
    }

    return none
  }

  expect faults.is_empty() and first_unmatched_line(sketches) is none
  expected = expected_reports(sketches)
  names = expected.map(it => "r{it.function}")
  expect found.reported_names() == names

  (new, max_bytes) = (names.filter(_ => rng.below(2) == 0), rng.below(600))
  sent = read_pages(found, new, only_new: false, max_bytes)
  expect sent.map(report => report.function) == names
  for at, report in sent {
    expect report.line == line_of(sketches, expected[at].function)
    expect report.is_new == new.has(report.function)
    expect expected[at].preempted.has(report.preempted)
    expect expected[at].preempting.has(report.preempting)
  }

  expect read_pages(found, new, only_new: true, max_bytes) == sent.filter(report => report.is_new)
  sent.size
}

test "the reports agree with running each handler" {
  set_time_limit(120s)
  may_recurse = each(false, true)
  var rng = random.new(1), outcomes = List<Int?>()
  for _ in 0..10_000 {
    sketches = random_program(edit rng, may_recurse)
    outcomes.push(compare(edit rng, sketches))
  }

  // The programs aren't all of one kind.
  expect outcomes.count(it => it is none) > 300
  expect outcomes.count(it => it == 0) > 300
  expect outcomes.count(it => it is some(count) and count > 0) > 300
}

// `stet test --for` tries other programs with this.
test "the reports agree with running each handler, for any seed" (seed: Int, may_recurse: Bool) {
  var rng = random.new(seed)
  sketches = random_program(edit rng, may_recurse)
  _ = compare(edit rng, sketches)
}

test "a large program with one stray unmask is refused where it runs out of masks" {
  set_time_limit(120s)
  may_recurse = each(false, true)
  var rng = random.new(1)
  for _ in 0..200 {
    sketches = large_program_with_a_stray_unmask(edit rng, may_recurse)
    _ = analysis.analyze(source_of(sketches)) catch refusal {
      expect faults_of(sketches).has((refusal.fault, refusal.line))
      continue
    }

    panic("the program was accepted")
  }
}

// Adds functions that each call the next twice, and returns the first, which runs `op` 2^levels
// times.
fn add_doubling(edit sketches: List<Sketch>, op: Op, levels: Int) -> Int {
  first = sketches.size
  for next in first + 1..=first + levels {
    sketches.push(Sketch { priority: none, body: [:call(next), :call(next)] })
  }

  sketches.push(Sketch { priority: none, body: [op] })
  first
}

// A program whose masks and unmasks may come to about the limit on depth, or to far more. Each
// routine only calls later ones.
fn deep_program(edit rng: random.Rng) -> List<Sketch> {
  var sketches = List.filled_by(routine_count, index => Sketch {
    priority: if index < handler_count { some(1) } else { none },
    body: [],
  })

  // A function stays empty until it's called, or most programs would be refused for one that isn't.
  for index in 0..routine_count {
    if index >= handler_count and not sketches.any(it => it.body.has(:call(index))) { continue }
    first_callee = max(handler_count, index + 1)
    for _ in 0..rng.below(5) {
      op: Op = if rng.below(3) == 0 { :unmask } else { :mask }
      next: Op = match rng.below(6) {
        0 => op
        1 | 2 if first_callee < routine_count =>
          :call(first_callee + rng.below(routine_count - first_callee))
        else =>
          :call(add_doubling(edit sketches, op, [27, 28, 28, 29, 29, 30, 31, 70][rng.below(8)]))
      }

      sketches[index].body.push(next)
    }
  }

  sketches
}

// The depths that something passes through, counted exactly from its start.
data Span { end: i128 = 0, lowest: i128 = 0, highest: i128 = 0 }

fn span_of(op: Op, spans: [Span]) -> Span {
  match op {
    :mask => Span { end: 1, highest: 1 }
    :unmask => Span { end: -1, lowest: -1 }
    :access(_, _) => Span {}
    :call(callee) => spans[callee]
  }
}

fn spans_of(sketches: [Sketch]) -> List<Span> {
  var spans = List.filled(sketches.size, Span {})
  for index, sketch in reverse sketches {
    for op in sketch.body {
      (done, next) = (spans[index], span_of(op, spans))
      spans[index] = Span {
        end: done.end + next.end,
        lowest: min(done.lowest, done.end + next.lowest),
        highest: max(done.highest, done.end + next.highest),
      }
    }
  }

  spans
}

const depth_limit = 1_000_000_000

// The line where a routine runs out of masks, unless it ends or its depth passes the limit first.
fn runs_out_in_limit(sketches: [Sketch], spans: [Span], routine: Int, start_depth: i128) -> Int? {
  var depth = start_depth
  for at, op in sketches[routine].body {
    span = span_of(op, spans)
    if depth + span.lowest < 0 or depth + span.highest > depth_limit {
      return match op {
        :call(callee) => runs_out_in_limit(sketches, spans, callee, depth)
        :unmask => line_of(sketches, routine) + 1 + at
        else => none
      }
    }

    depth += span.end
  }

  none
}

// Returns the fault that the program was refused for, if it was.
fn compare_deep(sketches: [Sketch]) -> Fault? {
  spans = spans_of(sketches)
  short = starts_of(sketches).filter(start => spans[start].lowest < 0)
  lines = short.filter_map(start => runs_out_in_limit(sketches, spans, start, 0))
  _ = analysis.analyze(source_of(sketches)) catch refusal {
    if not lines.is_empty() { expect refusal.fault == :unmatched_unmask }
    if short.is_empty() {
      expect refusal.fault == :nested_too_deeply
      expect spans.any(span => span.highest > depth_limit or span.lowest < -depth_limit)
    } else if lines.size == short.size {
      expect lines.has(refusal.line)
    }

    return refusal.fault
  }

  expect short.is_empty() and spans.all(span => -depth_limit <= span.end <= depth_limit)
  none
}

test "a path that runs out of masks within the limit is named, however deep the rest goes" {
  set_time_limit(120s)
  var rng = random.new(1), outcomes = List<Fault?>()
  for _ in 0..2_000 { outcomes.push(compare_deep(deep_program(edit rng))) }

  // The programs aren't all of one kind.
  for outcome in [none, some(Fault.unmatched_unmask), some(Fault.nested_too_deeply)] {
    expect outcomes.count(it => it == outcome) > 100
  }
}

// `stet test --for` tries other programs with this.
test "a path that runs out of masks within the limit is named, for any seed" (seed: Int) {
  var rng = random.new(seed)
  _ = compare_deep(deep_program(edit rng))
}

fn read_race_pages(
  found: Races,
  new: Set<Size>,
  only_new: Bool,
  max_bytes: Size,
) -> List<race_reports.RaceReport> {
  var all = List<race_reports.RaceReport>(), next: Int? = 0
  while next is some(from) {
    sent = race_reports.page(found, new, Wanted { from, only_new }, max_bytes)
    page = json.decode<race_reports.Page>(json.encode(sent))
    all.append(page.races)
    next = page.next
  }

  all
}

// Returns the number of races in a random program, or none if it was refused.
fn compare_races(edit rng: random.Rng, may_recurse: Bool) -> Int? {
  plain = random_program(edit rng, may_recurse)
  sketches = with_accesses(edit rng, plain)

  // Accesses change nothing about the reports and the refusals.
  _ = try compare(edit rng, sketches)

  (found, expected) = (Races.of(analysis.analyze(source_of(sketches))), expected_races(sketches))
  var new = Set<Size>()
  for index in 0..expected.size {
    if rng.below(2) == 0 { new.add(index) }
  }

  max_bytes = rng.below(900)
  sent = read_race_pages(found, new, only_new: false, max_bytes)
  expect sent.map(race => race.variable) == expected.map(race => race.variable)
  for at, race in sent {
    expect race.is_new == new.has(at)
    expect expected[at].preempted.has(race.preempted)
    expect expected[at].preempting.has(race.preempting)
  }

  expect read_race_pages(found, new, only_new: true, max_bytes) == sent.filter(race => race.is_new)
  sent.size
}

test "the races agree with running each handler" {
  set_time_limit(120s)
  may_recurse = each(false, true)
  var rng = random.new(1), outcomes = List<Int?>()
  for _ in 0..5_000 { outcomes.push(compare_races(edit rng, may_recurse)) }

  // The programs aren't all of one kind.
  expect outcomes.count(it => it == 0) > 300
  expect outcomes.count(it => it is some(count) and count > 2) > 300
}

// `stet test --for` tries other programs with this.
test "the races agree with running each handler, for any seed" (seed: Int, may_recurse: Bool) {
  var rng = random.new(seed)
  _ = compare_races(edit rng, may_recurse)
}
