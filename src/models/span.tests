// Checks the refusals of very deep programs, against a model that counts their depths exactly.
import random
import ../analysis
import ../program { Fault }
import ./sketches { handler_count, line_of, Op, routine_count, Sketch, source_of, starts_of }

// Adds functions that each call the next twice, and returns the first, which runs `op` 2^levels
// times.
fn add_doubling(edit sketches: List<Sketch>, op: Op, levels: Int) -> Int {
  first = sketches.size
  for next in first + 1..=first + levels {
    sketches.push(Sketch { priority: none, body: [:call(next), :call(next)] })
  }

  sketches.push(Sketch { priority: none, body: [op] })
  first
}

// A program whose masks and unmasks may come to about the limit on depth, or to far more. Each
// routine only calls later ones.
fn deep_program(edit rng: random.Rng) -> List<Sketch> {
  var sketches = List.filled_by(routine_count, index => Sketch {
    priority: if index < handler_count { some(1) } else { none },
    body: [],
  })

  // A function stays empty until it's called, or most programs would be refused for one that isn't.
  for index in 0..routine_count {
    if index >= handler_count and not sketches.any(it => it.body.has(:call(index))) { continue }
    first_callee = max(handler_count, index + 1)
    for _ in 0..rng.below(5) {
      op: Op = if rng.below(3) == 0 { :unmask } else { :mask }
      next: Op = match rng.below(6) {
        0 => op
        1 | 2 if first_callee < routine_count =>
          :call(first_callee + rng.below(routine_count - first_callee))
        else =>
          :call(add_doubling(edit sketches, op, [27, 28, 28, 29, 29, 30, 31, 70][rng.below(8)]))
      }

      sketches[index].body.push(next)
    }
  }

  sketches
}

// The depths that something passes through, counted exactly from its start.
data Span { end: i128 = 0, lowest: i128 = 0, highest: i128 = 0 }

fn span_of(op: Op, spans: [Span]) -> Span {
  match op {
    :mask => Span { end: 1, highest: 1 }
    :unmask => Span { end: -1, lowest: -1 }
    :access(_, _) => Span {}
    :call(callee) => spans[callee]
  }
}

fn spans_of(sketches: [Sketch]) -> List<Span> {
  var spans = List.filled(sketches.size, Span {})
  for index, sketch in reverse sketches {
    for op in sketch.body {
      (done, next) = (spans[index], span_of(op, spans))
      spans[index] = Span {
        end: done.end + next.end,
        lowest: min(done.lowest, done.end + next.lowest),
        highest: max(done.highest, done.end + next.highest),
      }
    }
  }

  spans
}

const depth_limit = 1_000_000_000

// The line where a routine runs out of masks, unless it ends or its depth passes the limit first.
fn runs_out_in_limit(sketches: [Sketch], spans: [Span], routine: Int, start_depth: i128) -> Int? {
  var depth = start_depth
  for at, op in sketches[routine].body {
    span = span_of(op, spans)
    if depth + span.lowest < 0 or depth + span.highest > depth_limit {
      return match op {
        :call(callee) => runs_out_in_limit(sketches, spans, callee, depth)
        :unmask => line_of(sketches, routine) + 1 + at
        else => none
      }
    }

    depth += span.end
  }

  none
}

// Returns the fault that the program was refused for, if it was.
fn compare_deep(sketches: [Sketch]) -> Fault? {
  spans = spans_of(sketches)
  short = starts_of(sketches).filter(start => spans[start].lowest < 0)
  lines = short.filter_map(start => runs_out_in_limit(sketches, spans, start, 0))
  _ = analysis.analyze(source_of(sketches)) catch refusal {
    if not lines.is_empty() { expect refusal.fault == :unmatched_unmask }
    if short.is_empty() {
      expect refusal.fault == :nested_too_deeply
      expect spans.any(span => span.highest > depth_limit or span.lowest < -depth_limit)
    } else if lines.size == short.size {
      expect lines.has(refusal.line)
    }

    return refusal.fault
  }

  expect short.is_empty() and spans.all(span => -depth_limit <= span.end <= depth_limit)
  none
}

test "a path that runs out of masks within the limit is named, however deep the rest goes" {
  set_time_limit(120s)
  var rng = random.new(1), outcomes = List<Fault?>()
  for _ in 0..2_000 { outcomes.push(compare_deep(deep_program(edit rng))) }

  // The programs aren't all of one kind.
  for outcome in [none, some(Fault.unmatched_unmask), some(Fault.nested_too_deeply)] {
    expect outcomes.count(it => it == outcome) > 100
  }
}

// `stet test --for` tries other programs with this.
test "a path that runs out of masks within the limit is named, for any seed" (seed: Int) {
  var rng = random.new(seed)
  _ = compare_deep(deep_program(edit rng))
}
