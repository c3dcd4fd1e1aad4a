// Each race as "preempted < preempting", where a side is its handler, its access and that one's
// line.
fn races_in(source: Str) -> List<Text> {
  found = Races.of(analysis.analyze(source))
  program = found.analysis.followed.program
  List.filled_by(found.sites.size, index => {
    Race { preempted, preempting } = found.race(index)
    "{describe(program, preempted)} < {describe(program, preempting)}"
  })
}

fn describe(program: Program, side: Side) -> Text {
  Access { variable, kind } = access_of(program, side.site)
  line = program.routines[side.site.routine].body[side.site.at].line
  "{program.routines[side.path.handler].name} {kind.name} {program.variables[variable]} {line}"
}

fn counter(tick: Str = "write count", uart: Str = "read count", priority: Int = 2) -> Text {
  """
    variable count
    handler timer priority 1 \{ call tick }
    handler uart priority {priority} \{ {uart} }
    function tick \{ {tick} }
    variable other
    """
}

test "a write races with a higher handler's read, even if that one is masked" {
  uart = each("read count", "mask read count unmask")
  expect races_in(counter(uart: uart)) == ["timer write count 4 < uart read count 3"]
}

test "a race needs an unmasked access, a write, one variable and a higher priority" {
  source = each(
    counter(tick: "mask write count unmask"),
    counter(tick: "mask mask unmask write count"),
    counter(tick: "read count"),
    counter(tick: "write other"),
    counter(priority: 1),
    counter(uart: "") + "\nfunction unused \{ write count }",
  )

  expect races_in(source) == []
}

test "each access is judged alone, so an unmask between two masked ones is no race" {
  tick = "mask read count unmask mask write count unmask"
  expect races_in(counter(tick, uart: "write count")) == []
}

test "the mask at the access counts, and a body's first access that races is listed" {
  source = """
    variable x
    handler lo priority 1 \{ mask call f unmask }
    handler hi priority 2 \{ write x }
    function f \{ write x
      unmask read x
      read x mask }
    """

  expect races_in(source) == ["lo read x 5 < hi write x 3"]
  expect analysis.analyze(source).reported_names() == []
}

test "each race names the highest handler that conflicts, and the first of those that tie" {
  source = """
    variable x
    handler a priority 1 \{ read x write x }
    handler b priority 2 \{ write x }
    handler c priority 3 \{ read x }
    handler d priority 3 \{ read x }
    """

  expect races_in(source)
    == ["a read x 2 < b write x 3", "a write x 2 < c read x 4", "b write x 3 < c read x 4"]
}

test "a tie goes to the first handler, even if the other's access comes first" {
  source = """
    function early \{ write x }
    handler first priority 9223372036854775807 \{ call later call late }
    handler second priority 9223372036854775807 \{ call early call late }
    function late \{ write x }
    function later \{ write x }
    handler low priority 0 \{ read x }
    variable x
    """

  expect races_in(source) == ["low read x 6 < first write x 4"]
}

test "a statement can race with itself" {
  source = `handler a priority 1 { call read } handler b priority 2 { call read } `
    + `function read { write write } variable write`
  expect races_in(source) == ["a write write 1 < b write write 1"]
  expect analysis.analyze(source).reported_names() == ["read"]

  Race { preempted, preempting } = Races.of(analysis.analyze(source)).race(0)
  expect preempted.site == Site { routine: 2, at: 0 } and preempting.site == preempted.site
}
