import ./analysis

fn names_in(source: Str) -> RaceNames { RaceNames.of(Races.of(analysis.analyze(source))) }

// A program in which each access in `f` and `g` races.
fn program_with(f: Str, g: Str = "") -> Text {
  """
    variable x variable y
    handler low priority 1 \{ call f call g } handler high priority 2 \{ write x write y }
    function f \{ {f} } function g \{ {g} }
    """
}

test "a race is new if its variable, its body or its kind of access is" {
  found = names_in(program_with("read x write x write y", "write x"))
  expect found.new_since(names_in(program_with("write x"))) == [0, 2, 3]
  expect found.new_since(RaceNames {}) == [0, 1, 2, 3]
  expect found.new_since(found) == []
}

test "lines, paths, handlers and the order of the definitions don't make a race new" {
  moved = """
    function g \{ read y } function outer \{ call g call f } variable z variable y
    function f \{ mask unmask write x } variable x
    handler dma priority 9 \{ read x write y } handler idle priority 0 \{ call outer }
    """

  expect names_in(moved).entries.size == 2
  expect names_in(moved).new_since(names_in(program_with("write x", "read y"))) == []
}

test "a race is new if its variable and its body have swapped names" {
  handlers = (`handler a priority 1 { call f } handler b priority 2 { call f }`)
  was = names_in(handlers + `function f { write x } variable x`)
  now = names_in(handlers.replace("call f", "call x") + `function x { write f } variable f`)
  expect now.new_since(was) == [0]
}

expect names_in(program_with("")) == RaceNames {}
