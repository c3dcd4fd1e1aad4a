// What's reported when two handlers with these bodies and priorities share the functions below.
fn reported(low: Str, high: Str = "call shared", priorities: (Int, Int) = (1, 2)) -> List<Text> {
  source = """
    handler low priority {priorities.0} \{ {low} }
    handler high priority {priorities.1} \{ {high} }
    function shared \{ }
    function outer \{ call shared }
    function careful \{ mask call shared unmask }
    function recursive \{ call recursive call shared }
    function lock \{ mask }
    function unlock \{ unmask }
    function window \{ unmask call shared mask }
    function uses_helpers \{ call lock call window call unlock }
    function unused \{ call shared }
    """

  analyze(source).reported_names()
}

test "a function is reported if the lower handler reaches it unmasked" {
  low = each("call shared", "call outer", "call recursive", "mask unmask call shared")
  expect reported(low) == ["shared"]
  expect reported("call outer", "call outer") == ["shared", "outer"]
}

test "a function that only one handler reaches isn't reported" {
  expect reported("") == []
  expect reported("call shared call shared", "") == []
}

test "a function that the lower handler reaches only masked isn't reported" {
  low = each(
    "mask call shared unmask",
    "mask call outer",
    "mask mask unmask call shared unmask",
    "call careful",
    "call lock call shared call unlock",
    "mask mask call window",
  )

  expect reported(low) == []
}

test "one unmasked path is enough" {
  low = each(
    "call careful call shared",
    "call outer mask call outer",
    "call lock call unlock call outer",
  )
  expect reported(low) == ["shared"]
}

test "a mask in the higher handler protects nothing" {
  expect reported("call shared", "call careful") == ["shared"]
  expect reported("call careful", "call careful") == ["careful"]
}

test "a function that lifts its caller's mask isn't reported, but what it then calls is" {
  expect reported("mask call window", "mask call window") == ["shared"]
}

test "only a higher priority preempts" {
  expect reported("call shared", priorities: (2, 2)) == []
  expect reported("call careful", priorities: (1, 2)) == []
  expect reported("call careful", priorities: (2, 1)) == ["shared"]
  expect reported("call shared", priorities: (0, Int.max_value())) == ["shared"]
}

test "the paths are the shortest from the lowest unmasked handler and from the highest" {
  source = """
    handler masked priority 0 \{ mask call f }
    handler middle priority 2 \{ call f }
    handler low priority 1 \{ mask call f unmask call far call near }
    handler high priority 3 \{ call far }
    handler tied priority 3 \{ call f }
    function far \{ call near }
    function near \{ call f }
    function f \{ }
    """

  some(hazard) = analyze(source).hazard(7) else panic("f is reported")
  expect hazard.preempted.handler == 2 and hazard.preempting.handler == 3
  expect hazard.preempted.calls.map(site => (site.routine, site.at)) == [(2, 4), (6, 0)]
  expect hazard.preempting.calls.map(site => site.routine) == [3, 5, 6]
}
