import ./analysis

test "pages of any size add up to all of the races, whichever name is long" (max_bytes: u16) {
  long = "n".repeat(500)
  (prefix, body, handler) = each((long[..], "f", "a"), ("v", long[..], "a"), ("v", "f", long[..]))
  variables = List.filled_by(20, n => "{prefix}{n}")
  source = """
    handler {handler} priority 1 \{ call {body} } handler b priority 2 \{ call {body} }
    function {body} \{ {variables.map(name => "write {name}").join(" ")} }
    {variables.map(name => "variable {name}").join(" ")}
    """

  found = Races.of(analysis.analyze(source))
  var names = List<Text>(), next: Int? = 0
  while next is some(from) {
    part = page(found, Set(), Wanted { from }, max_bytes)
    expect not part.races.is_empty()
    expect json.encode(part.races[..part.races.size - 1]).size <= Int(max_bytes) + 2
    names.append(part.races.map(race => race.variable))
    next = part.next
  }

  expect names == variables
  expect page(found, Set(), Wanted { from: 99 }, max_bytes) == Page { races: [], next: none }
}
