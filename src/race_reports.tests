test "pages of any size add up to all of the races, whichever name is long" (max_bytes: u16) {
  long = "n".repeat(500)
  (prefix, body, handler) = each((long[..], "f", "a"), ("v", long[..], "a"), ("v", "f", long[..]))
  variables = List.filled_by(20, n => "{prefix}{n}")
  source = """
    handler {handler} priority 1 \{ call {body} } handler b priority 2 \{ call {body} }
    function {body} \{ {variables.map(name => "write {name}").join(" ")} }
    {variables.map(name => "variable {name}").join(" ")}
    """

  found = Races.of(analysis.analyze(source))
  var names = List<Text>(), next: Int? = 0
  while next is some(from) {
    part = page(found, Set(), Wanted { from }, max_bytes)
    expect not part.races.is_empty()
    expect json.encode(part.races[..part.races.size - 1]).size <= Int(max_bytes) + 2
    names.append(part.races.map(race => race.variable))
    next = part.next
  }

  expect names == variables
  expect page(found, Set(), Wanted { from: 99 }, max_bytes) == Page { races: [], next: none }
}

test "a page ends at the first race that it's too full for" {
  source = """
    variable count
    handler timer priority 1 \{ call tick }
    handler uart priority 2 \{ write count }
    function tick \{ read count write count }
    """

  // The first race counts as 281 bytes.
  found = Races.of(analysis.analyze(source))
  expect page(found, Set(), Wanted {}, 280).next == 1
  expect page(found, Set(), Wanted {}, 281).next is none
}

test "a saved submission's races are sent only if they're still the ones that it was judged by" {
  source = `variable x handler a priority 1 { read x write x } handler b priority 2 { write x }`
  races = findings.Findings.of(source).races
  saved = Contents { source: copy source.bytes, reported: [], new: [], races, new_races: [1] }
  text = saved_page(saved, Wanted { only_new: true }, 1000) else panic("nothing has changed")
  expect json.decode<Page>(text).races.map(race => race.preempted.access) == [:write]

  // These stand for rows that another release saved.
  other = each(
    Contents { ..saved, races: RaceNames {} },
    Contents { ..saved, races: RaceNames { ..races, entries: races.entries.reversed() } },
    Contents { ..saved, source: copy "a program that's now refused".bytes },
  )

  expect saved_page(other, Wanted {}, 1000) is none
}
