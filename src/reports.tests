import ./witnesses { Step }

const source = """
  handler timer priority 1 \{
    mask call flush unmask
    call log
  }
  handler uart priority 2 \{ call flush call log }
  function log \{
    call flush
  }
  function unused \{ }
  function flush \{ }
  """

test "a report names each call on its two paths, and its line" {
  reports = page(analysis.analyze(source), Set(), Wanted {}, 1000).reports
  expect reports.map(report => report.function) == ["log", "flush"]
  expect reports[1] == Report {
    function: "flush",
    line: 10,
    is_new: false,
    preempted: Witness {
      handler: "timer",
      priority: 1,
      path: [Step { call: "log", line: 3 }, Step { call: "flush", line: 7 }],
    },
    preempting: Witness { handler: "uart", priority: 2, path: [Step { call: "flush", line: 5 }] },
  }
}

test "new reports are marked, and can be asked for alone" {
  (found, new) = (analysis.analyze(source), Set.of([Text("flush")]))
  expect page(found, new, Wanted {}, 1000).reports.map(report => report.is_new) == [false, true]
  only_new = page(found, new, Wanted { only_new: true }, 0)
  expect only_new.reports.map(report => report.function) == ["flush"] and only_new.next is none
}

test "pages of any size add up to all of the reports" (max_bytes: u16) {
  var lines: List<Text> = [`handler a priority 1 { call f0 } handler b priority 2 { call f0 }`]
  for n in 0..20 {
    lines.push("function f{n} \{ call f{(n + 1) % 20} } function unused{n} \{ }")
  }

  found = analysis.analyze(lines.join("\n"))

  var names = List<Text>(), next: Int? = 0
  while next is some(from) {
    part = page(found, Set(), Wanted { from }, max_bytes)
    expect not part.reports.is_empty()
    expect json.encode(part.reports[..part.reports.size - 1]).size <= Int(max_bytes) + 2
    names.append(part.reports.map(report => report.function))
    next = part.next
  }

  expect names == List.filled_by(20, n => "f{n}")
}

test "a page ends at the first report that it's too full for" {
  // The report of `log` counts as 208 bytes, and `flush` is the fifth routine.
  found = analysis.analyze(source)
  expect page(found, Set(), Wanted {}, 207).next == 4
  expect page(found, Set(), Wanted {}, 208).next is none
}

expect page(analysis.analyze(source), Set(), Wanted { from: 99 }, 1000)
  == Page { reports: [], next: none }

test "a saved submission's reports are sent only if they're still the ones that it was judged by" {
  saved = Contents { source: copy source.bytes, reported: ["log", "flush"], new: ["flush"] }
  text = saved_page(saved, Wanted { only_new: true }, 1000) else panic("nothing has changed")
  expect json.decode<Page>(text).reports.map(report => report.function) == ["flush"]

  // These stand for rows that another release saved.
  other = each(
    Contents { ..saved, reported: ["flush"] },
    Contents { ..saved, reported: ["unused", "flush"] },
    Contents { ..saved, source: copy "a program that's now refused".bytes },
  )

  expect saved_page(other, Wanted {}, 1000) is none
}
