import random

test "a program is read with its lines, priorities and callees" {
  source = [
    "# A comment may say unmask or }.",
    `handler timer priority 3 {`,
    "  mask  # and so may this",
    "  call log_2",
    "",
    "  unmask",
    "}",
    `function log_2{call log_2}`,
  ].join(each("\n", "\r\n", "\r"))

  timer_body: List<Statement> = [
    Statement { line: 3, action: :mask },
    Statement { line: 4, action: :call(1) },
    Statement { line: 6, action: :unmask },
  ]

  expect parse(each("", "\u{feff}") + source).routines == [
    Routine { name: "timer", line: 2, priority: 3, body: timer_body },
    Routine {
      name: "log_2",
      line: 8,
      priority: none,
      body: [Statement { line: 8, action: :call(1) }],
    },
  ]
}

// Parses `rest` as the second line of a program that has a handler.
fn refusal_of(rest: Str) -> (Fault, Int)? {
  _ = parse("handler h priority 0 \{ }\n{rest}") catch e { return (e.fault, e.line) }
  none
}

test "bad syntax is refused with its line" {
  rest = each(
    "mask",
    "}",
    "function",
    "function f",
    `function 9f { }`,
    `function mask { }`,
    `function é { }`,
    `function f priority 1 { }`,
    `function f { call }`,
    `function f { call unmask }`,
    `function f { masks }`,
    `function f { mask; }`,
    "variable",
    "variable mask",
    `variable x { }`,
    "read h",
    `function f { variable x }`,
    `function f { read }`,
    `function f { write mask }`,
    `handler g { }`,
    `handler g priority { }`,
    `handler g priority -1 { }`,
    `handler g priority 1x { }`,
    `handler g priority 1_0 { }`,
    `handler g priority 9223372036854775808 { }`,
    "function f \{\nmask\n# the end",
  )

  expect refusal_of(rest) == (:bad_syntax, 2)
}

expect refusal_of(`handler g priority 9223372036854775807 { }`) is none
expect refusal_of(`function h { }`) == (:duplicate_name, 2)
expect refusal_of("function f \{\ncall F }") == (:unknown_function, 3)
expect refusal_of(`function f { call h }`) == (:call_to_handler, 2)

test "only a variable can be read or written, and it can't be called" {
  access = "{each("read", "write")} {each("h", "f", "X")}"
  expect refusal_of("variable x function f \{\n{access} }") == (:unknown_variable, 3)
  expect refusal_of("variable x function f \{\ncall x }") == (:unknown_function, 3)
}

test "variables share their names with routines, and the later definition is refused" {
  (first, second) = each(
    ("variable x", "variable x"),
    ("variable x", `function x { }`),
    ("variable x", `handler x priority 1 { }`),
    (`function x { }`, "variable x"),
    ("", "variable h"),
  )

  expect refusal_of("{first}\n{second}") == (:duplicate_name, 3)
}

test "the words for variables are still valid names" {
  program =
    parse(`variable write handler variable priority 1 { call read } function read { write write }`)
  expect program.variables == ["write"]
  expect program.routines.map(routine => (routine.name, routine.body[0].action))
    == [("variable", :call(1)), ("read", :access(Access { variable: 0, kind: :write }))]
}

test "a program needs a handler" {
  expect parse(each("", "# nothing", `function f { }`, "variable x")) fails Refusal {
    fault: :no_handler,
    ..,
  }
}

test "any text is read, or refused with one of its lines" (picks: List<u8>, tail: Text) {
  pieces = [
    `handler h priority 1 {`,
    `function f {`,
    "call",
    "f",
    "mask",
    "unmask",
    "}",
    "\n",
    "#",
    "variable",
    "read",
    "write",
  ]
  source = picks.map(pick => pieces[pick % pieces.size]).join(" ") + tail
  _ = parse(source) catch e {
    expect 1 <= e.line <= source.count("\n") + source.count("\r") + 1
  }
}

// Writes a program with every kind of gap between its words, and counts the lines as it goes.
type Writer { rng: random.Rng, source: Text = "", line: Int = 1 }

// Returns the line that the word is on.
fn Writer.write(edit self, word: Str) -> Int {
  gaps = [
    (" ", 0),
    ("\t ", 0),
    (" \n", 1),
    (" \r\n", 1),
    (" \r", 1),
    ("\n\r\r\n", 3),
    ("# é } unmask\n", 1),
    ("#\r", 1),
    ("\u{feff}", 0),
    ("\u{feff}\u{feff}\n\u{feff}", 1),
    ("\r\u{feff}\n", 2),
    ("# \u{feff} } unmask\u{feff}\n", 1),
  ]
  (gap, breaks) = gaps[@rng.below(gaps.size)]
  @source.add("{gap}{word}")
  @line += breaks
  @line
}

test "a valid program is read back as it was written, however it's laid out" (seed: Int) {
  // These are near misses of the keywords and of each other. The first two are handlers.
  names = ["handler_", "Mask", "masks", "call1", "_", "f", "F", "unmask_all"]
  variables: List<Text> = ["read", "write", "variable", "reads"]
  var writer = Writer { rng: random.new(seed) }, routines = List<Routine>()
  for index, name in names {
    if index % 2 == 0 {
      _ = (writer.write("variable"), writer.write(variables[index / 2]))
    }

    priority = if index < 2 { some(writer.rng.below(1 << 40)) } else { none }
    line = writer.write(if priority is none { "function" } else { "handler" })
    _ = writer.write(name)
    if priority is some(number) { _ = (writer.write("priority"), writer.write("{number}")) }
    _ = writer.write("\{")

    var body = List<Statement>()
    for _ in 0..writer.rng.below(5) {
      body.push(match writer.rng.below(names.size + 2) {
        0 => Statement { line: writer.write("mask"), action: :mask }
        1 => Statement { line: writer.write("unmask"), action: :unmask }
        8 | 9 => {
          access = Access { variable: writer.rng.below(4), kind: Kind.all[writer.rng.below(2)] }
          access_line = writer.write(access.kind.name)
          _ = writer.write(variables[access.variable])
          Statement { line: access_line, action: :access(access) }
        }
        callee => {
          call_line = writer.write("call")
          _ = writer.write(names[callee])
          Statement { line: call_line, action: :call(callee) }
        }
      })
    }

    _ = writer.write("}")
    routines.push(Routine { name, line, priority, body })
  }

  expect parse(writer.source) == Program { routines, variables }
}

fn outcome_of(source: Str) -> (Program?, Refusal?) {
  (parse(source) catch refusal { return (none, refusal) }, none)
}

test "a byte order mark does what a space would, wherever it's put" {
  source = "variable x\r\nhandler h priority 10\{read x # } unmask\rcall f}\nfunction f\{}#"
  at = each(0..=source.size)
  with_gap = source[..at] + each("", " ") + "~".repeat(each(1, 3)) + source[at..]
  expect outcome_of(with_gap.replace("~", "\u{feff}")) == outcome_of(with_gap.replace("~", " "))
}
