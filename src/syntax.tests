test "a program is read with its lines, priorities and callees" {
  source = [
    "# A comment may say unmask or }.",
    `handler timer priority 3 {`,
    "  mask  # and so may this",
    "  call log_2",
    "",
    "  unmask",
    "}",
    `function log_2{call log_2}`,
  ].join(each("\n", "\r\n", "\r"))

  timer_body: List<Statement> = [
    Statement { line: 3, action: :mask },
    Statement { line: 4, action: :call(1) },
    Statement { line: 6, action: :unmask },
  ]

  expect parse(each("", "\u{feff}") + source).routines == [
    Routine { name: "timer", line: 2, priority: 3, body: timer_body },
    Routine {
      name: "log_2",
      line: 8,
      priority: none,
      body: [Statement { line: 8, action: :call(1) }],
    },
  ]
}

// Parses `rest` as the second line of a program that has a handler.
fn refusal_of(rest: Str) -> (Fault, Int)? {
  _ = parse("handler h priority 0 \{ }\n{rest}") catch e { return (e.fault, e.line) }
  none
}

test "bad syntax is refused with its line" {
  rest = each(
    "mask",
    "}",
    "function",
    "function f",
    `function 9f { }`,
    `function mask { }`,
    `function é { }`,
    `function f priority 1 { }`,
    `function f { call }`,
    `function f { call unmask }`,
    `function f { masks }`,
    `function f { mask; }`,
    `handler g { }`,
    `handler g priority { }`,
    `handler g priority -1 { }`,
    `handler g priority 1x { }`,
    `handler g priority 1_0 { }`,
    `handler g priority 9223372036854775808 { }`,
    "function f \{\nmask\n# the end",
  )

  expect refusal_of(rest) == (:bad_syntax, 2)
}

expect refusal_of(`handler g priority 9223372036854775807 { }`) is none
expect refusal_of(`function h { }`) == (:duplicate_name, 2)
expect refusal_of("function f \{\ncall F }") == (:unknown_function, 3)
expect refusal_of(`function f { call h }`) == (:call_to_handler, 2)

test "a program needs a handler" {
  expect parse(each("", "# nothing", `function f { }`)) fails Refusal { fault: :no_handler, .. }
}

test "any text is read, or refused with one of its lines" (picks: List<u8>, tail: Text) {
  pieces = [`handler h priority 1 {`, `function f {`, "call", "f", "mask", "unmask", "}", "\n", "#"]
  source = picks.map(pick => pieces[pick % pieces.size]).join(" ") + tail
  _ = parse(source) catch e {
    expect 1 <= e.line <= source.count("\n") + source.count("\r") + 1
  }
}
