// Which sources are read, and what a build script is told of one that's refused.
import server/scenarios
import ../main { with_server }
import ./clients { listed_ids, races_of, sign_up, submit }
import ./programs { counter, safe_program, sharing }
import ./replies { is_saved, race_counts }

with scenarios

test "a byte that isn't UTF-8 may be in a comment, and nowhere else" {
  with_server(() => {
    ann = sign_up("ann")
    expect submit(ann, concat([safe_program, "# ", [0xb5]])).status() == 201
    expect submit(ann, concat([safe_program, "\n", [0xb5]])).int_at("line") == 2
  })
}

const mark = "\u{feff}"

test "files that each begin with a byte order mark can be joined" {
  with_server(() => {
    ann = sign_up("ann")
    joined = submit(ann, "{each("", mark)}variable a{each("\n", "\r\n")}{mark}{counter()}")
    expect is_saved(joined) and race_counts(joined) == (1, 1)
    page = races_of(ann, joined)
    expect page.text_at("races.0.preempted.access") == "write"
    expect page.int_at("races.0.preempted.line") == 5
    expect page.text_at("races.0.preempting.access") == "read"
    expect page.int_at("races.0.preempting.line") == 4
  })
}

test "a byte order mark may be between any two words, but not inside one" {
  source = each("{mark}{mark}{counter()}{mark}", "function f \{ }{mark}{counter()}")
  with_server(() => {
    ann = sign_up("ann")
    reply = submit(ann, source)
    expect is_saved(reply) and race_counts(reply) == (1, 1)
    split = submit(ann, counter().replace("timer", "ti{mark}mer"))
    expect split.status() == 422 and split.text_at("error") == "bad_syntax"
    expect split.int_at("line") == 2
  })
}

test "a misused variable is refused with its line" {
  (source, code, line) = each(
    (counter(uart: "read tick"), "unknown_variable", 3),
    (counter(uart: "call count"), "unknown_function", 3),
    (counter() + "\nvariable tick", "duplicate_name", 5),
  )

  with_server(() => {
    reply = submit(sign_up("ann"), source)
    expect reply.status() == 422 and reply.text_at("error") == code and reply.int_at("line") == line
  })
}

test "an unmatched unmask is refused with its line, and nothing is saved" {
  with_server(() => {
    ann = sign_up("ann")
    reply = submit(ann, sharing(["log"]) + "\nhandler dma priority 3 \{\n  unmask\n}")
    expect reply.status() == 422 and reply.text_at("error") == "unmatched_unmask"
    expect reply.int_at("line") == 5 and reply.text_at("message").starts_with("line 5: ")
    expect listed_ids(ann).size == 0
  })
}

fn expect_refusal(source: Str, code: Str, message: Str) {
  with_server(() => {
    reply = submit(sign_up("ann"), source)
    expect reply.status() == 422 and reply.text_at("error") == code
    expect reply.text_at("message") == message
  })
}

test "an unmatched unmask's message says where its path starts" {
  (body, origin) = each(("", "unlock"), ("call unlock", "h"))
  expect_refusal(
    "handler h priority 1 \{ {body} }\nfunction unlock \{ unmask }",
    "unmatched_unmask",
    "line 2: this unmask has no matching mask before it, on a path from `{origin}`",
  )
}

test "an unbalanced recursion's message says which way it's unbalanced" {
  (handler, function, rule) = each(
    ("call r", "mask call r", "has to unmask all that it masks"),
    ("mask call r", "unmask mask call r", "can't unmask what its caller masked"),
  )

  expect_refusal(
    "handler h priority 1 \{ {handler} }\nfunction r \{ {function} }",
    "unbalanced_recursion",
    "line 2: `r` is recursive, so it {rule}",
  )
}

test "the message for a program that's too deep gives the limit" {
  var source = "handler h priority 1 \{ call m30 }\nfunction m0 \{ mask }\n"
  for n in 1..=30 {
    source.add("function m{n} \{ call m{n - 1} call m{n - 1} }\n")
  }

  expect_refusal(
    source,
    "nested_too_deeply",
    "line 32: masks or unmasks nest more than 1,000,000,000 deep",
  )
}
