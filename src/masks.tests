import ./program { Fault }
import ./syntax

fn refusal_of(lines: [Str]) -> (Fault, Int)? {
  _ = follow(syntax.parse(lines.join("\n"))) catch e { return (e.fault, e.line) }
  none
}

test "masks nest, and each unmask needs one of its own" {
  expect refusal_of([`handler h priority 1 {`, "mask mask", "unmask", "unmask }"]) is none
  expect refusal_of([`handler h priority 1 {`, "mask", "unmask", "unmask }"])
    == (:unmatched_unmask, 4)
}

test "a later mask doesn't match an unmask" {
  expect refusal_of([`handler h priority 1 {`, "unmask", "mask }"]) == (:unmatched_unmask, 2)
}

test "a handler may end with interrupts masked, which matches nothing in the next" {
  expect refusal_of([`handler h priority 1 { mask }`]) is none
  expect refusal_of([`handler h priority 1 { mask }`, `handler g priority 2 { unmask }`])
    == (:unmatched_unmask, 2)
}

const lock = `function lock { mask }`
const unlock = `function unlock { unmask }`

test "a mask carries across calls and returns" {
  body = each("call lock call unlock", "mask call unlock", "call lock call unlock call lock unmask")
  expect refusal_of([lock, unlock, "handler h priority 1 \{ {body} }"]) is none
}

test "an unmask is refused if any one path to it has no mask" {
  matched = `handler h priority 1 { call lock call unlock }`
  unmatched = each("call unlock", "mask call unlock call unlock")
  expect refusal_of([lock, unlock, matched, "handler g priority 2 \{ {unmatched} }"])
    == (:unmatched_unmask, 2)
}

test "the line is that of the first unmask to run out of masks" {
  lines = [`handler h priority 1 { mask call f }`, `function f { unmask`, "unmask", "unmask }"]
  expect refusal_of(lines) == (:unmatched_unmask, 3)
}

test "a function that nothing calls has no mask before it" {
  expect refusal_of([`handler h priority 1 { }`, unlock]) == (:unmatched_unmask, 2)
}

test "a recursive function has to leave the mask as it found it" {
  handler = `handler h priority 1 { mask call f }`
  expect refusal_of([handler, `function f { call lock call f call unlock }`, lock, unlock]) is none
  expect refusal_of([handler, `function f { mask call f }`]) == (:unbalanced_recursion, 2)
  expect refusal_of([handler, `function f { call g }`, `function g { call f mask }`])
    == (:unbalanced_recursion, 3)
  expect refusal_of([handler, `function f {`, "unmask call f mask }"]) == (:unmatched_unmask, 3)
}

test "a mask that's left on by another function of the cycle is blamed, and not the unmask" {
  (f, g) = (`function f { call g unmask }`, `function g { mask call f }`)
  handler = each(`handler h priority 1 { call f }`, `handler h priority 1 { call g }`)
  expect refusal_of([handler, f, g]) == (:unbalanced_recursion, 3)
  expect refusal_of([handler, g, f]) == (:unbalanced_recursion, 2)
}

test "an unmask in a recursion is only called unmatched if a path has no mask for it" {
  (masked, bare) = (`handler h priority 1 { mask call f }`, `handler h priority 1 { call f }`)
  (head, tail) = (`function f {`, "unmask mask call f }")
  expect refusal_of([masked, head, tail]) == (:unbalanced_recursion, 3)
  expect refusal_of([bare, head, tail]) == (:unmatched_unmask, 3)

  // The handler's mask matches the first unmask, and nothing matches the second.
  expect refusal_of([masked, `function f { unmask`, "unmask mask mask call f }"])
    == (:unmatched_unmask, 3)
}

test "a recursion that's slow to run out of masks is still refused with the unmask's line" {
  (masks, fault) = each((31, Fault.unmatched_unmask), (32, Fault.unbalanced_recursion))
  handler = "handler h priority 1 \{ {"mask ".repeat(masks)} call f }"
  expect refusal_of([handler, `function f {`, "unmask call f mask }"]) == (fault, 3)
}

test "a stray unmask at the far end of a long recursion is unmatched, whatever the source's order" {
  var lines: List<Text> = [`function f0 { unmask call f1 }`]
  for n in 1..100 { lines.push("function f{n} \{ call f{n - 1} call f{n + 1} }") }
  lines.push(`function f100 { call f99 }`)
  (functions, handler) = (lines.join("\n"), `handler h priority 1 { call f100 }`)
  expect refusal_of([handler, functions]) == (:unmatched_unmask, 2)
  expect refusal_of([functions, handler]) == (:unmatched_unmask, 1)
}

// Each function calls the one before it twice, so the last runs the statement 2^levels times.
fn doubling(name: Str, statement: Str, levels: Int) -> Text {
  var lines: List<Text> = ["function {name}0 \{ {statement} }"]
  for n in 1..=levels {
    lines.push("function {name}{n} \{ call {name}{n - 1} call {name}{n - 1} }")
  }

  lines.join("\n")
}

test "a depth that doubles with each call is refused before it overflows" {
  expect refusal_of([doubling("f", "mask", 70), `handler h priority 1 { call f70 }`])
    == (:nested_too_deeply, 31)
}

test "a stray unmask is refused with its line, however many paths lead to it" {
  levels = each(29, 30, 70)
  caller = each(
    "handler h priority 1 \{ call f{levels} }",
    "handler h priority 1 \{ mask mask call f{levels} unmask unmask }",
    "handler h priority 1 \{ call r } function r \{ call r call f{levels} call f{levels} }",
  )

  expect refusal_of([doubling("f", "unmask", levels), caller]) == (:unmatched_unmask, 1)
}

test "an unmatched unmask is refused with its line, however deep masks go after it" {
  handler = "handler h priority 1 \{ call u31 {"call m29 ".repeat(each(3, 4, 5))}}"
  expect refusal_of([handler, doubling("u", "unmask", 31), doubling("m", "mask", 29)])
    == (:unmatched_unmask, 2)
}

test "an unmatched unmask is refused with its line, however deep masks go in another handler" {
  (stray, deep) = (`handler g priority 2 { unmask }`, `handler h priority 1 { call m30 }`)
  masks = doubling("m", "mask", 30)
  expect refusal_of([stray, deep, masks]) == (:unmatched_unmask, 1)
  expect refusal_of([deep, masks, stray]) == (:unmatched_unmask, 33)
  expect refusal_of([deep, masks]) == (:nested_too_deeply, 32)
}

test "an unmask that has a mask isn't blamed when a program is too deep" {
  (masks, unmasks) = (doubling("m", "mask", 31), doubling("u", "unmask", 30))
  leak = `handler h priority 1 { call r call u30 } function r { mask call r }`
  expect refusal_of([unmasks, leak]) == (:nested_too_deeply, 31)
  expect refusal_of([masks, unmasks, `handler h priority 1 { call m31 call u30 }`])
    == (:nested_too_deeply, 31)

  // Here only the unmasks pass the limit.
  halves = `handler h priority 1 { call m29 call f } function f { call m29 call u30 }`
  expect refusal_of([unmasks, doubling("m", "mask", 29), halves]) == (:nested_too_deeply, 31)
}

// Calls of `doubling`'s functions that together run its statement this many times.
fn calls_adding_to(name: Str, count: Int) -> Text {
  var calls = ""
  for level in 0..30 {
    if ((count >> level) & 1) == 1 { calls.add("call {name}{level} ") }
  }

  calls
}

test "masks may nest right up to the limit, and no further" {
  (count, refusal) =
    each((1_000_000_000, none), (1_000_000_001, some((Fault.nested_too_deeply, 2))))
  handler = "handler h priority 1 \{\n{calls_adding_to("m", count)} }"
  expect refusal_of([handler, doubling("m", "mask", 29)]) == refusal
}

test "a handler may go right up to the limit before it runs out of masks" {
  handler = "handler h priority 1 \{ {calls_adding_to("m", 1_000_000_000)} call u30 }"
  deep = `handler g priority 2 { call m30 }`
  expect refusal_of([doubling("u", "unmask", 30), handler, doubling("m", "mask", 30), deep])
    == (:unmatched_unmask, 1)
}
