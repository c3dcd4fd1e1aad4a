// Reads a program's source. README.md describes the language.
import scan
import ./program { Access, Action, Fault, Kind, Program, Refusal, Routine, Statement }

const word_bytes = ascii_set_where(c => c.is_letter() or c.is_digit() or c == '_')

// These can't be names. `variable`, `read` and `write` can, since older programs use them as names.
const keywords: List<Text> = ["handler", "function", "priority", "call", "mask", "unmask"]

// A definition whose statements still go by name, since a name may be defined after it's used.
data Draft { name: Str, line: Int, sort: Sort, body: List<DraftStatement> }
type Sort = handler(Int) | function | variable
data DraftStatement { line: Int, action: DraftAction }
type DraftAction = call(Str) | mask | unmask | access(Kind, Str)

// A baseline knows a routine or a variable only by its name, so accepting one mustn't accept
// another.
pub spec fn has_distinct_names(program: Program) -> Bool {
  Program { routines, variables } = program
  (every j in 0..routines.size {
    every i in 0..j { routines[i].name != routines[j].name }
  })
    and every j in 0..variables.size {
      every i in 0..j { variables[i] != variables[j] }
    }
}

pub fn parse(source: Str) -> Program {
  claim if succeeds { has_distinct_names(result) }

  // Files that were joined may each begin with a byte order mark. A lone CR has to end a comment
  // too, or the code after it would silently go unchecked.
  text = source.replace("\u{feff}", " ").replace("\r\n", "\n").replace("\r", "\n")
  var parser = Parser(text), drafts = List<Draft>()
  while parser.scanner.skip_to_token() is not none { drafts.push(parser.definition()) }

  // Otherwise a script that uploaded an empty file by mistake would pass.
  if drafts.all(draft => draft.sort is not :handler(_)) {
    fail Refusal { fault: :no_handler, line: 1, detail: "the program has no handler" }
  }

  resolve(drafts)
}

type Parser { scanner: scan.Scanner, lines: scan.LineIndex }

fn Parser.new(source: Str) -> Parser {
  Parser { scanner: scan.new(source, scan.Comments { line: "#" }), lines: scan.LineIndex(source) }
}

// The line of the next token.
fn Parser.next_line(edit self) -> Int {
  _ = @scanner.skip_to_token()
  @lines.line_at(@scanner.offset())
}

fn expected(what: Str, line: Int) -> Refusal {
  Refusal { fault: :bad_syntax, line, detail: "expected {what}" }
}

fn Parser.definition(edit self) -> Draft {
  line = @next_line()
  match @scanner.eat_word(word_bytes) {
    "handler" => Draft { name: @name(), line, sort: :handler(@priority()), body: @body() }
    "function" => Draft { name: @name(), line, sort: :function, body: @body() }
    "variable" => Draft { name: @name(), line, sort: :variable, body: [] }
    else => fail expected("`handler`, `function` or `variable`", line)
  }
}

fn Parser.name(edit self) -> Str {
  line = @next_line()
  name = @scanner.eat_word(word_bytes)
  if name.is_empty() or name[0].is_digit() or keywords.has(name) { fail expected("a name", line) }
  name
}

fn Parser.priority(edit self) -> Int {
  line = @next_line()
  if not @scanner.eat_keyword("priority", word_bytes) { fail expected("`priority`", line) }
  number_line = @next_line()
  @scanner.eat_word(word_bytes).to_int()
    else fail expected("a priority from 0 to {Int.max_value()}", number_line)
}

fn Parser.body(edit self) -> List<DraftStatement> {
  line = @next_line()
  if not @scanner.eat_token("\{") { fail expected("`\{`", line) }
  var body = List<DraftStatement>()
  while not @scanner.eat_token("}") {
    if @scanner.is_at_end() { fail expected("a `}` to close this `\{`", line) }
    body.push(@statement())
  }

  body
}

fn Parser.statement(edit self) -> DraftStatement {
  line = @next_line()
  action: DraftAction = match @scanner.eat_word(word_bytes) {
    "call" => :call(@name())
    "mask" => :mask
    "unmask" => :unmask
    "read" => :access(:read, @name())
    "write" => :access(:write, @name())
    else => fail expected("`call`, `mask`, `unmask`, `read`, `write` or `}`", line)
  }

  DraftStatement { line, action }
}

// `index` is a variable's place among the variables, or a routine's among the routines.
data Defined { line: Int, sort: Sort, index: Size }

fn resolve(drafts: [Draft]) -> Program {
  claim if succeeds { has_distinct_names(result) }

  var names = Map<Str, Defined>(), routine_count: Size = 0, variables = List<Text>()
  for index, Draft { name, line, sort, .. } in drafts {
    invariant every done in 0..index { names.has(drafts[done].name) }
    invariant every variable in variables { names.has(variable) }

    invariant every j in 0..index {
      every i in 0..j { drafts[i].name != drafts[j].name }
    }

    if names.get(name) is some(first) {
      detail = "`{name}` is already defined on line {first.line}"
      fail Refusal { fault: :duplicate_name, line, detail }
    }

    if sort is :variable {
      names[name] = Defined { line, sort, index: variables.size }
      variables.push(name)
    } else {
      names[name] = Defined { line, sort, index: routine_count }
      routine_count += 1
    }
  }

  var routines = List<Routine>()
  for index, Draft { name, line, sort, body } in drafts {
    invariant every i in 0..routines.size {
      every later in index..drafts.size { routines[i].name != drafts[later].name }
    }

    priority = match sort {
      :handler(number) => some(number)
      :function => none
      :variable => continue
    }

    routines.push(Routine {
      name,
      line,
      priority,
      body: body.map(it => resolve_statement(it, names)),
    })
  }

  Program { routines, variables }
}

fn resolve_statement(draft: DraftStatement, names: Map<Str, Defined>) -> Statement {
  line = draft.line
  action: Action = match draft.action {
    :mask => :mask
    :unmask => :unmask
    :call(name) => :call(function_named(name, line, names))
    :access(kind, name) => :access(Access { variable: variable_named(name, line, names), kind })
  }

  Statement { line, action }
}

fn function_named(name: Str, line: Int, names: Map<Str, Defined>) -> Size {
  defined = names.get(name)
    else fail Refusal { fault: :unknown_function, line, detail: "`{name}` isn't defined" }
  match defined.sort {
    :function => defined.index
    :handler(_) => {
      detail = "`{name}` is a handler, and only a function can be called"
      fail Refusal { fault: :call_to_handler, line, detail }
    }
    :variable => {
      detail = "`{name}` is a variable, and only a function can be called"
      fail Refusal { fault: :unknown_function, line, detail }
    }
  }
}

fn variable_named(name: Str, line: Int, names: Map<Str, Defined>) -> Size {
  if names.get(name) is some(defined) and defined.sort is :variable { return defined.index }
  fail Refusal { fault: :unknown_variable, line, detail: "`{name}` isn't a variable" }
}
