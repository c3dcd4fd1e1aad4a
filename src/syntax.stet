// Reads a program's source. README.md describes the language.
import scan
import ./program { Action, Fault, Program, Refusal, Routine, Statement }

const word_bytes = ascii_set_where(c => c.is_letter() or c.is_digit() or c == '_')
const keywords: List<Text> = ["handler", "function", "priority", "call", "mask", "unmask"]

// A routine whose calls still go by name, since a function may be defined after it's called.
data Draft { name: Str, line: Int, priority: Int?, body: List<DraftStatement> }
data DraftStatement { line: Int, action: DraftAction }
type DraftAction = call(Str) | mask | unmask

// A baseline knows a function only by its name, so accepting one mustn't accept another.
pub spec fn has_distinct_names(program: Program) -> Bool {
  every j in 0..program.routines.size {
    every i in 0..j { program.routines[i].name != program.routines[j].name }
  }
}

pub fn parse(source: Str) -> Program {
  claim if succeeds { has_distinct_names(result) }

  // A lone CR has to end a comment too, or the code after it would silently go unchecked.
  text = source.trim_prefix("\u{feff}").replace("\r\n", "\n").replace("\r", "\n")
  var parser = Parser(text), drafts = List<Draft>()
  while parser.scanner.skip_to_token() is not none { drafts.push(parser.routine()) }

  // Otherwise a script that uploaded an empty file by mistake would pass.
  if drafts.all(draft => draft.priority is none) {
    fail Refusal { fault: :no_handler, line: 1, detail: "the program has no handler" }
  }

  resolve(drafts)
}

type Parser { scanner: scan.Scanner, lines: scan.LineIndex }

fn Parser.new(source: Str) -> Parser {
  Parser { scanner: scan.new(source, scan.Comments { line: "#" }), lines: scan.LineIndex(source) }
}

// The line of the next token.
fn Parser.next_line(edit self) -> Int {
  _ = @scanner.skip_to_token()
  @lines.line_at(@scanner.offset())
}

fn expected(what: Str, line: Int) -> Refusal {
  Refusal { fault: :bad_syntax, line, detail: "expected {what}" }
}

fn Parser.routine(edit self) -> Draft {
  line = @next_line()
  keyword = @scanner.eat_word(word_bytes)
  if keyword is not "handler" | "function" { fail expected("`handler` or `function`", line) }
  name = @name()
  priority = if keyword == "handler" { some(@priority()) } else { none }
  Draft { name, line, priority, body: @body() }
}

fn Parser.name(edit self) -> Str {
  line = @next_line()
  name = @scanner.eat_word(word_bytes)
  if name.is_empty() or name[0].is_digit() or keywords.has(name) { fail expected("a name", line) }
  name
}

fn Parser.priority(edit self) -> Int {
  line = @next_line()
  if not @scanner.eat_keyword("priority", word_bytes) { fail expected("`priority`", line) }
  number_line = @next_line()
  @scanner.eat_word(word_bytes).to_int()
    else fail expected("a priority from 0 to {Int.max_value()}", number_line)
}

fn Parser.body(edit self) -> List<DraftStatement> {
  line = @next_line()
  if not @scanner.eat_token("\{") { fail expected("`\{`", line) }
  var body = List<DraftStatement>()
  while not @scanner.eat_token("}") {
    if @scanner.is_at_end() { fail expected("a `}` to close this `\{`", line) }
    body.push(@statement())
  }

  body
}

fn Parser.statement(edit self) -> DraftStatement {
  line = @next_line()
  action: DraftAction = match @scanner.eat_word(word_bytes) {
    "call" => :call(@name())
    "mask" => :mask
    "unmask" => :unmask
    else => fail expected("`call`, `mask`, `unmask` or `}`", line)
  }

  DraftStatement { line, action }
}

fn resolve(drafts: [Draft]) -> Program {
  claim if succeeds { has_distinct_names(result) }

  var indexes = Map<Str, Size>()
  for index, Draft { name, line, .. } in drafts {
    invariant every done in 0..index { indexes.get(drafts[done].name) == done }

    if indexes.get(name) is some(first) {
      detail = "`{name}` is already defined on line {drafts[first].line}"
      fail Refusal { fault: :duplicate_name, line, detail }
    }

    indexes[name] = index
  }

  routines = drafts.map(draft => Routine {
    name: draft.name,
    line: draft.line,
    priority: draft.priority,
    body: draft.body.map(statement => resolve_statement(statement, drafts, indexes)),
  })

  Program { routines }
}

fn resolve_statement(draft: DraftStatement, drafts: [Draft], indexes: Map<Str, Size>) -> Statement {
  line = draft.line
  action: Action = match draft.action {
    :mask => :mask
    :unmask => :unmask
    :call(name) => {
      callee = indexes.get(name)
        else fail Refusal { fault: :unknown_function, line, detail: "`{name}` isn't defined" }
      if drafts[callee].priority is not none {
        detail = "`{name}` is a handler, and only a function can be called"
        fail Refusal { fault: :call_to_handler, line, detail }
      }

      :call(callee)
    }
  }

  Statement { line, action }
}
