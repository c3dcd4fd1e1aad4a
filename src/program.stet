// A program in the handler language, and the reasons that one may be refused.

pub type Kind = read | write

// The variable is an index in `Program.variables`.
pub data Access { variable: Size, kind: Kind }

// A call names its callee by its index in `Program.routines`.
pub type Action = call(Size) | mask | unmask | access(Access)

pub data Statement { line: Int, action: Action }

// A handler, which has a priority, or a function, which has none.
pub data Routine { name: Text, line: Int, priority: Int?, body: List<Statement> }

// The routines and the variables' names are each in the order of the source.
pub data Program { routines: List<Routine>, variables: List<Text> }
  where routines.all(routine => {
    routine.body.all(statement => statement.action is not :call(callee) or callee < routines.size)
  })

// A case's name is the code that a client sees.
pub type Fault =
  | bad_syntax
  | duplicate_name
  | unknown_function
  | unknown_variable
  | call_to_handler
  | no_handler
  | unmatched_unmask
  | unbalanced_recursion
  | nested_too_deeply

pub data Refusal { fault: Fault, line: Int, detail: Text }
