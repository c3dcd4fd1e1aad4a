// Programs for the tests in this folder to submit.

pub const safe_program = "handler timer priority 1 \{ }"

// A program in which these functions are reported.
pub fn sharing(functions: [Text]) -> Text {
  calls = functions.map(name => "call {name}").join(" ")
  definitions = functions.map(name => "function {name} \{ }").join("\n")
  "handler timer priority 1 \{ {calls} }\nhandler uart priority 2 \{ {calls} }\n{definitions}"
}

// More of a program, with a race on each of these variables.
pub fn racing(variables: [Text]) -> Text {
  writes = variables.map(name => "write {name}").join(" ")
  definitions = variables.map(name => "variable {name}").join("\n")
  "\nhandler adc priority 1 \{ {writes} }\nhandler dma priority 2 \{ {writes} }\n{definitions}"
}

// A program with one race and no reports, unless the bodies are changed.
pub fn counter(timer: Str = "call tick", uart: Str = "read count") -> Text {
  """
    variable count
    handler timer priority 1 \{ {timer} }
    handler uart priority 2 \{ {uart} }
    function tick \{ write count }
    """
}

// Both of its functions are reported.
pub const logger = """
  handler timer priority 1 \{ call log }
  handler uart priority 2 \{ call log }
  function log \{ call put }
  function put \{ }
  """
