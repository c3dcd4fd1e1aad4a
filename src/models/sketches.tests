// The programs that the models in this folder work on. No model shares any code with the analysis.
// In a sketch's source each statement has a line of its own, so a line says which one is meant.
import random
import ../program { Kind }

pub type Op = call(Int) | mask | unmask | access(Kind, Int)
pub data Sketch { priority: Int?, body: List<Op> }

pub const handler_count = 3
pub const routine_count = 8
pub const variable_count = 2

pub fn indexes_of(sketches: [Sketch]) -> List<Int> { List.filled_by(sketches.size, index => index) }

// The handlers, and the functions that nothing calls.
pub fn starts_of(sketches: [Sketch]) -> List<Int> {
  indexes_of(sketches).filter(index => not sketches.any(sketch => sketch.body.has(:call(index))))
}

pub fn source_of(sketches: [Sketch]) -> Text {
  var lines = List<Text>()
  for index, sketch in sketches {
    lines.push(match sketch.priority {
      some(priority) => "handler r{index} priority {priority} \{"
      none => "function r{index} \{"
    })

    for op in sketch.body {
      lines.push(match op {
        :call(callee) => "call r{callee}"
        :mask => "mask"
        :unmask => "unmask"
        :access(kind, variable) => "{kind.name} v{variable}"
      })
    }

    lines.push("}")
  }

  for variable in 0..variable_count { lines.push("variable v{variable}") }
  lines.join("\n")
}

// The line that a routine starts on. Its statements are on the lines that follow.
pub fn line_of(sketches: [Sketch], routine: Int) -> Int {
  1 + sketches[..routine].sum(sketch => sketch.body.size + 2)
}

// The same program in another order, so that a handler or a callee may be anywhere in the source.
pub fn shuffled(edit rng: random.Rng, sketches: [Sketch]) -> List<Sketch> {
  var places = indexes_of(sketches), moved = copy sketches
  rng.shuffle(edit places)
  for index, sketch in sketches {
    moved[places[index]] = Sketch {
      priority: sketch.priority,
      body: sketch.body.map(op => if op is :call(callee) { Op.call(places[callee]) } else { op }),
    }
  }

  moved
}
