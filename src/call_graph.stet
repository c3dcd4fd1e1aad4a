// What the analysis needs to know about who calls whom.
import graph { Graph }
import ./faults
import ./program { Program }

pub data CallGraph {
  // Each is one recursion's functions, or one other routine. Callees come before their callers.
  components: graph.Components,
  is_recursive: List<Bool>,
  is_start: List<Bool>,  // Whether it's a handler, or a function that nothing calls.
}

pub spec fn CallGraph.fits(self, program: Program) -> Bool {
  @is_recursive.size == program.routines.size
    and @is_start.size == program.routines.size
    and every index, is_start in @is_start { is_start == faults.is_start(program, index) }
}

pub fn CallGraph.of(program: Program) -> CallGraph {
  claim result.fits(program)

  calls = Graph.of(program.routines, (edges, routine) => {
    for statement in routine.body {
      if statement.action is :call(callee) { edges.add(callee) }
    }
  })

  components = calls.strongly_connected_components()
  is_recursive =
    List.filled_by(program.routines.size, index => calls.is_on_cycle(components, index))
  CallGraph { components, is_recursive, is_start: starts_of(program) }
}

// Every routine, each after those of its callees that aren't recursive. The recursive ones come
// last, in the order of the source. Of several routines that are too deep, the first here is named.
pub fn CallGraph.walking_order(self) -> List<Size> {
  var order = List<Size>()
  order.reserve(@is_recursive.size)
  for index in @components.order {
    if not @is_recursive[index] { order.push(index) }
  }

  for index, is_recursive in @is_recursive {
    if is_recursive { order.push(index) }
  }

  order
}

fn starts_of(program: Program) -> List<Bool> {
  claim result.size == program.routines.size
  claim every index, is_start in result { is_start == faults.is_start(program, index) }

  var is_called = List.filled(program.routines.size, false)
  for done, routine in program.routines {
    for at, statement in routine.body {
      invariant every index, flag in is_called {
        flag
          == (faults.calls(routine.body[..at], index)
            or any caller in program.routines[..done] { faults.calls(caller.body, index) })
      }

      if statement.action is :call(callee) { is_called[callee] = true }
    }
  }

  List.filled_by(
    is_called.size,
    index => program.routines[index].priority is not none or not is_called[index],
  )
}
