// What the analysis needs to know about who calls whom.
import graph { Graph }
import ./program { Program }

pub data CallGraph {
  order: List<u32>,  // Every routine, after all of its callees that don't lead back to it.
  is_recursive: List<Bool>,
  is_called: List<Bool>,
}

pub fn CallGraph.of(program: Program) -> CallGraph {
  calls = Graph.of(program.routines, (edges, routine) => {
    for statement in routine.body {
      if statement.action is :call(callee) { edges.add(callee) }
    }
  })

  components = calls.strongly_connected_components()
  is_recursive =
    List.filled_by(program.routines.size, index => calls.is_on_cycle(components, index))
  var is_called = List.filled(program.routines.size, false)
  for callee in calls.targets { is_called[callee] = true }
  CallGraph { order: components.order, is_recursive, is_called }
}
