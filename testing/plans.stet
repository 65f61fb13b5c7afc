// Asks the package for a graph's least limit, or for its passes.
import /src/graph { Graph, Node }
import /src/pass { Pass }
import /src/plan { Plan }
import /src/scope { Scope }

// A limit on scratch that doesn't get in a test's way.
pub const plenty = 1 << 40

// Returns the limit that a refusal asks for.
pub fn least_limit(
  graph: Graph,
  output: Node,
  tile: (Int, Int)? = none,
  largest_region: (Int, Int)? = none,
) -> Int {
  _ = Plan(graph, output, Int.min_value(), 1, tile, largest_region) catch :does_not_fit(shortage) {
    return shortage.needed
  }

  panic("nothing fits in less than no memory")
}

// Stages are numbered in the order that they're made.
pub fn passes_of(graph: Graph, output: Node, is_stored: fn(Int) -> Bool) -> List<Pass> {
  stages = Scope(graph, output, output.shape).stages
  pass.passes_for(stages, List.filled_by(stages.size, is_stored))
}

// Returns the pass that makes the output if no stage is stored.
pub fn only_pass(graph: Graph, output: Node) -> Pass { passes_of(graph, output, _ => false)[0] }
