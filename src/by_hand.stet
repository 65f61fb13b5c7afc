// Makes a plan without the planner, for the programs in testing/.
import ./geometry { Shape }
import ./graph { Graph, Node }
import ./pass
import ./plan { Plan }
import ./runner { Schedule }
import ./scope { Scope }
import ./storage
import ./tiling { Tiling }

pub data Handmade { plan: Plan, schedule: Schedule }

// Stages are numbered in the order that they're made. `tiling_for` gets the largest shape that each
// pass has to make, for regions of up to `largest`.
pub fn Handmade.new(
  graph: Graph,
  output: Node,
  largest: Shape,
  is_stored: fn(Int) -> Bool,
  tiling_for: fn(Shape) -> Tiling,
) -> Handmade {
  scope = Scope(graph, output, largest)
  stages = scope.stages
  stored = List.filled_by(stages.size, is_stored)
  passes = pass.passes_for(stages, stored)
  tilings = passes.map(pass => tiling_for(pass.largest))
  proof storage.passes_are_fed(passes, stages, stored, graph.inputs)
  schedule = Schedule(graph.inputs, passes, tilings)
  Handmade { plan: Plan.of(scope, schedule), schedule }
}
