// Makes a schedule without the planner, for the programs in testing/.
import ./geometry { Region, Shape }
import ./graph { Graph, Node }
import ./memory { Tiling }
import ./pass
import ./rectangle { Rectangle }
import ./runner { Schedule }
import ./scope { Scope }

// Stages are numbered in the order that they're made. `tiling_for` gets the largest shape that each
// pass has to make, for regions of up to `largest`.
pub fn schedule(
  graph: Graph,
  output: Node,
  largest: Shape,
  is_stored: fn(Int) -> Bool,
  tiling_for: fn(Shape) -> Tiling,
) -> Schedule {
  stages = Scope(graph, output, largest).stages
  stored = List.filled_by(stages.size, is_stored)
  passes = pass.passes_for(stages, stored)
  tilings = passes.map(pass => tiling_for(pass.largest))
  proof memory.passes_are_fed(passes, stages, stored, graph.inputs)
  Schedule(graph.inputs, passes, tilings)
}

pub fn needs_of(graph: Graph, output: Node, region: Rectangle) -> List<Region> {
  Scope(graph, output, output.shape).needs(region.region())
}
