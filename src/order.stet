// Chooses the order in which stages are made. A caller who makes fifty blurs and only then blends
// them would otherwise need fifty buffers at once, where three will do.
import ./graph { Graph, Node, Stage }

pub fn stages_of(graph: Graph, output: Node) -> List<Stage> {
  stages_for(graph.stages, graph.index_of(output))
}

// Returns just the stages that the output depends on, renumbered, with the output last. Each comes
// as soon as its sources have, and the source that takes more buffers to make comes first.
pub fn stages_for(stages: [Stage], output: Size) -> List<Stage> {
  require output < stages.size

  buffers = buffers_needed(stages)
  var ordered = List<Stage>(), new_index = Map<Size, Size>(), path: List<Size> = [output]
  while path.last() is some(index) {
    stage = stages[index]
    waiting = stage.sources.filter(source => not new_index.has(source))
    if waiting.max_by(source => buffers[source]) is some(source) {
      path.push(source)
    } else {
      sources = stage.sources.map(source => new_index.get(source) else panic("none is waiting"))
      new_index[index] = ordered.size
      ordered.push(Stage { ..stage, sources })
      _ = path.pop()
    }
  }

  ordered
}

// Estimates how many results have to be kept at once to make each stage, as a compiler does for an
// expression's registers (Sethi-Ullman numbering).
fn buffers_needed(stages: [Stage]) -> List<Int> {
  var counts = List<Int>()
  for stage in stages {
    counts.push(match stage.sources {
      [] => 0
      [first, second] if counts[first] == counts[second] => counts[first] + 1
      else => stage.sources.map(source => max(counts[source], 1)).max() else 1
    })
  }

  counts
}
