// Chooses the order in which stages are made. A caller who makes fifty blurs and only then blends
// them would otherwise need fifty buffers at once, where three will do.
import ./graph { Graph, Node, Stage, are_all_read, is_read, is_well_formed, takes_inputs }

// Returns just the stages that the output depends on, renumbered, with the output last. Each comes
// as soon as its sources have, and the source that takes more buffers to make comes first.
pub fn stages_of(graph: Graph, node: Node) -> List<Stage> {
  claim if graph.knows(node) { succeeds } else { fails :unknown_node }
  claim if succeeds {
    is_well_formed(result) and takes_inputs(result, graph.inputs)
  }

  claim if succeeds {
    result.size > 0 and result[result.size - 1].is_like(graph.stages[graph.index_of(node)])
  }

  claim if succeeds {
    are_all_read(result) and every stage in result { stage.largest == stage.shape }
  }

  claim terminates

  (stages, output) = (graph.stages, graph.index_of(node))
  buffers = buffers_needed(stages)
  var ordered = List<Stage>(), new_index = List<Size?>.filled(stages.size, none)
  var path: List<Size> = [output]
  while path.last() is some(index) {
    decreases (new_index.count(new => new is none), path.last() else 0)
    invariant every step in path { step < stages.size and new_index[step] is none }
    invariant every j in 0..path.size {
      every i in 0..j { path[j] < path[i] }
    }

    invariant every j in 1..path.size { stages[path[j - 1]].reads(path[j]) }
    invariant every i, new in new_index {
      if new is some(at) { at < ordered.size and ordered[at].shape == stages[i].shape }
    }

    // A stage that has no reader yet is waited for by one on the path.
    invariant every at in 0..ordered.size {
      is_read(ordered, at)
        or (path.size == 0 and at == ordered.size - 1)
        or any step in path { waits_for(stages[step], new_index, at) }
    }

    invariant if path.size > 0 {
      path[0] == output
    } else {
      ordered.size > 0 and ordered[ordered.size - 1].is_like(stages[output])
    }

    stage = stages[index]
    waiting = stage.sources.filter(source => new_index[source] is none)
    if waiting.max_by(source => buffers[source]) is some(source) {
      path.push(source)
    } else {
      sources = stage.sources.map(source => new_index[source] else panic("none is waiting"))
      new_index[index] = ordered.size
      ordered.push(Stage { ..stage, sources })
      _ = path.pop()
    }
  }

  ordered
}

spec fn waits_for(stage: Stage, new_index: [Size?], at: Int) -> Bool {
  any source in stage.sources {
    source < new_index.size and new_index[source] is some(new) and new == at
  }
}

// Estimates how many results have to be kept at once to make each stage, as a compiler does for an
// expression's registers (Sethi-Ullman numbering).
fn buffers_needed(stages: [Stage]) -> List<Int> {
  var counts = List<Int>()
  for stage in stages {
    counts.push(match stage.sources {
      [] => 0
      [first, second] if counts[first] == counts[second] => counts[first] + 1
      else => stage.sources.map(source => max(counts[source], 1)).max() else 1
    })
  }

  counts
}
