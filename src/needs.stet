// Works backward from a region of the output, to the part of each picture that it needs.
import ./geometry { Patch }
import ./graph { Stage, are_all_read, is_well_formed }

// What a stage reads of a source, to make this much of itself.
pub spec fn read_by(reader: Stage, need: Patch, source: Stage) -> Patch {
  opaque

  :filtered(filter) = reader.origin else return need
  filter.footprint().patch(need, source.shape)
}

// Each need is a part of its picture, and holds all that its readers need of it.
pub spec fn are_enough(needs: [Patch], stages: [Stage]) -> Bool {
  needs.size == stages.size and every index, stage in stages {
    needs[index].is_part_of(stage.shape) and every source in stage.sources {
      source < index and needs[source].covers(read_by(stage, needs[index], stages[source]))
    }
  }
}

// Each edge of each need is where one of its readers needs it to be.
pub spec fn are_least(needs: [Patch], stages: [Stage]) -> Bool {
  needs.size == stages.size and every index in 0..stages.size - 1 {
    every edge in 0..4 {
      any reader in index + 1..stages.size {
        stages[reader].reads(index)
          and edge_of(needs[index], edge)
            == edge_of(read_by(stages[reader], needs[reader], stages[index]), edge)
      }
    }
  }
}

// The edges are numbered left, right, top and bottom.
pub spec fn edge_of(region: Patch, edge: Int) -> Int {
  match edge {
    0 => region.columns.start
    1 => region.columns.end
    2 => region.rows.start
    else => region.rows.end
  }
}

// The same two for one stage, partway through: for `count` of its sources, and for its readers from
// `first` on.
spec fn is_enough(needs: [Patch?], stages: [Stage], index: Int, count: Int) -> Bool {
  require needs.size == stages.size, 0 <= index < stages.size

  needs[index] is some(need) and every i, source in stages[index].sources {
    i >= count
      or (source < index
        and needs[source] is some(held)
        and held.covers(read_by(stages[index], need, stages[source])))
  }
}

spec fn is_least(needs: [Patch?], stages: [Stage], index: Int, first: Int) -> Bool {
  require needs.size == stages.size, 0 <= index < stages.size, first >= 0

  held = needs[index] else return true
  every edge in 0..4 {
    any reader in first..stages.size {
      stages[reader].reads(index)
        and needs[reader] is some(need)
        and edge_of(held, edge) == edge_of(read_by(stages[reader], need, stages[index]), edge)
    }
  }
}

// The stages have to be just those that the output depends on, with the output last.
pub fn of_stages(stages: [Stage], region: Patch) -> List<Patch> {
  proved require is_well_formed(stages) and are_all_read(stages)
  proved require region.is_part_of(stages[stages.size - 1].shape)
  claim are_enough(result, stages) and result[stages.size - 1] == region
  claim are_least(result, stages)
  claim never panics

  var needs = List<Patch?>.filled(stages.size, none)
  needs[stages.size - 1] = region
  for index, stage in reverse stages {
    invariant needs.size == stages.size and needs[stages.size - 1] == region

    invariant every i in index..stages.size { is_enough(needs, stages, i, stages[i].sources.size) }
    invariant every i in 0..stages.size - 1 { is_least(needs, stages, i, index) }

    need = needs[index] else panic("a stage's readers come after it")
    :filtered(filter) = stage.origin else continue
    for done, source in stage.sources {
      invariant needs.size == stages.size
        and needs[stages.size - 1] == region
        and needs[index] == need
      invariant every i, held in needs {
        if held is some(part) { part.is_part_of(stages[i].shape) }
      }

      invariant every i in index + 1..stages.size {
        is_enough(needs, stages, i, stages[i].sources.size)
      }

      invariant is_enough(needs, stages, index, done)
      invariant every i in 0..stages.size - 1 { is_least(needs, stages, i, index) }

      proof geometry.tile_needs_a_part(filter.footprint(), need, stage.shape, stages[source].shape)
      needs[source] = joined(needs[source], filter.footprint().patch(need, stages[source].shape))
    }
  }

  needs.map(need => need else panic("each stage has been visited"))
}

// An input that the output doesn't depend on has no stage, and needs none.
pub fn of_inputs(stages: [Stage], needs: [Patch], input_count: Size) -> List<Patch?> {
  proved require needs.size == stages.size
  proved require every stage in stages {
    if stage.origin is :input(number) { number < input_count }
  }

  claim result.size == input_count and every index, stage in stages {
    if stage.origin is :input(number) { result[number] is some(need) and need.covers(needs[index]) }
  }

  claim every number, need in result {
    if need is some(held) {
      every edge in 0..4 {
        any index, stage in stages {
          stage.origin == :input(number) and edge_of(held, edge) == edge_of(needs[index], edge)
        }
      }
    }
  }

  claim never panics

  var inputs = List<Patch?>.filled(input_count, none)
  for index, stage in stages {
    if stage.origin is :input(number) { inputs[number] = joined(inputs[number], needs[index]) }
  }

  inputs
}

fn joined(so_far: Patch?, more: Patch) -> Patch { (so_far else more).joined(more) }
