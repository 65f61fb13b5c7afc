// Works backward from a region of the output, to the part of each picture that it needs.
import ./geometry { Region }
import ./graph { Stage }

// The stages have to be just those that the output depends on, with the output last.
pub fn of_stages(stages: [Stage], region: Region) -> List<Region> {
  var needs = List<Region?>.filled(stages.size, none)
  needs[stages.size - 1] = region
  for index, stage in reverse stages {
    need = needs[index] else panic("a stage's readers come after it")
    :filtered(filter) = stage.origin else continue
    for source in stage.sources {
      needs[source] = joined(needs[source], filter.footprint().region(need, stages[source].shape))
    }
  }

  needs.map(need => need else panic("each stage has been visited"))
}

// An input that the output doesn't depend on has no stage, and needs none.
pub fn of_inputs(stages: [Stage], needs: [Region], input_count: Size) -> List<Region?> {
  var inputs = List<Region?>.filled(input_count, none)
  for index, stage in stages {
    if stage.origin is :input(number) { inputs[number] = joined(inputs[number], needs[index]) }
  }

  inputs
}

// Returns the smallest region that holds both.
fn joined(so_far: Region?, more: Region) -> Region {
  region = so_far else return more
  Region { columns: region.columns.joined(more.columns), rows: region.rows.joined(more.rows) }
}
