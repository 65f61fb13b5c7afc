// Searches for the stored stages that need the least memory.
//
// It decides the stages in order. All that the later passes care about is which of the stored ones
// they still read, so of the choices that leave the same ones, only the leanest has to be kept. A
// chain without branches then has no more choices than stages.
import ./graph { Stage, is_well_formed }
import ./pass
import ./tiling { TileSize }

// Each choice is tried at every filter, and a try takes longer the more filters there are. So the
// choices are limited to this over the square of the filters. That leaves out none for 13 filters
// in any graph, or for 100 without branches.
const max_work = 1 << 20

// The stages that are stored so far, and the most bytes that any of their passes needs.
data Choice { stored: List<Size>, peak: Int }

// Each is found by those of its stages that are still to be read.
type Choices = Map<List<Size>, Choice>

// Returns the stages to store for the fewest bytes, unless it finds none that beat `to_beat`.
pub fn stored_stages(stages: [Stage], tile: TileSize?, to_beat: Int) -> List<Bool>? {
  require stages.size > 0
  proved require is_well_formed(stages)

  filters = stages.count(stage => stage.origin is :filtered(_))
  var choices = Map.of_pairs([(List<Size>(), Choice { stored: [], peak: 0 })])
  for index, stage in stages {
    if stage.origin is :input(_) { continue }
    is_output = index == stages.size - 1
    size = if is_output { 0 } else { stage.largest.sample_count() }
    for held, choice in copy choices {
      stored_bytes = size + held.sum(kept => Int(stages[kept].largest.sample_count()))
      if stored_bytes >= to_beat { continue }
      tile_bytes = tiling.least_bytes(pass.pass_for(stages, marked(stages, held), index), tile)
      peak = max(choice.peak, stored_bytes + tile_bytes)
      if peak >= to_beat { continue }
      left = still_read(stages, held + [index])
      if peak < (choices.get(left)?.peak else to_beat) {
        choices[left] = Choice { stored: choice.stored + [index], peak }
      }
    }

    if not is_output { trim(edit choices, max_work.ceil_div(filters * filters)) }
  }

  // Once the output is made, nothing else is read.
  marked(stages, (try choices.get([stages.size - 1])).stored)
}

pub fn marked(stages: [Stage], indexes: [Size]) -> List<Bool> {
  var is_marked = List.filled(stages.size, false)
  for index in indexes { is_marked[index] = true }
  is_marked
}

// Returns those of the stored stages that the output needs, other than through another of them.
pub fn still_read(stages: [Stage], stored: [Size]) -> List<Size> {
  is_stored = marked(stages, stored)
  var is_read = marked(stages, [stages.size - 1])
  for index, stage in reverse stages {
    if not is_read[index] or is_stored[index] { continue }
    for source in stage.sources { is_read[source] = true }
  }

  stored.filter(index => is_read[index])
}

// Drops the oldest choices, which leave the most to be recomputed.
fn trim(edit choices: Choices, limit: Int) {
  var excess = choices.size - limit
  choices.retain((_, _) => {
    excess -= 1
    excess < 0
  })
}
