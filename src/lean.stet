// Searches for the stored stages that need the least memory.
import ./graph { Stage, filter_count, is_well_formed }
import ./sweep { Sweep }
import ./tiling { TileSize }

// Each candidate is tried at every filter, and a try takes longer the more filters there are. So
// the candidates are limited to this over the square of the filters. That leaves out none for 13
// filters in any graph, or for 100 without branches.
const max_work = 1 << 20

// Returns the stages to store for the fewest bytes, unless it finds none that beat `to_beat`. A
// candidate's cost is the most bytes that any of its passes needs.
pub fn stored_stages(stages: [Stage], tile: TileSize?, to_beat: Int) -> List<Bool>? {
  require stages.size > 0
  proved require is_well_formed(stages)

  filters = filter_count(stages)
  var sweep = Sweep<Int>.new(stages, max_stored_bytes: to_beat - 1, zero: 0, to_beat: to_beat)
  for index, stage in stages {
    if stage.origin is :input(_) { continue }
    for candidate in sweep.candidates() {
      sweep.extend(candidate, index, (stored_bytes, rival_peak) => {
        if max(candidate.cost, stored_bytes) >= rival_peak { return none }
        tile_bytes = tiling.least_bytes(candidate.pass_for(stages, index), tile)
        peak = max(candidate.cost, stored_bytes + tile_bytes)
        if peak < rival_peak { peak } else { none }
      })
    }

    if index < stages.size - 1 {
      keep_newest(edit sweep, max_work.ceil_div(filters * filters))
    }
  }

  sweep.winner()
}

fn keep_newest(edit sweep: Sweep<Int>, count: Int) {
  var excess = sweep.size() - count
  sweep.retain(_ => {
    excess -= 1
    excess < 0
  })
}
