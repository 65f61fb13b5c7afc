// Searches for the stored stages that need the least memory, and so decides whether a chain fits.
import ./budget { Budget }
import ./graph { Stage, filter_count, is_well_formed, storable }
import ./pass { Pass }
import ./problem { Problem }
import ./storage
import ./sweep { Sweep }
import ./tiler
import ./tiling { TileSize }

// Each candidate is tried at every filter, and a try takes longer the more filters there are. So
// the candidates are limited to this over the square of the filters. That leaves out none for 13
// filters in any graph, or for 100 without branches.
const max_work = 1 << 20

// Returns some choice of stored stages that fits. This alone decides whether a chain is refused.
pub fn any_fit(stages: [Stage], budget: Budget) -> List<Bool> fails Problem {
  proved require is_well_formed(stages)

  for opening in openings(stages) {
    if peak_bytes(stages, opening, budget.tile) <= budget.bytes { return opening }
  }

  is_stored = leanest(stages, budget.tile)
  needed = peak_bytes(stages, is_stored, budget.tile)
  if needed > budget.bytes {
    fail :does_not_fit(problem.Shortage { needed, allowed: budget.bytes })
  }

  is_stored
}

// The least limit that gets a plan. It doesn't depend on the number of threads.
pub fn least_limit(stages: [Stage], tile: TileSize?) -> Int {
  proved require is_well_formed(stages)
  claim openings(stages) returns _
  claim every opening in openings(stages) {
    peak_bytes(stages, opening, tile) returns _ and result <= peak_bytes(stages, opening, tile)
  }

  peak_bytes(stages, leanest(stages, tile), tile)
}

pub spec fn least_during(passes: [Pass], i: Size, tile: TileSize?) -> Int {
  require i < passes.size

  storage.kept_bytes(passes, i)
    + storage.stored_size(passes, i)
    + tiler.least_bytes(passes[i], tile)
}

// The least limit in which these stages can be stored, which is the most that any pass needs.
pub fn peak_bytes(stages: [Stage], is_stored: [Bool], tile: TileSize?) -> Int {
  proved require is_well_formed(stages)
  spec all = pass.passes_for(stages, is_stored)
  claim result >= 0 and every i in 0..all.size {
    tiler.least_bytes(all[i], tile) returns _ and least_during(all, i, tile) <= result
  }

  claim result == 0 or any i in 0..all.size { least_during(all, i, tile) == result }

  passes = pass.passes_for(stages, is_stored)
  var peak = 0
  for i, stored in storage.stored_bytes(passes) {
    invariant peak >= 0 and every done in 0..i {
      tiler.least_bytes(passes[done], tile) returns _ and least_during(passes, done, tile) <= peak
    }

    peak = max(peak, stored + tiler.least_bytes(passes[i], tile))
  }

  peak
}

// These store either nothing or everything, apart from at most one stage. If one fits, there's no
// need to search for the leanest choice.
fn openings(stages: [Stage]) -> List<List<Bool>> {
  var choices: List<List<Bool>> = [List.filled(stages.size, false), List.filled(stages.size, true)]
  for is_all in [false, true] {
    for odd in 0..stages.size {
      choices.push(List.filled_by(stages.size, index => is_all != (index == odd)))
    }
  }

  choices
}

// Finds the stored stages that need the least memory. This doesn't depend on the budget, so a
// caller who comes back with the number in a refusal gets a plan. It also tries all the openings,
// so no smaller limit can get one.
fn leanest(stages: [Stage], tile: TileSize?) -> List<Bool> {
  proved require is_well_formed(stages)
  claim openings(stages) returns _
  claim every opening in openings(stages) {
    peak_bytes(stages, opening, tile) returns _
      and peak_bytes(stages, result, tile) <= peak_bytes(stages, opening, tile)
  }

  var best = flip_from_both_ends(stages, tile)
  var least = peak_bytes(stages, best, tile)
  for opening in openings(stages) {
    invariant least == peak_bytes(stages, best, tile)

    bytes = peak_bytes(stages, opening, tile)
    if bytes < least { (best, least) = (opening, bytes) }
  }

  _ = flip_for_bytes(stages, edit best, tile)

  // Changing one stage at a time can get stuck, but it leaves the sweep far less to try.
  least = peak_bytes(stages, best, tile)
  leaner = sweep_for_bytes(stages, tile, to_beat: least) else return best
  if peak_bytes(stages, leaner, tile) < least { leaner } else { best }
}

// Works inward from storing nothing and from storing everything, and returns the leaner result.
fn flip_from_both_ends(stages: [Stage], tile: TileSize?) -> List<Bool> {
  proved require is_well_formed(stages)

  var from_none = List.filled(stages.size, false), from_all = List.filled(stages.size, true)
  none_bytes = flip_for_bytes(stages, edit from_none, tile)
  all_bytes = flip_for_bytes(stages, edit from_all, tile)
  if none_bytes <= all_bytes { from_none } else { from_all }
}

// Changes its mind about one stage at a time until no such change helps, and returns the bytes.
fn flip_for_bytes(stages: [Stage], edit is_stored: [Bool], tile: TileSize?) -> Int {
  proved require is_well_formed(stages)
  spec start = old is_stored
  claim result == peak_bytes(stages, is_stored, tile) and result <= peak_bytes(stages, start, tile)
  claim terminates

  choices = storable(stages)
  var best = peak_bytes(stages, is_stored, tile)
  loop {
    decreases best

    before = best
    for index in choices {
      is_stored[index] = not is_stored[index]
      tried = peak_bytes(stages, is_stored, tile)
      if tried < best { best = tried } else { is_stored[index] = not is_stored[index] }
    }

    if best == before { return best }
  }
}

// Returns the stages to store for the fewest bytes, unless it finds none that beat `to_beat`. A
// candidate's cost is the most bytes that any of its passes needs.
fn sweep_for_bytes(stages: [Stage], tile: TileSize?, to_beat: Int) -> List<Bool>? {
  require stages.size > 0
  proved require is_well_formed(stages)

  filters = filter_count(stages)
  var sweep = Sweep<Int>.new(stages, max_stored_bytes: to_beat - 1, zero: 0, to_beat: to_beat)
  for index, stage in stages {
    if stage.origin is :input(_) { continue }
    for candidate in sweep.candidates() {
      sweep.extend(candidate, index, (stored_bytes, rival_peak) => {
        if max(candidate.cost, stored_bytes) >= rival_peak { return none }
        tile_bytes = tiler.least_bytes(candidate.pass_for(stages, index), tile)
        peak = max(candidate.cost, stored_bytes + tile_bytes)
        if peak < rival_peak { peak } else { none }
      })
    }

    if index < stages.size - 1 {
      keep_newest(edit sweep, max_work.ceil_div(filters * filters))
    }
  }

  sweep.winner()
}

fn keep_newest(edit sweep: Sweep<Int>, count: Int) {
  var excess = sweep.size() - count
  sweep.retain(_ => {
    excess -= 1
    excess < 0
  })
}
