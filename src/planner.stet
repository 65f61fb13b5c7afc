// Decides which stages to store and which to recompute for each tile. Storing one costs its
// memory and a trip through it, but the halos of the stages before it start again from nothing.
import ./budget { Budget }
import ./facts { holds }
import ./geometry { Region, Shape, Side }
import ./graph { Stage, is_well_formed, storable, takes_inputs }
import ./lean
import ./memory { Tiling }
import ./pass { Pass }
import ./problem { Problem }
import ./quick
import ./runner { Schedule }
import ./tiling { TileSize }

// The stages have to be in the order that they're made, with the output last. `needs` is what the
// whole output needs of each.
pub fn schedule(inputs: [Shape], stages: [Stage], needs: [Region], budget: Budget) -> Schedule
    fails Problem {
  proved require is_well_formed(stages) and takes_inputs(stages, inputs)
  claim if succeeds { result.inputs == inputs and result.is_for(stages) }
  claim if succeeds { 0 <= result.bytes <= budget.bytes }
  claim if succeeds {
    every chosen in result.tilings { chosen.threads <= budget.threads }
  }

  claim if least_limit(stages, budget.tile) returns least { succeeds == (budget.bytes >= least) }
  claim if fails {
    fails :does_not_fit(shortage)
      and shortage.needed == least_limit(stages, budget.tile)
      and shortage.allowed == budget.bytes
  }

  claim terminates

  fitting = any_fit(stages, budget)
  proposed = quick.stored_stages(stages, needs, budget, fitting)
  is_stored = if least_bytes(stages, proposed, budget.tile) <= budget.bytes {
    proposed
  } else {
    fitting
  }

  found = draft_for(stages, needs, is_stored, budget)
  holds(proof_only(found is not none))
  draft = found else panic("a search never leaves a choice that fits")
  proof memory.passes_are_fed(draft.passes, stages, is_stored, inputs)
  Schedule(copy inputs, draft.passes, draft.tilings)
}

// Returns some choice of stored stages that fits. This alone decides whether a chain is refused.
fn any_fit(stages: [Stage], budget: Budget) -> List<Bool> fails Problem {
  proved require is_well_formed(stages)

  for opening in openings(stages) {
    if least_bytes(stages, opening, budget.tile) <= budget.bytes { return opening }
  }

  is_stored = leanest(stages, budget.tile)
  needed = least_bytes(stages, is_stored, budget.tile)
  if needed > budget.bytes {
    fail :does_not_fit(problem.Shortage { needed, allowed: budget.bytes })
  }

  is_stored
}

// The least limit that gets a plan. It doesn't depend on the number of threads.
pub fn least_limit(stages: [Stage], tile: TileSize?) -> Int {
  proved require is_well_formed(stages)
  claim openings(stages) returns _
  claim every opening in openings(stages) {
    least_bytes(stages, opening, tile) returns _ and result <= least_bytes(stages, opening, tile)
  }

  least_bytes(stages, leanest(stages, tile), tile)
}

data Draft { passes: List<Pass>, tilings: List<Tiling> }

// Returns none if a pass doesn't fit beside the stages that are stored while it runs.
fn draft_for(stages: [Stage], needs: [Region], is_stored: [Bool], budget: Budget) -> Draft? {
  proved require is_well_formed(stages)
  claim if result is some(draft) {
    pass.are_passes_for(draft.passes, stages, is_stored, stages.size)
      and pass.release_safely(draft.passes)
  }

  claim if result is some(draft) {
    budget.bytes >= 0
      and draft.tilings.size == draft.passes.size
      and every i, chosen in draft.tilings {
        runner.fits(draft.passes, i, chosen, budget.bytes) and chosen.threads <= budget.threads
      }
  }

  claim if least_bytes(stages, is_stored, budget.tile) returns least {
    (result is not none) == (least <= budget.bytes)
  }

  if budget.bytes < 0 { return none }
  passes = pass.passes_for(stages, is_stored)
  var tilings = List<Tiling>()
  for i, stored in memory.stored_bytes(passes) {
    invariant every done in 0..i {
      if tiling.least_bytes(passes[done], budget.tile) returns _ {
        least_during(passes, done, budget.tile) <= budget.bytes
      }
    }

    choice = try tiling.choose(
      passes[i],
      needs[passes[i].stage],
      budget.bytes - stored,
      budget.threads,
      budget.tile,
    )
    tilings.push(choice.tiling)
  }

  Draft { passes, tilings }
}

spec fn least_during(passes: [Pass], i: Size, tile: TileSize?) -> Int {
  require i < passes.size

  memory.kept_bytes(passes, i) + memory.stored_size(passes, i) + tiling.least_bytes(passes[i], tile)
}

fn least_bytes(stages: [Stage], is_stored: [Bool], tile: TileSize?) -> Int {
  proved require is_well_formed(stages)
  spec all = pass.passes_for(stages, is_stored)
  claim result >= 0 and every i in 0..all.size {
    tiling.least_bytes(all[i], tile) returns _ and least_during(all, i, tile) <= result
  }

  claim result == 0 or any i in 0..all.size { least_during(all, i, tile) == result }

  passes = pass.passes_for(stages, is_stored)
  var peak = 0
  for i, stored in memory.stored_bytes(passes) {
    invariant peak >= 0 and every done in 0..i {
      tiling.least_bytes(passes[done], tile) returns _ and least_during(passes, done, tile) <= peak
    }

    peak = max(peak, stored + tiling.least_bytes(passes[i], tile))
  }

  peak
}

// These store either nothing or everything, apart from at most one stage. If one fits, there's no
// need to search for the leanest choice.
fn openings(stages: [Stage]) -> List<List<Bool>> {
  var choices: List<List<Bool>> = [List.filled(stages.size, false), List.filled(stages.size, true)]
  for is_all in [false, true] {
    for odd in 0..stages.size {
      choices.push(List.filled_by(stages.size, index => is_all != (index == odd)))
    }
  }

  choices
}

// Finds the stored stages that need the least memory. This doesn't depend on the budget, so a
// caller who comes back with the number in a refusal gets a plan. It also tries all the openings,
// so no smaller limit can get one.
fn leanest(stages: [Stage], tile: TileSize?) -> List<Bool> {
  proved require is_well_formed(stages)
  claim openings(stages) returns _
  claim every opening in openings(stages) {
    least_bytes(stages, opening, tile) returns _
      and least_bytes(stages, result, tile) <= least_bytes(stages, opening, tile)
  }

  var best = search(stages, tile)
  var least = least_bytes(stages, best, tile)
  for opening in openings(stages) {
    invariant least == least_bytes(stages, best, tile)

    bytes = least_bytes(stages, opening, tile)
    if bytes < least { (best, least) = (opening, bytes) }
  }

  _ = improve(stages, edit best, tile)

  // Changing one stage at a time can get stuck, but it leaves the full search far less to try.
  least = least_bytes(stages, best, tile)
  leaner = lean.stored_stages(stages, tile, to_beat: least) else return best
  if least_bytes(stages, leaner, tile) < least { leaner } else { best }
}

// Works inward from storing nothing and from storing everything, and returns the leaner result.
fn search(stages: [Stage], tile: TileSize?) -> List<Bool> {
  proved require is_well_formed(stages)

  var from_none = List.filled(stages.size, false), from_all = List.filled(stages.size, true)
  none_bytes = improve(stages, edit from_none, tile)
  all_bytes = improve(stages, edit from_all, tile)
  if none_bytes <= all_bytes { from_none } else { from_all }
}

// Changes its mind about one stage at a time until no such change helps, and returns the bytes.
fn improve(stages: [Stage], edit is_stored: [Bool], tile: TileSize?) -> Int {
  proved require is_well_formed(stages)
  spec start = old is_stored
  claim result == least_bytes(stages, is_stored, tile)
    and result <= least_bytes(stages, start, tile)
  claim terminates

  choices = storable(stages)
  var best = least_bytes(stages, is_stored, tile)
  loop {
    decreases best

    before = best
    for index in choices {
      is_stored[index] = not is_stored[index]
      tried = least_bytes(stages, is_stored, tile)
      if tried < best { best = tried } else { is_stored[index] = not is_stored[index] }
    }

    if best == before { return best }
  }
}
