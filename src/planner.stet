// Decides which stages to store whole and which to recompute for each tile. Storing one costs its
// memory and a trip through it, but the halos of the stages before it start again from nothing.
import ./geometry { Side }
import ./graph { Stage, is_well_formed }
import ./memory { Tiling }
import ./pass { Pass }
import ./problem { Problem }
import ./runner { Schedule }
import ./tiling { TileSize }

// With up to this many stages between the inputs and the output, every choice of stored stages is
// tried before a chain is refused. Each one more would double the time that takes.
const max_exhaustive_stages = 12

pub data Budget { bytes: Int, threads: Side, tile: TileSize? }

// The stages have to be in the order that they're made, with the output last.
pub fn schedule(stages: [Stage], budget: Budget) -> Schedule fails Problem {
  proved require is_well_formed(stages)
  claim if succeeds { 0 <= result.bytes <= budget.bytes }
  claim if succeeds {
    every chosen in result.tilings { chosen.threads <= budget.threads }
  }

  var is_stored = search(stages, stored => time_for(stages, stored, budget))
  if draft_for(stages, is_stored, budget) is none {
    is_stored = leanest(stages, budget.tile)
    needed = least_bytes(stages, is_stored, budget.tile)
    if needed > budget.bytes {
      fail :does_not_fit(problem.Shortage { needed, allowed: budget.bytes })
    }

    _ = improve(stages, edit is_stored, stored => time_for(stages, stored, budget))
  }

  draft =
    draft_for(stages, is_stored, budget) else panic("a search never leaves a choice that fits")
  Schedule(draft.passes, draft.tilings)
}

data Draft { passes: List<Pass>, tilings: List<Tiling>, time: F64 }

// Returns none if a pass doesn't fit beside the stages that are stored while it runs.
fn draft_for(stages: [Stage], is_stored: [Bool], budget: Budget) -> Draft? {
  proved require is_well_formed(stages)
  claim if result is some(draft) {
    budget.bytes >= 0
      and draft.tilings.size == draft.passes.size
      and every i, chosen in draft.tilings {
        runner.fits(draft.passes, i, chosen, budget.bytes) and chosen.threads <= budget.threads
      }
  }

  if budget.bytes < 0 { return none }
  passes = pass.passes_for(stages, is_stored)
  var tilings = List<Tiling>(), time = 0.0
  for i, stored in memory.stored_bytes(passes) {
    invariant tilings.size == i and every done, chosen in tilings {
      runner.fits(passes, done, chosen, budget.bytes) and chosen.threads <= budget.threads
    }

    choice = try tiling.choose(passes[i], budget.bytes - stored, budget.threads, budget.tile)
    tilings.push(choice.tiling)
    time += choice.time
      + tiling.stored_byte_time * F64(passes[i].shape.sample_count()) / F64(choice.tiling.threads)
  }

  Draft { passes, tilings, time }
}

fn time_for(stages: [Stage], is_stored: [Bool], budget: Budget) -> F64 {
  proved require is_well_formed(stages)

  draft_for(stages, is_stored, budget)?.time else F64.infinity()
}

fn least_bytes(stages: [Stage], is_stored: [Bool], tile: TileSize?) -> Int {
  proved require is_well_formed(stages)

  passes = pass.passes_for(stages, is_stored)
  var peak = 0
  for i, stored in memory.stored_bytes(passes) {
    peak = max(peak, stored + tiling.least_bytes(passes[i], tile))
  }

  peak
}

// Finds the stored stages that need the least memory. This doesn't depend on the budget, so a
// caller who comes back with the number in a refusal gets a plan.
fn leanest(stages: [Stage], tile: TileSize?) -> List<Bool> {
  proved require is_well_formed(stages)

  choices = storable(stages)
  if choices.size > max_exhaustive_stages {
    return search(stages, stored => F64(least_bytes(stages, stored, tile)))
  }

  subsets = List.filled_by(1 << choices.size, bits => {
    var is_stored = List.filled(stages.size, false)
    for bit, index in choices { is_stored[index] = (bits >> bit) & 1 == 1 }
    is_stored
  })

  subsets.min_by(stored => least_bytes(stages, stored, tile)) else panic("there's the empty subset")
}

// Works inward from storing nothing and from storing everything, and returns the cheaper result.
fn search(stages: [Stage], cost: fn([Bool]) -> F64) -> List<Bool> {
  var from_none = List.filled(stages.size, false), from_all = List.filled(stages.size, true)
  none_cost = improve(stages, edit from_none, cost)
  all_cost = improve(stages, edit from_all, cost)
  if none_cost <= all_cost { from_none } else { from_all }
}

// Changes its mind about one stage at a time until no such change helps, and returns the cost.
fn improve(stages: [Stage], edit is_stored: [Bool], cost: fn([Bool]) -> F64) -> F64 {
  choices = storable(stages)
  var best = cost(is_stored)
  loop {
    before = best
    for index in choices {
      is_stored[index] = not is_stored[index]
      tried = cost(is_stored)
      if tried < best { best = tried } else { is_stored[index] = not is_stored[index] }
    }

    if best == before { return best }
  }
}

// Inputs and the output are the caller's, so there's nothing to decide about them.
fn storable(stages: [Stage]) -> List<Int> {
  List
    .filled_by(stages.size - 1, index => index)
    .filter(index => stages[index].origin is :filtered(_))
}
