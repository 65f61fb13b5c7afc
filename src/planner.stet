// Decides which stages to store and which to recompute for each tile. Storing one costs its
// memory and a trip through it, but the halos of the stages before it start again from nothing.
import ./estimate
import ./facts { holds }
import ./geometry { Region, Shape, Side }
import ./graph { Stage, is_well_formed, takes_inputs }
import ./lean
import ./memory { Tiling }
import ./pass { Pass }
import ./problem { Problem }
import ./runner { Schedule }
import ./tiling { TileSize }

pub data Budget { bytes: Int, threads: Side, tile: TileSize? }

// What a search makes as small as it can.
type Goal = quickest([Region], Budget) | leanest(TileSize?)

// The stages have to be in the order that they're made, with the output last. `needs` is what the
// whole output needs of each.
pub fn schedule(inputs: [Shape], stages: [Stage], needs: [Region], budget: Budget) -> Schedule
    fails Problem {
  proved require is_well_formed(stages) and takes_inputs(stages, inputs)
  claim if succeeds { result.inputs == inputs and result.is_for(stages) }
  claim if succeeds { 0 <= result.bytes <= budget.bytes }
  claim if succeeds {
    every chosen in result.tilings { chosen.threads <= budget.threads }
  }

  claim if least_limit(stages, budget.tile) returns least { succeeds == (budget.bytes >= least) }
  claim if fails {
    fails :does_not_fit(shortage)
      and shortage.needed == least_limit(stages, budget.tile)
      and shortage.allowed == budget.bytes
  }

  claim terminates

  var is_stored = search(stages, :quickest(needs, budget))
  if draft_for(stages, needs, is_stored, budget) is none {
    is_stored = leanest(stages, budget.tile)
    needed = least_bytes(stages, is_stored, budget.tile)
    if needed > budget.bytes {
      fail :does_not_fit(problem.Shortage { needed, allowed: budget.bytes })
    }

    _ = improve(stages, edit is_stored, :quickest(needs, budget))
  }

  found = draft_for(stages, needs, is_stored, budget)
  holds(proof_only(found is not none))
  draft = found else panic("a search never leaves a choice that fits")
  proof memory.passes_are_fed(draft.passes, stages, is_stored, inputs)
  Schedule(copy inputs, draft.passes, draft.tilings)
}

// The least limit that gets a plan. It doesn't depend on the number of threads.
pub fn least_limit(stages: [Stage], tile: TileSize?) -> Int {
  proved require is_well_formed(stages)
  claim openings(stages) returns _
  claim every opening in openings(stages) {
    least_bytes(stages, opening, tile) returns _ and result <= least_bytes(stages, opening, tile)
  }

  least_bytes(stages, leanest(stages, tile), tile)
}

data Draft { passes: List<Pass>, tilings: List<Tiling>, time: F64 }

// Returns none if a pass doesn't fit beside the stages that are stored while it runs.
fn draft_for(stages: [Stage], needs: [Region], is_stored: [Bool], budget: Budget) -> Draft? {
  proved require is_well_formed(stages)
  claim if result is some(draft) {
    pass.are_passes_for(draft.passes, stages, is_stored, stages.size)
      and pass.release_safely(draft.passes)
  }

  claim if result is some(draft) {
    budget.bytes >= 0
      and draft.tilings.size == draft.passes.size
      and every i, chosen in draft.tilings {
        runner.fits(draft.passes, i, chosen, budget.bytes) and chosen.threads <= budget.threads
      }
  }

  claim if least_bytes(stages, is_stored, budget.tile) returns least {
    (result is not none) == (least <= budget.bytes)
  }

  if budget.bytes < 0 { return none }
  passes = pass.passes_for(stages, is_stored)
  var tilings = List<Tiling>(), time = 0.0
  for i, stored in memory.stored_bytes(passes) {
    invariant every done in 0..i {
      if tiling.least_bytes(passes[done], budget.tile) returns _ {
        least_during(passes, done, budget.tile) <= budget.bytes
      }
    }

    choice = try tiling.choose(
      passes[i],
      needs[passes[i].stage],
      budget.bytes - stored,
      budget.threads,
      budget.tile,
    )
    tilings.push(choice.tiling)
    time += choice.time + estimate.of_storing(passes[i].largest, budget.threads)
  }

  Draft { passes, tilings, time }
}

// The cost of a choice that doesn't fit.
const unfit = u64.max_value()

fn cost(stages: [Stage], is_stored: [Bool], goal: Goal) -> u64 {
  proved require is_well_formed(stages)

  match goal {
    :quickest(needs, budget) =>
      draft_for(stages, needs, is_stored, budget)?.time.ordered_bits() else unfit
    :leanest(tile) => u64(least_bytes(stages, is_stored, tile))
  }
}

spec fn least_during(passes: [Pass], i: Size, tile: TileSize?) -> Int {
  require i < passes.size

  memory.kept_bytes(passes, i) + memory.stored_size(passes, i) + tiling.least_bytes(passes[i], tile)
}

fn least_bytes(stages: [Stage], is_stored: [Bool], tile: TileSize?) -> Int {
  proved require is_well_formed(stages)
  spec all = pass.passes_for(stages, is_stored)
  claim result >= 0 and every i in 0..all.size {
    tiling.least_bytes(all[i], tile) returns _ and least_during(all, i, tile) <= result
  }

  claim result == 0 or any i in 0..all.size { least_during(all, i, tile) == result }

  passes = pass.passes_for(stages, is_stored)
  var peak = 0
  for i, stored in memory.stored_bytes(passes) {
    invariant peak >= 0 and every done in 0..i {
      tiling.least_bytes(passes[done], tile) returns _ and least_during(passes, done, tile) <= peak
    }

    peak = max(peak, stored + tiling.least_bytes(passes[i], tile))
  }

  peak
}

// A search for a quick plan finds one only if one of these fits. They store either nothing or
// everything, apart from at most one stage.
fn openings(stages: [Stage]) -> List<List<Bool>> {
  claim every is_all: Bool { has_neighbors(result, List.filled(stages.size, is_all)) }

  with_neighbors(List.filled(stages.size, false)) + with_neighbors(List.filled(stages.size, true))
}

spec fn has_neighbors(choices: [List<Bool>], start: [Bool]) -> Bool {
  (any choice in choices { choice == start }) and every index in 0..start.size {
    any choice in choices { choice == flipped(start, index) }
  }
}

fn with_neighbors(start: [Bool]) -> List<List<Bool>> {
  claim has_neighbors(result, start)

  var choices = List<List<Bool>>()
  for index in 0..start.size {
    var choice = copy start
    choice[index] = not choice[index]
    choices.push(choice)
  }

  choices.push(copy start)
  choices
}

spec fn flipped(is_stored: [Bool], index: Int) -> [Bool] {
  require 0 <= index < is_stored.size

  is_stored.with_item_at(index, not is_stored[index])
}

// Finds the stored stages that need the least memory. This doesn't depend on the budget, so a
// caller who comes back with the number in a refusal gets a plan. It also tries all the openings,
// so no smaller limit can get one.
fn leanest(stages: [Stage], tile: TileSize?) -> List<Bool> {
  proved require is_well_formed(stages)
  claim openings(stages) returns _
  claim every opening in openings(stages) {
    least_bytes(stages, opening, tile) returns _
      and least_bytes(stages, result, tile) <= least_bytes(stages, opening, tile)
  }

  var best = search(stages, :leanest(tile))
  var least = least_bytes(stages, best, tile)
  for opening in openings(stages) {
    invariant least == least_bytes(stages, best, tile)

    bytes = least_bytes(stages, opening, tile)
    if bytes < least { (best, least) = (opening, bytes) }
  }

  _ = improve(stages, edit best, :leanest(tile))

  // Changing one stage at a time can get stuck, but it leaves the full search far less to try.
  least = least_bytes(stages, best, tile)
  leaner = lean.stored_stages(stages, tile, to_beat: least) else return best
  if least_bytes(stages, leaner, tile) < least { leaner } else { best }
}

// Works inward from storing nothing and from storing everything, and returns the cheaper result.
fn search(stages: [Stage], goal: Goal) -> List<Bool> {
  proved require is_well_formed(stages)
  claim cost(stages, result, goal) returns _
  claim any opening in openings(stages) {
    cost(stages, opening, goal) returns _
      and (opening == result or cost(stages, opening, goal) < unfit)
  }

  var from_none = List.filled(stages.size, false), from_all = List.filled(stages.size, true)
  none_cost = improve(stages, edit from_none, goal)
  all_cost = improve(stages, edit from_all, goal)
  if none_cost <= all_cost { from_none } else { from_all }
}

// Changes its mind about one stage at a time until no such change helps, and returns the cost.
fn improve(stages: [Stage], edit is_stored: [Bool], goal: Goal) -> u64 {
  proved require is_well_formed(stages)
  spec start = old is_stored
  claim result == cost(stages, is_stored, goal) and result <= cost(stages, start, goal)
  claim is_stored == start or (result < unfit and has_fit_neighbor(stages, start, goal))
  claim terminates

  choices = storable(stages)
  var best = cost(stages, is_stored, goal)
  loop {
    decreases best
    invariant best == cost(stages, is_stored, goal) and best <= cost(stages, start, goal)
    invariant is_stored == start or (best < unfit and has_fit_neighbor(stages, start, goal))

    before = best
    for index in choices {
      invariant best == cost(stages, is_stored, goal) and best <= before
      invariant is_stored == start or (best < unfit and has_fit_neighbor(stages, start, goal))

      spec untouched = is_stored
      is_stored[index] = not is_stored[index]
      prove is_stored == flipped(untouched, index)
      tried = cost(stages, is_stored, goal)
      if tried < best {
        best = tried
      } else {
        is_stored[index] = not is_stored[index]
        prove is_stored == untouched
      }
    }

    if best == before { return best }
  }
}

spec fn has_fit_neighbor(stages: [Stage], start: [Bool], goal: Goal) -> Bool {
  require is_well_formed(stages)

  any index in 0..start.size {
    cost(stages, flipped(start, index), goal) returns _
      and cost(stages, flipped(start, index), goal) < unfit
  }
}

// Inputs and the output are the caller's, so there's nothing to decide about them.
fn storable(stages: [Stage]) -> List<Int> {
  List
    .filled_by(stages.size - 1, index => index)
    .filter(index => stages[index].origin is :filtered(_))
}
