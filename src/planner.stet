// Decides which stages to store and which to recompute for each tile. Storing one costs its
// memory and a trip through it, but the halos of the stages before it start again from nothing.
//
// lean.stet finds some choice that fits, or refuses the chain. quick.stet then looks for a faster
// one, and tiler.stet picks the tiles of each pass.
import ./budget { Budget }
import ./facts { holds }
import ./geometry { Patch, Shape }
import ./graph { Stage, is_well_formed, takes_inputs }
import ./lean { least_during, least_limit, peak_bytes }
import ./memory
import ./pass { Pass }
import ./problem { Problem }
import ./quick
import ./runner { Schedule }
import ./storage
import ./tiler
import ./tiling { Tiling }

// The stages have to be in the order that they're made, with the output last. `needs` is what the
// whole output needs of each.
pub fn schedule(inputs: [Shape], stages: [Stage], needs: [Patch], budget: Budget) -> Schedule
    fails Problem {
  proved require is_well_formed(stages) and takes_inputs(stages, inputs)
  claim if succeeds { result.inputs == inputs and result.is_for(stages) }
  claim if succeeds { 0 <= result.bytes <= budget.bytes }
  claim if succeeds {
    every chosen in result.tilings { chosen.threads <= budget.threads }
  }

  claim if least_limit(stages, budget.tile) returns least { succeeds == (budget.bytes >= least) }
  claim if fails {
    fails :does_not_fit(shortage)
      and shortage.needed == least_limit(stages, budget.tile)
      and shortage.allowed == budget.bytes
  }

  claim terminates

  fitting = lean.any_fit(stages, budget)
  proposed = quick.stored_stages(stages, needs, budget, fitting)

  // The quick search should only propose what fits, but that isn't proved. Checking it here lets
  // the claims above hold whatever that search and its estimates do.
  is_stored = if peak_bytes(stages, proposed, budget.tile) <= budget.bytes {
    proposed
  } else {
    fitting
  }

  found = draft_for(stages, needs, is_stored, budget)
  holds(proof_only(found is not none))
  draft = found else panic("these stored stages fit, so each pass has a tiling")
  proof storage.passes_are_fed(draft.passes, stages, is_stored, inputs)
  Schedule(copy inputs, draft.passes, draft.tilings)
}

data Draft { passes: List<Pass>, tilings: List<Tiling> }

// Returns none if a pass doesn't fit beside the stages that are stored while it runs.
fn draft_for(stages: [Stage], needs: [Patch], is_stored: [Bool], budget: Budget) -> Draft? {
  proved require is_well_formed(stages)
  claim if result is some(draft) {
    pass.are_passes_for(draft.passes, stages, is_stored, stages.size)
      and pass.release_safely(draft.passes)
  }

  claim if result is some(draft) {
    budget.bytes >= 0
      and draft.tilings.size == draft.passes.size
      and every i, chosen in draft.tilings {
        memory.fits(draft.passes, i, chosen, budget.bytes) and chosen.threads <= budget.threads
      }
  }

  claim if peak_bytes(stages, is_stored, budget.tile) returns least {
    (result is not none) == (least <= budget.bytes)
  }

  if budget.bytes < 0 { return none }
  passes = pass.passes_for(stages, is_stored)
  var tilings = List<Tiling>()
  for i, stored in storage.stored_bytes(passes) {
    invariant every done in 0..i {
      if tiler.least_bytes(passes[done], budget.tile) returns _ {
        least_during(passes, done, budget.tile) <= budget.bytes
      }
    }

    choice = try tiler.choose(
      passes[i],
      needs[passes[i].stage],
      budget.bytes - stored,
      budget.threads,
      budget.tile,
    )
    tilings.push(choice.tiling)
  }

  Draft { passes, tilings }
}
