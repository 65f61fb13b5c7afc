// The lifetimes of stored stages. Each is kept from the pass that makes it to the last that reads
// it.
part proofs/storage

import ./geometry { Shape }
import ./graph { Stage, takes_inputs }
import ./pass { Pass, are_passes_for, is_among, release_safely }
import ./step { Source }

// The last pass makes the output, which is the caller's. The others each store a stage.
pub fn stored_size(passes: [Pass], i: Size) -> Size {
  require i < passes.size

  if i == passes.size - 1 { 0 } else { passes[i].largest.sample_count() }
}

// No stored stage has a number as high as this.
pub fn stage_count(passes: [Pass]) -> Size { passes.last()?.stage else 0 }

// The most bytes of a stage that are stored once `count` passes have run.
pub spec fn kept_size(passes: [Pass], count: Int, stage: Int) -> Int {
  if count <= 0 or count > passes.size { return 0 }
  latest = passes[count - 1]
  if latest.releases.any(released => released == stage) { return 0 }
  if latest.stage == stage {
    latest.largest.sample_count()
  } else {
    kept_size(passes, count - 1, stage)
  }
}

// Whether the stage is stored by then, and from a picture of this shape.
pub spec fn is_kept(passes: [Pass], count: Int, stage: Int, shape: Shape) -> Bool {
  if count <= 0 or count > passes.size { return false }
  latest = passes[count - 1]
  if latest.releases.any(released => released == stage) { return false }
  if latest.stage == stage {
    latest.shape == shape
  } else {
    is_kept(passes, count - 1, stage, shape)
  }
}

pub spec fn kept_bytes(passes: [Pass], count: Int) -> Int {
  range_list(0, stage_count(passes)).sum(stage => kept_size(passes, count, stage))
}

// Returns how many bytes of stored stages are held during each pass, counting the one that it's
// making.
pub fn stored_bytes(passes: [Pass]) -> List<Int> {
  claim result.size == passes.size
  claim every i, bytes in result { bytes == kept_bytes(passes, i) + stored_size(passes, i) }

  var totals = List<Int>(), sizes = List<Size>.filled(stage_count(passes), 0), held = 0
  for i, pass in passes {
    invariant totals.size == i and sizes.size == stage_count(passes) and held == sizes.sum()

    invariant every stage, size in sizes { size == kept_size(passes, i, stage) }

    prove held == kept_bytes(passes, i)
    totals.push(held + stored_size(passes, i))
    if i == passes.size - 1 { break }
    held += pass.largest.sample_count()
      - replace(edit sizes[pass.stage], pass.largest.sample_count())
    spec made = sizes
    for done, stage in pass.releases {
      invariant sizes.size == made.size and held == sizes.sum()
      invariant every other, size in sizes {
        size
          == if pass.releases[..done].any(released => released == other) { 0 } else { made[other] }
      }

      held -= replace(edit sizes[stage], 0)
    }
  }

  totals
}

// Every picture that a pass reads is one of these inputs, or is still stored when it runs.
pub spec fn are_fed(passes: [Pass], inputs: [Shape]) -> Bool {
  every i, pass in passes {
    (i == passes.size - 1 or pass.stage < stage_count(passes))
      and (every stage in pass.releases { stage < stage_count(passes) })
      and every step in pass.steps {
        every source in step.sources { is_at_hand(passes, i, inputs, source) }
      }
  }
}

pub spec fn is_at_hand(passes: [Pass], i: Int, inputs: [Shape], source: Source) -> Bool {
  match source.place {
    :input(number) => number < inputs.size and inputs[number] == source.shape
    :stored(stage) => stage < stage_count(passes) and is_kept(passes, i, stage, source.shape)
    :step(_) => true
  }
}
