// The steps of a pass, and what has to be true of them for a run to be safe.
import ./filter { Filter }
import ./geometry { Patch, Reach, Shape }
import ./graph { Stage }
import ./job { Job }

// Where a step finds a source: among the inputs, among the stored stages, or as the result of the
// pass's step with this number.
pub type Place = input(Size) | stored(Size) | step(Size)
pub data Source { stage: Size, shape: Shape, place: Place }

// One filter's work for a tile.
pub data Step {
  stage: Size,
  filter: Filter,
  shape: Shape,
  largest: Shape,
  reach: Reach,
  sources: List<Source>,
}

// Returns what the step makes for a tile. A reach can take in more than the job needs, as where
// it's whole, and the job's inputs may not cover that.
pub fn Step.patch(self, tile: Patch, job: Job) -> Patch {
  proved require job.has_need(@stage, @shape)

  @reach.patch(tile, @shape).cut_to(job.need(@stage, @shape))
}

// What a tile needs of the step's sources.
pub fn Step.source_reach(self) -> Reach { @reach.through(@filter.footprint()) }

// Each source has the right shape, and one that's made for the tile is made earlier and with enough
// of a halo.
pub spec fn Step.is_served_by(self, steps: [Step], count: Int) -> Bool {
  @sources.size == @filter.source_count() and every source in @sources {
    @filter.makes(@shape, source.shape)
      and if source.place is :step(at) {
        at < count
          and at < steps.size
          and steps[at].stage == source.stage
          and steps[at].shape == source.shape
          and steps[at].reach.includes(@source_reach())
      } else {
        true
      }
  }
}

// The steps can make any tile of a picture that has this shape.
pub spec fn can_make(steps: [Step], shape: Shape) -> Bool {
  opaque  // The proof of runner.stet's make_bands doesn't end without this.

  steps.size > 0
    and steps[steps.size - 1].shape == shape
    and steps[steps.size - 1].reach == geometry.same_pixels
    and every at, step in steps {
      step.is_served_by(steps, at) and step.reach.connects(shape, step.shape)
    }
}

// The job needs no more of any step's stage than was planned, and has or needs all that goes into
// that. It's Job.suits for a pass's steps, and all of a run's contracts rest on it.
pub spec fn can_do(steps: [Step], job: Job) -> Bool {
  every step in steps {
    job.has_need(step.stage, step.shape)
      and job.need(step.stage, step.shape).fits_in(step.largest)
      and every source in step.sources {
        source.is_needed(
          step.filter.footprint().patch(job.need(step.stage, step.shape), source.shape),
          steps,
          job,
        )
      }
  }
}

spec fn Source.is_needed(self, part: Patch, steps: [Step], job: Job) -> Bool {
  opaque

  job.needs_all_of(@stage, @shape, part) and match @place {
    :input(number) => job.has_input(number, @shape, job.need(@stage, @shape))
    :stored(stage) => stage == @stage
    :step(at) => at < steps.size and steps[at].stage == @stage
  }
}

// The steps make these stages, from the same sources.
pub spec fn are_from(steps: [Step], stages: [Stage]) -> Bool {
  every step in steps {
    step.stage < stages.size
      and stages[step.stage].origin == :filtered(step.filter)
      and stages[step.stage].shape == step.shape
      and stages[step.stage].largest == step.largest
      and stages[step.stage].sources.size == step.sources.size
      and every i, source in step.sources {
        source.is_stage(stages[step.stage].sources[i], steps, stages)
      }
  }
}

spec fn Source.is_stage(self, index: Size, steps: [Step], stages: [Stage]) -> Bool {
  index == @stage and index < stages.size and stages[index].shape == @shape and match @place {
    :input(number) => stages[index].origin == :input(number)
    :stored(stage) => stage == index
    :step(at) => at < steps.size and steps[at].stage == index
  }
}

// Unless a step's reach is whole, its halo is just what one of its readers needs.
pub spec fn have_tight_halos(steps: [Step]) -> Bool {
  opaque

  every at in 0..steps.size - 1 {
    steps[at].reach.is_whole() or any reader in steps { reader.sets_reach(at, steps[at].reach) }
  }
}

pub spec fn Step.sets_reach(self, at: Int, reach: Reach) -> Bool {
  reach.has_halo_of(@source_reach()) and @reads(at)
}

pub spec fn Step.reads(self, at: Int) -> Bool {
  any source in @sources { source.place is :step(writer) and writer == at }
}

// Returns the number of each step's last reader.
pub fn last_readers(steps: [Step]) -> List<Size> {
  claim result.size == steps.size
  claim every reader, step in steps {
    every source in step.sources {
      if source.place is :step(writer) { writer < steps.size and reader <= result[writer] }
    }
  }

  var readers = List<Size>.filled(steps.size, 0)
  for reader, step in steps {
    for source in step.sources {
      if source.place is :step(writer) { readers[writer] = max(readers[writer], reader) }
    }
  }

  readers
}
