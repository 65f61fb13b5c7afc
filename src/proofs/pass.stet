// Why a tile reads nothing beyond what its job needs.
part of pass

// The steps make these stages, from the same sources.
pub spec fn are_from(steps: [Step], stages: [Stage]) -> Bool {
  every step in steps {
    step.stage < stages.size
      and stages[step.stage].origin == :filtered(step.filter)
      and stages[step.stage].shape == step.shape
      and stages[step.stage].largest == step.largest
      and stages[step.stage].sources.size == step.sources.size
      and every i, source in step.sources {
        source.is_stage(stages[step.stage].sources[i], steps, stages)
      }
  }
}

spec fn Source.is_stage(self, index: Size, steps: [Step], stages: [Stage]) -> Bool {
  index < stages.size and stages[index].shape == @shape and match @place {
    :input(number) => stages[index].origin == :input(number)
    :stored(stage) => stage == index
    :step(at) => at < steps.size and steps[at].stage == index
  }
}

// This is Job.suits, for a pass's steps.
pub spec fn can_do(steps: [Step], job: Job) -> Bool {
  every step in steps {
    job.has_need(step.stage, step.shape)
      and job.need(step.stage, step.shape).fits_in(step.largest)
      and every source in step.sources {
        source.is_needed(
          step.filter.footprint().region(job.need(step.stage, step.shape), source.shape),
          steps,
          job,
        )
      }
  }
}

spec fn Source.is_needed(self, part: Region, steps: [Step], job: Job) -> Bool {
  opaque

  match @place {
    :input(number) => job.has_input(number, @shape, part)
    :stored(stage) => job.needs_all_of(stage, @shape, part)
    :step(at) => at < steps.size and job.needs_all_of(steps[at].stage, @shape, part)
  }
}

pub proof fn suitable_job_can_be_done(steps: [Step], stages: [Stage], job: Job) {
  require are_from(steps, stages), job.suits(stages)
  claim can_do(steps, job)
}

// Unless a step's reach is whole, it's just what one of its readers needs.
spec fn have_tight_halos(steps: [Step]) -> Bool {
  opaque

  every at in 0..steps.size - 1 {
    steps[at].reach.is_whole() or any reader in steps { reader.sets_reach(at, steps[at].reach) }
  }
}

spec fn Step.sets_reach(self, at: Int, reach: Reach) -> Bool {
  @source_reach() == reach and @reads(at)
}

spec fn Step.reads(self, at: Int) -> Bool {
  any source in @sources { source.place is :step(writer) and writer == at }
}

// The tile is one of those that the pass makes for this job.
pub spec fn Pass.has_tile(self, tile: Region, job: Job) -> Bool {
  can_do(@steps, job) and tile.is_part_of(@shape) and job.needs_all_of(@stage, @shape, tile)
}

// If a step's part of a tile is needed, so is all that it reads.
proof fn need_passes_on(pass: Pass, job: Job, tile: Region, at: Int, source: Source) {
  require pass.has_tile(tile, job), 0 <= at < pass.steps.size, pass.steps[at].sources.has(source)

  spec step = pass.steps[at]

  require job.needs_all_of(step.stage, step.shape, step.reach.region(tile, step.shape))

  claim source.is_needed(step.source_reach().region(tile, source.shape), pass.steps, job)
}

pub proof fn step_stays_in_its_need(pass: Pass, job: Job, tile: Region, at: Int) {
  require pass.has_tile(tile, job), 0 <= at < pass.steps.size
  decreases pass.steps.size - at

  spec step = pass.steps[at]
  claim job.needs_all_of(step.stage, step.shape, step.region(tile, job))

  if at < pass.steps.size - 1 and not step.reach.is_whole() {
    if pass.steps.find_where(other => other.sets_reach(at, step.reach)) is some(reader) {
      step_stays_in_its_need(pass, job, tile, reader)
      need_passes_on(pass, job, tile, reader, Source {
        stage: step.stage,
        shape: step.shape,
        place: :step(at),
      })
    }
  }
}

// No seams, and no reading outside a part: all that a step reads for a tile has been made or given.
pub proof fn sources_cover_every_step(
  pass: Pass,
  pictures: Pictures,
  tile: Region,
  at: Size,
  source: Source,
) {
  require pictures.feed(pass.steps), pass.has_tile(tile, pictures.job)
  require at < pass.steps.size, pass.steps[at].sources.has(source)

  spec (step, job) = (pass.steps[at], pictures.job)
  spec needed = step.filter.footprint().region(step.region(tile, job), source.shape)
  claim step.region(tile, job).is_part_of(step.shape)
  claim if source.place is :step(writer) {
    pass.steps[writer].region(tile, job).covers(needed)
  } else {
    pictures.has(source.place, source.shape, needed)
  }

  halos_cover_every_step(pass, at, source, tile)
  step_stays_in_its_need(pass, job, tile, at)
  geometry.more_needs_more(
    step.filter.footprint(),
    job.need(step.stage, step.shape),
    step.region(tile, job),
    source.shape,
  )
  prove source.is_needed(needed, pass.steps, job)
}

// The same for a streamed tile.
pub proof fn pictures_cover_every_fetch(pass: Pass, pictures: Pictures, tile: Region) {
  require pictures.feed(pass.steps), pass.has_tile(tile, pictures.job)
  claim if pass.pipeline is some(pipeline) {
    every station in pipeline.stations {
      if station.work is :fetch(place) {
        pictures.has(place, station.shape, station.reach.region(tile, station.shape))
      }
    }
  }

  prove every at, step in pass.steps {
    every source in step.sources {
      if not step.source_reach().is_whole() and not source.place is :step(_) {
        pictures.has(source.place, source.shape, step.source_reach().region(tile, source.shape))
      }
    }
  } by {
    step_stays_in_its_need(pass, pictures.job, tile, at)
    need_passes_on(pass, pictures.job, tile, at, source)
  }
}
