// Why a tile reads nothing beyond what its job needs.
part of pass

pub proof fn suitable_job_can_be_done(steps: [Step], stages: [Stage], job: Job) {
  require are_from(steps, stages), job.suits(stages)
  claim can_do(steps, job)
}

// If a step makes anything for a tile, a reach that includes its own gives all that it reads.
proof fn need_passes_on(pass: Pass, job: Job, tile: Patch, at: Int, source: Source, reach: Reach) {
  require pass.has_tile(tile, job), 0 <= at < pass.steps.size, pass.steps[at].sources.has(source)

  spec step = pass.steps[at]

  require step.patch(tile, job).is_part_of(step.shape), reach.includes(step.source_reach())

  claim job.has_need(source.stage, source.shape)
  spec made = reach.patch(tile, source.shape).cut_to(job.need(source.stage, source.shape))
  claim made.covers(step.filter.footprint().patch(step.patch(tile, job), source.shape))
  claim made.is_part_of(source.shape)

  spec footprint = step.filter.footprint()
  geometry.halo_covers_the_patch(
    step.reach, footprint, reach, tile, pass.shape, step.shape, source.shape,
  )
  geometry.cutting_keeps_the_cover(
    footprint,
    step.reach.patch(tile, step.shape),
    job.need(step.stage, step.shape),
    reach.patch(tile, source.shape),
    job.need(source.stage, source.shape),
    step.shape,
    source.shape,
  )
}

// Each step makes something for every tile, and nothing that the job doesn't need.
pub proof fn step_stays_in_its_need(pass: Pass, job: Job, tile: Patch, at: Int) {
  require pass.has_tile(tile, job), 0 <= at < pass.steps.size
  decreases pass.steps.size - at

  spec step = pass.steps[at]
  claim job.needs_all_of(step.stage, step.shape, step.patch(tile, job))
  claim step.patch(tile, job).is_part_of(step.shape)

  if at < pass.steps.size - 1 and not step.reach.is_whole() {
    if pass.steps.find_where(other => other.sets_reach(at, step.reach)) is some(reader) {
      spec source = Source { stage: step.stage, shape: step.shape, place: :step(at) }
      step_stays_in_its_need(pass, job, tile, reader)
      need_passes_on(pass, job, tile, reader, source, step.reach)
    }
  }
}

// No seams, and no reading outside a part: all that a step reads for a tile has been made or given.
pub proof fn sources_cover_every_step(
  pass: Pass,
  pictures: Pictures,
  tile: Patch,
  at: Size,
  source: Source,
) {
  require pictures.feed(pass.steps), pass.has_tile(tile, pictures.job)
  require at < pass.steps.size, pass.steps[at].sources.has(source)

  spec (step, job) = (pass.steps[at], pictures.job)
  spec needed = step.filter.footprint().patch(step.patch(tile, job), source.shape)
  claim step.patch(tile, job).is_part_of(step.shape)
  claim if source.place is :step(writer) {
    pass.steps[writer].patch(tile, job).covers(needed)
  } else {
    pictures.has(source.place, source.shape, needed)
  }

  step_stays_in_its_need(pass, job, tile, at)
  spec reach = if source.place is :step(writer) {
    pass.steps[writer].reach
  } else {
    step.source_reach()
  }

  need_passes_on(pass, job, tile, at, source, reach)
}

// The same for a streamed tile.
pub proof fn pictures_cover_every_fetch(pass: Pass, pictures: Pictures, tile: Patch) {
  require pictures.feed(pass.steps), pass.has_tile(tile, pictures.job)

  spec job = pictures.job
  claim if pass.pipeline is some(pipeline) {
    pipeline.has_parts(tile, job) and every station in pipeline.stations {
      if station.work is :fetch(place) {
        pictures.has(place, station.shape, station.patch(tile, job))
      }
    }
  }

  if pass.pipeline is some(pipeline) {
    prove every station in pipeline.stations {
      station.has_part(tile, job)
        and if station.work is :fetch(place) {
          pictures.has(place, station.shape, station.patch(tile, job))
        } else {
          true
        }
    } by {
      station_has_its_part(pass, pictures, tile, station)
    }

    parts_cover_every_link(pipeline, pass.steps, tile, job)
  }
}

proof fn station_has_its_part(pass: Pass, pictures: Pictures, tile: Patch, station: Station) {
  require pictures.feed(pass.steps), pass.has_tile(tile, pictures.job)
  require any step in pass.steps { station.works_for(step) }

  spec job = pictures.job
  claim station.has_part(tile, job)
  claim if station.work is :fetch(place) {
    pictures.has(place, station.shape, station.patch(tile, job))
  }

  if pass.steps.find_where(step => station.works_for(step)) is some(at) {
    step_stays_in_its_need(pass, job, tile, at)
    if station.work is :fetch(place) {
      need_passes_on(pass, job, tile, at, station.source(place), station.reach)
    }
  }
}

// The stage that set a reach has a step, which reads the step that has that reach.
proof fn steps_are_tight(
  steps: [Step],
  stages: [Stage],
  is_stored: [Bool],
  reaches: Map<Size, Reach>,
  numbers: Map<Size, Size>,
  target: Size,
) {
  require is_stored.size == stages.size, are_tight(stages, is_stored, reaches, 0, target)
  require are_from(steps, stages), numbers.get(target) is some(last) and last == steps.size - 1
  require every stage, _ in reaches {
    numbers.get(stage) is some(at) and at < steps.size and steps[at].stage == stage
  }

  require every at, step in steps {
    reaches.get(step.stage) == step.reach and numbers.get(step.stage) is some(own) and own == at
  }

  require every step in steps { reads_its_steps(step, stages, is_stored, numbers) }
  claim have_tight_halos(steps)
}
