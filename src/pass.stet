// Divides a graph into passes. A pass makes all that's needed of one picture, a tile at a time, and
// recomputes for each tile the stages between that picture and the inputs or the stored stages.
part halos, proofs/pass

import ./buffered/reuse { buffers_for, keeps_results }
import ./filter
import ./geometry { Patch, Reach, Shape }
import ./graph { Stage, is_well_formed }
import ./job { Job }
import ./step { Place, Source, Step, are_from, can_do, can_make, have_tight_halos }
import ./stream/pipeline { Pipeline, Station, parts_cover_every_link }
import ./view { View }

// The pictures that a pass can read. Stored ones are found by their stage's number.
pub data Pictures { job: Job, stored: [List<u8>] }

// At least this part of the picture is there.
pub spec fn Pictures.has(self, place: Place, shape: Shape, part: Patch) -> Bool {
  opaque

  match place {
    :input(number) => @job.has_input(number, shape, part)
    :stored(stage) => @has_stored(stage, shape) and @job.needs_all_of(stage, shape, part)
    :step(_) => false
  }
}

pub spec fn Pictures.has_stored(self, stage: Size, shape: Shape) -> Bool {
  stage < @stored.size and @job.is_size_of(stage, shape, @stored[stage].size)
}

pub spec fn Pictures.feed(self, steps: [Step]) -> Bool {
  can_do(steps, @job) and every step in steps {
    every source in step.sources {
      if source.place is :stored(stage) { @has_stored(stage, source.shape) }
    }
  }
}

pub fn Pictures.view(self, place: Place, shape: Shape, part: ProofOnly<Patch>) -> View {
  proved require @has(place, shape, part)
  claim result.shape == shape and result.patch.covers(part) and result.is_sound()
  claim never panics

  match place {
    :input(number) => @job.input(number, shape, part)
    :stored(stage) => View { samples: @stored[stage], shape, patch: @job.need(stage, shape) }
    :step(_) => panic("a step's result is in a tile buffer")
  }
}

pub type Pass {
  pub readonly stage: Size,
  pub readonly shape: Shape,
  // The most of its picture that a run can need.
  pub readonly largest: Shape,
  pub readonly steps: List<Step>,
  // The tile buffer of each step but the last, which writes to the picture.
  pub readonly buffers: List<Size>,
  pub readonly buffer_count: Size,
  // The same steps, laid out for streaming, if they can be.
  pub readonly pipeline: Pipeline?,
  // The stored stages that no later pass reads.
  pub readonly releases: List<Size> = [],
}
  claim can_make(@steps, @shape) and have_tight_halos(@steps)
  claim @steps[@steps.size - 1].stage == @stage and @steps[@steps.size - 1].largest == @largest
  claim @buffers.size == @steps.size - 1 and every number in @buffers { number < @buffer_count }
  claim @largest.channels == @shape.channels
  claim keeps_results(@steps, @buffers)
  claim if @pipeline is some(pipeline) { pipeline.shape() == @shape and pipeline.is_for(@steps) }

// What the pass makes for a job, and the shape of the picture that holds that.
pub fn Pass.need(self, job: Job) -> Patch {
  proved require can_do(@steps, job)
  claim result.is_part_of(@shape) and result.fits_in(@largest)

  job.need(@stage, @shape)
}

pub fn Pass.target(self, job: Job) -> Shape {
  proved require can_do(@steps, job)
  claim result.sample_count() <= @largest.sample_count()
  claim job.is_size_of(@stage, @shape, result.sample_count())

  @shape.cropped(@need(job))
}

// The tile is one of those that the pass makes for this job.
pub spec fn Pass.has_tile(self, tile: Patch, job: Job) -> Bool {
  can_do(@steps, job) and tile.is_part_of(@shape) and job.needs_all_of(@stage, @shape, tile)
}

// The source is one of the graph's inputs, or a stage before the target that's stored.
pub spec fn is_among(source: Source, stages: [Stage], is_stored: [Bool], target: Int) -> Bool {
  match source.place {
    :input(number) => any stage in stages {
      stage.origin == :input(number) and stage.shape == source.shape
    }
    :stored(index) => index < target
      and index < stages.size
      and has_pass(stages, is_stored, index)
      and stages[index].shape == source.shape
    :step(_) => true
  }
}

pub spec fn have_sources(steps: [Step], stages: [Stage], is_stored: [Bool], target: Int) -> Bool {
  every step in steps {
    every source in step.sources { is_among(source, stages, is_stored, target) }
  }
}

pub spec fn Pass.reads(self, stage: Size) -> Bool {
  any step in @steps {
    any source in step.sources { source.place == :stored(stage) }
  }
}

// There's a pass for each of the first `count` stages that need one, and they're in order.
pub spec fn are_passes_for(passes: [Pass], stages: [Stage], is_stored: [Bool], count: Int) -> Bool {
  count <= stages.size
    and (every pass in passes {
      pass.stage < count
        and pass.shape == stages[pass.stage].shape
        and have_sources(pass.steps, stages, is_stored, pass.stage)
        and are_from(pass.steps, stages)
    })
    and (every j in 0..passes.size {
      every i in 0..j { passes[i].stage < passes[j].stage }
    })
    and every index in 0..count {
      if has_pass(stages, is_stored, index) {
        any pass in passes { pass.stage == index }
      }
    }
}

// A pass releases only earlier stages that no later pass reads.
pub spec fn release_safely(passes: [Pass]) -> Bool {
  every i, pass in passes {
    every stage in pass.releases {
      stage < pass.stage and every later in i + 1..passes.size { not passes[later].reads(stage) }
    }
  }
}

// Each stage that's stored has a pass, and so does the last, which is the output. An input has
// none.
pub fn has_pass(stages: [Stage], is_stored: [Bool], index: Size) -> Bool {
  stages.get(index)?.origin is some(:filtered(_))
    and (is_stored.get(index) == true or index == stages.size - 1)
}

pub fn passes_for(stages: [Stage], is_stored: [Bool]) -> List<Pass> {
  require is_stored.size == stages.size
  proved require is_well_formed(stages)
  claim are_passes_for(result, stages, is_stored, stages.size) and release_safely(result)

  var passes = List<Pass>()
  for index in 0..stages.size {
    invariant are_passes_for(passes, stages, is_stored, index)
      and every pass in passes { pass.releases.size == 0 }

    if has_pass(stages, is_stored, index) { passes.push(pass_for(stages, is_stored, index)) }
  }

  var is_read_later = List.filled(stages.size, false)
  for i in reverse 0..passes.size {
    invariant every later in i..passes.size {
      every stage in 0..stages.size {
        if passes[later].reads(stage) { is_read_later[stage] }
      }
    }

    passes[i].releases = last_reads(passes[i], edit is_read_later)
  }

  passes
}

// Returns the stored stages that the pass reads and no later one does, and marks them as read.
fn last_reads(pass: Pass, edit is_read: [Bool]) -> List<Size> {
  claim every stage in result {
    stage < is_read.size and pass.reads(stage) and not (old is_read)[stage]
  }

  claim every stage in 0..is_read.size {
    if (old is_read)[stage] or pass.reads(stage) { is_read[stage] }
  }

  var stages = List<Size>()
  for at, step in pass.steps {
    for source in step.sources {
      invariant every stage in stages {
        stage < is_read.size and pass.reads(stage) and not (old is_read)[stage]
      }

      invariant every stage in 0..is_read.size {
        if (old is_read)[stage] { is_read[stage] }
      }

      invariant every done in 0..at { are_marked(pass.steps[done].sources, is_read) }

      if source.place is :stored(stage) and not is_read[stage] {
        is_read[stage] = true
        stages.push(stage)
      }
    }
  }

  stages
}

spec fn are_marked(sources: [Source], is_read: [Bool]) -> Bool {
  every source in sources {
    if source.place is :stored(stage) { stage < is_read.size and is_read[stage] }
  }
}

pub fn pass_for(stages: [Stage], is_stored: [Bool], target: Size) -> Pass {
  proved require is_well_formed(stages), is_stored.size == stages.size
  proved require target < stages.size and stages[target].origin is :filtered(_)
  claim result.stage == target
    and result.shape == stages[target].shape
    and result.releases.size == 0
  claim have_sources(result.steps, stages, is_stored, target) and are_from(result.steps, stages)

  steps = steps_for(stages, is_stored, target)
  (buffers, buffer_count) = buffers_for(steps)
  Pass {
    stage: target,
    shape: stages[target].shape,
    largest: stages[target].largest,
    pipeline: Pipeline.of(steps),
    steps,
    buffers,
    buffer_count,
  }
}
