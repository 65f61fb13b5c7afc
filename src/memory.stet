// How much scratch memory a pass takes. The planner counts with these functions, and a run
// allocates by them.
import ./filter { LineSizes, Lines }
import ./geometry { Region, Shape, Side }
import ./graph { Stage, takes_inputs }
import ./job { Job }
import ./pass { Pass, Source, Step, are_passes_for, can_do, has_pass, release_safely }
import ./stream/flow
import ./stream/pipeline { Capacity }

// How a tile is made.
// - `buffered`: each step makes all of its part in a buffer. That's the slowest way, but it works
//   for any pass, and on small tiles it takes the least memory.
// - `streamed`: the tile goes through the pass's pipeline.
// - `by_channel`: it does so once for each channel. That reads the sources more often, but a tile
//   can be that many times wider in the same memory, which pays if the halos are wide.
pub type Method = buffered | streamed | by_channel

// A pass's picture is cut into a band of rows for each thread, and each band into tiles.
pub data Tiling { width: Side, height: Side, threads: Side, method: Method = :buffered }

pub spec fn Tiling.takes(self, tile: Region, shape: Shape) -> Bool {
  tile.is_part_of(shape) and tile.columns.size() <= @width and tile.rows.size() <= @height
}

// A region may be smaller than the tile that was planned.
pub fn Tiling.cut_to(self, area: Shape) -> Tiling {
  Tiling { ..self, width: min(@width, area.width), height: min(@height, area.height) }
}

pub fn Tiling.capacity(self, pass: Pass) -> Capacity {
  planes = if @method is :by_channel { 1 } else { pass.shape.channels }
  Capacity { width: @width, height: @height, planes }
}

pub fn thread_bytes(pass: Pass, tiling: Tiling) -> Int {
  if tiling.method is not :buffered and pass.pipeline is some(pipeline) {
    return flow.scratch_bytes(pipeline, tiling.capacity(pass))
  }

  ScratchSizes.of(pass, tiling).bytes()
}

pub fn band_height(height: Side, threads: Side) -> Side {
  claim result * threads >= height

  height.ceil_div(threads)
}

// The sizes of one thread's buffers.
pub data ScratchSizes { buffers: List<Size>, lines: LineSizes }

pub spec fn knows(job: Job?, step: Step) -> Bool {
  if job is some(known) { known.has_need(step.stage, step.shape) } else { true }
}

// The most of its stage that a step makes in this job, or if there's none, in any job.
pub fn most_of(step: Step, job: Job?) -> Shape {
  proved require knows(job, step)

  if job is some(known) {
    step.shape.cropped(known.need(step.stage, step.shape))
  } else {
    step.largest
  }
}

// The most samples that a step can have to make for one tile.
pub spec fn part_size(step: Step, tiling: Tiling, job: Job?) -> Int {
  require knows(job, step)

  width = step.reach.extent(:across, tiling.width, most_of(step, job).width)
  width * step.reach.extent(:down, tiling.height, most_of(step, job).height) * step.shape.channels
}

pub spec fn line_sizes(step: Step, tiling: Tiling, job: Job?) -> LineSizes {
  require step.sources.size > 0, knows(job, step)

  width = step.reach.extent(:across, tiling.width, most_of(step, job).width)
  step.filter.line_sizes(width, step.sources[0].shape)
}

// Makes each buffer large enough for every step that uses it, on any tile.
pub fn ScratchSizes.of(pass: Pass, tiling: Tiling, job: Job? = none) -> ScratchSizes {
  proved require every step in pass.steps { knows(job, step) }
  claim every step in pass.steps { result.lines.covers(line_sizes(step, tiling, job)) }
  claim result.buffers.size == pass.buffer_count
  claim every at, number in pass.buffers {
    part_size(pass.steps[at], tiling, job) <= result.buffers[number]
  }

  claim result.is_least(pass, tiling, job)

  var buffers = List<Size>.filled(pass.buffer_count, 0), lines = LineSizes {}
  for at, step in pass.steps {
    invariant every done, number in pass.buffers {
      if done < at { part_size(pass.steps[done], tiling, job) <= buffers[number] }
    }

    most = most_of(step, job)
    width = step.reach.extent(:across, tiling.width, most.width)
    height = step.reach.extent(:down, tiling.height, most.height)
    if pass.buffers.get(at) is some(number) {
      buffers[number] = max(buffers[number], width * height * step.shape.channels)
    }

    needed = step.filter.line_sizes(width, step.sources[0].shape)
    lines = LineSizes {
      narrow: max(lines.narrow, needed.narrow),
      wide: max(lines.wide, needed.wide),
    }
  }

  ScratchSizes { buffers, lines }
}

// Each size is just what one of the steps needs.
pub spec fn ScratchSizes.is_least(self, pass: Pass, tiling: Tiling, job: Job?) -> Bool {
  require every step in pass.steps { knows(job, step) }

  (every number, size in @buffers {
    size == 0 or any at, used in pass.buffers {
      used == number and size == part_size(pass.steps[at], tiling, job)
    }
  })
    and (@lines.narrow == 0
      or any step in pass.steps { @lines.narrow == line_sizes(step, tiling, job).narrow })
    and (@lines.wide == 0
      or any step in pass.steps { @lines.wide == line_sizes(step, tiling, job).wide })
}

// No job takes more buffers than were counted for the worst.
pub proof fn jobs_take_no_more(pass: Pass, planned: Tiling, tiling: Tiling, job: Job) {
  require can_do(pass.steps, job), tiling.width <= planned.width, tiling.height <= planned.height
  require ScratchSizes.of(pass, planned).bytes() returns _

  spec (small, large) = (ScratchSizes.of(pass, tiling, job), ScratchSizes.of(pass, planned))
  claim small.buffers.sum() + 2 * small.lines.narrow + 4 * small.lines.wide <= large.bytes()

  prove every step in pass.steps {
    part_size(step, tiling, job) <= part_size(step, planned, none)
      and line_sizes(step, planned, none).covers(line_sizes(step, tiling, job))
  } by {
    step_takes_no_more(step, planned, tiling, job)
  }

  prove every number, size in small.buffers { size <= large.buffers[number] }
}

proof fn step_takes_no_more(step: Step, planned: Tiling, tiling: Tiling, job: Job) {
  require tiling.width <= planned.width, tiling.height <= planned.height, step.sources.size > 0
  require knows(job, step), job.need(step.stage, step.shape).fits_in(step.largest)
  claim part_size(step, tiling, job) <= part_size(step, planned, none)
  claim line_sizes(step, planned, none).covers(line_sizes(step, tiling, job))

  spec (reach, most) = (step.reach, most_of(step, job))
  prove reach.extent(:across, tiling.width, most.width)
    <= reach.extent(:across, planned.width, step.largest.width)
  prove reach.extent(:down, tiling.height, most.height)
    <= reach.extent(:down, planned.height, step.largest.height)
}

pub fn ScratchSizes.bytes(self) -> Int { @buffers.sum() + 2 * @lines.narrow + 4 * @lines.wide }

// What a thread reuses for all of its tiles in one pass.
pub data Scratch { buffers: List<List<u8>>, lines: Lines }

// The buffers and the lines are large enough for every step, on any tile.
pub spec fn Scratch.suits(self, pass: Pass, tiling: Tiling, job: Job) -> Bool {
  can_do(pass.steps, job)
    and @buffers.size == pass.buffer_count
    and (every at, number in pass.buffers {
      part_size(pass.steps[at], tiling, job) <= @buffers[number].size
    })
    and every step in pass.steps { @lines.sizes().covers(line_sizes(step, tiling, job)) }
}

pub spec fn Scratch.bytes(self) -> Int {
  @buffers.sum(buffer => Int(buffer.size)) + 2 * @lines.narrow.size + 4 * @lines.wide.size
}

pub fn Scratch.new(sizes: ScratchSizes) -> Scratch {
  claim result.buffers.size == sizes.buffers.size
  claim every i, buffer in result.buffers { buffer.size == sizes.buffers[i] }
  claim result.lines.narrow.size == sizes.lines.narrow
    and result.lines.wide.size == sizes.lines.wide
  claim result.bytes() == sizes.buffers.sum() + 2 * sizes.lines.narrow + 4 * sizes.lines.wide

  Scratch {
    buffers: sizes.buffers.map(size => List.filled(size, u8(0))),
    lines: Lines(sizes.lines),
  }
}

// The last pass makes the output, which is the caller's. The others each store a stage.
pub fn stored_size(passes: [Pass], i: Size) -> Size {
  require i < passes.size

  if i == passes.size - 1 { 0 } else { passes[i].largest.sample_count() }
}

// No stored stage has a number as high as this.
pub fn stage_count(passes: [Pass]) -> Size { passes.last()?.stage else 0 }

// The most bytes of a stage that are stored once `count` passes have run.
pub spec fn kept_size(passes: [Pass], count: Int, stage: Int) -> Int {
  if count <= 0 or count > passes.size { return 0 }
  latest = passes[count - 1]
  if latest.releases.any(released => released == stage) { return 0 }
  if latest.stage == stage {
    latest.largest.sample_count()
  } else {
    kept_size(passes, count - 1, stage)
  }
}

// Whether the stage is stored by then, and from a picture of this shape.
pub spec fn is_kept(passes: [Pass], count: Int, stage: Int, shape: Shape) -> Bool {
  if count <= 0 or count > passes.size { return false }
  latest = passes[count - 1]
  if latest.releases.any(released => released == stage) { return false }
  if latest.stage == stage {
    latest.shape == shape
  } else {
    is_kept(passes, count - 1, stage, shape)
  }
}

pub spec fn kept_bytes(passes: [Pass], count: Int) -> Int {
  range_list(0, stage_count(passes)).sum(stage => kept_size(passes, count, stage))
}

// Returns how many bytes of stored stages are held during each pass, counting the one that it's
// making.
pub fn stored_bytes(passes: [Pass]) -> List<Int> {
  claim result.size == passes.size
  claim every i, bytes in result { bytes == kept_bytes(passes, i) + stored_size(passes, i) }

  var totals = List<Int>(), sizes = List<Size>.filled(stage_count(passes), 0), held = 0
  for i, pass in passes {
    invariant totals.size == i and sizes.size == stage_count(passes) and held == sizes.sum()

    invariant every stage, size in sizes { size == kept_size(passes, i, stage) }

    prove held == kept_bytes(passes, i)
    totals.push(held + stored_size(passes, i))
    if i == passes.size - 1 { break }
    held += pass.largest.sample_count()
      - replace(edit sizes[pass.stage], pass.largest.sample_count())
    spec made = sizes
    for done, stage in pass.releases {
      invariant sizes.size == made.size and held == sizes.sum()
      invariant every other, size in sizes {
        size
          == if pass.releases[..done].any(released => released == other) { 0 } else { made[other] }
      }

      held -= replace(edit sizes[stage], 0)
    }
  }

  totals
}

// Every picture that a pass reads is one of these inputs, or is still stored when it runs.
pub spec fn are_fed(passes: [Pass], inputs: [Shape]) -> Bool {
  every i, pass in passes {
    (i == passes.size - 1 or pass.stage < stage_count(passes))
      and (every stage in pass.releases { stage < stage_count(passes) })
      and every step in pass.steps {
        every source in step.sources { is_at_hand(passes, i, inputs, source) }
      }
  }
}

pub spec fn is_at_hand(passes: [Pass], i: Int, inputs: [Shape], source: Source) -> Bool {
  match source.place {
    :input(number) => number < inputs.size and inputs[number] == source.shape
    :stored(stage) => stage < stage_count(passes) and is_kept(passes, i, stage, source.shape)
    :step(_) => true
  }
}

pub proof fn passes_are_fed(passes: [Pass], stages: [Stage], is_stored: [Bool], inputs: [Shape]) {
  require are_passes_for(passes, stages, is_stored, stages.size),
    release_safely(passes),
    takes_inputs(stages, inputs)
  claim are_fed(passes, inputs)
  claim if stages.last()?.origin is some(:filtered(_)) {
    passes.size > 0
      and passes[passes.size - 1].shape == stages[stages.size - 1].shape
      and passes[passes.size - 1].stage == stages.size - 1
  }

  prove every i, pass in passes {
    every step in pass.steps {
      every source in step.sources { is_at_hand(passes, i, inputs, source) }
    }
  } by {
    prove source.is_among(stages, is_stored, pass.stage)
    if source.place is :stored(stage) {
      if passes.find_where(maker => maker.stage == stage) is some(made) {
        stays_stored(passes, made, i, i)
      }
    }
  }
}

proof fn stays_stored(passes: [Pass], made: Int, reader: Int, count: Int) {
  require 0 <= made < count <= reader < passes.size,
    release_safely(passes),
    passes[reader].reads(passes[made].stage)
  require every j in 0..passes.size {
    every i in 0..j { passes[i].stage < passes[j].stage }
  }

  claim is_kept(passes, count, passes[made].stage, passes[made].shape)

  if count > made + 1 { stays_stored(passes, made, reader, count - 1) }
}
