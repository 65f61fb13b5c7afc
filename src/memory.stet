// How much scratch memory a pass takes. The planner counts with these functions, and a run
// allocates by them.
import ./filter { LineSizes, Lines }
import ./geometry { Shape }
import ./job { Job }
import ./pass { Pass }
import ./step { Step, can_do }
import ./stream/flow
import ./tiling { Tiling }

pub fn thread_bytes(pass: Pass, tiling: Tiling) -> Int {
  if tiling.pipeline(pass) is some(pipeline) {
    return flow.scratch_bytes(pipeline, tiling.capacity(pass))
  }

  ScratchSizes.of(pass, tiling).bytes()
}

// The sizes of one thread's buffers.
pub data ScratchSizes { buffers: List<Size>, lines: LineSizes }

pub spec fn knows(job: Job?, step: Step) -> Bool {
  if job is some(known) { known.has_need(step.stage, step.shape) } else { true }
}

// The most of its stage that a step makes in this job, or if there's none, in any job.
pub fn most_of(step: Step, job: Job?) -> Shape {
  proved require knows(job, step)

  if job is some(known) {
    step.shape.cropped(known.need(step.stage, step.shape))
  } else {
    step.largest
  }
}

// The most samples that a step can have to make for one tile.
pub spec fn part_size(step: Step, tiling: Tiling, job: Job?) -> Int {
  require knows(job, step)

  width = step.reach.extent(:across, tiling.width, most_of(step, job).width)
  width * step.reach.extent(:down, tiling.height, most_of(step, job).height) * step.shape.channels
}

pub spec fn line_sizes(step: Step, tiling: Tiling, job: Job?) -> LineSizes {
  require step.sources.size > 0, knows(job, step)

  width = step.reach.extent(:across, tiling.width, most_of(step, job).width)
  step.filter.line_sizes(width, step.sources[0].shape)
}

// Makes each buffer large enough for every step that uses it, on any tile.
pub fn ScratchSizes.of(pass: Pass, tiling: Tiling, job: Job? = none) -> ScratchSizes {
  proved require every step in pass.steps { knows(job, step) }
  claim every step in pass.steps { result.lines.covers(line_sizes(step, tiling, job)) }
  claim result.buffers.size == pass.buffer_count
  claim every at, number in pass.buffers {
    part_size(pass.steps[at], tiling, job) <= result.buffers[number]
  }

  claim result.is_least(pass, tiling, job)

  var buffers = List<Size>.filled(pass.buffer_count, 0), lines = LineSizes {}
  for at, step in pass.steps {
    invariant every done, number in pass.buffers {
      if done < at { part_size(pass.steps[done], tiling, job) <= buffers[number] }
    }

    most = most_of(step, job)
    width = step.reach.extent(:across, tiling.width, most.width)
    height = step.reach.extent(:down, tiling.height, most.height)
    if pass.buffers.get(at) is some(number) {
      buffers[number] = max(buffers[number], width * height * step.shape.channels)
    }

    needed = step.filter.line_sizes(width, step.sources[0].shape)
    lines = LineSizes {
      narrow: max(lines.narrow, needed.narrow),
      wide: max(lines.wide, needed.wide),
    }
  }

  ScratchSizes { buffers, lines }
}

// Each size is just what one of the steps needs.
pub spec fn ScratchSizes.is_least(self, pass: Pass, tiling: Tiling, job: Job?) -> Bool {
  require every step in pass.steps { knows(job, step) }

  (every number, size in @buffers {
    size == 0 or any at, used in pass.buffers {
      used == number and size == part_size(pass.steps[at], tiling, job)
    }
  })
    and (@lines.narrow == 0
      or any step in pass.steps { @lines.narrow == line_sizes(step, tiling, job).narrow })
    and (@lines.wide == 0
      or any step in pass.steps { @lines.wide == line_sizes(step, tiling, job).wide })
}

// No job takes more buffers than were counted for the worst.
pub proof fn jobs_take_no_more(pass: Pass, planned: Tiling, tiling: Tiling, job: Job) {
  require can_do(pass.steps, job), tiling.width <= planned.width, tiling.height <= planned.height
  require ScratchSizes.of(pass, planned).bytes() returns _

  spec (small, large) = (ScratchSizes.of(pass, tiling, job), ScratchSizes.of(pass, planned))
  claim small.buffers.sum() + 2 * small.lines.narrow + 4 * small.lines.wide <= large.bytes()

  prove every step in pass.steps {
    part_size(step, tiling, job) <= part_size(step, planned, none)
      and line_sizes(step, planned, none).covers(line_sizes(step, tiling, job))
  } by {
    step_takes_no_more(step, planned, tiling, job)
  }

  prove every number, size in small.buffers { size <= large.buffers[number] }
}

proof fn step_takes_no_more(step: Step, planned: Tiling, tiling: Tiling, job: Job) {
  require tiling.width <= planned.width, tiling.height <= planned.height, step.sources.size > 0
  require knows(job, step), job.need(step.stage, step.shape).fits_in(step.largest)
  claim part_size(step, tiling, job) <= part_size(step, planned, none)
  claim line_sizes(step, planned, none).covers(line_sizes(step, tiling, job))

  spec (reach, most) = (step.reach, most_of(step, job))
  prove reach.extent(:across, tiling.width, most.width)
    <= reach.extent(:across, planned.width, step.largest.width)
  prove reach.extent(:down, tiling.height, most.height)
    <= reach.extent(:down, planned.height, step.largest.height)
}

pub fn ScratchSizes.bytes(self) -> Int { @buffers.sum() + 2 * @lines.narrow + 4 * @lines.wide }

// What a thread reuses for all of its tiles in one pass.
pub data Scratch { buffers: List<List<u8>>, lines: Lines }

// The buffers and the lines are large enough for every step, on any tile.
pub spec fn Scratch.suits(self, pass: Pass, tiling: Tiling, job: Job) -> Bool {
  can_do(pass.steps, job)
    and @buffers.size == pass.buffer_count
    and (every at, number in pass.buffers {
      part_size(pass.steps[at], tiling, job) <= @buffers[number].size
    })
    and every step in pass.steps { @lines.sizes().covers(line_sizes(step, tiling, job)) }
}

pub spec fn Scratch.bytes(self) -> Int {
  @buffers.sum(buffer => Int(buffer.size)) + 2 * @lines.narrow.size + 4 * @lines.wide.size
}

pub fn Scratch.new(sizes: ScratchSizes) -> Scratch {
  claim result.buffers.size == sizes.buffers.size
  claim every i, buffer in result.buffers { buffer.size == sizes.buffers[i] }
  claim result.lines.narrow.size == sizes.lines.narrow
    and result.lines.wide.size == sizes.lines.wide
  claim result.bytes() == sizes.buffers.sum() + 2 * sizes.lines.narrow + 4 * sizes.lines.wide

  Scratch {
    buffers: sizes.buffers.map(size => List.filled(size, u8(0))),
    lines: Lines(sizes.lines),
  }
}
