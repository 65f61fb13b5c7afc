// Why a job's buffers fit in what was planned.
part of sizes

// No job takes more buffers than were counted for the worst.
pub proof fn jobs_take_no_more(pass: Pass, planned: Tiling, tiling: Tiling, job: Job) {
  require can_do(pass.steps, job), tiling.width <= planned.width, tiling.height <= planned.height
  require BufferSizes.of(pass, planned).bytes() returns _

  spec (small, large) = (BufferSizes.of(pass, tiling, job), BufferSizes.of(pass, planned))
  claim small.buffers.sum() + 2 * small.lines.narrow + 4 * small.lines.wide <= large.bytes()

  prove every step in pass.steps {
    part_size(step, tiling, job) <= part_size(step, planned, none)
      and line_sizes(step, planned, none).covers(line_sizes(step, tiling, job))
  } by {
    step_takes_no_more(step, planned, tiling, job)
  }

  prove every number, size in small.buffers { size <= large.buffers[number] }
}

proof fn step_takes_no_more(step: Step, planned: Tiling, tiling: Tiling, job: Job) {
  require tiling.width <= planned.width, tiling.height <= planned.height, step.sources.size > 0
  require knows(job, step), job.need(step.stage, step.shape).fits_in(step.largest)
  claim part_size(step, tiling, job) <= part_size(step, planned, none)
  claim line_sizes(step, planned, none).covers(line_sizes(step, tiling, job))

  spec (reach, most) = (step.reach, most_of(step, job))
  prove reach.extent(:across, tiling.width, most.width)
    <= reach.extent(:across, planned.width, step.largest.width)
  prove reach.extent(:down, tiling.height, most.height)
    <= reach.extent(:down, planned.height, step.largest.height)
}
