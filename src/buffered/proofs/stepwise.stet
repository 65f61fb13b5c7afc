// Why each step's part of a tile fits in its buffer and lines.
part of stepwise

proof fn parts_fit(pass: Pass, tiling: Tiling, tile: Patch, job: Job) {
  require tiling.takes(tile, pass.shape), pass.has_tile(tile, job)
  claim every at, step in pass.steps {
    samples_for(step, tile, job) <= part_size(step, tiling, job)
      and line_sizes(step, tiling, job).covers(lines_for(step, tile, job))
  } by {
    step_stays_in_its_need(pass, job, tile, at)
    part_fits(step, tiling, tile, job)
  }
}

proof fn part_fits(step: Step, tiling: Tiling, tile: Patch, job: Job) {
  require tile.columns.size() <= tiling.width,
    tile.rows.size() <= tiling.height,
    step.sources.size > 0
  require job.has_need(step.stage, step.shape),
    job.need(step.stage, step.shape).covers(step.patch(tile, job))
  claim samples_for(step, tile, job) <= part_size(step, tiling, job)
  claim line_sizes(step, tiling, job).covers(lines_for(step, tile, job))

  spec (patch, most) = (step.patch(tile, job), most_of(step, job))
  spec (width, height) = (
    step.reach.extent(:across, tiling.width, most.width),
    step.reach.extent(:down, tiling.height, most.height),
  )
  prove patch.columns.size() <= width and patch.rows.size() <= height
}
