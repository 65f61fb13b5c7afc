// How much room a buffered tile's buffers and lines take.
part proofs/sizes

import ../filter { LineSizes }
import ../geometry { Shape }
import ../job { Job }
import ../pass { Pass }
import ../step { Step, can_do }
import ../tiling { Tiling }

// The sizes of one thread's buffers.
pub data BufferSizes { buffers: List<Size>, lines: LineSizes }

pub fn BufferSizes.bytes(self) -> Int { @buffers.sum() + 2 * @lines.narrow + 4 * @lines.wide }

pub spec fn knows(job: Job?, step: Step) -> Bool {
  if job is some(known) { known.has_need(step.stage, step.shape) } else { true }
}

// The most of its stage that a step makes in this job, or if there's none, in any job.
pub fn most_of(step: Step, job: Job?) -> Shape {
  proved require knows(job, step)

  if job is some(known) {
    step.shape.cropped(known.need(step.stage, step.shape))
  } else {
    step.largest
  }
}

// The most samples that a step can have to make for one tile.
pub spec fn part_size(step: Step, tiling: Tiling, job: Job?) -> Int {
  require knows(job, step)

  width = step.reach.extent(:across, tiling.width, most_of(step, job).width)
  width * step.reach.extent(:down, tiling.height, most_of(step, job).height) * step.shape.channels
}

pub spec fn line_sizes(step: Step, tiling: Tiling, job: Job?) -> LineSizes {
  require step.sources.size > 0, knows(job, step)

  width = step.reach.extent(:across, tiling.width, most_of(step, job).width)
  step.filter.line_sizes(width, step.sources[0].shape)
}

// Makes each buffer large enough for every step that uses it, on any tile.
pub fn BufferSizes.of(pass: Pass, tiling: Tiling, job: Job? = none) -> BufferSizes {
  proved require every step in pass.steps { knows(job, step) }
  claim every step in pass.steps { result.lines.covers(line_sizes(step, tiling, job)) }
  claim result.buffers.size == pass.buffer_count
  claim every at, number in pass.buffers {
    part_size(pass.steps[at], tiling, job) <= result.buffers[number]
  }

  claim result.is_least(pass, tiling, job)

  var buffers = List<Size>.filled(pass.buffer_count, 0), lines = LineSizes {}
  for at, step in pass.steps {
    invariant every done, number in pass.buffers {
      if done < at { part_size(pass.steps[done], tiling, job) <= buffers[number] }
    }

    most = most_of(step, job)
    width = step.reach.extent(:across, tiling.width, most.width)
    height = step.reach.extent(:down, tiling.height, most.height)
    if pass.buffers.get(at) is some(number) {
      buffers[number] = max(buffers[number], width * height * step.shape.channels)
    }

    needed = step.filter.line_sizes(width, step.sources[0].shape)
    lines = LineSizes {
      narrow: max(lines.narrow, needed.narrow),
      wide: max(lines.wide, needed.wide),
    }
  }

  BufferSizes { buffers, lines }
}

// Each size is just what one of the steps needs.
pub spec fn BufferSizes.is_least(self, pass: Pass, tiling: Tiling, job: Job?) -> Bool {
  require every step in pass.steps { knows(job, step) }

  (every number, size in @buffers {
    size == 0 or any at, used in pass.buffers {
      used == number and size == part_size(pass.steps[at], tiling, job)
    }
  })
    and (@lines.narrow == 0
      or any step in pass.steps { @lines.narrow == line_sizes(step, tiling, job).narrow })
    and (@lines.wide == 0
      or any step in pass.steps { @lines.wide == line_sizes(step, tiling, job).wide })
}
