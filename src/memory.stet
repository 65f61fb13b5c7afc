// How much scratch memory a pass takes. The planner counts with these functions, and a run
// allocates by them.
import ./filter { LineSizes, Lines }
import ./geometry { Side }
import ./pass { Pass, Step }
import ./stream/flow
import ./stream/pipeline { Capacity }

// How a tile is made.
// - `buffered`: each step makes all of its part in a buffer. That's the slowest way, but it works
//   for any pass, and on small tiles it takes the least memory.
// - `streamed`: the tile goes through the pass's pipeline.
// - `by_channel`: it does so once for each channel. That reads the sources more often, but a tile
//   can be that many times wider in the same memory, which pays if the halos are wide.
pub type Method = buffered | streamed | by_channel

// A pass's picture is cut into a band of rows for each thread, and each band into tiles.
pub data Tiling { width: Side, height: Side, threads: Side, method: Method = :buffered }

pub fn Tiling.capacity(self, pass: Pass) -> Capacity {
  planes = if @method is :by_channel { 1 } else { pass.shape.channels }
  Capacity { width: @width, height: @height, planes }
}

pub fn thread_bytes(pass: Pass, tiling: Tiling) -> Int {
  if tiling.method is not :buffered and pass.pipeline is some(pipeline) {
    return flow.scratch_bytes(pipeline, tiling.capacity(pass))
  }

  ScratchSizes.of(pass, tiling).bytes()
}

pub fn band_height(height: Side, threads: Side) -> Side {
  claim result * threads >= height

  height.ceil_div(threads)
}

// The sizes of one thread's buffers.
pub data ScratchSizes { buffers: List<Size>, lines: LineSizes }

// The most samples that a step can have to make for one tile.
pub spec fn part_size(step: Step, tiling: Tiling) -> Int {
  width = step.reach.extent(tiling.width, step.shape.width)
  width * step.reach.extent(tiling.height, step.shape.height) * step.shape.channels
}

// Makes each buffer large enough for every step that uses it, on any tile.
pub fn ScratchSizes.of(pass: Pass, tiling: Tiling) -> ScratchSizes {
  claim result.buffers.size == pass.buffer_count
  claim every at, number in pass.buffers {
    part_size(pass.steps[at], tiling) <= result.buffers[number]
  }

  var buffers = List<Size>.filled(pass.buffer_count, 0), lines = LineSizes {}
  for at, step in pass.steps {
    invariant buffers.size == pass.buffer_count
    invariant every done, number in pass.buffers {
      if done < at { part_size(pass.steps[done], tiling) <= buffers[number] }
    }

    width = step.reach.extent(tiling.width, step.shape.width)
    height = step.reach.extent(tiling.height, step.shape.height)
    if pass.buffers.get(at) is some(number) {
      buffers[number] = max(buffers[number], width * height * step.shape.channels)
    }

    needed = step.filter.line_sizes(width, step.sources[0].shape)
    lines = LineSizes {
      narrow: max(lines.narrow, needed.narrow),
      wide: max(lines.wide, needed.wide),
    }
  }

  ScratchSizes { buffers, lines }
}

pub fn ScratchSizes.bytes(self) -> Int { @buffers.sum() + 2 * @lines.narrow + 4 * @lines.wide }

// What a thread reuses for all of its tiles in one pass.
pub data Scratch { buffers: List<List<u8>>, lines: Lines }

pub fn Scratch.new(sizes: ScratchSizes) -> Scratch {
  claim result.buffers.size == sizes.buffers.size
  claim every i, buffer in result.buffers { buffer.size == sizes.buffers[i] }
  claim result.lines.narrow.size == sizes.lines.narrow
    and result.lines.wide.size == sizes.lines.wide

  Scratch {
    buffers: sizes.buffers.map(size => List.filled(size, u8(0))),
    lines: Lines(sizes.lines),
  }
}

// Returns how many bytes of stored stages are held during each pass, counting the one that it's
// making. The last pass makes the output, which is the caller's.
pub fn stored_bytes(passes: [Pass]) -> List<Int> {
  claim result.size == passes.size

  var totals = List<Int>(), sizes = Map<Size, Size>(), held = 0
  for i, pass in passes {
    if i < passes.size - 1 {
      sizes[pass.stage] = pass.shape.sample_count()
      held += pass.shape.sample_count()
    }

    totals.push(held)
    for stage in pass.releases {
      held -= sizes.get(stage) else panic("a stage is stored before it's released")
    }
  }

  totals
}
