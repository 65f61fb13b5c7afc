// Makes a buffered tile: each step makes all of its part before the next one starts.
part proofs/stepwise

import ../filter { LineSizes, Lines }
import ../geometry { Patch, Shape }
import ../job { Job }
import ../pass { Pass, Pictures, sources_cover_every_step, step_stays_in_its_need }
import ../step { Source, Step, can_do }
import ../tiling { Tiling }
import ../view { Layout, View }
import ./sizes { BufferSizes, line_sizes, most_of, part_size }

// What a thread reuses for all of its tiles in one pass.
pub data BufferedScratch { buffers: List<List<u8>>, lines: Lines }

// The buffers and the lines are large enough for every step, on any tile.
pub spec fn BufferedScratch.suits(self, pass: Pass, tiling: Tiling, job: Job) -> Bool {
  can_do(pass.steps, job)
    and @buffers.size == pass.buffer_count
    and (every at, number in pass.buffers {
      part_size(pass.steps[at], tiling, job) <= @buffers[number].size
    })
    and every step in pass.steps { @lines.sizes().covers(line_sizes(step, tiling, job)) }
}

pub spec fn BufferedScratch.bytes(self) -> Int {
  @buffers.sum(buffer => Int(buffer.size)) + 2 * @lines.narrow.size + 4 * @lines.wide.size
}

pub fn BufferedScratch.new(sizes: BufferSizes) -> BufferedScratch {
  claim result.buffers.size == sizes.buffers.size
  claim every i, buffer in result.buffers { buffer.size == sizes.buffers[i] }
  claim result.lines.narrow.size == sizes.lines.narrow
    and result.lines.wide.size == sizes.lines.wide
  claim result.bytes() == sizes.buffers.sum() + 2 * sizes.lines.narrow + 4 * sizes.lines.wide

  BufferedScratch {
    buffers: sizes.buffers.map(size => List.filled(size, u8(0))),
    lines: Lines(sizes.lines),
  }
}

// `out` starts at the tile's first pixel, in a picture that has the shape `target`.
pub fn buffer_tile(
  pass: Pass,
  tiling: Tiling,
  tile: Patch,
  pictures: Pictures,
  target: Shape,
  edit scratch: BufferedScratch,
  edit out: [u8],
) {
  proved require pictures.feed(pass.steps) and pass.has_tile(tile, pictures.job)
  proved require scratch.suits(pass, tiling, pictures.job) and tiling.takes(tile, pass.shape)
  proved require out.size >= tile.stretch(target) and target.channels == pass.shape.channels
  claim scratch.suits(pass, tiling, pictures.job)
  claim never panics

  for at, number in pass.buffers {
    invariant scratch.suits(pass, tiling, pictures.job)

    proof parts_fit(pass, tiling, tile, pictures.job)

    // The buffer is taken out for the step, so that the others can be read while it's written.
    var buffer = replace(edit scratch.buffers[number], [])
    run_step(pass, at, tile, pictures, scratch.buffers, target, edit buffer, edit scratch.lines)
    scratch.buffers[number] = buffer
  }

  proof parts_fit(pass, tiling, tile, pictures.job)
  run_step(
    pass,
    pass.buffers.size,
    tile,
    pictures,
    scratch.buffers,
    target,
    edit out,
    edit scratch.lines,
  )
}

// How many samples the step makes for this tile, and the lines that it needs to.
spec fn samples_for(step: Step, tile: Patch, job: Job) -> Int {
  opaque

  require job.has_need(step.stage, step.shape)

  patch = step.patch(tile, job)
  patch.rows.size() * (patch.columns.size() * step.shape.channels)
}

spec fn lines_for(step: Step, tile: Patch, job: Job) -> LineSizes {
  require step.sources.size > 0, job.has_need(step.stage, step.shape)

  step.filter.line_sizes(step.patch(tile, job).columns.size(), step.sources[0].shape)
}

fn run_step(
  pass: Pass,
  at: Size,
  tile: Patch,
  pictures: Pictures,
  buffers: [List<u8>],
  target: Shape,
  edit out: [u8],
  edit lines: Lines,
) {
  proved require pictures.feed(pass.steps) and pass.has_tile(tile, pictures.job)
  proved require at < pass.steps.size and target.channels == pass.shape.channels
  proved require every source in pass.steps[at].sources {
    is_held(pass, source, tile, pictures.job, buffers)
  }

  proved require out.size
    >= if at == pass.buffers.size {
      tile.stretch(target)
    } else {
      samples_for(pass.steps[at], tile, pictures.job)
    }

  proved require lines.sizes().covers(lines_for(pass.steps[at], tile, pictures.job))
  claim never panics

  step = pass.steps[at]
  patch = step.patch(tile, pictures.job)
  row_size = patch.columns.size() * step.shape.channels
  stride = if at == pass.buffers.size { target.row_size() } else { row_size }
  prove if at == pass.buffers.size { patch == tile }

  // For a filter with one source, these are the same.
  first = view_of(pass, at, step.sources[0], tile, pictures, buffers)
  last = view_of(pass, at, step.sources[step.sources.size - 1], tile, pictures, buffers)
  step.filter.apply([first, last], Layout { patch, row_size, stride }, edit out, edit lines)
}

spec fn is_held(pass: Pass, source: Source, tile: Patch, job: Job, buffers: [List<u8>]) -> Bool {
  require can_do(pass.steps, job)

  :step(writer) = source.place else return true
  writer < pass.buffers.size
    and pass.buffers[writer] < buffers.size
    and buffers[pass.buffers[writer]].size >= samples_for(pass.steps[writer], tile, job)
}

fn view_of(
  pass: Pass,
  reader: Size,
  source: Source,
  tile: Patch,
  pictures: Pictures,
  buffers: [List<u8>],
) -> View {
  proved require pictures.feed(pass.steps) and pass.has_tile(tile, pictures.job)
  proved require reader < pass.steps.size and pass.steps[reader].sources.has(source)
  proved require is_held(pass, source, tile, pictures.job, buffers)
  spec step = pass.steps[reader]
  claim result.serves(step.filter.footprint(), step.patch(tile, pictures.job))
  claim result.shape == source.shape and source.shape.channels == step.shape.channels
  claim never panics

  shape = source.shape
  proof sources_cover_every_step(pass, pictures, tile, reader, source)
  spec needed = step.filter.footprint().patch(step.patch(tile, pictures.job), shape)
  prove step.filter.footprint().connects(step.shape, shape)
  match source.place {
    :input(_) | :stored(_) => pictures.view(source.place, shape, proof_only(needed))
    :step(at) => View {
      samples: buffers[pass.buffers[at]],
      shape,
      patch: pass.steps[at].patch(tile, pictures.job),
    }
  }
}
