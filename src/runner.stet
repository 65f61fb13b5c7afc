// Runs passes on threads.
import ./filter { Lines }
import ./geometry { Region, Shape, Side, Span }
import ./memory { Scratch, ScratchSizes, Tiling }
import ./pass { Pass, Pictures, Source, halos_cover_every_step }
import ./stream/flow
import ./stream/pipeline { Pipeline }
import ./view { Layout, View }

pub data TiledPass { pass: Pass, tiling: Tiling }

// Before each pass, this checks what it's about to hold against what the planner counted.
pub fn run(passes: [TiledPass], scratch_bytes: Int, inputs: [[u8]], edit output: [u8]) {
  var stored = Map<Size, List<u8>>()
  for i, tiled in passes {
    is_last = i == passes.size - 1
    picture_size = if is_last { 0 } else { tiled.pass.shape.sample_count() }
    var held = picture_size + tiled.tiling.threads * memory.thread_bytes(tiled.pass, tiled.tiling)
    for _, picture in stored { held += picture.size }
    if held > scratch_bytes { panic("a pass would take more memory than was planned") }

    if is_last {
      run_pass(tiled, Pictures { inputs, stored }, edit output)
    } else {
      var picture = List.filled(picture_size, u8(0))
      run_pass(tiled, Pictures { inputs, stored }, edit picture)
      stored[tiled.pass.stage] = picture
    }

    for stage in tiled.pass.releases { _ = stored.swap_remove(stage) }
  }
}

// There are never more bands than threads, since each band has its own scratch.
fn run_pass(tiled: TiledPass, pictures: Pictures, edit picture: [u8]) {
  require picture.size == tiled.pass.shape.sample_count()

  row_size = tiled.pass.shape.row_size()
  band_height = memory.band_height(tiled.pass.shape.height, tiled.tiling.threads)
  picture.parallel_chunks(band_height * row_size, (start, edit band) => {
    rows = rows_of_band(tiled.pass.shape, band_height, start, band.size)
    if tiled.tiling.method is not :buffered and tiled.pass.pipeline is some(pipeline) {
      var scratch = flow.Scratch(pipeline, tiled.tiling.capacity(tiled.pass))
      stream_band(tiled, pipeline, rows, pictures, edit scratch, edit band)
    } else {
      var scratch = Scratch(ScratchSizes.of(tiled.pass, tiled.tiling))
      run_band(tiled, rows, pictures, edit scratch, edit band)
    }
  })
}

// Returns the rows that these samples of the picture are in.
fn rows_of_band(shape: Shape, band_height: Side, start: Size, size: Size) -> Span {
  spec band_size = band_height * shape.row_size()
  proved require start < shape.sample_count() and start % band_size == 0
  proved require size == min(band_size, shape.sample_count() - start)
  claim size == result.size() * shape.row_size() and result.end <= shape.height

  row_size = shape.row_size()
  spec top = start / band_size * band_height
  spec bottom = min(top + band_height, shape.height)
  prove start == top * row_size and start / row_size == top
  prove start + size == bottom * row_size and (start + size) / row_size == bottom
  Span { start: start / row_size, end: (start + size) / row_size }
}

fn stream_band(
  tiled: TiledPass,
  pipeline: Pipeline,
  rows: Span,
  pictures: Pictures,
  edit scratch: flow.Scratch,
  edit band: [u8],
) {
  proved require rows.end <= tiled.pass.shape.height and pipeline.shape() == tiled.pass.shape
  proved require band.size == rows.size() * tiled.pass.shape.row_size()
  proved require scratch.suits(pipeline) and scratch.capacity == tiled.tiling.capacity(tiled.pass)
  claim never panics except [Pictures.view]
  claim never allocates

  each_tile(tiled, rows, (tile, corner) => {
    invariant scratch.suits(pipeline) and scratch.capacity == tiled.tiling.capacity(tiled.pass)

    flow.run_tile(pipeline, tile, pictures, edit scratch, edit band[corner..])
  })
}

fn run_band(
  tiled: TiledPass,
  rows: Span,
  pictures: Pictures,
  edit scratch: Scratch,
  edit band: [u8],
) {
  proved require rows.end <= tiled.pass.shape.height
  claim never allocates

  each_tile(tiled, rows, (tile, corner) => {
    run_tile(tiled.pass, tile, pictures, edit scratch, edit band[corner..])
  })
}

// Calls `visit` with each tile of a band, and the place of its first pixel in that band.
inline fn each_tile(tiled: TiledPass, rows: Span, visit: fn(Region, Int)) {
  (shape, tiling) = (tiled.pass.shape, tiled.tiling)
  for y in rows.start..rows.end by tiling.height {
    for x in 0..shape.width by tiling.width {
      tile = Region {
        columns: Span { start: x, end: min(x + tiling.width, shape.width) },
        rows: Span { start: y, end: min(y + tiling.height, rows.end) },
      }

      visit(tile, (y - rows.start) * shape.row_size() + x * shape.channels)
    }
  }
}

// `out` starts at the tile's first pixel in the pass's picture.
fn run_tile(pass: Pass, tile: Region, pictures: Pictures, edit scratch: Scratch, edit out: [u8]) {
  proved require tile.is_part_of(pass.shape)

  for at, number in pass.buffers {
    // The buffer is taken out for the step, so that the others can be read while it's written.
    var buffer = replace(edit scratch.buffers[number], [])
    run_step(pass, at, tile, pictures, scratch.buffers, edit buffer, edit scratch.lines)
    scratch.buffers[number] = buffer
  }

  run_step(pass, pass.buffers.size, tile, pictures, scratch.buffers, edit out, edit scratch.lines)
}

fn run_step(
  pass: Pass,
  at: Size,
  tile: Region,
  pictures: Pictures,
  buffers: [List<u8>],
  edit out: [u8],
  edit lines: Lines,
) {
  proved require at < pass.steps.size and tile.is_part_of(pass.shape)

  step = pass.steps[at]
  region = step.reach.region(tile, step.shape)
  row_size = region.columns.size() * step.shape.channels
  stride = if at == pass.buffers.size { step.shape.row_size() } else { row_size }

  // For a filter with one source, these are the same.
  first = view_of(pass, step.sources[0], tile, pictures, buffers)
  last = view_of(pass, step.sources[step.sources.size - 1], tile, pictures, buffers)
  proof halos_cover_every_step(pass, at, step.sources[0], tile)
  proof halos_cover_every_step(pass, at, step.sources[step.sources.size - 1], tile)
  step.filter.apply([first, last], Layout { region, row_size, stride }, edit out, edit lines)
}

fn view_of(
  pass: Pass,
  source: Source,
  tile: Region,
  pictures: Pictures,
  buffers: [List<u8>],
) -> View {
  shape = source.shape
  match source.place {
    :input(_) | :stored(_) => pictures.view(source.place, shape)
    :step(at) => View {
      samples: buffers[pass.buffers[at]],
      shape,
      region: pass.steps[at].reach.region(tile, shape),
    }
  }
}
