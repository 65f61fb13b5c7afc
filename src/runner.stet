// Runs passes on threads. Each thread makes a band of rows, a tile at a time.
import ./buffered/sizes { BufferSizes, jobs_take_no_more }
import ./buffered/stepwise { BufferedScratch, buffer_tile }
import ./facts { holds }
import ./geometry { Patch, Shape, Side, Span }
import ./graph { Stage }
import ./job { Job }
import ./memory { fits }
import ./pass { Pass, Pictures, pictures_cover_every_fetch }
import ./step { are_from, can_do }
import ./storage
import ./stream/flow { StreamedScratch, stream_tile }
import ./stream/pipeline { Pipeline }
import ./tiling { Tiling, band_height }

// The passes to run, each with its tiling. `bytes` is the most scratch that's held during any.
pub type Schedule {
  pub readonly inputs: List<Shape>,
  pub readonly passes: List<Pass>,
  pub readonly tilings: List<Tiling>,
  pub readonly bytes: Int,
}
  claim @tilings.size == @passes.size and @bytes >= 0
  claim storage.are_fed(@passes, @inputs)
  claim every i in 0..@passes.size { fits(@passes, i, @tilings[i], @bytes) }

// Its passes make these stages, and the last one makes the output, unless that's an input.
pub spec fn Schedule.is_for(self, stages: [Stage]) -> Bool {
  (every pass in @passes { are_from(pass.steps, stages) })
    and if stages.last()?.origin is some(:filtered(_)) {
      @passes.last()?.shape == stages.last()?.shape and @passes.last()?.stage == stages.size - 1
    } else {
      true
    }
}

pub fn Schedule.new(
  take inputs: List<Shape>,
  take passes: List<Pass>,
  take tilings: List<Tiling>,
) -> Schedule {
  require tilings.size == passes.size
  proved require storage.are_fed(passes, inputs)
  claim result.inputs == inputs and result.passes == passes and result.tilings == tilings

  // Nothing more is asked for than some pass takes.
  claim result.bytes == 0
    or any i in 0..passes.size { not fits(passes, i, tilings[i], result.bytes - 1) }

  var bytes = 0
  for i, stored in storage.stored_bytes(passes) {
    invariant bytes >= 0 and every done in 0..i { fits(passes, done, tilings[done], bytes) }

    bytes = max(bytes, stored + tilings[i].threads * memory.thread_bytes(passes[i], tilings[i]))
  }

  Schedule { inputs, passes, tilings, bytes }
}

// The output, like each stored picture, holds just what the job needs of its stage.
pub fn Schedule.run(self, job: Job, edit output: [u8]) {
  proved require every pass in @passes { can_do(pass.steps, job) }
  proved require @passes.size > 0
    and @passes[@passes.size - 1].target(job).sample_count() == output.size
  claim never panics
  claim terminates

  var stored = List<List<u8>>.filled(storage.stage_count(@passes), [])
  for i, pass in @passes {
    invariant stored.size == storage.stage_count(@passes)
    invariant every stage, picture in stored {
      picture.size <= storage.kept_size(@passes, i, stage)
    }

    invariant every stage, picture in stored {
      every shape: Shape {
        if storage.is_kept(@passes, i, stage, shape) { job.is_size_of(stage, shape, picture.size) }
      }
    }

    // This is what's really left of the plan's bytes, beside the pictures that are stored.
    spec room = @bytes - stored.sum(picture => Int(picture.size))
    prove room >= @bytes - storage.kept_bytes(@passes, i)
    prove (Pictures { job, stored }).feed(pass.steps)
    if i == @passes.size - 1 {
      return run_pass(
        pass,
        @tilings[i],
        Pictures { job, stored },
        proof_only(Room { bytes: room }),
        edit output,
      )
    }

    var picture = List.filled(pass.target(job).sample_count(), u8(0))
    run_pass(
      pass,
      @tilings[i],
      Pictures { job, stored },
      proof_only(Room { bytes: room - picture.size }),
      edit picture,
    )
    stored[pass.stage] = picture
    spec made = stored
    for done, stage in pass.releases {
      invariant every other, kept in stored {
        kept.size
          == if pass.releases[..done].any(released => released == other) {
            0
          } else {
            made[other].size
          }
      }

      stored[stage] = []
    }
  }
}

spec data Room { bytes: Int }

spec fn Room.has_buffers_for(self, pass: Pass, tiling: Tiling) -> Bool {
  memory.thread_bytes(pass, tiling) returns _
    and tiling.threads * memory.thread_bytes(pass, tiling) <= @bytes
}

fn run_pass(
  pass: Pass,
  tiling: Tiling,
  pictures: Pictures,
  room: ProofOnly<Room>,
  edit picture: [u8],
) {
  proved require pictures.feed(pass.steps)
  proved require picture.size == pass.target(pictures.job).sample_count()
  proved require room.has_buffers_for(pass, tiling)
  claim never panics

  target = pass.target(pictures.job)
  height = band_height(target.height, tiling.threads)
  bands = Bands { height, size: height * target.row_size(), total: picture.size }

  // There are never more bands than threads, and each one's scratch is within its share of the
  // room.
  holds(proof_only(picture.size <= tiling.threads * bands.size))
  make_bands(pass, tiling, pictures, room, bands, edit picture)
}

// A picture of `total` samples is cut into bands of `size` samples, which are `height` rows each.
data Bands { height: Side, size: Size, total: Size } where size > 0

spec fn Bands.can_be_made(self, pass: Pass, pictures: Pictures) -> Bool {
  opaque

  pictures.feed(pass.steps)
    and @total == pass.target(pictures.job).sample_count()
    and @size == @height * pass.target(pictures.job).row_size()
}

// Keep this loop by itself, with just this opaque fact about the pass. With the bands' arithmetic
// in sight, the search for its proof can go on for over 15 minutes.
fn make_bands(
  pass: Pass,
  tiling: Tiling,
  pictures: Pictures,
  room: ProofOnly<Room>,
  bands: Bands,
  edit picture: [u8],
) {
  proved require bands.can_be_made(pass, pictures) and picture.size == bands.total
  proved require room.has_buffers_for(pass, tiling)
  claim never panics

  picture.parallel_chunks(bands.size, (start, edit band) => {
    make_band(pass, tiling, pictures, room, bands, start, edit band)
  })
}

// Allocates a thread's scratch, and then either streams the band's tiles or buffers them.
fn make_band(
  pass: Pass,
  planned: Tiling,
  pictures: Pictures,
  room: ProofOnly<Room>,
  bands: Bands,
  start: Size,
  edit band: [u8],
) {
  proved require bands.can_be_made(pass, pictures) and room.has_buffers_for(pass, planned)
  proved require start < bands.total and start % bands.size == 0
  proved require band.size == min(bands.size, bands.total - start)
  claim never panics

  (need, target) = (pass.need(pictures.job), pass.target(pictures.job))
  in_target = rows_of_band(target, bands.height, start, band.size)
  prove in_target.end + need.rows.start <= geometry.max_side
  patch = Patch { ..need, rows: in_target.moved(need.rows.start) }
  prove pass.has_tile(patch, pictures.job) and band.size == pass.shape.cropped(patch).sample_count()

  tiling = planned.cut_to(target)
  if tiling.pipeline(pass) is some(pipeline) {
    var scratch = StreamedScratch(pipeline, tiling.capacity(pass))
    holds(proof_only(tiling.threads * scratch.bytes() <= room.bytes))
    stream_band(pass, tiling, pipeline, patch, pictures, edit scratch, edit band)
  } else {
    proof jobs_take_no_more(pass, planned, tiling, pictures.job)
    var scratch = BufferedScratch(BufferSizes.of(pass, tiling, pictures.job))
    holds(proof_only(tiling.threads * scratch.bytes() <= room.bytes))
    buffer_band(pass, tiling, patch, pictures, edit scratch, edit band)
  }
}

// Returns the rows that these samples of the picture are in.
fn rows_of_band(shape: Shape, height: Side, start: Size, size: Size) -> Span {
  spec band_size = height * shape.row_size()
  proved require start < shape.sample_count() and start % band_size == 0
  proved require size == min(band_size, shape.sample_count() - start)
  claim size == result.size() * shape.row_size() and result.end <= shape.height

  row_size = shape.row_size()
  spec top = start / band_size * height
  spec bottom = min(top + height, shape.height)
  prove start == top * row_size and start / row_size == top
  prove start + size == bottom * row_size and (start + size) / row_size == bottom
  Span { start: start / row_size, end: (start + size) / row_size }
}

// This and buffer_band are apart from make_band so that they can claim to allocate nothing.
fn stream_band(
  pass: Pass,
  tiling: Tiling,
  pipeline: Pipeline,
  patch: Patch,
  pictures: Pictures,
  edit scratch: StreamedScratch,
  edit band: [u8],
) {
  proved require pictures.feed(pass.steps) and identical(pass.pipeline, some(pipeline))
  proved require pass.has_tile(patch, pictures.job) and pipeline.shape() == pass.shape
  proved require band.size == pass.shape.cropped(patch).sample_count()
  proved require scratch.suits(pipeline) and scratch.capacity == tiling.capacity(pass)
  claim never panics
  claim never allocates

  target = pass.shape.cropped(patch)
  each_tile(patch, target, tiling, (tile, corner) => {
    proof pictures_cover_every_fetch(pass, pictures, tile)
    stream_tile(pipeline, tile, pictures, target, edit scratch, edit band[corner..])
  })
}

fn buffer_band(
  pass: Pass,
  tiling: Tiling,
  patch: Patch,
  pictures: Pictures,
  edit scratch: BufferedScratch,
  edit band: [u8],
) {
  proved require pictures.feed(pass.steps)
  proved require pass.has_tile(patch, pictures.job)
    and band.size == pass.shape.cropped(patch).sample_count()
  proved require scratch.suits(pass, tiling, pictures.job)
  claim never panics
  claim never allocates

  target = pass.shape.cropped(patch)
  each_tile(patch, target, tiling, (tile, corner) => {
    buffer_tile(pass, tiling, tile, pictures, target, edit scratch, edit band[corner..])
  })
}

// Calls `visit` with each tile of a band, and the place of its first pixel in that band.
inline fn each_tile(patch: Patch, band: Shape, tiling: Tiling, visit: fn(Patch, Int)) {
  (columns, rows) = (patch.columns, patch.rows)
  for y in rows.start..rows.end by tiling.height {
    for x in columns.start..columns.end by tiling.width {
      tile = Patch {
        columns: Span { start: x, end: min(x + tiling.width, columns.end) },
        rows: Span { start: y, end: min(y + tiling.height, rows.end) },
      }

      visit(tile, (y - rows.start) * band.row_size() + (x - columns.start) * band.channels)
    }
  }
}
