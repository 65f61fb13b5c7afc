// Estimates how long a pass takes, in nanoseconds. That steers only how fast a plan is, and never
// its pixels or whether it fits.
//
// A larger limit gets another plan only if its estimate is lower, so the estimates have to hold for
// tiny tiles and wide halos too. The numbers were fitted to runs on README.md's machine, and
// bench/limits.stet checks the plans that they lead to by the clock.
import ./geometry { Axis, Patch, Reach, Shape }
import ./pass { Pass }
import ./step { Step }
import ./stream/box_rows
import ./stream/pipeline { Station }
import ./tiling { Tiling, band_height }

// For each byte of an input, a stored stage or the output.
const read_time = 0.03
const write_time = 0.09

// For each byte of fresh memory. These are a little high, so that memory isn't spent on a gain that
// nobody would feel. If they were much higher, a slow plan could beat a quick one that stores.
const scratch_byte_time = 1.0
const stored_byte_time = 0.5

// Scratch slows down as it outgrows a core's cache, and again beyond the one that the cores share.
const own_cache_bytes = 768.0 * 1024.0
const shared_cache_bytes = 16e6

// What one thread does for its band. Neither `work` nor `samples` rises as the tile grows.
pub type Band { tiling: Tiling, work: F64, samples: F64, row_waits: F64 }

// `need` is where the pass's tiles can be.
pub fn Band.of(pass: Pass, need: Patch, tiling: Tiling) -> Band {
  (width, height) = (pass.largest.width, band_height(pass.largest.height, tiling.threads))
  (across, down) = (F64(width.ceil_div(tiling.width)), F64(height.ceil_div(tiling.height)))
  tile = Tile { need, width: F64(width) / across, height: F64(height) / down }
  channels = F64(pass.shape.channels)
  sweeps = if tiling.method is :by_channel { channels } else { 1.0 }

  var work = sweeps * write_time * tile.width * tile.height * channels, pixels = 0.0
  if tiling.pipeline(pass) is some(pipeline) {
    for station in pipeline.stations {
      part = tile.part(station.reach, station.shape)
      work += channels * plane_time(station, part, sweeps)
      pixels += part.width * part.height
    }
  } else {
    for step in pass.steps {
      part = tile.part(step.reach, step.shape).cut_to(step.largest)
      work += step_time(step, part)
      pixels += part.width * part.height
    }
  }

  tiles = across * down
  Band {
    tiling,
    work: tiles * work,
    samples: tiles * pixels * channels,
    row_waits: tiles * sweeps * row_waits(tile, pass.largest),
  }
}

// The time on a thread that has this much scratch.
pub fn Band.time(self, thread_bytes: Int) -> F64 { @least_time(thread_bytes) + @row_waits }

// No smaller tile is quicker than this, if it takes at least as much scratch.
pub fn Band.least_time(self, thread_bytes: Int) -> F64 {
  bytes = F64(thread_bytes)

  // For each sample, once the scratch has outgrown that cache.
  (own_miss, shared_miss) = if @tiling.method is :buffered { (0.03, 0.02) } else { (0.005, 0.045) }
  miss_time = own_miss * overflow(bytes, own_cache_bytes)
    + shared_miss * overflow(bytes * F64(@tiling.threads), shared_cache_bytes)
  @work + @samples * miss_time + scratch_byte_time * bytes
}

// What a pass takes beside its bands, to get the memory for its picture. For the output, that's the
// same in every plan.
pub fn of_storing(picture: Shape, threads: Int) -> F64 {
  stored_byte_time * F64(picture.sample_count()) / F64(min(threads, picture.height))
}

// Goes from 0 for bytes that fit in the cache, to 1 for twice as many.
fn overflow(bytes: F64, cache_bytes: F64) -> F64 { (bytes / cache_bytes - 1.0).clamp(0.0, 1.0) }

// The average tile, and what it needs of a stage.
data Tile { need: Patch, width: F64, height: F64 }
data Extent { width: F64, height: F64 }

inline fn Tile.part(self, reach: Reach, shape: Shape) -> Extent {
  Extent {
    width: @length(reach, :across, @width, shape.width),
    height: @length(reach, :down, @height, shape.height),
  }
}

inline fn Tile.length(self, reach: Reach, axis: Axis, own: F64, side: Int) -> F64 {
  (span, shift) = (@need.along(axis), reach.shift.along(axis))
  travel = (F64(span.size()) - own) * F64(reach.scale)
  before = span.start * reach.scale + shift.least
  after = side - span.end * reach.scale - shift.most
  own * F64(reach.scale)
    + F64(shift.variation())
    + mean_halo(F64(reach.halo), F64(before), travel)
    + mean_halo(F64(reach.halo), F64(after), travel)
}

// A halo stops at the picture's edge, and the tiles are from `gap` to `gap + travel` away from
// that.
inline fn mean_halo(halo: F64, gap: F64, travel: F64) -> F64 {
  cut = halo - gap
  if cut <= 0.0 { return halo }
  if cut >= travel { gap + travel / 2.0 } else { halo - cut * cut / (2.0 * travel) }
}

fn Extent.cut_to(self, shape: Shape) -> Extent {
  Extent { width: min(@width, F64(shape.width)), height: min(@height, F64(shape.height)) }
}

// The processor can't fetch ahead for the rows of a tall tile, so each starts with a wait.
fn row_waits(tile: Tile, picture: Shape) -> F64 {
  if tile.height <= 32.0 or F64(picture.sample_count()) <= shared_cache_bytes { return 0.0 }
  0.04 * tile.height * min(tile.width * F64(picture.channels), 512.0)
}

// The time for a buffered step to make its part of one tile. A box blur starts by adding up a whole
// square's rows, and pads each row to its full halo, even beyond the picture.
fn step_time(step: Step, part: Extent) -> F64 {
  (footprint, channels) = (step.filter.footprint(), F64(step.shape.channels))
  (scale, halo) = (F64(footprint.scale), F64(footprint.halo))
  source = Extent {
    width: part.width * scale + 2.0 * halo,
    height: part.height * scale + 2.0 * halo,
  }.cut_to(step.sources[0].shape)

  (row, source_row) = (part.width * channels, source.width * channels)
  pictures = F64(step.sources.count(from => from.place is not :step(_)))
  var start_time = 19.0 + pictures * read_time * source_row * source.height
  row_time = match step.filter {
    :blur(_) => 22.0 + (halo + 1.0) * (tap_time(source_row) + tap_time(row))
    :sharpen(_, _) => 22.0 + (halo + 1.0) * (tap_time(source_row) + tap_time(row)) + 0.145 * row
    :box_blur(_) => {
      start_time += 0.047 * (2.0 * halo + 1.0) * source_row
      padded = row + 2.0 * halo * channels
      0.19 * row + 0.28 * padded + 0.5 * (padded - source_row)
    }
    :shrink(2) => 0.1 * row
    :shrink(_) => scale * (5.3 + 0.068 * source_row) + 0.38 * source_row
    :blend(_) | :crop(_) => 0.0
  }

  start_time + part.height * (9.0 + 0.015 * row + row_time)
}

// One of a Gaussian's weights, on a row of this many samples. A short row gets narrower vectors.
fn tap_time(row: F64) -> F64 {
  if row >= 128.0 {
    0.0186 * (row + 64.0)
  } else if row >= 16.0 {
    0.04 * (row + 8.0)
  } else {
    0.54 * row
  }
}

// The time for a station to make one channel of its part of a tile. A wide blur and a box blur
// first take in the rows of their halo.
fn plane_time(station: Station, part: Extent, sweeps: F64) -> F64 {
  // Most work is done in whole blocks, and whole batches of rows.
  (width, height) = (part.width + 48.0, part.height + 3.0)
  footprint = station.work.footprint()
  (scale, halo) = (F64(footprint.scale), F64(footprint.halo))
  work_time = match station.work {
    :fetch(_) => sweeps * read_time * part.width * part.height
    :blur(taps) if taps.is_wide() => halo * (0.0096 * height * (width + halo) + 15.0)
    :blur(_) => 0.043 * height * width
    :box_blur(radius) if radius <= box_rows.max_narrow_radius =>
      0.044 * (height + 2.0 * halo) * (width + halo) + 18.0 * halo
    :box_blur(_) => (0.165 * height + 0.094 * halo) * (width + 2.0 * halo)
    :shrink(factor) if factor <= 4 => 0.033 * scale * scale * part.height * width
    :shrink(_) => part.height * scale * (3.6 + part.width * (0.42 + 0.065 * scale))
    :crop(_) | :unchanged => 0.01 * height * width
  }

  mix_time = if station.mix.is_needed() { 0.02 * width } else { 0.0 }
  work_time + height * (mix_time + 9.0 + 8.0 * sweeps / F64(station.shape.channels))
}
