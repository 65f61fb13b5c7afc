// Estimates how long a pass takes, in nanoseconds. That steers only how fast a plan is, and never
// its pixels or whether it fits.
//
// A larger limit gets another plan only if its estimate is lower, so the estimates have to hold for
// tiny tiles and wide halos too. This file counts the work, and costs.stet has its prices.
import ./costs
import ./gaussian
import ./geometry { Axis, Patch, Reach, Shape }
import ./pass { Pass }
import ./step { Step }
import ./stream/box_rows
import ./stream/pipeline { Station }
import ./stream/shrink_rows
import ./tiling { Tiling, band_height }

// What one thread does for its band. Neither `work` nor `samples` rises as the tile grows.
pub type Band { tiling: Tiling, work: F64, samples: F64, row_waits: F64 }

// `need` is where the pass's tiles can be.
pub fn Band.of(pass: Pass, need: Patch, tiling: Tiling) -> Band {
  (width, height) = (pass.largest.width, band_height(pass.largest.height, tiling.threads))
  (across, down) = (F64(width.ceil_div(tiling.width)), F64(height.ceil_div(tiling.height)))
  tile = Tile { need, width: F64(width) / across, height: F64(height) / down }
  channels = F64(pass.shape.channels)
  sweeps = if tiling.method is :by_channel { channels } else { 1.0 }

  var work = sweeps * costs.written_byte * tile.width * tile.height * channels, pixels = 0.0
  if tiling.pipeline(pass) is some(pipeline) {
    for station in pipeline.stations {
      part = tile.part(station.reach, station.shape)
      work += channels * plane_time(station, part, sweeps)
      pixels += part.width * part.height
    }
  } else {
    for step in pass.steps {
      part = tile.part(step.reach, step.shape).cut_to(step.largest)
      work += step_time(step, part)
      pixels += part.width * part.height
    }
  }

  tiles = across * down
  Band {
    tiling,
    work: tiles * work,
    samples: tiles * pixels * channels,
    row_waits: tiles * sweeps * row_waits(tile, pass.largest),
  }
}

// The time on a thread that has this much scratch.
pub fn Band.time(self, thread_bytes: Int) -> F64 { @least_time(thread_bytes) + @row_waits }

// No smaller tile is quicker than this, if it takes at least as much scratch.
pub fn Band.least_time(self, thread_bytes: Int) -> F64 {
  bytes = F64(thread_bytes)

  // For each sample, once the scratch has outgrown that cache.
  (own_miss, shared_miss) = if @tiling.method is :buffered {
    costs.buffered_cache_misses
  } else {
    costs.streamed_cache_misses
  }

  miss_time = own_miss * overflow(bytes, costs.own_cache_size)
    + shared_miss * overflow(bytes * F64(@tiling.threads), costs.shared_cache_size)
  @work + @samples * miss_time + costs.scratch_byte * bytes
}

// What a pass takes beside its bands, to get the memory for its picture. For the output, that's the
// same in every plan.
pub fn of_storing(picture: Shape, threads: Int) -> F64 {
  costs.stored_byte * F64(picture.sample_count()) / F64(min(threads, picture.height))
}

// Goes from 0 for bytes that fit in the cache, to 1 for twice as many.
fn overflow(bytes: F64, cache_bytes: F64) -> F64 { (bytes / cache_bytes - 1.0).clamp(0.0, 1.0) }

// The average tile, and what it needs of a stage.
data Tile { need: Patch, width: F64, height: F64 }
data Extent { width: F64, height: F64 }

inline fn Tile.part(self, reach: Reach, shape: Shape) -> Extent {
  Extent {
    width: @length(reach, :across, @width, shape.width),
    height: @length(reach, :down, @height, shape.height),
  }
}

inline fn Tile.length(self, reach: Reach, axis: Axis, own: F64, side: Int) -> F64 {
  (span, shift) = (@need.along(axis), reach.shift.along(axis))
  travel = (F64(span.size()) - own) * F64(reach.scale)
  before = span.start * reach.scale + shift.least
  after = side - span.end * reach.scale - shift.most
  own * F64(reach.scale)
    + F64(shift.variation())
    + mean_halo(F64(reach.halo), F64(before), travel)
    + mean_halo(F64(reach.halo), F64(after), travel)
}

// A halo stops at the picture's edge, and the tiles are from `gap` to `gap + travel` away from
// that.
inline fn mean_halo(halo: F64, gap: F64, travel: F64) -> F64 {
  cut = halo - gap
  if cut <= 0.0 { return halo }
  if cut >= travel { gap + travel / 2.0 } else { halo - cut * cut / (2.0 * travel) }
}

fn Extent.cut_to(self, shape: Shape) -> Extent {
  Extent { width: min(@width, F64(shape.width)), height: min(@height, F64(shape.height)) }
}

// The processor can't fetch ahead for the rows of a tall tile, so each starts with a wait.
fn row_waits(tile: Tile, picture: Shape) -> F64 {
  is_cached = F64(picture.sample_count()) <= costs.shared_cache_size
  if is_cached or tile.height <= costs.max_prefetched_rows { return 0.0 }
  row_bytes = tile.width * F64(picture.channels)
  costs.awaited_byte * tile.height * min(row_bytes, costs.max_awaited_bytes)
}

// The time for a buffered step to make its part of one tile.
fn step_time(step: Step, part: Extent) -> F64 {
  (footprint, channels) = (step.filter.footprint(), F64(step.shape.channels))
  (scale, halo) = (F64(footprint.scale), F64(footprint.halo))
  source = Extent {
    width: part.width * scale + 2.0 * halo,
    height: part.height * scale + 2.0 * halo,
  }.cut_to(step.sources[0].shape)

  (row, source_row) = (part.width * channels, source.width * channels)
  pictures = F64(step.sources.count(from => from.place is not :step(_)))
  var start_time = costs.step_tile + pictures * costs.read_byte * source_row * source.height
  row_time = match step.filter {
    :blur(_) => gaussian_row_time(halo, source_row, row)
    :sharpen(_, _) => gaussian_row_time(halo, source_row, row) + costs.sharpened_sample * row
    :box_blur(_) => {
      start_time += costs.box_starting_sample * (2.0 * halo + 1.0) * source_row
      padded = row + 2.0 * halo * channels
      costs.box_result_sample * row
        + costs.box_padded_sample * padded
        + costs.box_repeated_sample * (padded - source_row)
    }
    :shrink(2) => costs.halved_sample * row
    :shrink(_) => scale * (costs.shrink_source_row + costs.shrink_source_sample * source_row)
      + costs.shrink_column_sum * source_row
    :blend(_) | :crop(_) => 0.0
  }

  start_time + part.height * (costs.step_row + costs.step_sample * row + row_time)
}

// Each weight is used down the source's columns, and then along the row.
fn gaussian_row_time(halo: F64, source_row: F64, row: F64) -> F64 {
  costs.gaussian_row + (halo + 1.0) * (tap_time(source_row) + tap_time(row))
}

// One of a Gaussian's weights, on a row of this many samples. A row's last block overlaps the one
// before it, by half on average.
fn tap_time(row: F64) -> F64 {
  (wide, narrow) = (F64(gaussian.wide_block), F64(gaussian.narrow_block))
  if row >= wide {
    costs.wide_block_tap * (row + wide / 2.0)
  } else if row >= narrow {
    costs.narrow_block_tap * (row + narrow / 2.0)
  } else {
    costs.single_tap * row
  }
}

// The time for a station to make one channel of its part of a tile. The tile is streamed `sweeps`
// times, which is once unless it goes by channel.
fn plane_time(station: Station, part: Extent, sweeps: F64) -> F64 {
  (width, height) = (part.width + costs.extra_columns, part.height + costs.extra_rows)
  footprint = station.work.footprint()
  (scale, halo) = (F64(footprint.scale), F64(footprint.halo))
  work_time = match station.work {
    :fetch(_) => sweeps * costs.read_byte * part.width * part.height
    :blur(taps) if taps.is_wide() =>
      halo * (costs.wide_blur_tap * height * (width + halo) + costs.wide_blur_halo_row)
    :blur(_) => costs.narrow_blur_sample * height * width
    :box_blur(radius) if radius <= box_rows.max_narrow_radius => costs.narrow_box_sample
        * (height + 2.0 * halo) * (width + halo)
      + costs.narrow_box_halo_row * halo
    :box_blur(_) =>
      (costs.wide_box_sample * height + costs.wide_box_halo_sample * halo) * (width + 2.0 * halo)
    :shrink(factor) if factor <= shrink_rows.max_small_factor =>
      costs.small_shrink_sample * scale * scale * part.height * width
    :shrink(_) => {
      square_row_time = costs.steep_shrink_square_row + costs.steep_shrink_sample * scale
      part.height * scale * (costs.steep_shrink_row + part.width * square_row_time)
    }
    :crop(_) | :unchanged => costs.copied_sample * height * width
  }

  mix_time = if station.mix.is_needed() { costs.mixed_sample * width } else { 0.0 }
  shared_time = costs.station_row * sweeps / F64(station.shape.channels)
  work_time + height * (mix_time + costs.station_plane_row + shared_time)
}
