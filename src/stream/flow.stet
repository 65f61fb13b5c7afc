// Streams one tile through a pipeline.
import ../geometry { Channels, Patch, Position, Shape, Side, Span }
import ../pass { Pictures }
import ../view { View }
import ./blur_rows
import ./box_rows
import ./mix_rows { Mixer }
import ./pipeline { Capacity, Pipeline, Station, lines_grow, rings_grow, rings_fit }
import ./planes
import ./ring { Batch, Lookahead, Window, batch_rows, overread }
import ./progress { Progress, Timing, progress_bytes }
import ./shrink_rows

// What a thread reuses for all of its tiles in one pass.
pub type StreamedScratch {
  samples: List<u8>,
  line: List<u8>,
  sums: List<u32>,
  progress: List<Progress>,
  // The channels that are going through, a plane for each.
  channels: Span,
  pub readonly capacity: ProofOnly<Capacity>,
}

pub spec fn StreamedScratch.bytes(self) -> Int {
  @samples.size + @line.size + 4 * @sums.size + progress_bytes * @progress.size
}

// Each station has a ring to itself, and the rings and lines are large enough for any tile.
pub spec fn StreamedScratch.suits(self, pipeline: Pipeline) -> Bool {
  @progress.size == pipeline.stations.size
    and have_rings(@progress, pipeline.stations, @capacity, @samples.size)
    and pipeline.fits_lines(@capacity, pipeline.stations.size, @line.size, @sums.size)
    and @channels.size() == @capacity.planes
}

spec fn have_rings(
  progress: [Progress],
  stations: [Station],
  capacity: Capacity,
  size: Int,
) -> Bool {
  progress.size <= stations.size and every index, own in progress {
    own.ring.suits(stations[index], capacity)
      and own.ring.end <= size
      and every earlier in 0..index { progress[earlier].ring.end <= own.ring.start }
  }
}

pub fn scratch_bytes(pipeline: Pipeline, capacity: Capacity) -> Size {
  claim result >= pipeline.stations.sum(station => Int(station.ring(capacity).end))
  claim never panics

  proof rings_fit(pipeline, capacity)
  size = pipeline.stations.sum(station => Int(station.ring(capacity).end))
  lines = pipeline.line_sizes(capacity)
  size + lines.bytes + 4 * lines.sums + progress_bytes * pipeline.stations.size
}

pub fn StreamedScratch.new(pipeline: Pipeline, capacity: Capacity) -> StreamedScratch {
  claim never panics
  claim result.suits(pipeline) and result.capacity == capacity
  claim result.bytes() == scratch_bytes(pipeline, capacity)

  // That's no more than was counted for a larger tile.
  claim every planned: Capacity {
    if planned.includes(capacity) and scratch_bytes(pipeline, planned) returns counted {
      result.bytes() <= counted
    }
  } by {
    rings_grow(pipeline, capacity, planned)
    lines_grow(pipeline, capacity, planned)
  }

  proof rings_fit(pipeline, capacity)
  var progress = List<Progress>(), size: Size = 0
  progress.reserve_exact(pipeline.stations.size)
  for index, station in pipeline.stations {
    invariant progress.size == index and have_rings(progress, pipeline.stations, capacity, size)
    invariant size == pipeline.stations[..index].sum(done => Int(done.ring(capacity).end))

    prove size + station.ring(capacity).end
      <= pipeline.stations.sum(other => Int(other.ring(capacity).end))
    ring = station.ring(capacity).moved(size)
    progress.push(Progress { ring, patch: Patch.whole(station.shape) })
    size = ring.end
  }

  lines = pipeline.line_sizes(capacity)
  StreamedScratch {
    samples: List.filled(size, u8(0)),
    line: List.filled(lines.bytes, u8(0)),
    sums: List.filled(lines.sums, u32(0)),
    progress,
    channels: Span { start: 0, end: capacity.planes },
    capacity: proof_only(capacity),
  }
}

pub spec fn is_fed(pipeline: Pipeline, pictures: Pictures, tile: Patch) -> Bool {
  pipeline.has_parts(tile, pictures.job) and every station in pipeline.stations {
    can_fetch(station, station.patch(tile, pictures.job), pictures)
  }
}

spec fn can_fetch(station: Station, part: Patch, pictures: Pictures) -> Bool {
  :fetch(place) = station.work else return true
  pictures.has(place, station.shape, part)
}

// `out` starts at the tile's first pixel, in a picture that has the shape `target`.
pub fn stream_tile(
  pipeline: Pipeline,
  tile: Patch,
  pictures: Pictures,
  target: Shape,
  edit scratch: StreamedScratch,
  edit out: [u8],
) {
  proved require is_fed(pipeline, pictures, tile)
  proved require scratch.suits(pipeline) and scratch.capacity.takes(tile, pipeline.shape())
  proved require out.size >= tile.stretch(target) and target.channels == pipeline.shape().channels
  claim scratch.suits(pipeline) and scratch.capacity == old scratch.capacity
  claim terminates
  claim never panics

  count = scratch.channels.size()
  for channel in 0..pipeline.stations[0].shape.channels by count {
    scratch.channels = Span { start: channel, end: channel + count }
    sweep(pipeline, tile, pictures, target, edit scratch, edit out)
  }
}

// In each tick, the stations with the most rows to make do one batch, and those after a shrink take
// their turns less often.
fn sweep(
  pipeline: Pipeline,
  tile: Patch,
  pictures: Pictures,
  target: Shape,
  edit scratch: StreamedScratch,
  edit out: [u8],
) {
  proved require is_fed(pipeline, pictures, tile)
  proved require scratch.suits(pipeline) and scratch.capacity.takes(tile, pipeline.shape())
  proved require out.size >= tile.stretch(target) and target.channels == pipeline.shape().channels
  proved require scratch.channels.end <= pipeline.shape().channels
  claim scratch.suits(pipeline) and scratch.capacity == old scratch.capacity
  claim terminates
  claim never panics

  stations = pipeline.stations
  timing = Timing.of(stations, tile, pictures.job)
  var tick = timing.start(pipeline, edit scratch.progress)
  while not scratch.progress[stations.size - 1].is_done() {
    decreases timing.last_tick() - tick
    invariant scratch.suits(pipeline) and scratch.capacity == old scratch.capacity
    invariant timing.have_reached(scratch.progress, stations, tick, 0)

    proof progress.ends_in_time(pipeline, timing, scratch.progress[stations.size - 1], tick)
    for index, station in stations {
      invariant scratch.suits(pipeline) and scratch.capacity == old scratch.capacity
      invariant timing.have_reached(scratch.progress, stations, tick, index)

      own = scratch.progress[index]
      if not own.is_due(station, tick) {
        proof progress.waiting_keeps_time(timing, own, station, tick)
        continue
      }

      proof progress.due_batch_is_ready(
        pipeline, timing, scratch.capacity, scratch.progress, index, tick,
      )
      scratch.make_batch(pipeline, index, pictures)
      if own.is_wanted() {
        if station.margin > 0 { scratch.repeat_edges(station, own) }
        if index == stations.size - 1 { scratch.deliver(station, own, target, edit out) }
      }

      scratch.progress[index] = own.advanced(timing, proof_only(station), proof_only(tick))
    }

    tick += 1
  }
}

// The station's ring is among the samples, and the channels that are going through are its own.
spec fn StreamedScratch.has_ring(self, station: Station, own: Progress) -> Bool {
  own.is_placed(station, @capacity)
    and not own.is_done()
    and own.ring.end <= @samples.size
    and @channels.size() == @capacity.planes
    and @channels.end <= station.shape.channels
}

fn StreamedScratch.make_batch(edit self, pipeline: Pipeline, index: Size, pictures: Pictures) {
  proved require @suits(pipeline) and @channels.end <= pipeline.shape().channels
  proved require progress.can_make_batch(@progress, pipeline.stations, @capacity, index)
  proved require can_fetch(pipeline.stations[0], @progress[0].patch, pictures)
  proved require can_fetch(pipeline.stations[index], @progress[index].patch, pictures)
  claim never panics

  (station, own) = (pipeline.stations[index], @progress[index])
  (columns, ring) = (own.patch.columns, own.ring)
  if station.work is :fetch(place) {
    return @fetch(pictures.view(place, station.shape, proof_only(own.patch)), station, own)
  }

  var batch = Batch {
    y: own.y,
    width: columns.size(),
    pitch: ring.pitch,
    is_first: own.y <= station.first_row(own.patch.rows.start),
    is_wanted: own.is_wanted(),
  }

  (first, last) = (station.links[0], station.links[station.links.size - 1])
  (from, other) = (@progress[first.index], @progress[last.index])
  source_width = from.patch.columns.end - first.column(columns.start)
  count = @channels.size()
  proof progress.needs_grow_with_width(station, batch.width, station.widest(@capacity))
  prove from.ring.end <= ring.start and other.ring.end <= ring.start
  prove has_lines(station, batch.width, source_width, @line.size, @sums.size)
  prove ring.state_size >= station.state_size(batch.width) and batch.fits(batch_rows * ring.pitch)
  @samples.edit_split(ring.start, (edit earlier, edit later) => {
    for plane in 0..count {
      invariant batch.y == own.y
        and batch.width == columns.size()
        and batch.pitch == ring.pitch
        and batch.is_wanted == own.is_wanted()

      if station.share is some(share) {
        batch.ahead =
          lookahead(pipeline, @progress[0], pictures, share * count + plane, count, batch.width)
      }

      source = from.window(earlier, plane, first, own)
      mixer = if station.mix.is_needed() and batch.is_wanted {
        Mixer(station.mix, other.window(earlier, plane, last, own), own.y)
      } else {
        mix_rows.no_mixer
      }

      // A filter gets just its own state and the batch's own rows, so it can't spoil any others.
      prove (plane + 1) * ring.state_size <= count * ring.state_size
      later.edit_split(own.row_offset(plane, 0) - ring.start, (edit states, edit rows) => {
        edit state = states.chunk(plane, ring.state_size)
        edit out = rows[..batch_rows * ring.pitch]
        make_plane(
          station,
          source,
          source_width,
          mixer,
          batch,
          edit state,
          edit @line,
          edit @sums,
          edit out,
        )
      })
    }
  })
}

spec fn has_lines(
  station: Station,
  width: Position,
  source_width: Position,
  bytes: Int,
  sums: Int,
) -> Bool {
  bytes >= station.line_size(width) and match station.work {
    :box_blur(radius) => sums >= box_rows.sums_size(radius, width)
    :shrink(factor) => sums >= shrink_rows.line_size(factor, width, source_width)
    :fetch(_) | :blur(_) | :crop(_) | :unchanged => true
  }
}

inline fn make_plane(
  station: Station,
  source: Window,
  source_width: Position,
  mixer: Mixer,
  batch: Batch,
  edit state: [u8],
  edit line: [u8],
  edit sums: [u32],
  edit out: [u8],
) {
  spec footprint = station.work.footprint()
  proved require station.has_its_links() and batch.fits(out.size) and mixer.has_room(batch.width)
  proved require source.has_rows(
    batch.y * footprint.scale + station.work.oldest_row(),
    (batch.y + batch_rows) * footprint.scale + footprint.lead(),
  )
  proved require (batch.width - 1) * footprint.scale < source_width and batch.y < geometry.max_side
  proved require source.room()
    >= min(batch.width * footprint.scale, source_width) + 2 * footprint.halo + overread
  proved require state.size >= station.state_size(batch.width)
    and has_lines(station, batch.width, source_width, line.size, sums.size)
  claim never panics

  match station.work {
    :fetch(_) | :unchanged => mix_rows.mix_source(source, mixer, batch, edit out)
    :crop(area) =>
      mix_rows.mix_source(source, mixer, Batch { ..batch, y: batch.y + area.top }, edit out)
    :blur(taps) => blur_rows.blur(taps, source, mixer, batch, edit state, edit line, edit out)
    :box_blur(radius) =>
      box_rows.blur(radius, source, mixer, batch, edit state, edit line, edit sums, edit out)
    :shrink(factor) => shrink_rows.reduce(factor, source, source_width, batch, edit sums, edit out)
  }
}

// Divides the first station's next rows into a part for each plane of each station that prefetches.
fn lookahead(
  pipeline: Pipeline,
  first: Progress,
  pictures: Pictures,
  part: Int,
  plane_count: Channels,
  width: Side,
) -> Lookahead {
  proved require can_fetch(pipeline.stations[0], first.patch, pictures)
  proved require first.patch.is_part_of(pipeline.stations[0].shape)
    and 0 <= part < pipeline.shares * plane_count
  claim never panics

  (station, columns) = (pipeline.stations[0], first.patch.columns)
  :fetch(place) = station.work else panic("the first station has nothing to read but a picture")
  if first.is_done() { return Lookahead {} }
  size = (columns.size() * station.shape.channels).ceil_div(pipeline.shares * plane_count)
  picture = pictures.view(place, station.shape, proof_only(first.patch))
  row = picture.starting_at(columns, max(first.y, first.patch.rows.start))
  Lookahead {
    samples: row[min(part * size, row.size)..],
    stride: picture.stride(),
    pace: u16(min((256 * size).ceil_div(width), 1024)),
  }
}

fn StreamedScratch.fetch(edit self, picture: View, station: Station, own: Progress) {
  proved require @has_ring(station, own) and own.is_wanted()
  proved require picture.is_sound()
    and picture.shape == station.shape
    and picture.patch.covers(own.patch)
  claim never panics

  (shape, rows) = (station.shape, own.batch_span())
  for y in rows.start..rows.end {
    edit row = @samples[own.row_offset(0, y - own.y)..]
    pixels = picture.row(own.patch.columns, y)
    if @channels.size() == shape.channels {
      planes.split(pixels, shape.channels, edit row, own.ring.plane_size())
    } else {
      planes.pick(pixels, shape.channels, @channels.start, edit row)
    }
  }
}

// Where a tile touches a side of the picture, fills the batch's margins with its nearest pixels.
fn StreamedScratch.repeat_edges(edit self, station: Station, own: Progress) {
  proved require @has_ring(station, own)
  claim never panics

  (columns, margin) = (own.patch.columns, station.margin)
  if columns.start > 0 and columns.end < station.shape.width { return }
  for plane in 0..@channels.size() {
    for i in 0..batch_rows {
      start = own.row_offset(plane, i)
      end = start + columns.size()
      (leftmost, rightmost) = (@samples[start], @samples[end - 1])
      if columns.start == 0 { @samples[start - margin..start].fill(leftmost) }
      if columns.end == station.shape.width { @samples[end..end + margin].fill(rightmost) }
    }
  }
}

fn StreamedScratch.deliver(self, station: Station, own: Progress, target: Shape, edit out: [u8]) {
  proved require @has_ring(station, own)
    and own.is_wanted()
    and out.size >= own.patch.stretch(target)
    and target.channels == station.shape.channels
  claim never panics

  (shape, rows) = (station.shape, own.batch_span())
  for y in rows.start..rows.end {
    start = (y - own.patch.rows.start) * target.row_size()
    edit pixels = out[start..start + own.patch.columns.size() * shape.channels]
    row = @samples[own.row_offset(0, y - own.y)..]
    if @channels.size() == shape.channels {
      planes.join(row, own.ring.plane_size(), shape.channels, edit pixels)
    } else {
      planes.place(row, shape.channels, @channels.start, edit pixels)
    }
  }
}
