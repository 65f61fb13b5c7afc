// Streams one tile through a pipeline.
import ../geometry { Region, Side, Span }
import ../pass { Pictures }
import ../view { View }
import ./blocks { Offset }
import ./blur_rows
import ./box_rows
import ./mix_rows { Mixer }
import ./pipeline { Capacity, Link, Pipeline, Ring, Station }
import ./planes
import ./ring { Batch, Lookahead, Window, batch_rows }
import ./shrink_rows

// A station's progress down the tile. Its next batch starts at row y, goes in that slot of its
// ring, and is made once the tile's ticks times the station's scale reach `due`.
data Progress { ring: Ring, region: Region, y: Int = 0, slot: Size = 0, due: Int = 0 }

// A Progress is 13 Ints.
const progress_bytes = 104

// What a thread reuses for all of its tiles in one pass.
pub type Scratch {
  samples: List<u8>,
  line: List<u8>,
  sums: List<u32>,
  progress: List<Progress>,
  // The channels that are going through, a plane for each.
  channels: Span,
  capacity: ProofOnly<Capacity>,
}

pub spec fn Scratch.bytes(self) -> Int {
  @samples.size + @line.size + 4 * @sums.size + progress_bytes * @progress.size
}

// Each station has a ring to itself, and the rings and lines are large enough for any tile.
pub spec fn Scratch.suits(self, pipeline: Pipeline) -> Bool {
  @progress.size == pipeline.stations.size
    and have_rings(@progress, pipeline.stations, @capacity, @samples.size)
    and pipeline.fits_lines(@capacity, pipeline.stations.size, @line.size, @sums.size)
    and @channels.size() == @capacity.planes
}

spec fn have_rings(
  progress: [Progress],
  stations: [Station],
  capacity: Capacity,
  size: Int,
) -> Bool {
  progress.size <= stations.size and every index, own in progress {
    own.ring.suits(stations[index], capacity)
      and own.ring.end <= size
      and every earlier in 0..index { progress[earlier].ring.end <= own.ring.start }
  }
}

pub fn scratch_bytes(pipeline: Pipeline, capacity: Capacity) -> Size {
  size = pipeline.stations.sum(station => Int(station.ring(capacity).end))
  lines = pipeline.line_sizes(capacity)
  size + lines.bytes + 4 * lines.sums + progress_bytes * pipeline.stations.size
}

pub fn Scratch.new(pipeline: Pipeline, capacity: Capacity) -> Scratch {
  claim result.suits(pipeline) and result.capacity == capacity
  claim if scratch_bytes(pipeline, capacity) returns counted { result.bytes() == counted }

  var progress = List<Progress>(), size: Size = 0
  progress.reserve_exact(pipeline.stations.size)
  for index, station in pipeline.stations {
    invariant progress.size == index and have_rings(progress, pipeline.stations, capacity, size)
    invariant size == pipeline.stations[..index].sum(done => Int(done.ring(capacity).end))

    ring = station.ring(capacity).moved(size)
    progress.push(Progress { ring, region: Region.whole(station.shape) })
    size = ring.end
  }

  lines = pipeline.line_sizes(capacity)
  Scratch {
    samples: List.filled(size, u8(0)),
    line: List.filled(lines.bytes, u8(0)),
    sums: List.filled(lines.sums, u32(0)),
    progress,
    channels: Span { start: 0, end: capacity.planes },
    capacity: proof_only(capacity),
  }
}

fn Progress.is_wanted(self) -> Bool { @y + batch_rows > @region.rows.start }

fn Progress.is_done(self) -> Bool { @y >= @region.rows.end }

// Where the next batch goes in the ring's first plane.
fn Progress.batch_offset(self) -> Offset { @ring.first + @slot * @ring.pitch }

// `out` starts at the tile's first pixel in the pass's picture.
pub fn run_tile(
  pipeline: Pipeline,
  tile: Region,
  pictures: Pictures,
  edit scratch: Scratch,
  edit out: [u8],
) {
  count = scratch.channels.size()
  for channel in 0..pipeline.stations[0].shape.channels by count {
    scratch.channels = Span { start: channel, end: channel + count }
    sweep(pipeline, tile, pictures, edit scratch, edit out)
  }
}

// In each tick, the stations with the most rows to make do one batch, and those after a shrink take
// their turns less often.
fn sweep(
  pipeline: Pipeline,
  tile: Region,
  pictures: Pictures,
  edit scratch: Scratch,
  edit out: [u8],
) {
  stations = pipeline.stations
  var ticks_per_batch = 1
  for station in stations { ticks_per_batch = max(ticks_per_batch, station.reach.scale) }

  // In tick 0, each station has just made the rows above the tile and its own halo's worth more.
  var tick = Int.max_value()
  for index, station in stations {
    region = station.reach.region(tile, station.shape)
    origin = tile.rows.start * station.reach.scale + station.reach.halo
    batches = (station.first_row(region.rows.start) - origin).floor_div(batch_rows)
    due = (batches + 1) * ticks_per_batch
    scratch.progress[index] = Progress {
      ring: scratch.progress[index].ring,
      region,
      y: origin + batches * batch_rows,
      due,
    }

    tick = min(tick, due.floor_div(station.reach.scale))
    for link in station.links {
      needed = link.footprint.region(region, stations[link.index].shape)
      made = scratch.progress[link.index].region
      if not made.columns.covers(needed.columns) or not made.rows.covers(needed.rows) {
        panic("a filter would read pixels that aren't made")
      }
    }
  }

  while not scratch.progress[stations.size - 1].is_done() {
    for index, station in stations {
      progress = scratch.progress[index]
      if progress.due > tick * station.reach.scale or progress.is_done() { continue }
      scratch.make_batch(pipeline, station, progress, pictures)
      if progress.is_wanted() {
        if station.margin > 0 { scratch.repeat_edges(station, progress) }
        if index == stations.size - 1 { scratch.deliver(station, progress, edit out) }
      }

      scratch.progress[index].advance(ticks_per_batch)
    }

    tick += 1
  }
}

fn Progress.advance(edit self, ticks_per_batch: Int) {
  @y += batch_rows
  @slot = if @slot + batch_rows == @ring.slots { 0 } else { @slot + batch_rows }
  @due += ticks_per_batch
}

fn Scratch.make_batch(
  edit self,
  pipeline: Pipeline,
  station: Station,
  own: Progress,
  pictures: Pictures,
) {
  (columns, ring, at) = (own.region.columns, own.ring, own.batch_offset())
  if station.work is :fetch(place) { return @fetch(pictures.at(place), station, own) }

  var batch = Batch {
    y: own.y,
    width: columns.size(),
    pitch: ring.pitch,
    is_first: own.y <= station.first_row(own.region.rows.start),
    is_wanted: own.is_wanted(),
  }

  (first, last) = (station.links[0], station.links[station.links.size - 1])
  count = @channels.size()
  @samples.edit_split(ring.start, (edit earlier, edit later) => {
    for plane in 0..count {
      if station.share is some(share) {
        batch.ahead =
          lookahead(pipeline, @progress[0], pictures, share * count + plane, count, batch.width)
      }

      source = @progress[first.index].window(earlier, plane, first, own)
      mixer = if station.mix.is_needed() and batch.is_wanted {
        Mixer(station.mix, @progress[last.index].window(earlier, plane, last, own), own.y)
      } else {
        mix_rows.no_mixer
      }

      later.edit_split(at - ring.start + plane * ring.plane_size(), (edit states, edit out) => {
        edit state = states.chunk(plane, ring.state_size)
        match station.work {
          :fetch(_) | :unchanged => mix_rows.mix_source(source, mixer, batch, edit out)
          :blur(taps) =>
            blur_rows.blur(taps, source, mixer, batch, edit state, edit @line, edit out)
          :box_blur(radius) => {
            box_rows.blur(
              radius,
              source,
              mixer,
              batch,
              edit state,
              edit @line,
              edit @sums,
              edit out,
            )
          }
          :shrink(factor) => {
            source_width = @progress[first.index].region.columns.end - columns.start * factor
            shrink_rows.reduce(factor, source, source_width, batch, edit @sums, edit out)
          }
        }
      })
    }
  })
}

// Divides the first station's next rows into a part for each plane of each station that prefetches.
fn lookahead(
  pipeline: Pipeline,
  first: Progress,
  pictures: Pictures,
  part: Size,
  plane_count: Side,
  width: Side,
) -> Lookahead {
  (station, columns) = (pipeline.stations[0], first.region.columns)
  :fetch(place) = station.work else panic("the first station has nothing to read but a picture")
  if first.is_done() { return Lookahead {} }
  size = (columns.size() * station.shape.channels).ceil_div(pipeline.shares * plane_count)
  row = View.whole(pictures.at(place), station.shape).starting_at(columns, max(first.y, 0))
  Lookahead {
    samples: row[min(part * size, row.size)..],
    stride: station.shape.row_size(),
    pace: u16(min((256 * size).ceil_div(width), 1024)),
  }
}

// Returns a plane of this station's ring, for the next batch of one of its readers.
fn Progress.window(self, samples: [u8], plane: Int, link: Link, reader: Progress) -> Window {
  (made, scale, halo) = (@region.rows, link.footprint.scale, link.footprint.halo)
  held = Span { start: max(made.start, @y - @ring.slots), end: min(made.end, @y) }
  oldest = (reader.y * scale + link.oldest).clamp(made.start, made.end - 1)
  if oldest < held.start or held.end < min((reader.y + batch_rows) * scale + halo, made.end) {
    panic("a filter would read rows that aren't in its source's ring")
  }

  column = reader.region.columns.start * scale - halo
  Window {
    samples,
    left: @ring.first + plane * @ring.plane_size() + column - @region.columns.start,
    pitch: @ring.pitch,
    slots: @ring.slots,
    rows: held,
    origin: @y - @slot,
  }
}

// The rows of the next batch that are part of the tile.
fn Progress.batch_span(self) -> Span {
  Span { start: max(@y, @region.rows.start), end: min(@y + batch_rows, @region.rows.end) }
}

fn Scratch.fetch(edit self, picture: [u8], station: Station, own: Progress) {
  (shape, rows) = (station.shape, own.batch_span())
  for y in rows.start..rows.end {
    edit row = @samples[own.batch_offset() + (y - own.y) * own.ring.pitch..]
    pixels = View.whole(picture, shape).row(own.region.columns, y)
    if @channels.size() == shape.channels {
      planes.split(pixels, shape.channels, edit row, own.ring.plane_size())
    } else {
      planes.pick(pixels, shape.channels, @channels.start, edit row)
    }
  }
}

// Where a tile touches a side of the picture, fills the batch's margins with its nearest pixels.
fn Scratch.repeat_edges(edit self, station: Station, own: Progress) {
  (columns, margin) = (own.region.columns, station.margin)
  if columns.start > 0 and columns.end < station.shape.width { return }
  for plane in 0..@channels.size() {
    for i in 0..batch_rows {
      start = own.batch_offset() + plane * own.ring.plane_size() + i * own.ring.pitch
      end = start + columns.size()
      (leftmost, rightmost) = (@samples[start], @samples[end - 1])
      if columns.start == 0 { @samples[start - margin..start].fill(leftmost) }
      if columns.end == station.shape.width { @samples[end..end + margin].fill(rightmost) }
    }
  }
}

fn Scratch.deliver(self, station: Station, own: Progress, edit out: [u8]) {
  (shape, rows) = (station.shape, own.batch_span())
  for y in rows.start..rows.end {
    start = (y - own.region.rows.start) * shape.row_size()
    edit pixels = out[start..start + own.region.columns.size() * shape.channels]
    row = @samples[own.batch_offset() + (y - own.y) * own.ring.pitch..]
    if @channels.size() == shape.channels {
      planes.join(row, own.ring.plane_size(), shape.channels, edit pixels)
    } else {
      planes.place(row, shape.channels, @channels.start, edit pixels)
    }
  }
}
