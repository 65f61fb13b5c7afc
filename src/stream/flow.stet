// Streams one tile through a pipeline.
import ../geometry { Region, Shape, Side, Span }
import ../pass { Pictures }
import ../view { View }
import ./blocks { Offset }
import ./blur_rows
import ./box_rows
import ./mix_rows
import ./pipeline { Pipeline, Ring, Station }
import ./planes
import ./ring { Batch, Window, batch_rows }
import ./shrink_rows

// A station's progress down the tile. Its batch number n ends n batches below `origin`.
data Progress { shape: Shape, ring: Ring, region: Region, origin: Int = 0, next_batch: Int = 0 }

// A Progress is 15 Ints.
const progress_bytes = 120

// What a thread reuses for all of its tiles in one pass.
pub type Scratch { samples: List<u8>, line: List<u8>, sums: List<u32>, progress: List<Progress> }

// Counts what `Scratch.new` makes.
pub fn scratch_bytes(pipeline: Pipeline, width: Side, height: Side) -> Size {
  var size: Size = 0
  pipeline.each_ring(width, height, (_, ring) => { size = ring.end })
  lines = pipeline.line_sizes(width)
  size + lines.bytes + 4 * lines.sums + progress_bytes * pipeline.stations.size
}

pub fn Scratch.new(pipeline: Pipeline, width: Side, height: Side) -> Scratch {
  var progress = List<Progress>(), size: Size = 0
  progress.reserve_exact(pipeline.stations.size)
  pipeline.each_ring(width, height, (station, ring) => {
    progress.push(Progress { shape: station.shape, ring, region: Region.whole(station.shape) })
    size = ring.end
  })

  lines = pipeline.line_sizes(width)
  Scratch {
    samples: List.filled(size, u8(0)),
    line: List.filled(lines.bytes, u8(0)),
    sums: List.filled(lines.sums, u32(0)),
    progress,
  }
}

fn Progress.batch_start(self) -> Int { @origin + (@next_batch - 1) * batch_rows }

fn Progress.is_done(self) -> Bool { @batch_start() >= @region.rows.end }

// Where the next batch goes in the ring's first plane.
fn Progress.batch_offset(self) -> Offset {
  @ring.first + (@batch_start() - @origin).floor_mod(@ring.slots) * @ring.pitch
}

// `out` starts at the tile's first pixel in the pass's picture. In each tick, the stations with the
// most rows to make do one batch, and those after a shrink take their turns less often.
pub fn run_tile(
  pipeline: Pipeline,
  tile: Region,
  pictures: Pictures,
  edit scratch: Scratch,
  edit out: [u8],
) {
  stations = pipeline.stations
  var ticks_per_batch = 1
  for station in stations { ticks_per_batch = max(ticks_per_batch, station.reach.scale) }

  var tick = Int.max_value()
  for index, station in stations {
    edit progress = scratch.progress[index]
    progress.region = station.reach.region(tile, station.shape)
    progress.origin = tile.rows.start * station.reach.scale + station.reach.halo
    progress.next_batch = (progress.region.rows.start - progress.origin).floor_div(batch_rows) + 1
    tick = min(tick, (progress.next_batch * ticks_per_batch).floor_div(station.reach.scale))
  }

  while not scratch.progress[stations.size - 1].is_done() {
    for index, station in stations {
      progress = scratch.progress[index]
      is_due = progress.next_batch * ticks_per_batch <= tick * station.reach.scale
      if not is_due or progress.is_done() { continue }
      scratch.make_batch(station, progress, pictures)
      if station.margin > 0 { repeat_edges(station, progress, edit scratch.samples) }
      if index == stations.size - 1 { deliver(station, progress, scratch.samples, edit out) }
      scratch.progress[index].next_batch += 1
    }

    tick += 1
  }
}

fn Scratch.make_batch(edit self, station: Station, own: Progress, pictures: Pictures) {
  (columns, ring) = (own.region.columns, own.ring)
  y = own.batch_start()
  batch = Batch {
    y,
    width: columns.size(),
    pitch: ring.pitch,
    is_first: y <= own.region.rows.start,
  }

  at = own.batch_offset()
  if station.work is :fetch(place) {
    return fetch(pictures.at(place), station, own, edit @samples[at..])
  }

  first = @progress[station.sources[0]]
  last = @progress[station.sources[station.sources.size - 1]]
  if not first.holds_footprint(station, own) or not last.holds_footprint(station, own) {
    panic("a filter would read pixels that aren't in its source's ring")
  }

  @samples.edit_split(ring.start, (edit earlier, edit later) => {
    for channel in 0..station.shape.channels {
      split = at - ring.start + channel * ring.plane_size()
      edit out = later[split..]
      source = first.window(earlier, channel, station, own)
      match station.work {
        :fetch(_) => {}
        :blur(taps) => blur_rows.blur(taps, source, batch, edit @line, edit out)
        :sharpen(taps, strength) => {
          blur_rows.blur(taps, source, batch, edit @line, edit out)
          mix_rows.sharpen(
            Window { ..source, left: source.left + taps.radius },
            strength,
            batch,
            edit out,
          )
        }
        :box_blur(radius) => later.edit_split(split, (edit states, edit rows) => {
          edit state = states.chunk(channel, ring.state_size)
          box_rows.blur(radius, source, batch, edit state, edit @line, edit @sums, edit rows)
        })
        :shrink(factor) => {
          source_width = first.region.columns.end - columns.start * factor
          shrink_rows.reduce(factor, source, source_width, batch, edit @sums, edit out)
        }
        :blend(percent) => {
          mix_rows.blend(
            source,
            last.window(earlier, channel, station, own),
            percent,
            batch,
            edit out,
          )
        }
      }
    }
  })
}

// Says whether this station's ring has all that one of its readers needs for its next batch.
fn Progress.holds_footprint(self, reader: Station, place: Progress) -> Bool {
  batch = Region { columns: place.region.columns, rows: place.batch_span() }
  needed = reader.footprint.region(batch, @shape)
  made_end = @batch_start()
  @region.columns.covers(needed.columns)
    and @region.rows.covers(needed.rows)
    and made_end - @ring.slots <= needed.rows.start
    and needed.rows.end <= made_end
}

// Returns a plane of this station's ring, for the next batch of one of its readers.
fn Progress.window(self, samples: [u8], channel: Int, reader: Station, place: Progress) -> Window {
  column = place.region.columns.start * reader.footprint.scale - reader.footprint.halo
  Window {
    samples,
    left: @ring.first + channel * @ring.plane_size() + column - @region.columns.start,
    pitch: @ring.pitch,
    slots: @ring.slots,
    origin: @origin,
    rows: @region.rows,
  }
}

// The rows of the next batch that are part of the tile.
fn Progress.batch_span(self) -> Span {
  start = @batch_start()
  Span { start: max(start, @region.rows.start), end: min(start + batch_rows, @region.rows.end) }
}

fn fetch(picture: [u8], station: Station, own: Progress, edit out: [u8]) {
  whole = View.whole(picture, station.shape)
  rows = own.batch_span()
  for y in rows.start..rows.end {
    edit row = out[(y - own.batch_start()) * own.ring.pitch..]
    pixels = whole.row(own.region.columns, y)
    planes.split(pixels, station.shape.channels, edit row, own.ring.plane_size())
  }
}

// Where a tile touches a side of the picture, fills the batch's margins with its nearest pixels.
fn repeat_edges(station: Station, own: Progress, edit samples: [u8]) {
  (columns, margin) = (own.region.columns, station.margin)
  if columns.start > 0 and columns.end < station.shape.width { return }
  at = own.batch_offset()
  for channel in 0..station.shape.channels {
    for i in 0..batch_rows {
      start = at + channel * own.ring.plane_size() + i * own.ring.pitch
      end = start + columns.size()
      (leftmost, rightmost) = (samples[start], samples[end - 1])
      samples[start - margin..start].fill(leftmost)
      samples[end..end + margin].fill(rightmost)
    }
  }
}

fn deliver(station: Station, own: Progress, samples: [u8], edit out: [u8]) {
  (shape, rows) = (station.shape, own.batch_span())
  batch = samples[own.batch_offset()..]
  for y in rows.start..rows.end {
    start = (y - own.region.rows.start) * shape.row_size()
    edit pixels = out[start..start + own.region.columns.size() * shape.channels]
    row = batch[(y - own.batch_start()) * own.ring.pitch..]
    planes.join(row, own.ring.plane_size(), shape.channels, edit pixels)
  }
}
