// Keeps a pipeline's stations in step as they go down a tile, so that the rows which one reads are
// always in its source's ring.
part proofs/progress

import ../geometry { Patch, Position, Shape, Side, Span }
import ../job { Job }
import ./blocks { Offset }
import ./box_rows
import ./pipeline { Capacity, Link, Pipeline, Ring, Station }
import ./ring { Window, batch_rows, overread }

// A station's progress down the tile. Its next batch starts at row y, goes in that slot of its
// ring, and is made once the tile's ticks times the station's scale reach `due`.
pub data Progress { ring: Ring, patch: Patch, y: Int = 0, slot: Size = 0, due: Int = 0 }

// A Progress is 13 Ints.
pub const progress_bytes = 104

pub fn Progress.is_wanted(self) -> Bool { @y + batch_rows > @patch.rows.start }

pub fn Progress.is_done(self) -> Bool { @y >= @patch.rows.end }

pub fn Progress.is_due(self, station: Station, tick: Int) -> Bool {
  @due <= i128(tick) * station.reach.scale and not @is_done()
}

// A row stays in this slot of the ring from when it's made until it's overwritten.
pub spec fn Progress.slot_of(self, y: Int) -> Int {
  require @ring.slots > 0

  (y - @y + @slot).floor_mod(@ring.slots)
}

// Where row i of the next batch goes.
pub fn Progress.row_offset(self, plane: Int, i: Int) -> Offset {
  proved require @has_plane(plane) and 0 <= i < batch_rows and @slot + batch_rows <= @ring.slots
  claim result >= @ring.first
  claim result == @ring.first + (plane * @ring.slots + @slot_of(@y + i)) * @ring.pitch
  claim result + (batch_rows - i) * @ring.pitch
    <= @ring.first + (plane + 1) * @ring.slots * @ring.pitch
  claim never panics

  // The row is inside its plane, and the plane inside the ring.
  prove 0 <= (@slot + i) * @ring.pitch <= @ring.slots * @ring.pitch
  prove 0
    <= plane * (@ring.slots * @ring.pitch)
    <= @ring.end - @ring.first - @ring.slots * @ring.pitch
  @ring.first + plane * @ring.plane_size() + (@slot + i) * @ring.pitch
}

pub spec fn Progress.has_plane(self, plane: Int) -> Bool {
  plane >= 0 and @ring.first + (plane + 1) * @ring.slots * @ring.pitch + overread <= @ring.end
}

// The rows of the next batch that are part of the tile.
pub fn Progress.batch_span(self) -> Span {
  Span { start: max(@y, @patch.rows.start), end: min(@y + batch_rows, @patch.rows.end) }
}

// The next batch has a row that's needed, or comes after one, and fits in the ring.
pub spec fn Progress.is_started(self, station: Station) -> Bool {
  @y + batch_rows > station.first_row(@patch.rows.start)
    and @y < @patch.rows.end + batch_rows
    and @slot % batch_rows == 0
    and @slot + batch_rows <= @ring.slots
}

// The station's part of the tile fits in its ring.
pub spec fn Progress.is_placed(self, station: Station, capacity: Capacity) -> Bool {
  @ring.suits(station, capacity)
    and @is_started(station)
    and @patch.is_part_of(station.shape)
    and @patch.columns.size() <= station.widest(capacity)
    and every plane in 0..capacity.planes { @has_plane(plane) }
}

// `ticks_per_batch` is for the last station. Those before a shrink take fewer.
pub data Timing { tile: Patch, job: Job, ticks_per_batch: Side }

pub fn Timing.of(stations: [Station], tile: Patch, job: Job) -> Timing {
  claim result.tile == tile
    and identical(result.job, job)
    and every station in stations { station.reach.scale <= result.ticks_per_batch }

  var ticks_per_batch: Side = 1
  for station in stations { ticks_per_batch = max(ticks_per_batch, station.reach.scale) }
  Timing { tile, job, ticks_per_batch }
}

// In tick 0, each station has just made the rows above the tile and its own lead's worth more.
fn Timing.origin(self, station: Station) -> Int {
  @tile.rows.start * station.reach.scale + station.reach.lead()
}

pub spec fn Timing.last_tick(self) -> Int { (geometry.max_side + 2) * @ticks_per_batch }

// The station has made just those batches that were due by the end of this tick.
pub spec fn Timing.has_reached(self, own: Progress, station: Station, tick: Int) -> Bool {
  opaque

  rows = own.y - @origin(station)
  @job.has_need(station.stage, station.shape)
    and own.patch == station.patch(@tile, @job)
    and own.is_started(station)
    and rows % batch_rows == 0
    and own.due == (rows / batch_rows + 1) * @ticks_per_batch
    and (own.is_done() or own.due > tick * station.reach.scale)
    and (own.y <= station.first_row(own.patch.rows.start)
      or own.due - @ticks_per_batch <= tick * station.reach.scale)
}

// The first `count` stations have had their turns in this tick.
pub spec fn Timing.have_reached(
  self,
  all: [Progress],
  stations: [Station],
  tick: Int,
  count: Int,
) -> Bool {
  all.size == stations.size and every index, own in all {
    @has_reached(own, stations[index], if index < count { tick } else { tick - 1 })
  }
}

// Puts each station at the top of the tile, and returns the first tick.
pub fn Timing.start(self, pipeline: Pipeline, edit all: [Progress]) -> Int {
  proved require all.size == pipeline.stations.size and @tile.is_part_of(pipeline.shape())
  proved require pipeline.has_parts(@tile, @job)
  proved require every own in all { own.ring.slots >= batch_rows }
  claim never panics
  claim @have_reached(all, pipeline.stations, result, 0)
  claim every index, own in all { own.ring == (old all)[index].ring }

  var tick = 0
  for index, station in pipeline.stations {
    invariant every i in 0..index {
      @is_at_top(all[i], pipeline.stations[i])
        and all[i].due > (tick - 1) * pipeline.stations[i].reach.scale
    }

    all[index] = @at_top(station, all[index].ring)
    tick = min(tick, all[index].due.floor_div(station.reach.scale))
  }

  tick
}

spec fn Timing.is_at_top(self, own: Progress, station: Station) -> Bool {
  rows = own.y - @origin(station)
  @job.has_need(station.stage, station.shape)
    and own.patch == station.patch(@tile, @job)
    and own.is_started(station)
    and rows % batch_rows == 0
    and own.due == (rows / batch_rows + 1) * @ticks_per_batch
    and own.y <= station.first_row(own.patch.rows.start)
}

fn Timing.at_top(self, station: Station, ring: Ring) -> Progress {
  proved require ring.slots >= batch_rows and @job.has_need(station.stage, station.shape)
  proved require @tile.rows.start * station.reach.scale <= geometry.max_side
  claim result.due.abs() <= 1 << 48
  claim never panics
  claim result.ring == ring and @is_at_top(result, station)

  patch = station.patch(@tile, @job)
  origin = @origin(station)
  batches = (station.first_row(patch.rows.start) - origin).floor_div(batch_rows)
  Progress { ring, patch, y: origin + batches * batch_rows, due: (batches + 1) * @ticks_per_batch }
}

pub fn Progress.advanced(
  self,
  timing: Timing,
  station: ProofOnly<Station>,
  tick: ProofOnly<Int>,
) -> Progress {
  proved require timing.has_reached(self, station, tick - 1) and @is_due(station, tick)
  proved require station.reach.scale <= timing.ticks_per_batch and @ring.slots % batch_rows == 0
  proved require timing.tile.rows.start * station.reach.scale <= geometry.max_side
  claim never panics
  claim timing.has_reached(result, station, tick) and result.ring == @ring
  claim result.y == @y + batch_rows and every y: Int { result.slot_of(y) == @slot_of(y) }

  Progress {
    ..self,
    y: @y + batch_rows,
    slot: if @slot + batch_rows == @ring.slots { 0 } else { @slot + batch_rows },
    due: @due + timing.ticks_per_batch,
  }
}

// This row is in the ring, or if it's beyond the tile's rows, the nearest one is.
spec fn Progress.holds(self, y: Int) -> Bool {
  nearest = max(min(y, @patch.rows.end - 1), @patch.rows.start)
  @y - @ring.slots <= nearest < @y
}

// This station has made all that the reader's next batch reads of it, and still has it. A batch
// that isn't wanted reads only for a wide blur's state.
pub spec fn Progress.is_ready_for(self, reader: Progress, link: Link) -> Bool {
  (scale, halo) = (link.footprint.scale, link.footprint.halo)
  is_read = reader.is_wanted() or halo > 0
  @y.abs() <= 2 * geometry.max_side
    and @slot < @ring.slots
    and @patch.rows.size() > 0
    and if is_read {
      @holds(reader.y * scale + link.oldest)
        and @holds((reader.y + batch_rows) * scale + link.footprint.lead() - 1)
    } else {
      true
    }
}

// How many of this station's columns a reader takes in, with those in the margins.
pub spec fn Progress.width_for(self, reader: Progress, link: Link) -> Int {
  (columns, scale) = (reader.patch.columns, link.footprint.scale)
  min(columns.size() * scale, @patch.columns.end - link.column(columns.start))
    + 2 * link.footprint.halo
}

// Those columns are all in one of the ring's rows or its margins.
pub spec fn Progress.has_columns_for(self, reader: Progress, link: Link) -> Bool {
  columns = reader.patch.columns
  left = link.column(columns.start) - link.footprint.halo - @patch.columns.start
  @ring.first + left >= @ring.start
    and left + @width_for(reader, link) <= @ring.pitch
    and columns.size() > 0
    and link.column(columns.end - 1) < @patch.columns.end
}

// All that the station's next batch reads is there, and there's room for what it makes.
pub spec fn can_make_batch(
  all: [Progress],
  stations: [Station],
  capacity: Capacity,
  index: Size,
) -> Bool {
  all.size == stations.size
    and index < all.size
    and not all[index].is_done()
    and (every i, own in all { own.is_placed(stations[i], capacity) })
    and every link in stations[index].links {
      link.index < index
        and all[link.index].is_ready_for(all[index], link)
        and all[link.index].has_columns_for(all[index], link)
    }
}

// Returns a plane of this station's ring, for the next batch of one of its readers.
pub fn Progress.window(self, samples: [u8], plane: Int, link: Link, reader: Progress) -> Window {
  proved require @is_ready_for(reader, link) and (reader.is_wanted() or link.footprint.halo > 0)
  proved require @has_columns_for(reader, link) and @has_plane(plane) and samples.size >= @ring.end
  claim every y: Int { result.slot_of(y) == @slot_of(y) }
  claim result.room() >= @width_for(reader, link) + overread
  claim never panics
  claim result.has_rows(
    reader.y * link.footprint.scale + link.oldest,
    (reader.y + batch_rows) * link.footprint.scale + link.footprint.lead(),
  )

  made = @patch.rows
  column = link.column(reader.patch.columns.start) - link.footprint.halo
  Window {
    samples,
    left: @ring.first + plane * @ring.plane_size() + column - @patch.columns.start,
    pitch: @ring.pitch,
    slots: @ring.slots,
    rows: Span { start: max(made.start, @y - @ring.slots), end: min(made.end, @y) },
    origin: @y - @slot,
    made: proof_only(made),
  }
}
