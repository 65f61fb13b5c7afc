// Lays a pass out for streaming. All of its steps go down a tile together, a batch of rows at a
// time, so a tile can be as high as a thread's whole band and still stay in the cache.
import ../box { Radius }
import ../filter { Filter }
import ../gaussian { Kernel }
import ../geometry { Position, Reach, Shape, Side }
import ../mixing { Percent, Strength }
import ../pass { Place, Step }
import ../shrink { Factor }
import ./blocks { block_size }
import ./blur_rows { Taps }
import ./box_rows
import ./ring { batch_rows }
import ./shrink_rows

// The filters read whole blocks, and so can go this far beyond the last row of a ring.
const overread = 5 * block_size

pub type Work =
  | fetch(Place)
  | blur(Taps)
  | sharpen(Taps, Strength)
  | box_blur(Radius)
  | shrink(Factor)
  | blend(Percent)

// Returns about how many nanoseconds each sample of the result takes, with 64-byte vectors.
pub fn Work.sample_time(self) -> F64 {
  match self {
    :fetch(_) => 0.03
    :blur(taps) => 0.02 + 0.013 * F64(taps.radius)
    :sharpen(taps, _) => 0.04 + 0.013 * F64(taps.radius)
    :box_blur(radius) => if radius <= box_rows.max_narrow_radius { 0.06 } else { 0.25 }
    :shrink(factor) if factor <= 4 => 0.01 * F64(factor * factor)
    :shrink(factor) => 0.3 + 0.3 * F64(factor) + 0.05 * F64(factor * factor)
    :blend(_) => 0.02
  }
}

// A step of the pass, or the copying in of a whole picture that it reads.
pub data Station {
  work: Work,
  shape: Shape,
  reach: Reach,
  footprint: Reach = geometry.same_pixels,
  // The stations that it reads, which come before it.
  sources: List<Size> = [],
  // How many rows its readers need at once, and how far beyond the picture's sides they read.
  kept_rows: Size = batch_rows,
  margin: Position = 0,
}

// The last station makes the pass's picture.
pub data Pipeline { stations: List<Station> }

// Returns none if a stage is needed whole, or at two scales, since then it can't keep in step with
// its readers.
pub fn Pipeline.of(steps: [Step]) -> Pipeline? {
  var stations = List<Station>(), writers = Map<Size, Size>(), fetches = Map<(Place, Side), Size>()
  for step in steps {
    footprint = step.filter.footprint()
    needed = step.reach.through(footprint)
    if max(needed.scale, needed.halo) == geometry.max_side { return none }
    sources = step.sources.map(source => {
      if source.place is :buffer(number, _) {
        return writers.get(number) else panic("a buffer is written before it's read")
      }

      index = fetches.get_or_insert((source.place, needed.scale), stations.size)
      if index == stations.size {
        stations.push(Station { work: :fetch(source.place), shape: source.shape, reach: needed })
      }

      stations[index].reach = stations[index].reach.merged(needed)
      index
    })

    if step.buffer is some(number) { writers[number] = stations.size }
    work = work_for(step.filter)
    stations.push(Station { work, shape: step.shape, reach: step.reach, footprint, sources })
  }

  for index in 0..stations.size { keep_rows_for(index, edit stations) }
  Pipeline { stations }
}

fn work_for(filter: Filter) -> Work {
  match filter {
    :blur(kernel) => :blur(Taps.of(kernel))
    :sharpen(kernel, strength) => :sharpen(Taps.of(kernel), strength)
    :box_blur(0) | :shrink(1) => :blur(Taps.of(Kernel { weights: [256] }))
    :box_blur(radius) => :box_blur(radius)
    :shrink(factor) => :shrink(factor)
    :blend(percent) => :blend(percent)
  }
}

// Each station runs ahead of the pass's picture by its halo. So a source has to keep the rows from
// the first that a reader's batch needs up to its own newest.
fn keep_rows_for(index: Size, edit stations: [Station]) {
  (reach, footprint) = (stations[index].reach, stations[index].footprint)
  leaving_rows = if stations[index].work is :box_blur(_) { 1 } else { 0 }
  oldest = (reach.halo - batch_rows) * footprint.scale - footprint.halo - leaving_rows
  for number in copy stations[index].sources {
    edit source = stations[number]
    source.kept_rows = max(source.kept_rows, source.reach.halo - oldest)
    source.margin = max(source.margin, footprint.halo)
  }
}

// Where a station's ring is among a thread's samples. It has a plane for each channel, which has
// `slots` rows that are `pitch` apart. `first` is the first column of the first of those. Before
// the rows, a box blur has a state for each plane.
pub data Ring { start: Size, state_size: Size, first: Size, end: Size, pitch: Size, slots: Size }

pub fn Ring.plane_size(self) -> Size { @slots * @pitch }

fn Station.ring_at(self, start: Size, tile_width: Side, tile_height: Side) -> Ring {
  width = @reach.extent(tile_width, @shape.width)
  height = @reach.extent(tile_height, @shape.height)
  slots = min(@kept_rows, height + batch_rows).round_up(batch_rows)

  // A row's left margin is at the end of the row before it. An odd number of blocks keeps a column
  // from crowding into a few of the cache's sets.
  used = max(width.round_up(block_size), width + @margin) + @margin
  pitch = (used.ceil_div(block_size) | 1) * block_size
  state_size = if @work is :box_blur(radius) { box_rows.state_size(radius, width) } else { 0 }
  first = start + @shape.channels * state_size + @margin.round_up(block_size)
  Ring {
    start,
    state_size,
    first,
    end: first + @shape.channels * slots * pitch + overread,
    pitch,
    slots,
  }
}

// Calls `visit` with each station and its ring, for tiles of up to this size.
pub fn Pipeline.each_ring(self, width: Side, height: Side, visit: fn(Station, Ring)) {
  var start: Size = 0
  for station in @stations {
    ring = station.ring_at(start, width, height)
    visit(station, ring)
    start = ring.end
  }
}

// The working space that the stations share, for a batch that's half made.
pub data LineSizes { bytes: Size = 0, sums: Size = 0 }

pub fn Pipeline.line_sizes(self, tile_width: Side) -> LineSizes {
  var sizes = LineSizes {}
  for station in @stations {
    width = station.reach.extent(tile_width, station.shape.width)
    match station.work {
      :blur(taps) | :sharpen(taps, _) => sizes.bytes = max(sizes.bytes, taps.line_size(width))
      :box_blur(radius) => {
        sizes.bytes = max(sizes.bytes, box_rows.line_size(radius, width))
        sizes.sums = max(sizes.sums, box_rows.sums_size(radius, width))
      }
      :shrink(factor) => {
        source_width = @stations[station.sources[0]].shape.width
        sizes.sums = max(sizes.sums, shrink_rows.line_size(factor, width, source_width))
      }
      :fetch(_) | :blend(_) => {}
    }
  }

  sizes
}
