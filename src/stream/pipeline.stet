// Lays a pass out for streaming. All of its steps go down a tile together, a batch of rows at a
// time, so a tile can be as high as a thread's whole band and still stay in the cache.
import ../box { Radius }
import ../geometry { Channels, Position, Reach, Shape, Side }
import ../mixing { Percent }
import ../pass { Place, Step }
import ../shrink { Factor }
import ./blocks { block_size }
import ./blur_rows { Taps }
import ./box_rows
import ./mix_rows { Mix }
import ./ring { batch_rows }
import ./shrink_rows

// The filters read whole blocks, and so can go this far beyond the last row of a ring.
const overread = 5 * block_size

pub type Work = fetch(Place) | blur(Taps) | box_blur(Radius) | shrink(Factor) | unchanged

// Returns about how many nanoseconds each sample of the result takes, with 64-byte vectors.
pub fn Station.sample_time(self) -> F64 {
  work_time = match @work {
    :fetch(_) => 0.035
    :blur(taps) => 0.035 + 0.01 * F64(taps.radius)
    :box_blur(radius) if radius <= box_rows.max_small_radius => 0.05
    :box_blur(radius) => if radius <= box_rows.max_narrow_radius { 0.08 } else { 0.3 }
    :shrink(factor) if factor <= 4 => 0.01 * F64(factor * factor)
    :shrink(factor) => 0.3 + 0.3 * F64(factor) + 0.05 * F64(factor * factor)
    :unchanged => 0.01
  }

  if @mix.is_needed() { work_time + 0.015 } else { work_time }
}

// How a station reads an earlier one. A batch from row y needs the rows from `y * scale + oldest`.
pub data Link { index: Size, footprint: Reach = geometry.same_pixels, oldest: Int = 0 }

// One or two steps of the pass, or the copying in of a whole picture that it reads.
pub data Station {
  work: Work,
  mix: Mix = mix_rows.no_mix,
  shape: Shape,
  reach: Reach,
  // The work's source, and then the picture that its result is mixed with.
  links: List<Link> = [],
  // How many rows its readers need at once, and how far beyond the picture's sides they read.
  kept_rows: Size = batch_rows,
  margin: Position = 0,
  // Which share of the first station's next rows it prefetches, if any.
  share: Size? = none,
}

// The last station makes the pass's picture.
pub data Pipeline { stations: List<Station>, shares: Size }

// Says whether the work is done in loops over blocks that can also mix and prefetch.
fn Station.has_fast_loops(self) -> Bool {
  match @work {
    :blur(_) => true
    :box_blur(radius) => radius <= box_rows.max_narrow_radius
    :fetch(_) | :shrink(_) | :unchanged => false
  }
}

// Returns the row to start from, for a tile that needs this station's rows from `top`.
pub fn Station.first_row(self, top: Position) -> Int {
  if @work is :blur(taps) and taps.is_wide() {
    max(top - taps.radius, 0) - taps.radius
  } else {
    top
  }
}

// Returns none if a stage is needed whole, or at two scales, since then it can't keep in step with
// its readers.
pub fn Pipeline.of(steps: [Step]) -> Pipeline? {
  var stations = List<Station>(), writers = List<Size>(), fetches = Map<(Place, Side), Size>()
  last_reader = pass.last_readers(steps)
  for at, step in steps {
    needed = step.source_reach()
    if max(needed.scale, needed.halo) == geometry.max_side { return none }
    sources = step.sources.map(source => {
      if source.place is :step(writer) { return writers[writer] }
      index = fetches.get_or_insert((source.place, needed.scale), stations.size)
      if index == stations.size {
        stations.push(Station { work: :fetch(source.place), shape: source.shape, reach: needed })
      }

      stations[index].reach = stations[index].reach.merged(needed)
      index
    })

    is_absorbed = step.filter is :blend(percent)
      and at > 0
      and last_reader[at - 1] == at
      and absorb_blend(percent, sources, edit stations)
    if not is_absorbed { stations.push(station_for(step, sources)) }
    writers.push(stations.size - 1)
  }

  for index in 0..stations.size { keep_rows_for(index, edit stations) }

  // The blurs and box blurs that run as often as the first fetch does share the job of prefetching
  // for it.
  scale = stations.first()?.reach.scale
  var shares: Size = 0
  for edit station in stations {
    if station.has_fast_loops() and station.reach.scale == scale {
      station.share = shares
      shares += 1
    }
  }

  Pipeline { stations, shares }
}

fn station_for(step: Step, sources: [Size]) -> Station {
  footprint = step.filter.footprint()
  (work, mix) = match step.filter {
    :blur(kernel) => (Work.blur(Taps.of(kernel)), mix_rows.no_mix)
    :sharpen(kernel, strength) => (Work.blur(Taps.of(kernel)), Mix.sharpen(strength))
    :box_blur(0) | :shrink(1) => (Work.unchanged, mix_rows.no_mix)
    :box_blur(radius) => (Work.box_blur(radius), mix_rows.no_mix)
    :shrink(factor) => (Work.shrink(factor), mix_rows.no_mix)
    :blend(percent) => (Work.unchanged, Mix.blend(100 - percent))
  }

  // A wide blur reads only the newest rows, and a box blur also one that has just left its square.
  oldest = match work {
    :blur(taps) if taps.is_wide() => footprint.halo
    :box_blur(_) => -footprint.halo - 1
    else => -footprint.halo
  }

  var links: List<Link> = [Link { index: sources[0], footprint, oldest }]
  if mix.is_needed() { links.push(Link { index: sources[sources.size - 1] }) }
  Station { work, mix, shape: step.shape, reach: step.reach, links }
}

// Has the latest station do a blend of its own result, if it can. Returns whether it does.
fn absorb_blend(percent: Percent, sources: [Size], edit stations: [Station]) -> Bool {
  latest = stations.size - 1
  edit station = stations[latest]
  if not station.has_fast_loops()
      or station.mix.is_needed()
      or sources.count(index => index == latest) != 1 {
    return false
  }

  is_second = sources[1] == latest
  station.mix = Mix.blend(if is_second { percent } else { 100 - percent })
  station.links.push(Link { index: sources[if is_second { 0 } else { 1 }] })
  true
}

// Each station runs ahead of the pass's picture by its halo. So a source has to keep the rows from
// the first that a reader's batch needs up to its own newest.
fn keep_rows_for(index: Size, edit stations: [Station]) {
  batch_start = stations[index].reach.halo - batch_rows
  for link in copy stations[index].links {
    edit source = stations[link.index]
    oldest = batch_start * link.footprint.scale + link.oldest
    source.kept_rows = max(source.kept_rows, source.reach.halo - oldest)
    source.margin = max(source.margin, link.footprint.halo)
  }
}

// The largest tile that a thread streams, and how many of its channels go through at once. That's
// either all of them or one.
pub data Capacity { width: Side, height: Side, planes: Channels }

// Where a station's ring is among a thread's samples. It has a plane for each channel that goes
// through, which has `slots` rows that are `pitch` apart. `first` is the first column of the first
// of those. Before the rows, some filters have a state for each plane.
pub data Ring { start: Size, state_size: Size, first: Size, end: Size, pitch: Size, slots: Size }

pub fn Ring.plane_size(self) -> Size { @slots * @pitch }

fn Station.ring_at(self, start: Size, capacity: Capacity) -> Ring {
  width = @reach.extent(capacity.width, @shape.width)
  height = @reach.extent(capacity.height, @shape.height)
  slots = min(@kept_rows, height + batch_rows).round_up(batch_rows)

  // A row's left margin is at the end of the row before it. An odd number of blocks keeps a column
  // from crowding into a few of the cache's sets.
  used = max(width.round_up(block_size), width + @margin) + @margin
  pitch = (used.ceil_div(block_size) | 1) * block_size
  state_size = match @work {
    :blur(taps) => taps.state_size(width)
    :box_blur(radius) => box_rows.state_size(radius, width)
    :fetch(_) | :shrink(_) | :unchanged => 0
  }

  first = start + capacity.planes * state_size + @margin.round_up(block_size)
  Ring {
    start,
    state_size,
    first,
    end: first + capacity.planes * slots * pitch + overread,
    pitch,
    slots,
  }
}

// Calls `visit` with each station and its ring.
pub fn Pipeline.each_ring(self, capacity: Capacity, visit: fn(Station, Ring)) {
  var start: Size = 0
  for station in @stations {
    ring = station.ring_at(start, capacity)
    visit(station, ring)
    start = ring.end
  }
}

// The working space that the stations share, for a batch that's half made.
pub data LineSizes { bytes: Size = 0, sums: Size = 0 }

pub fn Pipeline.line_sizes(self, tile_width: Side) -> LineSizes {
  var sizes = LineSizes {}
  for station in @stations {
    width = station.reach.extent(tile_width, station.shape.width)
    match station.work {
      :blur(taps) => sizes.bytes = max(sizes.bytes, taps.line_size(width))
      :box_blur(radius) => {
        sizes.bytes = max(sizes.bytes, box_rows.line_size(radius, width))
        sizes.sums = max(sizes.sums, box_rows.sums_size(radius, width))
      }
      :shrink(factor) => {
        source_width = @stations[station.links[0].index].shape.width
        sizes.sums = max(sizes.sums, shrink_rows.line_size(factor, width, source_width))
      }
      :fetch(_) | :unchanged => {}
    }
  }

  sizes
}
