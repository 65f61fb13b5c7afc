// Lays a pass out for streaming. All of its steps go down a tile together, a batch of rows at a
// time, so a tile can be as high as a thread's whole band and still stay in the cache.
import ../box { Radius }
import ../geometry { Channels, Position, Reach, Region, Shape, Side }
import ../mixing { Percent }
import ../pass { Place, Source, Step, can_make }
import ../shrink { Factor }
import ./blocks { block_size }
import ./blur_rows { Taps }
import ./box_rows
import ./mix_rows { Mix }
import ./ring { batch_rows, overread }
import ./shrink_rows

pub type Work = fetch(Place) | blur(Taps) | box_blur(Radius) | shrink(Factor) | unchanged

// Returns about how many nanoseconds each sample of the result takes, with 64-byte vectors.
pub fn Station.sample_time(self) -> F64 {
  work_time = match @work {
    :fetch(_) => 0.035
    :blur(taps) => 0.035 + 0.01 * F64(taps.radius)
    :box_blur(radius) if radius <= box_rows.max_small_radius => 0.05
    :box_blur(radius) => if radius <= box_rows.max_narrow_radius { 0.08 } else { 0.3 }
    :shrink(factor) if factor <= 4 => 0.01 * F64(factor * factor)
    :shrink(factor) => 0.3 + 0.3 * F64(factor) + 0.05 * F64(factor * factor)
    :unchanged => 0.01
  }

  if @mix.is_needed() { work_time + 0.015 } else { work_time }
}

// How a station reads an earlier one. A batch from row y needs the rows from `y * scale + oldest`.
pub data Link { index: Size, footprint: Reach = geometry.same_pixels, oldest: Int = 0 }

pub type RowCount = Size where it >= batch_rows

// One or two steps of the pass, or the copying in of a whole picture that it reads.
pub data Station {
  work: Work,
  mix: Mix = mix_rows.no_mix,
  shape: Shape,
  reach: Reach,
  // The work's source, and then the picture that its result is mixed with.
  links: List<Link> = [],
  // How many rows its readers need at once, and how far beyond the picture's sides they read.
  kept_rows: RowCount = batch_rows,
  margin: Position = 0,
  // Which share of the first station's next rows it prefetches, if any.
  share: Size? = none,
}

// The last station makes the pass's picture.
pub type Pipeline { pub readonly stations: List<Station>, pub readonly shares: Size }
  claim @stations.size > 0 and are_linked(@stations, @stations[@stations.size - 1].shape)
  claim @stations[@stations.size - 1].reach == geometry.same_pixels
  claim keep_enough(@stations, @stations.size)
  claim every station in @stations {
    if station.share is some(share) { share < @shares }
  }

pub spec fn Pipeline.shape(self) -> Shape { @stations[@stations.size - 1].shape }

pub spec fn Pipeline.fetches_for(self, steps: [Step]) -> Bool { fetch_for(@stations, steps) }

// The stations fetch only whole pictures that the steps read.
pub spec fn fetch_for(stations: [Station], steps: [Step]) -> Bool {
  every station in stations {
    if station.work is :fetch(place) {
      not place is :step(_)
        and any step in steps { step.sources.has(Source { shape: station.shape, place }) }
    }
  }
}

// The stations can make any tile of a picture that has this shape.
pub spec fn are_linked(stations: [Station], shape: Shape) -> Bool {
  every index, station in stations {
    station.has_its_links()
      and station.reach.connects(shape, station.shape)
      and every link in station.links {
        link.index < index
          and stations[link.index].serves(station.reach, station.shape, link.footprint)
      }
  }
}

pub spec fn Station.has_its_links(self) -> Bool {
  if @work is :fetch(_) { return @links.size == 0 }
  @links.size == (if @mix.is_needed() { 2 } else { 1 })
    and @links[0].footprint == @work.footprint()
    and @links[0].oldest == @work.oldest_row()
    and (@links.size == 1
      or (@links[1].footprint == geometry.same_pixels and @links[1].oldest == 0))
    and not @work is :box_blur(0)
}

// The station keeps in step with a reader of this reach and shape, and has enough of a halo.
pub spec fn Station.serves(self, reach: Reach, shape: Shape, footprint: Reach) -> Bool {
  @reach.scale == reach.scale * footprint.scale
    and @reach.halo >= reach.halo * footprint.scale + footprint.halo
    and footprint.connects(shape, @shape)
    and @shape.width <= shape.width * footprint.scale
    and @shape.height <= shape.height * footprint.scale
}

// The stations keep all the rows and the margins that the first `count` of them read.
pub spec fn keep_enough(stations: [Station], count: Int) -> Bool {
  every index, station in stations {
    index >= count or every link in station.links {
      link.index < stations.size and stations[link.index].keeps_for(station.reach, link)
    }
  }
}

pub spec fn Station.keeps_for(self, reach: Reach, link: Link) -> Bool {
  @kept_rows >= @reach.halo - (reach.halo - batch_rows) * link.footprint.scale - link.oldest
    and @margin >= link.footprint.halo
}

// No seams: all that a station reads for a tile is inside the part that its source makes.
pub proof fn halos_cover_every_link(pipeline: Pipeline, tile: Region, index: Size, link: Link) {
  require index < pipeline.stations.size, pipeline.stations[index].links.has(link)
  require tile.is_part_of(pipeline.shape())

  spec (reader, maker) = (pipeline.stations[index], pipeline.stations[link.index])
  spec (region, made) =
    (reader.reach.region(tile, reader.shape), maker.reach.region(tile, maker.shape))
  claim made.covers(link.footprint.region(region, maker.shape))
  claim region.is_part_of(reader.shape) and made.is_part_of(maker.shape)

  geometry.tile_needs_a_part(reader.reach, tile, pipeline.shape(), reader.shape)
  geometry.halo_covers_the_region(
    reader.reach,
    link.footprint,
    maker.reach,
    tile,
    pipeline.shape(),
    reader.shape,
    maker.shape,
  )
}

pub fn Work.footprint(self) -> Reach {
  match self {
    :blur(taps) => Reach { scale: 1, halo: taps.radius }
    :box_blur(radius) => box.footprint(radius)
    :shrink(factor) => shrink.footprint(factor)
    :fetch(_) | :unchanged => geometry.same_pixels
  }
}

// A wide blur reads only the newest rows, and a box blur also one that has just left its square.
pub fn Work.oldest_row(self) -> Int {
  halo = @footprint().halo
  match self {
    :blur(taps) if taps.is_wide() => halo
    :box_blur(_) => -halo - 1
    else => -halo
  }
}

// Says whether the work is done in loops over blocks that can also mix and prefetch.
fn Station.has_fast_loops(self) -> Bool {
  match @work {
    :blur(_) => true
    :box_blur(radius) => radius <= box_rows.max_narrow_radius
    :fetch(_) | :shrink(_) | :unchanged => false
  }
}

// Returns the row to start from, for a tile that needs this station's rows from `top`.
pub fn Station.first_row(self, top: Position) -> Int {
  if @work is :blur(taps) and taps.is_wide() {
    max(top - taps.radius, 0) - taps.radius
  } else {
    top
  }
}

// Returns none if a stage is needed whole, or at two scales, since then it can't keep in step with
// its readers.
pub fn Pipeline.of(steps: [Step]) -> Pipeline? {
  proved require steps.size > 0 and can_make(steps, steps[steps.size - 1].shape)
  claim (result is not none) == steps.all(can_stream)
  claim if result is some(pipeline) {
    pipeline.shape() == steps[steps.size - 1].shape and pipeline.fetches_for(steps)
  }

  if not steps.all(can_stream) { return none }
  var stations = stations_for(steps)
  spec linked = stations
  keep_rows(edit stations)
  shares = share_prefetching(edit stations)
  prove have_same_links(stations, linked)
  Pipeline { stations, shares }
}

fn can_stream(step: Step) -> Bool {
  max(step.source_reach().scale, step.source_reach().halo) < geometry.max_side
}

fn stations_for(steps: [Step]) -> List<Station> {
  spec shape = steps[steps.size - 1].shape
  proved require steps.size > 0
    and can_make(steps, steps[steps.size - 1].shape)
    and steps.all(can_stream)
  claim result.size > 0
    and are_linked(result, shape)
    and result[result.size - 1].makes(steps[steps.size - 1])
  claim fetch_for(result, steps)

  last_reader = pass.last_readers(steps)
  var stations = List<Station>(), writers = List<Size>()
  for at, step in steps {
    invariant are_linked(stations, shape) and writers.size == at and fetch_for(stations, steps)
    invariant every made, index in writers {
      index < stations.size and stations[index].makes(steps[made])
    }

    invariant if at > 0 { writers[at - 1] == stations.size - 1 }

    proof sources_fit(steps, at, step.sources[0])
    proof sources_fit(steps, at, step.sources[step.sources.size - 1])

    // For a filter with one source, these are the same.
    first = source_for(step, step.sources[0], writers, proof_only(shape), edit stations)
    last = source_for(
      step,
      step.sources[step.sources.size - 1],
      writers,
      proof_only(shape),
      edit stations,
    )
    is_absorbed = step.filter is :blend(percent)
      and at > 0
      and last_reader[at - 1] == at
      and absorb_blend(step, percent, first, last, proof_only(shape), edit stations)
    if not is_absorbed { stations.push(station_for(step, first, last)) }
    writers.push(stations.size - 1)
  }

  stations
}

spec fn Station.makes(self, step: Step) -> Bool {
  @reach == step.reach and @shape == step.shape and not @work is :fetch(_)
}

spec fn Station.feeds(self, step: Step) -> Bool {
  @serves(step.reach, step.shape, step.filter.footprint())
}

// A station that makes a source, or fetches all that's needed of it, can feed the step.
proof fn sources_fit(steps: [Step], at: Size, source: Source) {
  require at < steps.size, can_make(steps, steps[steps.size - 1].shape), steps.all(can_stream)
  require steps[at].sources.has(source)

  spec step = steps[at]
  claim step.source_reach().connects(steps[steps.size - 1].shape, source.shape)
  claim if source.place is :step(writer) {
    every station: Station {
      if station.makes(steps[writer]) { station.feeds(step) }
    }
  }

  geometry.connections_chain(
    step.reach,
    step.filter.footprint(),
    steps[steps.size - 1].shape,
    step.shape,
    source.shape,
  )
}

// Returns the station that a step gets this source from. A whole picture is fetched once for all of
// the steps that need it at one scale.
fn source_for(
  step: Step,
  source: Source,
  writers: [Size],
  shape: ProofOnly<Shape>,
  edit stations: List<Station>,
) -> Size {
  proved require are_linked(stations, shape) and can_stream(step)
  proved require step.filter.result_shape(source.shape) == step.shape
    and step.source_reach().connects(shape, source.shape)
  proved require if source.place is :step(at) {
    at < writers.size and writers[at] < stations.size and stations[writers[at]].feeds(step)
  }

  claim are_linked(stations, shape) and result < stations.size and stations[result].feeds(step)
  claim only_fetches_grow(old stations, stations)
  claim every added in (old stations).size..stations.size {
    stations[added].work == :fetch(source.place)
      and stations[added].shape == source.shape
      and not source.place is :step(_)
  }

  if source.place is :step(at) { return writers[at] }
  needed = step.source_reach()
  found = stations.find_where(station => {
    station.work is :fetch(place)
      and Source { shape: station.shape, place } == source
      and station.reach.scale == needed.scale
  })

  if found is some(index) {
    stations[index].reach.halo = max(stations[index].reach.halo, needed.halo)
    return index
  }

  stations.push(Station { work: :fetch(source.place), shape: source.shape, reach: needed })
  stations.size - 1
}

spec fn only_fetches_grow(before: [Station], after: [Station]) -> Bool {
  before.size <= after.size and every index, station in before {
    grown = after[index]
    grown.work == station.work
      and grown.shape == station.shape
      and grown.reach.scale == station.reach.scale
      and grown.reach.halo >= station.reach.halo
      and (station.work is :fetch(_) or grown.reach == station.reach)
  }
}

fn station_for(step: Step, first: Size, last: Size) -> Station {
  claim result.makes(step) and result.has_its_links()
  claim result.links[0].index == first and result.links[0].footprint == step.filter.footprint()
  claim if result.links.size > 1 {
    result.links[1].index == last and step.filter.footprint().scale == 1
  }

  (work, mix) = match step.filter {
    :blur(kernel) => (Work.blur(Taps.of(kernel)), mix_rows.no_mix)
    :sharpen(kernel, strength) => (Work.blur(Taps.of(kernel)), Mix.sharpen(strength))
    :box_blur(0) | :shrink(1) => (Work.unchanged, mix_rows.no_mix)
    :box_blur(radius) => (Work.box_blur(radius), mix_rows.no_mix)
    :shrink(factor) => (Work.shrink(factor), mix_rows.no_mix)
    :blend(percent) => (Work.unchanged, Mix.blend(100 - percent))
  }

  var links: List<Link> = [
    Link { index: first, footprint: work.footprint(), oldest: work.oldest_row() },
  ]
  if mix.is_needed() { links.push(Link { index: last }) }
  Station { work, mix, shape: step.shape, reach: step.reach, links }
}

// Has the latest station do a blend of its own result, if it can. Returns whether it does.
fn absorb_blend(
  step: Step,
  percent: Percent,
  first: Size,
  second: Size,
  shape: ProofOnly<Shape>,
  edit stations: [Station],
) -> Bool {
  proved require step.filter is :blend(_) and are_linked(stations, shape)
  proved require first < stations.size and stations[first].feeds(step)
  proved require second < stations.size and stations[second].feeds(step)
  claim are_linked(stations, shape) and only_fetches_grow(old stations, stations)
  claim if result { stations[stations.size - 1].makes(step) }

  latest = stations.size - 1
  edit station = stations[latest]
  is_second = second == latest
  if not station.has_fast_loops()
      or station.mix.is_needed()
      or station.reach != step.reach
      or (first == latest) == is_second {
    return false
  }

  station.mix = Mix.blend(if is_second { percent } else { 100 - percent })
  station.links.push(Link { index: if is_second { first } else { second } })
  true
}

spec fn have_same_links(after: [Station], before: [Station]) -> Bool {
  after.size == before.size and every index, station in after {
    other = before[index]
    station.work == other.work
      and station.mix == other.mix
      and station.shape == other.shape
      and station.reach == other.reach
      and station.links == other.links
  }
}

// Each station runs ahead of the pass's picture by its halo. So a source has to keep the rows from
// the first that a reader's batch needs up to its own newest.
fn keep_rows(edit stations: [Station]) {
  claim have_same_links(stations, old stations) and keep_enough(stations, stations.size)

  for index in 0..stations.size {
    batch_start = stations[index].reach.halo - batch_rows
    for done, link in copy stations[index].links {
      invariant have_same_links(stations, old stations) and keep_enough(stations, index)
      invariant every other in stations[index].links[..done] {
        other.index < stations.size
          and stations[other.index].keeps_for(stations[index].reach, other)
      }

      edit source = stations[link.index]
      oldest = batch_start * link.footprint.scale + link.oldest
      source.kept_rows = max(source.kept_rows, source.reach.halo - oldest)
      source.margin = max(source.margin, link.footprint.halo)
    }
  }
}

// The blurs and box blurs that run as often as the first fetch does share the job of prefetching
// for it. Returns how many do.
fn share_prefetching(edit stations: [Station]) -> Size {
  claim every index, station in stations {
    station == Station { ..(old stations)[index], share: station.share }
  }

  claim every station in stations {
    if station.share is some(share) { share < result }
  }

  scale = stations.first()?.reach.scale
  var shares: Size = 0
  for edit station in stations {
    station.share = none
    if station.has_fast_loops() and station.reach.scale == scale {
      station.share = shares
      shares += 1
    }
  }

  shares
}

// The largest tile that a thread streams, and how many of its channels go through at once. That's
// either all of them or one.
pub data Capacity { width: Side, height: Side, planes: Channels }

pub spec fn Capacity.takes(self, tile: Region, shape: Shape) -> Bool {
  tile.is_part_of(shape)
    and tile.columns.size() <= @width
    and tile.rows.size() <= @height
    and (@planes == 1 or @planes == shape.channels)
}

// Where a station's ring is among a thread's samples. It has a plane for each channel that goes
// through, which has `slots` rows that are `pitch` apart. `first` is the first column of the first
// of those. Before the rows, some filters have a state for each plane.
pub data Ring { start: Size, state_size: Size, first: Size, end: Size, pitch: Size, slots: Size }

pub fn Ring.plane_size(self) -> Size { @slots * @pitch }

// The ring has room for all that the station makes and keeps for any tile, and its parts are apart.
pub spec fn Ring.suits(self, station: Station, capacity: Capacity) -> Bool {
  (width, margin) = (station.widest(capacity), station.margin)
  height = station.reach.extent(capacity.height, station.shape.height)
  @slots % batch_rows == 0
    and @slots >= min(station.kept_rows, height + batch_rows)
    and @pitch >= width.round_up(block_size) + margin
    and @pitch >= width + 2 * margin
    and @state_size >= station.state_size(width)
    and @first >= @start + capacity.planes * @state_size + margin
    and @end >= @first + capacity.planes * @slots * @pitch + overread
}

pub fn Station.widest(self, capacity: Capacity) -> Position {
  @reach.extent(capacity.width, @shape.width)
}

// The next three are what the work needs for a row of this many samples.
pub fn Station.state_size(self, width: Position) -> Size {
  match @work {
    :blur(taps) => taps.state_size(width)
    :box_blur(radius) => box_rows.state_size(radius, width)
    :fetch(_) | :shrink(_) | :unchanged => 0
  }
}

pub fn Station.line_size(self, width: Position) -> Size {
  match @work {
    :blur(taps) => taps.line_size(width)
    :box_blur(radius) => box_rows.line_size(radius, width)
    :fetch(_) | :shrink(_) | :unchanged => 0
  }
}

pub fn Station.sums_size(self, width: Position, stations: [Station]) -> Size {
  match @work {
    :box_blur(radius) => box_rows.sums_size(radius, width)
    :shrink(factor) => shrink_rows.line_size(factor, width, stations[@links[0].index].shape.width)
    :fetch(_) | :blur(_) | :unchanged => 0
  }
}

// Lays out a ring that starts at 0.
pub fn Station.ring(self, capacity: Capacity) -> Ring {
  claim result.start == 0 and result.first <= result.end and result.suits(self, capacity)
  claim never panics

  width = @widest(capacity)
  height = @reach.extent(capacity.height, @shape.height)
  slots = min(@kept_rows, height + batch_rows).round_up(batch_rows)

  // A row's left margin is at the end of the row before it. An odd number of blocks keeps a column
  // from crowding into a few of the cache's sets.
  used = max(width.round_up(block_size), width + @margin) + @margin
  pitch = (used.ceil_div(block_size) | 1) * block_size
  state_size = @state_size(width)
  first = capacity.planes * state_size + @margin.round_up(block_size)
  Ring {
    start: 0,
    state_size,
    first,
    end: first + capacity.planes * slots * pitch + overread,
    pitch,
    slots,
  }
}

pub fn Ring.moved(self, distance: Size) -> Ring {
  Ring { ..self, start: @start + distance, first: @first + distance, end: @end + distance }
}

// The working space that the stations share, for a batch that's half made.
pub data LineSizes { bytes: Size = 0, sums: Size = 0 }

pub spec fn Pipeline.fits_lines(
  self,
  capacity: Capacity,
  count: Int,
  bytes: Int,
  sums: Int,
) -> Bool {
  every index, station in @stations {
    width = station.widest(capacity)
    index >= count
      or (station.line_size(width) <= bytes and station.sums_size(width, @stations) <= sums)
  }
}

pub fn Pipeline.line_sizes(self, capacity: Capacity) -> LineSizes {
  claim @fits_lines(capacity, @stations.size, result.bytes, result.sums)

  var sizes = LineSizes {}
  for index, station in @stations {
    invariant @fits_lines(capacity, index, sizes.bytes, sizes.sums)

    width = station.widest(capacity)
    sizes.bytes = max(sizes.bytes, station.line_size(width))
    sizes.sums = max(sizes.sums, station.sums_size(width, @stations))
  }

  sizes
}
