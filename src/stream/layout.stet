// How much room a pipeline's rings and lines take.
part of pipeline

// The largest tile that a thread streams, and how many of its channels go through at once. That's
// either all of them or one.
pub data Capacity { width: Side, height: Side, planes: Channels }

pub spec fn Capacity.takes(self, tile: Patch, shape: Shape) -> Bool {
  tile.is_part_of(shape)
    and tile.columns.size() <= @width
    and tile.rows.size() <= @height
    and (@planes == 1 or @planes == shape.channels)
}

pub spec fn Capacity.includes(self, other: Capacity) -> Bool {
  @width >= other.width and @height >= other.height and @planes >= other.planes
}

// Where a station's ring is among a thread's samples. It has a plane for each channel that goes
// through, which has `slots` rows that are `pitch` apart. `first` is the first column of the first
// of those. Before the rows, some filters have a state for each plane.
pub data Ring { start: Size, state_size: Size, first: Size, end: Size, pitch: Size, slots: Size }

pub fn Ring.plane_size(self) -> Size { @slots * @pitch }

// The ring has room for all that the station makes and keeps for any tile, and its parts are apart.
pub spec fn Ring.suits(self, station: Station, capacity: Capacity) -> Bool {
  (width, margin) = (station.widest(capacity), station.margin)
  height = station.reach.extent(:down, capacity.height, station.shape.height)
  @slots % batch_rows == 0
    and @slots >= min(station.kept_rows, height + batch_rows)
    and @pitch >= width.round_up(block_size) + margin
    and @pitch >= width + 2 * margin
    and @state_size >= station.state_size(width)
    and @first >= @start + capacity.planes * @state_size + margin
    and @end >= @first + capacity.planes * @slots * @pitch + overread
}

pub fn Station.widest(self, capacity: Capacity) -> Position {
  @reach.extent(:across, capacity.width, @shape.width)
}

// The next three are what the work needs for a row of this many samples.
pub fn Station.state_size(self, width: Position) -> Size {
  match @work {
    :blur(taps) => taps.state_size(width)
    :box_blur(radius) => box_rows.state_size(radius, width)
    :fetch(_) | :shrink(_) | :crop(_) | :unchanged => 0
  }
}

pub fn Station.line_size(self, width: Position) -> Size {
  match @work {
    :blur(taps) => taps.line_size(width)
    :box_blur(radius) => box_rows.line_size(radius, width)
    :fetch(_) | :shrink(_) | :crop(_) | :unchanged => 0
  }
}

pub fn Station.sums_size(self, width: Position, stations: [Station]) -> Size {
  match @work {
    :box_blur(radius) => box_rows.sums_size(radius, width)
    :shrink(factor) => shrink_rows.line_size(factor, width, stations[@links[0].index].shape.width)
    :fetch(_) | :blur(_) | :crop(_) | :unchanged => 0
  }
}

// Lays out a ring that starts at 0.
pub fn Station.ring(self, capacity: Capacity) -> Ring {
  claim result.start == 0 and result.first <= result.end and result.suits(self, capacity)
  claim never panics

  width = @widest(capacity)
  height = @reach.extent(:down, capacity.height, @shape.height)
  slots = min(@kept_rows, height + batch_rows).round_up(batch_rows)

  // A row's left margin is at the end of the row before it. An odd number of blocks keeps a column
  // from crowding into a few of the cache's sets.
  used = max(width.round_up(block_size), width + @margin) + @margin
  pitch = (used.ceil_div(block_size) | 1) * block_size
  state_size = @state_size(width)
  first = capacity.planes * state_size + @margin.round_up(block_size)
  Ring {
    start: 0,
    state_size,
    first,
    end: first + capacity.planes * slots * pitch + overread,
    pitch,
    slots,
  }
}

// A thread's rings are in one list. This is a quarter of the longest, to leave room for the lines.
pub const max_ring_bytes = 1 << 54

const largest_capacity = Capacity {
  width: geometry.max_side,
  height: geometry.max_side,
  planes: geometry.max_channels,
}

// The most that the rings can take, whatever the tile.
pub fn most_ring_bytes(stations: [Station]) -> i128 {
  stations.sum(station => i128(station.ring(largest_capacity).end))
}

pub fn Ring.moved(self, distance: Size) -> Ring {
  Ring { ..self, start: @start + distance, first: @first + distance, end: @end + distance }
}

// The working space that the stations share, for a batch that's half made.
pub data BatchLineSizes { bytes: Size = 0, sums: Size = 0 }

pub spec fn Pipeline.fits_lines(
  self,
  capacity: Capacity,
  count: Int,
  bytes: Int,
  sums: Int,
) -> Bool {
  every index, station in @stations {
    width = station.widest(capacity)
    index >= count
      or (station.line_size(width) <= bytes and station.sums_size(width, @stations) <= sums)
  }
}

pub fn Pipeline.line_sizes(self, capacity: Capacity) -> BatchLineSizes {
  claim @fits_lines(capacity, @stations.size, result.bytes, result.sums)
  claim max(result.bytes, result.sums) <= 1 << 32
  claim @uses_all_of(capacity, result)

  var sizes = BatchLineSizes {}
  for station in @stations {
    width = station.widest(capacity)
    sizes.bytes = max(sizes.bytes, station.line_size(width))
    sizes.sums = max(sizes.sums, station.sums_size(width, @stations))
  }

  sizes
}

pub spec fn Pipeline.uses_all_of(self, capacity: Capacity, sizes: BatchLineSizes) -> Bool {
  (sizes.bytes == 0
      or any station in @stations { station.line_size(station.widest(capacity)) == sizes.bytes })
    and (sizes.sums == 0 or any station in @stations {
      station.sums_size(station.widest(capacity), @stations) == sizes.sums
    })
}
