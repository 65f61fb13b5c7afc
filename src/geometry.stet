// Sizes and parts of pictures, and the arithmetic of halos.

// This keeps the largest picture, at 2^46 bytes, within what a list can hold.
pub const max_side = 1 << 22
pub const max_channels = 4

pub type Side = Int where 1 <= it <= max_side
pub type Channels = Int where 1 <= it <= max_channels
pub type Position = Int where 0 <= it <= max_side

// A picture's samples go row by row from the top, with each pixel's channels side by side.
pub data Shape { width: Side, height: Side, channels: Channels }

pub fn Shape.row_size(self) -> Size { @width * @channels }

pub fn Shape.sample_count(self) -> Size { @row_size() * @height }

Shape is Shown {
  fn text(self) -> Text { "{@width}x{@height}x{@channels}" }
}

// The columns or rows from start up to end, which is left out.
pub data Span { start: Position, end: Position } where start <= end

pub fn Span.size(self) -> Position { @end - @start }

pub fn Span.covers(self, other: Span) -> Bool { @start <= other.start and other.end <= @end }

pub fn Span.moved(self, distance: Position) -> Span {
  Span { start: @start + distance, end: @end + distance }
}

pub fn Span.joined(self, other: Span) -> Span {
  Span { start: min(@start, other.start), end: max(@end, other.end) }
}

pub fn Span.cut_to(self, bounds: Span) -> Span {
  Span { start: @start.clamp(bounds.start, bounds.end), end: @end.clamp(bounds.start, bounds.end) }
}

pub data Region { columns: Span, rows: Span }

pub fn Region.covers(self, other: Region) -> Bool {
  @columns.covers(other.columns) and @rows.covers(other.rows)
}

pub fn Region.cut_to(self, bounds: Region) -> Region {
  Region { columns: @columns.cut_to(bounds.columns), rows: @rows.cut_to(bounds.rows) }
}

// How far it is from the region's first sample to just past its last, in a picture of this shape.
pub spec fn Region.stretch(self, shape: Shape) -> Int {
  (@rows.size() - 1) * shape.row_size() + @columns.size() * shape.channels
}

// It has at least one pixel, and none outside the picture.
pub spec fn Region.is_part_of(self, shape: Shape) -> Bool {
  @columns.start < @columns.end <= shape.width and @rows.start < @rows.end <= shape.height
}

pub spec fn Region.fits_in(self, shape: Shape) -> Bool {
  @columns.size() <= shape.width and @rows.size() <= shape.height
}

pub fn Region.whole(shape: Shape) -> Region {
  Region {
    columns: Span { start: 0, end: shape.width },
    rows: Span { start: 0, end: shape.height },
  }
}

// Returns the shape of a picture that holds just this region.
internal fn Shape.cropped(self, region: Region) -> Shape {
  require region.columns.size() > 0, region.rows.size() > 0

  Shape { width: region.columns.size(), height: region.rows.size(), channels: @channels }
}

// Says which part of an earlier picture is needed to make a part of a later one. It's the same
// along both axes: positions are multiplied by scale, and then halo more are added at each end.
pub data Reach { scale: Side, halo: Position }

pub const same_pixels = Reach { scale: 1, halo: 0 }
const whole_picture = Reach { scale: 1, halo: max_side }

pub fn Reach.is_whole(self) -> Bool { @halo == max_side }

// Returns what a tile needs of an earlier picture that's `side` pixels long on this axis.
pub fn Reach.span(self, tile: Span, side: Side) -> Span {
  claim result.end <= side
  claim result.size() <= @extent(tile.size(), side)

  if @halo >= side { return Span { start: 0, end: side } }
  Span {
    start: (tile.start * @scale - @halo).clamp(0, side),
    end: min(tile.end * @scale + @halo, side),
  }
}

pub fn Reach.region(self, tile: Region, shape: Shape) -> Region {
  Region { columns: @span(tile.columns, shape.width), rows: @span(tile.rows, shape.height) }
}

// Returns the longest span that a tile of this length can need, wherever it is.
pub fn Reach.extent(self, tile_size: Position, side: Side) -> Position {
  min(tile_size * @scale + 2 * @halo, side)
}

// Takes one step backward: if a tile needs `self` of a filter's result, and the filter has this
// footprint, returns what the tile needs of the filter's source. Nothing is lost by stopping at
// max_side, since a reach that long takes in the rest of any picture.
pub fn Reach.through(self, footprint: Reach) -> Reach {
  Reach {
    scale: min(@scale * footprint.scale, max_side),
    halo: min(@halo * footprint.scale + footprint.halo, max_side),
  }
}

// Returns a reach that serves two readers of one picture. Their scales can differ only where
// shrinks by different factors happened to round to one size, as 100 and 101 do for 10,000 pixels.
pub fn Reach.merged(self, other: Reach) -> Reach {
  claim result.includes(self) and result.includes(other)

  if @scale != other.scale { return whole_picture }
  Reach { scale: @scale, halo: max(@halo, other.halo) }
}

pub spec fn Reach.includes(self, other: Reach) -> Bool {
  @is_whole() or (@scale == other.scale and @halo >= other.halo)
}

// Every tile of the later picture starts inside the earlier one, and so needs some of it.
pub spec fn Reach.connects(self, later: Shape, earlier: Shape) -> Bool {
  (later.width - 1) * @scale < earlier.width
    and (later.height - 1) * @scale < earlier.height
    and later.channels == earlier.channels
}

// All that a filter reads for its part of a tile is inside the part of its source that's made.
pub proof fn halo_covers_the_footprint(
  reach: Reach,
  footprint: Reach,
  tile: Span,
  side: Side,
  source_side: Side,
) {
  require tile.size() > 0, source_side <= side * footprint.scale
  require reach.span(tile, side).size() > 0

  spec made = reach.through(footprint).span(tile, source_side)
  claim made.covers(footprint.span(reach.span(tile, side), source_side))
}

// A picture with two readers is made large enough for both.
pub proof fn merged_halo_covers_both(first: Reach, second: Reach, tile: Span, side: Side) {
  claim first.merged(second).span(tile, side).covers(first.span(tile, side))
  claim first.merged(second).span(tile, side).covers(second.span(tile, side))
}

pub proof fn included_reach_is_covered(wider: Reach, reach: Reach, tile: Span, side: Side) {
  require wider.includes(reach)
  claim wider.span(tile, side).covers(reach.span(tile, side))
}

pub proof fn tile_needs_a_part(reach: Reach, tile: Region, later: Shape, earlier: Shape) {
  require tile.is_part_of(later), reach.connects(later, earlier)
  claim reach.region(tile, earlier).is_part_of(earlier)
}

pub proof fn connections_chain(
  reach: Reach,
  footprint: Reach,
  last: Shape,
  middle: Shape,
  first: Shape,
) {
  require reach.connects(last, middle), footprint.connects(middle, first)
  claim reach.through(footprint).connects(last, first)
}

// The same for a tile of the `last` picture, with a filter that makes `middle` from `first`.
pub proof fn halo_covers_the_region(
  reach: Reach,
  footprint: Reach,
  made: Reach,
  tile: Region,
  last: Shape,
  middle: Shape,
  first: Shape,
) {
  require tile.is_part_of(last),
    reach.connects(last, middle),
    made.includes(reach.through(footprint))
  require first.width <= middle.width * footprint.scale,
    first.height <= middle.height * footprint.scale
  claim made.region(tile, first).covers(footprint.region(reach.region(tile, middle), first))

  // The two axes are alike.
  halo_covers_the_footprint(reach, footprint, tile.columns, middle.width, first.width)
  halo_covers_the_footprint(reach, footprint, tile.rows, middle.height, first.height)
  included_reach_is_covered(made, reach.through(footprint), tile.columns, first.width)
  included_reach_is_covered(made, reach.through(footprint), tile.rows, first.height)
}

// The other way around: a halo has nothing that the filter doesn't read for what's needed of it.
pub proof fn halo_stays_in_the_need(
  reach: Reach,
  footprint: Reach,
  tile: Region,
  need: Region,
  last: Shape,
  middle: Shape,
  first: Shape,
) {
  require tile.is_part_of(last), reach.connects(last, middle), footprint.connects(middle, first)
  require first.width <= middle.width * footprint.scale,
    first.height <= middle.height * footprint.scale
  require need.covers(reach.region(tile, middle))
  claim footprint.region(need, first).covers(reach.through(footprint).region(tile, first))

  halo_is_all_read(reach, footprint, tile.columns, middle.width, first.width)
  halo_is_all_read(reach, footprint, tile.rows, middle.height, first.height)
  more_needs_more(footprint, need, reach.region(tile, middle), first)
}

proof fn halo_is_all_read(
  reach: Reach,
  footprint: Reach,
  tile: Span,
  side: Side,
  source_side: Side,
) {
  require tile.size() > 0, tile.start * reach.scale < side
  require (side - 1) * footprint.scale < source_side <= side * footprint.scale

  spec made = reach.through(footprint).span(tile, source_side)
  claim footprint.span(reach.span(tile, side), source_side).covers(made)

  prove tile.start * (reach.scale * footprint.scale) < source_side
}

pub proof fn more_needs_more(reach: Reach, larger: Region, smaller: Region, shape: Shape) {
  require larger.covers(smaller)
  claim reach.region(larger, shape).covers(reach.region(smaller, shape))
}
