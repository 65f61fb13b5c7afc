// Sizes and parts of pictures, and the arithmetic of halos.
part proofs/geometry

// This keeps the largest picture, at 2^46 bytes, within what a list can hold.
pub const max_side = 1 << 22
pub const max_channels = 4

pub type Side = Int where 1 <= it <= max_side
pub type Channels = Int where 1 <= it <= max_channels
pub type Position = Int where 0 <= it <= max_side

// A picture's samples go row by row from the top, with each pixel's channels side by side.
pub data Shape { width: Side, height: Side, channels: Channels }

pub fn Shape.row_size(self) -> Size { @width * @channels }

pub fn Shape.sample_count(self) -> Size { @row_size() * @height }

Shape is Shown {
  fn text(self) -> Text { "{@width}x{@height}x{@channels}" }
}

// The columns or rows from start up to end, which is left out.
pub data Span { start: Position, end: Position } where start <= end

pub fn Span.size(self) -> Position { @end - @start }

pub fn Span.covers(self, other: Span) -> Bool { @start <= other.start and other.end <= @end }

pub fn Span.moved(self, distance: Position) -> Span {
  Span { start: @start + distance, end: @end + distance }
}

pub fn Span.joined(self, other: Span) -> Span {
  Span { start: min(@start, other.start), end: max(@end, other.end) }
}

pub fn Span.cut_to(self, bounds: Span) -> Span {
  Span { start: @start.clamp(bounds.start, bounds.end), end: @end.clamp(bounds.start, bounds.end) }
}

// A rectangle of any picture. As in README.md, only one of the output is called a region.
pub data Patch { columns: Span, rows: Span }

pub type Axis = across | down

pub fn Patch.along(self, axis: Axis) -> Span {
  if axis is :across { @columns } else { @rows }
}

pub fn Patch.covers(self, other: Patch) -> Bool {
  @columns.covers(other.columns) and @rows.covers(other.rows)
}

// Returns the smallest patch that holds both.
pub fn Patch.joined(self, other: Patch) -> Patch {
  Patch { columns: @columns.joined(other.columns), rows: @rows.joined(other.rows) }
}

pub fn Patch.cut_to(self, bounds: Patch) -> Patch {
  Patch { columns: @columns.cut_to(bounds.columns), rows: @rows.cut_to(bounds.rows) }
}

// How far it is from the patch's first sample to just past its last, in a picture of this shape.
pub spec fn Patch.stretch(self, shape: Shape) -> Int {
  (@rows.size() - 1) * shape.row_size() + @columns.size() * shape.channels
}

// It has at least one pixel, and none outside the picture.
pub spec fn Patch.is_part_of(self, shape: Shape) -> Bool {
  @columns.start < @columns.end <= shape.width and @rows.start < @rows.end <= shape.height
}

pub spec fn Patch.fits_in(self, shape: Shape) -> Bool {
  @columns.size() <= shape.width and @rows.size() <= shape.height
}

pub fn Patch.whole(shape: Shape) -> Patch {
  Patch { columns: Span { start: 0, end: shape.width }, rows: Span { start: 0, end: shape.height } }
}

// Returns the shape of a picture that holds just this patch.
internal fn Shape.cropped(self, patch: Patch) -> Shape {
  require patch.columns.size() > 0, patch.rows.size() > 0

  Shape { width: patch.columns.size(), height: patch.rows.size(), channels: @channels }
}

// How far crops move a picture along one axis. Its readers can differ in that.
pub data Distances { least: Position, most: Position } where least <= most

pub fn Distances.variation(self) -> Position { @most - @least }

fn Distances.joined(self, other: Distances) -> Distances {
  Distances { least: min(@least, other.least), most: max(@most, other.most) }
}

fn Distances.scaled(self, scale: Side, plus: Distances) -> Distances {
  Distances {
    least: min(@least * scale + plus.least, max_side),
    most: min(@most * scale + plus.most, max_side),
  }
}

pub data Shift { across: Distances, down: Distances }

pub const no_shift = Shift(0, 0)

pub fn Shift.new(left: Position, top: Position) -> Shift {
  Shift { across: Distances { least: left, most: left }, down: Distances { least: top, most: top } }
}

pub fn Shift.along(self, axis: Axis) -> Distances {
  if axis is :across { @across } else { @down }
}

fn Shift.joined(self, other: Shift) -> Shift {
  Shift { across: @across.joined(other.across), down: @down.joined(other.down) }
}

pub spec fn Shift.includes(self, other: Shift) -> Bool {
  @across.least <= other.across.least
    and other.across.most <= @across.most
    and @down.least <= other.down.least
    and other.down.most <= @down.most
}

// Says which part of an earlier picture is needed to make a part of a later one. Positions are
// multiplied by scale and moved by shift, and then halo more are added at each end.
pub data Reach { scale: Side, halo: Position, shift: Shift = no_shift }

pub const same_pixels = Reach { scale: 1, halo: 0 }
const whole_picture = Reach { scale: 1, halo: max_side }

pub fn Reach.is_whole(self) -> Bool { @halo == max_side }

// Returns what a tile needs of an earlier picture that's `side` pixels long on this axis.
pub fn Reach.span(self, axis: Axis, tile: Span, side: Side) -> Span {
  claim result.end <= side
  claim result.size() <= @extent(axis, tile.size(), side)

  if @halo >= side { return Span { start: 0, end: side } }
  shift = @shift.along(axis)
  Span {
    start: (tile.start * @scale + shift.least - @halo).clamp(0, side),
    end: min(tile.end * @scale + shift.most + @halo, side),
  }
}

pub fn Reach.patch(self, tile: Patch, shape: Shape) -> Patch {
  Patch {
    columns: @span(:across, tile.columns, shape.width),
    rows: @span(:down, tile.rows, shape.height),
  }
}

// How much longer than the scaled tile its span is, away from the picture's edges.
pub fn Reach.overlap(self, axis: Axis) -> Int { @shift.along(axis).variation() + 2 * @halo }

// How far below the scaled tile's last row the rows that it needs go.
pub fn Reach.lead(self) -> Int { @shift.down.most + @halo }

// Returns the longest span that a tile of this length can need, wherever it is.
pub fn Reach.extent(self, axis: Axis, tile_size: Position, side: Side) -> Position {
  min(tile_size * @scale + @overlap(axis), side)
}

// Takes one step backward: if a tile needs `self` of a filter's result, and the filter has this
// footprint, returns what the tile needs of the filter's source. Nothing is lost by stopping at
// max_side, since a reach that long takes in the rest of any picture.
pub fn Reach.through(self, footprint: Reach) -> Reach {
  Reach {
    scale: min(@scale * footprint.scale, max_side),
    halo: min(@halo * footprint.scale + footprint.halo, max_side),
    shift: footprint.source_shift(@shift),
  }
}

// Takes that step for just a shift, through this footprint.
pub fn Reach.source_shift(self, shift: Shift) -> Shift {
  Shift {
    across: shift.across.scaled(@scale, @shift.across),
    down: shift.down.scaled(@scale, @shift.down),
  }
}

// Returns a reach that serves two readers of one picture. Their scales can differ where a crop is
// blended with a shrink, or where shrinks by different factors happened to round to one size, as
// 100 and 101 do for 10,000 pixels.
pub fn Reach.merged(self, other: Reach) -> Reach {
  claim result.includes(self) and result.includes(other)

  if @scale == other.scale { @widened(other) } else { whole_picture }
}

// Takes the lesser scale, the wider halo and both shifts.
pub fn Reach.widened(self, other: Reach) -> Reach {
  Reach {
    scale: min(@scale, other.scale),
    halo: max(@halo, other.halo),
    shift: @shift.joined(other.shift),
  }
}

pub spec fn Reach.includes(self, other: Reach) -> Bool {
  @is_whole() or (@scale == other.scale and @halo >= other.halo and @shift.includes(other.shift))
}

pub spec fn Reach.has_halo_of(self, other: Reach) -> Bool {
  @scale == other.scale and @halo == other.halo
}

// Every tile of the later picture starts inside the earlier one, and so needs some of it.
pub spec fn Reach.connects(self, later: Shape, earlier: Shape) -> Bool {
  (later.width - 1) * @scale + @shift.across.most < earlier.width
    and (later.height - 1) * @scale + @shift.down.most < earlier.height
    and later.channels == earlier.channels
}
