// Why a reach takes in all that its filters read.
part of geometry

// All that a filter reads for its part of a tile is inside the part of its source that's made.
pub proof fn halo_covers_the_footprint(
  reach: Reach,
  footprint: Reach,
  axis: Axis,
  tile: Span,
  side: Side,
  source_side: Side,
) {
  require tile.size() > 0, reach.span(axis, tile, side).size() > 0

  // A crop leaves some of its source out, so there the tile has to start inside its result.
  require source_side <= side * footprint.scale
    or tile.start * reach.scale + reach.shift.along(axis).most < side

  spec made = reach.through(footprint).span(axis, tile, source_side)
  claim made.covers(footprint.span(axis, reach.span(axis, tile, side), source_side))

  spec (part, shift, scale) =
    (reach.span(axis, tile, side), reach.shift.along(axis), footprint.scale)
  spec (through, own) = (reach.through(footprint), footprint.shift.along(axis))
  spec moved = through.shift.along(axis)
  prove moved.least <= shift.least * scale + own.least
  prove moved.most == min(shift.most * scale + own.most, max_side)
  if through.halo < source_side {
    // Each end of the part is scaled, and stopping at max_side moves neither of them inward.
    prove part.start >= tile.start * reach.scale + shift.least - reach.halo
    prove part.start * scale
      >= tile.start * (reach.scale * scale) + shift.least * scale - reach.halo * scale
    prove tile.start * through.scale <= tile.start * (reach.scale * scale)
    prove part.end <= tile.end * reach.scale + shift.most + reach.halo
    prove part.end * scale
      <= tile.end * (reach.scale * scale) + shift.most * scale + reach.halo * scale
    prove tile.end * through.scale >= min(tile.end * (reach.scale * scale), max_side)
  }
}

// The same for a tile of the `last` picture, with a filter that makes `middle` from `first`.
pub proof fn halo_covers_the_patch(
  reach: Reach,
  footprint: Reach,
  made: Reach,
  tile: Patch,
  last: Shape,
  middle: Shape,
  first: Shape,
) {
  require tile.is_part_of(last),
    reach.connects(last, middle),
    made.includes(reach.through(footprint))
  claim made.patch(tile, first).covers(footprint.patch(reach.patch(tile, middle), first))

  // The two axes are alike.
  halo_covers_the_footprint(reach, footprint, :across, tile.columns, middle.width, first.width)
  halo_covers_the_footprint(reach, footprint, :down, tile.rows, middle.height, first.height)
  included_reach_is_covered(made, reach.through(footprint), :across, tile.columns, first.width)
  included_reach_is_covered(made, reach.through(footprint), :down, tile.rows, first.height)
}

// That still holds once each part is cut to what's needed of its picture.
pub proof fn cutting_keeps_the_cover(
  footprint: Reach,
  part: Patch,
  need: Patch,
  made: Patch,
  source_need: Patch,
  shape: Shape,
  source: Shape,
) {
  require footprint.connects(shape, source), part.cut_to(need).is_part_of(shape)
  require made.covers(footprint.patch(part, source))
  require source_need.is_part_of(source), source_need.covers(footprint.patch(need, source))
  claim made.cut_to(source_need).covers(footprint.patch(part.cut_to(need), source))
  claim made.cut_to(source_need).is_part_of(source)

  more_needs_more(footprint, part, part.cut_to(need), source)
  more_needs_more(footprint, need, part.cut_to(need), source)
  tile_needs_a_part(footprint, part.cut_to(need), shape, source)
}

pub proof fn included_reach_is_covered(
  wider: Reach,
  reach: Reach,
  axis: Axis,
  tile: Span,
  side: Side,
) {
  require wider.includes(reach)
  claim wider.span(axis, tile, side).covers(reach.span(axis, tile, side))
}

pub proof fn more_needs_more(reach: Reach, larger: Patch, smaller: Patch, shape: Shape) {
  require larger.covers(smaller)
  claim reach.patch(larger, shape).covers(reach.patch(smaller, shape))
}

pub proof fn tile_needs_a_part(reach: Reach, tile: Patch, later: Shape, earlier: Shape) {
  require tile.is_part_of(later), reach.connects(later, earlier)
  claim reach.patch(tile, earlier).is_part_of(earlier)
}

pub proof fn connections_chain(
  reach: Reach,
  footprint: Reach,
  last: Shape,
  middle: Shape,
  first: Shape,
) {
  require reach.connects(last, middle), footprint.connects(middle, first)
  claim reach.through(footprint).connects(last, first)
}
